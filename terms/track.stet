// The terms in track.stet's claims. They're kept out of proofs/, since a type's claim or a
// `proved require` that uses a term from there can't be published.
part of track

pub spec fn Track.entries(self) -> [Entry] { @at_start + @down.entries + @up.entries }

pub spec fn Track.swept(self, first: Direction) -> [Entry] {
  @at_start + @side(first).entries + @side(first.opposite).entries
}

pub spec fn Track.has_sides(self, near: Side, far: Side) -> Bool {
  (near == @down and far == @up) or (near == @up and far == @down)
}

pub spec fn lists_each_once(entries: [Entry], stops: [Stop]) -> Bool {
  is_permutation(stops_in(entries), stops)
    and (every index in 0..stops.size { entries.count(entry => entry.index == index) == 1 })
    and every entry in entries { stops.get(entry.index) == entry.stop }
}

// Both ends have to be reached, and one of them has to be come back from.
pub spec fn shortest_distance(start: Int, stops: [Stop]) -> Int {
  (down, up) = (reach(start, :down, stops), reach(start, :up, stops))
  down + up + min(down, up)
}

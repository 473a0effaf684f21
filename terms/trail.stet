// The terms in trail.stet's claims. They're kept out of proofs/, since a type's claim or a
// `proved require` that uses a term from there can't be published.
part of trail

// Each turn follows one that the other side has reached, and is farther out than the one before
// that.
pub spec fn are_linked(near: [Size], far: [Size]) -> Bool {
  near.size > 0
    and near[0] == 0
    and (every turn in near { turn < far.size })
    and every place in 1..near.size { far[near[place]] < place }
}

pub spec fn go_together(near: Trail, far: Trail) -> Bool {
  near.previous.size <= near.side.places.size
    and far.previous.size <= far.side.places.size
    and are_linked(near.previous, far.previous)
    and are_linked(far.previous, near.previous)
}

// The stops that are served by the time of a turn at this place, apart from those at the start.
pub spec fn path(near: Trail, far: Trail, place: Int) -> [Entry] {
  require go_together(near, far) and 0 <= place < near.previous.size
  decreases place + near.previous[place]

  if place == 0 { return [] }
  turn = near.previous[place]
  path(far, near, turn) + near.side.run(far.previous[turn], place)
}

pub spec fn whole_path(near: Trail, far: Trail) -> [Entry] {
  require go_together(near, far) and near.previous.size == near.side.places.size

  end = near.previous.size - 1
  path(near, far, end) + far.side.run(near.previous[end], far.side.places.size - 1)
}

// The terms in deadlines.stet's claims. They're kept out of proofs/, since a type's claim or a
// `proved require` that uses a term from there can't be published.
part of deadlines

spec fn allows(limit: Int?, time: Int) -> Bool {
  limit is none or (limit is some(latest) and time <= latest)
}

// The limit is just the latest time to leave the start for a side's entries, from `first` on.
spec fn is_limit_for(limit: Int?, side: Side, first: Int) -> Bool {
  require 0 <= first <= side.entries.size

  if limit is some(latest) {
    (every at in first..side.entries.size {
      is_met(side.entries[at].stop, latest + side.out(side.entries[at].stop.position))
    })
      and any at in first..side.entries.size {
        not is_met(side.entries[at].stop, latest + 1 + side.out(side.entries[at].stop.position))
      }
  } else {
    every at in first..side.entries.size { side.entries[at].stop.deadline is none }
  }
}

// When the traveler is back at the start, after a turn on the other side and then one at this
// place.
spec fn Search.via(self, other: Search, turn: Int, place: Int) -> Int {
  require 0 <= turn < other.back_at.size and 0 <= place < @side.places.size

  other.back_at[turn] + 2 * @side.places[place].distance
}

spec fn Search.can_follow(self, other: Search, turn: Int, place: Int) -> Bool {
  require 0 <= turn < other.back_at.size and 0 <= place < @side.places.size

  allows(other.leave_by[turn], @via(other, turn, place))
}

// Each place follows the first turn that it can, and those before the candidate lead nowhere new.
spec fn Search.is_soonest_after(self, other: Search) -> Bool {
  are_linked(@previous, other.previous)
    and @candidate <= other.back_at.size
    and (every place, turn in @previous {
      turn <= @candidate
        and @back_at[place] == @via(other, turn, place)
        and @can_follow(other, turn, place)
        and every earlier in 0..turn { not @can_follow(other, earlier, place) }
    })
    and every place in @back_at.size..@side.places.size {
      every turn in 0..@candidate { not @can_follow(other, turn, place) }
    }
}

spec fn trips_fit(near: Side, far: Side) -> Bool {
  round_trips(near.start, stops_in(near.entries)) + round_trips(far.start, stops_in(far.entries))
    <= Int.max_value()
}

spec fn Search.is_stuck(self, other: Search) -> Bool {
  @back_at.size == @side.places.size or @candidate == other.back_at.size
}

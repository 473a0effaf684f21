// The terms in waiting.stet's claims. They're kept out of proofs/, since a type's claim or a
// `proved require` that uses a term from there can't be published.
part of waiting

spec fn Search.is_done(self) -> Bool { @costs.size == @side.places.size }

// The cost of reaching a place after a turn on the other side, as an Offer counts it.
spec fn Search.via(self, other: Search, turn: Int, place: Int) -> Int {
  require 0 <= turn < other.costs.size and 0 <= place < @side.places.size

  other.costs[turn] + other.beyond[turn] * @side.places[place].distance
}

// The cost of the Offer that settled a place.
spec fn Search.accepted(self, place: Int) -> Int {
  require 0 <= place < @costs.size

  @costs[place] - @side.places[place].distance * @beyond[place]
}

spec fn Search.has_best_offer(self, other: Search, offer: Offer) -> Bool {
  not @is_done()
    and offer.previous < other.costs.size
    and offer.cost == @via(other, offer.previous, @costs.size)
    and (every turn in 0..other.costs.size { offer.cost <= @via(other, turn, @costs.size) })
    and every turn in 0..offer.previous { offer.cost < @via(other, turn, @costs.size) }
}

spec fn Search.follows_from(self, before: Search, offer: Offer) -> Bool {
  @side == before.side
    and @beyond == before.beyond
    and @previous == before.previous + [offer.previous]
    and before.costs.is_prefix_of(@costs)
    and @accepted(before.costs.size) == offer.cost
}

// Each settled place costs what its trail does, and no other turn before it would cost less. A
// nearer one would cost more.
spec fn Search.is_least_after(self, other: Search) -> Bool {
  are_linked(@previous, other.previous)
    and (every place in 0..@costs.size { @accepted(place) == @via(other, @previous[place], place) })
    and (every place in 0..@costs.size {
      every turn in 0..other.costs.size { @accepted(place) <= @via(other, turn, place) }
    })
    and every place in 0..@costs.size {
      every turn in 0..@previous[place] { @accepted(place) < @via(other, turn, place) }
    }
}

// And it stays that way, because whatever the other side settles next costs at least as much.
spec fn Search.is_in_step_with(self, other: Search) -> Bool {
  @is_least_after(other)
    and (other.is_done() or every place in 0..@costs.size {
      every turn in 0..@costs.size { @accepted(place) <= other.via(self, turn, other.costs.size) }
    })
}

// When the traveler is back at the start, after following the trails to a turn at this place.
spec fn back_at(near: Trail, far: Trail, place: Int) -> Int {
  require go_together(near, far) and 0 <= place < near.previous.size
  decreases place + near.previous[place]

  if place == 0 { return 0 }
  back_at(far, near, near.previous[place]) + 2 * near.side.places[place].distance
}

part of waiting

spec fn Search.is_done(self) -> Bool { @costs.size == @side.places.size }

// The cost of reaching a place after a turn on the other side, as an Offer counts it.
spec fn Search.via(self, other: Search, turn: Int, place: Int) -> Int {
  require 0 <= turn < other.costs.size and 0 <= place < @side.places.size

  other.costs[turn] + other.beyond[turn] * @side.places[place].distance
}

// The cost of the Offer that settled a place.
spec fn Search.accepted(self, place: Int) -> Int {
  require 0 <= place < @costs.size

  @costs[place] - @side.places[place].distance * @beyond[place]
}

spec fn Search.has_best_offer(self, other: Search, offer: Offer) -> Bool {
  not @is_done()
    and offer.previous < other.costs.size
    and offer.cost == @via(other, offer.previous, @costs.size)
    and every turn in 0..other.costs.size { offer.cost <= @via(other, turn, @costs.size) }
}

spec fn Search.follows_from(self, before: Search, offer: Offer) -> Bool {
  @side == before.side
    and @beyond == before.beyond
    and @previous == before.previous + [offer.previous]
    and before.costs.is_prefix_of(@costs)
    and @accepted(before.costs.size) == offer.cost
}

// Each settled place costs what its trail does, and no other turn before it would cost less.
spec fn Search.is_least_after(self, other: Search) -> Bool {
  are_linked(@previous, other.previous)
    and (every place in 0..@costs.size { @accepted(place) == @via(other, @previous[place], place) })
    and every place in 0..@costs.size {
      every turn in 0..other.costs.size { @accepted(place) <= @via(other, turn, place) }
    }
}

// And it stays that way, because whatever the other side settles next costs at least as much.
spec fn Search.is_in_step_with(self, other: Search) -> Bool {
  @is_least_after(other)
    and (other.is_done() or every place in 0..@costs.size {
      every turn in 0..@costs.size { @accepted(place) <= other.via(self, turn, other.costs.size) }
    })
}

proof fn settling_keeps_in_step(before: Search, after: Search, other: Search, offer: Offer) {
  require before.is_in_step_with(other) and other.is_in_step_with(before)
  require before.has_best_offer(other, offer) and after.follows_from(before, offer)
  require other.is_done() or every turn in 0..before.costs.size {
    offer.cost <= other.via(before, turn, other.costs.size)
  }

  claim after.is_in_step_with(other) and other.is_in_step_with(after)

  next = before.costs.size
  prove every place in 0..next { after.accepted(place) == before.accepted(place) }
  prove every place in 0..next { before.accepted(place) <= offer.cost } by {
    farther_costs_more(before, other, offer.previous, place, next)
  }

  prove every place in 0..other.side.places.size { offer.cost <= other.via(after, next, place) }
  prove every place in 0..other.costs.size { other.accepted(place) <= offer.cost }
  if not after.is_done() {
    prove every turn in 0..other.costs.size { offer.cost <= after.via(other, turn, next + 1) } by {
      farther_costs_more(before, other, turn, next, next + 1)
    }
  }
}

proof fn farther_costs_more(search: Search, other: Search, turn: Int, near: Int, far: Int) {
  require 0 <= turn < other.costs.size and 0 <= near <= far < search.side.places.size
  claim search.via(other, turn, near) <= search.via(other, turn, far)
}

// The terms in side.stet's claims. They're kept out of proofs/, since a type's claim or a
// `proved require` that uses a term from there can't be published.
part of side

pub spec fn Side.out(self, position: Int) -> Int { outward(@start, @direction, position) }

// The places go outward from the start, and each has the next few entries, which are that far away.
pub spec fn are_places_of(places: [Place], entries: [Entry], start: Int) -> Bool {
  places.size > 0
    and places[0] == Place { distance: 0, served: 0 }
    and (every place in places { place.served <= entries.size })
    and (every far in 0..places.size {
      every near in 0..far {
        places[near].distance < places[far].distance and places[near].served < places[far].served
      }
    })
    and every place in 1..places.size {
      every at in places[place - 1].served..places[place].served {
        gap(start, entries[at].stop.position) == places[place].distance
      }
    }
}

pub spec fn has_ties_in_order(entries: [Entry]) -> Bool {
  opaque

  every later in 0..entries.size {
    every earlier in 0..later {
      if entries[earlier].stop.position == entries[later].stop.position {
        entries[earlier].index < entries[later].index
      }
    }
  }
}

// The weight of the stops that are farther out than a place.
pub spec fn Side.weight_beyond(self, place: Int) -> Int {
  require 0 <= place < @places.size
  claim 0 <= result <= Int.max_value()

  @entries[@places[place].served..].sum(entry => entry.stop.weight)
}

pub spec fn Side.run(self, from: Int, to: Int) -> [Entry] {
  require 0 <= from <= to < @places.size

  @entries[@places[from].served..@places[to].served]
}

// The round trips to the stops that are no farther out than a place.
pub spec fn Side.trips_within(self, place: Int) -> Int {
  require 0 <= place < @places.size

  round_trips(@start, stops_in(@run(0, place)))
}

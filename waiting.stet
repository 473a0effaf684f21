// Finds the turns that make the weighted total of arrivals least.
//
// No stop can be served sooner than its distance from the start. A turn at distance d delays every
// stop that's still waiting by a further 2d, so it costs 2d times their weight. That weight depends
// only on this turn and the one before it, on the other side. So the best route is a shortest path
// that hops between the two sides' places. Costs here leave out the factor of 2.
//
// There are far too many hops to try each. But for a given earlier turn, the cost is a straight
// line in d, so an Envelope finds the best one. It takes O(n log n) time in all.
import ./envelope { Envelope, Line }
import ./stop { Entry }
import ./track { Side, Track, Trail }

// The search on one side. It settles the places in order, going outward.
type Search {
  side: read Side,
  // For each place, the weight of the stops that are farther out.
  beyond: List<Int>,
  // For each settled place, the least cost of the turns up to and including one there.
  costs: List<i128>,
  // For each settled place, where the turn before that one is. 0 means that there isn't any.
  previous: List<Size>,
  // A line for each settled place: the cost of turning there, plus what this side's stops lose by a
  // next turn at distance x.
  lines: Envelope,
}

// A way to reach the next place. Its cost leaves out what that side's own stops lose by the turn.
data Offer { previous: Size, cost: i128 }

pub fn least_waiting_order(track: Track) -> List<Entry> {
  var down = Search.new(track.down), up = Search.new(track.up)
  loop {
    // As in Dijkstra's algorithm, the cheaper offer is final, since later turns only add to a cost.
    down_offer = down.next_offer(up)
    up_offer = up.next_offer(down)
    if down_offer is some(offer) and not (up_offer is some(rival) and rival.cost < offer.cost) {
      down.settle(offer)
    } else if up_offer is some(offer) {
      up.settle(offer)
    } else {
      break
    }
  }

  // After a turn at one end, all that's left is the run to the other, which delays nobody.
  if down.costs[track.down.end()] <= up.costs[track.up.end()] {
    track.zigzag(down.trail(), up.trail())
  } else {
    track.zigzag(up.trail(), down.trail())
  }
}

// Setting out from the start counts as a turn at place 0, which costs nothing.
fn Search.new(side: Side) -> Search {
  var search = Search {
    side,
    beyond: weights_beyond(side),
    costs: [],
    previous: [],
    lines: Envelope(),
  }

  search.settle(Offer { previous: 0, cost: 0 })
  search
}

fn weights_beyond(side: Side) -> List<Int> {
  var beyond = List.filled(side.places.size, 0)
  for place in reverse 0..side.end() {
    beyond[place] =
      beyond[place + 1] + side.between(place, place + 1).sum(entry => entry.stop.weight)
  }

  beyond
}

// Returns the best way to the first unsettled place from those that the other side has settled.
fn Search.next_offer(self, other: Search) -> Offer? {
  place = try @side.places.get(@costs.size)
  line = other.lines.lowest_at(place.distance)
  Offer { previous: line.id, cost: line.at(place.distance) }
}

fn Search.settle(edit self, offer: Offer) {
  place = @costs.size
  cost = offer.cost + i128(@side.places[place].distance) * @beyond[place]
  @costs.push(cost)
  @previous.push(offer.previous)
  @lines.add(Line { id: place, intercept: cost, slope: @beyond[place] })
}

fn Search.trail(self) -> Trail { Trail { side: @side, previous: @previous } }

// Finds the order with the fewest late stops, then the least waiting, and then the least distance.
//
// A move goes to the nearest unserved place on one side. The search makes every route one move
// longer in each round, and groups them by the stretch that they've served and the end that they
// stand at. The other two searches keep one route of such a group. This one has to keep each that
// no other beats in both time and score, and there can be exponentially many.
import ./history { History }
import ./partial { Partial, best_of }
import ./stop { Direction, Entry }
import ./track { Side, Track }
import ./waiting { weights_beyond }

// Effort is counted in routes, and stands for memory as well as time. Each route of an earlier
// round counts as 1, for its place in the History. One of the current round takes about this many
// times the memory, along with those that are made from it.
const effort_of_current_route = 25

// A side, with what the search looks up about each of its places.
type Arm {
  side: read Side,
  // The weight of the stops that are farther out.
  beyond: List<Int>,
  // The deadlines of the stops there, soonest first.
  deadlines: List<List<Int>>,
}

// The routes that have served just one stretch, by the end that they stand at, in order of time.
data Stretch { at_down: List<Partial>, at_up: List<Partial> }

// The routes that have made the same number of moves.
data Round {
  moves: Size,
  // How many of those go down in the first stretch. Each later stretch has one more.
  fewest_down: Size,
  stretches: List<Stretch>,
}

// Returns none if that would take more effort than the limit.
pub fn fewest_late_order(track: Track, effort_limit: Int) -> List<Entry>? {
  (down, up) = (Arm.new(track.down), Arm.new(track.up))

  // The stops at the start are the same for every route, so they're left out.
  unmoved = Partial { id: 0, time: 0, late: 0, waiting: 0 }
  var round = Round {
    moves: 0,
    fewest_down: 0,
    stretches: [Stretch { at_down: [unmoved], at_up: [] }],
  }

  var history = History(), effort_left = effort_limit
  for _ in 0..track.down.end() + track.up.end() {
    routes = round.stretches.sum(stretch => stretch.at_down.size + stretch.at_up.size)
    if routes > effort_left / effort_of_current_route { return none }
    effort_left -= routes
    round = round.next(down, up, edit history)
  }

  whole = round.stretches[0]
  finished = whole.at_down + whole.at_up
  best = finished.min_by(route => (route.late, route.waiting, route.time))
    else panic("some route always gets to the end")
  track.order_of(history.moves_of(best.id))
}

fn Arm.new(side: Side) -> Arm {
  deadlines = List.filled_by(side.places.size, place => {
    if place == 0 { return List<Int>() }
    side.between(place - 1, place).filter_map(entry => entry.stop.deadline).sorted()
  })

  Arm { side, beyond: weights_beyond(side), deadlines }
}

fn Round.next(self, down: Arm, up: Arm, edit history: History) -> Round {
  moves = @moves + 1
  fewest_down = max(moves - up.side.end(), 0)
  var stretches = List<Stretch>()
  for low in fewest_down..min(moves, down.side.end()) + 1 {
    high = moves - low
    var stretch = Stretch { at_down: [], at_up: [] }
    if low > 0 {
      from = @stretches[low - 1 - @fewest_down]
      stretch.at_down = down.go_on(low - 1, from.at_down, up, high, from.at_up, edit history)
    }

    if high > 0 {
      from = @stretches[low - @fewest_down]
      stretch.at_up = up.go_on(high - 1, from.at_up, down, low, from.at_down, edit history)
    }

    stretches.push(stretch)
  }

  Round { moves, fewest_down, stretches }
}

// Takes the routes of one stretch to the next place on this side. Those `here` stand at `place` and
// go straight on. Those `there` stand at `turn` on the other side, and turn around.
fn Arm.go_on(
  self,
  place: Size,
  here: [Partial],
  other: Arm,
  turn: Size,
  there: [Partial],
  edit history: History,
) -> List<Partial> {
  weight = @beyond[place] + other.beyond[turn]
  deadlines = @deadlines[place + 1]
  onward = @side.places[place + 1].distance - @side.places[place].distance
  across = @side.places[place + 1].distance + other.side.places[turn].distance
  var routes = best_of(
    here.map(route => route.moved(onward, weight, deadlines)),
    there.map(route => route.moved(across, weight, deadlines)),
  )

  for edit route in routes { route.id = history.add(route.id, @side.direction) }
  routes
}

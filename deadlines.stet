// Finds the turns that meet every deadline and finish soonest.
//
// Each leg sets out from the start, or passes through it. A stop on that leg is on time if the leg
// leaves the start by the stop's deadline less its distance. After a turn, all that matters for the
// future is when the traveler is back at the start, and sooner is never worse. So the search finds
// the soonest return from each place.
//
// A return from farther out is never sooner, so the best turn before a place is the first one on
// the other side that works. That only moves outward too, and the search takes linear time.
import ./stop { Entry }
import ./track { Side, Track, Trail }

// The search on one side. It reaches the places in order, going outward.
type Search {
  side: read Side,
  // For each place, the latest time to leave the start for the stops that are farther out. It's
  // none if they have no deadlines.
  leave_by: List<Int?>,
  // For each place that's been reached, the soonest time to be back at the start after a turn
  // there.
  back_at: List<Int>,
  // For each place that's been reached, where the turn before is. 0 means that there isn't any.
  previous: List<Size>,
  // The first of the other side's places that may still lead to the next place on this one.
  candidate: Size,
}

// Returns none if no order meets the deadlines.
pub fn on_time_order(track: Track) -> List<Entry>? {
  if track.at_start.any(entry => is_out_of_reach(entry, 0)) { return none }
  var down = try Search.new(track.down), up = try Search.new(track.up)
  loop {
    reached = down.back_at.size + up.back_at.size
    down.extend(up)
    up.extend(down)
    if down.back_at.size + up.back_at.size == reached { break }
  }

  // The last turn is at one end of the line, and the route finishes at the other. Reaching an end
  // means that there's time for that last run, so either both are reached or neither is.
  down_back = try down.back_at.get(track.down.end())
  up_back = try up.back_at.get(track.up.end())
  if down_back - track.down.length() <= up_back - track.up.length() {
    track.zigzag(down.trail(), up.trail())
  } else {
    track.zigzag(up.trail(), down.trail())
  }
}

fn is_out_of_reach(entry: Entry, distance: Int) -> Bool {
  entry.stop.deadline is some(deadline) and deadline < distance
}

// Returns none if a stop would be late even if the traveler went straight to it.
fn Search.new(side: Side) -> Search? {
  var leave_by = List<Int?>.filled(side.places.size, none), latest: Int? = none
  for place in reverse 1..side.places.size {
    distance = side.places[place].distance
    for entry in side.between(place - 1, place) {
      if is_out_of_reach(entry, distance) { return none }
      deadline = entry.stop.deadline else continue
      if is_in_time(deadline - distance, latest) { latest = deadline - distance }
    }

    leave_by[place - 1] = latest
  }

  Search { side, leave_by, back_at: [0], previous: [0], candidate: 0 }
}

fn is_in_time(time: Int, limit: Int?) -> Bool { not (limit is some(latest) and time > latest) }

// Reaches all the places that it can from those that the other side has reached. A trip out and
// back has to leave time for the stops that are still waiting over there.
fn Search.extend(edit self, other: Search) {
  while @back_at.size < @side.places.size and @candidate < other.back_at.size {
    back = other.back_at[@candidate] + 2 * @side.places[@back_at.size].distance
    if is_in_time(back, other.leave_by[@candidate]) {
      @back_at.push(back)
      @previous.push(@candidate)
    } else {
      @candidate += 1
    }
  }
}

fn Search.trail(self) -> Trail { Trail { side: @side, previous: @previous } }

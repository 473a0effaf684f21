// Finds the turns that meet every deadline and finish soonest.
//
// Each leg sets out from the start, or passes through it. A stop on that leg is on time if the leg
// leaves the start by the stop's deadline less its distance. After a turn, all that matters for the
// future is when the traveler is back at the start, and sooner is never worse. So the search finds
// the soonest return from each place.
//
// A return from farther out is never sooner, so the best turn before a place is the first one on
// the other side that works. That only moves outward too, and the search takes linear time.
part terms/deadlines, proofs/deadlines

import ./proofs/orders { are_sides_of, place_of, stays_within }
import ./proofs/runs
import ./route { grows_outward, stops_in }
import ./rules { duration, is_hopeless, is_met, is_on_time, position_after, round_trips }
import ./side { Side, has_ties_in_order, trips_grow }
import ./stop { Entry, Stop }
import ./track { Track }
import ./trail { Trail, are_linked, path, whole_path, zigzag }

// The search on one side. It reaches the places in order, going outward.
type Search {
  side: read Side,
  // For each place, the latest time to leave the start for the stops that are farther out. It's
  // none if they have no deadlines.
  leave_by: List<Int?>,
  // For each place that's been reached, the soonest time to be back at the start after a turn
  // there.
  back_at: List<Int>,
  // For each place that's been reached, where the turn before is. 0 means that there isn't any.
  previous: List<Size>,
  // The first of the other side's places that may still lead to the next place on this one.
  candidate: Size,
}
  claim @leave_by.size == @side.places.size and allows(@leave_by[0], 0)
  claim every place, limit in @leave_by { is_limit_for(limit, @side, @side.places[place].served) }
  claim 1 <= @back_at.size <= @side.places.size and @previous.size == @back_at.size
  claim @back_at[0] == 0
  claim every far in 0..@back_at.size {
    every near in 0..far { @back_at[near] <= @back_at[far] }
  }

// Returns none if no order meets the deadlines.
pub fn on_time_order(track: Track) -> List<Entry>? {
  claim if result is some(order) { is_permutation(order, track.entries()) }
  claim if result is some(order) {
    grows_outward(track.start, stops_in(order)) and has_ties_in_order(order)
  }

  claim if result is some(order) { is_on_time(track.start, stops_in(order)) }
  claim every other: List<Stop> {
    if is_permutation(other, track.stops) and is_on_time(track.start, other) {
      result is some(order)
        and duration(track.start, stops_in(order)) <= duration(track.start, other)
    }
  }

  prove every other: List<Stop> {
    if is_permutation(other, track.stops) and is_on_time(track.start, other) {
      every entry in track.entries() { not is_hopeless(entry.stop, track.start) }
    }
  } by {
    no_stop_is_hopeless(track, other)
  }

  if track.at_start.any(entry => is_out_of_reach(entry, 0)) { return none }
  var down = try Search.new(track.down), up = try Search.new(track.up)
  proof track.trips_fit()
  loop {
    invariant down.side == track.down and up.side == track.up
    invariant down.is_soonest_after(up) and up.is_soonest_after(down)
    decreases track.down.places.size + track.up.places.size - down.back_at.size - up.back_at.size

    reached = down.back_at.size + up.back_at.size
    down.extend(up)
    up.extend(down)
    if down.back_at.size + up.back_at.size == reached { break }
  }

  prove every other: List<Stop> {
    if is_permutation(other, track.stops) and is_on_time(track.start, other) {
      down.has_reached_end()
        and up.has_reached_end()
        and duration(track.start, other) >= min(finish_time(down, up), finish_time(up, down))
    }
  } by {
    no_order_is_sooner(track, down, up, other)
  }

  // The last turn is at one end of the line, and the route finishes at the other. Reaching an end
  // means that there's time for that last run, so either both are reached or neither is.
  down_back = try down.back_at.get(track.down.end())
  up_back = try up.back_at.get(track.up.end())
  if down_back - track.down.length() <= up_back - track.up.length() {
    proof zigzag_is_on_time(track.at_start, down, up)
    zigzag(track, down.trail(), up.trail())
  } else {
    proof zigzag_is_on_time(track.at_start, up, down)
    zigzag(track, up.trail(), down.trail())
  }
}

fn is_out_of_reach(entry: Entry, distance: Int) -> Bool {
  entry.stop.deadline is some(deadline) and deadline < distance
}

// Returns none if a stop would be late even if the traveler went straight to it.
fn Search.new(side: Side) -> Search? {
  claim (result is none) == side.entries.any(entry => is_hopeless(entry.stop, side.start))
  claim if result is some(search) {
    search.side == side and search.previous == [0] and search.candidate == 0
  }

  var leave_by = List<Int?>.filled(side.places.size, none), latest: Int? = none
  for place in reverse 0..side.end() {
    invariant leave_by.size == side.places.size and leave_by[place] == latest and allows(latest, 0)

    distance = side.places[place + 1].distance
    for at, entry in reverse side.between(place, place + 1) {
      invariant allows(latest, 0) and is_limit_for(latest, side, side.places[place].served + at)

      if is_out_of_reach(entry, distance) { return none }
      deadline = entry.stop.deadline else continue
      if is_in_time(deadline - distance, latest) { latest = deadline - distance }
    }

    leave_by[place] = latest
  }

  Search { side, leave_by, back_at: [0], previous: [0], candidate: 0 }
}

fn is_in_time(time: Int, limit: Int?) -> Bool { not (limit is some(latest) and time > latest) }

// Reaches all the places that it can from those that the other side has reached. A trip out and
// back has to leave time for the stops that are still waiting over there.
fn Search.extend(edit self, other: Search) {
  proved require trips_fit(@side, other.side)
  proved require @is_soonest_after(other) and other.is_soonest_after(self)
  claim @is_soonest_after(other) and other.is_soonest_after(self)
  claim @side == old @side and @back_at.size >= old @back_at.size and @is_stuck(other)

  while @back_at.size < @side.places.size and @candidate < other.back_at.size {
    invariant @back_at.size >= old @back_at.size
    invariant @is_soonest_after(other) and other.is_soonest_after(self)

    proof next_time_fits(self, other)
    back = other.back_at[@candidate] + 2 * @side.places[@back_at.size].distance
    if is_in_time(back, other.leave_by[@candidate]) {
      @back_at.push(back)
      @previous.push(@candidate)
    } else {
      @candidate += 1
    }
  }
}

fn Search.trail(self) -> Trail { Trail { side: @side, previous: @previous } }

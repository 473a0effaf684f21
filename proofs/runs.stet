// What happens to the times and the waiting when an order is extended by a run along one side.
import ../route { grows_outward, stops_in }
import ../rules { duration, gap, is_met, is_on_time, position_after, total_weight }
import ../side { Side }
import ../stop { Stop }
import ./orders { added_waiting, stays_within }

pub proof fn staying_costs_nothing(start: Int, total: Int, order: [Stop]) {
  require every stop in order { stop.position == start }
  claim position_after(start, order) == start and duration(start, order) == 0
  claim added_waiting(start, total, order) == 0

  if order.size > 0 { staying_costs_nothing(start, total, order[..order.size - 1]) }
}

// When the traveler could be back at the start, after serving these stops.
pub spec fn back_after(start: Int, order: [Stop]) -> Int {
  duration(start, order) + gap(start, position_after(start, order))
}

// What turning around after these stops adds to the waiting.
pub spec fn added_by_turning(start: Int, total: Int, order: [Stop]) -> Int {
  2 * gap(start, position_after(start, order)) * (total - total_weight(order))
}

spec fn goes_outward(run: [Stop], side: Side) -> Bool {
  (every stop in run { side.out(stop.position) > 0 })
    and every at in 1..run.size { side.out(run[at - 1].position) <= side.out(run[at].position) }
}

// Only the turn before a run delays anyone.
proof fn after_going_outward(before: [Stop], run: [Stop], side: Side, total: Int) {
  spec start = side.start

  require side.out(position_after(start, before)) <= 0, goes_outward(run, side), run.size > 0

  claim duration(start, before + run)
    == back_after(start, before) + side.out(run[run.size - 1].position)
  claim added_waiting(start, total, before + run)
    == added_waiting(start, total, before) + added_by_turning(start, total, before)

  earlier = run[..run.size - 1]
  if run.size > 1 { after_going_outward(before, earlier, side, total) }
}

proof fn run_goes_outward(side: Side, from: Int, to: Int) {
  require 0 <= from <= to < side.places.size
  claim goes_outward(stops_in(side.run(from, to)), side)

  prove every at in 1..side.entries.size {
    side.out(side.entries[at - 1].stop.position) <= side.out(side.entries[at].stop.position)
  } by {
    prove orders.place_of_entry(side, at - 1) <= orders.place_of_entry(side, at)
  }
}

pub proof fn after_run(before: [Stop], side: Side, from: Int, to: Int, total: Int) {
  spec start = side.start

  require side.out(position_after(start, before)) <= 0, 0 <= from < to < side.places.size

  spec after = before + stops_in(side.run(from, to))
  claim side.out(position_after(start, after)) == side.places[to].distance
  claim duration(start, after) == back_after(start, before) + side.places[to].distance
  claim total_weight(after)
    == total_weight(before) + side.weight_beyond(from) - side.weight_beyond(to)
  claim added_waiting(start, total, after)
    == added_waiting(start, total, before) + added_by_turning(start, total, before)

  run_goes_outward(side, from, to)
  after_going_outward(before, stops_in(side.run(from, to)), side, total)
}

// A run is on time if each of its stops can wait until the traveler is back, and then has come out.
pub proof fn run_is_on_time(before: [Stop], side: Side, from: Int, to: Int) {
  spec start = side.start

  require side.out(position_after(start, before)) <= 0, 0 <= from <= to < side.places.size

  spec run = stops_in(side.run(from, to))

  require is_on_time(start, before)
  require every stop in run {
    is_met(stop, back_after(start, before) + side.out(stop.position))
  }

  claim is_on_time(start, before + run)

  run_goes_outward(side, from, to)
  after = before + run
  prove every at in before.size..after.size {
    is_met(after[at], duration(start, after[..at + 1]))
  } by {
    after_going_outward(before, run[..at + 1 - before.size], side, 0)
  }
}

pub proof fn staying_is_on_time(start: Int, order: [Stop]) {
  require every stop in order { stop.position == start and is_met(stop, 0) }
  claim is_on_time(start, order)
}

pub proof fn staying_grows_outward(start: Int, order: [Stop]) {
  require every stop in order { stop.position == start }
  claim grows_outward(start, order)

  if order.size > 0 { staying_grows_outward(start, order[..order.size - 1]) }
}

proof fn going_beyond_grows_outward(before: [Stop], run: [Stop], side: Side, reached: Int) {
  require grows_outward(side.start, before), goes_outward(run, side)
  require every stop in before { side.out(stop.position) <= reached }
  require every stop in run { side.out(stop.position) > reached }
  claim grows_outward(side.start, before + run)
  claim every stop in run {
    side.out(stop.position) <= side.out(run[run.size - 1].position)
  }

  if run.size > 0 {
    going_beyond_grows_outward(before, run[..run.size - 1], side, reached)
  }
}

// A run that takes up where its side left off only visits new places.
pub proof fn run_grows_outward(before: [Stop], side: Side, from: Int, to: Int) {
  require 0 <= from <= to < side.places.size
  require grows_outward(side.start, before), stays_within(before, side, from)

  spec after = before + stops_in(side.run(from, to))
  claim grows_outward(side.start, after) and stays_within(after, side, to)

  run_goes_outward(side, from, to)
  orders.served_means_within(side, from)
  going_beyond_grows_outward(before, stops_in(side.run(from, to)), side, side.places[from].distance)
}

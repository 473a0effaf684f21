// Driving from turn to turn is the same journey as driving from stop to stop.
import ../route { corners_of, grows_outward, is_new }
import ../rules {
  duration, first_time_at, gap, is_swept, length_through, outward, position_after, reverses_at_each,
}
import ../stop { Direction, Stop }

pub proof fn corners_are_exact(start: Int, order: [Stop]) {
  claim reverses_at_each(corners_of(start, order))
  claim length_through(corners_of(start, order)) == duration(start, order)

  if order.size > 0 { corners_are_exact(start, order[..order.size - 1]) }
}

// What one more stop does to the time at which a position is first reached.
proof fn after_one_more(start: Int, order: [Stop], position: Int) {
  require order.size > 0

  spec earlier = order[..order.size - 1]
  spec from = position_after(start, earlier)
  spec to = order[order.size - 1].position
  spec was = first_time_at(corners_of(start, earlier), position)
  spec now = first_time_at(corners_of(start, order), position)
  claim if was is not none {
    now == was
  } else if min(from, to) <= position <= max(from, to) {
    now == duration(start, earlier) + gap(from, position)
  } else {
    now is none
  }

  corners_are_exact(start, earlier)
}

proof fn new_is_unreached(start: Int, order: [Stop], position: Int) {
  require is_new(start, order, position)
  claim first_time_at(corners_of(start, order), position) is none

  if order.size > 0 { new_is_unreached(start, order[..order.size - 1], position) }
}

// The traveler is first at each stop when it's served. With `done` at 0, this covers the start too.
pub proof fn is_first_reached_when_served(start: Int, order: [Stop], done: Int) {
  require grows_outward(start, order), 0 <= done <= order.size

  spec position = position_after(start, order[..done])
  claim first_time_at(corners_of(start, order), position) == duration(start, order[..done])

  if order.size == 0 { return }
  earlier = order[..order.size - 1]
  after_one_more(start, order, position)
  is_first_reached_when_served(start, earlier, min(done, earlier.size))
  if is_new(start, earlier, position) { new_is_unreached(start, earlier, position) }
}

// A sweep has a turn only if it has been out the first way, and is now on the other side.
pub proof fn sweep_turns_at_most_once(start: Int, first: Direction, order: [Stop]) {
  require is_swept(start, first, order)

  spec points = corners_of(start, order)
  claim points.size <= 3
  claim if points.size == 3 {
    outward(start, first, points[1]) > 0 and outward(start, first, points[2]) < 0
  }

  if order.size > 0 {
    sweep_turns_at_most_once(start, first, order[..order.size - 1])
  }
}

// What a caller says about the places to visit.

pub type Weight = Int where it >= 0

// A place on the line that has to be reached. The traveler covers one unit of distance in one unit
// of time, starting at time 0.
pub data Stop {
  position: Int,
  // What each unit of time costs until the stop is served.
  weight: Weight = 1,
  // The latest arrival that's on time.
  deadline: Int? = none,
}

// A stop, with its place in the caller's list.
pub data Entry { index: Size, stop: Stop }

// Positions grow going up.
pub table Direction | opposite: Direction {
  down              | :up
  up                | :down
}

// Returns the way from one position to another, or none if they're the same.
pub fn direction_between(from: Int, to: Int) -> Direction? {
  if to < from { :down } else if to > from { :up } else { none }
}

// The two positions have to be close enough for this to fit in an Int.
pub fn distance_between(from: Int, to: Int) -> Int {
  if to < from { from - to } else { to - from }
}

// The stops as the traveler sees them from the start: two sides, each sorted going outward.
//
// Stops are served in passing, so the visited part of the line is one stretch around the start. A
// route is then just a series of turns, on one side and the other.
import ./stop { Direction, Entry, Stop, direction_between, distance_between }

// The input's numbers are too large to work with exactly.
pub type TooLarge = distances | weights

TooLarge is Shown {
  fn text(self) -> Text {
    match self {
      :distances => "the round trips from the start to each stop add up to more than an Int holds"
      :weights => "the stops' weights add up to more than an Int holds"
    }
  }
}

// Somewhere that the traveler could turn around: the start, or a position that has stops.
pub data Place {
  // How far it is from the start.
  distance: Int,
  // How many of its side's stops have been served once it's reached.
  served: Size,
}

pub data Side {
  // Nearest first. Stops that share a position stay in the caller's order.
  entries: List<Entry>,
  // Nearest first, beginning with the start.
  places: List<Place>,
}

pub data Track { at_start: List<Entry>, down: Side, up: Side }

// What a search found on one side. For a turn at each place that it reached, `previous` says at
// which of the other side's places the turn before it is, or 0 if there isn't any.
pub data Trail { side: read Side, previous: [Size] }

pub fn Track.new(stops: [Stop], start: Int) -> Track fails TooLarge {
  check_numbers(stops, start)
  entries = List.filled_by(stops.size, index => Entry { index, stop: stops[index] })
  Track {
    at_start: entries.filter(entry => entry.stop.position == start),
    down: Side.new(entries, start, :down),
    up: Side.new(entries, start, :up),
  }
}

// No order takes longer than going back to the start after every stop. So once this passes, any
// order's times fit in an Int, and its weighted total fits in an i128.
fn check_numbers(stops: [Stop], start: Int) fails TooLarge {
  var round_trips = i128(0), weight = i128(0)
  for stop in stops {
    round_trips += 2 * (i128(stop.position) - start).abs()
    weight += stop.weight
  }

  if round_trips > Int.max_value() { fail :distances }
  if weight > Int.max_value() { fail :weights }
}

fn Side.new(all: [Entry], start: Int, direction: Direction) -> Side {
  var entries = all.filter(entry => direction_between(start, entry.stop.position) == direction)
  entries.sort_by_int(entry => distance_between(start, entry.stop.position))
  places = places_of(entries, start)
  Side { entries, places }
}

fn places_of(entries: [Entry], start: Int) -> List<Place> {
  var places: List<Place> = [Place { distance: 0, served: 0 }]
  for at, entry in entries {
    if at + 1 == entries.size or entries[at + 1].stop.position != entry.stop.position {
      places.push(Place { distance: distance_between(start, entry.stop.position), served: at + 1 })
    }
  }

  places
}

// The index of the farthest place.
pub fn Side.end(self) -> Size { @places.size - 1 }

// The distance from the start to the farthest place.
pub fn Side.length(self) -> Int { @places[@end()].distance }

// Returns the stops that are beyond one place, up to and including another.
pub fn Side.between(self, from: Size, to: Size) -> [Entry] {
  @entries[@places[from].served..@places[to].served]
}

pub fn Track.side(self, direction: Direction) -> read Side {
  match direction {
    :down => @down
    :up => @up
  }
}

// The first end is traveled twice, so going to the nearer one first makes the shorter sweep.
pub fn Track.nearer_end(self) -> Direction {
  if @down.length() <= @up.length() { :down } else { :up }
}

pub fn Track.sweep(self, first: Direction) -> List<Entry> {
  @at_start + @side(first).entries + @side(first.opposite).entries
}

// Returns the order that follows the trails to a last turn at the end of one side, and then runs to
// the end of the other.
pub fn Track.zigzag(self, last_turn: Trail, finish: Trail) -> List<Entry> {
  var near = last_turn, far = finish, place = near.side.end()
  var backward = far.side.between(near.previous[place], far.side.end()).reversed()
  while place > 0 {
    turn = near.previous[place]
    backward.append(near.side.between(far.previous[turn], place).reversed())
    (near, far, place) = (far, near, turn)
  }

  @at_start + backward.reversed()
}

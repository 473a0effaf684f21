// Orders stops along one line: by sweeping, by least total waiting, or to meet deadlines.

pub module

import ./route { travel }
import ./stop
import ./track { Track }

pub type Stop = stop.Stop
pub type Weight = stop.Weight
pub type Direction = stop.Direction
pub type Route = route.Route
pub type Visit = route.Visit
pub type TooLarge = track.TooLarge

// Goes to one end of the line and then to the other. Unless `first` says which way to set out, it
// begins with the nearer end.
pub fn sweep(stops: [Stop], start: Int, first: Direction? = none) -> Route fails TooLarge {
  line = Track.new(stops, start)
  travel(start, line.order([], first else line.nearer_end()))
}

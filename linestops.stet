// Orders stops along one line: by sweeping, by least total waiting, or to meet deadlines.

pub module

import ./route
import ./stop

pub type Stop = stop.Stop
pub type Weight = stop.Weight
pub type Direction = stop.Direction
pub type Route = route.Route
pub type Visit = route.Visit

// Routes that have served only some of the stops, and which of them are worth going on with.
part terms/partial

pub data Partial {
  // Its number in the History, which knows the way that it came.
  id: Size,
  time: Int,
  // How many stops it has served late.
  late: Size,
  // The weighted total so far, which counts the stops that are still waiting too.
  waiting: i128,
}

// Goes on to a place, while stops of this weight wait. The deadlines are those of the stops at that
// place, soonest first.
pub fn Partial.moved(self, distance: Int, weight: Int, deadlines: [Int]) -> Partial {
  proved require @can_move(distance, weight, deadlines.size) and is_ascending(deadlines)
  claim result.id == @id and result.time == @time + distance
  claim result.late == @late + deadlines.count(deadline => deadline < result.time)
  claim result.waiting == @waiting + weight * distance

  time = @time + distance
  Partial {
    id: @id,
    time,
    late: @late + deadlines.partition_point(deadline => deadline < time),
    waiting: @waiting + i128(weight) * distance,
  }
}

// Of two routes that have served the same stops and stand at the same place, this one ends at least
// as well however they go on. A route that's better so far but slower may yet miss more deadlines.
pub fn Partial.is_as_good_as(self, other: Partial) -> Bool {
  @time <= other.time and (@late, @waiting) <= (other.late, other.waiting)
}

// Merges two lists that are each in order of time, and drops a route if another is as good.
pub fn best_of(first: [Partial], second: [Partial]) -> List<Partial> {
  claim result.size <= first.size + second.size
  claim every route in result { first.has(route) or second.has(route) }
  claim stands_in_for(result, first) and stands_in_for(result, second)

  var kept = List<Partial>(), in_first = 0, in_second = 0
  kept.reserve(first.size + second.size)
  while in_first < first.size or in_second < second.size {
    invariant 0 <= in_first <= first.size and 0 <= in_second <= second.size
    invariant kept.size <= in_first + in_second

    // Nothing that has been read so far is lost, unless a route that's kept is as good.
    invariant stands_in_for(kept, first[..in_first]) and stands_in_for(kept, second[..in_second])
    decreases first.size + second.size - in_first - in_second

    is_first = in_second == second.size
      or (in_first < first.size and comes_before(first[in_first], second[in_second]))
    route = if is_first { first[in_first] } else { second[in_second] }
    if is_first { in_first += 1 } else { in_second += 1 }

    // Each route that's kept is slower and better than the one before, so the last is the one to
    // beat.
    if not (kept.last() is some(last) and last.is_as_good_as(route)) { kept.push(route) }
  }

  kept
}

fn comes_before(route: Partial, other: Partial) -> Bool {
  (route.time, route.late, route.waiting) <= (other.time, other.late, other.waiting)
}

// Slow, plain checks that are written from the spec, and call none of the package's logic.
import linestops { Route, Stop }

// Stands for a stretch that can't be visited. It's far above any total in these tests.
const unreached = 1 << 61

// Moves one unit at a time, turning where the route says and serving whatever it passes, and
// expects the route to describe just that.
pub fn expect_truthful(route: Route, stops: [Stop], start: Int) {
  expect route.order().sorted() == List.filled_by(stops.size, index => Size(index))

  var goals = copy route.turns
  if route.visits.last() is some(last) { goals.push(last.stop.position) }

  var position = start, time = 0, heading = 0, first_reached = Map.of_pairs([(start, 0)])
  for goal in goals {
    step = (goal - position).sign()
    expect heading == 0 or step == -heading
    heading = step
    while position != goal {
      position += step
      time += 1
      _ = first_reached.get_or_insert(position, time)
    }
  }

  expect route.distance == time
  expect route.visits.map(visit => (visit.arrival, visit.index)).is_sorted()
  expect route.waiting == route.visits.sum(visit => visit.stop.weight * visit.arrival)
  for visit in route.visits {
    expect visit.stop == stops[visit.index]
    expect first_reached.get(visit.stop.position) == visit.arrival
  }
}

// A route's waiting and then its distance. Of two scores, the lower is the better.
pub type Score = (Int, Int)

// Tries every order, including those that pass a stop and come back for it.
pub fn best_score_of_any_order(stops: [Stop], position: Int, time: Int = 0) -> Score {
  scores = List.filled_by(stops.size, next => {
    stop = stops[next]
    arrival = time + (stop.position - position).abs()
    rest = stops[..next] + stops[next + 1..]
    (waiting, distance) = best_score_of_any_order(rest, stop.position, arrival)
    (stop.weight * arrival + waiting, distance)
  })

  scores.min() else (0, time)
}

// The textbook method, which grows the visited stretch one stop at a time in every possible way.
// The best scores so far are kept by the stretch's lowest stop, for ending at its low or high end.
pub fn best_score_by_stretches(stops: [Stop], start: Int) -> Score {
  line = (stops + [Stop { position: start, weight: 0 }]).sorted_by(stop => stop.position)
  var scores = line.map(stop => [(if stop.position == start { 0 } else { unreached }, 0); 2])
  for width in 1..line.size {
    scores = List.filled_by(line.size - width, low => {
      high = low + width
      ends = [line[low].position, line[high].position]
      outside = line[..low].sum(stop => stop.weight) + line[high + 1..].sum(stop => stop.weight)
      weights = [outside + line[low].weight, outside + line[high].weight]
      [
        min(
          moved(scores[low + 1][0], line[low + 1].position - ends[0], weights[0]),
          moved(scores[low + 1][1], ends[1] - ends[0], weights[0]),
        ),
        min(
          moved(scores[low][0], ends[1] - ends[0], weights[1]),
          moved(scores[low][1], ends[1] - line[high - 1].position, weights[1]),
        ),
      ]
    })
  }

  min(scores[0][0], scores[0][1])
}

fn moved(score: Score, distance: Int, weight_waiting: Int) -> Score {
  (score.0 + distance * weight_waiting, score.1 + distance)
}

// Tries every order, and returns none if they're all late somewhere.
pub fn soonest_finish_of_any_order(stops: [Stop], position: Int, time: Int = 0) -> Int? {
  if stops.is_empty() { return time }
  var finishes = List<Int>()
  for next, stop in stops {
    arrival = time + (stop.position - position).abs()
    if stop.deadline is some(deadline) and arrival > deadline { continue }
    rest = stops[..next] + stops[next + 1..]
    if soonest_finish_of_any_order(rest, stop.position, arrival) is some(finish) {
      finishes.push(finish)
    }
  }

  finishes.min()
}

// The textbook method again, keeping the soonest time at which each stretch can be finished.
pub fn soonest_finish_by_stretches(stops: [Stop], start: Int) -> Int? {
  line = (stops + [Stop { position: start }]).sorted_by(stop => stop.position)
  var times = line.map(stop => [if stop.position == start { met(stop, 0) } else { unreached }; 2])
  for width in 1..line.size {
    times = List.filled_by(line.size - width, low => {
      high = low + width
      across = line[high].position - line[low].position
      step_down = line[low + 1].position - line[low].position
      step_up = line[high].position - line[high - 1].position
      [
        met(line[low], min(times[low + 1][0] + step_down, times[low + 1][1] + across)),
        met(line[high], min(times[low][0] + across, times[low][1] + step_up)),
      ]
    })
  }

  finish = min(times[0][0], times[0][1])
  if finish < unreached { finish } else { none }
}

fn met(stop: Stop, time: Int) -> Int {
  if stop.deadline is some(deadline) and time > deadline { unreached } else { time }
}

// A route's number of late stops, then its waiting, and then its distance. The lower is the better.
pub type FullScore = (Int, Int, Int)

fn lateness(stop: Stop, arrival: Int) -> Int {
  Int(stop.deadline is some(deadline) and arrival > deadline)
}

// Tries every order, including those that pass a stop and come back for it.
pub fn best_full_score_of_any_order(stops: [Stop], position: Int, time: Int = 0) -> FullScore {
  scores = List.filled_by(stops.size, next => {
    stop = stops[next]
    arrival = time + (stop.position - position).abs()
    rest = stops[..next] + stops[next + 1..]
    (late, waiting, distance) = best_full_score_of_any_order(rest, stop.position, arrival)
    (lateness(stop, arrival) + late, stop.weight * arrival + waiting, distance)
  })

  scores.min() else (0, 0, time)
}

// Grows the visited stretch one stop at a time, and keeps the best score for every time at which it
// can be finished at either end. So it never has to weigh a quicker route against a better one.
pub fn best_full_score_by_times(stops: [Stop], start: Int) -> FullScore {
  line = (stops + [Stop { position: start, weight: 0 }]).sorted_by(stop => stop.position)
  first = line.count(stop => stop.position <= start) - 1
  var scores = Map.of_pairs([((first, first, start, 0), (0, 0))])
  for _ in stops {
    var longer = Map<(Int, Int, Int, Int), (Int, Int)>()
    for (low, high, position, time), (late, waiting) in scores {
      for next in [low - 1, high + 1] {
        stop = line.get(next) else continue
        arrival = time + (stop.position - position).abs()
        key = (min(low, next), max(high, next), stop.position, arrival)
        score = (late + lateness(stop, arrival), waiting + stop.weight * arrival)
        longer[key] = min(score, longer.get(key) else score)
      }
    }

    scores = longer
  }

  scores.map((key, score) => (score.0, score.1, key.3)).min() else panic("no route was finished")
}

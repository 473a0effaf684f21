// No order does better than the best list of moves.
//
// An order may pass a stop and come back for it. But moves can always head for the first of the
// order's stops that they haven't served, and then they get to every stop at least as soon.
import ../moves {
  Moves, can_make, is_complete, last_move_serves_a_place, late_among, reached, score_of_moves,
  standing, stops_at, tally, weight_left,
}
import ../route { stops_in }
import ../rules { duration, full_score, gap, is_met, late_count, total_waiting, total_weight }
import ../stop { Direction, Stop }
import ../track { Track }
import ./orders

spec data Span { low: Int, high: Int }

spec fn Span.has(self, stop: Stop) -> Bool { @low <= stop.position <= @high }

spec fn span_of(track: Track, moves: [Direction]) -> Span {
  require can_make(track, moves)

  Span {
    low: track.start - track.down.places[reached(moves, :down)].distance,
    high: track.start + track.up.places[reached(moves, :up)].distance,
  }
}

// How many of the stops in a span the order serves late.
spec fn late_within(start: Int, order: [Stop], span: Span) -> Int {
  last = order.last() else return 0
  late_within(start, order[..order.size - 1], span)
    + Int(span.has(last) and not is_met(last, duration(start, order)))
}

// How long the order makes the stops in a span wait, by weight.
spec fn waiting_within(start: Int, order: [Stop], span: Span) -> Int {
  last = order.last() else return 0
  waiting_within(start, order[..order.size - 1], span)
    + if span.has(last) { last.weight * duration(start, order) } else { 0 }
}

proof fn part_is_within_whole(start: Int, order: [Stop], span: Span) {
  claim duration(start, order) >= 0
  claim 0 <= late_within(start, order, span) <= late_count(start, order)
  claim 0 <= waiting_within(start, order, span) <= total_waiting(start, order)

  if order.size > 0 { part_is_within_whole(start, order[..order.size - 1], span) }
}

spec fn gained(stops: [Stop], narrow: Span, wide: Span) -> [Stop] {
  stops.filter(stop => wide.has(stop) and not narrow.has(stop))
}

// If the order serves none of the stops that a span gains before some time, they cost at least what
// they would then.
proof fn widening_costs(start: Int, order: [Stop], narrow: Span, wide: Span, time: Int) {
  require wide.low <= narrow.low and narrow.high <= wide.high
  require every at, stop in order {
    if not narrow.has(stop) { time <= duration(start, order[..at + 1]) }
  }

  spec added = gained(order, narrow, wide)
  claim late_within(start, order, wide)
    >= late_within(start, order, narrow) + late_among(added, time)
  claim waiting_within(start, order, wide)
    >= waiting_within(start, order, narrow) + total_weight(added) * time

  last = order.last() else return
  earlier = order[..order.size - 1]
  widening_costs(start, earlier, narrow, wide, time)
  if wide.has(last) and not narrow.has(last) {
    prove last.weight * time <= last.weight * duration(start, order)
  }
}

proof fn gains_the_middle(
  order: [Stop],
  before: [Stop],
  middle: [Stop],
  after: [Stop],
  narrow: Span,
  wide: Span,
) {
  require is_permutation(before + middle + after, order)
  require every stop in middle { wide.has(stop) and not narrow.has(stop) }
  require every stop in before { narrow.has(stop) or not wide.has(stop) }
  require every stop in after { narrow.has(stop) or not wide.has(stop) }
  claim is_permutation(middle, gained(order, narrow, wide))

  prove gained(before + middle + after, narrow, wide) == middle
}

// The span gains just the stops at the place that the last move goes to.
proof fn last_move_gains_a_place(track: Track, order: [Stop], moves: [Direction]) {
  require is_permutation(order, track.stops), can_make(track, moves), moves.size > 0

  spec earlier = moves[..moves.size - 1]
  spec move = moves[moves.size - 1]
  spec side = track.side(move)
  spec place = reached(moves, move)
  claim is_permutation(
    stops_at(side, place),
    gained(order, span_of(track, earlier), span_of(track, moves)),
  )

  last_move_serves_a_place(track, moves)
  (narrow, wide) = (span_of(track, earlier), span_of(track, moves))
  others = stops_in(track.at_start) + stops_in(track.side(move.opposite).entries)
  inner = stops_in(side.entries[..side.places[place - 1].served])
  outer = stops_in(side.entries[side.places[place].served..])
  orders.served_means_within(side, place - 1)
  orders.served_means_within(side, place)
  prove stops_in(side.entries) == inner + stops_at(side, place) + outer
  prove stops_in(track.entries())
    == stops_in(track.at_start) + stops_in(track.down.entries) + stops_in(track.up.entries)
  prove is_permutation(others + stops_in(side.entries), order)
  prove every stop in others { side.out(stop.position) <= 0 }
  prove every stop in inner { side.out(stop.position) <= side.places[place - 1].distance }
  prove every stop in outer { side.out(stop.position) > side.places[place].distance }
  gains_the_middle(order, others + inner, stops_at(side, place), outer, narrow, wide)
}

// The moves could go straight to any stop that they haven't served, and be there as soon as the
// order is.
spec fn is_ahead(track: Track, moves: [Direction], order: [Stop]) -> Bool {
  require can_make(track, moves)

  time = tally(track, moves).time
  time <= duration(track.start, order) and every at, stop in order {
    if not span_of(track, moves).has(stop) {
      time + gap(standing(track, moves), stop.position) <= duration(track.start, order[..at + 1])
    }
  }
}

// The stops that the moves have served have fared no worse than they do in the order.
spec fn costs_no_more(track: Track, moves: [Direction], order: [Stop]) -> Bool {
  require can_make(track, moves)

  (so_far, span) = (tally(track, moves), span_of(track, moves))
  late_among(stops_in(track.at_start), 0) + so_far.late <= late_within(track.start, order, span)
    and so_far.waiting - weight_left(track, moves) * so_far.time
      <= waiting_within(track.start, order, span)
}

proof fn setting_out_is_ahead(track: Track, order: [Stop]) {
  require is_permutation(order, track.stops)
  claim is_ahead(track, [], order) and costs_no_more(track, [], order)

  start = track.start
  prove every at, stop in order {
    gap(start, stop.position) <= duration(start, order[..at + 1])
  } by {
    orders.no_shortcut(start, order, 0, at)
  }

  (nothing, span) = (Span { low: start + 1, high: start }, span_of(track, []))
  part_is_within_whole(start, order, nothing)
  widening_costs(start, order, nothing, span, 0)
  sides = stops_in(track.down.entries) + stops_in(track.up.entries)
  prove stops_in(track.entries()) == stops_in(track.at_start) + sides
  gains_the_middle(order, [], stops_in(track.at_start), sides, nothing, span)
}

// The last move is on the way to the order's first stop that the earlier ones haven't served.
proof fn heading_for_next_is_ahead(track: Track, order: [Stop], moves: [Direction], next: Int) {
  require can_make(track, moves), moves.size > 0, 0 <= next < order.size

  spec earlier = moves[..moves.size - 1]
  spec side = track.side(moves[moves.size - 1])
  spec narrow = span_of(track, earlier)

  require is_ahead(track, earlier, order), every stop in order[..next] { narrow.has(stop) }
  require side.out(order[next].position) >= side.out(standing(track, moves))

  claim is_ahead(track, moves, order)
  claim every at, stop in order {
    if not narrow.has(stop) {
      tally(track, moves).time <= duration(track.start, order[..at + 1])
    }
  }

  (start, time, here) = (track.start, tally(track, moves).time, standing(track, moves))
  prove time + gap(here, order[next].position) <= duration(start, order[..next + 1])
  prove every at in next..order.size {
    time + gap(here, order[at].position) <= duration(start, order[..at + 1])
  }

  prove time <= duration(start, order[..order.size])
}

proof fn next_move_costs_no_more(track: Track, order: [Stop], moves: [Direction]) {
  require is_permutation(order, track.stops), can_make(track, moves), moves.size > 0

  spec earlier = moves[..moves.size - 1]
  spec narrow = span_of(track, earlier)
  spec time = tally(track, moves).time

  require costs_no_more(track, earlier, order)
  require every at, stop in order {
    if not narrow.has(stop) { time <= duration(track.start, order[..at + 1]) }
  }

  claim costs_no_more(track, moves, order)

  last_move_serves_a_place(track, moves)
  last_move_gains_a_place(track, order, moves)
  (move, wide) = (moves[moves.size - 1], span_of(track, moves))
  here = stops_at(track.side(move), reached(moves, move))
  widening_costs(track.start, order, narrow, wide, time)
  prove late_among(here, time) == late_among(gained(order, narrow, wide), time)
  prove total_weight(here) == total_weight(gained(order, narrow, wide))
}

pub spec fn no_moves_beat(track: Track, score: (Int, Int, Int)) -> Bool {
  every moves: Moves {
    if is_complete(track, moves.list) { score <= score_of_moves(track, moves.list) }
  }
}

proof fn rest_scores_no_less(
  track: Track,
  order: [Stop],
  moves: [Direction],
  score: (Int, Int, Int),
) {
  require is_permutation(order, track.stops), can_make(track, moves), no_moves_beat(track, score)
  require is_ahead(track, moves, order), costs_no_more(track, moves, order)
  decreases track.down.places.size
    + track.up.places.size
    - reached(moves, :down)
    - reached(moves, :up)

  claim score <= full_score(track.start, order)

  span = span_of(track, moves)
  orders.any_order_has_these_sides(track, order)
  if order.find_where(stop => not span.has(stop)) is some(next) {
    move: Direction = if order[next].position < span.low { :down } else { :up }
    side = track.side(move)
    orders.has_a_place(side, order, order[next])
    prove orders.place_of(side, order[next]) > reached(moves, move)
    longer = moves + [move]
    heading_for_next_is_ahead(track, order, longer, next)
    next_move_costs_no_more(track, order, longer)
    rest_scores_no_less(track, order, longer, score)
  } else {
    orders.reaches_the_end(track.down, order, reached(moves, :down))
    orders.reaches_the_end(track.up, order, reached(moves, :up))
    part_is_within_whole(track.start, order, span)
  }
}

pub proof fn no_order_beats_the_moves(track: Track, order: [Stop], score: (Int, Int, Int)) {
  require is_permutation(order, track.stops), no_moves_beat(track, score)

  claim score <= full_score(track.start, order)

  setting_out_is_ahead(track, order)
  rest_scores_no_less(track, order, [], score)
}

// Remembers the moves of a great many routes. Each is an earlier route and one more move, so it
// takes nine bytes.
import ./stop { Direction }

// Route 0 has no moves. The others are numbered from 1, so route `id` is at `id - 1` in each list.
pub type History {
  previous: List<Size>,
  last_move: List<Direction>,
  // Each route's moves in full.
  pub readonly routes: ProofOnly<List<List<Direction>>>,
}
  claim @routes.size == @previous.size + 1 and @last_move.size == @previous.size
  claim @routes[0] == []
  claim every at, earlier in @previous {
    earlier <= at and @routes[at + 1] == @routes[earlier] + [@last_move[at]]
  }

pub fn History.new() -> History {
  claim result.routes == [[]]

  History { previous: [], last_move: [], routes: proof_only([[]]) }
}

// Returns the number of a new route, which follows an earlier one and then makes one more move.
pub fn History.add(edit self, earlier: Size, move: Direction) -> Size {
  proved require earlier < @routes.size
  claim result == old @routes.size and @routes == old @routes + [(old @routes)[earlier] + [move]]

  @routes = proof_only(@routes + [@routes[earlier] + [move]])
  @previous.push(earlier)
  @last_move.push(move)
  @previous.size
}

pub fn History.moves_of(self, id: Size) -> List<Direction> {
  proved require id < @routes.size
  claim result == @routes[id]

  var backward = List<Direction>(), at = id
  while at > 0 {
    invariant 0 <= at <= id and @routes[at] + backward.reversed() == @routes[id]
    decreases at

    backward.push(@last_move[at - 1])
    at = @previous[at - 1]
  }

  backward.reversed()
}

// Remembers the moves of a great many routes. Each is an earlier route and one more move, so it
// takes nine bytes.
import ./stop { Direction }

// Route 0 has no moves. The others are numbered from 1, so route `id` is at `id - 1` in each list.
pub type History { previous: List<Size>, last_move: List<Direction> }

pub fn History.new() -> History { History { previous: [], last_move: [] } }

// Returns the number of a new route, which follows an earlier one and then makes one more move.
pub fn History.add(edit self, earlier: Size, move: Direction) -> Size {
  @previous.push(earlier)
  @last_move.push(move)
  @previous.size
}

pub fn History.moves_of(self, id: Size) -> List<Direction> {
  var backward = List<Direction>(), at = id
  while at > 0 {
    backward.push(@last_move[at - 1])
    at = @previous[at - 1]
  }

  backward.reversed()
}

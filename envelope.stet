// Finds the lowest of many straight lines at a given x, without looking at them all. This is often
// called the convex hull trick.

// The caller has to keep each line's height within an i128, at every x that it asks about.
pub data Line { id: Size, intercept: i128, slope: Int }

pub fn Line.at(self, x: Int) -> i128 { @intercept + i128(@slope) * x }

// A line is the lowest from `from` until the next piece begins.
data Piece { line: Line, from: i128 }

// The first piece begins at 0. Each one after it begins later, and has a smaller slope.
pub type Envelope { pieces: List<Piece> }

pub fn Envelope.new() -> Envelope { Envelope { pieces: [] } }

// Lines have to be added in order of falling slope. It takes constant time on average.
pub fn Envelope.add(edit self, line: Line) {
  while @pieces.last() is some(last) {
    from = overtakes_at(line, last.line) else return
    if from > last.from {
      @pieces.push(Piece { line, from })
      return
    }

    _ = @pieces.pop()
  }

  @pieces.push(Piece { line, from: 0 })
}

// Returns the first x, from 0 on, at which a line is below an earlier one, if it ever is.
fn overtakes_at(line: Line, earlier: Line) -> i128? {
  if line.intercept < earlier.intercept { return 0 }
  if line.slope == earlier.slope { return none }
  (line.intercept - earlier.intercept) / (earlier.slope - line.slope) + 1
}

// Returns the line that's lowest at x. Of lines that tie, it's the one that was added first.
pub fn Envelope.lowest_at(self, x: Int) -> Line {
  require x >= 0 and @pieces.size > 0

  @pieces[@pieces.partition_point(piece => piece.from <= x) - 1].line
}

// Finds the lowest of many straight lines at a given x, without looking at them all. This is often
// called the convex hull trick.
part terms/envelope

// The limits keep a line's height within an i128 at any x.
pub data Line { id: Size, intercept: i128, slope: Int }
  where 0 <= intercept <= i128(1) << 126 and slope >= 0

pub fn Line.at(self, x: Int) -> i128 {
  claim result == height(self, x)

  @intercept + i128(@slope) * x
}

// A line is the lowest from `from` until the next piece begins.
data Piece { line: Line, from: Int }

pub type Envelope { pieces: List<Piece>, pub readonly added: ProofOnly<List<Line>> }
  claim if @pieces.size > 0 { @pieces[0].from == 0 } else { @added.size == 0 }
  claim every later in 0..@pieces.size {
    every earlier in 0..later { @pieces[earlier].from < @pieces[later].from }
  }
  claim every piece in @pieces { @added.has(piece.line) }
  claim every x: Int {
    if x >= 0 and @pieces.size > 0 { is_lowest(line_at(@pieces, x), @added, x) }
  }

pub fn Envelope.new() -> Envelope {
  claim result.added.size == 0

  Envelope { pieces: [], added: proof_only([]) }
}

// Lines have to be added in order of falling slope and rising id. It takes constant time on
// average.
pub fn Envelope.add(edit self, line: Line) {
  proved require every earlier in @added { earlier.slope >= line.slope and earlier.id < line.id }
  claim @added == old @added + [line]

  spec earlier = @added
  @added = proof_only(@added + [line])
  while @pieces.last() is some(last) {
    invariant @pieces.is_prefix_of(old @pieces)
    invariant every x: Int {
      if x >= 0 {
        (@pieces.size > 0 and is_lowest(line_at(@pieces, x), earlier, x))
          or is_strictly_lowest(line, earlier, x)
      }
    }

    from = overtakes_at(line, last.line) else return
    if from > last.from {
      @pieces.push(Piece { line, from })
      return
    }

    _ = @pieces.pop()
  }

  @pieces.push(Piece { line, from: 0 })
}

// Returns the first x, from 0 on, at which a line is below an earlier one, if any Int is.
fn overtakes_at(line: Line, earlier: Line) -> Int? {
  proved require earlier.slope >= line.slope
  claim every x: Int {
    if x >= 0 {
      (height(line, x) < height(earlier, x)) == (result is some(from) and x >= from)
    }
  }

  if line.intercept < earlier.intercept { return 0 }
  if line.slope == earlier.slope { return none }
  Int.of((line.intercept - earlier.intercept) / (earlier.slope - line.slope) + 1)
}

// Returns the line that's lowest at x. Of lines that tie, it's the one that was added first.
pub fn Envelope.lowest_at(self, x: Int) -> Line {
  proved require x >= 0 and @added.size > 0
  claim @added.has(result) and is_lowest(result, @added, x)

  at = @pieces.partition_point(piece => piece.from <= x) - 1
  prove every size in at + 1..@pieces.size + 1 { line_at(@pieces[..size], x) == @pieces[at].line }
  @pieces[at].line
}

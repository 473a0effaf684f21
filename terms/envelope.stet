// The terms in envelope.stet's claims. They're kept out of proofs/, since a type's claim or a
// `proved require` that uses a term from there can't be published.
part of envelope

pub spec fn height(line: Line, x: Int) -> Int { line.intercept + line.slope * x }

// No line is lower, and no earlier one is as low.
pub spec fn is_lowest(line: Line, lines: [Line], x: Int) -> Bool {
  every other in lines { (height(line, x), line.id) <= (height(other, x), other.id) }
}

spec fn is_strictly_lowest(line: Line, lines: [Line], x: Int) -> Bool {
  every other in lines { height(line, x) < height(other, x) }
}

// The line of the last piece that begins by x.
spec fn line_at(pieces: [Piece], x: Int) -> Line {
  require pieces.size > 0
  claim any piece in pieces { piece.line == result }

  last = pieces[pieces.size - 1]
  if pieces.size == 1 or last.from <= x { last.line } else { line_at(pieces[..pieces.size - 1], x) }
}

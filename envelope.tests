type Small = Int where 0 <= it <= 30

test "it finds the first of the lowest lines" (drawn: List<(Small, Small)>) {
  var envelope = Envelope(), lines = List<Line>()
  for id, (slope, intercept) in drawn.sorted_by(pair => -pair.0) {
    lines.push(Line { id, intercept, slope })
    envelope.add(lines[id])
    for x in 0..=32 {
      expect envelope.lowest_at(x) == lines.min_by(line => line.intercept + line.slope * x)
    }
  }
}

test "lines may cross beyond the largest Int" {
  var envelope = Envelope()
  envelope.add(Line { id: 0, intercept: 0, slope: 1 })
  envelope.add(Line { id: 1, intercept: i128(Int.max_value()) * 4, slope: 0 })
  expect envelope.lowest_at(Int.max_value()).id == 0
}

test "routes that branch off from one another each keep their own moves" {
  var history = History()
  down = history.add(0, :down)
  up = history.add(0, :up)
  down_up = history.add(down, :up)
  down_down = history.add(down, :down)
  expect history.moves_of(0) == [] and history.moves_of(up) == [:up]
  expect history.moves_of(down_up) == [:down, :up]
  expect history.moves_of(down_down) == [:down, :down]
}

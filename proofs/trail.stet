part of trail

proof fn path_serves_its_stretch(near: Trail, far: Trail, place: Int) {
  require go_together(near, far) and 0 <= place < near.previous.size
  decreases place + near.previous[place]
  claim is_permutation(
    path(near, far, place),
    near.side.run(0, place) + far.side.run(0, near.previous[place]),
  )

  if place > 0 {
    turn = near.previous[place]
    path_serves_its_stretch(far, near, turn)
  }
}

pub proof fn zigzag_reorders_stops(track: Track, near: Trail, far: Trail) {
  require go_together(near, far) and near.previous.size == near.side.places.size
  require track.has_sides(near.side, far.side)
  claim is_permutation(stops_in(track.at_start + whole_path(near, far)), track.stops)

  end = near.previous.size - 1
  path_serves_its_stretch(near, far, end)
  reordering_lists_each_once(track.at_start + whole_path(near, far), track.entries(), track.stops)
}

proof fn path_grows_outward(track: Track, near: Trail, far: Trail, place: Int) {
  require go_together(near, far) and 0 <= place < near.previous.size
  require track.has_sides(near.side, far.side)

  spec order = stops_in(track.at_start + path(near, far, place))
  spec turn = near.previous[place]

  decreases place + turn

  claim grows_outward(track.start, order)
  claim stays_within(order, near.side, place) and stays_within(order, far.side, turn)

  if place == 0 {
    runs.staying_grows_outward(track.start, order)
    return
  }

  before = stops_in(track.at_start + path(far, near, turn))
  prove order == before + stops_in(near.side.run(far.previous[turn], place))
  path_grows_outward(track, far, near, turn)
  runs.run_grows_outward(before, near.side, far.previous[turn], place)
}

proof fn zigzag_grows_outward(track: Track, near: Trail, far: Trail) {
  require go_together(near, far) and near.previous.size == near.side.places.size
  require track.has_sides(near.side, far.side)
  claim grows_outward(track.start, stops_in(track.at_start + whole_path(near, far)))

  end = near.previous.size - 1
  before = stops_in(track.at_start + path(near, far, end))
  path_grows_outward(track, near, far, end)
  runs.run_grows_outward(before, far.side, near.previous[end], far.side.places.size - 1)
}

proof fn path_has_ties_in_order(track: Track, near: Trail, far: Trail, place: Int) {
  require go_together(near, far) and 0 <= place < near.previous.size
  require track.has_sides(near.side, far.side)
  decreases place + near.previous[place]
  claim has_ties_in_order(track.at_start + path(near, far, place))

  if place == 0 { return }
  turn = near.previous[place]
  path_has_ties_in_order(track, far, near, turn)
  path_grows_outward(track, far, near, turn)
  run_has_ties_in_order(
    track.at_start + path(far, near, turn),
    near.side,
    far.previous[turn],
    place,
  )
}

proof fn zigzag_has_ties_in_order(track: Track, near: Trail, far: Trail) {
  require go_together(near, far) and near.previous.size == near.side.places.size
  require track.has_sides(near.side, far.side)
  claim has_ties_in_order(track.at_start + whole_path(near, far))

  end = near.previous.size - 1
  path_has_ties_in_order(track, near, far, end)
  path_grows_outward(track, near, far, end)
  run_has_ties_in_order(
    track.at_start + path(near, far, end),
    far.side,
    near.previous[end],
    far.side.places.size - 1,
  )
}

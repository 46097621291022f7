import ./flyby { flyby }

test "the picture faces the pass" {
  view = Panorama.facing(flyby())
  expect view.left == 270
  expect view.x(Direction.of_degrees(90.0, 0.0)) == 180.0
  expect view.x(Direction.of_degrees(269.0, 0.0)) == 359.0
  expect view.track(flyby(), 300, 301) == "M180 36.9L178.7 36.9"
}

test "a track that leaves by one edge comes back at the other" {
  expect Panorama { left: 90 }.track(flyby(), 300, 301) == "M0 36.9M358.7 36.9"
}

test "the skyline starts at the left edge" {
  var horizon = Horizon.flat()
  horizon.level(271, 271, 125)
  expect Panorama { left: 270 }.skyline(horizon).starts_with("M0 90V90h1V77.5h1V90h1")
}

fn toward(azimuth: F64, elevation: F64) -> Direction { Direction.of_degrees(azimuth, elevation) }

test "a satellite level with the treetops is hidden" {
  var horizon = Horizon.flat()
  horizon.level(90, 100, 200)
  expect horizon.hides(toward(90.0, 20.0)) and horizon.hides(toward(100.9, 20.0))
  expect not horizon.hides(toward(95.0, 20.1))
  expect not horizon.hides(toward(89.9, 5.0)) and not horizon.hides(toward(101.0, 5.0))
  expect horizon.hides(toward(200.0, 0.0))
}

test "a mast between two directions blocks the move, even across north" {
  var horizon = Horizon.flat()
  horizon.level(0, 0, 800)
  expect not horizon.clears(toward(357.0, 70.0), toward(3.0, 70.0))
  expect not horizon.clears(toward(3.0, 70.0), toward(357.0, 70.0))
  expect horizon.clears(toward(357.0, 81.0), toward(3.0, 81.0))
  expect horizon.clears(toward(3.0, 70.0), toward(9.0, 70.0))
  expect horizon.clears(toward(9.0, 70.0), toward(3.0, 70.0))
}

test "leveling runs clockwise through north" {
  var horizon = Horizon.flat()
  horizon.level(358, 1, 50)
  expect horizon.heights[357..] == [0, 50, 50] and horizon.heights[..3] == [50, 50, 0]
}

test "a line fills each degree that it crosses, in either direction" {
  (left, right) = (PenPoint { degree: -2, height: 100 }, PenPoint { degree: 2, height: 300 })
  var rightward = Horizon.flat(), leftward = Horizon.flat()
  rightward.draw_line(left, right)
  leftward.draw_line(right, left)
  expect rightward.heights[357..] == [0, 100, 150] and rightward.heights[..4] == [200, 250, 300, 0]
  expect leftward == rightward
}

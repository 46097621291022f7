import ./flyby { flyby }

test "the satellite never leaves the beam" (tolerance: Tolerance, east: i16) {
  pass = flyby(east: F64(east % 2000))
  calls = moves(pass, tolerance)
  for second in 0..pass.seconds() {
    call = calls.last_where(it => it.second <= second) else panic("there's a move at second 0")
    expect call.aim.angle_to(pass.fixes[second].direction) <= F64(tolerance)
    expect call.aim.azimuth % 50 == 0 and call.aim.elevation % 50 == 0
  }
}

test "each move leads the satellite, so there are few of them" {
  // The flyby sweeps through 153° of sky, and one aim covers nearly twice the tolerance.
  expect moves(flyby(), 20).size == 4
  expect moves(flyby(), 10).size <= 9
}

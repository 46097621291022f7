import ./flyby { flyby, sky_hidden_in }

fn spans(sky: Sky) -> List<(Int, Int)> { sky.stretches.map(it => (Int(it.start), Int(it.end))) }

test "trees cut a pass into clear stretches" {
  sky = sky_hidden_in([(0, 60), (289, 310)])
  expect spans(sky) == [(60, 289), (310, 600)] and sky.clear_seconds() == 519
  expect sky.clear_until(100) == 289 and sky.clear_until(300) == 300
  expect sky.next_clearing(-5) == 60 and sky.next_clearing(300) == 310
  expect sky.next_clearing(310) is none
  expect not sky.is_clear(-1) and sky.is_clear(599) and not sky.is_clear(600)
}

test "a wall all round leaves only the top of the pass" {
  var horizon = Horizon.flat()
  horizon.level(0, 359, 450)

  // The flyby is at 45° when it's 264.6 km from its nearest point, which is 37.8 seconds.
  expect spans(Sky(flyby(), horizon)) == [(263, 337)]
  horizon.level(0, 359, 900)
  expect spans(Sky(flyby(), horizon)).is_empty()
}

test "every clear second is in a stretch" (trees: List<(horizon.Degree, horizon.Height)>) {
  var drawn = Horizon.flat()
  for (degree, height) in trees { drawn.level(degree, (degree + 9) % 360, height) }
  sky = Sky(flyby(), drawn)
  for second in -1..=601 {
    expect sky.stretches.count(it => it.start <= second < it.end) == Int(sky.is_clear(second))
  }
}

test "twice as far away is a quarter of the signal" {
  sky = Sky(flyby(), Horizon.flat())

  // The flyby is 500 km away at second 300, and 1002 km away at second 424.
  expect (F64(sky.signal(300, 1)) / F64(sky.signal(424, 1))).is_near(4.01, 0.01)
}

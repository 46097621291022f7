import ./flyby { flyby }

const handheld = Radio { downlink: 437_800_000, uplink: 145_990_000, step: 5000 }

test "an approaching satellite is heard high, and called low" {
  // 7 km/s is 23.349 millionths of the speed of light.
  expect handheld.heard_at(-7000) == 437_810_222 and handheld.heard_at(7000) == 437_789_778
  expect handheld.sent_at(-7000) == 145_986_592 and handheld.sent_at(7000) == 145_993_408
}

test "a handheld steps the downlink down and the uplink up" {
  calls = handheld.tunings(flyby())
  expect calls.map(call => (call.downlink / 1000, call.uplink / 1000)) == [
    (437_810, 145_985),
    (437_805, 145_990),
    (437_800, 145_990),
    (437_795, 145_990),
    (437_790, 145_995),
  ]

  // The downlink's shift falls to 2400 Hz at 1643 m/s, which is 17.3 seconds before the peak.
  expect calls[2].second == 283
}

test "the dials keep up with any radio, at a pace that a person can follow" (radio: Radio) {
  pass = flyby()
  calls = radio.tunings(pass)
  for index in 1..calls.size {
    (before, after) = (calls[index - 1], calls[index])
    expect after.second - before.second >= 10
    expect after.downlink <= before.downlink and after.uplink >= before.uplink
    expect (after.downlink, after.uplink) != (before.downlink, before.uplink)
  }

  for second in 0..pass.seconds() {
    call = calls.last_where(it => it.second <= second) else panic("there's a call at second 0")
    if second - call.second < 10 { continue }
    rate = pass.fixes[second].range_rate
    expect (call.downlink - radio.heard_at(rate)).abs() <= radio.step / 2 + 100
    expect (call.uplink - radio.sent_at(rate)).abs() <= radio.step / 2 + 100
  }
}

test "a frequency has the places that its step needs" {
  expect megahertz(437_800_000, step: 5000) == "437.800"
  expect megahertz(437_800_000, step: 12_500) == "437.8000"
  expect megahertz(437_806_250, step: 6250) == "437.80625"
  expect megahertz(145_000_001) == "145.000001"
}

test "a frequency reads back exactly as it was written" (hertz: Hertz, step: Step) {
  expect read_megahertz(megahertz(hertz, step: step)) == hertz
}

test "typed frequencies are read, and nonsense isn't" {
  expect read_megahertz(" 145,99 ") == 145_990_000 and read_megahertz("437") == 437_000_000
  expect read_megahertz(each("", ".", "0.5", "-145", "145.9.1", "145.1234567", "437800", "x"))
    is none
}

import random
import ./flyby { flyby, flyby_row, three_rows }
import ./tables { advice, any_of, downlinks, first_pass, flyby_rows, handheld, table_of }

fn true_range_rate(second: Int, km: F64) -> F64 { 7000.0 * 7.0 * F64(second - 300) / km }

test "rows a minute apart give every second, even nearly overhead" {
  east = each(300.0, -20.0)
  pass = flyby(east: east)
  expect pass.seconds() == 600
  for second, fix in pass.fixes {
    truth = flyby_row(second, east: east)
    expect fix.direction.angle_to(Direction.of_degrees(truth.azimuth, truth.elevation)) < 0.15
    expect fix.km.is_near(truth.km, 0.01)
    expect F64(fix.range_rate).is_near(true_range_rate(second, truth.km), 1.0)
  }
}

test "the peak is the highest point" { expect flyby().peak().elevation == 531 }

fn rounded(row: Row) -> Row {
  Row { ..row, azimuth: row.azimuth.round(), elevation: row.elevation.round(), km: row.km.round() }
}

test "distances rounded to the kilometer don't shake the speed" {
  pass = Pass.through(List.filled_by(601, second => rounded(flyby_row(second))))
  for second, fix in pass.fixes {
    expect F64(fix.range_rate).is_near(true_range_rate(second, flyby_row(second).km), 120.0)
  }
}

test "a last row one second after another doesn't bend the curve" {
  pass = Pass.through([0, 60, 120, 180, 181].map(second => rounded(flyby_row(second))))
  for second, fix in pass.fixes {
    truth = flyby_row(second)
    expect fix.direction.angle_to(Direction.of_degrees(truth.azimuth, truth.elevation)) < 1.0
  }
}

test "two rows a second apart are a pass" {
  pass = Pass.through([flyby_row(0), flyby_row(1)])
  expect pass.seconds() == 1 and F64(pass.fixes[0].range_rate).is_near(-6810.0, 15.0)
}

test "unevenly spaced rows are called to within a step, and the downlink never rises" {
  (seconds, at, truth): (List<Int>, Int, Int) = each(
    ([0, 300, 420], 300, 437_800_000),
    ([180, 300, 600], 320, 437_797_200),
    ([0, 120, 480, 600], 200, 437_808_300),
  )
  called = downlinks(flyby_rows(seconds))
  expect (called[at - seconds[0]] - truth).abs() <= 2500
  expect called == called.sorted().reversed()
}

test "a table with the rise, the peak and the set has no shift at the peak" {
  expect downlinks(each(three_rows, flyby_rows([0, 300, 420, 600])))[300] == 437_800_000
}

// A circular orbit over a still Earth, whose ground track is `miss` radians from the station.
data Orbit { radius: F64, miss: F64 }

const earth_km = 6371.0

fn any_orbit(edit rng: random.Rng) -> Orbit {
  Orbit { radius: earth_km + F64(350 + rng.below(500)), miss: 0.2 * rng.float() * rng.float() }
}

fn Orbit.radians_a_second(self) -> F64 { (398_600.0 / (@radius * @radius * @radius)).sqrt() }

// From the rise to the peak.
fn Orbit.half(self) -> Int {
  ((earth_km / @radius / @miss.cos()).acos() / @radians_a_second()).to_int_clamped() - 2
}

fn Orbit.row(self, second: Int) -> Row {
  angle = @radians_a_second() * F64(second - @half())
  (north, east) = (@radius * angle.sin(), @radius * angle.cos() * @miss.sin())
  up = @radius * angle.cos() * @miss.cos() - earth_km
  Row {
    time: second,
    azimuth: east.atan2(north).to_degrees(),
    elevation: up.atan2(east.hypot(north)).to_degrees(),
    km: east.hypot(north).hypot(up),
  }
}

// A call may be off by half a step and 100 Hz more, so this keeps it within one step.
fn is_tuned_well(orbit: Orbit, seconds: [Int]) -> Bool {
  pass = first_pass(table_of(seconds.map(second => orbit.row(second))))
  for index, fix in pass.fixes {
    km_a_second =
      (orbit.row(seconds[0] + index + 1).km - orbit.row(seconds[0] + index - 1).km) / 2.0
    truth = 437.8e6 * (1.0 - km_a_second / 299_792.458)
    if not F64(handheld.heard_at(fix.range_rate)).is_near(truth, 1150.0) { return false }
  }

  true
}

test "however its rows are spaced, a pass of over two minutes is tuned well or refused" (
  seed: u32,
) {
  var rng = random.new(seed)
  orbit = any_orbit(edit rng)
  drawn = List.filled_by(3 + rng.below(3), _ => rng.below(min(2 * orbit.half(), 600) + 1))
  seconds = drawn.sorted()
  if seconds[seconds.size - 1] - seconds[0] <= 120 { return }
  message = advice(table_of(seconds.map(second => orbit.row(second))))
  if message == "accepted" {
    expect is_tuned_well(orbit, seconds)
  } else {
    expect message.starts_with("Line 1: The pass that starts here") and message.contains("Add ")
  }
}

test "the rise, peak and set are tuned well, and so is a row every one to three minutes" (
  seed: u32,
) {
  var rng = random.new(seed)
  orbit = any_orbit(edit rng)
  expect is_tuned_well(orbit, [0, orbit.half(), 2 * orbit.half()])

  var seconds: List<Int> = [rng.below(100)]
  for _ in 0..2 + rng.below(8) {
    next = seconds[seconds.size - 1] + any_of(edit rng, [60, 180, 60 + rng.below(121)])
    if next <= 2 * orbit.half() { seconds.push(next) }
  }

  expect is_tuned_well(orbit, seconds)
}

test "a pass that has ended stays for two minutes, unless the next is nearly due" {
  passes = [0, 5000, 5750].map(start => Pass { ..flyby(), start })
  moments = [-50, 599, 719, 720, 5629, 5630, 9000]
  expect moments.map(now => Int(current_pass(passes, now))) == [0, 0, 0, 1, 1, 2, 2]
}

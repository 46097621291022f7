import ./flyby { flyby, flyby_row }

fn true_range_rate(second: Int, km: F64) -> F64 { 7000.0 * 7.0 * F64(second - 300) / km }

test "rows a minute apart give every second, even nearly overhead" {
  east = each(300.0, -20.0)
  pass = flyby(east: east)
  expect pass.seconds() == 600
  for second, fix in pass.fixes {
    truth = flyby_row(second, east: east)
    expect fix.direction.angle_to(Direction.of_degrees(truth.azimuth, truth.elevation)) < 0.15
    expect fix.km.is_near(truth.km, 0.01)
    expect F64(fix.range_rate).is_near(true_range_rate(second, truth.km), 1.0)
  }
}

test "the peak is the highest point" { expect flyby().peak().elevation == 531 }

fn rounded(row: Row) -> Row {
  Row { ..row, azimuth: row.azimuth.round(), elevation: row.elevation.round(), km: row.km.round() }
}

test "distances rounded to the kilometer don't shake the speed" {
  pass = Pass.through(List.filled_by(601, second => rounded(flyby_row(second))))
  for second, fix in pass.fixes {
    expect F64(fix.range_rate).is_near(true_range_rate(second, flyby_row(second).km), 120.0)
  }
}

test "a last row one second after another doesn't bend the curve" {
  pass = Pass.through([0, 60, 120, 180, 181].map(second => rounded(flyby_row(second))))
  for second, fix in pass.fixes {
    truth = flyby_row(second)
    expect fix.direction.angle_to(Direction.of_degrees(truth.azimuth, truth.elevation)) < 1.0
  }
}

test "two rows a second apart are a pass" {
  pass = Pass.through([flyby_row(0), flyby_row(1)])
  expect pass.seconds() == 1 and F64(pass.fixes[0].range_rate).is_near(-6810.0, 15.0)
}

test "a pass that has ended stays for two minutes, unless the next is nearly due" {
  passes = [0, 5000, 5750].map(start => Pass { ..flyby(), start })
  moments = [-50, 599, 719, 720, 5629, 5630, 9000]
  expect moments.map(now => Int(current_pass(passes, now))) == [0, 0, 0, 1, 1, 2, 2]
}

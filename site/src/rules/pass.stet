// One pass of the satellite, filled in to the second from a table's much sparser rows.
import ./direction { Direction, Vector }

// Nothing orbits lower than this, and nothing in orbit approaches or recedes faster.
pub const nearest_km = 100
pub const fastest_meters_a_second = 15_000

// Distances are rounded in a table, so the speed is measured over this long on each side.
const smoothing_seconds = 15

// A row of the table. `time` is in seconds since 1970, and the angles are in degrees.
pub data Row { time: Int, azimuth: F64, elevation: F64, km: F64 }

// In meters a second. It's negative while the satellite approaches.
pub type RangeRate = Int where -fastest_meters_a_second <= it <= fastest_meters_a_second

// Where the satellite is at one moment.
pub data Fix { direction: Direction, km: F64, range_rate: RangeRate }

// `fixes[n]` is n seconds after `start`, which is in seconds since 1970.
pub data Pass { start: Int, fixes: List<Fix> } where fixes.size >= 2

pub fn Pass.seconds(self) -> Size { @fixes.size - 1 }
pub fn Pass.end(self) -> Int { @start + @seconds() }
pub fn Pass.is_under_way(self, now: Int) -> Bool { @start <= now < @end() }

// Before the pass this is where it will begin, and afterward it's where it ended.
pub fn Pass.fix_at(self, second: Int) -> Fix { @fixes[second.clamp(0, @seconds())] }

pub fn Pass.peak(self) -> Direction {
  highest = @fixes.max_by(fix => fix.direction.elevation) else panic("a pass has fixes")
  highest.direction
}

// A pass that has ended stays on the screen this long, so that its summary can be read.
const debrief_seconds = 120

// Which pass to follow at `now`: the one that's under way or has just ended, or else the next, or
// else the last.
pub fn current_pass(passes: [Pass], now: Int) -> Size {
  require passes.size > 0

  next = passes.find_where(pass => pass.end() > now) else return passes.size - 1
  is_just_over = next > 0 and now < passes[next - 1].end() + debrief_seconds
  if is_just_over and now < passes[next].start - debrief_seconds { next - 1 } else { next }
}

// The rows have to be in order of time.
//
// The angles swing wildly as a satellite goes overhead, and the distance turns a sharp corner. Its
// place in space and the square of its distance both change smoothly, so those are what's filled
// in.
pub fn Pass.through(rows: [Row]) -> Pass {
  require rows.size >= 2

  var directions = List<Direction>(), squares = List<F64>()
  for index in 0..rows.size - 1 {
    near = rows_around(rows, index)
    last = if index == rows.size - 2 { rows[index + 1].time } else { rows[index + 1].time - 1 }
    for time in rows[index].time..=last {
      directions.push(place_at(near, time).direction())
      squares.push(max(curve_at(near, time, row => row.km * row.km), F64(nearest_km * nearest_km)))
    }
  }

  fixes = List.filled_by(directions.size, second => Fix {
    direction: directions[second],
    km: squares[second].sqrt(),
    range_rate: range_rate_at(squares, second),
  })

  Pass { start: rows[0].time, fixes }
}

// One gap between rows is over three quarters of the pass. The other rows are then too close
// together to show how the path bends in that gap. `rows_around` depends on this share.
pub fn is_mostly_one_gap(rows: [Row]) -> Bool {
  seconds = rows[rows.size - 1].time - rows[0].time
  gaps = List.filled_by(rows.size - 1, index => rows[index + 1].time - rows[index].time)
  gaps.any(gap => 4 * gap > 3 * seconds)
}

// The rows that shape the curve from `rows[index]` to the next: those two, and one more on each
// side. A row that's very close would magnify its rounding, so it's passed over.
fn rows_around(rows: [Row], index: Size) -> List<Row> {
  // Two rows alone give a straight line, with no peak. No gap gets one unless it's most of the
  // pass.
  spec gap = rows[index + 1].time - rows[index].time
  claim result.size >= 3 or 4 * gap > 3 * (rows[rows.size - 1].time - rows[0].time)

  (from, to) = (rows[index], rows[index + 1])
  spacing = (to.time - from.time).ceil_div(2)
  var near: List<Row> = [from, to]
  if rows[..index].last_where(row => row.time <= from.time - spacing) is some(row) {
    near.push(row)
  }

  if rows[index..].first_where(row => row.time >= to.time + spacing) is some(row) { near.push(row) }
  if near.size > 2 { return near }

  // Closer rows are better than none, down to a sixth of the gap. That goes with the three quarters
  // in `is_mostly_one_gap`. Beside such a gap, the rest of the pass is at least a third as long. It
  // lies on the gap's two sides, so one of them has a sixth, and gives the third row.
  (first, last) = (rows[0], rows[rows.size - 1])
  if 6 * (from.time - first.time) >= to.time - from.time { near.push(first) }
  if 6 * (last.time - to.time) >= to.time - from.time { near.push(last) }
  near
}

fn Row.place(self) -> Vector { Vector.toward(@azimuth, @elevation, @km) }

fn place_at(rows: [Row], time: Int) -> Vector {
  Vector {
    east: curve_at(rows, time, row => row.place().east),
    north: curve_at(rows, time, row => row.place().north),
    up: curve_at(rows, time, row => row.place().up),
  }
}

// Lagrange's polynomial, which goes through each row's value.
fn curve_at(rows: [Row], time: Int, value: fn(Row) -> F64) -> F64 {
  var total = 0.0
  for row in rows {
    var weight = 1.0
    for other in rows {
      if other.time != row.time {
        weight *= F64(time - other.time) / F64(row.time - other.time)
      }
    }

    total += weight * value(row)
  }

  total
}

// Fits a parabola to the squared distance around `second`, and takes its slope there.
fn range_rate_at(squares: [F64], second: Size) -> RangeRate {
  reach = min(smoothing_seconds, (squares.size - 1) / 2)
  slope = if reach == 0 {
    squares[1] - squares[0]
  } else {
    middle = second.clamp(reach, squares.size - 1 - reach)
    (before, at, after) = (squares[middle - reach], squares[middle], squares[middle + reach])
    bend = (after - 2.0 * at + before) / F64(reach * reach)
    (after - before) / F64(2 * reach) + bend * F64(second - middle)
  }

  meters_a_second = 1000.0 * slope / (2.0 * squares[second].sqrt())
  meters_a_second.round().to_int_clamped(-fastest_meters_a_second, fastest_meters_a_second)
}

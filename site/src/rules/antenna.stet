// Moving the antenna as seldom as will keep the satellite in its beam.
import ./direction { Direction, degrees }
import ./pass { Pass }

// Nobody aims an antenna by hand more finely than this, in degrees.
const notch = 5.0

// How many degrees the antenna may be off the satellite. The least leaves room to round to a notch.
pub type Tolerance = Int where 5 <= it <= 45

// A call to point the antenna, at this second of the pass.
pub data Move { second: Size, aim: Direction }

// The first move is at second 0, so the antenna can be set before the satellite rises.
pub fn moves(pass: Pass, tolerance: Tolerance) -> List<Move> {
  claim result.size > 0 and result[0].second == 0

  var aim = aim_ahead(pass, 0, tolerance)
  var calls: List<Move> = [Move { second: 0, aim }]
  for second in 1..pass.seconds() {
    if aim.angle_to(above_ground(pass, second)) > F64(tolerance) {
      aim = aim_ahead(pass, second, tolerance)
      calls.push(Move { second, aim })
    }
  }

  calls
}

// Aims as far along the track as still covers the satellite now. It then flies through the whole
// width of the beam before the next move, which halves the number of moves.
fn aim_ahead(pass: Pass, second: Size, tolerance: Tolerance) -> Direction {
  here = above_ground(pass, second)
  var aim = to_notch(here)
  for later in second..pass.fixes.size {
    further = to_notch(above_ground(pass, later))
    if further.angle_to(here) > F64(tolerance) { break }
    aim = further
  }

  aim
}

// A table may begin below the ground, where there's no use in pointing.
fn above_ground(pass: Pass, second: Size) -> Direction {
  direction = pass.fixes[second].direction
  Direction { ..direction, elevation: max(direction.elevation, 0) }
}

fn to_notch(direction: Direction) -> Direction {
  Direction.of_degrees(
    (degrees(direction.azimuth) / notch).round() * notch,
    (degrees(direction.elevation) / notch).round() * notch,
  )
}

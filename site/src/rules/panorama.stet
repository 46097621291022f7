// The geometry of the picture of the sky. It's 360 wide and 90 high, with a unit for each degree.
import ./direction { Direction, degrees }
import ./horizon { Horizon, PenPoint }
import ./pass { Pass }

// `left` is the azimuth at the picture's left edge, in degrees.
pub data Panorama { left: Int }

// Turns to face the pass, so that the picture's edges don't cut its track in two.
pub fn Panorama.facing(pass: Pass) -> Panorama {
  middle = (pass.peak().azimuth + 225) / 450 * 45
  Panorama { left: (middle - 180).floor_mod(360) }
}

pub fn Panorama.x(self, direction: Direction) -> F64 {
  degrees((direction.azimuth - @left * 10).floor_mod(3600))
}

pub fn y(elevation: Int) -> F64 { degrees(900 - max(elevation, 0)) }

// Where the pen is, given how far it is across and down the picture, from 0 to 1. A pen that has
// left the picture stays at its edge.
pub fn Panorama.pen_at(self, across: F64, down: F64) -> PenPoint {
  PenPoint {
    degree: @left + (across * 360.0).floor().to_int_clamped(0, 359),
    height: (900.0 - down * 900.0).round().to_int_clamped(0, 900),
  }
}

// The horizon is drawn in steps, so the shape on the screen is exactly the one that the rules use.
pub fn Panorama.skyline(self, horizon: Horizon) -> Text {
  var path = "M0 90"
  for column in 0..360 { path.add("V{y(horizon.heights[(@left + column) % 360])}h1") }
  path + "V90Z"
}

// The satellite's path between two seconds of the pass.
pub fn Panorama.track(self, pass: Pass, from: Int, to: Int) -> Text {
  var path = "", last_x: F64? = none
  for second in max(from, 0)..=min(to, pass.seconds()) {
    direction = pass.fixes[second].direction
    x = @x(direction)
    is_joined = last_x is some(last) and (x - last).abs() < 180.0
    path.add("{if is_joined { "L" } else { "M" }}{x} {y(direction.elevation)}")
    last_x = x
  }

  path
}

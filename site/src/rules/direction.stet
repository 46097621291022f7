// Directions in the sky. Angles are whole tenths of a degree, so that comparing them is exact.

// Clockwise from north.
pub type Azimuth = Int where 0 <= it < 3600
pub type Elevation = Int where -900 <= it <= 900

pub data Direction { azimuth: Azimuth, elevation: Elevation }

// A place as seen from the station.
pub data Vector { east: F64, north: F64, up: F64 }

const compass_points: List<Text> = ["N", "NE", "E", "SE", "S", "SW", "W", "NW"]

pub fn Direction.of_degrees(azimuth: F64, elevation: F64) -> Direction {
  Direction {
    azimuth: (azimuth * 10.0).round().to_int_clamped().floor_mod(3600),
    elevation: (elevation * 10.0).round().to_int_clamped(-900, 900),
  }
}

pub fn degrees(tenths: Int) -> F64 { F64(tenths) / 10.0 }

pub fn Direction.compass_point(self) -> Text { compass_points[(@azimuth + 225) / 450 % 8] }

// The angle between two directions, in degrees.
pub fn Direction.angle_to(self, other: Direction) -> F64 {
  @at_distance(1.0).dot(other.at_distance(1.0)).clamp(-1.0, 1.0).acos().to_degrees()
}

pub fn Direction.at_distance(self, distance: F64) -> Vector {
  Vector.toward(degrees(@azimuth), degrees(@elevation), distance)
}

// The angles are in degrees.
pub fn Vector.toward(azimuth: F64, elevation: F64, distance: F64) -> Vector {
  along_ground = distance * elevation.to_radians().cos()
  Vector {
    east: along_ground * azimuth.to_radians().sin(),
    north: along_ground * azimuth.to_radians().cos(),
    up: distance * elevation.to_radians().sin(),
  }
}

pub fn Vector.dot(self, other: Vector) -> F64 {
  @east * other.east + @north * other.north + @up * other.up
}

pub fn Vector.direction(self) -> Direction {
  azimuth = @east.atan2(@north)
  elevation = @up.atan2(@east.hypot(@north))
  Direction.of_degrees(azimuth.to_degrees(), elevation.to_degrees())
}

expect Direction.of_degrees(359.97, 12.34) == Direction { azimuth: 0, elevation: 123 }
expect Direction.of_degrees(338.0, 0.0).compass_point() == "N"
expect Direction.of_degrees(337.0, 0.0).compass_point() == "NW"

expect Direction.of_degrees(0.0, 80.0)
  .angle_to(Direction.of_degrees(180.0, 80.0))
  .is_near(20.0, 0.001)

test "a direction survives the trip through a vector" (direction: Direction) {
  if direction.elevation.abs() == 900 { return }  // Straight up or down has no azimuth.
  expect direction.at_distance(800.0).direction() == direction
}

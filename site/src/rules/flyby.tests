// A made-up pass whose every figure can be worked out by hand, for the other tests to share.
import ./pass { Pass, Row }

// A satellite flies due north in a straight line at 7 km/s, 400 km up and `east` km to the east.
// It's nearest at second 300. At 300 km to the east it's then 500 km away, and 53.1° up.
pub fn flyby_row(second: Int, east: F64 = 300.0) -> Row {
  north = 7.0 * F64(second - 300)
  Row {
    time: second,
    azimuth: east.atan2(north).to_degrees().floor_mod(360.0),
    elevation: F64(400).atan2(east.hypot(north)).to_degrees(),
    km: east.hypot(north).hypot(400.0),
  }
}

// Ten minutes of that flight.
pub fn flyby(east: F64 = 300.0) -> Pass {
  Pass.through(List.filled_by(11, minute => flyby_row(minute * 60, east: east)))
}

// A made-up satellite, garden and list of jobs, so that the page has something to show before
// anything is pasted.
import math { tau }
import time
import ./direction { Vector, degrees }
import ./horizon { Height, Horizon }
import ./logbook { Logbook }

const earth_km = 6371.0
const orbit_km = earth_km + 520.0
const orbit_seconds = 5690.0
const seconds_between_rows = 30

// `miss` is how far the ground track passes from the station, in degrees around the Earth. `side`
// is the azimuth at which it's nearest. The satellite crosses from right to left if `sense` is -1.
data Crossing { minutes_in: Int, miss: F64, side: F64, sense: F64 }

const crossings = [
  Crossing { minutes_in: 0, miss: 3.0, side: 105.0, sense: 1.0 },
  Crossing { minutes_in: 95, miss: 9.0, side: 275.0, sense: -1.0 },
  Crossing { minutes_in: 680, miss: 1.5, side: 285.0, sense: 1.0 },
]

// Three passes, as a tracking program would list them. `start` is in seconds since 1970.
pub fn table_text(start: Int) -> Text {
  var text = "Time (UTC)             Az     El  Range (km)\n"
  for crossing in crossings {
    half = seconds_above_ground(crossing) / 2
    for second in 0..2 * half + seconds_between_rows by seconds_between_rows {
      text.add(row_text(start + crossing.minutes_in * 60 + second, crossing.place(second - half)))
    }

    text.add("\n")
  }

  text
}

fn seconds_above_ground(crossing: Crossing) -> Int {
  half_angle = (earth_km / orbit_km / crossing.miss.to_radians().cos()).acos()
  (2.0 * half_angle / tau * orbit_seconds).ceil().to_int_clamped()
}

// The orbit is a circle, and the Earth is taken to stand still.
fn Crossing.place(self, seconds_past_peak: Int) -> Vector {
  angle = tau * F64(seconds_past_peak) / orbit_seconds
  along = @sense * orbit_km * angle.sin()
  out = orbit_km * angle.cos() * @miss.to_radians().sin()
  side = @side.to_radians()
  Vector {
    east: out * side.sin() + along * side.cos(),
    north: out * side.cos() - along * side.sin(),
    up: orbit_km * angle.cos() * @miss.to_radians().cos() - earth_km,
  }
}

fn row_text(at: Int, place: Vector) -> Text {
  moment = Moment.from_ms(at * 1000)
  direction = place.direction()
  cells = [degrees(direction.azimuth), degrees(direction.elevation), place.dot(place).sqrt()]
  numbers = cells.map(cell => cell.to_fixed(1).pad_start(7)).join("")
  "{time.date(moment)} {time.time_of_day(moment)}{numbers}\n"
}

type Outline = crown | spire | roof

// All three measures are in degrees.
data Obstacle { outline: Outline, azimuth: Int, half_width: F64, height: F64 }

const garden = [
  Obstacle { outline: :crown, azimuth: 6, half_width: 17.0, height: 17.0 },
  Obstacle { outline: :crown, azimuth: 52, half_width: 13.0, height: 22.0 },
  Obstacle { outline: :crown, azimuth: 78, half_width: 16.0, height: 13.0 },
  Obstacle { outline: :roof, azimuth: 114, half_width: 17.0, height: 19.0 },
  Obstacle { outline: :spire, azimuth: 146, half_width: 9.0, height: 31.0 },
  Obstacle { outline: :spire, azimuth: 163, half_width: 13.0, height: 52.0 },
  Obstacle { outline: :crown, azimuth: 197, half_width: 15.0, height: 12.0 },
  Obstacle { outline: :crown, azimuth: 226, half_width: 19.0, height: 24.0 },
  Obstacle { outline: :spire, azimuth: 322, half_width: 8.0, height: 26.0 },
  Obstacle { outline: :spire, azimuth: 334, half_width: 7.0, height: 19.0 },
  Obstacle { outline: :crown, azimuth: 292, half_width: 18.0, height: 10.0 },
]

pub fn garden_horizon() -> Horizon {
  Horizon { heights: List.filled_by(360, degree => garden_height(degree)) }
}

fn garden_height(degree: Int) -> Height {
  hedge = 4.0 + 0.8 * (F64(degree * 23).to_radians()).sin()
  tallest = garden.map(obstacle => obstacle.height_at(degree)).max() else 0.0
  (10.0 * max(hedge, tallest)).round().to_int_clamped(0, 900)
}

fn Obstacle.height_at(self, degree: Int) -> F64 {
  offset = ((degree - @azimuth + 180).floor_mod(360) - 180).abs()
  out = F64(offset) / @half_width
  if out >= 1.0 { return 0.0 }
  match @outline {
    :crown => @height * (1.0 - out * out).sqrt() + 0.7 * (F64(degree) * 1.3).sin()
    :spire => @height * (1.0 - out) + 1.6 * F64(offset % 2)
    :roof => @height * (1.0 - 0.45 * out)
  }
}

pub fn jobs() -> Logbook {
  var logbook = Logbook()
  logbook.add("Collect the status report", :listen, 60)
  logbook.add("Set the onboard clock", :transmit, 30)
  logbook.add("Upload tomorrow's schedule", :transmit, 70)
  logbook.add("Download the Earth photo", :listen, 200)
  logbook.add("Read the battery log", :listen, 45)
  logbook.add("Relay the school's greeting", :transmit, 40)
  logbook
}

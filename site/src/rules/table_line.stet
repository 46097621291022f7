// Reads one line of a pasted table. Every tracking program lays these out a little differently.
import time

pub const seconds_a_day = 86_400

// Where each value is among the cells that follow the time.
pub data Columns { azimuth: Size = 0, elevation: Size = 1, distance: Size = 2 }

// `day` counts from 1970, and `second` from midnight.
pub data Stamp { day: Int?, second: Int }

// Words in a heading that don't name one of the columns after the time.
const filler: List<Text> = ["date", "time", "utc", "gmt", "deg", "degrees", "km", "slant"]

const separators = ascii_set(" \t,;|()[]/")

// The cells of a line, in lower case and without their units.
pub fn cells_of(line: Str) -> List<Text> {
  plain = line.lower_ascii().replace("°", " ").replace("\u{a0}", " ").replace("km/s", " ")
  words = with_dashed_date(plain).split_in(separators).map(word => Text(word.trim_suffix("km")))
  words.filter(word => not word.is_empty() and not filler.has(word))
}

// Turns 2027/03/01 into 2027-03-01, and parts the date from the time in 2027-03-01t09:00.
fn with_dashed_date(line: Str) -> Text {
  trimmed = line.trim()
  date = trimmed.first_bytes(10).replace("/", "-")
  if time.Date.parse(date) is none { return trimmed }
  "{date} {trimmed[10..].trim_prefix("t")}"
}

// A row begins with a date or a time. Any other line is a heading or a note.
pub fn is_row(cells: [Text]) -> Bool {
  first = cells.first() else return false
  first[0].is_digit()
}

// Returns none unless the line is a heading that names all three columns.
pub fn columns_in(cells: [Text]) -> Columns? {
  Columns {
    azimuth: try position_of(cells, ["az", "azi", "azim", "azimuth", "direction", "bearing"]),
    elevation: try position_of(cells, [
      "el", "ele", "elev", "elevation", "alt", "altitude", "height",
    ]),
    distance: try position_of(cells, ["range", "rng", "dist", "distance"]),
  }
}

// The earlier names win, since a table that has an elevation uses "alt" for the height of the
// orbit.
fn position_of(cells: [Text], names: [Str]) -> Size? {
  for name in names {
    if cells.find_where(cell => cell == name) is some(position) { return position }
  }

  none
}

// Returns a row's date and time, and how many cells they take up.
pub fn read_stamp(cells: [Text]) -> (Stamp, Size)? {
  first = try cells.first()
  if time.Date.parse(first) is some(date) {
    if not (1970 <= date.year < 3000) { return none }
    return (Stamp { day: date.day_number(), second: try read_clock(try cells.get(1)) }, 2)
  }

  (Stamp { day: none, second: try read_clock(first) }, 1)
}

fn read_clock(cell: Str) -> Int? {
  (whole, fraction) = cell.trim_suffix("z").trim_suffix("+00:00").cut('.')
  if fraction is some(digits) and digits.parse_digits(10) is none { return none }
  parts = whole.split(':').list()
  if not (2 <= parts.size <= 3) { return none }
  second = if parts.size == 3 { try parts[2].to_int() } else { 0 }
  of_day = try time.TimeOfDay.of(try parts[0].to_int(), try parts[1].to_int(), second)
  of_day.ms_since_midnight() / 1000
}

// Reads one line of a pasted table. Every tracking program lays these out a little differently.
import time

pub const seconds_a_day = 86_400

// Where each value is among the cells that follow the time.
pub data Columns { azimuth: Size = 0, elevation: Size = 1, distance: Size = 2 }

// `day` counts from 1970, and `second` from midnight.
pub data Stamp { day: Int?, second: Int }

// Words in a heading that don't name one of the columns after the time.
const filler: List<Text> = [
  "date", "time", "datetime", "timestamp", "utc", "gmt", "deg", "degrees", "km", "slant",
]

pub table Measure | usual_name: Str | names: List<Text> {
  azimuth         | "Az"            | ["az", "azi", "azim", "azimuth", "direction", "bearing"]
  elevation       | "El"            | ["el", "ele", "elev", "elevation", "alt", "altitude", "height"]
  distance        | "Range"         | ["range", "rng", "dist", "distance"]
}

const separators = ascii_set(" \t,;|()[]/")
const punctuation = ascii_set("_.:#\"")

// The cells of a line, in lower case and without their units.
pub fn cells_of(line: Str) -> List<Text> {
  plain = line.lower_ascii().replace("°", " ").replace("\u{a0}", " ").replace("km/s", " ")
  words = with_dashed_date(plain).split_in(separators).map(word => Text(word.trim_suffix("km")))
  words.filter(word => is_telling(word))
}

fn is_telling(word: Str) -> Bool { not word.is_empty() and not filler.has(word) }

// Turns 2027/03/01 into 2027-03-01, and parts the date from the time in 2027-03-01t09:00.
fn with_dashed_date(line: Str) -> Text {
  trimmed = line.trim()
  date = trimmed.first_bytes(10).replace("/", "-")
  if time.Date.parse(date) is none { return trimmed }
  "{date} {trimmed[10..].trim_prefix("t")}"
}

// The day of each date such as 2027-03-01 or 2027/03/01, unless it's part of a longer number.
pub fn days_in(line: Str) -> List<Int> {
  padded = " {line.replace("/", "-")} "
  var days = List<Int>()
  for at in 1..padded.size - 10 {
    if padded[at - 1].is_digit() or padded[at + 10].is_digit() { continue }
    if time.Date.parse(padded.bytes[at..at + 10]) is some(date) { days.push(date.day_number()) }
  }

  days
}

// A row begins with a date or a time. Any other line is a heading or a note.
pub fn is_row(cells: [Text]) -> Bool {
  first = cells.first() else return false
  first[0].is_digit()
}

// A line that names a column and has no number in it is a heading. So is any that names all three.
pub fn is_heading(cells: [Text]) -> Bool {
  has_name = cells.any(cell => cell.split_in(punctuation).any(word => is_known(word)))
  has_number = cells.any(cell => cell[0].is_digit())
  (has_name and not has_number) or unnamed_in(cells).is_empty()
}

// The measures that a heading has no known name for.
pub fn unnamed_in(heading: [Text]) -> List<Measure> {
  names = names_in(heading)
  Measure.all.filter(measure => position_of(names, measure) is none)
}

// Where a heading puts the columns, in a row that has `width` cells after its time. Returns none if
// that would be a guess.
pub fn columns_in(heading: [Text], width: Size) -> Columns? {
  names = names_in(heading)
  columns = Columns {
    azimuth: try position_of(names, :azimuth),
    elevation: try position_of(names, :elevation),
    distance: try position_of(names, :distance),
  }

  // A name of two words, such as "Orbit height", throws out the count of those after it.
  last = max(columns.azimuth, max(columns.elevation, columns.distance))
  if names.size == width or names[..last].all(name => is_known(name)) { columns } else { none }
}

// The row begins with a signed number, and its heading shows that to be the elevation.
pub fn begins_with_signed_elevation(row: [Text], heading: [Text]) -> Bool {
  (_, used) = read_stamp(row) else return false
  first = row.get(used) else return false
  if first[0] is not '+' | '-' { return false }
  names = names_in(heading)
  position_of(names, :elevation) == 0 and names.size == row.size - used
}

// A heading's cells without their punctuation or units, so that "Az." and "az_deg" are both "az".
fn names_in(cells: [Text]) -> List<Text> {
  names = cells.map(cell => cell.split_in(punctuation).filter(word => is_telling(word)).join("_"))
  names.filter(name => not name.is_empty())
}

fn is_known(name: Str) -> Bool { Measure.all.any(measure => measure.names.has(name)) }

// The earlier names win, since a table that has an elevation uses "alt" for the height of the
// orbit.
fn position_of(cells: [Text], measure: Measure) -> Size? {
  for name in measure.names {
    if cells.find_where(cell => cell == name) is some(position) { return position }
  }

  none
}

// Returns a row's date and time, and how many cells they take up.
pub fn read_stamp(cells: [Text]) -> (Stamp, Size)? {
  first = try cells.first()
  if time.Date.parse(first) is some(date) {
    if not (1970 <= date.year < 3000) { return none }
    return (Stamp { day: date.day_number(), second: try read_clock(try cells.get(1)) }, 2)
  }

  (Stamp { day: none, second: try read_clock(first) }, 1)
}

fn read_clock(cell: Str) -> Int? {
  (whole, fraction) = cell.trim_suffix("z").trim_suffix("+00:00").cut('.')
  if fraction is some(digits) and digits.parse_digits(10) is none { return none }
  parts = whole.split(':').list()
  if not (2 <= parts.size <= 3) { return none }
  second = if parts.size == 3 { try parts[2].to_int() } else { 0 }
  of_day = try time.TimeOfDay.of(try parts[0].to_int(), try parts[1].to_int(), second)
  of_day.ms_since_midnight() / 1000
}

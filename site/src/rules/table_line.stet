// Reads one line of a pasted table. Every tracking program lays these out a little differently.
import time

pub const seconds_a_day = 86_400

// Where each value is among the cells that follow the time.
pub data Columns { azimuth: Size = 0, elevation: Size = 1, distance: Size = 2 }

pub fn Columns.last(self) -> Size { max(@azimuth, max(@elevation, @distance)) }

// `day` counts from 1970, and `second` from midnight.
pub data Stamp { day: Int?, second: Int }

// Words in a heading that don't name one of the columns after the time.
const filler: List<Text> = [
  "date", "time", "datetime", "timestamp", "utc", "gmt", "deg", "degrees", "km", "slant",
]

// Words that may follow a number in a row, and aren't columns of their own.
const units: List<Text> = [
  "hz", "khz", "mhz", "ghz", "db", "dbm", "dbi", "dbw", "ms", "sec", "m", "%",
]

pub table Measure | usual_name: Str | names: List<Text> {
  azimuth         | "Az"            | ["az", "azi", "azim", "azimuth", "direction", "bearing"]
  elevation       | "El"            | ["el", "ele", "elev", "elevation", "alt", "altitude", "height"]
  distance        | "Range"         | ["range", "rng", "dist", "distance"]
}

const separators = ascii_set(" \t,;|()[]/")
const punctuation = ascii_set("_.:#\"")

// The cells of a line, in lower case and without their units.
pub fn cells_of(line: Str) -> List<Text> {
  plain = line.lower_ascii().replace("°", " ").replace("\u{a0}", " ").replace("km/s", " ")
  words = with_dashed_date(plain).split_in(separators).map(word => Text(word.trim_suffix("km")))
  words.filter(word => is_telling(word))
}

fn is_telling(word: Str) -> Bool { not word.is_empty() and not filler.has(word) }

// Turns 2027/03/01 into 2027-03-01, and parts the date from the time in 2027-03-01t09:00.
fn with_dashed_date(line: Str) -> Text {
  trimmed = line.trim()
  date = trimmed.first_bytes(10).replace("/", "-")
  if time.Date.parse(date) is none { return trimmed }
  "{date} {trimmed[10..].trim_prefix("t")}"
}

// The day of each date such as 2027-03-01 or 2027/03/01, unless it's part of a longer number.
pub fn days_in(line: Str) -> List<Int> {
  padded = " {line.replace("/", "-")} "
  var days = List<Int>()
  for at in 1..padded.size - 10 {
    if padded[at - 1].is_digit() or padded[at + 10].is_digit() { continue }
    if time.Date.parse(padded.bytes[at..at + 10]) is some(date) { days.push(date.day_number()) }
  }

  days
}

// A row begins with a date or a time. Any other line is a heading or a note.
pub fn is_row(cells: [Text]) -> Bool {
  first = cells.first() else return false
  first[0].is_digit()
}

fn is_number(cell: Str) -> Bool { cell.to_float() is not none }

// The position of the first cell, up to `last`, that's cut short by a comma, as 10 is in "10,7".
// There's none if commas part the columns, and so no two numbers are parted by anything else.
pub fn cut_by_comma(line: Str, last: Size) -> Size? {
  parts = line.split(',').list()
  if parts.size == 1 { return none }
  var seen = 0, found: Size? = none, has_other_separator = false
  for index, part in parts {
    if seen > last { break }
    cells = cells_of(part)
    if cells[..min(cells.size, last + 1 - seen)].count(is_number) >= 2 {
      has_other_separator = true
    }

    seen += cells.size
    is_cut =
      part.bytes.last() is some('0'..='9') and parts.get(index + 1)?.get(0) is some('0'..='9')
    if is_cut and found is none and seen - 1 <= last { found = seen - 1 }
  }

  if has_other_separator { found } else { none }
}

// A line that names a column and has no number in it is a heading. So is any that names all three,
// or that names two with no number beside them, since a note would be giving their values.
pub fn is_heading(cells: [Text]) -> Bool {
  has_name = cells.any(cell => cell.split_in(punctuation).any(word => is_known(word)))
  has_number = cells.any(cell => cell[0].is_digit())
  (has_name and not has_number)
    or unnamed_in(cells).is_empty()
    or unnamed_in(away_from_numbers(cells)).size == 1
}

fn away_from_numbers(cells: [Text]) -> List<Text> {
  var kept = List<Text>()
  for at, cell in cells {
    if not cells[max(at - 1, 0)..min(at + 2, cells.size)].any(is_number) { kept.push(cell) }
  }

  kept
}

// The measures that a heading has no known name for.
pub fn unnamed_in(heading: [Text]) -> List<Measure> {
  names = names_in(heading)
  Measure.all.filter(measure => position_of(names, measure) is none)
}

// Where a heading puts the columns, if each of its words is one.
pub fn columns_in(heading: [Text]) -> Columns? {
  names = names_in(heading)
  Columns {
    azimuth: try position_of(names, :azimuth),
    elevation: try position_of(names, :elevation),
    distance: try position_of(names, :distance),
  }
}

// A name of two words, such as "Orbit height", throws out the count of those after it. So any
// unknown word before the last of the columns leaves them in doubt.
pub fn is_in_doubt(heading: [Text], columns: Columns) -> Bool {
  not names_in(heading)[..columns.last()].all(name => is_known(name))
}

// The heading has just one word for each of a row's cells after the time. A unit that only the row
// has isn't counted, so it can't make up the number, but it mustn't move any of the columns.
pub fn names_each(heading: [Text], values: [Text], columns: Columns) -> Bool {
  names = names_in(heading)
  var counted = 0
  for at, value in values {
    if not units.has(value) or (names.get(counted) is some(name) and units.has(name)) {
      counted += 1
    } else if at < columns.last() {
      return false
    }
  }

  counted == names.size
}

// The row begins with a signed number, and its heading shows that to be the elevation.
pub fn begins_with_signed_elevation(row: [Text], heading: [Text]) -> Bool {
  (_, used) = read_stamp(row) else return false
  first = row.get(used) else return false
  if first[0] is not '+' | '-' { return false }
  names = names_in(heading)
  position_of(names, :elevation) == 0 and names.size == row.size - used
}

// A heading's cells without their punctuation or units, so that "Az." and "az_deg" are both "az".
fn names_in(cells: [Text]) -> List<Text> {
  names = cells.map(cell => cell.split_in(punctuation).filter(word => is_telling(word)).join("_"))
  names.filter(name => not name.is_empty())
}

fn is_known(name: Str) -> Bool { Measure.all.any(measure => measure.names.has(name)) }

// The earlier names win, since a table that has an elevation uses "alt" for the height of the
// orbit.
fn position_of(cells: [Text], measure: Measure) -> Size? {
  for name in measure.names {
    if cells.find_where(cell => cell == name) is some(position) { return position }
  }

  none
}

// Returns a row's date and time, and how many cells they take up.
pub fn read_stamp(cells: [Text]) -> (Stamp, Size)? {
  first = try cells.first()
  if time.Date.parse(first) is some(date) {
    if not (1970 <= date.year < 3000) { return none }
    return (Stamp { day: date.day_number(), second: try read_clock(try cells.get(1)) }, 2)
  }

  (Stamp { day: none, second: try read_clock(first) }, 1)
}

fn read_clock(cell: Str) -> Int? {
  (whole, fraction) = cell.trim_suffix("z").trim_suffix("+00:00").cut('.')
  if fraction is some(digits) and digits.parse_digits(10) is none { return none }
  parts = whole.split(':').list()
  if not (2 <= parts.size <= 3) { return none }
  second = if parts.size == 3 { try parts[2].to_int() } else { 0 }
  of_day = try time.TimeOfDay.of(try parts[0].to_int(), try parts[1].to_int(), second)
  of_day.ms_since_midnight() / 1000
}

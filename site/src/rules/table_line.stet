// Reads one line of a pasted table. Every tracking program lays these out a little differently.
import time

pub const seconds_a_day = 86_400

// `day` counts from 1970, and `second` from midnight.
pub data Stamp { day: Int?, second: Int }

// Words in a heading that don't name one of the columns after the time.
const filler: List<Text> = [
  "date", "time", "datetime", "timestamp", "utc", "gmt", "deg", "degrees", "km", "slant",
]

const separators = ascii_set(" \t,;|()[]/")

// The cells of a line, in lower case and without their units.
pub fn cells_of(line: Str) -> List<Text> {
  plain = line.lower_ascii().replace("°", " ").replace("\u{a0}", " ").replace("km/s", " ")
  words = with_dashed_date(plain).split_in(separators).map(word => Text(word.trim_suffix("km")))
  words.filter(word => is_telling(word))
}

pub fn is_telling(word: Str) -> Bool { not word.is_empty() and not filler.has(word) }

// Turns 2027/03/01 into 2027-03-01, and parts the date from the time in 2027-03-01t09:00.
fn with_dashed_date(line: Str) -> Text {
  trimmed = line.trim()
  date = trimmed.first_bytes(10).replace("/", "-")
  if time.Date.parse(date) is none { return trimmed }
  "{date} {trimmed[10..].trim_prefix("t")}"
}

// The day of each date such as 2027-03-01 or 2027/03/01, unless it's part of a longer number.
pub fn days_in(line: Str) -> List<Int> {
  padded = " {line.replace("/", "-")} "
  var days = List<Int>()
  for at in 1..padded.size - 10 {
    if padded[at - 1].is_digit() or padded[at + 10].is_digit() { continue }
    if time.Date.parse(padded.bytes[at..at + 10]) is some(date) { days.push(date.day_number()) }
  }

  days
}

// A row begins with a date or a time. Any other line is a heading or a note.
pub fn is_row(cells: [Text]) -> Bool {
  first = cells.first() else return false
  first[0].is_digit()
}

pub fn is_number(cell: Str) -> Bool { cell.to_float() is not none }

// The position of the first cell, up to `last`, that's cut short by a comma, as 10 is in "10,7".
// There's none if commas part the columns, and so no two numbers are parted by anything else.
pub fn cut_by_comma(line: Str, last: Size) -> Size? {
  parts = line.split(',').list()
  if parts.size == 1 { return none }
  var seen = 0, found: Size? = none, has_other_separator = false
  for index, part in parts {
    if seen > last { break }
    cells = cells_of(part)
    if cells[..min(cells.size, last + 1 - seen)].count(is_number) >= 2 {
      has_other_separator = true
    }

    seen += cells.size
    is_cut =
      part.bytes.last() is some('0'..='9') and parts.get(index + 1)?.get(0) is some('0'..='9')
    if is_cut and found is none and seen - 1 <= last { found = seen - 1 }
  }

  if has_other_separator { found } else { none }
}

// Returns a row's date and time, and how many cells they take up.
pub fn read_stamp(cells: [Text]) -> (Stamp, Size)? {
  first = try cells.first()
  if time.Date.parse(first) is some(date) {
    if not (1970 <= date.year < 3000) { return none }
    return (Stamp { day: date.day_number(), second: try read_clock(try cells.get(1)) }, 2)
  }

  (Stamp { day: none, second: try read_clock(first) }, 1)
}

fn read_clock(cell: Str) -> Int? {
  (whole, fraction) = cell.trim_suffix("z").trim_suffix("+00:00").cut('.')
  if fraction is some(digits) and digits.parse_digits(10) is none { return none }
  parts = whole.split(':').list()
  if not (2 <= parts.size <= 3) { return none }
  second = if parts.size == 3 { try parts[2].to_int() } else { 0 }
  of_day = try time.TimeOfDay.of(try parts[0].to_int(), try parts[1].to_int(), second)
  of_day.ms_since_midnight() / 1000
}

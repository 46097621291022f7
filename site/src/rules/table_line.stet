// What a line of a pasted table is: a row, a heading or a note.
import time
import ./table_cells { Word, cells_of, comma_groups, is_number, words_in }
import ./table_heading { Heading }

pub const seconds_a_day = 86_400

// `day` counts from 1970, and `second` from midnight.
pub data Stamp { day: Int?, second: Int }

// A row has no stamp if its date or its time can't be read.
pub type Kind = row(Stamp?) | heading(Heading) | note

// `number` counts from 1, and `text` is in lower case.
pub data Line { number: Int, text: Text, cells: List<Text>, kind: Kind }

// A line that begins with a digit is a row. Any other is a note, unless it names the columns.
pub fn Line.of(number: Int, written: Str) -> Line {
  text = written.lower_ascii()
  cells = cells_of(text)
  kind: Kind = if cells.first() is some(first) and first[0].is_digit() {
    :row(read_stamp(cells))
  } else if Heading.of(number, cells) is some(heading) {
    :heading(heading)
  } else {
    :note
  }

  Line { number, text, cells, kind }
}

// The cells that follow a row's date and time. No other line has any.
pub fn Line.values(self) -> [Text] {
  :row(some(stamp)) = @kind else return []
  @cells[if stamp.day is none { 1 } else { 2 }..]
}

// The words to search for a zone or a unit. There's no offset in "09:01 UTC -2 172 2400" if the
// heading makes -2 the elevation, so such a row has only its cells' words, which leave out "UTC".
pub fn Line.words(self, heading: Heading) -> List<Word> {
  if heading.has_signed_elevation_first(@values()) {
    words_in(@cells.map(cell => cell[..]))
  } else {
    words_in([@text[..]])
  }
}

// The position of the first cell, up to `last`, that's cut short by a comma, as 10 is in "10,7".
// There's none if commas part the columns, and so no two numbers are parted by anything else.
pub fn Line.cut_by_comma(self, last: Size) -> Size? {
  if not @text.has(',') { return none }
  groups = comma_groups(@text, last)
  if groups.all(group => group.cells.count(is_number) < 2) { return none }
  groups.filter_map(group => group.cut_at).first()
}

// The day of each date such as 2027-03-01 or 2027/03/01, unless it's part of a longer number.
pub fn days_in(line: Str) -> List<Int> {
  padded = " {line.replace("/", "-")} "
  var days = List<Int>()
  for at in 1..padded.size - 10 {
    if padded[at - 1].is_digit() or padded[at + 10].is_digit() { continue }
    if time.Date.parse(padded.bytes[at..at + 10]) is some(date) { days.push(date.day_number()) }
  }

  days
}

fn read_stamp(cells: [Text]) -> Stamp? {
  date = time.Date.parse(cells[0]) else return Stamp { day: none, second: try read_clock(cells[0]) }
  if not (1970 <= date.year < 3000) { return none }
  Stamp { day: date.day_number(), second: try read_clock(try cells.get(1)) }
}

fn read_clock(cell: Str) -> Int? {
  (whole, fraction) = cell.trim_suffix("z").trim_suffix("+00:00").cut('.')
  if fraction is some(digits) and digits.parse_digits(10) is none { return none }
  parts = whole.split(':').list()
  if not (2 <= parts.size <= 3) { return none }
  second = if parts.size == 3 { try parts[2].to_int() } else { 0 }
  of_day = try time.TimeOfDay.of(try parts[0].to_int(), try parts[1].to_int(), second)
  of_day.ms_since_midnight() / 1000
}

// Finds the words by which a table says that it isn't in UTC, or in kilometers. Each is returned in
// lower case, to be quoted.
import unicode
import ./table_cells { Word, words_in }
import ./table_line { Line }

const other_zones: List<Text> = [
  "local", "bst", "cet", "cest", "mez", "mesz", "eet", "eest", "msk", "jst", "aest", "aedt", "nzst",
  "nzdt", "est", "edt", "cst", "cdt", "mst", "mdt", "pst", "pdt",
]

const miles: List<Text> = ["mi", "miles", "nmi"]

// The last two are a true minus sign and an en dash.
const signs: List<Text> = ["+", "-", "−", "–"]

const clock_characters = ascii_set("0123456789:.")
const clock_marks = ascii_set(":.")

pub fn other_zone_in(words: [Word]) -> Text? {
  for at, word in words {
    if other_zones.has(word.text) { return word.text }
    if offset_from_utc(words[at..]) is some(offset) { return offset }
  }

  none
}

pub fn miles_in(words: [Word]) -> Text? {
  words.first_where(word => miles.has(word.text)).map(word => Text(word.text))
}

// Such as "+02:00" or "+0200", but not "+00:00", or a Doppler shift of "+9800".
pub fn offset_after_time(line: Line) -> Text? {
  for text in after_time(line) {
    words = words_in([text])
    first = words.first() else continue
    number = leading_number(first.onward) else continue
    sign = sign_ending(first.marks) else continue
    is_four_digits = number.size == 4 and not number.has('.')
    if number.has(':') or (is_four_digits and could_be_offset(number)) { return "{sign}{number}" }
  }

  none
}

pub fn am_or_pm_after_time(line: Line) -> Text? {
  for text in after_time(line) {
    letters = words_in([text]).map(word => word.text).join(".")
    if letters is "am" | "pm" | "a.m" | "p.m" { return letters }
  }

  none
}

// Whatever is joined to the end of a row's time, and the cell that comes next. The time needn't be
// one that can be read.
fn after_time(line: Line) -> List<Str> {
  if line.kind is not :row(_) { return [] }
  at = line.cells.find_where(cell => cell.has(':')) else return []
  next = if at + 1 < line.cells.size { line.cells[at + 1][..] } else { "" }
  [line.cells[at].trim_start_chars(clock_characters), next]
}

// The offset that these words begin with, such as "utc2" or "gmt -03:30", unless it's zero.
fn offset_from_utc(words: [Word]) -> Text? {
  first = words[0]
  if not (first.text.starts_with("utc") or first.text.starts_with("gmt")) { return none }
  if first.text.size > 3 {
    return "{first.text[..3]}{try leading_number(first.onward[3..])}"
  }

  next = try words.get(1)
  number = try leading_number(next.onward)

  // A sign that stands apart may only be a dash, as in "09:01 UTC - 09:11 UTC".
  is_offset = sign_ending(next.marks) is not none
    or (sign_ending(unicode.trim(next.marks)) is not none and could_be_offset(number))
  if is_offset { "{first.text}{next.marks}{number}" } else { none }
}

// The number that the text begins with, such as "5.5" or "03:30", unless it's zero.
fn leading_number(text: Str) -> Str? {
  number = text[..text.bytes.skip(0, clock_characters)].trim_end_chars(clock_marks)
  if number.bytes.any(digit => digit is '1'..='9') { number } else { none }
}

fn sign_ending(text: Str) -> Text? { signs.first_where(sign => text.ends_with(sign)) }

// Some zone is about this far from UTC, as with "5", "5.5", "05:30" or "0530".
fn could_be_offset(number: Str) -> Bool {
  (whole, part) = number.cut_in(clock_marks)
  (hours, rest) = if whole.size == 4 { (whole[..2], whole[2..]) } else { (whole, part else "") }
  hours.to_int() is some(0..=14) and rest is "" | "00" | "30" | "45" | "0" | "5" | "75"
}

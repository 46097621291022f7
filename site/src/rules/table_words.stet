// Finds the words by which a table says that it isn't in UTC, or in kilometers. Each is returned in
// lower case, to be quoted.
import unicode

const other_zones: List<Text> = [
  "local", "bst", "cet", "cest", "mez", "mesz", "eet", "eest", "msk", "jst", "aest", "aedt", "nzst",
  "nzdt", "est", "edt", "cst", "cdt", "mst", "mdt", "pst", "pdt",
]

const miles: List<Text> = ["mi", "miles", "nmi"]

// The last two are a true minus sign and an en dash.
const signs: List<Text> = ["+", "-", "−", "–"]

const clock_characters = ascii_set("0123456789:.")
const clock_marks = ascii_set(":.")

pub fn other_zone_in(line: Str) -> Text? {
  lower = line.lower_ascii()
  for word in words_in(lower) {
    if other_zones.has(word.text) { return word.text }
    if offset_from_utc(lower[word.start..]) is some(offset) { return offset }
  }

  none
}

pub fn miles_in(line: Str) -> Text? {
  lower = line.lower_ascii()
  words_in(lower).first_where(word => miles.has(word.text)).map(word => Text(word.text))
}

// Such as "+02:00" or "+0200", but not "+00:00", or a Doppler shift of "+9800".
pub fn offset_after_time(row: [Text]) -> Text? {
  for text in after_time(row) {
    (gap, number) = first_number(text) else continue
    sign = sign_ending(gap) else continue
    is_four_digits = number.size == 4 and not number.has('.')
    if number.has(':') or (is_four_digits and could_be_offset(number)) { return "{sign}{number}" }
  }

  none
}

pub fn am_or_pm_after_time(row: [Text]) -> Text? {
  for text in after_time(row) {
    letters = words_in(text).map(word => word.text).join(".")
    if letters is "am" | "pm" | "a.m" | "p.m" { return letters }
  }

  none
}

// Whatever is joined to the end of a row's time, and the cell that comes next.
fn after_time(row: [Text]) -> List<Str> {
  at = row.find_where(cell => cell.has(':')) else return []
  [row[at].trim_start_chars(clock_characters), if at + 1 < row.size { row[at + 1][..] } else { "" }]
}

// The offset that the text begins with, such as "utc+2" or "gmt -03:30", unless it's zero.
fn offset_from_utc(text: Str) -> Text? {
  rest = try (text.strip_prefix("utc") else text.strip_prefix("gmt"))
  (gap, number) = try first_number(rest)

  // A sign that stands apart may only be a dash, as in "09:01 UTC - 09:11 UTC".
  is_offset = gap.is_empty()
    or sign_ending(gap) is not none
    or (sign_ending(unicode.trim(gap)) is not none and could_be_offset(number))
  if is_offset { "{text[..3]}{gap}{number}" } else { none }
}

// The marks before the text's first word, and the number that begins there, unless it's zero.
fn first_number(text: Str) -> (Str, Str)? {
  var start = 0
  for character in text.chars {
    if is_in_word(character) { break }
    start += character.utf8_size()
  }

  number = text[start..text.bytes.skip(start, clock_characters)].trim_end_chars(clock_marks)
  if number.bytes.any(digit => digit is '1'..='9') { (text[..start], number) } else { none }
}

fn sign_ending(text: Str) -> Text? { signs.first_where(sign => text.ends_with(sign)) }

// Some zone is about this far from UTC, as with "5", "5.5", "05:30" or "0530".
fn could_be_offset(number: Str) -> Bool {
  (whole, part) = number.cut_in(clock_marks)
  (hours, rest) = if whole.size == 4 { (whole[..2], whole[2..]) } else { (whole, part else "") }
  hours.to_int() is some(0..=14) and rest is "" | "00" | "30" | "45" | "0" | "5" | "75"
}

// Anything else parts words, so there's no list of marks to fall short.
fn is_in_word(character: Char) -> Bool { character.is_digit() or unicode.is_letter(character) }

data Word { text: Str, start: Int }

fn words_in(line: Str) -> List<Word> {
  var words = List<Word>(), start = 0, at = 0
  for character in line.chars {
    if not is_in_word(character) {
      if start < at { words.push(Word { text: line[start..at], start }) }
      start = at + character.utf8_size()
    }

    at += character.utf8_size()
  }

  if start < at { words.push(Word { text: line[start..], start }) }
  words
}

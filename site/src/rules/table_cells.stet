// Cuts up a line of a pasted table, which is given in lower case. Nothing else in the reader does.
//
// A line is cut into cells, which are its values or their names. "09:01 UTC; -2.5° (tz=cet)" has
// the cells "09:01", "-2.5" and "tz=cet". A zone or a unit may hide anywhere in a cell, so those
// are looked for among its words, which are its runs of letters and digits: "tz" and "cet".
import time
import unicode

// Every tracking program lays out its lines a little differently.
const separators = ascii_set(" \t,;|()[]/")

// These are neither a value nor the name of one of the columns after the time.
const filler: List<Text> = [
  "date", "time", "datetime", "timestamp", "utc", "gmt", "deg", "degrees", "km", "slant",
]

// None of the cells is empty or filler, or ends with degrees or kilometers.
pub fn cells_of(text: Str) -> List<Text> {
  plain = text.replace("°", " ").replace("\u{a0}", " ").replace("km/s", " ")
  cells = with_dashed_date(plain).split_in(separators).map(cell => Text(cell.trim_suffix("km")))
  cells.filter(cell => is_telling(cell))
}

pub fn is_telling(cell: Str) -> Bool { not cell.is_empty() and not filler.has(cell) }
pub fn is_number(cell: Str) -> Bool { cell.to_float() is not none }

// Turns a leading 2027/03/01 into 2027-03-01, and parts the date from the time in 2027-03-01t09:00.
fn with_dashed_date(text: Str) -> Text {
  trimmed = text.trim()
  date = trimmed.first_bytes(10).replace("/", "-")
  if time.Date.parse(date) is none { return trimmed }
  "{date} {trimmed[10..].trim_prefix("t")}"
}

// The cells up to a comma. If that has a digit on each side, as in "10,7", `cut_at` is the position
// in the line of the cell that it may have cut short.
pub data CommaGroup { cells: List<Text>, cut_at: Size? }

// The line's cells up to the one at `last`, grouped by its commas. Each group goes through
// `cells_of` by itself, so that a date after a comma is one cell and not three numbers.
pub fn comma_groups(text: Str, last: Size) -> List<CommaGroup> {
  pieces = text.split(',').list()
  var groups = List<CommaGroup>(), seen = 0
  for index, piece in pieces {
    if seen > last { break }
    cells = cells_of(piece)
    wanted = min(cells.size, last + 1 - seen)
    is_cut =
      piece.bytes.last() is some('0'..='9') and pieces.get(index + 1)?.get(0) is some('0'..='9')
    seen += cells.size
    groups.push(CommaGroup {
      cells: cells[..wanted],
      cut_at: if is_cut and wanted == cells.size { seen - 1 } else { none },
    })
  }

  groups
}

// `marks` part the word from the one before it, and `onward` is its text and all that follows.
pub data Word { marks: Text, text: Str, onward: Str }

// The words of a whole line, or of some cells, which count as having a space between them.
pub fn words_in(texts: [Str]) -> List<Word> {
  var words = List<Word>(), marks = ""
  for text in texts {
    var start = 0, at = 0
    for character in text.chars {
      if not is_in_word(character) {
        if start < at {
          words.push(word_at(text, start, at, replace(edit marks, "")))
        }

        marks.push_char(character)
        start = at + character.utf8_size()
      }

      at += character.utf8_size()
    }

    if start < at {
      words.push(word_at(text, start, at, replace(edit marks, "")))
    }

    marks.push(' ')
  }

  words
}

fn word_at(text: Str, start: Size, end: Size, take marks: Text) -> Word {
  Word { marks, text: text[start..end], onward: text[start..] }
}

// Anything else is a mark, so there's no list of them to fall short.
fn is_in_word(character: Char) -> Bool { character.is_digit() or unicode.is_letter(character) }

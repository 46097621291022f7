// Tables that say they aren't in UTC or in kilometers, and some that only seem to.
import random
import ./flyby { three_rows }
import ./pass_table { Fault }
import ./tables { advice, any_of, quoted, refusal, starts, three_rows_start }

const marks = "!\"#$%&'()*+,-./:;<=>?@[\\]^_`\{|}~‘’“”„«»–—…·•→°\u{a0}\u{202f}"

fn any_marks(edit rng: random.Rng) -> Text {
  List.filled_by(1 + rng.below(2), _ => "{any_of(edit rng, marks.char_list())}").join("")
}

// The three rows, with this after each time.
fn rows_marked(mark: Str) -> Text { three_rows.replace(":00 ", ":00{mark} ") }

test "a refusal for a zone or a unit quotes the word, and offers to delete only a note" {
  in_miles = "Line 1: This table seems to be in miles. Predict it again in kilometers."
  local = "Line 1: This table seems to be in local time. Predict it again in UTC."
  delete = "You can delete it if it's only a note."
  expect advice("Observer: Home, Ann Arbor MI\n{three_rows}")
    == "{in_miles} The line says “mi”. {delete}"
  expect advice("Local radio club\n{three_rows}") == "{local} The line says “local”. {delete}"
  expect advice("Est. loss\n{three_rows}") == "{local} The line says “est”. {delete}"
  expect advice("{three_rows.replace("\n", " mi\n")} mi") == "{in_miles} The line says “mi”."
}

test "a zone or a unit is refused at the first line that gives it" {
  (text, fault, word): (Text, Fault, Str) = each(
    ("Time zone: UTC+2\nTime Az El Range\n{three_rows}", :local_time, "utc+2"),
    ("Time zone: UTC +02:00\n{three_rows}", :local_time, "utc +02:00"),
    ("Time zone: GMT -5\n{three_rows}", :local_time, "gmt -5"),
    ("Time zone: UTC−05:00\n{three_rows}", :local_time, "utc−05:00"),
    ("tz=CET\n{three_rows}", :local_time, "cet"),
    ("Times are 'local'\n{three_rows}", :local_time, "local"),
    ("AOS: 2027/03/01 10:00:00 Local\n{three_rows}", :local_time, "local"),
    ("Time (CET) Az El Range\n{rows_marked(" CET")}", :local_time, "cet"),
    ("Units=miles\n{three_rows}", :miles, "miles"),
  )
  expect refusal(text) == (1, fault) and quoted(advice(text)) == [word]
}

test "a zone or a unit is heeded on any line, and only a note may be deleted for it" {
  (label, fault): (Str, Fault?) = each(
    ("Local", :local_time),
    ("CEST", :local_time),
    ("Est", :local_time),
    ("pst", :local_time),
    ("UTC+2", :local_time),
    ("GMT-03", :local_time),
    ("GMT-03:30", :local_time),
    ("mi", :miles),
    ("MI", :miles),
    ("Miles", :miles),
    ("nmi", :miles),
    ("UTC", none),
    ("UTC+00:00", none),
    ("km", none),
  )
  said = each(label, "({label})", "{label}.", "\"{label}\"", "in_{label}", "{label}:")
  note = each("AO-73", "Miami club")
  var lines: List<Text> = [note, "Time Az El Range", "10:00 200 5 1500", "10:01 210 9 1300"]
  index = each(0..4)
  lines[index].add(" {said}")
  expect refusal(lines.join("\n")) == fault.map(it => (some(index + 1), it))
  if fault is none { return }
  message = advice(lines.join("\n"))
  expect message.starts_with("Line {index + 1}:") and quoted(message) == [label.lower_ascii()]

  // Deleting a heading would have its columns guessed, and deleting a row would lose it.
  expect message.contains("delete") == (index == 0)
  if index == 0 { expect advice(lines[1..].join("\n")) == "accepted" }
}

test "whatever marks are around a zone or a unit, its line is refused and the word is quoted" (
  seed: u32,
) {
  var rng = random.new(seed)
  for word in "Local BST CET CEST MEZ MESZ EET MSK JST AEST NZDT EST PDT mi Miles nmi UTC+2".words() {
    var lines = "AO-73\nTime Az El Range\n{three_rows}".lines().map(line => Text(line))
    index = rng.below(lines.size)
    lines[index].add(" in{any_marks(edit rng)}{word}{any_marks(edit rng)}here")
    message = advice(lines.join("\n"))
    expect message.starts_with("Line {index + 1}: ") and quoted(message) == [word.lower_ascii()]
  }
}

test "a zone or a unit that's only part of a word is passed over" {
  note = each("Miami club", "Station MI0ABC, JO22mi", "miércoles", "¿Dónde está?", "Establishment")
  expect starts("{note}\n{three_rows}") == [three_rows_start]
}

// An offset from UTC that a zone could have, in minutes, with one of the ways to write it.
fn any_offset(edit rng: random.Rng) -> (Int, Text) {
  (hours, minutes) = (max(rng.below(20) - 5, 0), any_of(edit rng, [0, 0, 30, 45]))
  sign = any_of(edit rng, ["+", "-", "−"])
  colon = any_of(edit rng, [":", ""])
  (60 * hours + minutes, "{sign}{hours.zero_pad(2)}{colon}{minutes.zero_pad(2)}")
}

test "however an offset is written, in a note or on the rows, only zero is accepted" (seed: u32) {
  var rng = random.new(seed)
  for _ in 0..20 {
    (minutes, offset) = any_offset(edit rng)
    (sign, hours) = (offset.first_chars(1), F64(minutes) / 60.0)
    written = any_of(edit rng, [offset, "{sign}{hours}", offset.replace(sign, "{sign} ")])
    gap = any_of(edit rng, ["", " ", "  ", "\t", "\u{a0}", ": ", " (", "="])
    zone = "{any_of(edit rng, ["UTC", "gmt"])}{gap}{written}"
    (text, line) = any_of(edit rng, [
      ("Times{any_marks(edit rng)}{zone}{any_marks(edit rng)}\n{three_rows}", 1),
      ("Time Az El Range\n{three_rows} {zone}", 4),
      ("Time Zone Az El Range\n{rows_marked(" {offset}")}", 2),
      ("Time Zone Az El Range\n{rows_marked(" UTC ({offset})")}", 2),
      ("Date,Time,Zone,Az,El,Range\n2027-03-01,{rows_marked(" '{offset}'").replace(" ", ",")}", 2),
    ])
    expect refusal(text) == if minutes == 0 { none } else { some((some(line), Fault.local_time)) }
  }
}

test "an offset after a row's time is quoted, and is refused even if it's joined on" {
  mark = each("+02:00", "+0200")
  message = advice("Time Zone Az El Range\n{rows_marked(" {mark}")}")
  expect message.starts_with("Line 2: ") and quoted(message) == [mark]
  expect refusal("{three_rows}\n2027-03-01T10:01:00{mark} 200 5 2000") == (4, :local_time)
}

test "an offset of zero is UTC, and a dash or another signed number needn't be an offset" {
  text = each(
    "Time zone: UTC +00:00\n{three_rows}",
    "LAT:53.80 LON:-1.55\n{three_rows}",
    "From 09:01 UTC - 09:11 UTC\n{three_rows}",
    "Passes in UTC - 2027-03-01\n{three_rows}",
    "Time Az El Range Doppler\n{three_rows.replace("\n", " +1030\n")} +1030",
    "Time Doppler Az El Range\n{rows_marked(" +9800")}",
  )
  expect starts(text) == [three_rows_start]
}

test "a signed number after UTC is the elevation only if the heading has it first, and fits the row" {
  (heading, rows) = ("Time El Az Range", "09:01 UTC -2 172 2400\n09:02 UTC +1.5 170 2100")
  expect starts("{heading}\n{rows}") == [three_rows_start]
  for (text, line) in [(rows, 1), ("{heading}\n{rows.replace("\n", " 7\n")} 7", 2)] {
    expect refusal(text) == (line, :local_time) and quoted(advice(text)) == ["utc -2"]
  }
}

test "a row that begins with its signed elevation is still refused for a zone that it gives" {
  (cells, word) = each(("CET 7", "cet"), ("UTC+2 7", "utc+2"), ("UTC: +2", "utc: +2"))
  message = advice("Time El Az Range Zone Extra\n09:01 UTC -2 172 2400 {cells}")
  expect message.starts_with("Line 2: ") and quoted(message) == [word]
}

test "however AM or PM is set after a time, the row is refused and the word is quoted" {
  word = each("AM", "PM", "pm", "P.M")
  mark = each(word, " {word}", "\u{202f}{word}", ",{word}.", " UTC \"{word}\"", "Z ({word})")
  text = "Time {each("AMPM ", "")}Az El Range\n{rows_marked(mark)}"
  message = advice(text)
  expect message.starts_with("Line 2: ") and quoted(message) == [word.lower_ascii()]
  expect refusal(text) == (2, :am_or_pm) and message.contains("24-hour clock")
}

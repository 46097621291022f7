// What the tests of pasted tables share. They're read at 09:00 UTC on 2027-03-01.
import random
import ./flyby { flyby_row }
import ./pass { Pass, Row }
import ./pass_table { Fault, read_passes }
import ./radio { Radio }
import ./wording

// Midnight UTC at the start of 2027-03-01.
pub const march_1 = 1_803_859_200
pub const nine_oclock = march_1 + 9 * 3600

// When the pass in `three_rows` begins, in seconds from that midnight.
pub const three_rows_start = 32_460

pub fn first_pass(text: Str) -> Pass { read_passes(text, nine_oclock)[0] }

// When each pass begins, in seconds from that midnight.
pub fn starts(text: Str, now: Int = nine_oclock) -> List<Int> {
  read_passes(text, now).map(pass => pass.start - march_1)
}

// The first row's azimuth and elevation, in tenths of a degree, and its distance.
pub fn first_fix(text: Str) -> (Int, Int, F64) {
  fix = first_pass(text).fixes[0]
  (fix.direction.azimuth, fix.direction.elevation, fix.km)
}

// The line that the table is refused at, and why.
pub fn refusal(text: Str, now: Int = nine_oclock) -> (Int?, Fault)? {
  _ = read_passes(text, now) catch problem { return (problem.line, problem.fault) }
  none
}

// The whole message that the page would show.
pub fn advice(text: Str) -> Text {
  _ = read_passes(text, nine_oclock) catch problem { return problem.message() }
  "accepted"
}

// What stands between each pair of quotation marks.
pub fn quoted(message: Str) -> List<Text> {
  message.split_text("“")[1..].map(part => Text(part.cut_text("”").0))
}

pub const handheld = Radio { downlink: 437_800_000, uplink: 145_990_000, step: 2500 }

// The downlink that's in force at each second of the table's first pass.
pub fn downlinks(text: Str) -> List<Int> {
  pass = first_pass(text)
  calls = handheld.tunings(pass)
  List.filled_by(pass.fixes.size, second => {
    calls.last_where(it => it.second <= second)?.downlink else panic("there's a call at second 0")
  })
}

// Every value would do as some other column's, so no check of its range can give a mix-up away.
pub table Column | value: Int | known: Str  | odd: Str {
  azimuth        | 40         | "Azim"      | "True brg"
  elevation      | 2          | "Elev"      | "Look angle"
  distance       | 2400       | "Range"     | "Slant"
  orbit          | 550        | "Alt"       | "Orbit height"
  footprint      | 4800       | "Footprint" | "Footprint width"
  phase          | 77         | "Phase"     | "Mean anomaly"
}

pub fn any_of<T: Copy>(edit rng: random.Rng, choices: [T]) -> T { choices[rng.below(choices.size)] }

// The flyby's rows for these seconds, as a tracking program would round them.
pub fn flyby_rows(seconds: [Int]) -> Text { table_of(seconds.map(second => flyby_row(second))) }

pub fn table_of(rows: [Row]) -> Text {
  lines = rows.map(row => {
    time = wording.clock_time(nine_oclock + 60 + row.time)
    "{time} {row.azimuth.to_fixed(1)} {row.elevation.to_fixed(1)} {row.km.to_fixed(0)}"
  })

  lines.join("\n")
}

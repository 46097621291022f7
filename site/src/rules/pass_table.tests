// Which refusal a table gets, which day its rows fall on, and how they're split into passes. The
// tests of its cells, its headings and its zones are beside the files that read those.
import random
import ./flyby { three_rows }
import ./tables {
  advice, any_of, flyby_rows, march_1, nine_oclock, quoted, refusal, starts, three_rows_start,
}

fn rows_at(times: [Str]) -> Text { times.map(time => "{time} 9 5 900").join("\n") }

// Refusals.

test "a mistake is refused with its line" {
  good = "Time Az El Range\n10:00 200 5 2000\n"
  expect refusal("{good}25:00 200 5 2000") == (3, :bad_time)
  expect refusal("{good}24:00:20 200 5 2000") == (3, :bad_time)
  expect refusal("{good}01/03/2027 10:01 200 5 2000") == (3, :bad_time)
  expect refusal("{good}9999-12-31 23:59 200 5 2000") == (3, :bad_time)
  expect refusal("{good}10:01 200 5") == (3, :few_numbers)
  expect refusal("{good}10:01 PM 200 5 2000") == (3, :am_or_pm)
  expect refusal("{good}10:01 361 5 2000") == (3, :bad_azimuth)
  expect refusal("{good}10:01 5 200 2000") == (3, :bad_elevation)
  expect refusal("{good}10:01 200 5 1,900") == (3, :bad_distance)
  expect refusal("{good}09:59 200 5 2000") == (3, :out_of_order)
  expect refusal("{good}10:00 201 5 2000") == (3, :out_of_order)
  expect refusal("{good}10:01 200 5 20000") == (3, :too_fast)
  expect refusal(good) == (2, :lone_row)
  expect refusal("") == (none, :no_pass)
  expect refusal("10:00 200 -5 2000\n10:01 200 0 2000") == (none, :no_pass)
}

test "a row with several faults is refused for the first of them, in a fixed order" {
  (lacking, doubtful) = ("Time Az El km", "Time Az El Orbit height Range")
  for (heading, row, line, fault) in [
    (lacking, "25:01:00 CET 372 11 2159", 2, Fault.local_time),
    (lacking, "09:01:00 CET 172 11 2159", 2, Fault.local_time),
    (lacking, "25:01:00 172 11 2159", 2, Fault.bad_time),
    (lacking, "09:01:00 372 11 2159", 1, Fault.unknown_name),
    (lacking, "09:01:00 372,5 11 2159", 1, Fault.unknown_name),
    (doubtful, "09:01:00 372,5 11 400 2159 7", 2, Fault.decimal_comma),
    (doubtful, "09:01:00 372 11 400 2159", 1, Fault.bad_heading),
  ] {
    expect refusal("{heading}\n{row}\n{three_rows.cut('\n').1 else ""}") == (line, fault)
  }

  expect quoted(advice("{lacking}\n{three_rows.replace("172", "372")}")) == ["Range"]
}

test "no text makes the reader panic" (text: Text) {
  _ = refusal(text)
  _ = refusal("2027-03-01{text}\n10:00 {text}")
}

// Days.

test "times without dates fall on the day that makes sense" {
  expect starts(rows_at(["08:55", "08:59", "09:05"])) == [32_100]
  expect starts(rows_at(["03:00", "03:02"])) == [86_400 + 10_800]
  expect starts(rows_at(["03:00", "03:02", "21:00", "21:02"])) == [10_800, 75_600]
  expect starts(rows_at(["20:00", "20:02", "09:00", "09:02"])) == [72_000, 118_800]

  over_midnight = rows_at(["23:58", "00:02", "00:06"])
  expect starts(over_midnight) == [86_280]
  expect starts(over_midnight, now: march_1 + 120) == [-120]
}

test "a dated table stays on its day, even if that's past" {
  expect starts(rows_at(["2027-02-28 03:00", "03:02"])) == [-86_400 + 10_800]
}

test "rows without dates are refused under a note that gives another day" {
  refused = "Line 1: No row would fall on this date. "
    + "Begin each row with its date, as in 2027-03-01 09:14:30."
  expect advice("Date: 2027-03-05\n{three_rows}") == refused
  expect advice("AOS: 2027/03/05 09:01:00 UTC\n{three_rows}") == refused
  expect starts("Date: 2027-03-01\n{three_rows}") == [three_rows_start]

  dated = three_rows.lines().map(row => "2027-03-05 {row}").join("\n")
  expect starts("Elements of 2027-02-27\n{dated}") == [4 * 86_400 + three_rows_start]
}

test "a number that only resembles a date is passed over, and a date with no rows asks for rows" {
  expect starts("Serial 12027-03-05, 2027-03-055, 2027-13-05\n{three_rows}") == [three_rows_start]
  expect refusal("Date: 2027-03-05") == (none, :no_pass)
}

test "rows without dates are accepted just if they fall on every date that the table gives" (
  seed: u32,
) {
  // Each choice of rows comes with the days that it falls on, where March 1 is 1.
  (times, now, days): (List<Str>, Int, List<Int>) = each(
    (["10:00", "10:01"], nine_oclock, [1]),
    (["03:00", "03:01"], nine_oclock, [2]),
    (["23:59", "00:01"], nine_oclock, [1, 2]),
    (["23:59", "00:01"], march_1 + 30, [0, 1]),
  )
  var rng = random.new(seed), first_stray: Int? = none
  var lines = "AO-73\nTime Az El Range\n{rows_at(times)}\nEnd".lines().map(line => Text(line))
  for index, edit line in lines {
    for _ in 0..rng.below(5) / 2 {
      day = if rng.below(4) == 0 { rng.below(4) } else { any_of(edit rng, days) }
      date = ["2027-02-28", "2027-03-01", "2027-03-02", "2027-03-03"][day]
      written = date.replace("-", any_of(edit rng, ["-", "/"]))
      before = any_of(edit rng, [" ", " (", " on:", " passes_", " →"])
      after = any_of(edit rng, ["", ".", ")", "T09:01:00Z", " 09:01", ".txt"])
      line.add("{before}{written}{after}")
      if not days.has(day) and first_stray is none { first_stray = index + 1 }
    }
  }

  expect refusal(lines.join("\n"), now: now).map(it => it.0) == first_stray.map(line => some(line))
}

// Passes.

test "a long gap, or a dip below the ground, starts a new pass" {
  expect starts(rows_at(["10:00", "10:10", "10:14", "10:25", "10:26"])) == [36_000, 37_500]

  elevations = [-9, -2, 5, -1, -8, -3, 4, 0, -5]
  text = List.filled_by(9, minute => "10:0{minute} 90 {elevations[minute]} 2000").join("\n")
  expect starts(text) == [36_060, 36_300]
  expect read_passes(text, nine_oclock).map(pass => pass.seconds()) == [120, 120]
}

test "a table that's too large to prompt is refused" {
  expect refusal(List.filled_by(8, n => "1{n / 6}:{n % 6}0 9 5 900").join("\n")) == (1, :long_pass)
  hourly = List.filled_by(41, n => "{n % 24}:00 9 5 900\n{n % 24}:01 9 5 900")
  expect refusal(hourly.join("\n")) == (none, :many_passes)
  expect refusal(hourly[..40].join("\n")) is none
}

test "a pass of just its rise and set is refused, unless they're within two minutes" {
  (rise, set) = ("09:10:00 10 0.1 2500", "09:20:00 190 0.1 2500")
  refused = "Line 1: The pass that starts here has only two rows. Add a row at its peak."
  expect advice("{rise}\n{set}") == refused
  expect advice("{rise}\n{set}\n{set}") == refused
  expect advice("{rise}\n09:15:00 100 40 700\n{set}") == "accepted"
  expect advice("{rise}\n09:12:00 40 0.1 2500") == "accepted"
  expect advice("{rise}\n09:12:01 40 0.1 2500") == refused
}

test "wherever it is in a table, a pass of over two minutes needs a row between its ends" (
  seed: u32,
) {
  var rng = random.new(seed), lines = List<Text>(), first_bare: Int? = none
  for hour in 10..11 + rng.below(4) {
    if rng.below(2) == 0 { lines.push("Orbit {hour}") }
    (first_line, rows) = (lines.size + 1, 2 + rng.below(3))
    gap = any_of(edit rng, [1 + rng.below(600), 119 + rng.below(4)])
    for row in 0..rows {
      // It may begin on the ground, and a row that's repeated adds nothing.
      elevation = if row == 0 { rng.below(3) - 1 } else { 20 }
      line = "{hour}:{row * gap / 60}:{row * gap % 60} 90 {elevation} 900"
      for _ in 0..1 + rng.below(2) { lines.push(line) }
    }

    if rows == 2 and gap > 120 and first_bare is none { first_bare = first_line }
  }

  expect refusal(lines.join("\n")).map(it => it.0) == first_bare.map(line => some(line))
}

test "a pass of over two minutes is refused if one gap is over three quarters of it" {
  expect advice("Orbit 7\n{flyby_rows([0, 451, 600])}")
    == "Line 2: The pass that starts here has too long a gap between two rows. "
      + "Add more rows in that gap."
  expect refusal(flyby_rows([0, 1, 599, 600])) == (1, :uneven_rows)
  expect refusal(flyby_rows([0, 120, 121])) == (1, :uneven_rows)
  expect refusal(flyby_rows(each([0, 450, 600], [0, 119, 120]))) is none
}

test "any rows that are accepted are on the pass" (rows: List<(u8, u8, u8, u8)>) {
  var text = "", second = 0, points = List<(Int, Int, Int)>()
  for (gap, azimuth, elevation, km) in rows {
    second += Int(gap) + 20
    points.push((second, Int(azimuth), Int(elevation) % 89 + 1))
    text.add("{(10 + second / 3600) % 24}:{second / 60 % 60}:{second % 60} ")
    text.add("{azimuth} {elevation % 89 + 1} {100 + Int(km)}\n")
  }

  passes = read_passes(text, nine_oclock) catch problem {
    if rows.size < 2 { return }
    gaps = rows[1..].map(row => Int(row.0) + 20)
    is_bare = gaps.sum() > 120 and gaps.any(gap => gap > 3 * (gaps.sum() - gap))
    expect problem.fault
      == if not is_bare { :long_pass } else if rows.size == 2 { :no_peak } else { :uneven_rows }
    return
  }

  for (at, azimuth, elevation) in points {
    direction = passes[0].fixes[at - points[0].0].direction
    expect (direction.azimuth, direction.elevation) == (azimuth * 10, elevation * 10)
  }
}

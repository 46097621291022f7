import random
import ./flyby { flyby_row, three_rows }
import ./tables {
  Column, advice, any_of, downlinks, first_fix, handheld, march_1, nine_oclock, quoted, refusal,
  starts, three_rows_start,
}
import ./wording

test "the usual layouts all give the same pass" {
  text = each(
    "9:10 200 5.5 2000\n9:11 210 12 1700",
    "2027-03-01T09:10:00Z,200,5.5,2000\r\n2027-03-01T09:11:00.000+00:00,210,12,1700\r\n",
    "09:10:00\t200°\t5.5°\t2000 km\n\n09:11:00\t210°\t12°\t1700km",
    "Time (UTC);Range (km);Alt;El (deg);Az (deg)\n09:10;2000;550;5.5;200\n09:11;1700;550;12;210",
    "| time | height | direction | distance |\n| 09:10 | 5.5 | 200 | 2000 |\n| 09:11 | 12 | 210 | 1700 |",
    """
      Pass details for AO-73 (orbit 41200)
      AOS: 2027/03/01 09:10:00 UTC
      ---------------------------------------------
       Time                  Az      El  Range   Dop
       2027/03/01 09:10:00  200.00   5.50  2000  2100
       2027/03/01 09:11:00  210.00  12.00  1700  1900
       2027/03/01 09:11:00  210.00  12.00  1700  1900
      """,
  )
  [pass] = read_passes(text, nine_oclock) else panic("there should be one pass")
  expect pass.start == nine_oclock + 600 and pass.seconds() == 60
  (first, last) = (pass.fixes[0], pass.fixes[60])
  expect (first.direction.azimuth, first.direction.elevation, first.km) == (2000, 55, 2000.0)
  expect (last.direction.azimuth, last.direction.elevation, last.km) == (2100, 120, 1700.0)
}

test "a heading's names may be shortened, or have their units joined on" {
  text = each(
    "Time Elev. Azim. Dist.\n10:00 2 40 2400\n10:01 5 50 2100",
    "time_utc,az_deg,el_deg,alt_km,range_km\n10:00,40,2,550,2400\n10:01,50,5,550,2100",
    "# timestamp az el range\n10:00 40 2 2400\n10:01 50 5 2100",
  )
  expect first_fix(text) == (400, 20, 2400.0)
}

test "a heading that can't be matched to the columns is refused" {
  (heading, fault): (Str, Fault) = each(
    ("Time Az El Height Slant Footprint", :unknown_name),
    ("Time Az El Orbit height Range Footprint", :bad_heading),
    ("time sat_az sat_el sat_alt sat_range footprint", :unknown_name),
  )
  expect refusal("{heading}\n10:00 40 2 550 2400 4800\n10:01 50 5 550 2100 4800") == (1, fault)
}

test "a note isn't taken for a heading, and a name of two words may follow the three columns" {
  text = each(
    "Azimuth is from true north\nTime El Az Range\n10:00 2 40 2400\n10:01 5 50 2100",
    "Time El Az Range\nMax elevation: 45°\n10:00 2 40 2400\n10:01 5 50 2100",
    "Time Az El Alt Range Range Rate\n10:00 40 2 550 2400 -5\n10:01 50 5 550 2100 -5",
  )
  expect first_fix(text) == (400, 20, 2400.0)
}

type Spelling = plain | shortened | joined | quoted | odd

fn spelled(column: Column, spelling: Spelling) -> Text {
  unit = if column.value > 360 { "km" } else { "deg" }
  match spelling {
    :plain => "{column.known} ({unit})"
    :shortened => "{column.known}."
    :joined => "{column.known.lower_ascii()}_{unit}"
    :quoted => "\"{column.known}\""
    :odd => column.odd
  }
}

test "under any heading, a table is read as it was meant or else refused" (seed: u32) {
  var rng = random.new(seed)
  for _ in 0..50 {
    var columns = Column.all[..3 + rng.below(4)].list()
    rng.shuffle(edit columns)

    // A heading with no known name at all can't be told from a note.
    spellings = columns.map(column => {
      Spelling.all[rng.below(Spelling.all.size - Int(column == :elevation))]
    })

    gap = [" ", ",", "\t"][rng.below(3)]
    names = List.filled_by(columns.size, index => spelled(columns[index], spellings[index]))
    values = columns.map(column => "{column.value}").join(gap)
    text = "Time{gap}{names.join(gap)}\n10:00{gap}{values}\n10:01{gap}{values}"
    if refusal(text) is none {
      expect first_fix(text) == (400, 20, 2400.0)
    } else {
      expect spellings.has(:odd)
    }
  }
}

fn rows_at(times: [Str]) -> Text { times.map(time => "{time} 9 5 900").join("\n") }

test "a long gap, or a dip below the ground, starts a new pass" {
  expect starts(rows_at(["10:00", "10:10", "10:14", "10:25", "10:26"])) == [36_000, 37_500]

  elevations = [-9, -2, 5, -1, -8, -3, 4, 0, -5]
  text = List.filled_by(9, minute => "10:0{minute} 90 {elevations[minute]} 2000").join("\n")
  expect starts(text) == [36_060, 36_300]
  expect read_passes(text, nine_oclock).map(pass => pass.seconds()) == [120, 120]
}

test "times without dates fall on the day that makes sense" {
  expect starts(rows_at(["08:55", "08:59", "09:05"])) == [32_100]
  expect starts(rows_at(["03:00", "03:02"])) == [86_400 + 10_800]
  expect starts(rows_at(["03:00", "03:02", "21:00", "21:02"])) == [10_800, 75_600]
  expect starts(rows_at(["20:00", "20:02", "09:00", "09:02"])) == [72_000, 118_800]

  over_midnight = rows_at(["23:58", "00:02", "00:06"])
  expect starts(over_midnight) == [86_280]
  expect starts(over_midnight, now: march_1 + 120) == [-120]
}

test "a dated table stays on its day, even if that's past" {
  expect starts(rows_at(["2027-02-28 03:00", "03:02"])) == [-86_400 + 10_800]
}

test "a mistake is refused with its line" {
  good = "Time Az El Range\n10:00 200 5 2000\n"
  expect refusal("{good}25:00 200 5 2000") == (3, :bad_time)
  expect refusal("{good}24:00:20 200 5 2000") == (3, :bad_time)
  expect refusal("{good}01/03/2027 10:01 200 5 2000") == (3, :bad_time)
  expect refusal("{good}9999-12-31 23:59 200 5 2000") == (3, :bad_time)
  expect refusal("{good}10:01 200 5") == (3, :few_numbers)
  expect refusal("{good}10:01 PM 200 5 2000") == (3, :am_or_pm)
  expect refusal("{good}10:01 361 5 2000") == (3, :bad_azimuth)
  expect refusal("{good}10:01 5 200 2000") == (3, :bad_elevation)
  expect refusal("{good}10:01 200 5 1,900") == (3, :bad_distance)
  expect refusal("{good}09:59 200 5 2000") == (3, :out_of_order)
  expect refusal("{good}10:00 201 5 2000") == (3, :out_of_order)
  expect refusal("{good}10:01 200 5 20000") == (3, :too_fast)
  expect refusal(good) == (2, :lone_row)
  expect refusal("") == (none, :no_pass)
  expect refusal("10:00 200 -5 2000\n10:01 200 0 2000") == (none, :no_pass)
}

test "a table that's too large to prompt is refused" {
  expect refusal(List.filled_by(8, n => "1{n / 6}:{n % 6}0 9 5 900").join("\n")) == (1, :long_pass)
  hourly = List.filled_by(41, n => "{n % 24}:00 9 5 900\n{n % 24}:01 9 5 900")
  expect refusal(hourly.join("\n")) == (none, :many_passes)
  expect refusal(hourly[..40].join("\n")) is none
}

test "no text makes the reader panic" (text: Text) {
  _ = refusal(text)
  _ = refusal("2027-03-01{text}\n10:00 {text}")
}

test "any rows that are accepted are on the pass" (rows: List<(u8, u8, u8, u8)>) {
  var text = "", second = 0, points = List<(Int, Int, Int)>()
  for (gap, azimuth, elevation, km) in rows {
    second += Int(gap) + 20
    points.push((second, Int(azimuth), Int(elevation) % 89 + 1))
    text.add("{(10 + second / 3600) % 24}:{second / 60 % 60}:{second % 60} ")
    text.add("{azimuth} {elevation % 89 + 1} {100 + Int(km)}\n")
  }

  passes = read_passes(text, nine_oclock) catch problem {
    if rows.size < 2 { return }
    gaps = rows[1..].map(row => Int(row.0) + 20)
    is_bare = gaps.sum() > 120 and gaps.any(gap => gap > 3 * (gaps.sum() - gap))
    expect problem.fault
      == if not is_bare { :long_pass } else if rows.size == 2 { :no_peak } else { :uneven_rows }
    return
  }

  for (at, azimuth, elevation) in points {
    direction = passes[0].fixes[at - points[0].0].direction
    expect (direction.azimuth, direction.elevation) == (azimuth * 10, elevation * 10)
  }
}

test "a pass of just its rise and set is refused, unless they're within two minutes" {
  (rise, set) = ("09:10:00 10 0.1 2500", "09:20:00 190 0.1 2500")
  refused = "Line 1: The pass that starts here has only two rows. Add a row at its peak."
  expect advice("{rise}\n{set}") == refused
  expect advice("{rise}\n{set}\n{set}") == refused
  expect advice("{rise}\n09:15:00 100 40 700\n{set}") == "accepted"
  expect advice("{rise}\n09:12:00 40 0.1 2500") == "accepted"
  expect advice("{rise}\n09:12:01 40 0.1 2500") == refused
}

test "wherever it is in a table, a pass of over two minutes needs a row between its ends" (
  seed: u32,
) {
  var rng = random.new(seed), lines = List<Text>(), first_bare: Int? = none
  for hour in 10..11 + rng.below(4) {
    if rng.below(2) == 0 { lines.push("Orbit {hour}") }
    (first_line, rows) = (lines.size + 1, 2 + rng.below(3))
    gap = [1 + rng.below(600), 119 + rng.below(4)][rng.below(2)]
    for row in 0..rows {
      // It may begin on the ground, and a row that's repeated adds nothing.
      elevation = if row == 0 { rng.below(3) - 1 } else { 20 }
      line = "{hour}:{row * gap / 60}:{row * gap % 60} 90 {elevation} 900"
      for _ in 0..1 + rng.below(2) { lines.push(line) }
    }

    if rows == 2 and gap > 120 and first_bare is none { first_bare = first_line }
  }

  expect refusal(lines.join("\n")).map(it => it.0) == first_bare.map(line => some(line))
}

test "rows without dates are refused under a note that gives another day" {
  refused = "Line 1: No row would fall on this date. "
    + "Begin each row with its date, as in 2027-03-01 09:14:30."
  expect advice("Date: 2027-03-05\n{three_rows}") == refused
  expect advice("AOS: 2027/03/05 09:01:00 UTC\n{three_rows}") == refused
  expect starts("Date: 2027-03-01\n{three_rows}") == [three_rows_start]

  dated = three_rows.lines().map(row => "2027-03-05 {row}").join("\n")
  expect starts("Elements of 2027-02-27\n{dated}") == [4 * 86_400 + three_rows_start]
}

test "a number that only resembles a date is passed over, and a date with no rows asks for rows" {
  expect starts("Serial 12027-03-05, 2027-03-055, 2027-13-05\n{three_rows}") == [three_rows_start]
  expect refusal("Date: 2027-03-05") == (none, :no_pass)
}

test "rows without dates are accepted just if they fall on every date that the table gives" (
  seed: u32,
) {
  // Each choice of rows comes with the days that it falls on, where March 1 is 1.
  (times, now, days): (List<Str>, Int, List<Int>) = each(
    (["10:00", "10:01"], nine_oclock, [1]),
    (["03:00", "03:01"], nine_oclock, [2]),
    (["23:59", "00:01"], nine_oclock, [1, 2]),
    (["23:59", "00:01"], march_1 + 30, [0, 1]),
  )
  var rng = random.new(seed), first_stray: Int? = none
  var lines = "AO-73\nTime Az El Range\n{rows_at(times)}\nEnd".lines().map(line => Text(line))
  for index, edit line in lines {
    for _ in 0..rng.below(5) / 2 {
      day = if rng.below(4) == 0 { rng.below(4) } else { days[rng.below(days.size)] }
      date = ["2027-02-28", "2027-03-01", "2027-03-02", "2027-03-03"][day]
      written = date.replace("-", ["-", "/"][rng.below(2)])
      before = [" ", " (", " on:", " passes_", " →"][rng.below(5)]
      line.add("{before}{written}{["", ".", ")", "T09:01:00Z", " 09:01", ".txt"][rng.below(6)]}")
      if not days.has(day) and first_stray is none { first_stray = index + 1 }
    }
  }

  expect refusal(lines.join("\n"), now: now).map(it => it.0) == first_stray.map(line => some(line))
}

test "a heading that lacks a name is told which, and given one" {
  lacking = "Line 1: The heading lacks a name that this page knows."
  expect advice("Time Az El km\n{three_rows}")
    == "{lacking} No column is named for the distance, so try “Range”."
  expect advice("Time Brg Angle Range\n{three_rows}")
    == "{lacking} No column is named for the azimuth, so try “Az”. "
      + "No column is named for the elevation, so try “El”."
}

test "taking the names that a refusal offers gets any heading read as it was meant" (seed: u32) {
  var rng = random.new(seed), columns = Column.all[..3].list()
  rng.shuffle(edit columns)

  // One name is always known, or the line would be a note, and one never is.
  var is_known: List<Bool> = [true, false, rng.below(2) == 0]
  rng.shuffle(edit is_known)
  var names = List.filled_by(3, at => Text(if is_known[at] { columns[at].known } else { "Col" }))
  values = columns.map(column => "{column.value}").join(" ")
  rows = "10:00 {values}\n10:01 {values}"
  message = advice("Time {names.join(" ")}\n{rows}")
  for at, column in columns {
    (_, rest) = message.cut_text("for the {column.name}")
    expect (rest is none) == is_known[at]
    if rest is some(offer) { names[at] = quoted(offer)[0] }
  }

  expect first_fix("Time {names.join(" ")}\n{rows}") == (400, 20, 2400.0)
}

fn route(text: Str) -> Text { wording.route(read_passes(text, nine_oclock)[0]) }

test "decimal commas are refused, and commas that part the columns aren't" {
  rows = "09:01:00;10,7;188,1;2159\n09:06:00;53,1;270,0;500\n09:11:00;10,7;351,9;2159"
  text = "Time;El;Az;Range\n{rows}".replace(";", each(";", " "))
  expect advice(text).starts_with("Line 2: ") and advice(text).contains("Use decimal points")
  expect route(text.replace(",", ".")) == "S to N, up to 53°"
  expect route("Time,El,Az,Range\n09:01:00,11,172,2159\n09:06:00,53,90,500\n09:11:00,11,8,2159")
    == "S to N, up to 53°"
}

const rows_with_orbit =
  "09:01:00 172 11 400 2159 10\n09:06:00 90 53 400 500 0\n09:11:00 8 11 400 2159 -10"

test "a heading with a number in it isn't taken for a note" {
  text = "Time Az El Alt SlantRange Doppler{each("(70cm)", " (437 MHz)")}\n{rows_with_orbit}"
  expect refusal(text) == (1, :unknown_name) and quoted(advice(text)) == ["Range"]
  called = downlinks(text.replace("SlantRange", "Range"))
  expect (called[0], called[600]) == (437_810_000, 437_790_000)
}

test "a unit in the rows doesn't make up for a name of two words" {
  rows = rows_with_orbit.lines().map(row => "{row.cut_last(' ').0} 437.515 MHz").join("\n")
  expect refusal("Time Az El Orbit height Range Downlink\n{rows}") == (1, :bad_heading)

  // The advice is to give each column a name of one word.
  expect first_fix("Time Az El Orbit Range Downlink\n{rows}") == (1720, 110, 2159.0)
}

test "a decimal comma after the three columns doesn't make up for a name of two words" {
  rows = "10:00 40 2 550 2400 437,515\n10:01 50 5 550 2100 437,515"
  expect refusal("Time Az El Orbit height Range Downlink\n{rows}") == (2, :decimal_comma)
}

test "in any order of columns, decimal points are read, and decimal commas are refused" (
  seed: u32,
) {
  var rng = random.new(seed)
  for _ in 0..50 {
    var columns = Column.all[..3 + rng.below(4)].list()
    rng.shuffle(edit columns)
    (gap, point) = any_of(edit rng, [
      (";", ","), (" ", ","), ("\t", ","), (" | ", ","), (";", "."), (" ", "."), (",", "."),
    ])

    // Each number may have a fraction, be padded, or have its unit.
    var row = "", fractions = List<Column>()
    for column in columns {
      row.add("{gap}{any_of(edit rng, ["", " "])}{column.value}")
      if rng.below(3) == 0 {
        row.add("{point}5")
        fractions.push(column)
      }

      if rng.below(4) == 0 {
        row.add(if column.value > 360 { " km" } else { "°" })
      }
    }

    date = any_of(edit rng, ["", "2027-03-01 ", "2027-03-01{gap}"])
    names = columns.map(column => column.known).join(gap)
    text = "Time{gap}{names}\n{date}10:00{row}\n{date}10:01{row}"
    if refusal(text) is none {
      (azimuth, elevation) = (Int(fractions.has(:azimuth)), Int(fractions.has(:elevation)))
      km = if fractions.has(:distance) { 2400.5 } else { 2400.0 }
      expect first_fix(text) == (400 + 5 * azimuth, 20 + 5 * elevation, km)
    } else {
      expect point == "," and not fractions.is_empty()
      expect advice(text).starts_with("Line 2: ") and advice(text).contains("Use decimal points")
    }
  }
}

// Columns that the page has no use for, each with its name and its value.
const extras: List<(Text, Text)> = [
  ("Alt", "550"),
  ("Orbit height", "550"),
  ("Mean anomaly", "77"),
  ("Doppler(70cm)", "310"),
  ("Doppler (437 MHz)", "310"),
  ("70cm", "310"),
  ("Downlink", "437.515 MHz"),
  ("Downlink (MHz)", "437.515"),
  ("Uplink", "145,925"),
  ("Shift", "310 Hz"),
  ("Loss", "153 dB"),
  ("Sunlit", "yes"),
]

test "whatever other columns it has, a table is read as it was meant or else refused" (seed: u32) {
  var rng = random.new(seed)
  for _ in 0..50 {
    // One of the three may go by a name that the page doesn't know.
    odd = rng.below(6)
    var columns = Column.all[..3].map(column => {
      (Text(if Int(column) == odd { "Col" } else { column.known }), "{column.value}")
    })

    for _ in 0..rng.below(4) { columns.push(any_of(edit rng, extras)) }
    is_shuffled = rng.below(3) > 0
    if is_shuffled { rng.shuffle(edit columns) }

    // "Alt" and "height" are names for the elevation too, if it has no other.
    if odd == 1 and columns.any(it => it.1 == "550") { continue }
    values = columns.map(it => it.1).join(" ")
    text = "Time {columns.map(it => it.0).join(" ")}\n10:00 {values}\n10:01 {values}"
    if refusal(text) is none {
      expect first_fix(text) == (400, 20, 2400.0)
    } else {
      expect odd < 3 or is_shuffled
    }
  }
}

test "commas, units and notes that can't throw the columns out are let be" {
  (heading, row) = each(
    ("Time Az El Range Downlink", " 40 2 2400 437,515"),
    ("Time Az El Range", " 40,2,2400"),
    ("Time,Az,El,Range,Note", ",40,2,2400,orbit 12 of 14"),
    ("Time Az El Phase Range Sunlit", " 40 2 77 2400 yes"),
    ("Time Az El Phase Range Downlink (MHz)", " 40 2 77 2400 437.515 MHz"),
    ("Time El Az Range\nHighest elevation 53° at azimuth 90°", " 2 40 2400"),
    ("Time El Az Range\nPeaks at 53° elevation, 500 km distance", " 2 40 2400"),
  )
  expect first_fix("{heading}\n10:00{row}\n10:01{row}") == (400, 20, 2400.0)
}

// The flyby's rows for these seconds, as a tracking program would round them.
fn flyby_rows(seconds: [Int]) -> Text { table_of(seconds.map(second => flyby_row(second))) }

fn table_of(rows: [Row]) -> Text {
  lines = rows.map(row => {
    time = wording.clock_time(nine_oclock + 60 + row.time)
    "{time} {row.azimuth.to_fixed(1)} {row.elevation.to_fixed(1)} {row.km.to_fixed(0)}"
  })

  lines.join("\n")
}

test "unevenly spaced rows are called to within a step, and the downlink never rises" {
  (seconds, at, truth): (List<Int>, Int, Int) = each(
    ([0, 300, 420], 300, 437_800_000),
    ([180, 300, 600], 320, 437_797_200),
    ([0, 120, 480, 600], 200, 437_808_300),
  )
  called = downlinks(flyby_rows(seconds))
  expect (called[at - seconds[0]] - truth).abs() <= 2500
  expect called == called.sorted().reversed()
}

test "a table with the rise, the peak and the set has no shift at the peak" {
  expect downlinks(each(three_rows, flyby_rows([0, 300, 420, 600])))[300] == 437_800_000
}

test "a pass of over two minutes is refused if one gap is over three quarters of it" {
  expect advice("Orbit 7\n{flyby_rows([0, 451, 600])}")
    == "Line 2: The pass that starts here has too long a gap between two rows. "
      + "Add more rows in that gap."
  expect refusal(flyby_rows([0, 1, 599, 600])) == (1, :uneven_rows)
  expect refusal(flyby_rows([0, 120, 121])) == (1, :uneven_rows)
  expect refusal(flyby_rows(each([0, 450, 600], [0, 119, 120]))) is none
}

// A circular orbit over a still Earth, whose ground track is `miss` radians from the station.
data Orbit { radius: F64, miss: F64 }

const earth_km = 6371.0

fn any_orbit(edit rng: random.Rng) -> Orbit {
  Orbit { radius: earth_km + F64(350 + rng.below(500)), miss: 0.2 * rng.float() * rng.float() }
}

fn Orbit.radians_a_second(self) -> F64 { (398_600.0 / (@radius * @radius * @radius)).sqrt() }

// From the rise to the peak.
fn Orbit.half(self) -> Int {
  ((earth_km / @radius / @miss.cos()).acos() / @radians_a_second()).to_int_clamped() - 2
}

fn Orbit.row(self, second: Int) -> Row {
  angle = @radians_a_second() * F64(second - @half())
  (north, east) = (@radius * angle.sin(), @radius * angle.cos() * @miss.sin())
  up = @radius * angle.cos() * @miss.cos() - earth_km
  Row {
    time: second,
    azimuth: east.atan2(north).to_degrees(),
    elevation: up.atan2(east.hypot(north)).to_degrees(),
    km: east.hypot(north).hypot(up),
  }
}

// A call may be off by half a step and 100 Hz more, so this keeps it within one step.
fn is_tuned_well(orbit: Orbit, seconds: [Int]) -> Bool {
  pass = read_passes(table_of(seconds.map(second => orbit.row(second))), nine_oclock)[0]
  for index, fix in pass.fixes {
    km_a_second =
      (orbit.row(seconds[0] + index + 1).km - orbit.row(seconds[0] + index - 1).km) / 2.0
    truth = 437.8e6 * (1.0 - km_a_second / 299_792.458)
    if not F64(handheld.heard_at(fix.range_rate)).is_near(truth, 1150.0) { return false }
  }

  true
}

test "however its rows are spaced, a pass of over two minutes is tuned well or refused" (
  seed: u32,
) {
  var rng = random.new(seed)
  orbit = any_orbit(edit rng)
  drawn = List.filled_by(3 + rng.below(3), _ => rng.below(min(2 * orbit.half(), 600) + 1))
  seconds = drawn.sorted()
  if seconds[seconds.size - 1] - seconds[0] <= 120 { return }
  message = advice(table_of(seconds.map(second => orbit.row(second))))
  if message == "accepted" {
    expect is_tuned_well(orbit, seconds)
  } else {
    expect message.starts_with("Line 1: The pass that starts here") and message.contains("Add ")
  }
}

test "the rise, peak and set are tuned well, and so is a row every one to three minutes" (
  seed: u32,
) {
  var rng = random.new(seed)
  orbit = any_orbit(edit rng)
  expect is_tuned_well(orbit, [0, orbit.half(), 2 * orbit.half()])

  var seconds: List<Int> = [rng.below(100)]
  for _ in 0..2 + rng.below(8) {
    next = seconds[seconds.size - 1] + any_of(edit rng, [60, 180, 60 + rng.below(121)])
    if next <= 2 * orbit.half() { seconds.push(next) }
  }

  expect is_tuned_well(orbit, seconds)
}

test "each heading rules the rows under it" {
  later_rows = "10:41:00 11 188 2159\n10:46:00 53 270 500\n10:51:00 11 352 2159"
  passes =
    read_passes("Time Az El Range\n{three_rows}\nTime El Az Range\n{later_rows}", nine_oclock)
  expect passes.map(pass => wording.route(pass)) == ["S to N, up to 53°", "S to N, up to 53°"]
}

test "a heading that lacks a name is refused only if a row comes under it" {
  heading = "Elevation is above the ground"
  expect starts("{three_rows}\n{heading}") == [three_rows_start]
  expect refusal("{heading}\n{three_rows}") == (1, :unknown_name)
}

test "a row with several faults is refused for the first of them, in a fixed order" {
  (lacking, doubtful) = ("Time Az El km", "Time Az El Orbit height Range")
  for (heading, row, line, fault) in [
    (lacking, "25:01:00 CET 372 11 2159", 2, Fault.local_time),
    (lacking, "09:01:00 CET 172 11 2159", 2, Fault.local_time),
    (lacking, "25:01:00 172 11 2159", 2, Fault.bad_time),
    (lacking, "09:01:00 372 11 2159", 1, Fault.unknown_name),
    (lacking, "09:01:00 372,5 11 2159", 1, Fault.unknown_name),
    (doubtful, "09:01:00 372,5 11 400 2159 7", 2, Fault.decimal_comma),
    (doubtful, "09:01:00 372 11 400 2159", 1, Fault.bad_heading),
  ] {
    expect refusal("{heading}\n{row}\n{three_rows.cut('\n').1 else ""}") == (line, fault)
  }

  expect quoted(advice("{lacking}\n{three_rows.replace("172", "372")}")) == ["Range"]
}

test "a date between commas isn't taken for numbers that something else parts" {
  row = "40,2,77,2400,2027/03/01"
  expect first_fix("Time,Az,El,Phase,Range,Y/M/D\n10:00,{row}\n10:01,{row}") == (400, 20, 2400.0)
}

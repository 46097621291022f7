// Which lines are headings, and where they put the columns.
import random
import ./flyby { three_rows }
import ./pass_table { Fault, read_passes }
import ./tables {
  Column, advice, any_of, downlinks, first_fix, nine_oclock, quoted, refusal, starts,
  three_rows_start,
}
import ./wording

test "a heading's names may be shortened, or have their units joined on" {
  text = each(
    "Time Elev. Azim. Dist.\n10:00 2 40 2400\n10:01 5 50 2100",
    "time_utc,az_deg,el_deg,alt_km,range_km\n10:00,40,2,550,2400\n10:01,50,5,550,2100",
    "# timestamp az el range\n10:00 40 2 2400\n10:01 50 5 2100",
  )
  expect first_fix(text) == (400, 20, 2400.0)
}

test "each heading rules the rows under it" {
  later_rows = "10:41:00 11 188 2159\n10:46:00 53 270 500\n10:51:00 11 352 2159"
  passes =
    read_passes("Time Az El Range\n{three_rows}\nTime El Az Range\n{later_rows}", nine_oclock)
  expect passes.map(pass => wording.route(pass)) == ["S to N, up to 53°", "S to N, up to 53°"]
}

test "a note isn't taken for a heading" {
  lines = each(
    "Azimuth is from true north\nTime El Az Range",
    "Time El Az Range\nMax elevation: 45°",
    "Time El Az Range\nHighest elevation 53° at azimuth 90°",
    "Time El Az Range\nPeaks at 53° elevation, 500 km distance",
  )
  expect first_fix("{lines}\n10:00 2 40 2400\n10:01 5 50 2100") == (400, 20, 2400.0)
}

const rows_with_orbit =
  "09:01:00 172 11 400 2159 10\n09:06:00 90 53 400 500 0\n09:11:00 8 11 400 2159 -10"

test "a heading with a number in it isn't taken for a note" {
  text = "Time Az El Alt SlantRange Doppler{each("(70cm)", " (437 MHz)")}\n{rows_with_orbit}"
  expect refusal(text) == (1, :unknown_name) and quoted(advice(text)) == ["Range"]
  called = downlinks(text.replace("SlantRange", "Range"))
  expect (called[0], called[600]) == (437_810_000, 437_790_000)
}

test "a heading that lacks a name is told which, and given one" {
  lacking = "Line 1: The heading lacks a name that this page knows."
  expect advice("Time Az El km\n{three_rows}")
    == "{lacking} No column is named for the distance, so try “Range”."
  expect advice("Time Brg Angle Range\n{three_rows}")
    == "{lacking} No column is named for the azimuth, so try “Az”. "
      + "No column is named for the elevation, so try “El”."
}

test "a heading that lacks a name is refused only if a row comes under it" {
  heading = "Elevation is above the ground"
  expect starts("{three_rows}\n{heading}") == [three_rows_start]
  expect refusal("{heading}\n{three_rows}") == (1, :unknown_name)
}

test "taking the names that a refusal offers gets any heading read as it was meant" (seed: u32) {
  var rng = random.new(seed), columns = Column.all[..3].list()
  rng.shuffle(edit columns)

  // One name is always known, or the line would be a note, and one never is.
  var is_known: List<Bool> = [true, false, rng.below(2) == 0]
  rng.shuffle(edit is_known)
  var names = List.filled_by(3, at => Text(if is_known[at] { columns[at].known } else { "Col" }))
  values = columns.map(column => "{column.value}").join(" ")
  rows = "10:00 {values}\n10:01 {values}"
  message = advice("Time {names.join(" ")}\n{rows}")
  for at, column in columns {
    (_, rest) = message.cut_text("for the {column.name}")
    expect (rest is none) == is_known[at]
    if rest is some(offer) { names[at] = quoted(offer)[0] }
  }

  expect first_fix("Time {names.join(" ")}\n{rows}") == (400, 20, 2400.0)
}

test "a heading that can't be matched to the columns is refused" {
  (heading, fault): (Str, Fault) = each(
    ("Time Az El Height Slant Footprint", :unknown_name),
    ("Time Az El Orbit height Range Footprint", :bad_heading),
    ("time sat_az sat_el sat_alt sat_range footprint", :unknown_name),
  )
  expect refusal("{heading}\n10:00 40 2 550 2400 4800\n10:01 50 5 550 2100 4800") == (1, fault)
}

test "a unit in the rows doesn't make up for a name of two words" {
  rows = rows_with_orbit.lines().map(row => "{row.cut_last(' ').0} 437.515 MHz").join("\n")
  expect refusal("Time Az El Orbit height Range Downlink\n{rows}") == (1, :bad_heading)

  // The advice is to give each column a name of one word.
  expect first_fix("Time Az El Orbit Range Downlink\n{rows}") == (1720, 110, 2159.0)
}

test "a decimal comma after the three columns doesn't make up for a name of two words" {
  rows = "10:00 40 2 550 2400 437,515\n10:01 50 5 550 2100 437,515"
  expect refusal("Time Az El Orbit height Range Downlink\n{rows}") == (2, :decimal_comma)
}

test "other columns, and their units, are let be if they can't throw the three out" {
  (heading, row) = each(
    ("Time Az El Alt Range Range Rate", "40 2 550 2400 -5"),
    ("Time Az El Phase Range Sunlit", "40 2 77 2400 yes"),
    ("Time Az El Phase Range Downlink (MHz)", "40 2 77 2400 437.515 MHz"),
  )
  expect first_fix("{heading}\n10:00 {row}\n10:01 {row}") == (400, 20, 2400.0)
}

type Spelling = plain | shortened | joined | quoted | odd

fn spelled(column: Column, spelling: Spelling) -> Text {
  unit = if column.value > 360 { "km" } else { "deg" }
  match spelling {
    :plain => "{column.known} ({unit})"
    :shortened => "{column.known}."
    :joined => "{column.known.lower_ascii()}_{unit}"
    :quoted => "\"{column.known}\""
    :odd => column.odd
  }
}

test "under any heading, a table is read as it was meant or else refused" (seed: u32) {
  var rng = random.new(seed)
  for _ in 0..50 {
    var columns = Column.all[..3 + rng.below(4)].list()
    rng.shuffle(edit columns)

    // A heading with no known name at all can't be told from a note.
    spellings = columns.map(column => {
      Spelling.all[rng.below(Spelling.all.size - Int(column == :elevation))]
    })

    gap = any_of(edit rng, [" ", ",", "\t"])
    names = List.filled_by(columns.size, index => spelled(columns[index], spellings[index]))
    values = columns.map(column => "{column.value}").join(gap)
    text = "Time{gap}{names.join(gap)}\n10:00{gap}{values}\n10:01{gap}{values}"
    if refusal(text) is none {
      expect first_fix(text) == (400, 20, 2400.0)
    } else {
      expect spellings.has(:odd)
    }
  }
}

// Columns that the page has no use for, each with its name and its value.
const extras: List<(Text, Text)> = [
  ("Alt", "550"),
  ("Orbit height", "550"),
  ("Mean anomaly", "77"),
  ("Doppler(70cm)", "310"),
  ("Doppler (437 MHz)", "310"),
  ("70cm", "310"),
  ("Downlink", "437.515 MHz"),
  ("Downlink (MHz)", "437.515"),
  ("Uplink", "145,925"),
  ("Shift", "310 Hz"),
  ("Loss", "153 dB"),
  ("Sunlit", "yes"),
]

test "whatever other columns it has, a table is read as it was meant or else refused" (seed: u32) {
  var rng = random.new(seed)
  for _ in 0..50 {
    // One of the three may go by a name that the page doesn't know.
    odd = rng.below(6)
    var columns = Column.all[..3].map(column => {
      (Text(if Int(column) == odd { "Col" } else { column.known }), "{column.value}")
    })

    for _ in 0..rng.below(4) { columns.push(any_of(edit rng, extras)) }
    is_shuffled = rng.below(3) > 0
    if is_shuffled { rng.shuffle(edit columns) }

    // "Alt" and "height" are names for the elevation too, if it has no other.
    if odd == 1 and columns.any(it => it.1 == "550") { continue }
    values = columns.map(it => it.1).join(" ")
    text = "Time {columns.map(it => it.0).join(" ")}\n10:00 {values}\n10:01 {values}"
    if refusal(text) is none {
      expect first_fix(text) == (400, 20, 2400.0)
    } else {
      expect odd < 3 or is_shuffled
    }
  }
}

// How a line is cut into cells, and what's made of its commas.
import random
import ./pass_table { read_passes }
import ./tables { Column, advice, any_of, first_fix, first_pass, nine_oclock, refusal }
import ./wording

test "the usual layouts all give the same pass" {
  text = each(
    "9:10 200 5.5 2000\n9:11 210 12 1700",
    "2027-03-01T09:10:00Z,200,5.5,2000\r\n2027-03-01T09:11:00.000+00:00,210,12,1700\r\n",
    "09:10:00\t200°\t5.5°\t2000 km\n\n09:11:00\t210°\t12°\t1700km",
    "Time (UTC);Range (km);Alt;El (deg);Az (deg)\n09:10;2000;550;5.5;200\n09:11;1700;550;12;210",
    "| time | height | direction | distance |\n| 09:10 | 5.5 | 200 | 2000 |\n| 09:11 | 12 | 210 | 1700 |",
    """
      Pass details for AO-73 (orbit 41200)
      AOS: 2027/03/01 09:10:00 UTC
      ---------------------------------------------
       Time                  Az      El  Range   Dop
       2027/03/01 09:10:00  200.00   5.50  2000  2100
       2027/03/01 09:11:00  210.00  12.00  1700  1900
       2027/03/01 09:11:00  210.00  12.00  1700  1900
      """,
  )
  [pass] = read_passes(text, nine_oclock) else panic("there should be one pass")
  expect pass.start == nine_oclock + 600 and pass.seconds() == 60
  (first, last) = (pass.fixes[0], pass.fixes[60])
  expect (first.direction.azimuth, first.direction.elevation, first.km) == (2000, 55, 2000.0)
  expect (last.direction.azimuth, last.direction.elevation, last.km) == (2100, 120, 1700.0)
}

fn route(text: Str) -> Text { wording.route(first_pass(text)) }

test "decimal commas are refused, and commas that part the columns aren't" {
  rows = "09:01:00;10,7;188,1;2159\n09:06:00;53,1;270,0;500\n09:11:00;10,7;351,9;2159"
  text = "Time;El;Az;Range\n{rows}".replace(";", each(";", " "))
  expect advice(text).starts_with("Line 2: ") and advice(text).contains("Use decimal points")
  expect route(text.replace(",", ".")) == "S to N, up to 53°"
  expect route("Time,El,Az,Range\n09:01:00,11,172,2159\n09:06:00,53,90,500\n09:11:00,11,8,2159")
    == "S to N, up to 53°"
}

test "commas that can't throw the columns out are let be" {
  (heading, row) = each(
    ("Time Az El Range Downlink", " 40 2 2400 437,515"),
    ("Time Az El Range", " 40,2,2400"),
    ("Time,Az,El,Range,Note", ",40,2,2400,orbit 12 of 14"),
  )
  expect first_fix("{heading}\n10:00{row}\n10:01{row}") == (400, 20, 2400.0)
}

test "a date between commas isn't taken for numbers that something else parts" {
  row = "40,2,77,2400,2027/03/01"
  expect first_fix("Time,Az,El,Phase,Range,Y/M/D\n10:00,{row}\n10:01,{row}") == (400, 20, 2400.0)
}

test "in any order of columns, decimal points are read, and decimal commas are refused" (
  seed: u32,
) {
  var rng = random.new(seed)
  for _ in 0..50 {
    var columns = Column.all[..3 + rng.below(4)].list()
    rng.shuffle(edit columns)
    (gap, point) = any_of(edit rng, [
      (";", ","), (" ", ","), ("\t", ","), (" | ", ","), (";", "."), (" ", "."), (",", "."),
    ])

    // Each number may have a fraction, be padded, or have its unit.
    var row = "", fractions = List<Column>()
    for column in columns {
      row.add("{gap}{any_of(edit rng, ["", " "])}{column.value}")
      if rng.below(3) == 0 {
        row.add("{point}5")
        fractions.push(column)
      }

      if rng.below(4) == 0 {
        row.add(if column.value > 360 { " km" } else { "°" })
      }
    }

    date = any_of(edit rng, ["", "2027-03-01 ", "2027-03-01{gap}"])
    names = columns.map(column => column.known).join(gap)
    text = "Time{gap}{names}\n{date}10:00{row}\n{date}10:01{row}"
    if refusal(text) is none {
      (azimuth, elevation) = (Int(fractions.has(:azimuth)), Int(fractions.has(:elevation)))
      km = if fractions.has(:distance) { 2400.5 } else { 2400.0 }
      expect first_fix(text) == (400 + 5 * azimuth, 20 + 5 * elevation, km)
    } else {
      expect point == "," and not fractions.is_empty()
      expect advice(text).starts_with("Line 2: ") and advice(text).contains("Use decimal points")
    }
  }
}

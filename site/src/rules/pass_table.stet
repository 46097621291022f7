// Reads a pasted prediction, and splits it into passes. A table that doesn't make sense is refused
// whole, since a guess would send the antenna the wrong way.
//
// Only the first fault is given. Lines are checked from the top, each by `check_words` and then, if
// it's a row, by `read_row` and against the row before. Then come the days, and then the passes.
import ./pass { Pass, Row, fastest_meters_a_second, is_mostly_one_gap, nearest_km }
import ./table_heading { Columns, Heading }
import ./table_line { Line, Stamp, seconds_a_day }
import ./table_words

const longest_gap_seconds = 600
const longest_straight_seconds = 120
const longest_pass_seconds = 3600
const most_passes = 40
const farthest_km = 100_000.0

pub table Fault | advice: Str {
  bad_time      | "The time should look like 09:14:30 or 2027-03-01 09:14:30, in UTC."
  bad_heading   | "The heading should give each column a name of one word, as in Time Az El Range."
  unknown_name  | "The heading lacks a name that this page knows."
  few_numbers   | "The time should be followed by an azimuth, an elevation and a distance."
  decimal_comma | "A number has a comma in it. Use decimal points, as in 10.7."
  bad_azimuth   | "The azimuth should be from 0 to 360 degrees."
  bad_elevation | "The elevation should be from -90 to 90 degrees."
  bad_distance  | "The distance should be from 100 to 100000 km, with no commas in it."
  out_of_order  | "This row should be later than the one before it."
  too_fast      | "The distance changes faster than any satellite flies."
  local_time    | "This table seems to be in local time. Predict it again in UTC."
  am_or_pm      | "This table seems to use AM and PM. Predict it again in UTC, with a 24-hour clock."
  miles         | "This table seems to be in miles. Predict it again in kilometers."
  other_day     | "No row would fall on this date. Begin each row with its date, as in 2027-03-01 09:14:30."
  lone_row      | "A pass needs at least two rows, no more than ten minutes apart."
  no_peak       | "The pass that starts here has only two rows. Add a row at its peak."
  uneven_rows   | "The pass that starts here has too long a gap between two rows. Add more rows in that gap."
  long_pass     | "The pass that starts here lasts over an hour, which is too long to prompt."
  many_passes   | "There are over 40 passes. Paste just the next few days."
  no_pass       | "No row has a time, then an azimuth, an elevation above 0 and a distance."
}

// `details` are sentences about this very line, to follow the fault's advice.
pub data Problem { line: Int?, fault: Fault, details: List<Text> = [] }

pub fn Problem.message(self) -> Text {
  advice = ([Text(@fault.advice)] + @details).join(" ")
  if @line is some(number) { "Line {number}: {advice}" } else { advice }
}

data NumberedRow { line: Int, row: Row }

// `now` is in seconds since 1970. It decides the day of a table that has no dates.
pub fn read_passes(text: Str, now: Int) -> List<Pass> {
  groups = split_into_passes(read_rows(text, now))
  if groups.is_empty() { fail Problem { line: none, fault: :no_pass } }
  if groups.size > most_passes { fail Problem { line: none, fault: :many_passes } }
  groups.map(group => checked_pass(group))
}

fn read_rows(text: Str, now: Int) -> List<NumberedRow> {
  var rows = List<NumberedRow>(), heading = Heading.usual(), has_dates = false
  for index, written in text.lines() {
    line = Line.of(index + 1, written)
    check_words(line, heading)
    if line.kind is :heading(found) { heading = found }
    :row(stamp) = line.kind else continue
    has_dates = has_dates or stamp?.day is not none
    row = read_row(line, heading, rows.last()?.row.time, now)
    if rows.last() is some(previous) {
      if row == previous.row { continue }
      if row.time <= previous.row.time { fail problem_at(line, :out_of_order) }
    }

    rows.push(NumberedRow { line: line.number, row })
  }

  if has_dates or rows.is_empty() { return rows }

  // Times that are all over for today must be tomorrow's.
  if rows.all(it => it.row.time < now) {
    for edit it in rows { it.row.time += seconds_a_day }
  }

  check_days(text, rows)
  rows
}

fn problem_at(line: Line, fault: Fault) -> Problem { Problem { line: line.number, fault } }

// Such a word may mean something else, as "MI" does in an address, but only the operator can tell.
fn check_words(line: Line, heading: Heading) {
  words = line.words(heading)
  (fault, word) = table_words.other_zone_in(words).map(it => (Fault.local_time, it))
    else table_words.offset_after_time(line).map(it => (Fault.local_time, it))
    else table_words.am_or_pm_after_time(line).map(it => (Fault.am_or_pm, it))
    else table_words.miles_in(words).map(it => (Fault.miles, it))
    else return

  var details: List<Text> = ["The line says “{word}”."]
  if line.kind is :note { details.push("You can delete it if it's only a note.") }
  fail Problem { line: line.number, fault, details }
}

// A row's faults are looked for in this order. A heading's own come up only under a row, since a
// note at the end of a table may look like one. `previous` is the time of the row before.
fn read_row(line: Line, heading: Heading, previous: Int?, now: Int) -> Row {
  :row(some(stamp)) = line.kind else fail problem_at(line, :bad_time)
  columns = heading.columns else fail unknown_name(heading)
  if comma_fault(line, columns, heading.is_in_doubt) is some(fault) { fail problem_at(line, fault) }
  if heading.is_in_doubt and not heading.names_each(line.values()) {
    fail Problem { line: heading.line, fault: :bad_heading }
  }

  azimuth = number_in(line, columns.azimuth)
  elevation = number_in(line, columns.elevation)
  km = number_in(line, columns.distance)
  if not (0.0 <= azimuth <= 360.0) { fail problem_at(line, :bad_azimuth) }
  if not (-90.0 <= elevation <= 90.0) { fail problem_at(line, :bad_elevation) }
  if not (F64(nearest_km) <= km <= farthest_km) { fail problem_at(line, :bad_distance) }
  Row { time: time_of(stamp, previous, now), azimuth, elevation, km }
}

fn unknown_name(heading: Heading) -> Problem {
  details = heading.unnamed().map(it => {
    "No column is named for the {it.name}, so try “{it.usual_name}”."
  })

  Problem { line: heading.line, fault: :unknown_name, details }
}

// A comma after the three columns only matters if they're in doubt, and the values must be counted.
fn comma_fault(line: Line, columns: Columns, is_in_doubt: Bool) -> Fault? {
  (cells, first_value) = (line.cells[..], line.cells.size - line.values().size)
  at = try line.cut_by_comma(if is_in_doubt { cells.size } else { first_value + columns.last() })

  // A distance such as 1,900 would be no better with a decimal point.
  is_thousands =
    at == first_value + columns.distance and cells[at].size < 3 and cells.get(at + 1)?.size == 3
  if is_thousands { :bad_distance } else { :decimal_comma }
}

fn number_in(line: Line, column: Size) -> F64 {
  line.values().get(column)?.to_float() else fail problem_at(line, :few_numbers)
}

// Without a date, a time that falls back by over an hour has gone past midnight. The first row is
// today's, unless it was within the last hour of yesterday.
fn time_of(stamp: Stamp, previous: Int?, now: Int) -> Int {
  if stamp.day is some(day) { return day * seconds_a_day + stamp.second }
  an_hour_ago = (previous else now) - 3600
  soonest = an_hour_ago + (stamp.second - an_hour_ago).floor_mod(seconds_a_day)
  if previous is not none { return soonest }
  min(soonest, now - now.floor_mod(seconds_a_day) + stamp.second)
}

// The days that were chosen for the rows are a guess, which any date in the table has to bear out.
fn check_days(text: Str, rows: [NumberedRow]) {
  chosen = Set.of(rows.map(it => it.row.time.floor_div(seconds_a_day)))
  for index, content in text.lines() {
    if table_line.days_in(content).any(day => not chosen.has(day)) {
      fail Problem { line: index + 1, fault: :other_day }
    }
  }
}

// A pass is a run of rows above the ground, with the row on each side where it rises and sets.
fn split_into_passes(rows: [NumberedRow]) -> List<List<NumberedRow>> {
  var groups = List<List<NumberedRow>>(), group = List<NumberedRow>()
  for next in rows {
    if group.last() is some(last) and next.row.time - last.row.time > longest_gap_seconds {
      groups.push(replace(edit group, []))
    }

    group.push(next)
    if next.row.elevation <= 0.0 { groups.push(replace(edit group, [next])) }
  }

  groups.push(group)
  groups.filter(found => found.any(it => it.row.elevation > 0.0))
}

fn checked_pass(group: [NumberedRow]) -> Pass {
  (first, last) = (group[0], group[group.size - 1])
  if group.size < 2 { fail Problem { line: first.line, fault: :lone_row } }
  seconds = last.row.time - first.row.time
  if seconds > longest_pass_seconds { fail Problem { line: first.line, fault: :long_pass } }

  // A straight line would hide the satellite's peak and its Doppler shift.
  rows = group.map(it => it.row)
  if seconds > longest_straight_seconds and is_mostly_one_gap(rows) {
    fail Problem { line: first.line, fault: if rows.size == 2 { :no_peak } else { :uneven_rows } }
  }

  for index in 1..group.size {
    (from, to) = (rows[index - 1], rows[index])
    if 1000.0 * (to.km - from.km).abs() > F64(fastest_meters_a_second * (to.time - from.time)) {
      fail Problem { line: group[index].line, fault: :too_fast }
    }
  }

  Pass.through(rows)
}

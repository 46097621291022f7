// What a heading says about the rows under it. That's worked out once, as the heading is read.
import ./table_cells { is_number, is_telling }

pub table Measure | usual_name: Str | names: List<Text> {
  azimuth         | "Az"            | ["az", "azi", "azim", "azimuth", "direction", "bearing"]
  elevation       | "El"            | ["el", "ele", "elev", "elevation", "alt", "altitude", "height"]
  distance        | "Range"         | ["range", "rng", "dist", "distance"]
}

// Words that may follow a number in a row, and aren't columns of their own.
const units: List<Text> = [
  "hz", "khz", "mhz", "ghz", "db", "dbm", "dbi", "dbw", "ms", "sec", "m", "%",
]

const punctuation = ascii_set("_.:#\"")

// Where each measure is among a row's values, which are the cells that follow its time.
pub data Columns { azimuth: Size, elevation: Size, distance: Size }

pub fn Columns.last(self) -> Size { max(@azimuth, max(@elevation, @distance)) }

pub type Heading {
  pub readonly line: Int?,
  names: List<Text>,
  // This is none if any of the three measures has no known name.
  pub readonly columns: Columns?,
  // A name of two words, such as "Orbit height", throws out the count of those after it. So any
  // unknown word before the last of the columns leaves them in doubt.
  pub readonly is_in_doubt: Bool,
  has_elevation_first: Bool,
}

fn Heading.new(line: Int?, take names: List<Text>) -> Heading {
  columns = columns_in(names)
  is_in_doubt = columns is some(it) and not names[..it.last()].all(name => is_known(name))
  has_elevation_first = position_of(names, :elevation) == 0
  Heading { line, names, columns, is_in_doubt, has_elevation_first }
}

// Rows with no heading above them are read as if they had this one.
pub fn Heading.usual() -> Heading { Heading(none, ["az", "el", "range"]) }

// A line that names a column and has no number in it is a heading. So is any that names all three,
// or that names two with no number beside them, since a note would be giving their values.
pub fn Heading.of(line: Int, cells: [Text]) -> Heading? {
  has_name = cells.any(cell => cell.split_in(punctuation).any(word => is_known(word)))
  has_number = cells.any(cell => cell[0].is_digit())
  heading = Heading(line, names_in(cells))
  is_heading = (has_name and not has_number)
    or heading.columns is not none
    or unnamed_in(names_in(away_from_numbers(cells))).size == 1
  if is_heading { heading } else { none }
}

// The measures that it has no known name for.
pub fn Heading.unnamed(self) -> List<Measure> { unnamed_in(@names) }

// It has just one word for each of a row's values. A unit that only the row has isn't counted, so
// it can't make up the number, but it mustn't move any of the columns.
pub fn Heading.names_each(self, values: [Text]) -> Bool {
  columns = @columns else return false
  var counted = 0
  for at, value in values {
    if not units.has(value) or (@names.get(counted) is some(name) and units.has(name)) {
      counted += 1
    } else if at < columns.last() {
      return false
    }
  }

  counted == @names.size
}

// The row's first value is signed, and this heading shows that to be the elevation.
pub fn Heading.has_signed_elevation_first(self, values: [Text]) -> Bool {
  @has_elevation_first and values.size == @names.size and values[0][0] is '+' | '-'
}

// The cells without their punctuation or units, so that "Az." and "az_deg" are both "az".
fn names_in(cells: [Text]) -> List<Text> {
  names = cells.map(cell => cell.split_in(punctuation).filter(word => is_telling(word)).join("_"))
  names.filter(name => not name.is_empty())
}

fn away_from_numbers(cells: [Text]) -> List<Text> {
  var kept = List<Text>()
  for at, cell in cells {
    if not cells[max(at - 1, 0)..min(at + 2, cells.size)].any(is_number) { kept.push(cell) }
  }

  kept
}

fn is_known(name: Str) -> Bool { Measure.all.any(measure => measure.names.has(name)) }

fn unnamed_in(names: [Text]) -> List<Measure> {
  Measure.all.filter(measure => position_of(names, measure) is none)
}

fn columns_in(names: [Text]) -> Columns? {
  Columns {
    azimuth: try position_of(names, :azimuth),
    elevation: try position_of(names, :elevation),
    distance: try position_of(names, :distance),
  }
}

// A measure's earlier names win, since a table that has an elevation uses "alt" for the height of
// the orbit.
fn position_of(names: [Text], measure: Measure) -> Size? {
  for known in measure.names {
    if names.find_where(name => name == known) is some(position) { return position }
  }

  none
}

import ./shapes { is_near, square }
import ./sites { square_pit, square_site, square_text }

fn refusal(from: Str, to: Str) -> Text {
  _ = square_site([(from, to)]) catch e { return e.message }
  "accepted"
}

test "a site file is read" {
  found = square_site([(`"slope_degrees": 45`, `"slope_degrees": 60`)])
  expect found.name == "Square" and found.floor.corners == square(40)
  [bedrock] = found.wall.layers.all else panic("there isn't one layer")
  expect found.wall.floor_level() == 70_000 and bedrock.step_height == 10_000
  expect is_near(bedrock.lean, 0.57735)
  expect bedrock.ledge_width == 5.0 and found.wall.road_width == 12.0 and found.one_in == 10
  expect found.boundary.margin == 20_000 and found.boundary.corners() == square(200)
}

test "a number that's out of range or misspelled is named" {
  expect refusal(`"width": 12`, `"width": 0`) == `"road.width": must be from 0.5 to 200 m`
  expect refusal(": 45", ": 91") == `"wall.slope_degrees": must be from 5 to 90 degrees`
  expect refusal(`"one_in": 10`, `"one_in": 0.1`).starts_with(`"road.one_in"`)
  expect refusal(`"level": 70`, `"level": "NaN"`).starts_with(`"floor.level"`)
  expect refusal(`"margin"`, `"margins"`).contains("margins")
  expect refusal("Square", `Squ\nare`) == `"name": must be one line of text`
}

test "no number that a rule depends on may be left out" {
  (name, entry) = each(
    ("margin", `"margin": 20, `),
    ("one_in", `, "one_in": 10`),
    ("slope_degrees", `"slope_degrees": 45, `),
    ("ledge_width", `, "ledge_width": 5`),
  )

  expect refusal(entry, "").contains(name)
}

test "a site that makes no sense is refused, with the place" {
  expect refusal("[40, 40]", "[-9, -9]") == "the floor outline isn't convex at E -9.0, N -9.0"
  expect refusal("[200, 200], [-200, 200]", "[-200, 200], [200, 200]")
    == "the boundary crosses itself at E 0.0, N 0.0"
  expect refusal("[200, 200]", "[301, 200]")
    == "the ground levels don't reach the corner at E 301.0, N 200.0"
  expect refusal(`"level": 70`, `"level": 100`)
    == "the floor isn't below the ground at E -40.0, N -40.0"
  expect refusal("[100, 100]]", "[100]]")
    == "row 2 of the ground levels isn't the same length as row 1"
}

test "a floor that's dented by under a millimetre is refused, until that corner is left out" {
  outline = "[[-40, -40], [40, -40], [40, 40], [-40, 40]]"
  expect refusal(outline, "[[0, 0], [10, 6.667], [30, 20], [0, 40]]")
    == "the floor outline isn't convex at E 10.0, N 6.7"
  expect refusal(outline, "[[0, 0], [30, 20], [0, 40]]") == "accepted"
}

type RealLevel = Int where -8999 <= it <= 8999
type Row = Int where 1 <= it <= 3
type Column = Int where 1 <= it <= 4

// A hole in a survey, which is marked by a number that's `excess` metres beyond 9,000.
data Hole { row: Row, column: Column, is_negative: Bool, excess: u32 }

test "any survey with holes in it is refused, for the first in the file" (
  real: [[RealLevel; 4]; 3],
  holes: List<Hole>,
) {
  var levels = real.map(row => row.map(level => F64(level)))
  for hole in holes {
    mark = 9000.0 + F64(hole.excess)
    levels[hole.row - 1][hole.column - 1] = if hole.is_negative { -mark } else { mark }
  }

  text = square_text([(`"level": 70`, `"level": -9500`), ("[[100, 100], [100, 100]]", "{levels}")])
  if holes.map(hole => (hole.row, hole.column)).min() is some((row, column)) {
    message = "the ground level in row {row}, column {column} looks like a missing reading"
    expect parse(text) fails InvalidSite { message: said } and said == message
  } else {
    expect parse(text).ground.rows == levels
  }
}

test "the other marks that surveys use for no reading get the same message" {
  mark = each("-9000", "-32768", "-3.4028235e38", "1.7976931348623157e308", `"NaN"`, `"Infinity"`)
  expect refusal("[100, 100]]", "[{mark}, 100]]")
    == "the ground level in row 2, column 1 looks like a missing reading"
}

test "a damaged file is read or refused, and never panics" (position: u16, new_byte: u8?) {
  var source = copy square_pit.bytes
  index = Int(position) % source.size
  if new_byte is some(byte) { source[index] = byte } else { source.truncate(index) }
  _ = parse(source) catch _ { return }
}

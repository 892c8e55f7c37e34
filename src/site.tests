import ./drafts { Draft }
import ./shapes { is_near, polygon, square }
import ./sites { layer_text, layered_site, square_pit, square_site, square_text, sump, with_layers }

fn refusal(from: Str, to: Str) -> Text {
  _ = square_site([(from, to)]) catch e { return e.message }
  "accepted"
}

test "a site file is read" {
  found = square_site([(`"slope_degrees": 45`, `"slope_degrees": 60`)])
  expect found.name == "Square" and found.floor.corners == square(40)
  [bedrock] = found.wall.layers.all else panic("there isn't one layer")
  expect found.wall.floor_level() == 70_000 and bedrock.step_height == 10_000
  expect is_near(bedrock.lean, 0.57735)
  expect bedrock.ledge_width == 5.0 and found.wall.road_width == 12.0 and found.one_in == 10
  expect found.boundary.margin == 20_000 and found.boundary.corners() == square(200)
}

test "a number that's out of range or misspelled is named" {
  expect refusal(`"width": 12`, `"width": 0`) == `"road.width": must be from 0.5 to 200 m`
  expect refusal(": 45", ": 91") == `"wall.slope_degrees": must be from 5 to 90 degrees`
  expect refusal(`"one_in": 10`, `"one_in": 0.1`).starts_with(`"road.one_in"`)
  expect refusal(`"level": 70`, `"level": "NaN"`).starts_with(`"floor.level"`)
  expect refusal(`"margin"`, `"margins"`).contains("margins")
  expect refusal("Square", `Squ\nare`) == `"name": must be one line of text`
}

test "no number that a rule depends on may be left out" {
  (name, entry) = each(
    ("margin", `"margin": 20, `),
    ("one_in", `, "one_in": 10`),
    ("slope_degrees", `"slope_degrees": 45, `),
    ("ledge_width", `, "ledge_width": 5`),
  )

  expect refusal(entry, "").contains(name)
}

test "a site that makes no sense is refused, with the place" {
  expect refusal("[40, 40]", "[-9, -9]") == "the floor outline isn't convex at E -9.0, N -9.0"
  expect refusal("[200, 200], [-200, 200]", "[-200, 200], [200, 200]")
    == "the boundary crosses itself at E 0.0, N 0.0"
  expect refusal("[200, 200]", "[301, 200]")
    == "the ground levels don't reach the corner at E 301.0, N 200.0"
  expect refusal(`"level": 70`, `"level": 100`)
    == "the floor isn't below the ground at E -40.0, N -40.0"
  expect refusal("[100, 100]]", "[100]]")
    == "row 2 of the ground levels isn't the same length as row 1"
}

test "a floor that's dented by under a millimetre is refused, until that corner is left out" {
  outline = "[[-40, -40], [40, -40], [40, 40], [-40, 40]]"
  expect refusal(outline, "[[0, 0], [10, 6.667], [30, 20], [0, 40]]")
    == "the floor outline isn't convex at E 10.0, N 6.7"
  expect refusal(outline, "[[0, 0], [30, 20], [0, 40]]") == "accepted"
}

test "a corner that a finely drawn floor doesn't need still has to be below the ground" {
  south_side = List.filled_by(160, i => Point(F64(i - 80) / 2.0, -50))
  floor = south_side + polygon([(40, -50), (40, 40), (-40, 40)])
  expect Draft { ..sump, floor }.site() fails InvalidSite { message }
    and message == "the floor isn't below the ground at E 0.0, N -50.0"
}

test "layers are read in any order, with their bases to the nearest millimetre" {
  found = layered_site(
    [],
    [layer_text("peat", 95.0006, 2, 45, 3), layer_text("clay", 84.0004, 8, 60, 9, 15)],
  )
  [bedrock, clay, peat] = found.wall.layers.all else panic("there aren't three layers")
  expect (bedrock.name, bedrock.base) == ("bedrock", 70_000) and bedrock.one_in == 10
  expect (clay.name, clay.base) == ("clay", 84_000) and clay.one_in == 15
  expect clay.step_height == 8_000 and is_near(clay.lean, 0.57735) and clay.ledge_width == 9.0
  expect (peat.name, peat.base) == ("peat", 95_001) and peat.one_in == 10
}

fn refusal_of(layers: [Text]) -> Text {
  _ = layered_site([], layers) catch e { return e.message }
  "accepted"
}

fn layer_refusal(from: Str, to: Str) -> Text {
  refusal_of([layer_text("clay", 84.0, 7, 40, 9, 15).replace(from, to)])
}

test layer_refusal {
  "clay", ""        => `"layers[0].name": must not be empty`
  "clay", `cl\nay`  => `"layers[0].name": must be one line of text`
  "clay", " "       => "accepted"
  "clay", "bedrock" => "accepted"
  "84", "-10000"    => "accepted"
  "84", "10000.1"   => `"layers[0].base": must be within 10,000 m of zero`
  "7", "0.4"        => `"layers[0].step_height": must be from 0.5 to 200 m`
  "40", "91"        => `"layers[0].slope_degrees": must be from 5 to 90 degrees`
  "9", "-1"         => `"layers[0].ledge_width": must be from 0 to 200 m`
  "15", "null"      => "accepted"
}

test "a layer's gradient is refused just as the road's is" {
  number = each("0.99", "100.01", "12.345")
  for_road = refusal(`"one_in": 10`, "\"one_in\": {number}")
  expect for_road != "accepted"
    and layer_refusal("15", number) == for_road.replace("road", "layers[0]")
}

test "only a layer's gradient may be left out" {
  (name, entry) = each(
    ("name", `"name": "clay", `),
    ("base", `"base": 84, `),
    ("step_height", `"step_height": 7, `),
    ("slope_degrees", `"slope_degrees": 40, `),
    ("ledge_width", `"ledge_width": 9, `),
  )

  expect layer_refusal(entry, "").contains(name)
}

test "there may be 20 layers, even with one name, but no more" {
  many = List.filled_by(21, i => layer_text("clay", F64(71 + i), 8, 40, 8))
  expect refusal_of(many[..20]) == "accepted"
  expect refusal_of(many) == `"layers": must have no more than 20 layers`
}

test "of the bases that are equal to the nearest millimetre, the lowest is named" {
  bases = [90.0, -0.0004, 90.0, 84.0, 0.0004]
  expect refusal_of(bases.map(base => layer_text("clay", base, 8, 40, 8)))
    == "two layers have their base at 0 m"
}

type RealLevel = Int where -8999 <= it <= 8999
type Row = Int where 1 <= it <= 3
type Column = Int where 1 <= it <= 4

// A hole in a survey, which is marked by a number that's `excess` metres beyond 9,000.
data Hole { row: Row, column: Column, is_negative: Bool, excess: u32 }

test "any survey with holes in it is refused, for the first in the file" (
  real: [[RealLevel; 4]; 3],
  holes: List<Hole>,
) {
  var levels = real.map(row => row.map(level => F64(level)))
  for hole in holes {
    mark = 9000.0 + F64(hole.excess)
    levels[hole.row - 1][hole.column - 1] = if hole.is_negative { -mark } else { mark }
  }

  text = square_text([(`"level": 70`, `"level": -9500`), ("[[100, 100], [100, 100]]", "{levels}")])
  if holes.map(hole => (hole.row, hole.column)).min() is some((row, column)) {
    message = "the ground level in row {row}, column {column} looks like a missing reading"
    expect parse(text) fails InvalidSite { message: said } and said == message
  } else {
    expect parse(text).ground.rows == levels
  }
}

test "the other marks that surveys use for no reading get the same message" {
  mark = each("-9000", "-32768", "-3.4028235e38", "1.7976931348623157e308", `"NaN"`, `"Infinity"`)
  expect refusal("[100, 100]]", "[{mark}, 100]]")
    == "the ground level in row 2, column 1 looks like a missing reading"
}

test "a damaged file is read or refused, and never panics" (position: u16, new_byte: u8?) {
  layered = with_layers(square_pit, [layer_text("clay", 84.0, 8, 40, 8, 15)])
  var source = copy each(square_pit, layered[..]).bytes
  index = Int(position) % source.size
  if new_byte is some(byte) { source[index] = byte } else { source.truncate(index) }
  _ = parse(source) catch _ { return }
}

import ./drafts { Draft, LayerDraft }
import ./shapes { is_near, polygon, square }
import ./sites { clay, sump }

// Returns the message that a file is refused with, or "accepted".
fn refusal_of(file: Str) -> Text {
  _ = parse(file) catch e { return e.message }
  "accepted"
}

fn refusal(draft: Draft) -> Text { refusal_of(draft.text()) }

const one_layer = Draft { layers: [LayerDraft { ..clay, one_in: 15 }] }

// This is for what a draft can't hold. It takes out the entry at a path such as "road.width", and
// puts some other JSON in its place, if that's given.
fn refusal_with_entry(path: Str, value: Str?) -> Text {
  names = path.split('.').list()
  var file = json.parse(one_layer.text()).tree()
  _ = file.remove_at(names) else panic("the file has no such entry")
  if value is some(given) { expect file.put_at(names, json.parse(given).tree()) }
  refusal_of(file.json())
}

test "a site file is read" {
  found = Draft { slope_degrees: 60 }.site()
  expect found.name == "Square pit" and found.floor.corners == square(40)
  [bedrock] = found.wall.layers.all else panic("there isn't one layer")
  expect found.wall.floor_level() == 70_000 and bedrock.step_height == 10_000
  expect is_near(bedrock.lean, 0.57735)
  expect bedrock.ledge_width == 5.0 and found.wall.road_width == 12.0 and found.one_in == 10
  expect found.boundary.margin == 20_000 and found.boundary.corners() == square(200)
}

test "a number that's out of range or misspelled is named" {
  expect refusal(Draft { road_width: 0 }) == `"road.width": must be from 0.5 to 200 m`
  expect refusal(Draft { slope_degrees: 91 })
    == `"wall.slope_degrees": must be from 5 to 90 degrees`
  expect refusal(Draft { one_in: 0.1 }).starts_with(`"road.one_in"`)
  expect refusal_with_entry("floor.level", `"NaN"`).starts_with(`"floor.level"`)
  expect refusal_with_entry("boundary", `{"margins": 20, "outline": [[0, 0], [9, 0], [0, 9]]}`)
    .contains("margins")
  expect refusal(Draft { name: "Squ\nare" }) == `"name": must be one line of text`
}

test "no number that a rule depends on may be left out" {
  (part, name) = each(
    ("boundary", "margin"),
    ("road", "one_in"),
    ("wall", "slope_degrees"),
    ("wall", "ledge_width"),
  )

  expect refusal_with_entry("{part}.{name}", none).contains(name)
}

test "a site that makes no sense is refused, with the place" {
  expect refusal(Draft { floor: polygon([(-40, -40), (40, -40), (-9, -9), (-40, 40)]) })
    == "the floor outline isn't convex at E -9.0, N -9.0"
  expect refusal(Draft { boundary: polygon([(-200, -200), (200, -200), (-200, 200), (200, 200)]) })
    == "the boundary crosses itself at E 0.0, N 0.0"
  expect refusal(Draft { boundary: polygon([(-200, -200), (200, -200), (301, 200), (-200, 200)]) })
    == "the ground levels don't reach the corner at E 301.0, N 200.0"
  expect refusal(Draft { floor_level: 100 })
    == "the floor isn't below the ground at E -40.0, N -40.0"
  expect refusal(Draft { ground_levels: [[100, 100], [100]] })
    == "row 2 of the ground levels isn't the same length as row 1"
}

test "a floor that's dented by under a millimetre is refused, until that corner is left out" {
  expect refusal(Draft { floor: [Point(0, 0), Point(10, 6.667), Point(30, 20), Point(0, 40)] })
    == "the floor outline isn't convex at E 10.0, N 6.7"
  expect refusal(Draft { floor: [Point(0, 0), Point(30, 20), Point(0, 40)] }) == "accepted"
}

test "a corner that a finely drawn floor doesn't need still has to be below the ground" {
  south_side = List.filled_by(160, i => Point(F64(i - 80) / 2.0, -50))
  floor = south_side + polygon([(40, -50), (40, 40), (-40, 40)])
  expect refusal(Draft { ..sump, floor }) == "the floor isn't below the ground at E 0.0, N -50.0"
}

test "layers are read in any order, with their bases to the nearest millimetre" {
  found = Draft {
    layers: [
      LayerDraft { name: "peat", base: 95.0006, step_height: 2, ledge_width: 3 },
      LayerDraft { base: 84.0004, step_height: 8, slope_degrees: 60, ledge_width: 9, one_in: 15 },
    ],
  }.site()

  [bedrock, lower, upper] = found.wall.layers.all else panic("there aren't three layers")
  expect (bedrock.name, bedrock.base) == ("bedrock", 70_000) and bedrock.one_in == 10
  expect (lower.name, lower.base) == ("clay", 84_000) and lower.one_in == 15
  expect lower.step_height == 8_000 and is_near(lower.lean, 0.57735) and lower.ledge_width == 9.0
  expect (upper.name, upper.base) == ("peat", 95_001) and upper.one_in == 10
}

fn layer_refusal(name: Str, value: Str) -> Text { refusal_with_entry("layers.0.{name}", value) }

test layer_refusal {
  "name", `""`          => `"layers[0].name": must not be empty`
  "name", `"cl\nay"`    => `"layers[0].name": must be one line of text`
  "name", `" "`         => "accepted"
  "name", `"bedrock"`   => "accepted"
  "base", "-10000"      => "accepted"
  "base", "10000.1"     => `"layers[0].base": must be within 10,000 m of zero`
  "step_height", "0.4"  => `"layers[0].step_height": must be from 0.5 to 200 m`
  "slope_degrees", "91" => `"layers[0].slope_degrees": must be from 5 to 90 degrees`
  "ledge_width", "-1"   => `"layers[0].ledge_width": must be from 0 to 200 m`
  "one_in", "null"      => "accepted"
}

test "a layer's gradient is refused just as the road's is" {
  number = each("0.99", "100.01", "12.345")
  for_road = refusal_with_entry("road.one_in", number)
  expect for_road != "accepted"
    and layer_refusal("one_in", number) == for_road.replace("road", "layers[0]")
}

test "only a layer's gradient may be left out" {
  name = each("name", "base", "step_height", "slope_degrees", "ledge_width")
  expect refusal_with_entry("layers.0.{name}", none).contains(name)
}

test "there may be 20 layers, even with one name, but no more" {
  many = List.filled_by(21, i => LayerDraft { ..clay, base: F64(71 + i) })
  expect refusal(Draft { layers: many[..20] }) == "accepted"
  expect refusal(Draft { layers: many }) == `"layers": must have no more than 20 layers`
}

test "of the bases that are equal to the nearest millimetre, the lowest is named" {
  bases = [90.0, -0.0004, 90.0, 84.0, 0.0004]
  expect refusal(Draft { layers: bases.map(base => LayerDraft { ..clay, base }) })
    == "two layers have their base at 0 m"
}

type RealLevel = Int where -8999 <= it <= 8999
type Row = Int where 1 <= it <= 3
type Column = Int where 1 <= it <= 4

// A hole in a survey, which is marked by a number that's `excess` metres beyond 9,000.
data Hole { row: Row, column: Column, is_negative: Bool, excess: u32 }

test "any survey with holes in it is refused, for the first in the file" (
  real: [[RealLevel; 4]; 3],
  holes: List<Hole>,
) {
  var levels = real.map(row => row.map(level => F64(level)))
  for hole in holes {
    mark = 9000.0 + F64(hole.excess)
    levels[hole.row - 1][hole.column - 1] = if hole.is_negative { -mark } else { mark }
  }

  draft = Draft { floor_level: -9500, ground_levels: levels }
  if holes.map(hole => (hole.row, hole.column)).min() is some((row, column)) {
    message = "the ground level in row {row}, column {column} looks like a missing reading"
    expect refusal(draft) == message
  } else {
    expect draft.site().ground.rows == levels
  }
}

test "the other marks that surveys use for no reading get the same message" {
  mark = each("-9000", "-32768", "-3.4028235e38", "1.7976931348623157e308", `"NaN"`, `"Infinity"`)
  expect refusal_with_entry("ground.levels", "[[100, 100], [{mark}, 100]]")
    == "the ground level in row 2, column 1 looks like a missing reading"
}

test "a damaged file is read or refused, and never panics" (position: u16, new_byte: u8?) {
  var source = each(Draft {}, one_layer).text().into_bytes()
  index = Int(position) % source.size
  if new_byte is some(byte) { source[index] = byte } else { source.truncate(index) }
  _ = parse(source) catch _ { return }
}

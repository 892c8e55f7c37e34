import ./drafts { Draft, LayerDraft }
import ./plan { Drawn }
import ./shapes { Oval, rectangle }
import ./sheets { Mark, Sheet }
import ./sites { OlderPit, Sketch, deep_short_steps, far_pit }

// On so small a sheet, most labels clash.
type Pixel = Int where 0 <= it <= 80
data Wish { is_ledge: Bool, metres: i8, x: Pixel, y: Pixel }

fn Wish.label(self) -> LevelLabel {
  feature: Feature = if @is_ledge { :ledge } else { :contour }
  LevelLabel { feature, level: Int(@metres) * 1000, centre: Point(F64(@x), F64(@y)) }
}

test "a level is left out just for a start, the floor's level, or another that's no higher" (
  wishes: List<Wish>,
  starts: List<(Pixel, Pixel)>,
) {
  floor = LevelLabel { feature: :floor, level: 70_000, centre: Point(40.0, 40.0) }
  reserved = starts.map(((x, y)) => Bounds.centred(Point(F64(x), F64(y)), Point(18.0, 18.0)))
  wanted = wishes.map(wish => wish.label())
  kept = arrange(floor, wanted, reserved)
  expect kept[0].words() == "floor 70 m" and (kept[0] == floor) == floor.is_clear_of(reserved)
  for i, label in kept {
    expect label.is_clear_of(reserved + kept[..i].map(earlier => earlier.room()))
  }

  for label in wanted.filter(each => not kept.has(each)) {
    expect not label.is_clear_of(reserved + [kept[0].room()])
      or kept.any(other => other.level <= label.level and label.clashes_with(other))
  }
}

// The rest of these tests read the levels back from a whole plan.

const contour_class = "small centred halo contour-level"

fn floor_labels(sheet: Sheet) -> List<Mark> {
  sheet.find("text", "centred halo").filter(mark => mark.words.starts_with("floor "))
}

// These are the proportions of Helvetica's digits.
fn ink_of(text: Mark, font_size: F64) -> Bounds {
  (at, half) = (Point(text.number("x"), text.number("y")), F64(text.words.size) * 0.556 / 2.0)
  Bounds { low: at - Point(half, 0.9) * font_size, high: at + Point(half, 0.2) * font_size }
}

// The floor's level is on the map, and no level overlaps another, or a start's ring or number.
fn expect_legible_levels(sheet: Sheet) {
  [floor] =
    floor_labels(sheet).map(mark => ink_of(mark, 12.0)) else panic("the floor hasn't one label")
  expect svg.left_edge < floor.low.x and floor.high.x < svg.right_edge

  var taken = sheet.find("text", "small centred").map(number => ink_of(number, 10.0))
  for ring in sheet.find("circle", "start") + sheet.find("circle", "chosen") {
    centre = Point(ring.number("cx"), ring.number("cy"))
    taken.push(Bounds.centred(centre, Point(2.0, 2.0) * (ring.number("r") + 1.0)))
  }

  others = sheet.ledge_labels() + sheet.find("text", contour_class)
  for ink in [floor] + others.map(mark => ink_of(mark, 10.0)) {
    expect not taken.any(other => other.overlaps(ink))
    taken.push(ink)
  }
}

// The pit is painted over the contours, so their levels have to be outside it.
fn expect_contour_levels_outside_rim(sheet: Sheet) {
  rim = geometry.edges(sheet.shapes("polygon", "rim")[0])
  for ink in sheet.find("text", contour_class).map(mark => ink_of(mark, 10.0)) {
    expect not geometry.encloses(rim, sheet.in_metres((ink.low + ink.high) / 2.0))
  }
}

test "a narrow floor's level is moved clear of the starts" {
  floor = each(rectangle((-10, -300), (10, 300)), rectangle((-300, -10), (300, 10)))
  sheet = Drawn(Draft { floor }.site(), starts: 8).sheet
  expect_legible_levels(sheet)
  label = floor_labels(sheet)[0]
  expect label.words == "floor 70 m"
  expect sheet.in_metres(Point(label.number("x"), label.number("y"))).length() * sheet.scale < 60.0
}

const rising_east = Draft { ground_levels: [[80, 120], [80, 120]] }

// On the uphill side, the rim is between 100 m and 110 m.
test "every ledge has its level, however steep the faces are" {
  site = Draft { ..rising_east, slope_degrees: each(60.0, 89.0, 90.0), ledge_width: 10 }.site()
  labels = Drawn(site).sheet.ledge_labels()
  expect labels.map(label => label.words) == ["80", "90", "100"]
}

// The ground rises to the east, so the labels are side by side.
fn labels_with_bases(bases: [F64]) -> Text {
  layers = bases.map(base => LayerDraft { base, ledge_width: 10 })
  site = Draft { ..rising_east, layers }.site()
  labels = Drawn(site).sheet.ledge_labels()
  labels.map(label => label.words).join(" ")
}

// The ledges above and below a short step have room for two short labels, but not for long ones.
test labels_with_bases {
  [80.0, 81.0]     => "80 81 91 101"
  [80.125, 81.125] => "80 81.125 91.125 101.125"
  [79.125, 80.125] => "79.125 90.125 100.125"
}

test "a short first step isn't labelled under a start's number" {
  site = Draft { layers: [LayerDraft { base: 70.5 }] }.site()
  labels = Drawn(site, starts: 40).sheet.ledge_labels()
  expect labels.map(label => label.words) == ["80.5", "90.5"]
}

test "a ledge's level is left out where a start's mark would cover it" {
  sheet = Drawn(deep_short_steps.site(), starts: 8).sheet
  expect_legible_levels(sheet)
  expect sheet.ledge_labels().map(label => label.words) == ["55", "65", "75", "85", "95"]
}

test "an older pit's crowded contours keep their lowest level, and no line is drawn over it" {
  sheet = Drawn(far_pit.site(), starts: 8).sheet
  expect_legible_levels(sheet)
  lowest = sheet.find("text", contour_class)[0]
  expect lowest.words == "72"

  at = sheet.marks.find(lowest) else panic("the label is on the sheet")
  expect not sheet.marks[at..].any(mark => mark.tag.starts_with("path class='contour'"))
}

test "a contour's level isn't written across a narrow spur of the pit" {
  sketch = Sketch {
    oval: Oval { hours: [], east: 47, north: 2 },
    step_height: 3,
    slope: 30,
    ledge_width: 0,
    road_width: 3,
    one_in: 3,
    depths: [[1; 3]; 3],
    older: OlderPit { east: 0, north: 0, radius: 15, bottom: 50, slope: 20 },
    start: 0,
    winding: :clockwise,
  }

  expect_contour_levels_outside_rim(Drawn(sketch.site()).sheet)
}

type FewStarts = Int where 1 <= it <= 4

test "on any site, the floor's level is shown, and every level can be read" (
  sketch: Sketch,
  starts: FewStarts,
) {
  sheet = Drawn(sketch.site(), starts).sheet
  expect_legible_levels(sheet)
  expect_contour_levels_outside_rim(sheet)
}

import ./comparison { compare }
import ./digging
import ./drafts { Draft, LayerDraft }
import ./geometry { Point }
import ./model
import ./sites { Sketch, site_with_sump, tilted }

// These figures are the program's own, kept so that a change in any column is noticed.
test "the whole report, where the first trial is rejected and another is chosen" {
  site = Draft { ..tilted, margin: 103 }.site()
  expect write(site, compare(site, 3), 1) == """
    Square pit

    Start  At                Direction      Road m   Dug m3  Clearance m
        1  E -40.0, N -40.0  anticlockwise     264  496,349        102.4  rejected
        1  E -40.0, N -40.0  clockwise         318  479,059        104.5  fits, chosen
        2  E 40.0, N -13.3   anticlockwise     315  482,052        105.7  fits
        2  E 40.0, N -13.3   clockwise         263  508,975        102.4  rejected
        3  E -13.3, N 40.0   anticlockwise     321  503,820        102.4  rejected
        3  E -13.3, N 40.0   clockwise         316  497,046        102.4  rejected

    From start 1, the road climbs clockwise from 70 m to 103.4 m in 318 m, never steeper than 1 in 7.5.
    ACCEPTED: the rim keeps the 103 m margin. It's closest at E 95.5, N -37.3, 104.542 m inside the boundary.

    Level m       Dug m3
    95 to 107.5  130,055
    82.5 to 95   231,715
    70 to 82.5   117,289
    Total        479,059

    """
}

fn rows_under(report: Str, title: Str) -> List<List<Text>> {
  (_, some(rest)) = report.cut_text("\n{title}") else panic("the table is missing")
  table = rest.cut_text("\n\n").0
  table.lines()[1..].map(line => line.words().map(word => word.replace(",", "")))
}

test "on any site, each level is printed with what the drawn pit digs there" (sketch: Sketch) {
  site = sketch.site()
  found = compare(site, 2)
  dug = digging.measure(found.pit, site).by_step
  levels = model.levels(sketch, dug.size)
  var expected = List<List<Text>>()
  for step, volume in reverse dug {
    expected.push(["{levels[step]}", "to", "{levels[step + 1]}", "{volume}"])
  }

  expected.push(["Total", "{dug.sum()}"])
  report = write(site, found, 1)
  expect rows_under(report, "Level m") == expected

  // The table of starts marks just one, and gives it the same total.
  marked = rows_under(report, "Start").filter(row => row.has("chosen") or row.has("drawn"))
  expect marked.map(row => row[7]) == ["{dug.sum()}"]
}

test "on any site, each layer has the sum of its own levels, and they make the total" (
  sketch: Sketch,
  any_unit: RoundingUnit,
) {
  site = sketch.site()
  found = compare(site, 1)
  for unit in [1, any_unit, 2, 7, 1000, 10_000] {
    expect_layers_match_levels(write(site, found, unit), sketch)
  }
}

fn expect_layers_match_levels(report: Str, sketch: Sketch) {
  expect report.contains("Layer") == not sketch.strata.is_empty()
  if sketch.strata.is_empty() { return }

  levels = rows_under(report, "Level m")
  stratum_of = row_stratum(sketch, _)
  var expected = List<List<Text>>()
  for run in levels[..levels.size - 1].chunks_by(stratum_of) {
    (top, bottom) = (run[0], run[run.size - 1])
    name: Text = if stratum_of(top) is some(i) { "clay{i}" } else { "bedrock" }
    stratum = model.stratum_at(sketch, number(top[0]))
    height = F64(stratum.step_height)
    across = height / F64(stratum.slope).to_radians().tan() + F64(stratum.ledge_width)
    angle = fixed_text((height / across).atan().to_degrees(), 1)
    expected.push([name, bottom[0], "to", top[2], angle, "{run.sum(row => number(row[3]))}"])
  }

  layers = rows_under(report, "Layer")
  expect layers == expected
  expect levels[levels.size - 1] == ["Total", "{layers.sum(row => number(row[5]))}"]
}

fn number(word: Str) -> F64 { word.to_float() else panic("a number is missing") }

fn row_stratum(sketch: Sketch, row: List<Text>) -> Int? {
  model.stratum_index(sketch, number(row[0]))
}

// Returns the figures under "Dug m3" in one table.
fn dug_column(report: Str, title: Str, column: Int) -> List<Int> {
  rows_under(report, title).map(row => {
    row[if row[0] == "Total" { 1 } else { column }].to_int() else panic("a volume is missing")
  })
}

fn half_up(volume: Int, unit: Int) -> Int {
  over = volume % unit
  if 2 * over >= unit { volume - over + unit } else { volume - over }
}

fn expect_rounded_rows(shown: [Int], unrounded: [Int], unit: Int, total: Int) {
  expect shown.size == unrounded.size and shown.sum() == total
  for i, figure in shown {
    expect figure % unit == 0 and (figure - unrounded[i]).abs() < unit
  }

  one_by_one = unrounded.map(volume => half_up(volume, unit))
  if one_by_one.sum() == total { expect shown == one_by_one }
}

test "on any site, rounded rows make the total, and are the nearest figures if those do" (
  sketch: Sketch,
  any_unit: RoundingUnit,
) {
  site = sketch.site()
  found = compare(site, 1)
  plain = write(site, found, 1)
  for unit in [any_unit, 2, 7, 1000, 10_000] {
    report = write(site, found, unit)
    trials = dug_column(report, "Start", 7)
    expect trials == dug_column(plain, "Start", 7).map(volume => half_up(volume, unit))

    total = trials[found.chosen_index]
    (levels, unrounded) = (dug_column(report, "Level m", 3), dug_column(plain, "Level m", 3))
    expect levels.last() == total
    if not site.is_layered {
      expect_rounded_rows(levels[..levels.size - 1], unrounded[..unrounded.size - 1], unit, total)
      continue
    }

    layers = dug_column(report, "Layer", 5)
    expect_rounded_rows(layers, dug_column(plain, "Layer", 5), unit, total)
    strata = rows_under(plain, "Level m")[..levels.size - 1].map(row => row_stratum(sketch, row))
    var first = 0
    for i, count in strata.chunks_by(stratum => stratum).map(run => run.size) {
      end = first + count
      expect_rounded_rows(levels[first..end], unrounded[first..end], unit, layers[i])
      first = end
    }

    expect first == unrounded.size - 1
  }
}

// Unrounded, the levels are 265,332, 169,063 and 89,610, and the clay is the top two, 434,395.
test "a level or a layer is rounded the other way just when their sum calls for it" {
  site = Draft { layers: [LayerDraft { base: 80 }] }.site()
  found = compare(site, 1)

  // The nearest hundreds of the levels would make 524,000 too.
  expect dug_column(write(site, found, 100), "Level m", 3) == [265_300, 169_100, 89_600, 524_000]

  // Their nearest tens would be 10 short.
  by_ten = write(site, found, 10)
  expect dug_column(by_ten, "Level m", 3) == [265_330, 169_070, 89_610, 524_010]
  expect dug_column(by_ten, "Layer", 5) == [434_400, 89_610]

  by_twenty = write(site, found, 20)
  expect dug_column(by_twenty, "Level m", 3) == [265_340, 169_060, 89_600, 524_000]
  expect dug_column(by_twenty, "Layer", 5) == [434_400, 89_600]

  // The clay's nearest is 434,430, which would put the layers 90 over.
  by_ninety = write(site, found, 90)
  expect dug_column(by_ninety, "Level m", 3) == [265_320, 169_020, 89_640, 523_980]
  expect dug_column(by_ninety, "Layer", 5) == [434_340, 89_640]
}

fn layers_listed(given: [(Str, F64)]) -> Text {
  site = Draft { layers: given.map(((name, base)) => LayerDraft { name, base }) }.site()
  rows_under(write(site, compare(site, 1), 1), "Layer").map(row => row[..4].join(" ")).join(", ")
}

// The floor is at 70 m, and the ground is at 100 m.
test layers_listed {
  [("clay", 70.0)]                  => "clay 70 to 100"
  [("peat", 100.0)]                 => "bedrock 70 to 100"
  [("peat", 99.999)]                => "peat 99.999 to 109.999, bedrock 70 to 99.999"
  [("clay", 95.0), ("peat", 102.0)] => "clay 95 to 102, bedrock 70 to 95"
  [("clay", 60.0), ("clay", 90.0)]  => "clay 90 to 100, clay 70 to 90"
}

fn describe_clearance(clearance: Millimetres) -> Text {
  describe(Approach { point: Point(1.0, 2.0), clearance })
}

test describe_clearance {
  19_999 => "E 1.0, N 2.0, 19.999 m inside the boundary"
  0      => "E 1.0, N 2.0, on the boundary"
  -2_500 => "E 1.0, N 2.0, 2.5 m outside the boundary"
}

test "the starts that were left out are named under the table" {
  site = site_with_sump()
  expect write(site, compare(site, 8), 1)
    .contains("fits\nStarts left out, where the floor's edge isn't below the ground: 2\n\nFrom")
}

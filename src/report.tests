import ./comparison { compare }
import ./digging
import ./geometry { Point }
import ./model
import ./sites { Sketch, layer_text, layered_site, site_with_sump, square_site }

// These figures are the program's own, kept so that a change in any column is noticed.
test "the whole report, where the first trial is rejected and another is chosen" {
  site = square_site([
    ("[[100, 100], [100, 100]]", "[[80, 90], [110, 120]]"),
    (`"margin": 20`, `"margin": 103`),
    (`"step_height": 10`, `"step_height": 12.5`),
    (`"one_in": 10`, `"one_in": 7.5`),
  ])

  expect write(site, compare(site, 3), 1) == """
    Square

    Start  At                Direction      Road m   Dug m3  Clearance m
        1  E -40.0, N -40.0  anticlockwise     264  496,349        102.4  rejected
        1  E -40.0, N -40.0  clockwise         318  479,059        104.5  fits, chosen
        2  E 40.0, N -13.3   anticlockwise     315  482,052        105.7  fits
        2  E 40.0, N -13.3   clockwise         263  508,975        102.4  rejected
        3  E -13.3, N 40.0   anticlockwise     321  503,820        102.4  rejected
        3  E -13.3, N 40.0   clockwise         316  497,046        102.4  rejected

    From start 1, the road climbs clockwise from 70 m to 103.4 m in 318 m, never steeper than 1 in 7.5.
    ACCEPTED: the rim keeps the 103 m margin. It's closest at E 95.5, N -37.3, 104.542 m inside the boundary.

    Level m       Dug m3
    95 to 107.5  130,055
    82.5 to 95   231,715
    70 to 82.5   117,289
    Total        479,059

    """
}

fn rows_under(report: Str, title: Str) -> List<List<Text>> {
  (_, some(rest)) = report.cut_text("\n{title}") else panic("the table is missing")
  table = rest.cut_text("\n\n").0
  table.lines()[1..].map(line => line.words().map(word => word.replace(",", "")))
}

test "on any site, each level is printed with what the drawn pit digs there" (sketch: Sketch) {
  site = sketch.site()
  found = compare(site, 2)
  dug = digging.measure(found.pit, site).by_step
  levels = model.levels(sketch, dug.size)
  var expected = List<List<Text>>()
  for step, volume in reverse dug {
    expected.push(["{levels[step]}", "to", "{levels[step + 1]}", "{volume}"])
  }

  expected.push(["Total", "{dug.sum()}"])
  report = write(site, found, 1)
  expect rows_under(report, "Level m") == expected

  // The table of starts marks just one, and gives it the same total.
  marked = rows_under(report, "Start").filter(row => row.has("chosen") or row.has("drawn"))
  expect marked.map(row => row[7]) == ["{dug.sum()}"]
}

test "on any site, each layer has the sum of its own levels, and they make the total" (
  sketch: Sketch,
) {
  site = sketch.site()
  report = write(site, compare(site, 1), 1)
  expect report.contains("Layer") == not sketch.strata.is_empty()
  if sketch.strata.is_empty() { return }

  levels = rows_under(report, "Level m")
  stratum_of = row_stratum(sketch, _)
  var expected = List<List<Text>>()
  for run in levels[..levels.size - 1].chunks_by(stratum_of) {
    (top, bottom) = (run[0], run[run.size - 1])
    name: Text = if stratum_of(top) is some(i) { "clay{i}" } else { "bedrock" }
    stratum = model.stratum_at(sketch, number(top[0]))
    height = F64(stratum.step_height)
    across = height / F64(stratum.slope).to_radians().tan() + F64(stratum.ledge_width)
    angle = fixed_text((height / across).atan().to_degrees(), 1)
    expected.push([name, bottom[0], "to", top[2], angle, "{run.sum(row => number(row[3]))}"])
  }

  layers = rows_under(report, "Layer")
  expect layers == expected
  expect levels[levels.size - 1] == ["Total", "{layers.sum(row => number(row[5]))}"]
}

fn number(word: Str) -> F64 { word.to_float() else panic("a number is missing") }

fn row_stratum(sketch: Sketch, row: List<Text>) -> Int? {
  model.stratum_index(sketch, number(row[0]))
}

fn layers_listed(given: [(Str, F64)]) -> Text {
  site = layered_site([], given.map(((name, base)) => layer_text(name, base, 10, 45, 5)))
  rows_under(write(site, compare(site, 1), 1), "Layer").map(row => row[..4].join(" ")).join(", ")
}

// The floor is at 70 m, and the ground is at 100 m.
test layers_listed {
  [("clay", 70.0)]                  => "clay 70 to 100"
  [("peat", 100.0)]                 => "bedrock 70 to 100"
  [("peat", 99.999)]                => "peat 99.999 to 109.999, bedrock 70 to 99.999"
  [("clay", 95.0), ("peat", 102.0)] => "clay 95 to 102, bedrock 70 to 95"
  [("clay", 60.0), ("clay", 90.0)]  => "clay 90 to 100, clay 70 to 90"
}

fn describe_clearance(clearance: Millimetres) -> Text {
  describe(Approach { point: Point(1.0, 2.0), clearance })
}

test describe_clearance {
  19_999 => "E 1.0, N 2.0, 19.999 m inside the boundary"
  0      => "E 1.0, N 2.0, on the boundary"
  -2_500 => "E 1.0, N 2.0, 2.5 m outside the boundary"
}

test "the starts that were left out are named under the table" {
  site = site_with_sump()
  expect write(site, compare(site, 8), 1)
    .contains("fits\nStarts left out, where the floor's edge isn't below the ground: 2\n\nFrom")
}

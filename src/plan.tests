// The tests of the levels that are written on the plan are in level_labels.tests.
import ./comparison { StartCount, compare }
import ./drafts { Draft, LayerDraft, surveyed }
import ./model
import ./shapes { is_near, polygon, square }
import ./sheets { Sheet }
import ./sites { Hollow, Sketch, deepening, site_with_sump, spur, sump }

const heading = Heading { title: "", subtitle: "", verdict: "", is_accepted: true }

// A site's plan, both as it's written and as it's read back, with the design that it shows.
pub data Drawn { site: Site, found: Comparison, drawing: Text, sheet: Sheet }

pub fn Drawn.new(site: Site, starts: StartCount = 1) -> Drawn {
  found = compare(site, starts)
  drawing = draw(site, found, heading)
  Drawn { sheet: Sheet(drawing), site, found, drawing }
}

fn to_stretch(ends: [Point]) -> Segment { Segment(ends[0], ends[1]) }

test "a plan that fits shows its levels, its road and each start, and no breach" {
  drawing = Drawn(Draft {}.site(), starts: 3).drawing
  for words in [">floor 70 m<", ">80<", ">90<", "class='road'", ">108.0 m clear<"] {
    expect drawing.contains(words)
  }

  expect drawing.count("<circle class='start'") == 2 and not drawing.contains("class='breach'")
}

test "each section's line is drawn where that section is cut" {
  floor = polygon([(-40, -40), (90, -40), (40, 40), (-40, 40)])
  Drawn { site, found, sheet, .. } = Drawn(Draft { floor }.site())
  for i, cut in Section.all {
    line = cut.line(site, found.pit)
    expect sheet.agrees(sheet.shapes("path", "section")[i], [line.from, line.to])
  }
}

// The road

test "on any site, both edges of the road are drawn from its start to its end" (sketch: Sketch) {
  Drawn { found, sheet, .. } = Drawn(sketch.site(), starts: 2)
  stations = found.pit.road.stations
  inner = stations.map(station => Point(F64(station.inner.x), F64(station.inner.y)) / 1000.0)
  outer = stations.map(station => Point(F64(station.outer.x), F64(station.outer.y)) / 1000.0)
  expect sheet.shows("polygon", "road", inner + outer.reversed())
  expect sheet.agrees(sheet.circles("chosen"), [inner[0]])
}

test "the road's arrows point uphill" {
  Drawn { found, sheet, .. } = Drawn(Draft {}.site())
  barbs = sheet.shapes("path", "arrows")[0].chunks(2).map(to_stretch)
  expect barbs.size >= 10

  // The pit is round the origin, and each barb trails from its arrow's tip.
  expect barbs.all(barb => barb.to.cross(barb.from) * found.chosen().winding.sign > 0.0)
}

// The benches

test "on any site, the rim and each toe and crest are drawn where they're dug" (sketch: Sketch) {
  Drawn { site, found, sheet, .. } = Drawn(sketch.site(), starts: 2)
  outline_at = model.outline_at(sketch, found.pit, _)
  rim = outline_at(site.ground.highest + 100.0)
  with_bends = List.filled_by(rim.size, i => found.pit.ribs[i].corners_before + [rim[i]])
  expect sheet.shows("polygon", "rim", with_bends.join([]))

  // From the floor up, that's the foot, and then each step's crest and the toe that's behind it.
  benches = sheet.shapes("polygon", "bench").reversed()
  levels = model.levels(sketch, benches.size / 2)
  top = levels[benches.size / 2]
  expect benches.size % 2 == 1 and sheet.agrees(outline_at(top + 1e-6), rim)
  expect sheet.agrees(benches[0], outline_at(model.floor_level))
  for step in 1..=benches.size / 2 {
    ledge = levels[step]
    expect sheet.agrees(benches[2 * step - 1], outline_at(ledge - 1e-6))
    expect sheet.agrees(benches[2 * step], outline_at(ledge + 1e-6))
  }

  for label in sheet.ledge_labels() {
    ledge = label.words.to_float() else panic("a ledge's label isn't a level")
    at = sheet.in_metres(Point(label.number("x"), label.number("y") - 3.5))
    half_ledge = model.width_of(sketch, ledge) / 2.0
    expect outline_at(ledge + 1e-6)
      .any(toe => { is_near(toe.distance_to(at), half_ledge, sheet.precision()) })
  }
}

test "slope ticks run down all or half of each face, however short its step is" {
  gentle = LayerDraft { base: 84, step_height: 8, slope_degrees: 30, ledge_width: 8 }
  sheet = Drawn(Draft { layers: [gentle], one_in: 2 }.site()).sheet
  steps = sheet.shapes("path", "ticks").reversed()
  for i, face in [10.0, 4.0, 13.856, 13.856] {
    // The last ticks are far from the road.
    ticks =
      steps[i].last_items(4).chunks(2).map(ends => to_stretch(ends).length()).sorted_by(x => x)
    expect is_near(ticks[0], face / 2.0, sheet.precision())
      and is_near(ticks[1], face, sheet.precision())
  }
}

test "no floor is drawn over a deeper, older pit" {
  sheet = Drawn(site_with_sump()).sheet
  expect sheet.paint_at(Point(1.0, -35.0)) == "undug" and sheet.paint_at(Point(1.0, 0.0)) == "bench"
}

test "no bench is drawn in the air, in front of a cliff that's stepped back" {
  cliff = surveyed(reach: 300, spacing: 10, (east, _) => if east < -70 { 200 } else { 100 })
  sheet = Drawn(Draft { ..cliff, one_in: 4 }.site()).sheet

  // The wall would be at about 140 m at both places, but at the first the land is at 100 m.
  expect sheet.paint_at(Point(-68.0, 140.0)) == "undug"
  expect sheet.paint_at(Point(-85.0, 135.0)) == "bench"
}

test "on any site, the pit is painted and labelled just where it's dug" (sketch: Sketch) {
  set_time_limit(120s)
  Drawn { site, found, sheet, .. } = Drawn(sketch.site(), starts: 2)
  var shown = sheet.ledge_labels().map(label => {
    (sheet.in_metres(Point(label.number("x"), label.number("y") - 3.5)), true)
  })

  ribs = found.pit.ribs
  for i in 0..24 {
    rib = ribs[i * ribs.size / 24]
    place = Segment(site.floor.centre(), rib.end()).at([0.93, 0.37, 0.71][i % 3])
    paint = sheet.paint_at(place)
    if paint != "road" { shown.push((place, paint is "bench" | "dug")) }
  }

  lattice = List.filled_by(41 * 41, i => Point(F64(i / 41 - 20), F64(i % 41 - 20)) / 20.0)
  offsets = lattice.sorted_by(offset => offset.length())

  // The paint may be out by two pixels, and by the gap between two spokes.
  for (place, is_shown_dug) in shown {
    slack = 2.0 / sheet.scale
      + site.floor.perimeter() / 360.0
      + place.distance_to(site.floor.centre()) / 50.0
    expect offsets.any(offset => {
      near = place + offset * slack
      dug = site.ground.level_at(near) - model.land_level(sketch, found.pit, near, site.ground)
      (dug > 1e-6) == is_shown_dug
    })
  }
}

// The property line

test "a breach is ringed where the neighbour's corner points at the rim" {
  // The road is steep, so that it ends well before this side of the pit.
  boundary = polygon([(-200, -200), (10, -99), (200, -200), (200, 200), (-200, 200)])
  Drawn { site, found, drawing, .. } = Drawn(Draft { boundary, one_in: 4 }.site())
  place = found.chosen().fit.tightest.point
  expect is_near(place.x, 10.0, 0.1)

  at = View(area_to_show(site, found.pit), 1000.0).place(place)
  expect drawing.contains(circle("breach", at, 16.0).text())
  expect drawing.contains("<path class='breach' d='M")
}

test "a neighbour's land that runs into the pit is drawn over the benches" {
  boundary =
    polygon([(-200, -200), (200, -200), (200, -20), (55, 0), (200, 20), (200, 200), (-200, 200)])
  site = Draft { boundary }.site()
  (_, some(later)) =
    Drawn(site).drawing.cut_text("<polygon class='boundary'") else panic("the boundary isn't drawn")
  expect later.count("class='bench'") == 0
}

// The generated sites' property is a square, which reaches 200 m from the origin.
fn clearance_of(point: Point) -> F64 {
  (east, north) = (point.x.abs() - 200.0, point.y.abs() - 200.0)
  if east > 0.0 and north > 0.0 { -Point(east, north).length() } else { -max(east, north) }
}

test "on any site, the verdict and the marks are those of the rim that's drawn" (sketch: Sketch) {
  Drawn { site, found, sheet, .. } = Drawn(sketch.site(), starts: 2)
  expect sheet.shows("polygon", "boundary", square(200))
  expect sheet.shows("polygon", "margin", square(200))
  band = sheet.marks.first_where(mark => mark.tag.starts_with("g stroke-width"))
    else panic("the margin has no width")
  expect is_near(band.number("stroke-width") / sheet.scale, 2.0 * 20.0, 0.01 + sheet.precision())

  // In a square, a stretch is tightest at one of its ends.
  (rim, slack) = (sheet.shapes("polygon", "rim")[0], sheet.precision())
  least = rim.map(clearance_of).min_by(each => each) else panic("there's no rim")
  is_clear = found.chosen().fit.is_clear()
  expect if is_clear { least > 20.0 - slack } else { least < 20.0 + slack }
  expect found.is_accepted() == (is_clear and model.gets_out(found.pit, site.ground, sketch.one_in))

  (ringed, unused) = if is_clear { ("closest", "breach") } else { ("breach", "closest") }
  expect sheet.circles(unused).is_empty()
  [ring] = sheet.circles(ringed) else panic("there isn't one ring")
  expect geometry.edges(rim).any(stretch => stretch.distance_to(ring) <= slack)
  expect is_near(clearance_of(ring), least, slack)
  expect is_near(metres(found.chosen().fit.tightest.clearance), least, slack)

  red = sheet.shapes("path", "breach").flat_map(ends => ends.chunks(2).map(to_stretch))
  for stretch in geometry.edges(rim) {
    clearance = min(clearance_of(stretch.from), clearance_of(stretch.to))
    expect is_near(clearance, 20.0, slack) or red.has(stretch) == (clearance < 20.0)
  }
}

test "on any site, nothing solid is painted over the property line or a ring" (sketch: Sketch) {
  sheet = Drawn(sketch.site(), starts: 2).sheet
  vital = ["margin", "boundary"].flat_map(class => sheet.find("polygon", class))
    + ["closest", "breach", "breach dead-end"].flat_map(class => sheet.find("circle", class))
  see_through = vital + sheet.find("polygon", "frame") + sheet.find("polygon", "rim")
  first = sheet.marks.find_where(mark => vital.has(mark)) else panic("nothing is marked")
  for mark in sheet.marks[first..] {
    expect see_through.has(mark) or not mark.tag.starts_with("polygon class")
  }
}

// Dead ends

test "a dead end is ringed and labelled in red, and so is any breach" {
  margin = each(20, 60)
  sheet = Drawn(Draft { ..deepening, margin: F64(margin) }.site()).sheet
  expect sheet.agrees(sheet.circles("breach dead-end"), [Point(-86.0, 32.9)])

  [words] = sheet.find("text", "rejected halo").filter(mark => mark.words == "dead end")
    else panic("the ring hasn't one label")
  at = sheet.in_metres(Point(words.number("x"), words.number("y")))
  expect at.distance_to(Point(-86.0, 32.9)) * sheet.scale < 35.0

  worst: List<Point> = if margin == 60 { [Point(-40.0, -152.0)] } else { [] }
  expect sheet.agrees(sheet.circles("breach"), worst)
  expect sheet.shapes("path", "breach").size == worst.size
}

test "a road that starts in the air is ringed like any other dead end" {
  sheet = Drawn(spur.site()).sheet
  expect sheet.agrees(sheet.circles("breach dead-end"), [Point(-40.0, -46.0)])
  expect sheet.marks.count(mark => mark.words == "dead end") == 1
}

test "a dead end that isn't drawn isn't marked" {
  Drawn { found, drawing, .. } = Drawn(sump.site())
  expect found.trials[0].is_dead_end() and not drawing.contains("dead")
}

test "by any hollow, the road's end is ringed just if it's a dead end" (hollow: Hollow) {
  Drawn { site, found, sheet, .. } = Drawn(hollow.site())
  gets_out = model.gets_out(found.pit, site.ground, 10)
  ends: List<Point> = if gets_out { [] } else { [found.pit.road.end().centre()] }
  expect sheet.agrees(sheet.circles("breach dead-end"), ends)
  expect sheet.marks.count(mark => mark.words == "dead end") == ends.size
}

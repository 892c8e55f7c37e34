import ./digging
import ./drafts { Draft, LayerDraft }
import ./floor { Place }
import ./model
import ./plane { RoadCut }
import ./road { Road }
import ./shapes { is_near, polygon, rectangle, square }
import ./sheets { Mark, Sheet }
import ./sites { OlderPit, Sketch, clay, from_first_corner, shafts, sheer_wall, square_over }
import ./spokes { Winding }

const heading = Heading { title: "Clay & <Co>", subtitle: "", verdict: "", is_accepted: true }

fn Section.drawing(self, site: Site, pit: Pit) -> Text {
  @draw(site, pit, digging.measure(pit, site), heading)
}

test "each section passes through the floor's centre, and clears the rim" (section: Section) {
  site = Draft {}.site()
  pit = from_first_corner(site)
  line = section.line(site, pit)
  expect line.distance_to(Point(0.0, 0.0)) < 1e-9
  expect pit.levels_at([line.from, line.to], site.ground) == [100.0, 100.0]
}

test "the road is marked once for each lap that a section cuts, at its width" {
  site = Draft { one_in: 25 }.site()
  pit = from_first_corner(site)
  southern = Section.b.plane(site, pit).road_cuts(pit.road).filter(cut => cut.points[0].x < 0.0)
  expect southern.map(cut => millimetres(Bounds.around(cut.points).span().x)) == [12_000, 12_000]
}

test "a road that starts right on a section is marked there, either way round" (winding: Winding) {
  site = Draft { one_in: 4 }.site()
  pit = Pit(site, Place { edge: 0, fraction: 0.5 }, winding)
  expect Section.b.plane(site, pit).road_cuts(pit.road)
    == [RoadCut { points: [Point(-52.0, 70.0), Point(-40.0, 70.0)] }]
}

test "a section that only touches the corner of the road's start doesn't mark it" {
  diamond = polygon([(40, 0), (0, 40), (-40, 0), (0, -40)])
  site = Draft { floor: diamond, one_in: 1 }.site()
  expect road_levels_on(section_of(site)) == []
}

const close_to_south = Draft { boundary: rectangle((-200, -99), (200, 200)) }

test "a section shows the levels, the road and a boundary that it crosses" {
  site = close_to_south.site()
  drawing = Section.b.drawing(site, from_first_corner(site))

  // After its level entry, the road climbs 31 stations of 88 mm to reach the section.
  expect drawing.contains(
    each(">70 m<", ">100 m<", ">72.7<", ">boundary<", "Clay &amp; &lt;Co&gt;")
  )
}

test "a boundary that a section crosses is marked at its northing" {
  site = close_to_south.site()
  sheet = Sheet(Section.b.drawing(site, from_first_corner(site)))
  [post] = sheet.shapes("path", "boundary") else panic("there isn't one post")
  expect post.all(end => (end.x + 99.0).abs() <= sheet.precision())
}

// This floor's centre comes out as exactly the origin.
fn site_within(outline: [Point]) -> Site {
  Draft { floor: square(30), boundary: outline, margin: 0 }.site()
}

test "a boundary is marked where a section passes right through one of its corners" {
  site = site_within(polygon([(-200, -90), (0, -90), (200, -90), (200, 200), (-200, 200)]))
  sheet = Sheet(Section.b.drawing(site, from_first_corner(site)))
  expect sheet.shapes("path", "boundary").size == 1
}

type Reach = Int where 20 <= it <= 70
type Offset = Int where -1 <= it <= 1

test "a section marks both sides of any property that it runs across" (
  corners: [(Reach, Offset); 4],
  section: Section,
) {
  [east, north, west, south] = corners
  site = site_within(polygon([
    (east.0, east.1),
    (north.1, north.0),
    (-west.0, west.1),
    (south.1, -south.0),
  ]))

  sheet = Sheet(section.drawing(site, from_first_corner(site)))
  posts = sheet.shapes("path", "boundary").map(post => section.direction * post[0].x)
  expect posts is [one, other] and one.dot(other) < 0.0
  for post in posts {
    expect site.boundary.edges.any(edge => edge.distance_to(post) <= sheet.precision())
  }
}

test "a section that's all below the floor, in an older pit, still has a level to read by" {
  site = square_over(OlderPit { east: 0, north: 0, radius: 150, bottom: 50, slope: 45 })
  expect Section.a.drawing(site, from_first_corner(site)).contains(">70 m<")
}

test "on any site, a section shows the land as it is and as it's dug" (
  sketch: Sketch,
  section: Section,
) {
  site = sketch.site()
  pit = sketch.pit_on(site)
  sheet = Sheet(section.drawing(site, pit))
  (before, after) =
    (sheet.shapes("polyline", "old-ground")[0], sheet.shapes("polyline", "new-ground")[0])
  expect sheet.shows("polygon", "dug", before + after.reversed())

  line = section.line(site, pit)
  for i in 3..after.size by 19 {
    place = line.at(F64(i) / F64(after.size - 1))
    along = if section is :a { place.x } else { place.y }
    undug = Point(along, site.ground.level_at(place))
    dug = Point(along, model.land_level(sketch, pit, place, site.ground))
    expect sheet.agrees([before[i], after[i]], [undug, dug])
  }
}

fn section_of(site: Site) -> Sheet { Sheet(Section.a.drawing(site, from_first_corner(site))) }

fn names_on(sheet: Sheet) -> List<Mark> { sheet.find("text", "layer-name halo") }

test "the ruled levels follow the layers' steps, and a base is kept before a ledge that's close" {
  sheet = section_of(Draft { layers: [LayerDraft { ..clay, base: 80.5 }] }.site())
  expect sheet.find("text", "before").map(mark => mark.words)
    == ["70 m", "80.5 m", "88.5 m", "96.5 m", "104.5 m"]
}

test "a layer that's only dug away from a section is still named inside its frame" {
  site = Draft {
    layers: [LayerDraft { ..clay, name: "peat & <turf>", base: 130 }],
    ground_levels: [[190, 190], [10, 10]],
  }.site()

  sheet = section_of(site)
  expect sheet.shapes("polyline", "old-ground")[0].all(point => point.y < 101.0)
  expect names_on(sheet).map(name => name.words) == ["bedrock", "peat &amp; &lt;turf&gt;"]
  expect names_on(sheet)[1].number("y") > svg.top_edge + 35.0
}

test "the names of 20 thin layers are all on the sheet, and none covers another" {
  layers = List.filled_by(20, i => LayerDraft {
    name: "kaolinised granite",
    base: 85.0 + F64(i) / 10.0,
    step_height: 8,
    slope_degrees: 60,
    ledge_width: 1,
  })

  names = names_on(section_of(Draft { layers }.site()))[1..]
  expect names.size == 20
  for i, name in names {
    (x, y) = (name.number("x"), name.number("y"))
    expect svg.left_edge < x < svg.right_edge - 130.0
    for other in names[..i] {
      expect (x - other.number("x")).abs() >= 130.0 or (y - other.number("y")).abs() >= 12.0
    }
  }
}

test "on any site, a section names each layer that's dug, and shows the bases between them" (
  sketch: Sketch,
  section: Section,
) {
  site = sketch.site()
  pit = sketch.pit_on(site)
  drawing = section.drawing(site, pit)
  if sketch.strata.is_empty() {
    expect not drawing.contains("layer")
    return
  }

  sheet = Sheet(drawing)
  count = digging.measure(pit, site).by_step.size
  toes = model.levels(sketch, count)[..count]
  layers = toes.chunks_by(toe => model.stratum_index(sketch, toe)).list()
  (names, bases) = (names_on(sheet), sheet.shapes("path", "layer-base"))
  expect names.size == layers.size and bases.size == layers.size - 1
  for i, steps in layers {
    (base, top) = (steps[0], model.next_ledge(sketch, steps[steps.size - 1]))
    name: Text = if model.stratum_index(sketch, base) is some(at) { "clay{at}" } else { "bedrock" }
    level = sheet.in_metres(Point(0.0, names[i].number("y") - 4.0)).y
    expect names[i].words == name
    expect base - sheet.precision() < level < top + sheet.precision()
    expect i == 0 or bases[i - 1].all(end => is_near(end.y, base, sheet.precision()))
  }
}

test "on any site, the ruled levels are steps' levels, and a step is only left out for room" (
  sketch: Sketch,
) {
  site = sketch.site()
  sheet = Sheet(Section.a.drawing(site, sketch.pit_on(site)))
  ruled = sheet.find("text", "before").map(mark => {
    mark.words.trim_suffix(" m").to_float() else panic("a rule's label isn't a level")
  })

  levels = model.levels(sketch, 200)
  expect ruled.all(level => levels.has(level))
  for i in 1..ruled.size { expect (ruled[i] - ruled[i - 1]) * sheet.scale > 17.9 }
  for level in levels.filter(each => each < sheet.in_metres(Point(0.0, svg.top_edge + 1.0)).y) {
    expect ruled.any(near => (near - level).abs() * sheet.scale < 18.1)
  }
}

// Returns the level that's written under each "road". It follows that word's closing tag.
fn road_levels_on(sheet: Sheet) -> List<F64> {
  var levels = List<F64>()
  for i, mark in sheet.marks {
    if mark.words != "road" { continue }
    levels.push(sheet.marks[i + 2].words.to_float() else panic("a road's label isn't a level"))
  }

  levels
}

test "on a sheer wall, each lap is a level mark with its own level" (section: Section) {
  sheer = sheer_wall.site()
  sheet = Sheet(section.drawing(sheer, from_first_corner(sheer)))
  (marks, levels) = (sheet.shapes("polyline", "road-cut"), road_levels_on(sheet))
  expect marks.size == 6 and levels.size == 6
  expect section is :b or (levels.has(53.7) and levels.has(67.7))
  for i, mark in marks {
    expect mark.all(point => point.y == mark[0].y and is_near(point.y, levels[i], 0.1))
    expect is_near(Bounds.around(mark).span().x, 8.0, 0.3)
  }
}

test "a road that hangs over an older pit is marked level, across its whole width" {
  given = shafts.site()
  sheet = Sheet(Section.b.drawing(given, from_first_corner(given)))
  Bounds { low, high } = Bounds.around(sheet.shapes("polyline", "road-cut")[0])
  expect sheet.agrees([low, high], [Point(-54.728, 72.728), Point(-42.728, 72.728)])
  expect road_levels_on(sheet)[0] == 72.7
}

// A stretch of the road, and the levels that it climbs between.
data Stretch { outline: List<Segment>, low: F64, high: F64 }

fn Stretch.is_within(self, distance: F64, place: Point) -> Bool {
  geometry.encloses(@outline, place) or @outline.any(edge => edge.distance_to(place) <= distance)
}

fn stretches_near(road: Road, line: Segment) -> List<Stretch> {
  stretches = List.filled_by(road.stations.size - 1, i => Stretch {
    outline: geometry.edges(road.outline(i, i + 1)),
    low: metres(road.stations[i].level),
    high: metres(road.stations[i + 1].level),
  })

  stretches.filter(each => each.outline.any(edge => line.distance_to(edge.from) <= edge.length()))
}

test "on any site, a section marks all the road that it cuts, at its level, and nothing else" (
  sketch: Sketch,
  section: Section,
) {
  site = sketch.site()
  pit = sketch.pit_on(site)
  sheet = Sheet(section.drawing(site, pit))
  (line, slack) = (section.line(site, pit), sheet.precision())
  stretches = stretches_near(pit.road, line)
  (marks, levels) = (sheet.shapes("polyline", "road-cut"), road_levels_on(sheet))
  frame = Bounds.around(sheet.shapes("polygon", "frame")[0])
  extents = marks.map(mark => Bounds.around(mark).grown(Point(slack, slack)))
  expect levels.size == marks.size
  for i, mark in marks {
    expect extents[i].low.y - 0.05 <= levels[i] <= extents[i].high.y + 0.05
    middles = List.filled_by(mark.size - 1, at => Segment(mark[at], mark[at + 1]).at(0.5))
    for point in mark + middles {
      place = line.from + section.direction * (point.x - line.from.dot(section.direction))
      expect frame.holds(point)
      expect stretches.any(stretch => {
        stretch.is_within(slack, place) and stretch.low - slack <= point.y <= stretch.high + slack
      })
    }
  }

  for i in 0..500 {
    place = line.at(F64(i) / 500.0)
    along = place.dot(section.direction)
    for stretch in stretches.filter(each => geometry.encloses(each.outline, place)) {
      // The road is only pegged to a millimetre.
      if stretch.outline.any(edge => edge.distance_to(place) < 0.001) { continue }
      passing = Bounds { low: Point(along, stretch.low), high: Point(along, stretch.high) }
      expect extents.any(extent => extent.overlaps(passing))
    }
  }
}

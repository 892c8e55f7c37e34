// The two cross sections, which pass through the centre of the floor.
import markup
import ./geometry { Point, Segment }
import ./layer_marks
import ./pit { Pit }
import ./road { Peg, Road }
import ./site { Site }
import ./svg { Bounds, Heading, View, label }
import ./units { Millimetres, fixed_text, metres, metres_text, millimetres }
import ./volumes { DugLayer, Volumes }
import ./wall { Wall }

pub table Section | letter: Str | course: Str      | direction: Point {
  a               | "A"         | "west to east"   | Point(1.0, 0.0)
  b               | "B"         | "south to north" | Point(0.0, 1.0)
}

// That's about two for each pixel.
const sounding_count = 2000

const pixels_between_rules = 18.0

// Returns the section's line on the map, which runs a little past the rim at each end.
pub fn Section.line(self, site: Site, pit: Pit) -> Segment {
  centre = site.floor.centre()
  rim = Bounds.around(pit.rim())
  wider = rim.grown(rim.span() * 0.12)
  Segment(
    centre + @direction * (wider.low - centre).dot(@direction),
    centre + @direction * (wider.high - centre).dot(@direction),
  )
}

// In the drawing, x is the easting or the northing, and y is the level.
fn Section.project(self, place: Point, level: F64) -> Point { Point(place.dot(@direction), level) }

pub fn Section.draw(self, site: Site, pit: Pit, volumes: Volumes, heading: Heading) -> Text {
  line = @line(site, pit)
  places = List.filled_by(sounding_count + 1, i => line.at(F64(i) / F64(sounding_count)))
  levels = pit.levels_at(places, site.ground)
  before = places.map(place => @project(place, site.ground.level_at(place)))
  after = List.filled_by(places.size, i => @project(places[i], levels[i]))
  road_cuts = @road_cuts(pit.road, line)
  layers: List<DugLayer> = if site.is_layered { volumes.by_layer(site.steps()) } else { [] }

  // The levels are ruled from the floor's, so that stays in view even over a deeper, older pit. So
  // does a layer that's only dug in higher ground, away from this section, and a road that's in the
  // air.
  in_view = layers.map(dug => dug.base) + [site.wall.floor_level()]
  level_ends = in_view.map(level => @project(line.from, metres(level)))
  land = Bounds.around(before + after + level_ends + road_cuts.join([]))
  headroom = max(land.span().x * 0.04, land.span().y * 0.08)
  view = View(land.grown(Point(0.0, headroom)), 700.0)
  bedrock = [Point(land.high.x, view.world.low.y), Point(land.low.x, view.world.low.y)]

  svg.sheet(heading, view.bottom_edge() + 45.0, [
    view.polygon("dug", before + after.reversed()),
    view.polygon("rock", after + bedrock),
    level_scale(view, site),
    view.rules_across(),
    view.polyline("old-ground", before),
    view.polyline("new-ground", after),
    layer_marks.draw(view, site.wall.layers, layers, road_cuts.map(cut => road_room(view, cut))),
    road_marks(view, road_cuts),
    @boundary_marks(view, site, line),
    view.frame("frame"),
    label("strong", Point(svg.left_edge + 8.0, svg.top_edge + 20.0), @letter),
    label("strong before", Point(svg.right_edge - 8.0, svg.top_edge + 20.0), "{@letter}′"),
  ])
}

// Returns each step's level, leaving out any that would be crowded. The layers' bases get first
// pick.
fn ruled_levels(view: View, wall: Wall) -> List<Millimetres> {
  var ruled = List<Millimetres>()
  steps = wall.steps_to(millimetres(view.world.high.y))
  for step in steps.sorted_by(each => each.base != wall.layers.all[each.layer].base) {
    if ruled.all(level => metres(step.base - level).abs() * view.scale >= pixels_between_rules) {
      ruled.push(step.base)
    }
  }

  ruled.sorted()
}

fn level_scale(view: View, site: Site) -> Html {
  var marks: Html = ""
  for level in ruled_levels(view, site.wall) {
    rule = view.level_line(metres(level))
    marks.add(view.lines("grid", [rule]))
    marks.add(label("before", view.place(rule.from) + Point(-6.0, 4.0), "{metres_text(level)} m"))
  }

  marks
}

// A peg as it's projected on a section, and how far it is to the left of the section's line.
data Sighting { point: Point, aside: Millimetres }

fn Section.sight(self, line: Segment, peg: Peg, level: Millimetres) -> Sighting {
  Sighting {
    point: @project(peg.point(), metres(level)),
    aside: millimetres(@direction.cross(peg.point() - line.from)),
  }
}

// Returns where the section meets the straight line between two pegs.
fn meetings(one: Sighting, other: Sighting) -> List<Point> {
  if one.aside.sign() * other.aside.sign() < 0 {
    [Segment(one.point, other.point).at(F64(one.aside) / F64(one.aside - other.aside))]
  } else {
    [one, other].filter(end => end.aside == 0).map(end => end.point)
  }
}

// Returns the road's surface for each time that it passes the line, all from left to right. A pass
// goes on until a station is clear of the line, so laps that lie side by side are kept apart.
fn Section.road_cuts(self, road: Road, line: Segment) -> List<List<Point>> {
  inner = road.stations.map(station => @sight(line, station.inner, station.level))
  outer = road.stations.map(station => @sight(line, station.outer, station.level))
  var passes = List<List<Point>>(), pass = meetings(inner[0], outer[0])
  for i in 1..road.stations.size {
    across = meetings(inner[i], outer[i])
    pass += meetings(inner[i - 1], inner[i]) + meetings(outer[i - 1], outer[i]) + across
    if across.is_empty() { passes.push(replace(edit pass, [])) }
  }

  passes.push(pass)
  for edit points in passes {
    points.sort_by(point => point.x)
    points.dedup()
  }

  // Where the line only touches a corner of the road, there's nothing to mark.
  passes.retain(points => points.any(point => point.x - points[0].x >= 0.001))
  passes.sorted_by(points => points[0].x)
}

fn middle_of(cut: [Point]) -> Point {
  x = (cut[0].x + cut[cut.size - 1].x) / 2.0
  next = cut.partition_point(point => point.x < x)
  piece = Segment(cut[next - 1], cut[next])
  piece.at((x - piece.from.x) / piece.direction().x)
}

fn road_marks(view: View, cuts: [List<Point>]) -> Html {
  var marks: Html = ""
  for cut in cuts {
    middle = middle_of(cut)
    marks.add(view.polyline("road-cut", cut))
    marks.add(label("centred halo", view.place(middle) + Point(0.0, -8.0), "road"))
    marks.add(label("centred", view.place(middle) + Point(0.0, 17.0), fixed_text(middle.y, 1)))
  }

  marks
}

// Returns the room that's taken by the words above and below a cut through the road.
fn road_room(view: View, cut: [Point]) -> Bounds {
  Bounds.centred(view.place(middle_of(cut)), Point(46.0, 40.0))
}

fn Section.boundary_marks(self, view: View, site: Site, line: Segment) -> Html {
  var marks: Html = ""
  for place in site.boundary.places_on(line) {
    post = Segment(@project(place, view.world.low.y), @project(place, view.world.high.y))
    marks.add(view.lines("boundary", [post]))
    marks.add(label("centred halo", view.place(post.from) + Point(0.0, -8.0), "boundary"))
  }

  marks
}

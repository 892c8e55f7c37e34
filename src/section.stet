// The two cross sections, which pass through the centre of the floor.
import markup
import ./geometry { Point, Segment }
import ./layer_marks
import ./pit { Pit }
import ./road { Road }
import ./site { Site }
import ./svg { Bounds, Heading, View, label }
import ./units { Millimetres, fixed_text, metres, metres_text, millimetres }
import ./volumes { DugLayer, Volumes }
import ./wall { Wall }

pub table Section | letter: Str | course: Str      | direction: Point {
  a               | "A"         | "west to east"   | Point(1.0, 0.0)
  b               | "B"         | "south to north" | Point(0.0, 1.0)
}

// That's about two for each pixel.
const sounding_count = 2000

const pixels_between_rules = 18.0

// Returns the section's line on the map, which runs a little past the rim at each end.
pub fn Section.line(self, site: Site, pit: Pit) -> Segment {
  centre = site.floor.centre()
  rim = Bounds.around(pit.rim())
  wider = rim.grown(rim.span() * 0.12)
  Segment(
    centre + @direction * (wider.low - centre).dot(@direction),
    centre + @direction * (wider.high - centre).dot(@direction),
  )
}

// In the drawing, x is the easting or the northing, and y is the level.
fn Section.project(self, place: Point, level: F64) -> Point { Point(place.dot(@direction), level) }

pub fn Section.draw(self, site: Site, pit: Pit, volumes: Volumes, heading: Heading) -> Text {
  line = @line(site, pit)
  places = List.filled_by(sounding_count + 1, i => line.at(F64(i) / F64(sounding_count)))
  levels = pit.levels_at(places, site.ground)
  before = places.map(place => @project(place, site.ground.level_at(place)))
  after = List.filled_by(places.size, i => @project(places[i], levels[i]))
  road_cuts = road_crossings(pit.road, line, places).map(run => run.map(i => after[i]))
  layers: List<DugLayer> = if site.is_layered { volumes.by_layer(site.steps()) } else { [] }

  // The levels are ruled from the floor's, so that stays in view even over a deeper, older pit. So
  // does a layer that's only dug in higher ground, away from this section.
  in_view = layers.map(dug => dug.base) + [site.wall.floor_level()]
  land = Bounds.around(before + after + in_view.map(level => @project(line.from, metres(level))))
  headroom = max(land.span().x * 0.04, land.span().y * 0.08)
  view = View(land.grown(Point(0.0, headroom)), 700.0)
  bedrock = [Point(land.high.x, view.world.low.y), Point(land.low.x, view.world.low.y)]

  svg.sheet(heading, view.bottom_edge() + 45.0, [
    view.polygon("dug", before + after.reversed()),
    view.polygon("rock", after + bedrock),
    level_scale(view, site),
    view.rules_across(),
    view.polyline("old-ground", before),
    view.polyline("new-ground", after),
    layer_marks.draw(view, site.wall.layers, layers, road_cuts.map(cut => road_room(view, cut))),
    road_marks(view, road_cuts),
    @boundary_marks(view, site, line),
    view.frame("frame"),
    label("strong", Point(svg.left_edge + 8.0, svg.top_edge + 20.0), @letter),
    label("strong before", Point(svg.right_edge - 8.0, svg.top_edge + 20.0), "{@letter}′"),
  ])
}

// Returns each step's level, leaving out any that would be crowded. The layers' bases get first
// pick.
fn ruled_levels(view: View, wall: Wall) -> List<Millimetres> {
  var ruled = List<Millimetres>()
  steps = wall.steps_to(millimetres(view.world.high.y))
  for step in steps.sorted_by(each => each.base != wall.layers.all[each.layer].base) {
    if ruled.all(level => metres(step.base - level).abs() * view.scale >= pixels_between_rules) {
      ruled.push(step.base)
    }
  }

  ruled.sorted()
}

fn level_scale(view: View, site: Site) -> Html {
  var marks: Html = ""
  for level in ruled_levels(view, site.wall) {
    rule = view.level_line(metres(level))
    marks.add(view.lines("grid", [rule]))
    marks.add(label("before", view.place(rule.from) + Point(-6.0, 4.0), "{metres_text(level)} m"))
  }

  marks
}

// Returns each run of places that lies on the road, as a list of their indexes.
fn road_crossings(road: Road, line: Segment, places: [Point]) -> List<List<Int>> {
  var stretches = List<List<Segment>>()
  for i in 1..road.stations.size {
    corners = road.outline(i - 1, i)
    on_left = corners.count(corner => line.side_of(corner) > 0.0)
    on_right = corners.count(corner => line.side_of(corner) < 0.0)
    if max(on_left, on_right) < corners.size { stretches.push(geometry.edges(corners)) }
  }

  var runs = List<List<Int>>(), was_on_road = false
  for i, place in places {
    is_on_road = stretches.any(stretch => geometry.encloses(stretch, place))
    if is_on_road and not was_on_road { runs.push([]) }
    if is_on_road { runs[runs.size - 1].push(i) }
    was_on_road = is_on_road
  }

  runs
}

fn road_marks(view: View, cuts: [List<Point>]) -> Html {
  var marks: Html = ""
  for cut in cuts {
    middle = cut[cut.size / 2]
    marks.add(view.polyline("road-cut", cut))
    marks.add(label("centred halo", view.place(middle) + Point(0.0, -8.0), "road"))
    marks.add(label("centred", view.place(middle) + Point(0.0, 17.0), fixed_text(middle.y, 1)))
  }

  marks
}

// Returns the room that's taken by the words above and below a cut through the road.
fn road_room(view: View, cut: [Point]) -> Bounds {
  Bounds.centred(view.place(cut[cut.size / 2]), Point(46.0, 40.0))
}

fn Section.boundary_marks(self, view: View, site: Site, line: Segment) -> Html {
  var marks: Html = ""
  for place in site.boundary.places_on(line) {
    post = Segment(@project(place, view.world.low.y), @project(place, view.world.high.y))
    marks.add(view.lines("boundary", [post]))
    marks.add(label("centred halo", view.place(post.from) + Point(0.0, -8.0), "boundary"))
  }

  marks
}

// The two cross sections, which pass through the centre of the floor.
import markup
import ./geometry { Point, Segment }
import ./layer_marks
import ./pit { Pit }
import ./plane { Plane }
import ./road_marks
import ./site { Site }
import ./svg { Bounds, Heading, View, label }
import ./units { Millimetres, metres, metres_text, millimetres }
import ./volumes { DugLayer, Volumes }
import ./wall { Wall }

pub table Section | letter: Str | course: Str      | direction: Point {
  a               | "A"         | "west to east"   | Point(1.0, 0.0)
  b               | "B"         | "south to north" | Point(0.0, 1.0)
}

// That's about two for each pixel.
const sounding_count = 2000

const pixels_between_rules = 18.0

// Returns the section's line on the map, which runs a little past the rim at each end.
pub fn Section.line(self, site: Site, pit: Pit) -> Segment {
  centre = site.floor.centre()
  rim = Bounds.around(pit.rim())
  wider = rim.grown(rim.span() * 0.12)
  Segment(
    centre + @direction * (wider.low - centre).dot(@direction),
    centre + @direction * (wider.high - centre).dot(@direction),
  )
}

fn Section.plane(self, site: Site, pit: Pit) -> Plane {
  Plane { line: @line(site, pit), direction: @direction }
}

pub fn Section.draw(self, site: Site, pit: Pit, volumes: Volumes, heading: Heading) -> Text {
  plane = @plane(site, pit)
  places = List.filled_by(sounding_count + 1, i => plane.line.at(F64(i) / F64(sounding_count)))
  levels = pit.levels_at(places, site.ground)
  before = places.map(place => plane.project(place, site.ground.level_at(place)))
  after = List.filled_by(places.size, i => plane.project(places[i], levels[i]))
  road_cuts = plane.road_cuts(pit.road)
  layers: List<DugLayer> = if site.is_layered { volumes.by_layer(site.steps()) } else { [] }

  // The levels are ruled from the floor's, so that stays in view even over a deeper, older pit. So
  // does a layer that's only dug in higher ground, away from this section, and a road that's in the
  // air.
  in_view = layers.map(dug => dug.base) + [site.wall.floor_level()]
  level_ends = in_view.map(level => plane.project(plane.line.from, metres(level)))
  land = Bounds.around(before + after + level_ends + road_cuts.flat_map(cut => cut.points))
  headroom = max(land.span().x * 0.04, land.span().y * 0.08)
  view = View(land.grown(Point(0.0, headroom)), 700.0)
  road_rooms = road_cuts.map(cut => road_marks.room(view, cut))
  bottom_corners = [Point(land.high.x, view.world.low.y), Point(land.low.x, view.world.low.y)]

  svg.sheet(heading, view.bottom_edge() + 45.0, [
    view.polygon("dug", before + after.reversed()),
    view.polygon("rock", after + bottom_corners),
    level_scale(view, site),
    view.rules_across(),
    view.polyline("old-ground", before),
    view.polyline("new-ground", after),
    layer_marks.draw(view, site.wall.layers, layers, road_rooms),
    Html.join(road_cuts.map(cut => road_marks.draw(view, cut))),
    boundary_marks(view, site, plane),
    view.frame("frame"),
    label("strong", Point(svg.left_edge + 8.0, svg.top_edge + 20.0), @letter),
    label("strong before", Point(svg.right_edge - 8.0, svg.top_edge + 20.0), "{@letter}′"),
  ])
}

// Returns each step's level, leaving out any that would be crowded. The layers' bases get first
// pick.
fn ruled_levels(view: View, wall: Wall) -> List<Millimetres> {
  var ruled = List<Millimetres>()
  steps = wall.steps_to(millimetres(view.world.high.y))
  for step in steps.sorted_by(each => each.base != wall.layers.all[each.layer].base) {
    if ruled.all(level => metres(step.base - level).abs() * view.scale >= pixels_between_rules) {
      ruled.push(step.base)
    }
  }

  ruled.sorted()
}

fn level_scale(view: View, site: Site) -> Html {
  var marks: Html = ""
  for level in ruled_levels(view, site.wall) {
    rule = view.level_line(metres(level))
    marks.add(view.lines("grid", [rule]))
    marks.add(label("before", view.place(rule.from) + Point(-6.0, 4.0), "{metres_text(level)} m"))
  }

  marks
}

fn boundary_marks(view: View, site: Site, plane: Plane) -> Html {
  var marks: Html = ""
  for place in site.boundary.places_on(plane.line) {
    post = Segment(plane.project(place, view.world.low.y), plane.project(place, view.world.high.y))
    marks.add(view.lines("boundary", [post]))
    marks.add(label("centred halo", view.place(post.from) + Point(0.0, -8.0), "boundary"))
  }

  marks
}

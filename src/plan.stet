// The plan: the pit from above, with its road, the property line, and any breach of the margin or
// dead end.
import markup
import ./base_map
import ./benches
import ./boundary { Boundary, Fit }
import ./comparison { Comparison }
import ./contours { Contour }
import ./geometry { Point, Segment }
import ./level_labels { LevelLabel }
import ./pit { Pit }
import ./road { Road }
import ./section { Section }
import ./site { Site }
import ./start_marks { StartMark }
import ./svg { Bounds, Heading, View, circle, label }
import ./units { fixed_text, metres }

const pixels_between_arrows = 70.0

pub fn draw(site: Site, found: Comparison, heading: Heading) -> Text {
  pit = found.pit
  view = View(area_to_show(site, pit), 1000.0)
  traced = contours.within(site.ground, view.world)
  starts = start_marks.all(view, site.floor, found)
  svg.sheet(heading, view.bottom_edge() + 80.0, [
    view.frame("land"),
    view.clipped("frame", view.corners(), base_map.contour_lines(view, traced)),
    base_map.grid(view),
    benches.draw(view, pit, site.wall),
    benches.undug_land(view, pit, site.ground),
    view.polygon("rim", pit.rim()),
    haul_road(view, pit.road),
    view.clipped("map", view.corners(), [property(view, site.boundary)]),
    Html.join(Section.all.map(cut => section_line(view, cut.letter, cut.line(site, pit)))),
    levels(view, site, pit, traced, starts),
    Html.join(starts.map(start => start.draw())),
    tightest_place(view, found.chosen().fit, site.floor.centre()),
    dead_end_mark(view, found.chosen().dead_end, site.floor.centre()),
    view.frame("frame"),
    base_map.legend(view),
  ])
}

// Takes in the property too, as far as that can be done without dwarfing the pit.
fn area_to_show(site: Site, pit: Pit) -> Bounds {
  rim = Bounds.around(pit.rim())
  (least, most) = (rim.grown(rim.span() * 0.14), rim.grown(rim.span() * 0.5))
  corners = site.boundary.corners().map(corner => most.nearest_to(corner))
  wanted = Bounds.around(corners + [least.low, least.high])
  wanted.grown(wanted.span() * 0.03)
}

// The margin is the inner half of a thick line that follows the boundary.
fn property(view: View, boundary: Boundary) -> Html {
  corners = boundary.corners()
  thickness = fixed_text(2.0 * metres(boundary.margin) * view.scale, 1)
  band: Html = "<g stroke-width='{thickness}'>{view.polygon("margin", corners)}</g>"
  Html.join([view.clipped("property", corners, [band]), view.polygon("boundary", corners)])
}

fn haul_road(view: View, road: Road) -> Html {
  Html.join([
    view.polygon("road", road.outline(0, road.stations.size - 1)),
    view.lines("arrows", uphill_arrows(road, pixels_between_arrows / view.scale)),
  ])
}

fn uphill_arrows(road: Road, gap: F64) -> List<Segment> {
  var strokes = List<Segment>(), since_last = gap / 2.0
  for i in 1..road.stations.size {
    station = road.stations[i]
    forward = station.centre() - road.stations[i - 1].centre()
    since_last += forward.length()
    if since_last < gap { continue }
    since_last = 0.0
    barb = forward / forward.length() * 0.7 * station.centre().distance_to(station.inner.point())
    for angle in [-2.4, 2.4] {
      strokes.push(Segment(station.centre(), station.centre() + barb.turned(angle)))
    }
  }

  strokes
}

fn section_line(view: View, letter: Str, line: Segment) -> Html {
  beyond = line.direction() / line.length() * 12.0 / view.scale
  Html.join([
    view.lines("section", [line]),
    label("strong centred halo", view.place(line.from - beyond) + Point(0.0, 5.0), letter),
    label("strong centred halo", view.place(line.to + beyond) + Point(0.0, 5.0), "{letter}′"),
  ])
}

fn levels(view: View, site: Site, pit: Pit, traced: [Contour], starts: [StartMark]) -> Html {
  centre = view.place(site.floor.centre()) + Point(0.0, -10.0)
  level_labels.draw(
    LevelLabel { feature: :floor, level: site.wall.floor_level(), centre },
    benches.ledge_labels(view, pit, site) + base_map.contour_labels(view, traced, pit.rim()),
    starts.map(start => start.room()),
  )
}

// The words go on the side that's away from the pit's centre, so that they don't hide the rim.
fn tightest_place(view: View, fit: Fit, centre: Point) -> Html {
  at = view.place(fit.tightest.point)
  away = fit.tightest.point - centre
  if fit.is_clear() {
    words = "{fit.tightest.clearance_text()} m clear"
    return Html.join([circle("closest", at, 9.0), ring_label("accepted", at, away, words)])
  }

  Html.join([
    view.lines("breach", fit.breaches),
    circle("breach", at, 16.0),
    ring_label("rejected", at, away, "worst breach"),
  ])
}

// The rim is often tightest by the road's end, so these words go on the side toward the centre.
fn dead_end_mark(view: View, dead_end: Point?, centre: Point) -> Html {
  end = dead_end else return ""
  at = view.place(end)
  Html.join([
    circle("breach dead-end", at, 16.0),
    ring_label("rejected", at, centre - end, "dead end"),
  ])
}

// Writes beside a ring. `toward` is a direction on the map, and says on which side.
fn ring_label(class: Str, at: Point, toward: Point, words: Str) -> Html {
  (is_west, is_south) = (toward.x < 0.0, toward.y < 0.0)
  beside = at + Point(if is_west { -18.0 } else { 18.0 }, if is_south { 26.0 } else { -16.0 })
  side = if is_west { "halo before" } else { "halo" }
  label("{class} {side}", beside, words)
}

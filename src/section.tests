import ./boundary { Boundary }
import ./floor { Floor, Place }
import ./model
import ./shapes { polygon, square }
import ./sheets { Sheet }
import ./sites { OlderPit, Sketch, square_over, square_site }

const heading = Heading { title: "Clay & <Co>", subtitle: "", verdict: "", is_accepted: true }

fn from_first_corner(site: Site) -> Pit {
  Pit(site, Place { edge: 0, fraction: 0.0 }, :anticlockwise)
}

test "each section passes through the floor's centre, and clears the rim" (section: Section) {
  site = square_site([])
  pit = from_first_corner(site)
  line = section.line(site, pit)
  expect line.distance_to(Point(0.0, 0.0)) < 1e-9
  expect pit.levels_at([line.from, line.to], site.ground) == [100.0, 100.0]
}

test "the road is marked once for each lap that a section cuts, at its width" {
  site = square_site([(`"one_in": 10`, `"one_in": 25`)])
  line = Segment(Point(0.0, 0.05), Point(0.0, -199.95))
  places = List.filled_by(2000, i => line.at(F64(i) / 2000.0))
  expect road_crossings(from_first_corner(site).road, line, places).map(run => run.size)
    == [120, 120]
}

test "a section shows the levels, the road and a boundary that it crosses" {
  site = square_site([("[-200, -200], [200, -200]", "[-200, -99], [200, -99]")])
  drawing = Section.b.draw(site, from_first_corner(site), heading)

  // After its level entry, the road climbs 31 stations of 88 mm to reach the section.
  expect drawing.contains(
    each(">70 m<", ">100 m<", ">72.7<", ">boundary<", "Clay &amp; &lt;Co&gt;")
  )
}

test "a boundary that a section crosses is marked at its northing" {
  site = square_site([("[-200, -200], [200, -200]", "[-200, -99], [200, -99]")])
  sheet = Sheet(Section.b.draw(site, from_first_corner(site), heading))
  [post] = sheet.shapes("path", "boundary") else panic("there isn't one post")
  expect post.all(end => (end.x + 99.0).abs() <= sheet.precision())
}

// This floor's centre comes out as exactly the origin.
fn site_within(outline: [Point]) -> Site {
  Site { ..square_site([]), floor: Floor(square(30)), boundary: Boundary(outline, 0) }
}

test "a boundary is marked where a section passes right through one of its corners" {
  site = site_within(polygon([(-200, -90), (0, -90), (200, -90), (200, 200), (-200, 200)]))
  sheet = Sheet(Section.b.draw(site, from_first_corner(site), heading))
  expect sheet.shapes("path", "boundary").size == 1
}

type Reach = Int where 20 <= it <= 70
type Offset = Int where -1 <= it <= 1

test "a section marks both sides of any property that it runs across" (
  corners: [(Reach, Offset); 4],
  section: Section,
) {
  [east, north, west, south] = corners
  site = site_within(polygon([
    (east.0, east.1),
    (north.1, north.0),
    (-west.0, west.1),
    (south.1, -south.0),
  ]))

  sheet = Sheet(section.draw(site, from_first_corner(site), heading))
  posts = sheet.shapes("path", "boundary").map(post => section.direction * post[0].x)
  expect posts is [one, other] and one.dot(other) < 0.0
  for post in posts {
    expect site.boundary.edges.any(edge => edge.distance_to(post) <= sheet.precision())
  }
}

test "a section that's all below the floor, in an older pit, still has a level to read by" {
  site = square_over(OlderPit { east: 0, north: 0, radius: 150, bottom: 50, slope: 45 })
  expect Section.a.draw(site, from_first_corner(site), heading).contains(">70 m<")
}

test "on any site, a section shows the land as it is and as it's dug" (
  sketch: Sketch,
  section: Section,
) {
  site = sketch.site()
  pit = Pit(site, sketch.place(), sketch.winding)
  sheet = Sheet(section.draw(site, pit, heading))
  (before, after) =
    (sheet.shapes("polyline", "old-ground")[0], sheet.shapes("polyline", "new-ground")[0])
  expect sheet.shows("polygon", "dug", before + after.reversed())

  line = section.line(site, pit)
  for i in 3..after.size by 19 {
    place = line.at(F64(i) / F64(after.size - 1))
    along = if section is :a { place.x } else { place.y }
    undug = Point(along, site.ground.level_at(place))
    dug = Point(along, model.land_level(sketch, pit, place, site.ground))
    expect sheet.agrees([before[i], after[i]], [undug, dug])
  }
}

// Reads a drawing back as a planner would, by the numbers on its own grid lines.
import ./geometry { Point }

// An element of the SVG, and the words that follow it.
pub data Mark { tag: Text, words: Text }

fn Mark.attribute(self, name: Str) -> Text? { (try @tag.cut_text(" {name}='").1).cut('\'').0 }

pub fn Mark.number(self, name: Str) -> F64 { to_number(@attribute(name) else "") }

fn Mark.pixels(self) -> List<Point> {
  listed = @attribute("points") else @attribute("d") else panic("the mark isn't a line")
  listed.replace("M", " ").words().map(pair => {
    (x, y) = pair.cut(',')
    Point(to_number(x), to_number(y else ""))
  })
}

fn to_number(text: Str) -> F64 { text.to_float() else panic("a number is missing") }

// `origin` is the pixel for (0, 0), and `scale` is in pixels to the metre.
pub data Sheet { marks: List<Mark>, origin: Point, scale: F64 }

data Rule { pixel: F64, metres: F64 }

pub fn Sheet.new(svg: Str) -> Sheet {
  // The plan's key comes last, and isn't part of the map.
  marks = svg.cut_text("<g transform").0.split('<').map(element => {
    (tag, words) = element.cut('>')
    Mark { tag, words: (words else "").replace("&#39;", "'") }
  })

  var upright = List<Rule>(), level = List<Rule>()
  for i, mark in marks {
    if mark.attribute("class") != "grid" { continue }
    (ends, metres) = (mark.pixels(), to_number(marks[i + 1].words.trim_suffix(" m")))
    if ends[0].x == ends[1].x {
      upright.push(Rule { pixel: ends[0].x, metres })
    } else {
      level.push(Rule { pixel: ends[0].y, metres })
    }
  }

  (west, east) = (upright[0], upright[upright.size - 1])
  scale = (east.pixel - west.pixel) / (east.metres - west.metres)
  origin = Point(west.pixel - west.metres * scale, level[0].pixel + level[0].metres * scale)
  for rule in level {
    if (origin.y - rule.metres * scale - rule.pixel).abs() > rounding {
      panic("the two directions have different scales")
    }
  }

  Sheet { marks, origin, scale }
}

// The grid lines and the marks are each written to a tenth of a pixel.
const rounding = 0.3

// How far out a place that's read from the sheet may be, in metres.
pub fn Sheet.precision(self) -> F64 { rounding / @scale }

pub fn Sheet.in_metres(self, pixel: Point) -> Point {
  Point(pixel.x - @origin.x, @origin.y - pixel.y) / @scale
}

pub fn Sheet.find(self, element: Str, class: Str) -> List<Mark> {
  @marks.filter(mark => mark.tag.starts_with("{element} ") and mark.attribute("class") == class)
}

pub fn Sheet.ledge_labels(self) -> List<Mark> { @find("text", "small centred halo") }

// Returns the corners of each polygon, polyline or path of a class, in the order they're painted.
pub fn Sheet.shapes(self, element: Str, class: Str) -> List<List<Point>> {
  @find(element, class).map(mark => mark.pixels().map(pixel => @in_metres(pixel)))
}

// Returns the class of the last solid shape that's painted at a place.
pub fn Sheet.paint_at(self, place: Point) -> Text {
  pixel = @origin + Point(place.x, -place.y) * @scale
  top = @marks.last_where(mark => {
    class = mark.attribute("class")
    if class is not some("land" | "dug" | "bench" | "undug" | "road") { return false }
    outline = geometry.edges(mark.pixels())

    // Undug patches have a stroke a pixel wide, which closes the cracks between them.
    geometry.encloses(outline, pixel)
      or (class == "undug" and outline.any(edge => edge.distance_to(pixel) <= 0.5))
  })

  top?.attribute("class") else panic("the place is off the map")
}

pub fn Sheet.circles(self, class: Str) -> List<Point> {
  @find("circle", class).map(mark => @in_metres(Point(mark.number("cx"), mark.number("cy"))))
}

pub fn Sheet.agrees(self, drawn: [Point], wanted: [Point]) -> Bool {
  if drawn.size != wanted.size { return false }
  for i, point in drawn {
    // An error in the scale grows for a corner that's far off the sheet.
    off_sheet = max((point - @in_metres(Point(600.0, 600.0))).length() * @scale / 800.0, 1.0)
    if point.distance_to(wanted[i]) > @precision() * off_sheet { return false }
  }

  true
}

// Says that there's just one shape of a class, and that it has the wanted corners.
pub fn Sheet.shows(self, element: Str, class: Str, wanted: [Point]) -> Bool {
  @shapes(element, class) is [drawn] and @agrees(drawn, wanted)
}

// What the drawings share. Points here are pixels on the sheet, with y running down.
import markup
import ./geometry { Point, Segment }
import ./units { fixed_text }

const style: Html = embed "style.html"

pub const sheet_width = 1200.0
pub const left_edge = 80.0
pub const right_edge = 1160.0
pub const top_edge = 110.0

pub data Bounds { low: Point, high: Point }

pub fn Bounds.around(points: [Point]) -> Bounds {
  var low = points[0], high = points[0]
  for point in points {
    low = Point(min(low.x, point.x), min(low.y, point.y))
    high = Point(max(high.x, point.x), max(high.y, point.y))
  }

  Bounds { low, high }
}

pub fn Bounds.span(self) -> Point { @high - @low }

pub fn Bounds.grown(self, by: Point) -> Bounds { Bounds { low: @low - by, high: @high + by } }

pub fn Bounds.nearest_to(self, point: Point) -> Point {
  Point(point.x.clamp(@low.x, @high.x), point.y.clamp(@low.y, @high.y))
}

pub fn Bounds.holds(self, point: Point) -> Bool { @nearest_to(point) == point }

pub fn Bounds.overlaps(self, other: Bounds) -> Bool {
  @low.x < other.high.x
    and other.low.x < @high.x
    and @low.y < other.high.y
    and other.low.y < @high.y
}

pub fn Bounds.centred(centre: Point, span: Point) -> Bounds {
  Bounds.around([centre]).grown(span / 2.0)
}

// Returns the least bounds that take in both.
pub fn Bounds.joined(self, other: Bounds) -> Bounds {
  Bounds.around([@low, @high, other.low, other.high])
}

// A part of the world, drawn across the sheet at the same scale in both directions.
pub data View { world: Bounds, scale: F64 }

// Shows all of `wanted`, and more to each side if it would otherwise be too tall.
pub fn View.new(wanted: Bounds, tallest: F64) -> View {
  width = right_edge - left_edge
  scale = min(width / wanted.span().x, tallest / wanted.span().y)
  View { world: wanted.grown(Point((width / scale - wanted.span().x) / 2.0, 0.0)), scale }
}

pub fn View.place(self, point: Point) -> Point {
  Point(
    left_edge + (point.x - @world.low.x) * @scale,
    top_edge + (@world.high.y - point.y) * @scale,
  )
}

pub fn View.bottom_edge(self) -> F64 { @place(@world.low).y }

fn View.points(self, points: [Point]) -> Text { points.map(point => pair(@place(point))).join(" ") }

pub fn View.polygon(self, class: Str, corners: [Point]) -> Html {
  "<polygon class='{class}' points='{@points(corners)}'/>\n"
}

pub fn View.polyline(self, class: Str, points: [Point]) -> Html {
  "<polyline class='{class}' points='{@points(points)}'/>\n"
}

pub fn View.lines(self, class: Str, lines: [Segment]) -> Html {
  path = lines.map(line => "M{@points([line.from, line.to])}").join("")
  "<path class='{class}' d='{path}'/>\n"
}

pub fn View.corners(self) -> List<Point> {
  Bounds { low, high } = @world
  [low, Point(high.x, low.y), high, Point(low.x, high.y)]
}

pub fn View.level_line(self, y: F64) -> Segment {
  Segment(Point(@world.low.x, y), Point(@world.high.x, y))
}

pub fn View.frame(self, class: Str) -> Html { @polygon(class, @corners()) }

// Shows only the parts of the marks that are inside an outline.
pub fn View.clipped(self, id: Literal, outline: [Point], marks: [Html]) -> Html {
  """
    <clipPath id='{id}'><polygon points='{@points(outline)}'/></clipPath>
    <g clip-path='url(#{id})'>{Html.join(marks)}</g>
    """
}

pub fn View.rule_interval(self) -> F64 { round_interval(@world.span().x, 16) }

// Rules upright lines at a round interval, and numbers them along the bottom.
pub fn View.rules_across(self) -> Html {
  Bounds { low, high } = @world
  var marks: Html = ""
  for x in multiples_between(low.x, high.x, @rule_interval()) {
    marks.add(@lines("grid", [Segment(Point(x, low.y), Point(x, high.y))]))
    marks.add(label("centred", @place(Point(x, low.y)) + Point(0.0, 18.0), fixed_text(x, 0)))
  }

  marks
}

fn number(pixels: F64) -> Text { fixed_text(pixels, 1).without_trailing_zeros() }

fn pair(at: Point) -> Text { "{number(at.x)},{number(at.y)}" }

pub fn label(class: Str, at: Point, words: Str) -> Html {
  "<text class='{class}' x='{number(at.x)}' y='{number(at.y)}'>{words}</text>\n"
}

pub fn circle(class: Str, at: Point, radius: F64) -> Html {
  "<circle class='{class}' cx='{number(at.x)}' cy='{number(at.y)}' r='{number(radius)}'/>\n"
}

// Returns the first of 1, 2, 5, 10, 20 and so on that cuts a span into no more than `parts`.
pub fn round_interval(span: F64, parts: Int) -> F64 {
  var power = 1.0
  loop {
    for factor in [1.0, 2.0, 5.0] {
      if power * factor * F64(parts) >= span { return power * factor }
    }

    power *= 10.0
  }
}

pub fn multiples_between(low: F64, high: F64, interval: F64) -> List<F64> {
  var multiples = List<F64>(), next = (low / interval).floor() * interval
  while next <= high {
    if next >= low { multiples.push(next) }
    next += interval
  }

  multiples
}

pub data Heading { title: Text, subtitle: Text, verdict: Text, is_accepted: Bool }

pub fn sheet(heading: Heading, height: F64, body: [Html]) -> Text {
  (wide, high) = (number(sheet_width), number(height.ceil()))
  verdict_class = if heading.is_accepted { "accepted" } else { "rejected" }
  lines = [
    label("title", Point(left_edge, 42.0), heading.title),
    label("subtitle", Point(left_edge, 68.0), heading.subtitle),
    label(verdict_class, Point(left_edge, 90.0), heading.verdict),
  ]

  page: Html = """
    <svg xmlns='http://www.w3.org/2000/svg' width='{wide}' height='{high}' viewBox='0 0 {wide} {high}'>
    {style}<rect class='paper' width='100%' height='100%'/>
    {Html.join(lines)}{Html.join(body)}</svg>

    """
  page.xml()
}

expect round_interval(830.0, 8) == 200.0 and round_interval(0.0, 8) == 1.0
expect multiples_between(-15.0, 20.0, 10.0) == [-10.0, 0.0, 10.0, 20.0]

test "a tall view is widened to fill the sheet, with north at the top" {
  view = View(Bounds.around([Point(0.0, 100.0), Point(10.0, 0.0)]), 500.0)
  expect view.place(Point(5.0, 100.0)) == Point(620.0, top_edge)
  expect view.bottom_edge() == top_edge + 500.0
}

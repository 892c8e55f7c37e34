// What makes the plan a map: contours, a grid, a north arrow, a scale bar and a key.
import markup
import ./contours { Contour }
import ./geometry { Point, Segment }
import ./level_labels { LevelLabel }
import ./svg { View, label }
import ./units { fixed_text, millimetres }

pub fn contour_lines(view: View, traced: [Contour]) -> List<Html> {
  traced
    .filter(contour => not contour.pieces.is_empty())
    .map(contour => view.lines("contour", contour.pieces))
}

// On a fine survey, a contour that's all under the pit has too many pieces to try each one.
const most_places_tried = 200

// Each contour is labelled at its western end, or further east if the pit is in the way.
pub fn contour_labels(view: View, traced: [Contour], rim: [Point]) -> List<LevelLabel> {
  legible = view.world.grown(Point(-18.0, -12.0) / view.scale)
  pit = geometry.edges(rim.map(corner => view.place(corner)))
  traced.filter_map(contour => {
    level = millimetres(contour.level)
    places = contour.pieces.map(piece => piece.at(0.5)).filter(place => legible.holds(place))
    if places.is_empty() { return none }
    labels = places
      .sorted_by(place => place.x)
      .chunks(places.size.ceil_div(most_places_tried))
      .map(run => LevelLabel { feature: :contour, level, centre: view.place(run[0]) })
    copy labels.first_where(each => is_outside(each, pit))
  })
}

fn is_outside(level: LevelLabel, outline: [Segment]) -> Bool {
  reach = level.room().span().length() / 2.0
  not geometry.encloses(outline, level.centre)
    and outline.all(edge => edge.distance_to(level.centre) > reach)
}

pub fn grid(view: View) -> Html {
  (low, high) = (view.world.low, view.world.high)
  var marks = view.rules_across()
  for y in svg.multiples_between(low.y, high.y, view.rule_interval()) {
    marks.add(view.lines("grid", [Segment(Point(low.x, y), Point(high.x, y))]))
    marks.add(label("before", view.place(Point(low.x, y)) + Point(-6.0, 4.0), fixed_text(y, 0)))
  }

  marks
}

const symbols: [(Str, Str)] = [
  ("rim", "rim"),
  ("road-cut", "road (arrows uphill)"),
  ("boundary", "boundary"),
  ("margin thick", "margin"),
  ("contour", "ground contour"),
  ("section", "section line"),
]

// Draws the key, the scale bar and the north arrow in a row under the map.
pub fn legend(view: View) -> Html {
  var marks: Html = ""
  for i, (class, meaning) in symbols {
    marks.add("<path class='{class}' d='M{i * 148},0h26'/>")
    marks.add(label("key", Point(F64(i * 148 + 32), 4.0), meaning))
  }

  length = view.rule_interval()
  marks.add("<path class='rim' d='M870,-4v6h{fixed_text(length * view.scale, 1)}v-6'/>")
  marks.add(label("key", Point(875.0, -3.0), "{fixed_text(length, 0)} m"))
  marks.add("<path class='rim' d='M1060,10v-22m-5,8l5,-8l5,8'/>")
  marks.add(label("strong", Point(1068.0, 6.0), "N"))
  top = fixed_text(view.bottom_edge() + 50.0, 0)
  "<g transform='translate({fixed_text(svg.left_edge, 0)},{top})'>{marks}</g>\n"
}

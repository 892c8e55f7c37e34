// Draws the pit's faces and ledges on the plan.
import markup
import ./geometry { Point, Segment }
import ./pit { Pit }
import ./rib { Rib }
import ./svg { View, label }
import ./units { metres, metres_text, millimetres }
import ./wall { Wall }

const pixels_between_ticks = 5.0
const pixels_between_labels = 22.0

// The steps are painted from the top down, each over the middle of the one above.
pub fn draw(view: View, pit: Pit, wall: Wall) -> Html {
  steps = wall.steps_to(millimetres(tallest_rib(pit).rim_level()))
  var marks = view.polygon("dug", pit.rim())
  for step in reverse 0..steps {
    top = metres(wall.base_of(step + 1))
    height = F64(step + 1) / F64(steps)
    toes = pit.ribs.map(rib => rib.spoke.at(rib.toe_at(top)))
    crests = pit.ribs.map(rib => rib.spoke.at(rib.crest_at(top)))
    marks.add(in_clay(view, toes, 82.0 + 16.0 * height))
    marks.add(in_clay(view, crests, 68.0 + 18.0 * height))
    marks.add(view.lines("ticks", slope_ticks(pit, wall, step, pixels_between_ticks / view.scale)))
  }

  marks.add(in_clay(view, pit.foot(), 82.0))
  marks
}

fn tallest_rib(pit: Pit) -> read Rib {
  pit.ribs.max_by(rib => rib.rim_level()) else panic("a pit has ribs")
}

// Fills an outline with a blue-grey, whose lightness is a percentage.
fn in_clay(view: View, outline: [Point], lightness: F64) -> Html {
  "<g fill='hsl(200,16%,{lightness.to_fixed(0)}%)'>{view.polygon("bench", outline)}</g>"
}

// A surveyor shows a slope by ticks that hang from its crest, long and short in turn.
fn slope_ticks(pit: Pit, wall: Wall, step: Int, gap: F64) -> List<Segment> {
  half_face = metres(wall.step_height) * wall.lean / 2.0
  var ticks = List<Segment>()
  for rib in pit.ribs {
    toe = rib.toe_at(metres(wall.base_of(step)))
    crest = rib.crest_at(metres(wall.base_of(step + 1)))
    if crest <= toe { continue }
    if ticks.last() is some(last) and last.from.distance_to(rib.spoke.at(crest)) < gap { continue }
    end = if ticks.size % 2 == 0 { toe } else { max(crest - half_face, (toe + crest) / 2.0) }
    ticks.push(Segment(rib.spoke.at(crest), rib.spoke.at(end)))
  }

  ticks
}

// Writes the ledges' levels up the tallest wall, leaving out any that would overlap.
pub fn level_labels(view: View, pit: Pit, wall: Wall) -> Html {
  rib = tallest_rib(pit)
  var marks: Html = "", last: Point? = none
  for step in 1..wall.steps_to(millimetres(rib.rim_level())) {
    level = wall.base_of(step)
    at = view.place(rib.spoke.at(rib.toe_at(metres(level)) - wall.ledge_width / 2.0))
    if last is some(other) and other.distance_to(at) < pixels_between_labels { continue }
    marks.add(label("small centred halo", at + Point(0.0, 3.5), metres_text(level)))
    last = at
  }

  marks
}

// Draws the pit's faces and ledges on the plan.
import markup
import ./geometry { Point, Segment, piece_count }
import ./ground { Ground }
import ./level_labels { LevelLabel }
import ./pit { Pit }
import ./rib { Rib }
import ./site { Site }
import ./svg { View }
import ./units { Millimetres, fixed_text, metres, millimetres }
import ./wall { Step, Wall }

const pixels_between_ticks = 5.0
const pixels_between_soundings = 2.0

// The steps are painted from the top down, each over the middle of the one above.
pub fn draw(view: View, pit: Pit, wall: Wall) -> Html {
  steps = wall.steps_to(millimetres(tallest_rib(pit).rim_level()))
  var marks = view.polygon("dug", pit.rim())
  for i, step in reverse steps {
    top = metres(step.top)
    height = F64(i + 1) / F64(steps.size)
    toes = pit.ribs.map(rib => rib.spoke.at(rib.toe_at(top)))
    crests = pit.ribs.map(rib => rib.spoke.at(rib.crest_at(top)))
    marks.add(in_clay(view, toes, 82.0 + 16.0 * height))
    marks.add(in_clay(view, crests, 68.0 + 18.0 * height))
    marks.add(view.lines("ticks", slope_ticks(pit, step, pixels_between_ticks / view.scale)))
  }

  marks.add(in_clay(view, pit.foot(), 82.0))
  marks
}

fn tallest_rib(pit: Pit) -> read Rib {
  pit.ribs.max_by(rib => rib.rim_level()) else panic("a pit has ribs")
}

// Fills an outline with a blue-grey, whose lightness is a percentage.
fn in_clay(view: View, outline: [Point], lightness: F64) -> Html {
  "<g fill='hsl(200,16%,{fixed_text(lightness, 0)}%)'>{view.polygon("bench", outline)}</g>"
}

// A surveyor shows a slope by ticks that hang from its crest, long and short in turn.
fn slope_ticks(pit: Pit, step: Step, gap: F64) -> List<Segment> {
  half_face = metres(step.top - step.base) * step.lean / 2.0
  var ticks = List<Segment>()
  for rib in pit.ribs {
    toe = rib.toe_at(metres(step.base))
    crest = rib.crest_at(metres(step.top))
    if crest <= toe { continue }
    if ticks.last() is some(last) and last.from.distance_to(rib.spoke.at(crest)) < gap { continue }
    end = if ticks.size % 2 == 0 { toe } else { max(crest - half_face, (toe + crest) / 2.0) }
    ticks.push(Segment(rib.spoke.at(crest), rib.spoke.at(end)))
  }

  ticks
}

// Inside the rim, an older pit may already be below the floor or the wall. Nothing is dug or filled
// there, so the land is painted back over the benches.
pub fn undug_land(view: View, pit: Pit, ground: Ground) -> Html {
  start = pit.ribs[0].spoke.foot
  var marks: Html = ""
  for i in 1..pit.ribs.size {
    (one, other) = (pit.ribs[i - 1], pit.ribs[i])
    floor = Strip(Segment(start, one.spoke.foot), Segment(start, other.spoke.foot))
    if one.spoke.foot != other.spoke.foot {
      marks.add(floor.undug_patches(view, ground, _ => one.level_at(0.0)))
    }

    reach = max(one.rim, other.rim)
    wall = Strip(
      Segment(one.spoke.foot, one.spoke.at(reach)),
      Segment(other.spoke.foot, other.spoke.at(reach)),
    )
    marks.add(wall.undug_patches(view, ground, fraction => one.level_at(reach * fraction)))
  }

  marks
}

// The land between two lines that run side by side.
data Strip { one: Segment, other: Segment }

fn Strip.new(one: Segment, other: Segment) -> Strip { Strip { one, other } }

// `level_at` gives the pit's level at a fraction of the way along the strip.
fn Strip.undug_patches(self, view: View, ground: Ground, level_at: fn(F64) -> F64) -> Html {
  count = piece_count(@one.length() * view.scale, pixels_between_soundings)
  soundings = List.filled_by(count, i => {
    fraction = (F64(i) + 0.5) / F64(count)
    ground.buries((@one.at(fraction) + @other.at(fraction)) / 2.0, level_at(fraction))
  })

  var marks: Html = "", from = 0.0
  for run in soundings.chunks_by(is_dug => is_dug) {
    to = from + F64(run.size) / F64(count)
    if not run[0] {
      marks.add(view.polygon("undug", [@one.at(from), @one.at(to), @other.at(to), @other.at(from)]))
    }

    from = to
  }

  marks
}

// Returns a label for each ledge, up the wall that has most of them.
pub fn ledge_labels(view: View, pit: Pit, site: Site) -> List<LevelLabel> {
  rib = pit.ribs.max_by(each => (dug_ledges(each, site.wall, site.ground).size, each.rim_level()))
    else panic("a pit has ribs")
  dug_ledges(rib, site.wall, site.ground).map(((middle, level)) => {
    LevelLabel { feature: :ledge, level, centre: view.place(middle) }
  })
}

// Returns the middle and the level of each ledge on a rib that's cut in the ground.
fn dug_ledges(rib: Rib, wall: Wall, ground: Ground) -> List<(Point, Millimetres)> {
  var ledges = List<(Point, Millimetres)>()
  surface = millimetres(ground.level_at(rib.end()))
  for step in wall.steps_to(surface) {
    if step.top >= surface { break }
    middle = rib.spoke.at(rib.toe_at(metres(step.top)) - step.ledge_width / 2.0)
    if ground.buries(middle, metres(step.top)) { ledges.push((middle, step.top)) }
  }

  ledges
}

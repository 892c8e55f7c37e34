// Measures what's dug at each level, by adding up thin columns between the pit and the ground.
import ./geometry { Point, Segment, piece_count }
import ./pit { Pit }
import ./rib { Rib }
import ./site { InvalidSite, Site }
import ./units { metres }
import ./volumes { Litres, Volumes }

// However coarse the grid is, a slope needs several columns to be shared out between the levels.
const least_columns_across_floor = 32
const least_columns_across_piece = 8

// Any more cubic metres than this can't be counted in litres.
const largest_volume = 9e15

pub fn measure(pit: Pit, site: Site) -> Volumes {
  spans = site.steps().map(step => Span { base: metres(step.base), top: metres(step.top) })
  var tally = Tally { spans, by_step: List.filled(spans.size, 0.0) }
  for i, rib in pit.ribs {
    // A rib stands for the wall halfway to each of its neighbours.
    before = pit.ribs[max(i - 1, 0)].spoke
    after = pit.ribs[min(i + 1, pit.ribs.size - 1)].spoke
    foot = rib.spoke.foot
    width = (before.foot.distance_to(foot) + foot.distance_to(after.foot)) / 2.0
    tally.add_wall(rib, width, before.outward.angle_to(after.outward).abs() / 2.0, site)
    tally.add_floor(pit.ribs[0].spoke.foot, Segment(foot, after.foot), site)
  }

  if tally.by_step.sum() > largest_volume {
    fail InvalidSite { message: "the pit is too large to measure" }
  }

  var measured = tally.by_step.map(to_litres)
  while measured.last() is some(0) { _ = measured.pop() }
  Volumes(measured)
}

fn to_litres(cubic_metres: F64) -> Litres {
  (cubic_metres * 1000.0).round().to_int() else panic("the volume isn't too large")
}

// A step's levels, in metres.
data Span { base: F64, top: F64 }

data Tally { spans: List<Span>, by_step: List<F64> }

// Adds a strip of the wall, which is `width` wide at its foot and spreads by an angle.
fn Tally.add_wall(edit self, rib: Rib, width: F64, spread: F64, site: Site) {
  for whole in rib.profile {
    if whole.from.x >= rib.rim { break }
    run = min(whole.to.x, rib.rim) - whole.from.x
    if run == 0.0 { continue }
    piece = Segment(whole.from, whole.at(run / whole.direction().x))
    count = max(piece_count(run, site.ground.sample_gap()), least_columns_across_piece)
    for i in 0..count {
      middle = piece.at((F64(i) + 0.5) / F64(count))
      area = (width + spread * middle.x) * run / F64(count)
      @add_column(rib.spoke.at(middle.x), area, middle.y, site)
    }
  }
}

// Adds a thin triangle of the floor. All of the floor and its apron is in sight of the road's
// start, so triangles that meet there don't overlap.
fn Tally.add_floor(edit self, start: Point, base: Segment, site: Site) {
  area = base.side_of(start).abs() / 2.0
  if area == 0.0 { return }
  axis = Segment(start, base.at(0.5))
  count = max(piece_count(axis.length(), site.ground.sample_gap()), least_columns_across_floor)
  for i in 0..count {
    fraction = (F64(i) + 0.5) / F64(count)
    share = 2.0 * fraction / F64(count)
    @add_column(axis.at(fraction), area * share, metres(site.wall.floor_level()), site)
  }
}

fn Tally.add_column(edit self, place: Point, area: F64, bottom: F64, site: Site) {
  top = site.ground.level_at(place)
  lowest_step = @spans.partition_point(span => span.top <= bottom)
  for step in lowest_step..@by_step.size {
    from = max(@spans[step].base, bottom)
    if from >= top { break }
    to = min(@spans[step].top, top)
    if to > from { @by_step[step] += area * (to - from) }
  }
}

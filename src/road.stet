// The haul road, as a surveyor would peg it out. Each stretch joins one station to the next, so a
// road can't have a gap, and the only way to lengthen one keeps to its gradients.
import ./geometry { Point }
import ./layers { Layers }
import ./units { Gradient, Millimetres, metres, millimetres }

pub data Peg { x: Millimetres, y: Millimetres }

pub fn Peg.new(point: Point) -> Peg { Peg { x: millimetres(point.x), y: millimetres(point.y) } }

pub fn Peg.point(self) -> Point { Point(metres(@x), metres(@y)) }

// A level line across the road. The inner edge is the one beside the drop.
pub data Station { inner: Peg, outer: Peg, level: Millimetres }

pub fn Station.centre(self) -> Point { (@inner.point() + @outer.point()) / 2.0 }

// Says that rise * N <= distance. Both sides are squared, so that nothing is rounded.
spec fn has_room_to_rise(from: Peg, to: Peg, rise: Int, one_in: Gradient) -> Bool {
  (east, north, needed) = (to.x - from.x, to.y - from.y, rise * one_in.units)
  needed * needed <= 100 * 100 * (east * east + north * north)
}

spec fn is_drivable(from: Station, to: Station, one_in: Gradient) -> Bool {
  to.level >= from.level
    and has_room_to_rise(from.inner, to.inner, to.level - from.level, one_in)
    and has_room_to_rise(from.outer, to.outer, to.level - from.level, one_in)
}

// A stretch suits each layer that any part of it climbs through.
spec fn suits_layers(from: Station, to: Station, layers: Layers) -> Bool {
  every i, layer in layers.all {
    if layers.is_crossed(i, from.level, to.level) { is_drivable(from, to, layer.one_in) }
  }
}

pub type Road {
  pub readonly one_in: Gradient,
  pub readonly layers: Layers,
  pub readonly stations: List<Station>,
}
  claim @stations.size > 0
  // The road never dips, and neither of its edges is ever too steep.
  claim every i in 1..@stations.size { is_drivable(@stations[i - 1], @stations[i], @one_in) }
  // Nor is either edge ever steeper than the layer that it's in allows.
  claim every i in 1..@stations.size { suits_layers(@stations[i - 1], @stations[i], @layers) }

pub fn Road.new(one_in: Gradient, layers: Layers, start: Station) -> Road {
  Road { one_in, layers, stations: [start] }
}

pub fn Road.start(self) -> Station { @stations[0] }

pub fn Road.end(self) -> Station { @stations[@stations.size - 1] }

proof fn less_needs_less_room(rise: Int, run: Int, greater_rise: Int, greater_run: Int) {
  require 0 <= rise <= greater_rise and 0 <= run <= greater_run

  spec (less, more) = (rise * run, greater_rise * greater_run)
  claim less * less <= more * more
}

pub fn greatest_rise(from: Peg, to: Peg, one_in: Gradient) -> Millimetres {
  claim result >= 0 and has_room_to_rise(from, to, result, one_in)

  // There's room for any smaller rise too, and where a steeper road is allowed.
  claim every rise in 0..=result {
    every steeper: Gradient {
      if steeper <= one_in { has_room_to_rise(from, to, rise, steeper) }
    }
  } by {
    less_needs_less_room(rise, steeper.units, result, one_in.units)
  }

  (east, north) = (to.x - from.x, to.y - from.y)
  (east * east + north * north).isqrt() * 100 / one_in.units
}

// The next stretch keeps to the gentler of the road's own gradient and its layer's.
pub fn Road.gradient_ahead(self) -> Gradient {
  max(@one_in, @layers.all[@layers.index_at(@end().level)].one_in)
}

// Returns a station at the given pegs, as near to the wanted level as the gradient allows. A
// stretch stops at the next base, since the layer above may need a gentler one.
pub fn Road.nearest_allowed(self, wanted: Station) -> Station {
  require wanted.level >= @end().level

  claim is_drivable(@end(), result, @one_in) and suits_layers(@end(), result, @layers)
  claim result.inner == wanted.inner and result.outer == wanted.outer
  claim result.level <= wanted.level

  (last, one_in) = (@end(), @gradient_ahead())
  inner = greatest_rise(last.inner, wanted.inner, one_in)
  outer = greatest_rise(last.outer, wanted.outer, one_in)
  rise = min(wanted.level - last.level, min(inner, outer))
  Station { ..wanted, level: @layers.cut_short(@layers.index_at(last.level), last.level + rise) }
}

pub fn Road.climb_toward(edit self, wanted: Station) {
  require wanted.level >= @end().level

  claim @one_in == old @one_in and identical(@layers, old @layers)
  claim @stations == old @stations + [@end()]
  claim @end().inner == wanted.inner and @end().outer == wanted.outer
  claim @end().level <= wanted.level

  @stations.push(@nearest_allowed(wanted))
}

// Returns the polygon that the road covers between two of its stations.
pub fn Road.outline(self, first: Int, last: Int) -> List<Point> {
  stations = @stations[first..last + 1]
  stations.map(each => each.inner.point()) + stations.reversed().map(each => each.outer.point())
}

// Returns the length of the centre line on the plan, in metres.
pub fn Road.length(self) -> F64 {
  var length = 0.0
  for i in 1..@stations.size {
    length += @stations[i - 1].centre().distance_to(@stations[i].centre())
  }

  length
}

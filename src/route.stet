// Winds the road up the wall, with a station on each spoke that it passes. Only its end may stand
// short of a spoke, and the wall is then widened as far as that spoke.
import ./geometry { Segment, probe_count }
import ./ground { Ground }
import ./road { Peg, Road, Station, greatest_rise }
import ./site { Site }
import ./spokes { Spoke }
import ./units { Gradient, Millimetres, metres, millimetres }
import ./wall { Wall }

// Where the road meets a ledge, it runs level and swings across to the foot of the next face. This
// is how far it goes forward for each metre that it swings.
const landing_taper = 3.0

fn is_at_surface(station: Station, ground: Ground) -> Bool {
  station.level >= millimetres(ground.level_at(station.centre()))
}

// The road starts on the floor, and doesn't stop until it's out of the ground.
pub fn joins_floor_to_surface(road: Road, site: Site) -> Bool {
  road.start().level == site.wall.floor_level()
    and road.end().level >= millimetres(site.ground.level_at(road.end().centre()))
}

// What Road claims about its gradients is then true of the planner's.
pub spec fn has_gradients_of(road: Road, site: Site) -> Bool {
  road.one_in == site.one_in and identical(road.layers, site.wall.layers)
}

pub fn wind(site: Site, spokes: [Spoke]) -> Road {
  claim has_gradients_of(result, site) and joins_floor_to_surface(result, site)

  // It stops at the first station whose centre is out of the ground.
  claim every i in 0..result.stations.size - 1 {
    not is_at_surface(result.stations[i], site.ground)
  }

  var climb = Climb { wall: site.wall, spoke: spokes[0], entry_left: site.wall.road_width }
  var road = Road(site.one_in, site.wall.layers, climb.station(site.wall.floor_level(), 0.0))
  while not is_at_surface(road.end(), site.ground) {
    climb.spoke = spoke_for(road.stations.size, spokes, site.wall.road_width)
    last = road.end()
    next = road.nearest_allowed(climb.next_station(last, road.gradient_ahead(), site.ground))
    road.climb_toward(gap_before(next, road, site) else next)
    if road.end().level > last.level { climb.swing = 0.0 }
  }

  road
}

// Finds where the road would come out of the ground on its way to a station that's back under it.
fn gap_before(next: Station, road: Road, site: Site) -> Station? {
  if is_at_surface(next, site.ground) { return none }
  count = probe_count(road.end().centre().distance_to(next.centre()))
  for step in 1..count {
    var under = F64(step - 1) / F64(count), out = F64(step) / F64(count)
    if not is_at_surface(part_way(road, next, out, site.wall), site.ground) { continue }
    for _ in 0..10 {
      middle = (under + out) / 2.0
      is_out = is_at_surface(part_way(road, next, middle, site.wall), site.ground)
      if is_out { out = middle } else { under = middle }
    }

    return part_way(road, next, out, site.wall)
  }

  none
}

// Returns the station that's a fraction of the way from the road's end to the next.
fn part_way(road: Road, next: Station, fraction: F64, wall: Wall) -> Station {
  last = road.end()
  inner = Segment(last.inner.point(), next.inner.point()).at(fraction)
  across = Segment(last.outer.point(), next.outer.point()).at(fraction) - inner
  road.nearest_allowed(Station {
    inner: Peg(inner),
    outer: Peg(inner + across / across.length() * wall.road_width),
    level: last.level + millimetres(metres(next.level - last.level) * fraction),
  })
}

// The last spoke lies along the first, so a station there ends one lap and begins the next. It's
// counted in the next.
pub fn stations_per_lap(spoke_count: Int) -> Int { spoke_count - 1 }

// Each lap is a road's width further out than the one before.
fn spoke_for(station: Int, spokes: [Spoke], road_width: F64) -> Spoke {
  lap_size = stations_per_lap(spokes.size)
  spoke = spokes[station % lap_size]
  Spoke { ..spoke, foot: spoke.at(F64(station / lap_size) * road_width) }
}

// Returns the stations that stand on one spoke, from the lowest up.
pub fn stations_on(road: Road, spoke: Int, spoke_count: Int) -> List<Station> {
  var stations = List<Station>(), at = spoke
  while road.stations.get(at) is some(station) {
    stations.push(station)
    at += stations_per_lap(spoke_count)
  }

  stations
}

data Climb {
  wall: Wall,
  spoke: Spoke,
  // the road starts level for this far, so that a lorry can drive on from the side
  entry_left: F64,
  swing: F64 = 0.0,  // how far the road has moved across the ledge that it's on
}

fn Climb.station(self, level: Millimetres, swing: F64) -> Station {
  inner = @wall.face_distance(level) + swing
  Station { inner: Peg(@spoke.at(inner)), outer: Peg(@spoke.at(inner + @wall.road_width)), level }
}

fn Climb.next_station(edit self, last: Station, one_in: Gradient, ground: Ground) -> Station {
  level_ahead = @station(last.level, @swing)
  pace = last.inner.point().distance_to(level_ahead.inner.point())
  if @entry_left > 0.0 {
    @entry_left -= pace
    return level_ahead
  }

  if @wall.ledge_width_at(last.level) is some(width) and @swing < width {
    @swing = min(@swing + pace / landing_taper, width)
    return @station(last.level, @swing)
  }

  rise = greatest_rise(last.inner, level_ahead.inner, one_in)
  if rise == 0 or is_at_surface(level_ahead, ground) { return level_ahead }
  highest = min(last.level + rise, @wall.step_at(last.level).top)
  @rise_to_ground(last.level + 1, highest, ground)
}

// Returns the station at the highest level, or a lower one if the road meets the ground sooner.
fn Climb.rise_to_ground(
  self,
  lowest: Millimetres,
  highest: Millimetres,
  ground: Ground,
) -> Station {
  var low = lowest, high = highest
  while low < high {
    middle = low + (high - low) / 2
    if is_at_surface(@station(middle, 0.0), ground) { high = middle } else { low = middle + 1 }
  }

  @station(high, 0.0)
}

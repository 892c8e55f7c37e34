// The whole pit that follows from one start of the road.
import ./floor { Place }
import ./geometry { Point, Segment, same_place }
import ./ground { Ground }
import ./rib { Rib, grow_rims }
import ./rim { follow_rim }
import ./road { Road }
import ./route
import ./site { Site }
import ./spokes { Winding, lay_out }
import ./units { millimetres }

// The ribs are in the order that the road passes them.
pub data Pit { road: Road, ribs: List<Rib> }

// Spokes are close enough to follow both the floor and the ground. Any closer than half a metre,
// and the road would lose a noticeable part of its climb to rounding.
fn spoke_gap(site: Site) -> F64 {
  max(min(site.floor.perimeter() / 360.0, site.ground.sample_gap()), 0.5)
}

pub fn Pit.new(site: Site, start: Place, winding: Winding) -> Pit {
  claim route.has_gradients_of(result.road, site)
  claim route.joins_floor_to_surface(result.road, site)
  claim every rib in result.ribs { site.wall.is_kept_by(rib.profile, site.steps()) }

  spokes = lay_out(site.floor, start, winding, site.wall.road_width, spoke_gap(site))
  road = route.wind(site, spokes)
  var ribs = List<Rib>()
  for i, spoke in spokes {
    passes = route.stations_on(road, i, spokes.size)
    levels = passes.map(station => station.level)
    profile = site.wall.profile(levels, millimetres(site.ground.highest))

    // The rim takes in the road's whole width, even where its outer edge is out of the ground.
    rim = if passes.last() is some(top) { spoke.distance_along(top.outer.point()) } else { 0.0 }
    ribs.push(Rib { spoke, profile, rim })
  }

  take_in_end(edit ribs, road)
  grow_rims(edit ribs, site.ground)
  follow_rim(edit ribs, site.ground)
  Pit { road, ribs }
}

// If the road ends between two ribs, both reach as far out as it does.
fn take_in_end(edit ribs: [Rib], road: Road) {
  last_but_one = road.stations.size - 2
  before = last_but_one.floor_mod(route.stations_per_lap(ribs.size))
  (from, to, corner) = (ribs[before].spoke, ribs[before + 1].spoke, road.end().outer.point())
  if to.distance_to(corner) < same_place { return }
  distance = Segment(from.foot, to.foot).distance_to(corner)
  for edit rib in ribs[before..before + 2] { rib.rim = max(rib.rim, distance) }
}

// Returns the outline of the floor with its apron.
pub fn Pit.foot(self) -> List<Point> { @ribs.map(rib => rib.spoke.foot) }

pub fn Pit.rim(self) -> List<Point> {
  // The line has just the ribs' ends and the corners between them, in order round the pit.
  claim identical(result, @ribs.flat_map(rib => rib.corners_before + [rib.spoke.at(rib.rim)]))
  claim result.is_empty() == @ribs.is_empty()

  var corners = List<Point>()
  for rib in @ribs {
    corners.extend(rib.corners_before)
    corners.push(rib.end())
  }

  corners
}

// Returns the nearer of the two ribs that a point is between. The nearest of all may be across the
// floor.
fn Pit.rib_facing(self, point: Point) -> read Rib {
  var found = 0, furthest_out = -F64.infinity(), before = @ribs.size - 1
  for i, rib in @ribs {
    (last_side, side) = (@ribs[before].spoke.side_of(point), rib.spoke.side_of(point))
    if last_side * side <= 0.0 and rib.spoke.distance_along(point) > furthest_out {
      furthest_out = rib.spoke.distance_along(point)
      found = if last_side.abs() <= side.abs() { before } else { i }
    }

    before = i
  }

  @ribs[found]
}

// Returns the level of the land at each point, once the pit is dug.
pub fn Pit.levels_at(self, points: [Point], ground: Ground) -> List<F64> {
  (foot, rim) = (geometry.edges(@foot()), geometry.edges(@rim()))
  points.map(point => {
    rib = @rib_facing(point)
    distance = if geometry.encloses(foot, point) { 0.0 } else { rib.spoke.distance_along(point) }
    undug = ground.level_at(point)
    is_outside = distance > rib.rim and not geometry.encloses(rim, point)
    if is_outside { undug } else { min(rib.level_at(distance), undug) }
  })
}

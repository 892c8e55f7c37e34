// Whether a lorry can get away from the road's end. Ground levels can't always show that, so this
// is the planner's rule of thumb. A road with no way on is a dead end.
import ./geometry { Point }
import ./ground { Ground }
import ./pit { Pit }
import ./road { Gradient }
import ./units { Millimetres, metres, millimetres }

const reach: Millimetres = 50_000

fn climb_within_reach(one_in: Gradient) -> Millimetres {
  // It's the reach divided by N, to the nearest millimetre.
  claim 2 * (result * one_in.units - reach * 100).abs() <= one_in.units

  (2 * reach * 100 + one_in.units) / (2 * one_in.units)
}

// Looks at each whole degree of bearing, for ground outside the rim that's low enough to climb to.
pub fn has_way_on(pit: Pit, ground: Ground) -> Bool {
  end = pit.road.end()
  highest = end.level + climb_within_reach(pit.road.one_in)
  rim = geometry.edges(pit.rim())
  for degrees in 0..360 {
    point = end.centre() + Point(0.0, metres(reach)).turned(F64(degrees).to_radians())
    if millimetres(ground.level_at(point)) <= highest and not geometry.encloses(rim, point) {
      return true
    }
  }

  false
}

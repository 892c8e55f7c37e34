// Whether a lorry can get away from the road's end. Ground levels can't always show that, so this
// is the planner's rule of thumb. A road that starts in the air, or has no way on, is a dead end.
import ./geometry { Point }
import ./ground { Ground }
import ./pit { Pit }
import ./road { Road }
import ./units { Gradient, Millimetres, metres, millimetres }

const reach: Millimetres = 50_000

// A road may start this far above the ground, so that a floor can open onto a hillside.
const greatest_start_height: Millimetres = 1000

fn climb_within_reach(one_in: Gradient) -> Millimetres {
  // It's the reach divided by N, to the nearest millimetre.
  claim 2 * (result * one_in.units - reach * 100).abs() <= one_in.units

  (2 * reach * 100 + one_in.units) / (2 * one_in.units)
}

// Looks at each whole degree of bearing, for ground outside the rim that's low enough to climb to.
pub fn has_way_on(pit: Pit, ground: Ground) -> Bool {
  end = pit.road.end()
  highest = end.level + climb_within_reach(pit.road.one_in)
  rim = geometry.edges(pit.rim())
  for degrees in 0..360 {
    point = end.centre() + Point(0.0, metres(reach)).turned(F64(degrees).to_radians())
    if millimetres(ground.level_at(point)) <= highest and not geometry.encloses(rim, point) {
      return true
    }
  }

  false
}

fn starts_in_air(road: Road, ground: Ground) -> Bool {
  road.start().level - millimetres(ground.level_at(road.start().centre())) > greatest_start_height
}

// Says that a pit's road isn't a dead end.
pub fn gets_out(pit: Pit, ground: Ground) -> Bool {
  // A start that's up to 1 m above the ground is as good as any, and no higher one will do.
  spec start = pit.road.start()
  claim if start.level <= millimetres(ground.level_at(start.centre())) + 1000 {
    result == has_way_on(pit, ground)
  } else {
    not result
  }

  not starts_in_air(pit.road, ground) and has_way_on(pit, ground)
}

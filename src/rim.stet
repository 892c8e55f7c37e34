// Follows the rim from each rib to the next. A ridge or the end of a ledge can carry it metres past
// the straight line between them, so the ground is probed along many more spokes.
import ./geometry { Point, Segment, bends, probe_count, probe_gap }
import ./ground { Ground }
import ./rib { Rib }
import ./spokes { Spoke }

// The rim is left straight unless that's wrong by more than this.
const tolerance = 0.01

// A probe is on a rib's spoke, or between that and the one before. Either way it has that rib's
// wall, since the two walls are the same beyond the road.
data Probe { rib: Int, spoke: Spoke, rim: F64 }

fn Probe.end(self) -> Point { @spoke.at(@rim) }

// Gives each rib the corners that lead up to it, and moves its rim out to any cut that they join.
pub fn follow_rim(edit ribs: [Rib], ground: Ground) {
  var probes = along_straight_lines(ribs)
  grow(edit probes, ribs, ground)

  var last_end = probes[0].end()
  for run in probes.chunks_by(probe => probe.rib) {
    own = run[run.size - 1]
    ribs[own.rib].rim = own.rim
    ribs[own.rib].corners_before = bends([last_end] + run.map(probe => probe.end()), tolerance)
    last_end = own.end()
  }
}

fn along_straight_lines(ribs: [Rib]) -> List<Probe> {
  var probes = List<Probe>()
  for i, rib in ribs {
    before = ribs[max(i - 1, 0)]
    line = Segment(before.end(), rib.end())
    furthest = max(before.rim, rib.rim)
    count = probe_count(before.spoke.at(furthest).distance_to(rib.spoke.at(furthest)))
    for step in 1..count {
      spoke = before.spoke.toward(rib.spoke, F64(step) / F64(count))
      rim = line.side_of(spoke.foot) / spoke.outward.cross(line.direction())
      probes.push(Probe { rib: i, spoke, rim })
    }

    probes.push(Probe { rib: i, spoke: rib.spoke, rim: rib.rim })
  }

  probes
}

// As on the ribs, a cut is dug if it begins within the rim of a probe that's beside it.
fn grow(edit probes: [Probe], ribs: [Rib], ground: Ground) {
  var unsettled = List.filled_by(probes.size, i => i)
  while unsettled.pop() is some(at) {
    (before, after) = ((at - 1).floor_mod(probes.size), (at + 1) % probes.size)
    probe = probes[at]
    dug_to = max(
      probe.spoke.distance_along(probes[before].end()),
      probe.spoke.distance_along(probes[after].end()),
    )

    if probe.further_rim(dug_to, ribs[probe.rib], ground) is some(rim) {
      probes[at].rim = rim
      unsettled.extend([before, after])
    }
  }
}

fn Probe.is_buried_at(self, distance: F64, rib: Rib, ground: Ground) -> Bool {
  ground.buries(@spoke.at(distance), rib.level_at(distance))
}

// Returns the end of the last cut that begins by `dug_to`, if that's beyond the probe's rim.
fn Probe.further_rim(self, dug_to: F64, rib: Rib, ground: Ground) -> F64? {
  nearest = @rim + tolerance
  var distance = max(dug_to, nearest)
  while not @is_buried_at(distance, rib, ground) {
    if distance <= nearest { return none }
    distance = max(distance - probe_gap, nearest)
  }

  var pace = probe_gap
  while pace > 1e-5 {
    if @is_buried_at(distance + pace, rib, ground) { distance += pace } else { pace /= 2.0 }
  }

  distance
}

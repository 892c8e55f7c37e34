// Tries the road from several starting points, and chooses among the pits that result.
import ./boundary { Fit }
import ./digging
import ./floor { Place }
import ./geometry
import ./pit { Pit }
import ./route { joins_floor_to_surface }
import ./site { Site }
import ./spokes { Winding }
import ./units { Millimetres, millimetres }
import ./volumes { Volumes }

pub type StartCount = Int where 1 <= it <= 1000

pub data Trial {
  start_number: Int,
  start: Place,
  winding: Winding,
  road_length: Millimetres,
  exit_level: Millimetres,
  volumes: Volumes,
  fit: Fit,
}

// The pit is the chosen trial's.
pub data Comparison { trials: List<Trial>, chosen_index: Int, pit: Pit }

pub fn Comparison.chosen(self) -> read Trial { @trials[@chosen_index] }

pub fn Comparison.is_accepted(self) -> Bool { @chosen().fit.is_clear() }

pub fn compare(site: Site, start_count: StartCount) -> Comparison {
  claim if succeeds {
    result.is_accepted() == result.trials.any(trial => trial.fit.is_clear())
  }

  claim if succeeds {
    result.pit.road.one_in == site.one_in and joins_floor_to_surface(result.pit.road, site)
  }

  var trials = List<Trial>()
  for i, start in site.floor.spaced_places(start_count) {
    for winding in Winding.all { trials.push(try_start(site, i + 1, start, winding)) }
  }

  // Pits are large, so the chosen one is built again in place of keeping them all.
  chosen_index = choose(trials)
  pit = Pit(site, trials[chosen_index].start, trials[chosen_index].winding)
  Comparison { trials, chosen_index, pit }
}

fn try_start(site: Site, start_number: Int, start: Place, winding: Winding) -> Trial {
  pit = Pit(site, start, winding)
  Trial {
    start_number,
    start,
    winding,
    road_length: millimetres(pit.road.length()),
    exit_level: pit.road.end().level,
    volumes: digging.measure(pit, site),
    fit: site.boundary.fit(geometry.edges(pit.rim())),
  }
}

// If every trial is rejected, this chooses the nearest miss, so that there's something to draw.
fn choose(trials: [Trial]) -> Int {
  require trials.size > 0

  claim 0 <= result < trials.size

  // No trial that fits is passed over for one that doesn't, or for one that digs more.
  claim every other in trials {
    if other.fit.is_clear() {
      trials[result].fit.is_clear() and trials[result].volumes.total <= other.volumes.total
    }
  }

  trials.find_min_by(rank) else panic("there's a trial")
}

fn rank(trial: Trial) -> (Bool, Int, Int, Int) {
  is_rejected = not trial.fit.is_clear()
  overreach = if is_rejected { -trial.fit.tightest.clearance } else { 0 }
  (is_rejected, overreach, trial.volumes.total, trial.road_length)
}

// Tries the road from several starting points, and chooses among the pits that result.
import ./boundary { Fit }
import ./digging
import ./floor { Place }
import ./geometry { Point }
import ./pit { Pit }
import ./route { has_gradients_of, joins_floor_to_surface }
import ./site { Site }
import ./spokes { Winding }
import ./units { Millimetres, millimetres }
import ./volumes { Volumes }
import ./way_on { gets_out, has_way_on }

pub type StartCount = Int where 1 <= it <= 1000

// The starts are numbered round the floor from 1.
pub data Start { number: Int, place: Place }

// Those that are left out can't have a road. Both lists are in order of number.
pub data Starts { tried: List<Start>, left_out: List<Start> }

pub data Trial {
  start: Start,
  winding: Winding,
  road_length: Millimetres,
  exit_level: Millimetres,
  volumes: Volumes,
  fit: Fit,
  dead_end: Point?,  // the centre of the road's end, if it starts in the air or has no way on
}

pub fn Trial.is_dead_end(self) -> Bool { @dead_end is not none }

fn Trial.fits(self) -> Bool { @fit.is_clear() and not @is_dead_end() }

// The pit is the chosen trial's. No other module can make or change a Comparison, so what `compare`
// claims is still true when it's printed or drawn.
pub type Comparison {
  pub readonly starts: Starts,
  pub readonly trials: List<Trial>,
  pub readonly chosen_index: Int,
  pub readonly pit: Pit,
}

pub fn Comparison.chosen(self) -> read Trial { @trials[@chosen_index] }

pub fn Comparison.is_accepted(self) -> Bool { @chosen().fits() }

spec fn keeps_margin(pit: Pit, site: Site) -> Bool {
  every stretch in geometry.edges(pit.rim()) { site.boundary.has_room_for(stretch) }
}

// A trial's figures are those of a pit: its road, all that it digs and the whole of its rim.
spec fn describes(trial: Trial, pit: Pit, site: Site) -> Bool {
  opaque
  trial.road_length == millimetres(pit.road.length())
    and trial.exit_level == pit.road.end().level
    and digging.measure(pit, site) returns volumes
    and trial.volumes == volumes
    and pit.ribs.size > 0
    and pit.rim() returns _
    and identical(trial.fit, site.boundary.fit(geometry.edges(pit.rim())))
    and trial.fit.is_clear() == keeps_margin(pit, site)
    and trial.is_dead_end() == not gets_out(pit, site.ground)
    and if trial.dead_end is some(end) { identical(end, pit.road.end().centre()) }
}

// Each start has two trials, one in each direction.
spec fn covers(trials: [Trial], starts: [Start]) -> Bool {
  trials.size == 2 * starts.size and every i, trial in trials {
    identical(trial.start, starts[i / 2])
      and trial.winding == if i % 2 == 0 { Winding.anticlockwise } else { Winding.clockwise }
  }
}

// Between two corners, an older pit may already be deeper than the floor's edge. A road that
// started there would be in the air, and would be chosen for digging nothing.
fn can_start_at(place: Place, site: Site) -> Bool {
  site.is_floor_buried_at(site.floor.point_at(place))
}

// The first start is always tried, since it's a corner and the site's corners are buried.
fn starts_at(places: [Place], site: Site) -> Starts {
  claim every i, place in places {
    if can_start_at(place, site) {
      any start in result.tried { start.number == i + 1 and identical(start.place, place) }
    }
  }

  claim every start in result.tried { can_start_at(start.place, site) }

  var tried = List<Start>(), left_out = List<Start>()
  for i, place in places {
    start = Start { number: i + 1, place }
    if can_start_at(place, site) { tried.push(start) } else { left_out.push(start) }
  }

  Starts { tried, left_out }
}

pub fn compare(site: Site, start_count: StartCount) -> Comparison {
  // Every start that's below the ground is tried in both directions, and no other.
  claim if succeeds {
    identical(result.starts, starts_at(site.floor.spaced_places(start_count), site))
      and covers(result.trials, result.starts.tried)
  }

  // Each trial's figures are those of its own pit.
  claim if succeeds {
    every trial in result.trials {
      if Pit(site, trial.start.place, trial.winding) returns pit { describes(trial, pit, site) }
    }
  }

  claim if succeeds {
    result.is_accepted() == result.trials.any(trial => trial.fits())
  }

  claim if succeeds {
    every other in result.trials { is_no_worse(result.chosen(), other) }
  }

  // The pit that's drawn is the chosen trial's, so it has the volumes and the fit that are printed.
  claim if succeeds {
    identical(result.pit, Pit(site, result.chosen().start.place, result.chosen().winding))
      and describes(result.chosen(), result.pit, site)
  }

  claim if succeeds {
    has_gradients_of(result.pit.road, site) and joins_floor_to_surface(result.pit.road, site)
  }

  // No part of an accepted pit's rim is in the margin. Some part of a rejected one's is, unless its
  // road is a dead end.
  claim if succeeds {
    result.is_accepted() == (keeps_margin(result.pit, site) and gets_out(result.pit, site.ground))
  }

  // An accepted design's road always has a way on.
  claim if succeeds and result.is_accepted() { has_way_on(result.pit, site.ground) }

  // An accepted design's road never starts with its centre more than 1 m above the ground.
  claim if succeeds and result.is_accepted() {
    site.wall.floor_level()
      <= millimetres(site.ground.level_at(result.pit.road.start().centre())) + 1000
  }

  // The design is never rejected when some trial keeps the margin and isn't a dead end.
  claim if succeeds {
    every trial in result.trials {
      if Pit(site, trial.start.place, trial.winding) returns pit {
        if keeps_margin(pit, site) and gets_out(pit, site.ground) { result.is_accepted() }
      }
    }
  }

  starts = starts_at(site.floor.spaced_places(start_count), site)
  trials = try_each(site, starts.tried)

  // Pits are large, so the chosen one is built again in place of keeping them all.
  chosen_index = choose(trials)
  pit = Pit(site, trials[chosen_index].start.place, trials[chosen_index].winding)
  prove describes(trials[chosen_index], pit, site)
  Comparison { starts, trials, chosen_index, pit }
}

fn try_each(site: Site, starts: [Start]) -> List<Trial> {
  claim if succeeds { covers(result, starts) }
  claim if succeeds {
    every trial in result {
      if Pit(site, trial.start.place, trial.winding) returns pit { describes(trial, pit, site) }
    }
  }

  var trials = List<Trial>()
  for i, start in starts {
    invariant covers(trials, starts[..i])
    invariant every trial in trials {
      if Pit(site, trial.start.place, trial.winding) returns pit { describes(trial, pit, site) }
    }

    trials.push(try_start(site, start, :anticlockwise))
    trials.push(try_start(site, start, :clockwise))
  }

  trials
}

fn try_start(site: Site, start: Start, winding: Winding) -> Trial {
  claim if succeeds { identical(result.start, start) and result.winding == winding }
  claim if succeeds { describes(result, Pit(site, start.place, winding), site) }

  pit = Pit(site, start.place, winding)
  Trial {
    start,
    winding,
    road_length: millimetres(pit.road.length()),
    exit_level: pit.road.end().level,
    volumes: digging.measure(pit, site),
    fit: site.boundary.fit(geometry.edges(pit.rim())),
    dead_end: if gets_out(pit, site.ground) { none } else { pit.road.end().centre() },
  }
}

// A road that gets out is never passed over for a dead end. Between two that are alike in that, no
// trial that keeps the margin is passed over for one that doesn't, for one that digs more, or for
// one that digs the same with a longer road. A miss is never passed over for a wider one.
spec fn is_no_worse(chosen: Trial, other: Trial) -> Bool {
  if chosen.is_dead_end() != other.is_dead_end() {
    other.is_dead_end()
  } else if other.fit.is_clear() {
    chosen.fit.is_clear()
      and (chosen.volumes.total, chosen.road_length) <= (other.volumes.total, other.road_length)
  } else {
    chosen.fit.is_clear() or chosen.fit.tightest.clearance >= other.fit.tightest.clearance
  }
}

// This chooses a trial even if none fits, so that there's something to draw.
fn choose(trials: [Trial]) -> Int {
  require trials.size > 0

  claim 0 <= result < trials.size
  claim every other in trials { is_no_worse(trials[result], other) }

  trials.find_min_by(rank) else panic("there's a trial")
}

fn rank(trial: Trial) -> (Bool, Bool, Int, Int, Int) {
  crosses_margin = not trial.fit.is_clear()
  overreach = if crosses_margin { -trial.fit.tightest.clearance } else { 0 }
  (trial.is_dead_end(), crosses_margin, overreach, trial.volumes.total, trial.road_length)
}

// The written report: the starts that were compared, the verdict and the volumes.
import unicode
import ./boundary { Approach }
import ./comparison { Comparison, Start, Trial }
import ./rounding { RoundingUnit, is_nearest, layer_volumes, nearest, round_layers, step_volumes }
import ./site { Site }
import ./units { Millimetres, fixed_text, metres, metres_text }
import ./volumes { DugLayer }
import ./wall { Step }

pub fn write(site: Site, comparison: Comparison, unit: RoundingUnit) -> Text {
  // The road, the verdict and the volumes are the chosen trial's.
  claim before road_summary(_, trial) { identical(trial, comparison.chosen()) }
  claim before verdict(_, trial) { identical(trial, comparison.chosen()) }
  claim before round_layers(layers, used) {
    step_volumes(layers) == comparison.chosen().volumes.by_step and used == unit
  }

  // Both tables come from one rounding, so each layer is the sum of its own levels as they're
  // shown.
  claim round_layers.calls.size <= 1
  claim before volumes_table(_, figures) {
    last round_layers returned rounded
      and figures == step_volumes(rounded)
      and is_nearest(figures.sum(), comparison.chosen().volumes.total, unit)
  }

  claim before layers_table(_, layers) {
    last round_layers returned rounded
      and layers == rounded
      and is_nearest(layer_volumes(layers).sum(), comparison.chosen().volumes.total, unit)
  }

  claim before nearest(_, used) { used == unit }

  (chosen, steps) = (comparison.chosen(), site.steps())
  shown = round_layers(chosen.volumes.by_layer(steps), unit)
  var tables = volumes_table(steps, shown.flat_map(dug => dug.by_step))
  if site.is_layered { tables.add("\n{layers_table(site, shown)}") }

  """
    {site.name}

    {starts_table(site, comparison, unit)}{left_out_note(comparison.starts.left_out)}
    {road_summary(site, chosen)}
    {verdict(site, chosen)}

    {tables}{rounding_note(unit)}
    """
}

pub fn road_summary(site: Site, trial: Trial) -> Text {
  "From start {trial.start.number}, the road climbs {trial.winding.name} "
    + "from {metres_text(site.wall.floor_level())} m to {fixed_text(metres(trial.exit_level), 1)} m "
    + "in {whole_metres(trial.road_length)} m, never steeper than "
    + "1 in {site.one_in.text().without_trailing_zeros()}."
}

pub fn verdict(site: Site, trial: Trial) -> Text {
  margin = "{metres_text(site.boundary.margin)} m margin"
  place = describe(trial.fit.tightest)
  if not trial.fit.is_clear() {
    "REJECTED: the rim crosses the {margin}. It's worst at {place}."
  } else if trial.dead_end is some(end) {
    "REJECTED: the road is a dead end at {end.label()}."
  } else {
    "ACCEPTED: the rim keeps the {margin}. It's closest at {place}."
  }
}

// This gives every millimetre, so that a narrow miss isn't rounded up to the margin.
fn describe(approach: Approach) -> Text {
  distance = metres_text(approach.clearance.abs())
  side: Text = match approach.clearance.sign() {
    0 => "on"
    1 => "{distance} m inside"
    else => "{distance} m outside"
  }

  "{approach.point.label()}, {side} the boundary"
}

fn whole_metres(length: Millimetres) -> Text { fixed_text(metres(length), 0).with_commas() }

fn starts_table(site: Site, comparison: Comparison, unit: RoundingUnit) -> Text {
  var rows: List<List<Text>> = [["Start", "At", "Direction", "Road m", "Dug m3", "Clearance m"]]
  for i, trial in comparison.trials {
    rows.push([
      "{trial.start.number}",
      site.floor.point_at(trial.start.place).label(),
      trial.winding.name,
      whole_metres(trial.road_length),
      nearest(trial.volumes.total, unit).with_commas(),
      trial.fit.tightest.clearance_text(),
      outcome(trial.is_dead_end(), trial.fit.is_clear(), i == comparison.chosen_index),
    ])
  }

  unicode.format_table(rows, [:right, :left, :left, :right, :right, :right])
}

fn left_out_note(left_out: [Start]) -> Text {
  if left_out.is_empty() { return "" }
  listed = left_out.map(start => "{start.number}").join(", ")
  "Starts left out, where the floor's edge isn't below the ground: {listed}\n"
}

table outcome(is_dead_end: Bool, is_clear: Bool, is_chosen: Bool) -> Str {
  true  | _     | true  => "dead end, drawn"
  true  | _     | false => "dead end"
  false | true  | true  => "fits, chosen"
  false | true  | false => "fits"
  false | false | true  => "rejected, drawn"
  false | false | false => "rejected"
}

fn levels_text(base: Millimetres, top: Millimetres) -> Text {
  "{metres_text(base)} to {metres_text(top)}"
}

// Lists the levels from the top down, as they'll be dug.
fn volumes_table(steps: [Step], figures: [Int]) -> Text {
  var rows: List<List<Text>> = [["Level m", "Dug m3"]]
  for i, volume in reverse figures {
    rows.push([levels_text(steps[i].base, steps[i].top), volume.with_commas()])
  }

  rows.push(["Total", figures.sum().with_commas()])
  unicode.format_table(rows, [:left, :right])
}

fn layers_table(site: Site, layers: [DugLayer]) -> Text {
  var rows: List<List<Text>> = [["Layer", "Level m", "Overall deg", "Dug m3"]]
  for dug in reverse layers {
    layer = site.wall.layers.all[dug.layer]
    rows.push([
      layer.name,
      levels_text(dug.base, dug.top),
      fixed_text(layer.overall_degrees(), 1),
      dug.by_step.sum().with_commas(),
    ])
  }

  unicode.format_table(rows, [:left, :left, :right, :right])
}

fn rounding_note(unit: RoundingUnit) -> Text {
  if unit == 1 {
    ""
  } else {
    "\nVolumes are rounded to multiples of {unit.with_commas()} m3.\n"
  }
}

# benchplan

Grows a stepped quarry outward from its floor, winds a haul road up the sides, and checks the rim
against the property line. It compares starting points for the road, and draws the one that digs
least while keeping the boundary margin, with a road that isn't a dead end.

    stet build -o tmp/benchplan
    tmp/benchplan examples/wheal-morva.json tmp/pit
    tmp/benchplan examples/wheal-morva.json tmp/pit --starts 24
    tmp/benchplan examples/wheal-morva.json tmp/pit --round 1000

It prints the comparison, the verdict and the volume dug at each level and in each layer. The folder gets
the same as `report.txt`, with `plan.svg`, `section-a.svg` (west to east) and `section-b.svg` (south to
north).
Each start is tried in both directions, and there are 8 unless `--starts` gives from 1 to 1,000.
A start is left out if the floor's edge isn't below the ground there.

| Exit code | Meaning |
|-|-|
| 0 | The design is accepted. |
| 1 | Every compared start crosses the margin or is a dead end. One is drawn, with the place marked in red. |
| 2 | The command line or the site file is wrong, and no file is written. |
| 3 | The results couldn't be written. |

**A failed run, or two at once, can leave mixed files in a folder,** such as a rejected plan beside an
accepted report. Run it again after a failure, and give each run its own folder if they may overlap.

To see a rejection, lower the example's floor from 140 to 110.

## Round figures

`--round N` shows every figure under `Dug m3` as a multiple of N cubic metres, where N is a whole number
from 1 to 10,000. Unless N is 1, the report's last line says so. The starts are still compared on their
unrounded volumes, and the drawings don't change.

Each figure is the nearest multiple to the whole number that's shown without the option, and a half goes
up. A level or a layer that comes to nothing keeps its row, and shows `0`.

**The levels still add up exactly to the total, and so do the layers.** Where a table's nearest multiples
wouldn't, as few of its rows as possible are rounded the other way, starting with the closest to a half.
So with `--round 1000`, the example's level of 235,449 is shown as 236,000, to make 4,781,000.
- Such a row is still less than N m3 from its unrounded figure. The trials and the total are always the
  nearest multiple.
- With layers, those are rounded first, to make the total. Then each layer's levels are rounded in the
  same way to make its figure, so **a layer is always exactly the sum of its own levels.**

## Dead ends

A road stops where it first meets the ground, and that may be in a sump or on an older pit's floor.
So the program takes the 360 points that are 50 m from the centre of the road's end, one at each whole
degree of bearing. The road has a way on if at least one of them is outside that trial's rim, on
ground that's no higher than the road's end plus what the road may climb in 50 m. At 1 in 10 that's
5 m. Levels are compared to the nearest millimetre, and equal is enough.

A road with no way on is a dead end. So is one whose centre, at its very start, is more than 1 m above
the ground, whatever lies 50 m away. Exactly 1 m is allowed, to the nearest millimetre, so a floor can
still open onto a hillside, with a road that's 0 m long.

A dead end doesn't fit. It keeps its figures in the table, where it's marked `dead end` whatever its
clearance.
- If any trial isn't a dead end, the choice is among just those. If they all cross the margin, their
  nearest miss is drawn and rejected, even where a dead end keeps the margin.
- If every trial is a dead end, the choice is among them all, and the design is rejected. The plan
  rings the road's end in red. The verdict says where that is, unless the pit also crosses the
  margin, and then it's the margin's.

Ground levels can't always show whether a lorry can get away, and the rule has its limits:
- A hollow much wider than 50 m is taken for an older pit with its own way out.
- Where a road with a way on ends under a wall that's still dug, that wall may step back sheer.
- Only those points are looked at, and not the ground on the way to them. They may be outside the
  property, or beyond the survey, where the levels on its edge are carried outward.
- A drop counts as a way on. So a road that comes out partway up an older pit's wall may be accepted,
  and you must check its end on the plan.

## What to allow for

- Only the road's centre line has to be in the ground. Its edge may hang over an older pit, and that
  fill isn't designed.
- The road's width is measured square to the wall. It's narrower square to its travel, so you must
  allow for that. A 12 m road is 11.4 m across on a landing, and 10.5 m at 1 in 5 on a 20 degree face.
- The margin applies to the whole rim as it's drawn, even across land that isn't dug. Beside a cliff
  that's stepped back, the rim runs straight out to the cut, and a design may be rejected there.

## The site file

Lengths are in metres, and a point is `[easting, northing]`.

```json
{
  "name": "Square pit",
  "floor": {"level": 70, "outline": [[-40, -40], [40, -40], [40, 40], [-40, 40]]},
  "wall": {"step_height": 10, "slope_degrees": 45, "ledge_width": 5},
  "road": {"width": 12, "one_in": 10},
  "boundary": {"margin": 20, "outline": [[-150, -150], [150, -150], [150, 150], [-150, 150]]},
  "ground": {"south_west": [-200, -200], "spacing": 400, "levels": [[115, 105], [100, 95]]}
}
```

- `floor.outline` is convex, and its corners are below the ground. `boundary.outline` is any shape
  that doesn't cross itself, though it may touch itself. Either may run in either direction.
- A corner of the boundary may be on another side, to within a thousandth of a millimetre, so long as
  the line doesn't pass through there. One that's further across is refused.
- A dented floor is refused, even for a dent under a millimetre, as when a corner on a straight side
  is rounded to `[10, 6.667]`. The message names the corner, and you can leave that corner out. Only a
  bend of under a millionth of a radian is taken as straight.
- A floor of more than 100 corners is built on just those that it needs to stay within 1 cm of its
  outline. So a shape gets about the same road and volume however finely it's drawn. The agreement is
  looser on roads gentler than 1 in 20: a circle's road has differed by about 2% at 1 in 20, 4% at 1 in
  50 and 7% at 1 in 100.
- Rounding a finely drawn floor's corners to millimetres can dent it, so that it's refused. Export it
  with more decimals, or with fewer corners.
- `slope_degrees` is the angle of each step's face from the horizontal, from 5 to 90.
- `step_height` and the road's `width` are from 0.5 to 200, and `ledge_width` is from 0 to 200.
- `one_in` is the road's greatest steepness, from 1 to 100, with up to two decimals. 12.5 is 8%.
- `ground.levels` is a square grid, laid out like a map with the northern row first. It has to cover
  the floor and the boundary. Scattered spot heights have to be gridded first.
- A ground level that's 9,000 m or more from zero, such as -9999, is refused as a missing reading,
  wherever it is in the grid. The message names the first in the file, by its row and column from 1.
- **A gap in the survey that's written as 0 or -999 is taken for ground** at that level, with no warning.
  That can change the road, the volumes and the verdict, so fill such gaps first.

## Layers

Ground that needs its own wall or road is given as up to 20 layers, in any order. Add them to the site
file beside `wall`:

```json
"layers": [
  {"name": "overburden", "base": 97.5, "step_height": 4, "slope_degrees": 30, "ledge_width": 3},
  {"name": "clay", "base": 84, "step_height": 8, "slope_degrees": 40, "ledge_width": 8, "one_in": 15}
],
```

A layer is level, and runs from its base up to the next base. **Dipping layers aren't modelled.** Below
the lowest base is `bedrock`, which has the numbers in `wall` and `road`.
- Only `one_in` may be left out. The numbers have the same ranges as in `wall` and `road`. Bases are
  taken to the nearest millimetre, and no two may be equal. A name is one line, and isn't empty.
- A layer may be wholly below the floor or above the ground. A base at the floor's level governs from
  the floor.
- A layer's steps are counted up from its base, or from the floor if that's higher, and the next base
  cuts its last step short. Every base above the floor has a ledge, the wider of the two layers'.
- In each layer, the road keeps to the gentler of that layer's `one_in` and its own. The report's "never
  steeper than", and the 50 m rule for dead ends, use the road's own.

The report then ends with a row for each layer that's dug. These layers push the square pit above over
its margin, and give:

    Layer       Level m        Overall deg   Dug m3
    overburden  97.5 to 113.5         21.9  325,969
    clay        84 to 97.5            24.5  388,938
    bedrock     70 to 84              33.7  149,814

The overall angle is that of one whole step with its own ledge, without the road. Each section names
these layers, and shows the bases between them as dotted brown lines.

## What's proved, and what's only tested

The rules below are proved for every run that makes a design. They all rest on three jobs that are only
tested:
- Reading the site file's numbers, and which files are refused.
- The geometry: finding the ground's level at a point, placing the starts, the road and the rim, and
  measuring volumes and distances to the boundary.
- Turning the results into the report and the drawings. That includes the word ACCEPTED or REJECTED, the
  red marks, and putting each figure in its row.

Proved:
- **The survey** has no level that's 9,000 m or more from zero.
- **The layers** above the floor are just those that were read, in order of level. The floor is in the
  highest one whose base isn't above it, or else in bedrock.
- **The road** is a chain of stations, each a level line across it. It starts at the floor's level, never
  dips, and ends with its centre at or above the ground, though nothing limits how far above. From each
  station to the next, neither edge is steeper than the road's own limit, or that of any layer that it
  climbs through. That it has ground under it, has its landings and steepens again after a gentle layer is
  only tested.
- **The steps** stand one on another from the floor. Each is all in one layer, and has that layer's slope,
  height and ledge. One that ends at a base may be shorter, and has the wider of the two layers' ledges.
  Turning degrees into a slope is only tested.
- **The wall** is built on lines that run out from the floor's edge. Along each line it's unbroken, every
  face has its step's slope, and every step has its whole ledge, up to the rounding of floats. Nothing is
  proved between one line and the next, and above a road's end the wall may be sheer there. That the wall
  is set back where the road passes is only tested.
- **The rim** joins the ends of those lines and the corners that were found between them, in order, with
  none left out or added.
- **The volumes** for the levels are whole, never negative, and add up exactly to the total. Making them
  whole moves each level by less than a cubic metre, and the total by at most half of one. The layers'
  volumes add up exactly to the same total. Which layer each level is added to is only tested.
- **Round figures** for the levels and the layers are multiples of N, are less than N from their unrounded
  figures, and add up in each table to the multiple that's nearest the total. Each layer's figure is the
  sum of its levels' figures, whatever N is. The layers are all the nearest multiples if those make the
  total, and so are a layer's levels if those make its figure. Otherwise, which rows are rounded the other
  way, and that they're the fewest, is only tested. So are the round figures that are shown for the trials
  and the total. The rules below are about the unrounded volumes, whatever N is.
- **A design is accepted** if all three of these hold, and not otherwise:
  - Every stretch of its rim is measured to be inside the boundary by at least the margin, and doesn't
    touch the boundary. Just the stretches that fail are picked out for marking, and so is the worst place.
  - Its road starts with its centre no more than 1 m above the ground.
  - A way on is found from the road's end. Looking for one is only tested, and finding one doesn't show
    that a lorry can get out (see [Dead ends](#dead-ends)).
- **The comparison** tries each of the starts that's below the ground, in both directions. Each trial's
  volumes, clearance and dead end are those of its own pit. A start between those might do better.
- **The choice** is rejected only if every trial crosses the margin or is a dead end. Dead ends are passed
  over, unless every trial is one. Of the trials that are left, the chosen one digs least of those that
  keep the margin, and a tie goes to the shorter road. If none keeps the margin, it's the nearest miss.
- **One pit is reported.** The pit, the verdict and the volumes that are handed to the report and the
  drawings are all the chosen trial's.
- **The exit code** of a design is 0 only if it's accepted, and 1 only if it's rejected. Either means that
  no write failed. That all four files are written is only tested.

Tested on generated sites, many of which have layers or an older pit in them:
- The wall leaves room for the road's full width, and faces and ledges keep their slope and width.
- The road's centre line has ground under it up to its last stretch. Its edges may not.
- On level land, at 1 in 5 to 1 in 20, a floor of thousands of corners has the same road and volume as one
  of hundreds, to 2%. The road may differ by some metres more, since each landing runs on to a station.
- All along the rim, the wall is out of the ground within 0.15 m.
- The volumes agree with a slow model that slices the pit, to a quarter of a percent of the total, with
  some cubic metres more for rounding, an older pit's brink and the road's end.
- The plan is read back from its SVG by its own grid, and has the whole road, the rim, each crest and
  toe, the margin and the marks of a breach in the right places. So are the sections' ground lines.
  The pit is painted just where it's dug, and never over the property line.
- The plan shows the floor's level, and no level on it overlaps another, or a start's mark.
- A road has a way on just when a slow model finds one, and always on level land. The best road that
  gets out is chosen, beside sumps and on old floors and hillsides too, and a dead end that's drawn is
  ringed.
- The report gives each level the volume that the chosen pit digs there, and each layer its own
  levels, angle and sum. With `--round`, its figures are compared with those, and still make each
  layer and the total.
- A section marks all the road that it cuts, at the road's own level, and marks nothing else as road.
- A section names each layer that's dug at its height, and draws the bases between them. Its ruled
  levels are those of steps, and are never crowded.
- Near the origin and sea level, no report, message or label shows minus zero.

The model works out the wall from the planner's numbers, but takes the road, the rim and the ground
from the program. Which ground a pit undercuts, and which it leaves alone, is tested on a few examples.
So are interpolating the ground, reading the file, the slope ticks, keeping the layers' names apart, and
the other exit codes. The contours are compared with generated ground.

Checked as it runs: that the site's numbers are in range, its floor is convex with its corners below
the ground, its boundary doesn't cross itself, and the survey covers both. It isn't proved that the
road's loop or the rounding's ends, or that the program never panics.

The example takes a fifth of a second. A pit of 70 steps on a survey of a million levels takes about
ten seconds, and the time grows with the square of the number of steps.

To read the code, start with `src/spokes.stet`, which explains the geometry, and then `src/pit.stet`.

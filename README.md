# benchplan

This command gives a quarry's planner a quick drawing of a deeper pit. It grows a stepped wall outward
from the floor, winds a haul road up the sides, and checks the rim against the property line. It compares
several starting points for the road, and chooses the one that digs least, of those that keep the boundary
margin and whose road isn't a dead end. It then writes a plan, two cross sections and the volume dug at
each level.

## Designing a pit

You describe the site in a JSON file. This one is `examples/square-pit.json`, where the floor is 80 m
square and the land falls gently to the south-east.

```json
{
  "name": "Square pit",
  "floor": {"level": 70, "outline": [[-40, -40], [40, -40], [40, 40], [-40, 40]]},
  "wall": {"step_height": 10, "slope_degrees": 45, "ledge_width": 5},
  "road": {"width": 12, "one_in": 10},
  "boundary": {"margin": 20, "outline": [[-150, -150], [150, -150], [150, 150], [-150, 150]]},
  "ground": {"south_west": [-200, -200], "spacing": 400, "levels": [[115, 105], [100, 95]]}
}
```

Build the program, and give it the site file and a folder for the results.

```sh
stet build -o tmp/benchplan
tmp/benchplan examples/square-pit.json tmp/pit --starts 2
```

It prints this report.

```text
Square pit

Start  At                Direction      Road m   Dug m3  Clearance m
    1  E -40.0, N -40.0  anticlockwise     442  659,030         45.0  fits
    1  E -40.0, N -40.0  clockwise         403  660,761         45.0  fits
    2  E 40.0, N 40.0    anticlockwise     417  659,230         45.0  fits
    2  E 40.0, N 40.0    clockwise         455  658,060         45.0  fits, chosen

From start 2, the road climbs clockwise from 70 m to 105.9 m in 455 m, never steeper than 1 in 10.
ACCEPTED: the rim keeps the 20 m margin. It's closest at E -41.1, N 104.9, 45.075 m inside the boundary.

Level m      Dug m3
100 to 110  134,055
90 to 100   265,332
80 to 90    169,063
70 to 80     89,610
Total       658,060
```

The first table has a row for each trial, which is one start of the road in one direction. Its clearance
is how far that pit's rim stays inside the property line. The rest of the report is about the chosen
trial, and gives its road, the verdict and the cubic metres dug at each level.

The folder gets four files.

| File | What it holds |
|-|-|
| `report.txt` | It has the report that was printed. |
| `plan.svg` | It shows the pit from above, with the road, the starts and the boundary. |
| `section-a.svg` | It cuts through the centre of the floor from west to east. |
| `section-b.svg` | It cuts through the centre of the floor from south to north. |

There are two options.
- `--starts N` compares from 1 to 1,000 starts, in place of the usual 8. A start is left out if the
  floor's edge isn't below the ground there.
- `--round N` shows the volumes in [round figures](#round-figures).

The exit code says how the run ended.

| Exit code | Meaning |
|-|-|
| 0 | The design is accepted. |
| 1 | Every compared start crosses the margin or is a [dead end](#dead-ends). One is drawn, with the place marked in red. |
| 2 | The command line or the site file is wrong, or a result would replace the site file. No file is written. |
| 3 | The results couldn't be written. |

**A failed run, or two at once, can leave mixed files in a folder,** such as a rejected plan beside an
accepted report. Run it again after a failure, and give each run its own folder if they may overlap.

`examples/wheal-morva.json` is a larger site on the national grid, which takes a fifth of a second. To see
a rejection, lower its floor from 140 to 110. A pit of 70 steps on a survey of a million levels takes
about ten seconds, and the time grows with the square of the number of steps.

## The site file

Lengths are in metres, and a point is `[easting, northing]`. The `name` heads the report and the drawings,
and is "Open pit" if you leave it out. You may also add [layers](#layers). Everything else is required.

The floor is the bottom of the new pit.
- `floor.outline` must be convex, and its corners must be below the ground. It may run in either direction.
- A dented floor is refused, even for a dent under a millimetre, as when a corner on a straight side
  is rounded to `[10, 6.667]`. The message names the corner, and you can leave that corner out. Only a
  bend of under a millionth of a radian is taken as straight.
- Rounding a finely drawn floor's corners to millimetres can dent it, so that it's refused. Export it
  with more decimals, or with fewer corners.
- A floor of more than 100 corners is built on just those that it needs to stay within 1 cm of its
  outline. So a shape gets about the same road and volume however finely it's drawn. The agreement is
  looser on roads gentler than 1 in 20: a circle's road has differed by about 2% at 1 in 20, 4% at 1 in
  50 and 7% at 1 in 100.

The wall is a staircase of steps, each of which is a sloping face with a level ledge on top. The road
climbs it.
- `slope_degrees` is the angle of each step's face from the horizontal, from 5 to 90.
- `step_height` and the road's `width` are from 0.5 to 200, and `ledge_width` is from 0 to 200.
- `one_in` is the road's greatest steepness, from 1 to 100, with up to two decimals. So 12.5 means 8%.

The boundary is the property line, and the rim has to stay inside it by at least the `margin`.
- `boundary.outline` is any shape that doesn't cross itself, though it may touch itself. It may run in
  either direction.
- A corner of the boundary may be on another side, to within a thousandth of a millimetre, so long as
  the line doesn't pass through there. One that's further across is refused.

The ground is the land as it is today.
- `ground.levels` is a square grid, laid out like a map with the northern row first. `south_west` places
  its corner, and `spacing` is the distance between its levels. It has to cover the floor and the
  boundary. Scattered spot heights have to be gridded first.
- A ground level that's 9,000 m or more from zero, such as -9999, is refused as a missing reading,
  wherever it is in the grid. The message names the first in the file, by its row and column from 1.
- **A gap in the survey that's written as 0 or -999 is taken for ground** at that level, with no warning.
  That can change the road, the volumes and the verdict, so fill such gaps first.

## Layers

Ground that needs its own wall or road is given as up to 20 layers, in any order. Add them to the site
file beside `wall`:

```json
"layers": [
  {"name": "overburden", "base": 97.5, "step_height": 4, "slope_degrees": 30, "ledge_width": 3},
  {"name": "clay", "base": 84, "step_height": 8, "slope_degrees": 40, "ledge_width": 8, "one_in": 15}
],
```

A layer is level, and runs from its base up to the next base. **Dipping layers aren't modelled.** Below
the lowest base is `bedrock`, which has the numbers in `wall` and `road`.
- Only `one_in` may be left out. The numbers have the same ranges as in `wall` and `road`. Bases are
  taken to the nearest millimetre, and no two may be equal. A name is one line, and isn't empty.
- A layer may be wholly below the floor or above the ground. A base at the floor's level governs from
  the floor.
- A layer's steps are counted up from its base, or from the floor if that's higher, and the next base
  cuts its last step short. Every base above the floor has a ledge, the wider of the two layers'.
- In each layer, the road keeps to the gentler of that layer's `one_in` and its own. The report's "never
  steeper than", and the 50 m rule for dead ends, use the road's own.

The report then ends with a row for each layer that's dug. With these layers and the usual 8 starts,
the square pit crosses its margin, and its report ends like this.

    Layer       Level m        Overall deg   Dug m3
    overburden  97.5 to 113.5         21.9  325,969
    clay        84 to 97.5            24.5  388,938
    bedrock     70 to 84              33.7  149,814

The overall angle is that of one whole step with its own ledge, without the road. Each section names
these layers, and shows the bases between them as dotted brown lines.

## Dead ends

A road stops where it first meets the ground, and that may be in a sump or on an older pit's floor.
So the program takes the 360 points that are 50 m from the centre of the road's end, one at each whole
degree of bearing. The road has a way on if at least one of them is outside that trial's rim, on
ground that's no higher than the road's end plus what the road may climb in 50 m. At 1 in 10 that's
5 m. Levels are compared to the nearest millimetre, and equal is enough.

A road with no way on is a dead end. So is one whose centre, at its very start, is more than 1 m above
the ground, whatever lies 50 m away. Exactly 1 m is allowed, to the nearest millimetre, so a floor can
still open onto a hillside, with a road that's 0 m long.

A dead end doesn't fit. It keeps its figures in the table, where it's marked `dead end` whatever its
clearance.
- If any trial isn't a dead end, the choice is among just those. If they all cross the margin, their
  nearest miss is drawn and rejected, even where a dead end keeps the margin.
- If every trial is a dead end, the choice is among them all, and the design is rejected. The plan
  rings the road's end in red. The verdict says where that is, unless the pit also crosses the
  margin, and then it's the margin's.

Ground levels can't always show whether a lorry can get away, and the rule has its limits:
- A hollow much wider than 50 m is taken for an older pit with its own way out.
- Where a road with a way on ends under a wall that's still dug, that wall may step back sheer.
- Only those points are looked at, and not the ground on the way to them. They may be outside the
  property, or beyond the survey, where the levels on its edge are carried outward.
- A drop counts as a way on. So a road that comes out partway up an older pit's wall may be accepted,
  and you must check its end on the plan.

## What to allow for

- Only the road's centre line has to be in the ground. Its edge may hang over an older pit, and that
  fill isn't designed.
- The road's width is measured square to the wall. It's narrower square to its travel, so you must
  allow for that. A 12 m road is 11.4 m across on a landing, and 10.5 m at 1 in 5 on a 20 degree face.
- The margin applies to the whole rim as it's drawn, even across land that isn't dug. Beside a cliff
  that's stepped back, the rim runs straight out to the cut, and a design may be rejected there.

## Round figures

`--round N` shows every figure under `Dug m3` as a multiple of N cubic metres, where N is a whole number
from 1 to 10,000. Unless N is 1, the report's last line says so. The starts are still compared on their
unrounded volumes, and the drawings don't change.

Each figure is the nearest multiple to the whole number that's shown without the option, and a half goes
up. A level or a layer that comes to nothing keeps its row, and shows `0`.

**The levels still add up exactly to the total, and so do the layers.** Where a table's nearest multiples
wouldn't, as few of its rows as possible are rounded the other way, starting with the closest to a half.
So with `--round 1000`, Wheal Morva's level of 235,449 is shown as 236,000, to make 4,781,000.
- Such a row is still less than N m3 from its unrounded figure. The trials and the total are always the
  nearest multiple.
- With layers, those are rounded first, to make the total. Then each layer's levels are rounded in the
  same way to make its figure, so **a layer is always exactly the sum of its own levels.**

## What's proved, and what's only tested

The rules below are proved for every run that makes a design. They all rest on three jobs that are only
tested.
- The first is reading the site file's numbers, and deciding which files are refused.
- The second is the geometry: finding the ground's level at a point, placing the starts, the road and the
  rim, and measuring volumes and distances to the boundary.
- The third is turning the results into the report and the drawings. That includes the word ACCEPTED or
  REJECTED, the red marks, and putting each figure in its row.

These rules are proved.
- **The survey** has no level that's 9,000 m or more from zero.
- **The layers** above the floor are just those that were read, in order of level. The floor is in the
  highest one whose base isn't above it, or else in bedrock.
- **The road** is a chain of stations, each a level line across it. It starts at the floor's level, never
  dips, and ends with its centre at or above the ground, though nothing limits how far above. From each
  station to the next, neither edge is steeper than the road's own limit, or that of any layer that it
  climbs through. That it has ground under it, has its landings and steepens again after a gentle layer is
  only tested.
- **The steps** stand one on another from the floor. Each is all in one layer, and has that layer's slope,
  height and ledge. One that ends at a base may be shorter, and has the wider of the two layers' ledges.
  Turning degrees into a slope is only tested.
- **The wall** is built on lines that run out from the floor's edge. Along each line it's unbroken, every
  face has its step's slope, and every step has its whole ledge, up to the rounding of floats. Nothing is
  proved between one line and the next, and above a road's end the wall may be sheer there. That the wall
  is set back where the road passes is only tested.
- **The rim** joins the ends of those lines and the corners that were found between them, in order, with
  none left out or added.
- **The volumes** for the levels are whole, never negative, and add up exactly to the total. Making them
  whole moves each level by less than a cubic metre, and the total by at most half of one. The layers'
  volumes add up exactly to the same total. Which layer each level is added to is only tested.
- **Round figures** for the levels and the layers are multiples of N, are less than N from their unrounded
  figures, and add up in each table to the multiple that's nearest the total. Each layer's figure is the
  sum of its levels' figures, whatever N is. The layers are all the nearest multiples if those make the
  total, and so are a layer's levels if those make its figure. Otherwise, which rows are rounded the other
  way, and that they're the fewest, is only tested. So are the round figures that are shown for the trials
  and the total. The rules below are about the unrounded volumes, whatever N is.
- **A design is accepted** if all three of these hold, and not otherwise:
  - Every stretch of its rim is measured to be inside the boundary by at least the margin, and doesn't
    touch the boundary. Just the stretches that fail are picked out for marking, and so is the worst place.
  - Its road starts with its centre no more than 1 m above the ground.
  - A way on is found from the road's end. Looking for one is only tested, and finding one doesn't show
    that a lorry can get out (see [Dead ends](#dead-ends)).
- **The comparison** tries each of the starts that's below the ground, in both directions. Each trial's
  volumes, clearance and dead end are those of its own pit. A start between those might do better.
- **The choice** is rejected only if every trial crosses the margin or is a dead end. Dead ends are passed
  over, unless every trial is one. Of the trials that are left, the chosen one digs least of those that
  keep the margin, and a tie goes to the shorter road. If none keeps the margin, it's the nearest miss.
- **One pit is reported.** The pit, the verdict and the volumes that are handed to the report and the
  drawings are all the chosen trial's.
- **The exit code** of a design is 0 only if it's accepted, and 1 only if it's rejected. Either means that
  no write failed. That all four files are written is only tested.

These rules are only tested, on generated sites, many of which have layers or an older pit in them.
- The wall leaves room for the road's full width, and faces and ledges keep their slope and width.
- The road's centre line has ground under it up to its last stretch. Its edges may not.
- On level land, at 1 in 5 to 1 in 20, a floor of thousands of corners has the same road and volume as one
  of hundreds, to 2%. The road may differ by some metres more, since each landing runs on to a station.
- All along the rim, the wall is out of the ground within 0.15 m.
- The volumes agree with a slow model that slices the pit, to a quarter of a percent of the total, with
  some cubic metres more for rounding, an older pit's brink and the road's end.
- The plan is read back from its SVG by its own grid, and has the whole road, the rim, each crest and
  toe, the margin and the marks of a breach in the right places. So are the sections' ground lines.
  The pit is painted just where it's dug, and never over the property line.
- The plan shows the floor's level, and no level on it overlaps another, or a start's mark.
- A road has a way on just when a slow model finds one, and always on level land. The best road that
  gets out is chosen, beside sumps and on old floors and hillsides too, and a dead end that's drawn is
  ringed.
- The report gives each level the volume that the chosen pit digs there, and each layer its own
  levels, angle and sum. With `--round`, its figures are compared with those, and still make each
  layer and the total.
- A section marks all the road that it cuts, at the road's own level, and marks nothing else as road.
- A section names each layer that's dug at its height, and draws the bases between them. Its ruled
  levels are those of steps, and are never crowded.
- Near the origin and sea level, no report, message or label shows minus zero.

The model works out the wall from the planner's numbers, but takes the road, the rim and the ground
from the program. Which ground a pit undercuts, and which it leaves alone, is tested on a few examples.
So are interpolating the ground, reading the file, the slope ticks, keeping the layers' names apart, and
the other exit codes. The contours are compared with generated ground.

Every run checks that the site's numbers are in range, that its floor is convex with its corners below
the ground, that its boundary doesn't cross itself, and that the survey covers both. It isn't proved that
the road's loop or the rounding's ends, or that the program never panics.

## Working on the code

Start with `src/spokes.stet`, which explains the geometry, and then read `src/pit.stet`, which builds one
pit. `src/comparison.stet` chooses among the pits, and `src/report.stet`, `src/plan.stet` and
`src/section.stet` show the result. NOTES.md lists the rules that a change has to keep.

A module's tests are in the `.tests` file beside it. Those in `src/end_to_end/` run the whole command, with
a file for each subject, and the scripts in `test/` run the built program. To make a site for a test, name
the numbers that differ from a plain square pit, as in `Draft { one_in: 4 }` (`src/drafts.tests`). The
sites that several tests share are in `src/sites.tests`. The slow model in `src/model.tests` repeats some
of the program's working on purpose, so that one slip can't change both.

Run `stet test` as you work. A change is finished when `stet prove --thorough` and
`stet test --thorough --scripts` both pass.

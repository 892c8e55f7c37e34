# benchplan

Grows a stepped quarry outward from its floor, winds a haul road up the sides, and checks the rim
against the property line. It compares starting points for the road, and draws the one that digs
least while keeping the boundary margin.

    stet build -o tmp/benchplan
    tmp/benchplan examples/wheal-morva.json tmp/pit
    tmp/benchplan examples/wheal-morva.json tmp/pit --starts 24

It prints the comparison, the verdict and the volume dug at each level. The folder gets the same as
`report.txt`, with `plan.svg`, `section-a.svg` (west to east) and `section-b.svg` (south to north).
Each start is tried in both directions, and there are 8 unless `--starts` gives from 1 to 1,000.

| Exit code | Meaning |
|-|-|
| 0 | The design is accepted. |
| 1 | Every start crosses the margin. The nearest miss is drawn, with the place marked in red. |
| 2 | The command line or the site file is wrong, and no file is written. |
| 3 | The results couldn't be written. |

To see a rejection, lower the example's floor from 140 to 110.

## The site file

Lengths are in metres, and a point is `[easting, northing]`.

```json
{
  "name": "Square pit",
  "floor": {"level": 70, "outline": [[-40, -40], [40, -40], [40, 40], [-40, 40]]},
  "wall": {"step_height": 10, "slope_degrees": 45, "ledge_width": 5},
  "road": {"width": 12, "one_in": 10},
  "boundary": {"margin": 20, "outline": [[-150, -150], [150, -150], [150, 150], [-150, 150]]},
  "ground": {"south_west": [-200, -200], "spacing": 400, "levels": [[115, 105], [100, 95]]}
}
```

- `floor.outline` is convex, and its corners are below the ground. `boundary.outline` is any shape
  that doesn't cross itself. Either may run in either direction.
- `slope_degrees` is the angle of each step's face from the horizontal, from 5 to 90.
- `step_height` and the road's `width` are from 0.5 to 200, and `ledge_width` is from 0 to 200.
- `one_in` is the road's greatest steepness, from 1 to 100, with up to two decimals. 12.5 is 8%.
- `ground.levels` is a square grid, laid out like a map with the northern row first. It has to cover
  the floor and the boundary.

## What's proved, and what's only tested

Proved, for every run that finishes:
- **The road** starts at the floor's level, never dips, and ends with its centre at or above the
  ground. From each station to the next, neither of its edges is steeper than was asked.
- **The volumes** for the levels are whole, never negative, and add up exactly to the total. Rounding
  moves no level by a cubic metre, nor the total by more than half of one.
- **A rim** is clear just when every stretch of it is measured to be inside the line by at least the
  margin. Each stretch that's in the margin is listed, and the worst is picked out.
- **The choice** is a rejection only if every compared start is rejected. Otherwise no start that
  fits digs less than the chosen one.

Only tested:
- That the road lies on the dug wall at its full width, and that faces and ledges keep their slope
  and width. These are tried on generated sites.
- Interpolating the ground, finding the rim, and measuring its distance from the line.
- Measuring the volumes, which is compared with a formula and with soundings on a grid.
- Reading the file, the printed report, the drawings and the exit codes.

The example takes a tenth of a second. A pit of 70 steps on a survey of a million levels takes about
six seconds, and the time grows with the square of the number of steps.

To read the code, start with `src/spokes.stet`, which explains the geometry, and then `src/pit.stet`.

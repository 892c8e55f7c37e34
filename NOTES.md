# Notes

## Rules that must always hold
1. The road runs unbroken from the floor to the surface, which may be inside an older pit.
2. Neither edge of the road is ever steeper than the planner asked, or than the layer that it's in
   allows, even on the inside of a bend.
3. No face is steeper, step higher or ledge narrower than its layer allows, even to make room for the
   road. The one exception is where the road ends under a wall that's still dug, which may step back
   sheer.
4. A design whose rim crosses the boundary margin is rejected, and the place is marked.
5. An accepted design's road is never a dead end. It has a way on, and never starts with its centre
   more than 1 m above the ground.
6. The planner is never told that the pit doesn't fit when a compared start keeps the margin and isn't
   a dead end.
7. The volumes are those of the pit that's drawn.
8. The whole-number volumes add up exactly as they're shown, rounded or not. The levels make the
   printed total, the layers make it too, and each layer is the sum of its own levels.
9. With `--round N`, every volume shown is a multiple of N, and is less than N m3 from its unrounded
   figure. Rounding never changes the chosen start, the verdict or the exit code.
10. No design is ever made from a survey with a level that's 9,000 m or more from zero.
11. A floor drawn with thousands of corners gets about the same road and volume as with hundreds.
12. Whatever a section marks as road is at the road's level there.

## Other rules

### The site file
- In either outline, a corner that's within a millimetre of the one before is dropped.
- A ground level of "NaN" or "Infinity" is a missing reading too. One that can't be read as a number,
  such as null or 1e999, is refused with the JSON reader's message.
- Layers with the same name have a row each, and one may be named `bedrock`. A name of only spaces
  isn't empty. A layer's `one_in` of null is taken as left out.
- Equal bases are refused even if they're below the floor or above the ground.

### The road
- Starts are evenly spaced round the floor, and numbered anticlockwise from the first corner given.
  The report names any that are left out.
- A triangular apron behind the road's start is dug to the floor's level, and counts in the volumes.
- The road is level for its first road's width, and round a corner of the floor itself. At each ledge
  it has a level landing, three times as long as that ledge is wide. It has no switchbacks.
- The road's climb is set along its inner edge and rounded down to a millimetre at each station, so
  it's a little gentler than the limit.
- The cut and fill that ties in the road's end isn't designed. Where the ground drops away, the road
  runs on level to the next station, which in a large pit may be some metres.
- For a way on, what the road may climb in 50 m is rounded to the nearest millimetre, so at 1 in 3 it's
  16.667 m.

### The wall and the rim
- Walls are rounded at the floor's corners. A ledge's width is measured square to the wall.
- A base cuts the step below it short even if that base is above the ground. The ground cuts the pit's
  top step short, but not the levels of its row.
- Ground that the wall undercuts is stepped back to its top. High ground that the pit doesn't reach is
  left alone, and nothing is filled.
- The rim takes in the road's whole width. It may touch the margin, to the nearest millimetre.
- The ground is probed every 0.1 m along the rim and the road, so a narrower ridge or gap may be
  missed. In a pit that's kilometres across, the probes may be further apart.
- A rejected pit may reach beyond the survey, where the levels on the grid's edge are carried outward.

### The report
- If the file lists any layer, the report has the table of layers and the sections name them, even
  where the pit is all in bedrock.
- Where rows are rounded the other way to make their sum, and two are equally near a half, the one
  that's lower in the pit is taken first.
- A number that's shown as zero has no minus sign, in the report, the messages and the labels.
- Each run replaces the four files in its folder, one by one.

### The plan
- Where the rim leaves the property, the place that's ringed is its corner that's furthest outside.
- A dead end that keeps the margin has its closest place ringed in green too.
- Land inside the rim that's already below the floor or the wall is left green.
- No contour's, ledge's or floor's level overlaps another, or a start's mark. The floor's is always
  shown, and moves just clear of the starts, even if that's off a narrow floor. Any other is left out if
  it clashes with a start, the floor's or a lower one that's shown. At one level, the ledge's is kept.
- A contour's level is written at its western end, or further east if the pit is in the way. It's left
  out if no place is found that's clear of the pit.

### The sections
- A section marks each pass of the road separately, across all that it cuts, even where that hangs over
  the ground. Where it cuts at a slant, the mark climbs as the road does, and has its middle's level.
- A section is tall enough to show every layer in the table, even one that it doesn't cut. A name is
  written just above its layer's base, or the floor. It moves right to clear other words, and only
  moves up if the sheet's width is used up.
- Where the levels are crowded, some aren't ruled or labelled. The floor's is kept first, then the
  bases', and then the other steps'.

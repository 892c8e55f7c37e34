# Notes

## Open questions
- **Is rule 16 close enough on a very gentle road?** The climb is rounded down to a millimetre at each
  station, which costs more the gentler the road is. A circle's road with thousands of corners has
  differed from its road with hundreds by about 2% at 1 in 20, 4% at 1 in 50 and 7% at 1 in 100. Finer
  rounding would change every existing report, so it's kept.

## Rules that must always hold
1. The road runs unbroken from the floor to the surface, which may be inside an older pit.
2. The road is never steeper than I asked, even on the inside of a bend.
3. A design whose rim crosses the boundary margin is rejected, and the place is marked.
4. The whole-number volumes for the levels add up exactly to the printed total.
5. The volumes are those of the pit that's drawn.
6. Making room for the road never steepens a wall or narrows a ledge. The one exception is where the
   road ends under a wall that's still dug, which may step back sheer.
7. I'm never told that the pit doesn't fit when a compared start keeps the margin and isn't a dead
   end.
8. An accepted design's road is never a dead end.
9. No design is ever made from a survey with a level that's 9,000 m or more from zero.
10. An accepted design's road never starts with its centre more than 1 m above the ground.
11. No face is steeper, step higher or ledge narrower than its layer allows, apart from the exception
    in rule 6.
12. Neither edge of the road is ever steeper than the layer that it's in allows.
13. The layers' volumes add up exactly to the printed total.
14. Rounding never changes the chosen start, the verdict or the exit code.
15. With `--round N`, every volume shown is a multiple of N, and is less than N m3 from its unrounded
    figure.
16. A floor drawn with thousands of corners gets about the same road and volume as with hundreds.
17. Each layer's volume is exactly the sum of its own levels as shown, rounded or not.
18. Whatever a section marks as road is at the road's level there.

## Other rules
- Among the starts that fit, the best digs least, and then has the shorter road.
- Where rows are rounded the other way to make their sum, and two are equally near a half, the one
  that's lower in the pit is taken first.
- The ground is a square grid, so scattered spot heights have to be gridded first.
- A ground level of "NaN" or "Infinity" is a missing reading too. One that can't be read as a number,
  such as null or 1e999, is refused with the JSON reader's message.
- The road is level from side to side, and ends where its centre line first meets the ground. The
  cut and fill that ties it in isn't designed. Where the ground drops away, it runs on level to the
  next station, which in a large pit may be some metres.
- A road may end inside an older pit, if it has a way on. What it may climb in 50 m is rounded to the
  nearest millimetre, so at 1 in 3 it's 16.667 m.
- A drop counts as a way on, however far down it is.
- A way on needn't be on the property, or on surveyed ground.
- Only the road's centre line has to be in the ground.
- A dead end that keeps the margin still has its closest place ringed in green.
- A layer's steps are counted up from its base, or from the floor if that's higher. The next base cuts
  its last step short, even if that base is above the ground. The ground cuts the pit's top step short,
  but not the levels of its row.
- Layers with the same name have a row each, and one may be named `bedrock`. A name of only spaces
  isn't empty. A layer's `one_in` of null is taken as left out.
- Equal bases are refused even if they're below the floor or above the ground.
- If the file lists any layer, the report has the table of layers and the sections name them, even
  where the pit is all in bedrock.
- A section is tall enough to show every layer in the table, even one that it doesn't cut. A name is
  written just above its layer's base, or the floor. It moves right to clear other words, and only
  moves up if the sheet's width is used up.
- A section marks each pass of the road separately, across all that it cuts, even where that hangs over
  the ground. Where it cuts at a slant, the mark climbs as the road does, and has its middle's level.
- Where a section's levels are crowded, some aren't ruled or labelled. The floor's is kept first, then
  the bases', and then the other steps'.
- On the plan, no contour's, ledge's or floor's level overlaps another, or a start's mark. The floor's is
  always shown, and moves just clear of the starts, even if that's off a narrow floor. Any other is left
  out if it clashes with a start, the floor's or a lower one that's shown. At one level, the ledge's is kept.
- A contour's level is written at its western end, or further east if the pit is in the way. It's left
  out if no place is found that's clear of the pit.
- Walls are rounded at the floor's corners. The widths of the road and the ledges are measured square
  to the wall, even where the road doesn't run along it.
- A dented floor is refused, even for a dent under a millimetre.
- In either outline, a corner that's within a millimetre of the one before is dropped.
- Starts are evenly spaced round the floor, numbered anticlockwise from the first corner given. One
  where the floor's edge isn't below the ground is left out of the comparison, and the report names it.
- A triangular apron behind the road's start is dug to the floor's level, and counts in the volumes.
- The road is level for its first road's width, and round a corner of the floor itself. At each ledge
  it has a level landing, three times as long as that ledge is wide. It has no switchbacks.
- The road's climb is set along its inner edge and rounded down to a millimetre at each station, so
  it's a little gentler than the limit.
- The rim takes in the road's whole width. The margin applies to the whole rim as it's drawn, even
  across land that isn't dug.
- The ground is probed every 0.1 m along the rim and the road, so a narrower ridge or gap may be
  missed. In a pit that's kilometres across, the probes may be further apart.
- Land inside the rim that's already below the floor or the wall is left green on the plan.
- The rim may touch the margin, to the nearest millimetre. It may never touch the line itself.
- Where the rim leaves the property, the place that's ringed is its corner that's furthest outside.
- Ground that the wall undercuts is stepped back to its top. High ground that the pit doesn't reach is
  left alone, and nothing is filled.
- Beyond the grid, the levels on its edge are carried outward. Only a rejected pit can reach there,
  but any road's way on may.
- A number that's shown as zero has no minus sign, in the report, the messages and the labels.
- Each run replaces the four files in its folder, one by one.

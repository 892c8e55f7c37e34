# Notes

## Open questions
- **May the road end inside an older pit, under a wall that's still being dug?** Today it may, and
  that strains rules 1 and 6. Say an old sump cuts the floor's edge. A road that runs into it has met
  the ground, so it stops there, far below the rim, and it's chosen for digging least. Above its end,
  the wall steps back in by the road's width, in a sheer face that cuts the ledges. But a road that
  ends on the floor of a wide older pit is what a deepening wants. Telling the two apart needs a rule
  from the owner, such as a level that the road must reach, or leave to fill.
- **Which starting point is best?** The brief only says to compare them. The program takes the one
  that digs least among those that keep the margin, and then the one with the shorter road.
- **What form do the ground levels take?** The program takes a square grid, as a terrain model gives.
  Scattered spot heights have to be gridded first.
- **Where is "the surface" on a side slope?** The road is level from side to side, so it ends where
  its centre line meets the ground. The little cut and fill that ties it in isn't designed.

## Rules that must always hold
1. The road runs unbroken from the floor to the surface.
2. The road is never steeper than I asked, even on the inside of a bend.
3. A design whose rim crosses the boundary margin is rejected, and the place is marked.
4. The whole-number volumes for the levels add up exactly to the printed total.
5. The volumes are those of the pit that's drawn.
6. Making room for the road never steepens a wall or narrows a ledge.
7. I'm never told that the pit doesn't fit when one of the compared starting points does.

## Other rules
- Steps are counted up from the floor, so the top one is cut short by the ground.
- Walls are rounded at the floor's corners. The widths of the road and the ledges are measured square
  to the wall.
- Starts are evenly spaced round the floor, numbered anticlockwise from the first corner given. One
  where the floor's edge isn't below the ground is left out of the comparison, and the report names it.
- A triangular apron behind the road's start is dug to the floor's level, and counts in the volumes.
- The road is level for its first road's width, and round a corner of the floor itself. At each ledge
  it has a level landing, three ledge widths long. It has no switchbacks.
- The road's climb is set along its inner edge and rounded down to a millimetre at each station, so
  it's a little gentler than the limit.
- The rim takes in the road's whole width. It's found at least every degree round a corner, and runs
  straight in between. That drawn line is the one that's checked.
- The rim may touch the margin, to the nearest millimetre. It may never touch the line itself.
- Where the rim leaves the property, the place that's ringed is its corner that's furthest outside.
- Ground that the wall undercuts is stepped back to its top. High ground that the pit doesn't reach is
  left alone, and nothing is filled. The road ends where it first meets the ground, even if that's
  inside an older pit.
- Beyond the grid, the levels on its edge are carried outward. Only a rejected pit can reach there.
- Each run replaces the four files in its folder, one by one.

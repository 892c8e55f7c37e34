# Notes

## Open questions
- **Which starting point is best?** The brief only says to compare them. The program takes the one
  that digs least among those that keep the margin, and then the one with the shorter road.
- **What form do the ground levels take?** The program takes a square grid, as a terrain model gives.
  Scattered spot heights have to be gridded first.
- **Where is "the surface" on a side slope?** The road is level from side to side, so it ends where
  its centre line meets the ground. The little cut and fill that ties it in isn't designed.

## Rules that must always hold
1. The road runs unbroken from the floor to the surface.
2. The road is never steeper than I asked, even on the inside of a bend.
3. A design whose rim crosses the boundary margin is rejected, and the place is marked.
4. The whole-number volumes for the levels add up exactly to the printed total.
5. The volumes are those of the pit that's drawn.
6. Making room for the road never steepens a wall or narrows a ledge.
7. I'm never told that the pit doesn't fit when one of the compared starting points does.

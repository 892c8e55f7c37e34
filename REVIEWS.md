# Reviews

## 2027-01-08, at dfeb7c7

Three bugs: two in the sections, and one in reading a boundary. I found no panic, and no volume or
verdict that breaks the written rules.

### What I tried
- 1,200 random sites with hillsides, older pits, tips and layers, of which 923 gave a design. Each was
  also run mirrored at national grid coordinates, and its road, rim and sections were read back from the
  SVG. The coarse surveys were run again on a 5 m grid.
- The totals of 32 pits with a 0.5 m road, against a model of my own that allows for one lap. Two whose
  roads make several laps dug up to 2% more, and the rest agreed.
- `--round` 2, 7, 1000 and 10000 on 155 sites, against the unrounded run, and bad values of N.
- A margin that's met exactly or missed by a millimetre, sheer walls, 1 in 1 and 1 in 100, layers a
  millimetre thick, tiny floors, outlines of 5,000 corners, keyhole boundaries and markup in names.
- A site file that's cut short, doubled, piped or inside the output folder, links, a failed write, and
  two runs at once. The example on 3.2 million levels takes 3 s.

The inputs below are changes to this site:

```json
{
  "floor": {"level": 70, "outline": [[-40, -40], [40, -40], [40, 40], [-40, 40]]},
  "wall": {"step_height": 10, "slope_degrees": 45, "ledge_width": 5},
  "road": {"width": 12, "one_in": 10},
  "boundary": {"margin": 20, "outline": [[-200, -200], [200, -200], [200, 200], [-200, 200]]},
  "ground": {"south_west": [-200, -200], "spacing": 400, "levels": [[100, 100], [100, 100]]}
}
```

"A 10 m grid" is the same ground with a `spacing` of 10, so it has 41 rows of 41 levels, all 100 unless
they're given.

### Bugs, worst first

**1. On a sheer wall, a section joins two laps of the road, and draws the road up the face between.**
- Input: the floor at 50 with its corners at ±15, `step_height` 25, `slope_degrees` 90, a road `width`
  of 8, and `--starts 1`.
- Right: each lap that's cut is marked as a level road, with its own level. NOTES.md says that the road is
  level from side to side. At 89 degrees, each section does have six such marks.
- Seen: on the east side of section A, the laps at 53.7 and 67.7 m are one orange road that climbs the
  14 m face, labelled only `67.7`. Section B has four marks for six laps. The design is accepted.

**2. Where the road's edge overhangs an older pit, a section draws the road running down into it.**
- Input: a 10 m grid with 40 at E 0, N -40 (row 25, column 21) and at E -40, N 0 (row 21, column 17), and
  `--starts 1`.
- Right: README.md lets the edge hang there, but the road is still level from side to side. So all that's
  marked as road at the south end of section B should be at 72.7 m.
- Seen: the inner quarter of the orange road plunges 16 m down the old pit's side, to about 56.6 m. That's
  13 m below the floor, where no part of the road is. The design is accepted.

**3. A boundary that only touches itself is refused as crossing itself.**
- Input: the boundary's outline
  `[[-200,-200], [200,-200], [200,150], [0,199.8], [200,160], [200,199.6], [-200,200]]`.
- Right: a design. The corner `[0, 199.8]` is exactly the middle of the northern side, and README.md says
  that a boundary "may touch itself". With 199.9 and 199.8 in place of 199.8 and 199.6, it's accepted.
- Seen: exit code 2, and `the boundary crosses itself at E 0.0, N 199.8`. Of 39 such outlines, 8 were
  refused.

### For the owner to decide

README.md or NOTES.md allows each of these, but they could hurt.
- **Should a hollow on a neighbour's land let a road end deep in the pit?** Move the boundary's south side
  to N -98, with a margin of 5, and use a 10 m grid with 70 at E 30, N -50 and at E 30, N -100. The
  accepted road is 71 m long, and ends in the first hole at 75.6 m, with 24 m of wall above it that steps
  back sheer. Its "way on" is the second hole, over the line. Without that one, the road reaches 100 m and
  the pit digs 521,001 m3, not 464,293. A road that stops short digs least, so it's the one that's chosen,
  and the report gives no warning.
- **Should a road that ends on a cliff be accepted with no warning?** Use a 20 m grid that's 20 from E 60
  eastward. The accepted road is 25 m long and ends at 71.2 m, on the face of an 80 m cliff, 51 m above its
  foot. Its outer edge is about 24 m in the air.
- **Should a gap in the survey that's written as 0 or -999 be noticed?** Use a 20 m grid with one at E 0,
  N 0. It's taken for a hole, and the total falls from about 524,000 m3 to 495,418 or 478,645.
- **Should a folder be able to hold two verdicts?** After an accepted run, make `section-b.svg` a folder,
  and run a rejected site. That exits with 3, and leaves a REJECTED plan beside an ACCEPTED report. Two
  runs at once into one folder also mixed their verdicts, in 3 tries of 40, and gave no message.
- **Should rounded rows be the nearest, or add up?** This is NOTES.md's open question, and it isn't rare.
  With `--round 1000`, 87 of 155 sites had a level that wasn't the nearest multiple, which the ticket asks
  for. With `--round 10000`, README.md's overburden of 325,969 is shown as 320,000.

## 2027-01-08, at dcc60ca

Two more bugs: one changes the volume and the verdict for a finely drawn floor, and the other is in the
plan's labels. I found no panic. The code hasn't changed since the review above, so its bugs still stand.

### What I tried
- 2,000 random sites with numbers from across their whole ranges, and at their ends. Of those, 1,747 gave
  a design, all with well-formed SVG. One, with 200 m ledges on 0.5 m steps, was stopped after 20 s.
- 983 designs on level and rolling ground, checking both sections for sheer drops and tilted roads. One
  showed that bug 2 above needs no older pit: the road's outer half is drawn 5 m down a hillside.
- The same sites with a far-off peak, which changed no report, and with a corner added to the middle of
  each side of the floor. On six, that changed a trial's road by over 100 m. Each of those roads only
  grazes the ground, and the two agree once the ground is 0.2 m higher or lower. That may explain any
  difference between a site and its mirror image too.
- Round floors of 36 to 10,000 corners, long and sharp floors, `--starts 1000`, and noisy 0.5 m and 1 m
  surveys with trees or a benched older pit. The slowest took 31 s, for 4 million levels and a boundary of
  3,000 corners. I looked at ten of the plans in a browser.
- A byte order mark, other encodings, repeated and misspelt keys, odd Unicode in names, odd ways to write
  `one_in`, empty outlines, an empty folder name, and a full disk for the printed report.
- A ridge narrower than the 0.1 m probes. Its tip is missed, but that was only 5 cm above a ledge.

The inputs are changes to the site in the review above.

### Bugs, worst first

**1. A floor with thousands of corners gets a much longer road and a larger pit, and may be rejected.**
- Input: `one_in` 20, a margin of 102, and a round floor of radius 20 m with a corner at every tenth of a
  degree, as a drawing program might export it. Corner k of 3,600 is `[20 cos a, 20 sin a]`, where a is
  k / 10 degrees, to nine decimals.
- Right: about what the same circle gives with 360 corners, which is within a millimetre of it. That's a
  road of 757 m and 373,237 m3, accepted with 104 m clear. NOTES.md lets the road be only "a little
  gentler than the limit".
- Seen: a road of 968 m and 444,618 m3, which is 19% more, and it's REJECTED with 101.382 m clear. With
  10,000 corners it's 1,685 m and 721,529 m3. Nothing warns of it. At 1 in 12, the 3,600 corners dig 11%
  more. Up to 720 corners, the difference was under 2%.

**2. The plan prints levels over each other, and under the starts' marks.**
- Input: a 10 m grid with an older pit at 70, in rows 7 to 11 of columns 6 to 10.
- Right: levels that can be read. NOTES.md says that the plan "keeps the lower of two labels that would
  overlap".
- Seen: the 14 contour labels from 72 to 98 are heaped within 23 pixels, with the highest on top. So
  nothing says how deep the older pit is. A bowl with 45 degree sides gives a smear of digits too.
- Also: with the floor at 40, and steps of 5 m at 70 degrees with 3 m ledges, the mark for start 5 covers
  part of the ledge's `45`. On a floor of 20 m by 600 m, a start's mark covers part of `floor 70 m`.

### For the owner to decide

README.md names both of these gaps, and the review above didn't try them.
- **Should a pit be rejected where nothing is dug near the line?** Use a 10 m grid that's 160 wherever N is
  at least 80 + E / 2, and 80 elsewhere. Add `[-100,-200], [-95,-10], [-90,-200]` after the boundary's
  first corner. The design is rejected with 8.756 m clear, though that spur is 34 m from any digging, and
  the margin is 20 m. About 110 m of the rim is drawn red, of which about 36 m is in the margin.
- **Should a road be accepted when its whole end is in the air?** Use a 0.5 m grid that's 20 where E is at
  least 0.5 and N is at most -42, and `--starts 1`. The chosen road is 41 m long, and ends at 72.8 m with
  its centre 52.8 m above the ground, half a metre past the brink. It's accepted with no warning. A road
  that *starts* more than 1 m above the ground is a dead end.

# Reviews

## 2027-01-07, of e101adf
**No bug found.**

### What I tried
- 9,500 requests at `--grid 8`, against a separate model of the search: knees, near-hinges, slides,
  poses built from a known linkage, slots, points, marks and given `layers`. It agreed on the pivots,
  the order and the gaps of all 2,443 linkages, and on the spacer and overshoot counts of the rest.
- The drawings of 1,246 of those, with test/cardboard.py's measurements, and moved through 1,000
  steps each. No part left the swept outline. I also looked at a marked knee in a browser.
- 600 requests at 0.001 to 5,000 times the size, with hair-thin links, marks a kilometer away and
  repeated regions. None panicked, hung or drew a NaN.
- 2,000 clusters of two or three marks. No names came out swapped.
- Bad marks of many kinds, repeated fields, a byte order mark, other encodings, a file cut short or
  doubled, a pipe, symbolic links, and odd names for `--out`.
- Large requests. 1,000 `covers` around the shin take 15 s to draw. 10,000 marks slow a search in
  which nothing can be stacked from 0.4 s to 19 s. The example takes 19 s at `--grid 170`.

### For the owner to decide
Each of these is allowed by README.md or NOTES.md, but could hurt. "The knee" is examples/knee.json.

1. **The shin may turn the long way to a pose, with no warning.** Give the poses (0, 0, 0°),
   (-15.3, -14.2, 123.6°) and (27.2, 22.2, -169.5°), a box of ±300 mm on the thigh, the points
   (-14, -46) and (44, -58) on the shin, `min_joint_angle` 2, and `layers` thigh, bar, bar, shin. The
   shin goes on to +190.5°, which is 66.9° past the greatest angle given, and no overshoot is printed.
   I only saw this where two poses' angles differ by over 180°. Should the printout say so?
2. **A spacer that's called clear may rub between steps.** Give the poses (0, 0, 0°),
   (-5.6, 0.8, 16.8°) and (-15.6, 6.5, 40.7°), the same box, the points (-31, -6) and (29, -8) on the
   shin, `min_joint_angle` 0.1, `link_width` 27.4, and `layers` bar, thigh, shin, bar. Pin C's spacer
   is "0.01 mm clear", but goes 0.17 mm into the thigh plate. Only bar AB is held to 1° a step, so
   this 41° swing gets just 8 steps. No gap that I measured was off by more than 0.2 mm. Should the
   steps be finer where the shin turns fast?
3. **A cross can spoil a pivot's letter or a hole distance.** On the knee, a shin mark at [35.6, 38]
   makes the C look like a G, and a thigh mark at [-14.5, 23.6] hides a digit of "30.14 mm". The
   captions are right, but they're cut away. Should the writing move aside?
4. **A name can be as near another mark's cross as its own.** On the knee's thigh, put s1 at [0, 70]
   and s2 at [0, 77]. "s1" is written halfway between the crosses, though there's room below its own.
   Marks s1, s2 and s3 in a row, 3.5 mm apart, read "s1s2s3". Should names keep farther off?
5. **A mark named A, B, C or D is refused,** though the ticket allows any letter. That's the open
   question in NOTES.md.
6. **"One pin there will do" ignores the regions.** Give the knee the poses (200, -60, 0°),
   (140, 0, -90°) and (200, 60, -180°). It advises a pin at (200, 0), far outside the thigh's region,
   and doesn't say so.
7. **A failed save leaves one design's templates beside another's sweep.** I saw it with a folder in
   the place of poses.svg. It exits with 3, but nothing in the drawings shows the mix.

## 2027-01-07, second review, of a82014f
**No bug found,** but limit 1 below is much worse than the first review measured: a hinge that's
stacked as told can lock before its third pose.

### What I tried
- 80,000 knees and slides, in search of linkages with few checked steps. I moved 14,000 of them
  through 600 steps each. The overshoot never went more than 0.01° past its limit, but see limit 1.
- 5,000 knees mirrored for the other leg, run backward, and with whole turns added to their angles.
  Each gave the same exit code and flattest angle every way.
- 600 requests without marks, against a build from before marks. Printouts and drawings were the same,
  byte for byte. The 24 given cases pass too.
- 1,449 drawings in a browser, measuring the text as it's really set. None left its page. A few labels
  overlap: "B3" and "C1" in poses.svg, a long name and the hole distance on a tight plate, and an
  axis's "y" and the caption when `link_width` is 6 to 12.
- The printed size, area and outward error of 200 sweeps, against my own measurements. They agree.
- Following the advice after "no linkage", the example at every grid from 2 to 61, nearly equal
  poses, huge angles, 21 more odd lists of marks, two runs at once, and a kill while saving.

### For the owner to decide
README.md or NOTES.md allows each of these, or makes no promise about it.

1. **The shin plate can pass right through a pin that's called clear.** This request has the default
   sizes and grid, and no `layers`:

       {"poses": [{"x": 0, "y": 0, "angle": 0}, {"x": -1.2, "y": -3.1, "angle": -30},
                  {"x": 3, "y": 0.2, "angle": -60}],
        "thigh": {"regions": [{"shape": "box", "x": [-250, 250], "y": [-250, 250]}]},
        "shin": {"regions": [{"shape": "box", "x": [-30, 30], "y": [-30, 30]}], "covers": [[0, -300]]},
        "min_joint_angle": 5}

   It prints "It reaches the three poses in order" and "on pin A in layer 3, 7.08 mm clear". But the
   shin plate is on one side of pin A in pose 2, and on the other in pose 3. Measured on the saved
   templates, it hits the spacer at -53°, and at -56° the pin is 8 mm inside it. So the hinge can't
   reach pose 3 in that order. The same linkage moves freely as thigh, bar, bar, shin.

   Bar AB is long and hardly turns, so the 60° swing gets just 8 checked steps. Among knees like this
   one, a spacer hit something in 115 of 1,435 with `layers` thigh, bar, shin, bar, and in 1 of 1,447
   without `layers`. One was called 26.71 mm clear. I don't count it as a bug only because the ticket
   for stacking accepts that gaps are measured at the checked steps alone. Should a step also limit
   how far the shin moves?
2. **Two runs that save in one folder can mix their drawings, and both exit with 0.** Run the knee
   with `min_hole_distance` 30 and 20 at once, at `--grid 20`. In 35 of 60 tries the folder had
   drawings of both designs. README.md only warns of a run that's stopped or exits with 3.
3. **A finer grid can lose a linkage.** With `min_joint_angle` 36, the knee has one at `--grid 32`,
   36.8° from flat. At 40 it has none, and says to try a finer grid. At 50 it still has none. README.md
   only says that a finer grid may do better. Should it say that it may also do worse?
4. **A search in which nothing can be stacked can take 40 s at the default grid,** with no sign of
   progress. Give the poses (0, 0, 0°), (20, 10, 0°) and (30, 30, 0°), a box of ±200 mm on each plate,
   `min_joint_angle` 10, `layers` bar, thigh, shin, bar, and `link_width` 60. At the default width it
   takes 1.2 s, so that's 33 times as long, where README.md says twenty.

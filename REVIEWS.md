# Reviews

## 2027-01-07, of e101adf
**No bug found.**

### What I tried
- 9,500 requests at `--grid 8`, against a separate model of the search: knees, near-hinges, slides,
  poses built from a known linkage, slots, points, marks and given `layers`. It agreed on the pivots,
  the order and the gaps of all 2,443 linkages, and on the spacer and overshoot counts of the rest.
- The drawings of 1,246 of those, with test/cardboard.py's measurements, and moved through 1,000
  steps each. No part left the swept outline. I also looked at a marked knee in a browser.
- 600 requests at 0.001 to 5,000 times the size, with hair-thin links, marks a kilometer away and
  repeated regions. None panicked, hung or drew a NaN.
- 2,000 clusters of two or three marks. No names came out swapped.
- Bad marks of many kinds, repeated fields, a byte order mark, other encodings, a file cut short or
  doubled, a pipe, symbolic links, and odd names for `--out`.
- Large requests. 1,000 `covers` around the shin take 15 s to draw. 10,000 marks slow a search in
  which nothing can be stacked from 0.4 s to 19 s. The example takes 19 s at `--grid 170`.

### For the owner to decide
Each of these is allowed by README.md or NOTES.md, but could hurt. "The knee" is examples/knee.json.

1. **The shin may turn the long way to a pose, with no warning.** Give the poses (0, 0, 0°),
   (-15.3, -14.2, 123.6°) and (27.2, 22.2, -169.5°), a box of ±300 mm on the thigh, the points
   (-14, -46) and (44, -58) on the shin, `min_joint_angle` 2, and `layers` thigh, bar, bar, shin. The
   shin goes on to +190.5°, which is 66.9° past the greatest angle given, and no overshoot is printed.
   I only saw this where two poses' angles differ by over 180°. Should the printout say so?
2. **A spacer that's called clear may rub between steps.** Give the poses (0, 0, 0°),
   (-5.6, 0.8, 16.8°) and (-15.6, 6.5, 40.7°), the same box, the points (-31, -6) and (29, -8) on the
   shin, `min_joint_angle` 0.1, `link_width` 27.4, and `layers` bar, thigh, shin, bar. Pin C's spacer
   is "0.01 mm clear", but goes 0.17 mm into the thigh plate. Only bar AB is held to 1° a step, so
   this 41° swing gets just 8 steps. No gap that I measured was off by more than 0.2 mm. Should the
   steps be finer where the shin turns fast?
3. **A cross can spoil a pivot's letter or a hole distance.** On the knee, a shin mark at [35.6, 38]
   makes the C look like a G, and a thigh mark at [-14.5, 23.6] hides a digit of "30.14 mm". The
   captions are right, but they're cut away. Should the writing move aside?
4. **A name can be as near another mark's cross as its own.** On the knee's thigh, put s1 at [0, 70]
   and s2 at [0, 77]. "s1" is written halfway between the crosses, though there's room below its own.
   Marks s1, s2 and s3 in a row, 3.5 mm apart, read "s1s2s3". Should names keep farther off?
5. **A mark named A, B, C or D is refused,** though the ticket allows any letter. That's the open
   question in NOTES.md.
6. **"One pin there will do" ignores the regions.** Give the knee the poses (200, -60, 0°),
   (140, 0, -90°) and (200, 60, -180°). It advises a pin at (200, 0), far outside the thigh's region,
   and doesn't say so.
7. **A failed save leaves one design's templates beside another's sweep.** I saw it with a folder in
   the place of poses.svg. It exits with 3, but nothing in the drawings shows the mix.

# Notes

## Open questions
- **Which joints does the allowed angle cover?** SPEC.md says "joints", so it covers all four, and
  both ways of lying flat: folded shut (0°) and stretched straight (180°). A textbook would limit
  only the transmission angle, at one joint. That accepts more linkages, but supposes a motor on one
  link, and a knee is pushed from the shin.
- **Do the regions limit the moving pivots too?** Taken as yes. The thigh plate has regions for the
  fixed pivots, and the shin plate has its own for the attachment points.
- **Which linkage is chosen, if several work?** The one whose flattest joint stays farthest from
  flat.
- **May the shin turn past the first or the last pose's angle?** Today it may, with no warning. Take
  the poses (0, -60, 0°), (-32, -35, -7°) and (-37, -35, -31°), regions of ±80 mm and an allowed
  angle of 10°. The chosen linkage first turns the shin 9° the other way, which would overextend a
  knee. The alternative is to reject such linkages.
- **Should a bar have to clear the other bar's pins?** Today it needn't. With `min_hole_distance` at
  10, the example's bars pass 8.3 mm from the middle of a pin, and need 10 mm if the pin goes through
  their layer. Checking this needs the order of the layers, and would reject more linkages.
- **Should both plates be able to have regions that are just lines?** Today that nearly always gives
  "no linkage", at any `--grid`, even if one exists. The alternative is to solve along the lines.
- **Should a joint that's exactly at the allowed angle always pass?** Today rounding decides, so an
  exact 45° may be rejected at 45, and printed as 44.9°. The alternative is to allow a millionth of a
  degree, which would loosen rule 2 by that much.
- **Should the three drawings be replaced all together?** Today a run that's stopped or exits with 3
  can leave new templates beside an old sweep, and nothing in the drawings shows it.

## Rules that must always hold
1. The chosen linkage reaches all three poses, in order, without being taken apart. Its links
   keep their lengths, and A and D stay put.
2. No joint of it folds flatter than the allowed angle at any checked step.
3. Each pivot letter appears on exactly two links, beside a hole, and those two holes meet when the
   links are pinned together.
4. Every pivot sits in a region that I allowed.
5. The templates are full size: the holes are as far apart on paper as their labels say.
6. No moving part ever leaves the outline of the swept space.
7. No link's holes are closer than `min_hole_distance`.

## Other rules
- The steps turn bar AB one way, by at most 1° each, and the three poses are among them.
- A pose's angle counts modulo 360°. Between the poses, the shin plate goes wherever the linkage
  takes it, which may be past the first or the last pose's angle.
- Two poses are equal if they have the same x and y, and angles within a millionth of a degree.
- A is never to the right of D. Of equally good linkages, the one whose A is farthest left wins.
  Linkages are equally good if their flattest angles round to the same millionth of a degree.
- A region includes its edge, and may be just a line or a point. That suits one of the plates at a
  time, since the other end of each bar is worked out and needs some room.
- A plate is the smallest convex shape that leaves its margin around its holes, its origin and its
  `covers`. It may reach outside the regions, which only limit pivots.
- A pivot's letter goes below its hole, or between the holes if it can be larger there. It shrinks
  to stay on the link, down to a quarter of its size. If there's no 1.2 mm of cardboard for even
  that, it's written full size over the edge.
- A link's caption always gives its hole distance. It's also written on the link, where the outline
  may cut it if the link is under 3 mm wide, or under 10 mm wide with less than 25 mm of cardboard
  between its holes. On so short a link, a hole over 5 mm may cut it too.
- The templates go on the smallest of A4 to A0 that holds them upright, or else on a larger page.
  They're never scaled or split. The other two drawings are as large as their contents.
- The swept outline leaves out the thigh plate, and errs outward by about 1/600 of its longer side.
- Lengths are printed to 0.01 mm. Angles from flat are rounded down to 0.1°, so an exact 45° may
  be printed as 44.9°.
- A request is refused if it has an unknown field, two equal poses, a coordinate or a size beyond a
  kilometer, a width, diameter or distance under 0.01 mm, a `min_joint_angle` under 0.1° or from 90°
  up, or a hole as large as `link_width` or `min_hole_distance`.
- A run that finds no linkage saves nothing, and leaves any earlier drawings. Each file is replaced
  whole, but a run that's stopped or exits with 3 may have replaced only some of the three.

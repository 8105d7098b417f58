# Notes

## Rules that must always hold
1. The chosen linkage reaches all three poses, in order, without being taken apart. Its links
   keep their lengths, and A and D stay put.
2. No joint of it folds flatter than the allowed angle at any checked step.
3. Each pivot letter appears on exactly two links, beside a hole, and those two holes meet when the
   links are pinned together. So a mark named A, B, C or D is refused, on both plates, while names
   such as `a`, `A1` and `AB` are allowed.
4. Every pivot sits in a region that I allowed, or within a millionth of a millimeter of one.
5. The templates are full size: the holes are as far apart on paper as their labels say.
6. No moving part ever leaves the outline of the swept space.
7. No link's holes are closer than `min_hole_distance`.
8. At no checked step does the chosen linkage turn the shin more than `max_overshoot` past the poses.
9. When I stack the links as I'm told, no spacer overlaps a link or another spacer anywhere
   between pose 1 and pose 3.
10. Among those that the search tries, edges included, no linkage that keeps every rule, in some
    allowed order, is passed over for a worse one, or for "no linkage". The flattest joint alone
    decides which is better, since overshoot and stacking only reject. Two linkages tie if their
    flattest angles round to the same millionth of a degree.
11. Each mark that's printed is on its own plate's template, where I put it, with its name.

## Other rules

### The request
- A request is refused if it has an unknown field, a null, two equal poses, a coordinate or a size
  beyond a kilometer, a width, diameter or distance under 0.01 mm, a `min_joint_angle` under 0.1° or
  from 90° up, or a hole as large as `link_width` or `min_hole_distance`.
- A pose's angle counts modulo 360°. Two poses are equal if they have the same x and y, and angles
  within a millionth of a degree.
- `min_joint_angle` has no tolerance, so rounding may reject a joint that's exactly at it.

### The printout
- Lengths are printed to 0.01 mm. Angles from flat are rounded down to 0.1°, so an exact 45° may be
  printed as 44.9°, and overshoot is rounded up to 0.1°.
- Gaps are rounded down to 0.01 mm, both to compare and to print. One that's short by at most a
  millionth of a millimeter isn't counted as short.
- If two orders have as many spacers and the same least gap, they're compared from the bottom up, and
  the link that's listed first under "Hole distances" wins.
- Spacers are listed by layer, and then by letter.

### When there's no linkage
- Nothing is saved, and any earlier drawings are left.
- A pair only counts as turning the shin too far if it has no other fault. It only counts as running
  into a spacer if it has no other fault except perhaps overshoot. A pair that folds too flat may
  have either fault as well, so a rerun at the best angle from flat can still fail.
- Poses that turn about one point, within 0.01 mm, are told to use one pin. That pin is judged like
  any pivot, and if either plate's regions rule it out, the message says whose. If any pair failed
  only on overshoot or its spacers, or both, the counts are given instead.
- If both plates' regions are only lines and points, it says to widen one plate's regions, and
  doesn't suggest a finer grid.

### The drawings
- A plate is the smallest convex shape that leaves its margin around its holes, its origin, its
  `covers` and its `marks`. It may reach outside the regions, which only limit pivots.
- A link's caption always gives its hole distance and its layer. The spacers follow the links, each
  under a caption with its pin and layer. No letter goes on a ring.
- The templates go on the smallest of A4 to A0 that holds them upright, or else on a larger page.
  They're never split. The other two drawings are as large as their contents.
- The swept outline errs outward by about 1/600 of its longer side.
- Each file is replaced whole.

### Where writing goes on a link
- **A pivot's letter** goes below its hole, or between the holes if it can be larger there. It
  shrinks to stay on the link, down to a quarter of its size. If there's no 1.2 mm of cardboard for
  even that, it's written full size over the edge.
- **The hole distance** is written on the link too. The outline may cut it if the link is under 3 mm
  wide, or under 10 mm wide with less than 25 mm of cardboard between its holes. On so short a link,
  a hole over 5 mm may cut it as well.
- **Either one moves** only if a cross's middle is within 2.2 mm of it, and keeps its size and tilt.
  A letter goes round its hole, and then farther out. The distance goes to the nearest clear place,
  anywhere on the plate. Both keep off the axes and the dashed line if they can. With no clear
  place, each takes the one that's farthest from a cross. The axes' own labels never move.
- **A mark's name** goes above, below or to one side of its cross, wherever it stays on the plate and
  clear of the holes, and then of other writing and crosses. For that it may go 2 mm farther out, or
  as far as it takes to get past a hole. Of the places that are 1 mm nearer its own cross than any
  other, middle to middle, it takes one that's 2 mm nearer, by its edge too, or comes closest to
  that. Earlier marks choose first, but give way to a later one that has nowhere else to go. A name
  that gets no such place would rather be hard to tell apart than cover other writing or a cross.
  It's never shrunk, and if it runs over the edge it gets room on the sheet.

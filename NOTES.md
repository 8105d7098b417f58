# Notes

## Open questions
- **Which joints does the allowed angle cover?** SPEC.md says "joints", so it covers all four, and
  both ways of lying flat: folded shut (0°) and stretched straight (180°). A textbook would limit
  only the transmission angle, at one joint. That accepts more linkages, but supposes a motor on one
  link, and a knee is pushed from the shin.
- **Do the regions limit the moving pivots too?** Taken as yes. The thigh plate has regions for the
  fixed pivots, and the shin plate has its own for the attachment points.
- **Which linkage is chosen, if several work?** The one whose flattest joint stays farthest from
  flat.

## Rules that must always hold
1. The chosen linkage reaches all three poses, in order, without being taken apart.
2. No joint of it folds flatter than the allowed angle at any checked step.
3. Each pivot letter appears on exactly two links.
4. Every pivot sits in a region that I allowed.
5. The templates are full size: the holes are as far apart on paper as their labels say.
6. No moving part ever leaves the outline of the swept space.

// What a link has on it before any writing: its edge and holes, its marks' crosses and its axes.
import ../geometry { Point, Pose, point }
import ../parts { Part }
import ../request { Mark }
import ../shape { Bounds }

pub type HoleRadius = F64 where 0.0 <= it <= 5e5

// Writing has to clear the line that's drawn along an edge or a hole.
pub const cut_allowance = 0.2

const upright = Pose { origin: point(0.0, 0.0), x_axis: point(1.0, 0.0) }

// Whether cutting the part out or punching its holes would take away some of this space, which
// lies on the part in `pose`.
pub fn is_cut(space: Bounds, part: Part, hole_radius: F64, pose: Pose = upright) -> Bool {
  (limit, reach) = (part.shape.margin - cut_allowance, hole_radius + cut_allowance)
  space.corners().any(corner => part.shape.polygon_distance(pose.place(corner)) > limit)
    or part.holes.any(hole => space.distance_to(pose.locate(hole.center)) < reach)
}

// How far each arm of a mark's cross reaches.
pub const cross_reach = 1.5

pub fn cross_bounds(mark: Mark) -> Bounds { Bounds.of([mark.spot()]).grown(cross_reach) }

// A plate's axes are pencil lines from its origin, each with its name just past its tip.
pub table Axis | tip: Point      | name_spot: Point {
  x            | point(5.0, 0.0) | point(6.2, 0.0)
  y            | point(0.0, 5.0) | point(0.0, 6.8)
}

// Returns upright rectangles that cover the axes and their names. A mark's name keeps out of these.
pub fn axis_spaces() -> List<Bounds> {
  Axis.all.map(axis => Bounds.of([point(0.0, 0.0), axis.name_spot]).grown(1.2))
}

// Returns points along a plate's pencil lines, which are the dashed one between its holes and its
// axes. Letters and hole distances keep off these. They can't use `axis_spaces`, since they're
// round or tilted, and only know how far they are from a point.
pub fn pencil_dots(part: Part) -> List<Point> {
  lines = [(part.holes[0].center, part.holes[1].center)]
    + Axis.all.map(axis => (point(0.0, 0.0), axis.name_spot))
  lines.flat_map(((from, to)) => List.filled_by(101, i => from.mix(to, F64(i) / 100.0)))
}

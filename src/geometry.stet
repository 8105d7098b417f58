// Plane geometry. Lengths are in millimeters, y points up, and angles run counterclockwise.
import vectors { Vec2 }

pub type Point = Vec2<F64>

pub fn point(x: F64, y: F64) -> Point { Point { x, y } }

pub fn distance(from: Point, to: Point) -> F64 { (to - from).length() }

// Returns the unit vector at this angle from the x axis.
pub fn direction(radians: F64) -> Point { point(radians.cos(), radians.sin()) }

// Where a rigid part is: its own origin, and the unit vector along its own x axis.
pub data Pose { origin: Point, x_axis: Point }

pub fn Pose.new(x: F64, y: F64, degrees: F64) -> Pose {
  Pose { origin: point(x, y), x_axis: direction(degrees.floor_mod(360.0).to_radians()) }
}

// Returns where a point of the part is when the part is in this pose.
pub fn Pose.place(self, on_part: Point) -> Point { @origin + on_part.rotate(@x_axis) }

// Returns the point of the part that lies over `place`. This undoes `Pose.place`.
pub fn Pose.locate(self, place: Point) -> Point {
  offset = place - @origin
  point(@x_axis.dot(offset), @x_axis.cross(offset))
}

// Returns the place that a part turns about to get from one pose to the other, or none if it only
// slides.
pub fn Pose.turning_center(self, other: Pose) -> Point? {
  swing = @x_axis - other.x_axis
  shift = other.origin - @origin
  on_part = point(swing.dot(shift), swing.cross(shift)) / swing.length_squared()
  if on_part.is_finite() { @place(on_part) } else { none }
}

// Returns the center of the circle through three points, or none if they're in a line.
pub fn circle_center(first: Point, second: Point, third: Point) -> Point? {
  u = second - first
  v = third - first
  offset = (v * u.length_squared() - u * v.length_squared()).perpendicular() / (2.0 * v.cross(u))
  if offset.is_finite() { first + offset } else { none }
}

pub type Side = left | right

// Returns where two bars meet, if one is pinned at `from` and the other at `to`. They can meet on
// either side of the line between their pins. Returns none if they can't reach each other.
pub fn meeting_point(from: Point, from_bar: F64, to: Point, to_bar: F64, side: Side) -> Point? {
  gap = distance(from, to)
  along = (from_bar * from_bar - to_bar * to_bar + gap * gap) / (2.0 * gap)
  height = (from_bar * from_bar - along * along).sqrt()
  if not height.is_finite() { return none }
  from + point(along, if side is :left { height } else { -height }).rotate((to - from) / gap)
}

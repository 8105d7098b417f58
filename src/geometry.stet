// Plane geometry. Lengths are in millimeters, y points up, and angles run counterclockwise.
import vectors { Vec2 }

part proofs/geometry

pub type Point = Vec2<F64>

pub fn point(x: F64, y: F64) -> Point { Point { x, y } }

pub fn distance(from: Point, to: Point) -> F64 { (to - from).length() }

// Proofs about rounding need a limit on coordinates.
pub spec fn is_in_range(spot: Point) -> Bool { spot.x.abs() <= 1e8 and spot.y.abs() <= 1e8 }

// No request can take a pivot past this limit, and a bar between two such pivots is still in range.
pub fn is_near_origin(spot: Point) -> Bool { spot.x.abs() <= 3e7 and spot.y.abs() <= 3e7 }

// Whether two points are within `error` of each other, both across and up.
pub spec fn is_within(first: Point, second: Point, error: F64) -> Bool {
  (first.x - second.x).abs() <= error and (first.y - second.y).abs() <= error
}

// Whether two points are far enough apart for the direction between them to be exact.
pub spec fn has_direction(from: Point, to: Point) -> Bool {
  is_in_range(from) and is_in_range(to) and distance(from, to) >= 0.005
}

// This leaves room for rounding, so that there's a direction from either point to the other.
pub spec fn are_apart(from: Point, to: Point) -> Bool {
  is_in_range(from) and is_in_range(to) and distance(from, to) >= 0.008
}

pub spec fn is_short(vector: Point) -> Bool {
  vector.x.abs() <= 1.0000001 and vector.y.abs() <= 1.0000001
}

pub spec fn is_unit(vector: Point) -> Bool {
  is_short(vector) and (vector.length_squared() - 1.0).abs() <= 1e-14
}

// Returns the unit vector that points from one point to another.
pub fn toward(from: Point, to: Point) -> Point {
  claim if has_direction(from, to) {
    is_unit(result)
      and distance(from, to) <= 3e8
      and is_within(from + result * distance(from, to), to, 1e-6)
  }

  length = distance(from, to)
  if not (length > 0.0) { panic("a link's holes are apart") }
  (to - from) / length
}

// Returns the unit vector at this angle from the x axis.
pub fn direction(radians: F64) -> Point { point(radians.cos(), radians.sin()) }

// Whether a vector points strictly between two others, the short way round. Those are equally long.
pub fn points_between(way: Point, from: Point, to: Point) -> Bool {
  from.cross(way) * way.cross(to) > 0.0 and way.dot(from + to) > 0.0
}

// Where a rigid part is: its own origin, and the unit vector along its own x axis.
pub data Pose { origin: Point, x_axis: Point }

pub fn Pose.new(x: F64, y: F64, degrees: F64) -> Pose {
  Pose { origin: point(x, y), x_axis: direction(degrees.floor_mod(360.0).to_radians()) }
}

// Returns where a point of the part is when the part is in this pose.
pub fn Pose.place(self, on_part: Point) -> Point { @origin + on_part.rotate(@x_axis) }

// Whether a part's two points are as far apart as two places, but for rounding.
pub spec fn spans(from: Point, to: Point, from_place: Point, to_place: Point) -> Bool {
  are_apart(from, to)
    and are_apart(from_place, to_place)
    and (distance(from_place, to_place) - distance(from, to)).abs() <= 0.0011
}

// Returns the pose that lays a part's points `from` and `to` on two places that they span.
pub fn Pose.laying(from: Point, to: Point, from_place: Point, to_place: Point) -> Pose {
  claim if spans(from, to, from_place, to_place) {
    is_rigid(result.x_axis)
      and is_within(result.place(from), from_place, 0.002)
      and is_within(result.place(to), to_place, 0.002)
  }

  (own, placed) = (toward(from, to), toward(from_place, to_place))
  x_axis = turn_between(own, placed)
  spec (length, gap) = (distance(from, to), distance(from_place, to_place))
  proof if spans(from, to, from_place, to_place) {
    both_land(from, to, from_place, to_place, own, placed, x_axis, length, gap)
  }

  Pose { origin: from_place - from.rotate(x_axis), x_axis }
}

// Whether turning a part by this vector leaves its size alone.
pub spec fn is_rigid(turn: Point) -> Bool { (turn.length_squared() - 1.0).abs() <= 1e-12 }

spec fn turns_onto(turn: Point, from: Point, to: Point) -> Bool {
  turn.x.abs() <= 3.0 and turn.y.abs() <= 3.0 and is_within(from.rotate(turn), to, 1e-13)
}

// Returns the rotation that takes one unit vector to another.
fn turn_between(from: Point, to: Point) -> Point {
  claim if is_unit(from) and is_unit(to) { turns_onto(result, from, to) and is_rigid(result) }

  point(from.dot(to), from.cross(to))
}

// Returns the point of the part that lies over `place`. This undoes `Pose.place`.
pub fn Pose.locate(self, place: Point) -> Point {
  offset = place - @origin
  point(@x_axis.dot(offset), @x_axis.cross(offset))
}

// Returns the place that a part turns about to get from one pose to the other, or none if it only
// slides.
pub fn Pose.turning_center(self, other: Pose) -> Point? {
  swing = @x_axis - other.x_axis
  shift = other.origin - @origin
  on_part = point(swing.dot(shift), swing.cross(shift)) / swing.length_squared()
  if on_part.is_finite() { @place(on_part) } else { none }
}

// Returns the center of the circle through three points, or none if they're in a line.
pub fn circle_center(first: Point, second: Point, third: Point) -> Point? {
  u = second - first
  v = third - first
  offset = (v * u.length_squared() - u * v.length_squared()).perpendicular() / (2.0 * v.cross(u))
  if offset.is_finite() { first + offset } else { none }
}

pub type Side = left | right

// Returns where two bars meet, if one is pinned at `from` and the other at `to`. They can meet on
// either side of the line between their pins. Returns none if they can't reach each other.
pub fn meeting_point(from: Point, from_bar: F64, to: Point, to_bar: F64, side: Side) -> Point? {
  gap = distance(from, to)
  along = (from_bar * from_bar - to_bar * to_bar + gap * gap) / (2.0 * gap)
  height = (from_bar * from_bar - along * along).sqrt()
  if not height.is_finite() { return none }
  from + point(along, if side is :left { height } else { -height }).rotate((to - from) / gap)
}

// A four-bar linkage: what its pivots and links are called, and where they are at one moment.
import ./geometry { Point, Pose, distance, is_near_origin }

// The pivots run around the loop. A and D are fixed on the thigh, and B and C ride on the shin.
pub table Pivot | letter: Str | before: Pivot | after: Pivot {
  a             | "A"         | :d            | :b
  b             | "B"         | :a            | :c
  c             | "C"         | :b            | :d
  d             | "D"         | :c            | :a
}

// What a request calls a link. It can't tell the bars apart, since the search decides which is
// which.
pub type Kind = thigh | shin | bar

pub table Link | title: Str    | kind: Kind | from: Pivot | to: Pivot {
  thigh        | "Thigh plate" | :thigh     | :a          | :d
  first_bar    | "Bar"         | :bar       | :a          | :b
  shin         | "Shin plate"  | :shin      | :b          | :c
  other_bar    | "Bar"         | :bar       | :d          | :c
}

// Each pivot letter is on exactly two links, and no link has one letter at both ends.
claim every pivot: Pivot {
  Link.all.count(link => link.from.letter == pivot.letter or link.to.letter == pivot.letter) == 2
}

claim every link: Link { link.from.letter != link.to.letter }

pub fn Link.has(self, pivot: Pivot) -> Bool { @from == pivot or @to == pivot }

// Returns a name such as "Bar AB".
pub fn Link.label(self) -> Text { "{@title} {@from.letter}{@to.letter}" }

// Where the four pivots are at one moment, in the thigh's coordinates.
pub data Position { a: Point, b: Point, c: Point, d: Point }

pub fn Position.at(self, pivot: Pivot) -> Point {
  match pivot {
    :a => @a
    :b => @b
    :c => @c
    :d => @d
  }
}

pub fn Position.is_near_origin(self) -> Bool { Pivot.all.all(pivot => is_near_origin(@at(pivot))) }

// Returns the distance between a link's holes.
pub fn Position.length(self, link: Link) -> F64 { distance(@at(link.from), @at(link.to)) }

// Returns the directions in which a joint's two links leave it.
fn Position.arms(self, pivot: Pivot) -> (Point, Point) {
  (@at(pivot.before) - @at(pivot), @at(pivot.after) - @at(pivot))
}

// Returns the angle between a joint's links in degrees, from -180 to 180. Its sign is the way that
// the joint bends.
pub fn Position.joint_angle(self, pivot: Pivot) -> F64 {
  (back, on) = @arms(pivot)
  back.cross(on).atan2(back.dot(on)).to_degrees()
}

// Returns the shin plate's angle in degrees, give or take an amount that's fixed for each linkage.
// It has no jump at 180° or 360°, since a joint's angle only jumps where the joint lies flat.
pub fn Position.shin_angle(self) -> F64 { @joint_angle(:a) + @joint_angle(:b) }

// Returns how many degrees a joint is from lying flat, whether folded shut or stretched straight.
pub fn Position.angle_from_flat(self, pivot: Pivot) -> F64 {
  angle = @joint_angle(pivot).abs()
  min(angle, 180.0 - angle)
}

// Returns the smallest `angle_from_flat` of the four joints.
pub fn Position.flattest_angle(self) -> F64 {
  min(
    min(@angle_from_flat(:a), @angle_from_flat(:b)),
    min(@angle_from_flat(:c), @angle_from_flat(:d)),
  )
}

pub fn Position.bends_left(self, pivot: Pivot) -> Bool {
  (back, on) = @arms(pivot)
  back.cross(on) < 0.0
}

// A joint can only come to bend the other way by passing through flat, or by being taken apart.
pub fn Position.bends_like(self, other: Position) -> Bool {
  Pivot.all.all(pivot => @bends_left(pivot) == other.bends_left(pivot))
}

// One of the two bars. `fixed` is in the thigh's coordinates, and `attachment` is in the shin's.
pub data Bar { fixed: Point, attachment: Point }

// The first bar runs from A to B, and the other from D to C.
pub data Linkage { first_bar: Bar, other_bar: Bar }

fn Bar.is_near_origin(self) -> Bool { is_near_origin(@fixed) and is_near_origin(@attachment) }

pub fn Linkage.is_near_origin(self) -> Bool {
  @first_bar.is_near_origin() and @other_bar.is_near_origin()
}

// Returns where the pivots have to be for the shin plate to be in this pose.
pub fn Linkage.position(self, shin: Pose) -> Position {
  Position {
    a: @first_bar.fixed,
    b: shin.place(@first_bar.attachment),
    c: shin.place(@other_bar.attachment),
    d: @other_bar.fixed,
  }
}

// Returns how far apart a link's holes have to be for the shin plate to be in this pose.
pub fn Linkage.hole_distance(self, link: Link, shin: Pose) -> F64 {
  (first, other) = (@first_bar, @other_bar)
  match link {
    :thigh => distance(first.fixed, other.fixed)
    :shin => distance(first.attachment, other.attachment)
    :first_bar => distance(first.fixed, shin.place(first.attachment))
    :other_bar => distance(other.fixed, shin.place(other.attachment))
  }
}

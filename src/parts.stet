// The four pieces to cut out.
import ./geometry {
  Point, Pose, are_apart, distance, is_near_origin, is_rigid, is_within, point, points_between,
  spans,
}
import ./linkage { Link, Pivot, Position }
import ./motion { Motion }
import ./request { Mark, Plate, Request }
import ./shape { Shape, corner_for }

pub data Hole { pivot: Pivot, center: Point }

// A link in its own coordinates. A plate's are those of the request, and a bar lies along x.
pub type Part {
  pub readonly link: Link,
  pub readonly holes: [Hole; 2],
  pub readonly shape: Shape,
  pub readonly is_plate: Bool,
  pub readonly marks: List<Mark>,
}
  claim @holes[0].pivot == @link.from and @holes[1].pivot == @link.to
  claim are_apart(@holes[0].center, @holes[1].center)

pub fn Part.has_letter(self, letter: Str) -> Bool {
  @holes[0].pivot.letter == letter or @holes[1].pivot.letter == letter
}

spec fn Part.has_holes_at(self, from: Point, to: Point) -> Bool {
  identical(@holes[0].center, from) and identical(@holes[1].center, to)
}

spec fn measures(from: Point, to: Point, length: F64) -> Bool {
  (distance(from, to) - length).abs() <= 1e-6
}

// Whether the part's holes are as far apart as their pivots are in this position.
spec fn Part.fits(self, position: Position) -> Bool {
  [from, to] = @holes
  spans(from.center, to.center, position.at(from.pivot), position.at(to.pivot))
}

spec fn Part.is_pinned(self, pose: Pose, position: Position) -> Bool {
  is_rigid(pose.x_axis) and every hole in @holes {
    is_within(pose.place(hole.center), position.at(hole.pivot), 0.002)
  }
}

// Whether no link is shorter than any request allows, apart from rounding.
pub spec fn can_be_cut(motion: Motion) -> Bool {
  every link: Link { motion.hole_distance(link) >= 0.0099 }
}

// Returns where a bar's second hole is, if its first is at the origin.
fn bar_end(length: F64) -> Point {
  claim if 0.0099 <= length <= 1e8 {
    are_apart(point(0.0, 0.0), result) and measures(point(0.0, 0.0), result, length)
  }

  point(length, 0.0)
}

// Returns the centers of a link's holes, in its own coordinates.
fn hole_centers(link: Link, motion: Motion) -> (Point, Point) {
  proved require can_be_cut(motion)
  claim are_apart(result.0, result.1) and measures(result.0, result.1, motion.hole_distance(link))
  claim every step in motion.steps {
    spans(result.0, result.1, step.at(link.from), step.at(link.to))
  }

  first = motion.linkage.first_bar
  other = motion.linkage.other_bar
  length = motion.hole_distance(link)
  centers = match link {
    :thigh => (first.fixed, other.fixed)
    :shin => (first.attachment, other.attachment)
    :first_bar | :other_bar => (point(0.0, 0.0), bar_end(length))
  }

  prove every step in motion.steps {
    is_near_origin(step.at(link.from))
      and is_near_origin(step.at(link.to))
      and (distance(step.at(link.from), step.at(link.to)) - length).abs() <= 0.001
  }

  proof geometry.near_points_are_in_range(
    motion.steps[0].at(link.from),
    motion.steps[0].at(link.to),
  )
  prove 0.0099 <= length <= 1e8
  prove are_apart(centers.0, centers.1) and measures(centers.0, centers.1, length)
  prove every step in motion.steps {
    spans(centers.0, centers.1, step.at(link.from), step.at(link.to))
  } by {
    geometry.like_lengths_span(centers.0, centers.1, step.at(link.from), step.at(link.to), length)
  }

  centers
}

fn part_for(link: Link, motion: Motion, request: Request) -> Part {
  proved require can_be_cut(motion)
  claim result.link == link
  claim measures(result.holes[0].center, result.holes[1].center, motion.hole_distance(link))
  claim every step in motion.steps { result.fits(step) }

  (from, to) = hole_centers(link, motion)
  plate: Plate? = match link {
    :thigh => request.thigh
    :shin => request.shin
    :first_bar | :other_bar => none
  }

  var covered: List<Point> = [point(0.0, 0.0), from, to], marks = List<Mark>()
  if plate is some(wanted) {
    covered.extend(wanted.covered_points())
    marks.extend(wanted.marks)
  }

  Part {
    link,
    holes: [Hole { pivot: link.from, center: from }, Hole { pivot: link.to, center: to }],
    shape: Shape.around(covered, request.link_width / 2.0),
    is_plate: plate is not none,
    marks,
  }
}

pub spec fn has_no_link_twice(pieces: [Part]) -> Bool {
  every i in 0..pieces.size {
    every j in 0..i { pieces[j].link != pieces[i].link }
  }
}

// Returns the plates and then the bars, which is the order that they're drawn in.
pub fn parts_of(motion: Motion, request: Request) -> [Part; 4] {
  proved require can_be_cut(motion)

  // Each pivot letter appears on exactly two links.
  claim every pivot: Pivot { result.count(part => part.has_letter(pivot.letter)) == 2 }

  // Each link has its part, and only one.
  claim every link: Link { result.any(part => part.link == link) }
  claim has_no_link_twice(result)

  // The plates' holes are where the linkage has its pivots.
  spec first = motion.linkage.first_bar
  spec other = motion.linkage.other_bar
  claim result[0].link == :thigh and result[0].has_holes_at(first.fixed, other.fixed)
  claim result[1].link == :shin and result[1].has_holes_at(first.attachment, other.attachment)

  // Each plate has its own marks, in order, and the bars have none.
  claim identical(result[0].marks, request.thigh.marks)
    and identical(result[1].marks, request.shin.marks)
  claim result[2].marks.is_empty() and result[3].marks.is_empty()

  // Each part's holes are as far apart as the search made sure of, and as the summary says.
  claim every part in result {
    measures(part.holes[0].center, part.holes[1].center, motion.hole_distance(part.link))
  }

  // At every step, each part lies unstretched with its holes on the pivots of the same letters.
  claim every part in result {
    every step in motion.steps { part.fits(step) and part.is_pinned(part.pose_at(step), step) }
  }

  [
    part_for(:thigh, motion, request),
    part_for(:shin, motion, request),
    part_for(:first_bar, motion, request),
    part_for(:other_bar, motion, request),
  ]
}

// Two holes with the same letter meet, in any position that their parts fit. `parts_of` claims that
// they all fit every step.
pub proof fn like_letters_meet(one: Part, i: Size, other: Part, j: Size, position: Position) {
  require one.fits(position), other.fits(position), i < 2, j < 2
  require one.holes[i].pivot.letter == other.holes[j].pivot.letter

  spec here = one.pose_at(position).place(one.holes[i].center)
  spec there = other.pose_at(position).place(other.holes[j].center)
  claim is_within(here, there, 0.005)

  prove one.holes[i].pivot == other.holes[j].pivot
  geometry.meet_at(here, there, position.at(one.holes[i].pivot))
}

// Returns the pose that puts the part's holes on their pivots.
pub fn Part.pose_at(self, position: Position) -> Pose {
  claim if @fits(position) { @is_pinned(result, position) }

  [from, to] = @holes
  Pose.laying(from.center, to.center, position.at(from.pivot), position.at(to.pivot))
}

pub fn Part.shape_at(self, position: Position) -> Shape { @shape.placed(@pose_at(position)) }

// Returns how far a place is from the part's edge, when the part is in this position. It's negative
// if the part covers the place.
pub fn Part.clearance(self, position: Position, place: Point) -> F64 {
  @past_edge(@pose_at(position).locate(place))
}

// Returns how far a pin is from the part's edge as it passes closest, or infinity if it passes no
// corner. It's never nearer than that, except at the first or the last step.
//
// A link joins the pin to one of the part's holes, and a joint that never lies flat never turns
// back. So seen from the part, the pin runs once along an arc about that hole, of less than 180°.
// The part is convex and has the hole in it, so the gap only dips where the pin is in line with a
// corner, and dips most at the corner that reaches farthest.
pub fn Part.passing_clearance(self, motion: Motion, pin: Pivot) -> F64 {
  is_joined_to_first = [pin.before, pin.after].has(@holes[0].pivot)
  hub = @holes[if is_joined_to_first { 0 } else { 1 }].center
  (first, last) = (motion.steps[0], motion.steps[motion.steps.size - 1])
  from = @pose_at(first).locate(first.at(pin)) - hub
  to = @pose_at(last).locate(last.at(pin)) - hub
  passed = @shape.corners.map(corner => corner - hub).filter(way => points_between(way, from, to))
  farthest = passed.max_by(way => way.length_squared()) else return F64.infinity()
  @past_edge(hub + farthest * (from.length() / farthest.length()))
}

// Returns how far a spot in the part's own coordinates is outside its edge.
fn Part.past_edge(self, spot: Point) -> F64 {
  to_polygon = @shape.polygon_distance(spot)

  // Corners are rounded to micrometers. Where a hole's corner is nearest, measuring from the hole
  // itself keeps that rounding from turning a touch into an overlap, or settling a tie.
  for hole in @holes {
    if distance(corner_for(hole.center), spot) <= to_polygon + 1e-9 {
      return distance(hole.center, spot) - @shape.margin
    }
  }

  to_polygon - @shape.margin
}

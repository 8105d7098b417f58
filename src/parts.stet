// The four pieces to cut out.
import ./geometry { Point, Pose, point }
import ./linkage { Link, Pivot, Position }
import ./motion { Motion }
import ./request { Plate, Request }
import ./shape { Shape }

pub data Hole { pivot: Pivot, center: Point }

// A link in its own coordinates. A plate's are those of the request, and a bar lies along x.
pub data Part { link: Link, holes: [Hole; 2], shape: Shape, is_plate: Bool }

pub fn Part.has_letter(self, letter: Str) -> Bool {
  @holes[0].pivot.letter == letter or @holes[1].pivot.letter == letter
}

fn part_for(link: Link, motion: Motion, request: Request) -> Part {
  claim result.holes[0].pivot == link.from and result.holes[1].pivot == link.to

  first = motion.linkage.first_bar
  other = motion.linkage.other_bar
  origin = point(0.0, 0.0)
  (from, to, plate): (Point, Point, Plate?) = match link {
    :thigh => (first.fixed, other.fixed, request.thigh)
    :shin => (first.attachment, other.attachment, request.shin)
    :first_bar | :other_bar => (origin, point(motion.steps[0].length(link), 0.0), none)
  }

  var covered: List<Point> = [origin, from, to]
  if plate is some(wanted) { covered.extend(wanted.covered_points()) }
  Part {
    link,
    holes: [Hole { pivot: link.from, center: from }, Hole { pivot: link.to, center: to }],
    shape: Shape.around(covered, request.link_width / 2.0),
    is_plate: plate is not none,
  }
}

// Returns the plates and then the bars, which is the order that they're stacked in.
pub fn parts_of(motion: Motion, request: Request) -> [Part; 4] {
  // Each pivot letter appears on exactly two links.
  claim every pivot: Pivot { result.count(part => part.has_letter(pivot.letter)) == 2 }

  [
    part_for(:thigh, motion, request),
    part_for(:shin, motion, request),
    part_for(:first_bar, motion, request),
    part_for(:other_bar, motion, request),
  ]
}

// Returns the pose that puts the part's holes on their pivots.
pub fn Part.pose_at(self, position: Position) -> Pose {
  [from, to] = @holes
  Pose.laying(from.center, to.center, position.at(from.pivot), position.at(to.pivot))
}

pub fn Part.shape_at(self, position: Position) -> Shape { @shape.placed(@pose_at(position)) }

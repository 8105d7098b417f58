// Steps a linkage through its motion, by turning bar AB and letting the other links follow.
import ./geometry { Pose, Side, direction, distance, meeting_point }
import ./linkage { Link, Linkage, Pivot, Position }

// Bar AB turns by at most this many degrees between two checked steps.
const max_step_degrees = 1.0

// Steps are planned a little shorter, so that rounding can't take one past the limit.
const planned_step_degrees = 0.9999

// A pivot's place or a link's length may be off by this many millimeters, from rounding.
const tolerance = 0.001

pub type Poses = [Pose; 3]

pub type Rejection =
  | jams           // Between two poses it would have to lock, pass through flat or be taken apart.
  | out_of_order   // The second pose doesn't lie between the other two.
  | too_flat(F64)  // A joint comes this many degrees from flat, which is less than allowed.

// A linkage that works, with each step at which it was checked.
pub type Motion {
  pub readonly linkage: Linkage,
  pub readonly poses: Poses,
  pub readonly allowed_angle: F64,
  pub readonly steps: List<Position>,
  pub readonly second_pose_step: Size,
} where linkage.is_near_origin(), steps.all(step => step.is_near_origin())
  // It reaches the three poses in order.
  claim 0 < @second_pose_step < @steps.size - 1
  claim is_in_pose(@steps[0], @linkage, @poses[0])
  claim is_in_pose(@steps[@second_pose_step], @linkage, @poses[1])
  claim is_in_pose(@steps[@steps.size - 1], @linkage, @poses[2])

  // The steps are all one linkage: A and D never move, and no link stretches or shrinks.
  claim every step in @steps {
    identical(step.a, @linkage.first_bar.fixed) and identical(step.d, @linkage.other_bar.fixed)
  }
  claim every step in @steps {
    every link: Link {
      (step.length(link) - @linkage.hole_distance(link, @poses[0])).abs() <= 0.001
    }
  }

  // Bar AB turns the same way at every step, and by at most a degree.
  claim is_steady(@steps, true) or is_steady(@steps, false)

  // It isn't taken apart: each joint keeps bending the way that it does in the first pose.
  claim every step in @steps { step.bends_like(@linkage.position(@poses[0])) }

  // No joint folds flatter than the allowed angle.
  claim every step in @steps {
    every pivot: Pivot { step.angle_from_flat(pivot) >= @allowed_angle }
  }

// The claims have their own words and limits, so that a slip in a check below can't loosen them.
spec fn is_in_pose(step: Position, linkage: Linkage, pose: Pose) -> Bool {
  distance(step.b, pose.place(linkage.first_bar.attachment)) <= 0.001
    and distance(step.c, pose.place(linkage.other_bar.attachment)) <= 0.001
}

spec fn is_steady(steps: [Position], is_rising: Bool) -> Bool {
  every i in 1..steps.size {
    turn = steps[i].joint_angle(:a) - steps[i - 1].joint_angle(:a)
    if is_rising { 0.0 < turn <= 1.0 } else { -1.0 <= turn < 0.0 }
  }
}

fn reaches(step: Position, linkage: Linkage, pose: Pose) -> Bool {
  wanted = linkage.position(pose)
  distance(step.b, wanted.b) <= tolerance and distance(step.c, wanted.c) <= tolerance
}

// Whether each link is as long as when the linkage was put together in this pose.
fn keeps_lengths(step: Position, linkage: Linkage, pose: Pose) -> Bool {
  Link.all.all(link => (step.length(link) - linkage.hole_distance(link, pose)).abs() <= tolerance)
}

// Whether each step turns joint A a little farther, the way that's given.
fn turns_steadily(steps: [Position], is_rising: Bool) -> Bool {
  claim result == is_steady(steps, is_rising)

  for i in 1..steps.size {
    degrees = steps[i].joint_angle(:a) - steps[i - 1].joint_angle(:a)
    is_onward = if is_rising { degrees > 0.0 } else { degrees < 0.0 }
    if not (is_onward and degrees.abs() <= max_step_degrees) { return false }
  }

  true
}

// Returns where the linkage that was put together at `start` is once its joint A is at this angle.
// Returns none if its links can't close the loop there.
pub fn turned_to(start: Position, degrees_at_a: F64) -> Position? {
  turn = direction((degrees_at_a - start.joint_angle(:a)).to_radians())
  b = start.a + (start.b - start.a).rotate(turn)
  side: Side = if start.bends_left(:c) { :right } else { :left }
  c = try meeting_point(b, start.length(:shin), start.d, start.length(:other_bar), side)
  Position { ..start, b, c }
}

// Adds the steps that turn joint A from one angle to another. The last is at `to`.
fn add_steps(edit steps: List<Position>, start: Position, from: F64, to: F64) {
  claim if succeeds { steps.size > old steps.size }
  claim if every step in old steps { identical(step.a, start.a) and identical(step.d, start.d) } {
    every step in steps { identical(step.a, start.a) and identical(step.d, start.d) }
  }

  turns = ((to - from).abs() / planned_step_degrees).floor()
  count = 1 + (turns.to_int(0, 361) else panic("joint angles differ by at most a full turn"))
  for step in 1..count + 1 {
    degrees = from + (to - from) * F64(step) / F64(count)
    steps.push(turned_to(start, degrees) else fail Rejection.jams)
  }
}

fn is_in_order(first: F64, second: F64, third: F64) -> Bool {
  first < second < third or third < second < first
}

// Returns the smallest angle from flat of any joint in any of these positions.
fn flattest_angle(positions: [Position]) -> F64 {
  positions.map(position => position.flattest_angle()).min() else panic("there are no positions")
}

// Rejects a linkage whose fault shows in the three poses alone, which is much quicker than stepping
// it. Otherwise returns how near to flat a joint comes in them.
pub fn check_poses(linkage: Linkage, poses: Poses, allowed_angle: F64) -> F64 {
  first = linkage.position(poses[0])
  second = linkage.position(poses[1])
  third = linkage.position(poses[2])
  if not (second.bends_like(first) and third.bends_like(first)) { fail Rejection.jams }
  if not is_in_order(first.joint_angle(:a), second.joint_angle(:a), third.joint_angle(:a)) {
    fail Rejection.out_of_order
  }

  angle = min(first.flattest_angle(), min(second.flattest_angle(), third.flattest_angle()))
  if angle < allowed_angle { fail Rejection.too_flat(angle) }
  angle
}

// Puts the linkage together in the first pose, and steps it through the second to the third.
pub fn step_through(linkage: Linkage, poses: Poses, allowed_angle: F64) -> Motion {
  claim if succeeds {
    identical(result.linkage, linkage)
      and identical(result.poses, poses)
      and identical(result.allowed_angle, allowed_angle)
  }

  start = linkage.position(poses[0])
  first = start.joint_angle(:a)
  second = linkage.position(poses[1]).joint_angle(:a)
  third = linkage.position(poses[2]).joint_angle(:a)
  if not is_in_order(first, second, third) { fail Rejection.out_of_order }

  var steps: List<Position> = [start]
  add_steps(edit steps, start, first, second)
  second_pose_step = steps.size - 1
  add_steps(edit steps, start, second, third)

  is_one_assembly = steps.all(step => step.bends_like(start))
    and steps.all(step => keeps_lengths(step, linkage, poses[0]))
    and turns_steadily(steps, first < third)
    and reaches(steps[0], linkage, poses[0])
    and reaches(steps[second_pose_step], linkage, poses[1])
    and reaches(steps[steps.size - 1], linkage, poses[2])
  if not is_one_assembly { fail Rejection.jams }
  if not steps.all(step => step.flattest_angle() >= allowed_angle) {
    fail Rejection.too_flat(flattest_angle(steps))
  }

  Motion { linkage, poses, allowed_angle, steps, second_pose_step }
}

pub fn Motion.hole_distance(self, link: Link) -> F64 { @linkage.hole_distance(link, @poses[0]) }

// Returns how near to flat any joint comes, in degrees.
pub fn Motion.flattest_angle(self) -> F64 { flattest_angle(@steps) }

// Returns the steps at which it's in the three poses.
pub fn Motion.pose_positions(self) -> [Position; 3] {
  [@steps[0], @steps[@second_pose_step], @steps[@steps.size - 1]]
}

// Whether an angle is at most `limit` below one of three others, and at most `limit` above one.
spec fn is_near_range(angle: F64, others: [F64; 3], limit: F64) -> Bool {
  opaque
  not (others[0].is_nan() or others[1].is_nan() or others[2].is_nan())
    and (others[0] - angle <= limit or others[1] - angle <= limit or others[2] - angle <= limit)
    and (angle - others[0] <= limit or angle - others[1] <= limit or angle - others[2] <= limit)
}

// Whether no step turns the shin more than `limit` past the angles that it has at the poses.
pub spec fn stays_near_poses(motion: Motion, limit: F64) -> Bool {
  opaque
  first = motion.steps[0].shin_angle()
  second = motion.steps[motion.second_pose_step].shin_angle()
  third = motion.steps[motion.steps.size - 1].shin_angle()
  every step in motion.steps {
    is_near_range(step.shin_angle(), [first, second, third], limit)
  }
}

// Returns how far an angle is outside the range of three others. It's negative if it's inside.
fn past_range(angle: F64, others: [F64; 3]) -> F64 {
  claim every limit: F64 {
    if 0.0 <= limit <= 360.0 { (result <= limit) == is_near_range(angle, others, limit) }
  }

  least = min(others[0], min(others[1], others[2]))
  greatest = max(others[0], max(others[1], others[2]))
  max(least - angle, angle - greatest)
}

// Returns how many degrees the shin turns below the least of its angles at the poses, or above the
// greatest. It's 0 if the shin stays between them.
pub fn Motion.overshoot(self) -> F64 {
  // It's the least limit that the shin stays within.
  claim every limit: F64 {
    if 0.0 <= limit <= 360.0 { (result <= limit) == stays_near_poses(self, limit) }
  }

  [first, second, third] = @pose_positions()
  at_poses = [first.shin_angle(), second.shin_angle(), third.shin_angle()]
  @steps.map(step => past_range(step.shin_angle(), at_poses)).max() else panic("a motion has steps")
}

import ./geometry { point }
import ./samples { Dimensions, parallelogram }

test "a parallelogram swings either way, a degree at a time" {
  motion = parallelogram.stepped(each([50.0, 80.5, 140.0], [140.0, 80.5, 50.0]), 30.0)
  expect motion.steps.size == 92
  expect motion.steps[motion.second_pose_step].joint_angle(:a).is_near(80.5, 1e-9)
  expect motion.flattest_angle().is_near(40.0, 1e-9)
}

test "a joint that's a little flatter than allowed rejects the linkage" {
  degrees = each([40.0, 90.0, 120.0], [60.0, 90.0, 140.0])
  _ = parallelogram.stepped(degrees, 39.99)
  expect parallelogram.stepped(degrees, 40.01) fails :too_flat(_)
}

test "poses that come in the wrong order are rejected" {
  degrees = each([50.0, 140.0, 80.0], [80.0, 50.0, 140.0], [50.0, 50.0, 140.0], [50.0, 80.0, 50.0])
  expect parallelogram.stepped(degrees, 1.0) fails :out_of_order
}

test "a pose that needs the linkage to be taken apart is rejected" {
  degrees = [50.0, 80.0, 110.0]
  var poses = parallelogram.poses(degrees) else panic("can't close")
  flipped = each(0..3)
  poses[flipped] = parallelogram.pose(degrees[flipped], true) else panic("can't close")
  expect step_through(parallelogram.linkage(), poses, 1.0) fails :jams
}

test "a linkage that locks between two poses is rejected" {
  // The shin plate and bar DC can't fold up small enough for B to pass near D.
  sizes = Dimensions { thigh: 40.0, first_bar: 30.0, shin: 50.0, other_bar: 25.0 }
  expect sizes.pose(0.0) is none
  expect sizes.stepped([80.0, 60.0, -60.0], 1.0) fails :jams
}

test "a joint that passes through flat between two steps is caught" {
  sizes = Dimensions { thigh: 60.0, first_bar: 20.0, shin: 50.0, other_bar: 50.0 }
  expect sizes.stepped([20.5, 10.5, -10.5], 0.001) fails :jams
}

test "a pose that would stretch a link is rejected" {
  var poses = parallelogram.poses([50.0, 80.0, 110.0]) else panic("can't close")
  poses[each(1, 2)].origin += point(0.0, each(-0.002, 0.002))
  expect step_through(parallelogram.linkage(), poses, 1.0) fails :jams
}

test "a step in which any pivot strays doesn't keep the links' lengths" {
  (linkage, pose) = (parallelogram.linkage(), Pose(0.0, 30.0, 0.0))
  var step = linkage.position(pose)
  expect keeps_lengths(step, linkage, pose)

  shift = each(point(0.002, 0.0), point(0.0, -0.002), point(F64.nan(), 0.0))
  match each(Pivot.all) {
    :a => step.a += shift
    :b => step.b += shift
    :c => step.c += shift
    :d => step.d += shift
  }

  expect not keeps_lengths(step, linkage, pose)
}

test "steps that jump, stand still or turn back aren't steady" {
  start = parallelogram.linkage().position(Pose(0.0, 30.0, 0.0))
  way = each(1.0, -1.0)
  cases: List<([F64; 3], Bool)> = [
    ([0.0, 0.999, 1.0], true),
    ([0.0, 1.001, 1.5], false),
    ([0.0, 0.5, 1.501], false),
    ([0.0, 0.5, 0.5], false),
    ([0.0, 0.5, 0.499], false),
    ([0.0, -0.5, -1.0], false),
  ]
  for (turns, expected) in cases {
    steps = turns.map(degrees => turned_to(start, 90.0 + way * degrees) else panic("can't close"))
    expect turns_steadily(steps, way > 0.0) == expected
  }
}

test "poses that are a whole number of degrees apart are accepted, however it rounds" {
  from = F64(each(20..80))
  motion = parallelogram.stepped([from, from + 30.0, from + 70.0], 10.0)
  expect motion.steps.size == 73
}

test "the checks accept a tiny or a huge linkage, even a kilometer from the origin" {
  scale = each(0.0004, 1.0, 20_000.0)
  sizes = Dimensions {
    thigh: 60.0 * scale,
    first_bar: 25.0 * scale,
    shin: 50.0 * scale,
    other_bar: 45.0 * scale,
  }

  var linkage = sizes.linkage(), poses = sizes.poses([70.0, 100.0, 140.0]) else panic("can't close")
  shift = point(each(0.0, -1e6), each(0.0, 1e6))
  linkage.first_bar.fixed += shift
  linkage.other_bar.fixed += shift
  for edit pose in poses { pose.origin += shift }
  expect step_through(linkage, poses, 10.0).steps.size == 73
}

type Length = Int where 10 <= it <= 60
type Degrees = Int where 1 <= it <= 179

// The model follows the spec's words: it takes twenty times as many steps, and finds each joint's
// angle from the sides of its triangle.
fn model_flattest_angle(sizes: Dimensions, from: Int, to: Int, is_flipped: Bool) -> F64 {
  var flattest = 90.0
  for step in from * 20..=to * 20 {
    pose = sizes.pose(F64(step) / 20.0, is_flipped) else return 0.0
    c = pose.origin + pose.x_axis * sizes.shin
    from_a_to_c = c.x.hypot(c.y)
    from_b_to_d = (pose.origin.x - sizes.thigh).hypot(pose.origin.y)
    triangles = [
      (sizes.thigh, sizes.first_bar, from_b_to_d),
      (sizes.first_bar, sizes.shin, from_a_to_c),
      (sizes.shin, sizes.other_bar, from_b_to_d),
      (sizes.other_bar, sizes.thigh, from_a_to_c),
    ]
    for (p, q, across) in triangles {
      cosine = (p * p + q * q - across * across) / (2.0 * p * q)
      flattest = min(flattest, min(cosine.abs(), 1.0).acos().to_degrees())
    }
  }

  flattest
}

test "just the linkages that a finer model passes are accepted, and their links stay rigid" (
  lengths: [Length; 4],
  from: Degrees,
  is_flipped: Bool,
) {
  sizes = Dimensions {
    thigh: F64(lengths[0]),
    first_bar: F64(lengths[1]),
    shin: F64(lengths[2]),
    other_bar: F64(lengths[3]),
  }

  allowed = 7.77
  for span in [10, 40, 90] {
    degrees = [F64(from), F64(from + span / 2), F64(from + span)]
    poses = sizes.poses(degrees, is_flipped) else continue
    flattest = model_flattest_angle(sizes, from, from + span, is_flipped)
    motion = step_through(sizes.linkage(), poses, allowed) catch _ {
      expect flattest < allowed
      continue
    }

    expect motion.flattest_angle().is_near(flattest, 1e-6)
    for step in motion.steps {
      for i, link in Link.all { expect step.length(link).is_near(F64(lengths[i]), 1e-6) }
    }
  }
}

test "a shin that only slides has no overshoot" {
  expect parallelogram.stepped([50.0, 80.5, 140.0], 30.0).overshoot() < 1e-9
}

test "overshoot is measured from all three poses' angles" {
  // The shin plate's angle is least when the bars are parallel, with AB at 90°.
  sizes = Dimensions { thigh: 40.0, first_bar: 20.0, shin: 50.0, other_bar: 50.0 }
  expect sizes.stepped([60.0, 90.0, 120.0], 1.0).overshoot() < 1e-9

  nearest = sizes.pose(110.0) else panic("can't close")
  past = (nearest.x_axis.y.asin() - (30.0 / 50.0).asin()).to_degrees()
  overshoot = sizes.stepped(each([60.0, 110.0, 120.0], [120.0, 110.0, 60.0]), 1.0).overshoot()
  expect past > 0.1 and overshoot.is_near(past, 0.001)
}

import ./geometry { Pose }
import ./linkage { Kind }
import ./request { Box, Circle, Plate, Region, ShinPose }
import ./samples { Dimensions, knee, parallelogram }

fn spot(x: F64, y: F64) -> Region { :circle(Circle { center: [x, y], radius: 0.0 }) }

fn around(x: F64, y: F64) -> Region { :circle(Circle { center: [x, y], radius: 0.001 }) }

fn written(pose: Pose) -> ShinPose {
  degrees = pose.x_axis.y.atan2(pose.x_axis.x).to_degrees()
  ShinPose { x: pose.origin.x, y: pose.origin.y, angle: degrees }
}

// Asks for these poses, with regions that leave only the sample's own pivots to try.
fn asking_for(sizes: Dimensions, poses: Poses) -> Request {
  Request {
    poses: [written(poses[0]), written(poses[1]), written(poses[2])],
    thigh: Plate { regions: [around(0.0003, 0.0), around(sizes.thigh + 0.0003, 0.0)] },
    shin: Plate { regions: [spot(0.0, 0.0), spot(sizes.shin, 0.0)] },
    min_joint_angle: 10.0,
  }
}

const rocker = Dimensions { thigh: 60.0, first_bar: 25.0, shin: 50.0, other_bar: 45.0 }

fn rocker_request(degrees: [F64; 3]) -> Request {
  asking_for(rocker, rocker.poses(degrees) else panic("can't close"))
}

fn lengths(found: Motion) -> List<Text> {
  Link.all.map(link => found.steps[0].length(link).to_fixed(3))
}

test "a known linkage is found again from its poses and attachment points" {
  expect lengths(best_linkage(rocker_request([70.0, 100.0, 140.0]), 2))
    == ["60.000", "25.000", "50.000", "45.000"]
}

test "it's also found from its fixed pivots, which no grid on the shin would hit" {
  request = Request {
    ..rocker_request([70.0, 100.0, 140.0]),
    thigh: Plate { regions: [spot(60.0, 0.0), spot(0.0, 0.0)] },
    shin: Plate { regions: [:box(Box { x: [-7.0, 99.0], y: [-7.0, 33.0] })] },
  }

  expect lengths(best_linkage(request, 2)) == ["60.000", "25.000", "50.000", "45.000"]
}

type Edge = circle | side | corner | line | dot
type Start = Int where 60 <= it <= 90

// Returns a region that has the point (x, 0) on its edge.
fn Edge.at(self, x: F64) -> Region {
  match self {
    :circle => :circle(Circle { center: [x + 0.3, 0.4], radius: 0.5 })
    :side => :box(Box { x: [x - 0.7, x], y: [-0.2, 0.5] })
    :corner => :box(Box { x: [x, x + 0.7], y: [-0.3, 0.0] })
    :line => :box(Box { x: [x - 0.2, x + 0.7], y: [0.0, 0.0] })
    :dot => spot(x, 0.0)
  }
}

test "a bar is found if the end that's worked out is on any edge of either plate's regions" (
  edge: Edge,
  start: Start,
) {
  (dots, on_thigh, on_shin) = (Edge.dot, [0.0, rocker.thigh], [0.0, rocker.shin])
  (thigh, shin) = each((edge, dots), (dots, edge))
  request = Request {
    ..rocker_request([F64(start), 100.0, 140.0]),
    thigh: Plate { regions: on_thigh[..].map(x => thigh.at(x)) },
    shin: Plate { regions: on_shin[..].map(x => shin.at(x)) },
  }

  expect lengths(best_linkage(request, 2)) == ["60.000", "25.000", "50.000", "45.000"]
}

test "a plate that slides without turning gets a parallelogram" {
  poses = parallelogram.poses([50.0, 90.0, 130.0]) else panic("can't close")
  expect lengths(best_linkage(asking_for(parallelogram, poses), 2))
    == ["40.000", "30.000", "40.000", "30.000"]
}

fn tally(request: Request, grid: Grid = 2) -> Tally {
  _ = best_linkage(request, grid) catch NoLinkage(none_found) { return none_found.tally }
  panic("a linkage was found")
}

test "each reason for rejecting a candidate is counted" {
  good = rocker_request([70.0, 100.0, 140.0])
  expect tally(Request { ..good, min_hole_distance: 25.1 }) == Tally { bars: 2, cramped: 1 }
  expect tally(rocker_request([70.0, 100.0, 220.0])) == Tally { bars: 2, jams: 1 }
  expect tally(rocker_request([70.0, 140.0, 100.0])) == Tally { bars: 2, out_of_order: 1 }
  expect tally(Request { ..good, link_width: 70.0 }) == Tally { bars: 2, unstackable: 1 }
  expect tally(Request { ..good, thigh: Plate { regions: [spot(500.0, 0.0)] } }) == Tally {}

  flat = tally(Request { ..good, min_joint_angle: 80.0 })
  expect flat == Tally { bars: 2, too_flat: 1, best_too_flat: flat.best_too_flat }
  expect flat.best_too_flat.is_near(best_linkage(good, 2).flattest_angle(), 1e-9)
}

// Steps every pair of bars, each way round, and takes no shortcut.
fn plain_best_angle(request: Request, grid: Grid) -> F64? {
  poses = request.shin_poses()
  bars = find_bars(request, grid)
  var angles = List<F64>()
  for first_bar in bars {
    for other_bar in bars {
      linkage = Linkage { first_bar, other_bar }
      stepped = motion.step_through(linkage, poses, request.min_joint_angle) catch _ { continue }
      if Link.all.all(link => stepped.steps[0].length(link) >= request.min_hole_distance - 1e-6)
          and can_be_stacked(stepped, request) {
        angles.push(stepped.flattest_angle())
      }
    }
  }

  angles.min_by(angle => -angle)
}

type Nudge = Int where -20 <= it <= 20
type Allowed = Int where 1 <= it <= 40

test "the search does as well as stepping every candidate" (nudges: [Nudge; 6], allowed: Allowed) {
  // Overshoot is measured at bar AB's steps, so it has its own model below.
  var request = Request { ..knee(), min_joint_angle: F64(allowed), max_overshoot: 360.0 }
  for i in 0..2 {
    edit pose = request.poses[i + 1]
    pose.x += F64(nudges[3 * i])
    pose.y += F64(nudges[3 * i + 1])
    pose.angle += F64(nudges[3 * i + 2])
  }

  expected = plain_best_angle(request, 5)
  found = best_linkage(request, 5) catch _ {
    expect expected is none
    return
  }

  expect expected is some(angle) and found.flattest_angle().is_near(angle, 1e-6)
}

test "the example has a linkage, so the comparison above isn't empty" {
  expect best_linkage(knee(), 5).flattest_angle() >= 20.0
}

test "holes that are exactly the least distance apart are accepted, however it rounds" {
  request = Request { ..rocker_request([F64(each(60..80)), 100.0, 140.0]), min_hole_distance: 25.0 }
  expect lengths(best_linkage(request, 2))[1] == "25.000"
}

test "whichever link is the shortest, it has to keep the least distance between its holes" {
  sizes = each(
    Dimensions { thigh: 25.0, first_bar: 40.0, shin: 35.0, other_bar: 45.0 },
    Dimensions { thigh: 45.0, first_bar: 25.0, shin: 40.0, other_bar: 35.0 },
    Dimensions { thigh: 45.0, first_bar: 35.0, shin: 25.0, other_bar: 40.0 },
    Dimensions { thigh: 45.0, first_bar: 35.0, shin: 40.0, other_bar: 25.0 },
  )
  request = asking_for(sizes, sizes.poses([60.0, 70.0, 80.0]) else panic("can't close"))
  expect lengths(best_linkage(Request { ..request, min_hole_distance: 25.0 }, 2)).has("25.000")
  expect tally(Request { ..request, min_hole_distance: 25.00001 }) == Tally { bars: 2, cramped: 1 }
}

// A request that's its own mirror image, so that each linkage has a twin that's just as good.
fn symmetric_request(height: F64, degrees: F64) -> Request {
  plate = Plate { regions: [:box(Box { x: [-60.0, 60.0], y: [-60.0, 60.0] })] }
  Request {
    poses: [
      ShinPose { x: -15.0, y: 0.0, angle: -degrees },
      ShinPose { x: 0.0, y: height, angle: 0.0 },
      ShinPose { x: 15.0, y: 0.0, angle: degrees },
    ],
    thigh: plate,
    shin: plate,
    min_joint_angle: 5.0,
  }
}

test "of a linkage and its mirror image, the one whose A is farther left wins" {
  found = best_linkage(symmetric_request(F64(each(4..10)), each(15.0, 20.0)), 6).linkage
  (a, d) = (found.first_bar.fixed, found.other_bar.fixed)
  expect a.x <= d.x

  // The twin's A is the mirror image of this D.
  expect a.x <= -d.x + 1e-9
}

// The plate slides, so any two of its points make a parallelogram. These three are in a row, and
// `lean` lifts the last one, which makes the pair on the right a little squarer or a little
// flatter.
fn chosen_from_a_row(first_x: F64, lean: F64) -> Text {
  poses = parallelogram.poses([50.0, 80.0, 110.0]) else panic("can't close")
  request = Request {
    ..asking_for(parallelogram, poses),
    thigh: Plate { regions: [:box(Box { x: [-99.0, 199.0], y: [-9.0, 9.0] })] },
    shin: Plate {
      regions: [spot(first_x + 60.0, lean), spot(first_x, 0.0), spot(first_x + 30.0, 0.0)],
    },
  }

  (best_linkage(request, 2).linkage.first_bar.attachment.x - first_x).to_fixed(0)
}

test "of equally good linkages the leftmost wins, however it rounds" {
  expect chosen_from_a_row(F64(each(0..40)) * 0.7, 0.0) == "0"
}

test "a linkage on the right wins if it's only a little better" {
  expect chosen_from_a_row(0.0, -0.00001) == "30"
  expect chosen_from_a_row(0.0, 0.00001) == "0"
}

// This model of overshoot adds up how far the line from B to C turns at each step.
fn plain_overshoot(found: Motion) -> F64 {
  var angles: List<F64> = [0.0]
  for i in 1..found.steps.size {
    (was, now) = (found.steps[i - 1].c - found.steps[i - 1].b, found.steps[i].c - found.steps[i].b)
    angles.push(angles[i - 1] + was.cross(now).atan2(was.dot(now)).to_degrees())
  }

  var at_poses = [angles[0], angles[found.second_pose_step], angles[angles.size - 1]]
  at_poses.sort()
  angles.sort()
  max(at_poses[0] - angles[0], angles[angles.size - 1] - at_poses[2])
}

// Returns the motion of each pair of bars that keeps every rule, leaving aside its overshoot and
// its spacers.
fn otherwise_working(request: Request, grid: Grid) -> List<Motion> {
  poses = request.shin_poses()
  bars = find_bars(request, grid)
  var motions = List<Motion>()
  for i, first_bar in bars {
    for other_bar in bars[i + 1..] {
      linkage = Linkage { first_bar, other_bar }
      if is_cramped(linkage, poses, request.min_hole_distance) { continue }
      stepped = motion.step_through(linkage, poses, request.min_joint_angle) catch _ { continue }
      motions.push(stepped)
    }
  }

  motions
}

type Shift = Int where -8 <= it <= 8
type Heading = Int where -360 <= it <= 360
type Tenths = Int where 1 <= it <= 60

type Layering = Int where 0 <= it < 6

// Each way to give `layers`, but for turning it upside down.
const layerings: [[Kind; 4]; 6] = [
  [:thigh, :shin, :bar, :bar],
  [:shin, :thigh, :bar, :bar],
  [:thigh, :bar, :shin, :bar],
  [:shin, :bar, :thigh, :bar],
  [:thigh, :bar, :bar, :shin],
  [:bar, :thigh, :shin, :bar],
]

// A shin that moves far while it hardly turns, so that many of its linkages overshoot. It may bend
// either way, from any heading, and the second pose's angle may lie outside the other two.
data Glide {
  shifts: [Shift; 5],
  heading: Heading,
  is_mirrored: Bool,
  is_reversed: Bool,
  limit: Tenths,
  layers: Layering? = none,
}

fn Glide.request(self) -> Request {
  way = if @is_mirrored { -1 } else { 1 }
  poses = [
    (0, -60, 0),
    (-27 + @shifts[0], -38 + @shifts[1], -5 + @shifts[2]),
    (-48 + @shifts[3], -35 + @shifts[4], -33),
  ].map(((x, y, turn)) => ShinPose {
    x: F64(way * x),
    y: F64(y),
    angle: F64(@heading + way * turn),
  })

  plate = Plate { regions: [:box(Box { x: [-80.0, 80.0], y: [-80.0, 80.0] })] }
  Request {
    poses: if @is_reversed {
      [poses[2], poses[1], poses[0]]
    } else {
      [poses[0], poses[1], poses[2]]
    },
    thigh: plate,
    shin: plate,
    min_joint_angle: 1.0,
    max_overshoot: F64(@limit) / 10.0,
    layers: @layers.map(index => layerings[index]),
  }
}

test "the search chooses the best linkage that keeps within max_overshoot and can be stacked" (
  glide: Glide,
) {
  request = glide.request()
  kept = otherwise_working(request, 6)
    .filter(one => plain_overshoot(one) <= request.max_overshoot and can_be_stacked(one, request))
  found = best_linkage(request, 6) catch _ {
    expect kept.is_empty()
    return
  }

  expect plain_overshoot(found) <= request.max_overshoot and can_be_stacked(found, request)
  expect kept.all(rival => rival.flattest_angle() <= found.flattest_angle() + 1e-6)
}

test "the pairs that fail on spacers or only on overshoot are counted, and the least is enough" (
  glide: Glide,
) {
  request = glide.request()
  _ = best_linkage(request, 6) catch NoLinkage(failure) {
    motions = otherwise_working(request, 6)
    overshoots = motions.filter(one => can_be_stacked(one, request)).map(plain_overshoot)
    expect failure.tally.overshoots == overshoots.size
    expect failure.tally.unstackable == motions.size - overshoots.size

    least = overshoots.min() else return
    expect failure.tally.least_overshoot.is_near(least, 1e-9)
    best_linkage(Request { ..request, max_overshoot: failure.tally.least_overshoot }, 6)
  }
}

test "a linkage may overshoot by exactly max_overshoot, on either side, and no more" {
  glide = Glide {
    shifts: [0; 5],
    heading: each(0, 180, -175),
    is_mirrored: each(false, true),
    is_reversed: each(false, true),
    limit: 1,
  }

  least = tally(glide.request(), 6).least_overshoot
  found = best_linkage(Request { ..glide.request(), max_overshoot: least }, 6)
  expect plain_overshoot(found).is_near(least, 1e-9)
  expect tally(Request { ..glide.request(), max_overshoot: least.nextafter(0.0) }, 6).overshoots > 0
}

type Length = Int where 10 <= it <= 60
type Stretch = Int where -3 <= it <= 3
type Between = Int where 31 <= it <= 149

// Near parallelograms can swing this far, and crossed ones turn the shin by more than 180°.
test "the shin's angle is followed through a wide swing, crossed or not" (
  bar: Length,
  stretches: [Stretch; 2],
  second: Between,
) {
  sizes = Dimensions {
    thigh: 30.0,
    first_bar: F64(bar),
    shin: F64(30 + stretches[0]),
    other_bar: F64(bar + stretches[1]),
  }

  poses = sizes.poses([30.0, F64(second), 150.0], each(false, true)) else return
  stepped = motion.step_through(sizes.linkage(), poses, 0.1) catch _ { return }
  expect stepped.overshoot().is_near(plain_overshoot(stepped), 1e-9)
}

type Width = Int where 10 <= it <= 40

test "wide links and a given order only pass over linkages that can't be stacked" (
  width: Width,
  layers: Layering?,
) {
  request = Request {
    ..knee(),
    min_hole_distance: 8.0,
    max_overshoot: 360.0,
    link_width: F64(width),
    layers: layers.map(index => layerings[index]),
  }

  kept = otherwise_working(request, 4).filter(one => can_be_stacked(one, request))
  expected = kept.min_by(one => -score(one.flattest_angle()))
  found = best_linkage(request, 4) catch _ {
    expect expected is none
    return
  }

  expect found.linkage == expected?.linkage
}

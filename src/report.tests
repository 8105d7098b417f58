import ./geometry { direction, point }
import ./request { Box, Circle, Plate, Region, ShinPose }
import ./samples { Dimensions, knee }

test "an overshoot is rounded up to the least tenth of a degree that allows it" {
  for tenths in 1..3600 {
    (exact, next) = ("{tenths / 10}.{tenths % 10}", "{(tenths + 1) / 10}.{(tenths + 1) % 10}")
    angle = exact.to_float() else panic("it's a number")
    expect degrees_past(angle.nextafter(0.0)) == "{exact}°"
    expect degrees_past(angle) == "{exact}°"
    expect degrees_past(angle.nextafter(360.0)) == "{next}°"
  }
}

// The shin plate's angle is least with bar AB at 90°, which lies between the first two poses.
fn last_line(second_pose_degrees: F64) -> Text {
  sizes = Dimensions { thigh: 40.0, first_bar: 20.0, shin: 50.0, other_bar: 50.0 }
  poses = sizes.poses([60.0, second_pose_degrees, 120.0]) else panic("can't close")
  text = summary(motion.step_through(sizes.linkage(), poses, 1.0))
  text.lines().last() else panic("a summary has lines")
}

test "an overshoot is only mentioned if it's over 0.1°" {
  // These overshoot by 0.091° and 0.107°.
  expect last_line(96.0).starts_with("It reaches the three poses in order.")
  expect last_line(96.5) == "The shin turns up to 0.2° past the poses."
}

type Thin = across | up | box_point | circle_point

// Returns a line or a point if `width` is 0, and otherwise that region widened.
fn Thin.region(self, width: F64) -> Region {
  match self {
    :across => :box(Box { x: [-5.0, 9.0], y: [3.0, 3.0 + width] })
    :up => :box(Box { x: [3.0, 3.0 + width], y: [-5.0, 9.0] })
    :box_point => :box(Box { x: [3.0, 3.0 + width], y: [3.0, 3.0 + width] })
    :circle_point => :circle(Circle { center: [3.0, 4.0], radius: width })
  }
}

type Thins = List<Thin> where 1 <= it.size <= 3

test "a finer grid is suggested just if some region has an area" (thigh: Thins, shin: Thins) {
  // One of the regions is widened, or with -1 none is.
  widened = each(-1..thigh.size + shin.size)
  var regions = List<Region>()
  for i, thin in thigh + shin {
    regions.push(thin.region(if i == widened { 1e-9 } else { 0.0 }))
  }

  request = Request {
    ..knee(),
    thigh: Plate { regions: regions[..thigh.size] },
    shin: Plate { regions: regions[thigh.size..] },
  }

  (tally, reason) = each(
    (Tally { bars: 1 }, "and 1 fit. "),
    (Tally { bars: 2, jams: 1 }, "taken apart\n"),
    (Tally { bars: 2, unstackable: 1 }, "  1 would run into a spacer\n"),
    (Tally { bars: 2, overshoots: 1, least_overshoot: 2.0 }, "(2.0° at best)\n"),
    (Tally { bars: 2, too_flat: 1, best_too_flat: 5.0 }, "stays 5.0° from flat. "),
  )
  ending = if widened >= 0 {
    "Try other regions, or a finer --grid."
  } else {
    "Every region is a line or a point, so the search may miss a linkage. Widen one plate's regions."
  }

  expect no_linkage(request, tally).ends_with(reason + ending)
}

type Offset = Int where -300 <= it <= 300
type Heading = Int where -360 <= it <= 360
type Turn = Int where 1 <= it <= 170

// Returns a plate with two regions, the nearer of which ends `short` of this spot.
fn ending_near(spot: Point, short: F64, is_round: Bool) -> Plate {
  near: Region = if is_round {
    :circle(Circle { center: [spot.x - 3.0, spot.y - 4.0], radius: 5.0 - short })
  } else {
    :box(Box { x: [spot.x + short, spot.x + 5.0], y: [spot.y - 5.0, spot.y + 5.0] })
  }

  Plate { regions: [:circle(Circle { center: [900.0, 0.0], radius: 1.0 }), near] }
}

test "one pin is advised just if each plate allows it, in its own coordinates" (
  offsets: [Offset; 4],
  heading: Heading,
  turn: Turn,
  is_round: Bool,
) {
  on_thigh = point(F64(offsets[0]), F64(offsets[1]))
  on_shin = point(F64(offsets[2]), F64(offsets[3]))
  poses = [heading, heading + turn, heading + 2 * turn].map(degrees => {
    origin = on_thigh - on_shin.rotate(direction(F64(degrees).to_radians()))
    ShinPose { x: origin.x, y: origin.y, angle: F64(degrees) }
  })

  (inside, outside) = each((-1.0, 1.0), (0.0, 0.001), (0.9e-6, 1.1e-6))
  (thigh_short, shin_short, ending) = each(
    (inside, inside, "will do"),
    (outside, inside, "would do, but it's outside the thigh's regions"),
    (inside, outside, "would do, but it's outside the shin's regions"),
    (outside, outside, "would do, but it's outside both plates' regions"),
  )
  request = Request {
    ..knee(),
    poses: [poses[0], poses[1], poses[2]],
    thigh: ending_near(on_thigh, thigh_short, is_round),
    shin: ending_near(on_shin, shin_short, is_round),
  }

  expect no_linkage(request, Tally {})
    == "no linkage: the poses all turn about {coordinates(on_thigh)}, so one pin there {ending}"
}

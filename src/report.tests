import ./request { Box, Circle, Plate, Region }
import ./samples { Dimensions, knee }

test "an overshoot is rounded up to the least tenth of a degree that allows it" {
  for tenths in 1..3600 {
    (exact, next) = ("{tenths / 10}.{tenths % 10}", "{(tenths + 1) / 10}.{(tenths + 1) % 10}")
    angle = exact.to_float() else panic("it's a number")
    expect degrees_past(angle.nextafter(0.0)) == "{exact}°"
    expect degrees_past(angle) == "{exact}°"
    expect degrees_past(angle.nextafter(360.0)) == "{next}°"
  }
}

// The shin plate's angle is least with bar AB at 90°, which lies between the first two poses.
fn last_line(second_pose_degrees: F64) -> Text {
  sizes = Dimensions { thigh: 40.0, first_bar: 20.0, shin: 50.0, other_bar: 50.0 }
  poses = sizes.poses([60.0, second_pose_degrees, 120.0]) else panic("can't close")
  text = summary(motion.step_through(sizes.linkage(), poses, 1.0))
  text.lines().last() else panic("a summary has lines")
}

test "an overshoot is only mentioned if it's over 0.1°" {
  // These overshoot by 0.091° and 0.107°.
  expect last_line(96.0).starts_with("It reaches the three poses in order.")
  expect last_line(96.5) == "The shin turns up to 0.2° past the poses."
}

type Thin = across | up | box_point | circle_point

// Returns a line or a point if `width` is 0, and otherwise that region widened.
fn Thin.region(self, width: F64) -> Region {
  match self {
    :across => :box(Box { x: [-5.0, 9.0], y: [3.0, 3.0 + width] })
    :up => :box(Box { x: [3.0, 3.0 + width], y: [-5.0, 9.0] })
    :box_point => :box(Box { x: [3.0, 3.0 + width], y: [3.0, 3.0 + width] })
    :circle_point => :circle(Circle { center: [3.0, 4.0], radius: width })
  }
}

type Thins = List<Thin> where 1 <= it.size <= 3

test "a finer grid is suggested just if some region has an area" (thigh: Thins, shin: Thins) {
  // One of the regions is widened, or with -1 none is.
  widened = each(-1..thigh.size + shin.size)
  var regions = List<Region>()
  for i, thin in thigh + shin {
    regions.push(thin.region(if i == widened { 1e-9 } else { 0.0 }))
  }

  request = Request {
    ..knee(),
    thigh: Plate { regions: regions[..thigh.size] },
    shin: Plate { regions: regions[thigh.size..] },
  }

  (tally, reason) = each(
    (Tally { bars: 1 }, "and 1 fit. "),
    (Tally { bars: 2, jams: 1 }, "taken apart\n"),
    (Tally { bars: 2, unstackable: 1 }, "  1 would run into a spacer\n"),
    (Tally { bars: 2, overshoots: 1, least_overshoot: 2.0 }, "(2.0° at best)\n"),
    (Tally { bars: 2, too_flat: 1, best_too_flat: 5.0 }, "stays 5.0° from flat. "),
  )
  ending = if widened >= 0 {
    "Try other regions, or a finer --grid."
  } else {
    "Every region is a line or a point, so the search may miss a linkage. Widen one plate's regions."
  }

  expect no_linkage(request, tally).ends_with(reason + ending)
}

import ./samples { Dimensions }

test "an overshoot is rounded up to the least tenth of a degree that allows it" {
  for tenths in 1..3600 {
    (exact, next) = ("{tenths / 10}.{tenths % 10}", "{(tenths + 1) / 10}.{(tenths + 1) % 10}")
    angle = exact.to_float() else panic("it's a number")
    expect degrees_past(angle.nextafter(0.0)) == "{exact}°"
    expect degrees_past(angle) == "{exact}°"
    expect degrees_past(angle.nextafter(360.0)) == "{next}°"
  }
}

// The shin plate's angle is least with bar AB at 90°, which lies between the first two poses.
fn last_line(second_pose_degrees: F64) -> Text {
  sizes = Dimensions { thigh: 40.0, first_bar: 20.0, shin: 50.0, other_bar: 50.0 }
  poses = sizes.poses([60.0, second_pose_degrees, 120.0]) else panic("can't close")
  text = summary(motion.step_through(sizes.linkage(), poses, 1.0))
  text.lines().last() else panic("a summary has lines")
}

test "an overshoot is only mentioned if it's over 0.1°" {
  // These overshoot by 0.091° and 0.107°.
  expect last_line(96.0).starts_with("It reaches the three poses in order.")
  expect last_line(96.5) == "The shin turns up to 0.2° past the poses."
}

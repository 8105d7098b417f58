import ./geometry { point }

// A parallelogram that leans at 45 degrees.
const leaning = Position {
  a: point(0.0, 0.0),
  b: point(10.0, 10.0),
  c: point(40.0, 10.0),
  d: point(30.0, 0.0),
}

test "links are named and measured by their holes" {
  expect Link.all.map(link => link.label())
    == ["Thigh plate AD", "Bar AB", "Shin plate BC", "Bar DC"]
  expect Link.all.map(link => leaning.length(link).to_fixed(2))
    == ["30.00", "14.14", "30.00", "14.14"]
}

test "a joint is as flat at 135 degrees as at 45" {
  expect Pivot.all.map(pivot => leaning.joint_angle(pivot).round()) == [45.0, 135.0, 45.0, 135.0]
  expect leaning.angle_from_flat(each(Pivot.all)).is_near(45.0, 1e-9)
}

test "the flattest joint is found at any of the four pivots" {
  corners = [point(0.0, 0.0), point(10.0, 0.0), point(20.0, 1.0), point(10.0, 10.0)]
  shift = each(0..4)
  position = Position {
    a: corners[shift],
    b: corners[(shift + 1) % 4],
    c: corners[(shift + 2) % 4],
    d: corners[(shift + 3) % 4],
  }

  expect position.flattest_angle().to_fixed(2) == "5.71"
}

test "a parallelogram bends like a rectangle, and unlike its crossed form" {
  rectangle = Position { ..leaning, b: point(0.0, 14.0), c: point(30.0, 14.0) }
  expect leaning.bends_like(rectangle)
  expect not leaning.bends_like(Position { ..leaning, c: point(32.0, -14.0) })
}

test "only the attachment points move with the shin" {
  linkage = Linkage {
    first_bar: Bar { fixed: leaning.a, attachment: point(0.0, 0.0) },
    other_bar: Bar { fixed: leaning.d, attachment: point(30.0, 0.0) },
  }

  expect linkage.position(Pose(10.0, 10.0, 0.0)) == leaning
}

test "a linkage's hole distances are those between its pivots" {
  linkage = Linkage {
    first_bar: Bar { fixed: point(1.0, 1.0), attachment: point(2.0, 1.0) },
    other_bar: Bar { fixed: point(13.0, 6.0), attachment: point(6.0, -2.0) },
  }

  // B is at (7, 9), and C is at (10, 13).
  expect Link.all.map(link => linkage.hole_distance(link, Pose(8.0, 7.0, 90.0)).to_fixed(3))
    == ["13.000", "10.000", "5.000", "7.616"]
}

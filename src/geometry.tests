type Whole = Int where -200 <= it <= 200
data Spot { x: Whole, y: Whole }

fn Spot.point(self) -> Point { point(F64(@x), F64(@y)) }

fn is_near(a: Point, b: Point) -> Bool { distance(a, b) < 1e-6 }

test "a pose turns counterclockwise, and then moves" {
  expect is_near(Pose(10.0, 20.0, 90.0).place(point(3.0, 1.0)), point(9.0, 23.0))
  expect is_near(Pose(10.0, 20.0, -630.0).place(point(3.0, 1.0)), point(9.0, 23.0))
}

test "locating undoes placing" (origin: Spot, degrees: Whole, spot: Spot) {
  pose = Pose(F64(origin.x), F64(origin.y), F64(degrees))
  expect is_near(pose.locate(pose.place(spot.point())), spot.point())
}

test "a circle's center is equally far from its three points" (a: Spot, b: Spot, c: Spot) {
  is_in_line = (b.x - a.x) * (c.y - a.y) == (b.y - a.y) * (c.x - a.x)
  found = circle_center(a.point(), b.point(), c.point())
  expect (found is none) == is_in_line

  center = found else return
  radius = distance(center, a.point())
  expect distance(center, b.point()).is_near(radius, 1e-6)
  expect distance(center, c.point()).is_near(radius, 1e-6)
}

test "two bars meet on the side that's asked for" {
  from = point(1.0, 1.0)
  to = point(6.0, 1.0)
  expect meeting_point(from, 3.0, to, 4.0, :left) is some(up) and is_near(up, point(2.8, 3.4))
  expect meeting_point(from, 3.0, to, 4.0, :right) is some(down) and is_near(down, point(2.8, -1.4))
}

test "bars that are too short, too unequal or on one pin don't meet" {
  from = point(0.0, 0.0)
  expect meeting_point(from, 2.0, point(5.0, 0.0), 2.0, :left) is none
  expect meeting_point(from, 9.0, point(5.0, 0.0), 2.0, :left) is none
  expect meeting_point(from, 2.0, from, 2.0, :left) is none
}

test "a part that turns has a center, and one that slides has none" {
  start = Pose(5.0, 1.0, 0.0)
  expect start.turning_center(Pose(2.0, 4.0, 90.0)) is some(at) and is_near(at, point(2.0, 1.0))
  expect start.turning_center(Pose(2.0, 4.0, 0.0)) is none
}

test "a part is laid face up on two places" {
  pose = Pose.laying(point(1.0, 1.0), point(4.0, 5.0), point(10.0, 0.0), point(6.0, 3.0))
  expect is_near(pose.place(point(4.0, 5.0)), point(6.0, 3.0))
  expect is_near(pose.place(point(4.0, 1.0)), point(10.0, 3.0))
}

fn corners(points: [(F64, F64)]) -> Text {
  shape = Shape.around(points.map(((x, y)) => point(x, y)), 1.0)
  shape.corners.map(corner => "{corner.x},{corner.y}").join(" ")
}

test "a shape keeps just its outer corners, counterclockwise" {
  expect corners([(4.0, 4.0), (1.0, 1.0), (0.0, 4.0), (2.0, 0.0), (0.0, 0.0), (4.0, 0.0)])
    == "0,0 4,0 4,4 0,4"
}

test "points in a line, or almost on top of each other, make a bar" {
  expect corners([(0.1, 0.3), (0.2, 0.6), (0.7, 2.1), (0.3, 0.9)]) == "0.1,0.3 0.7,2.1"
  expect corners([(0.0, 0.0), (1e-15, -1e-14), (5.0, 0.0), (5.0, 0.0)]) == "0,0 5,0"
}

type Small = Int where -5 <= it <= 5

test "no point is outside any edge" (pairs: List<(Small, Small)>) {
  points = [point(0.0, 0.0), point(1.0, 2.0)] + pairs.map(((x, y)) => point(F64(x), F64(y)))
  shape = Shape.around(points, 1.0)
  for index in 0..shape.corners.size {
    (from, to) = shape.edge(index)
    expect from != to and points.has(from)
    expect points.all(spot => (to - from).cross(spot - from) >= 0.0)
  }

  expect shape.bounds() == Bounds.of(points).grown(1.0)
}

test "distance is measured to the nearest edge or corner" {
  triangle = Shape.around([point(0.0, 0.0), point(8.0, 0.0), point(0.0, 8.0)], 1.0)
  spots = [point(1.0, 1.0), point(4.0, -2.0), point(11.0, -4.0)]
  expect spots.map(spot => triangle.polygon_distance(spot)) == [0.0, 2.0, 5.0]

  bar = Shape.around([point(0.0, 0.0), point(8.0, 0.0)], 1.0)
  expect bar.polygon_distance(point(10.0, 0.0)) == 2.0
}

// The outline of a piece of cardboard: a convex polygon with a rounded margin.
import ./geometry { Point, Pose, distance, point }

// An upright rectangle.
pub data Bounds { low: Point, high: Point }

pub fn Bounds.of(points: [Point]) -> Bounds {
  require points.size > 0

  var bounds = Bounds { low: points[0], high: points[0] }
  for spot in points {
    bounds = Bounds { low: bounds.low.min(spot), high: bounds.high.max(spot) }
  }

  bounds
}

pub fn Bounds.grown(self, margin: F64) -> Bounds {
  Bounds { low: @low - point(margin, margin), high: @high + point(margin, margin) }
}

pub fn Bounds.size(self) -> Point { @high - @low }

pub fn Bounds.corners(self) -> [Point; 4] {
  [@low, point(@high.x, @low.y), @high, point(@low.x, @high.y)]
}

// Returns the smallest rectangle that holds both.
pub fn Bounds.joined(self, other: Bounds) -> Bounds {
  Bounds { low: @low.min(other.low), high: @high.max(other.high) }
}

pub fn Bounds.overlaps(self, other: Bounds) -> Bool {
  @low.x < other.high.x
    and other.low.x < @high.x
    and @low.y < other.high.y
    and other.low.y < @high.y
}

// Returns how far a point is from the rectangle. It's 0 inside.
pub fn Bounds.distance_to(self, spot: Point) -> F64 { distance(spot.max(@low).min(@high), spot) }

// All the points within `margin` of a convex polygon, which may be just a line. Its corners run
// counterclockwise.
pub type Shape { pub readonly corners: List<Point>, pub readonly margin: F64 }

// Returns half of the convex hull of sorted points, without its last corner.
fn half_hull(points: [Point]) -> List<Point> {
  var hull = List<Point>()
  for next in points {
    while hull is [.., before, last] and not turns_left(before, last, next) { _ = hull.pop() }
    hull.push(next)
  }

  _ = hull.pop()
  hull
}

// Points are whole micrometers, so any real turn gives at least 1e-6. Less is a rounding error.
fn turns_left(from: Point, via: Point, to: Point) -> Bool { (via - from).cross(to - from) > 5e-7 }

// Returns where a shape puts its corner for this point. Points that nearly coincide would otherwise
// make an edge whose direction is only rounding error.
pub fn corner_for(spot: Point) -> Point { spot.map(x => x.round_to(3) + 0.0) }

// Returns the smallest convex shape that leaves `margin` around every point. At least two of the
// points have to be apart.
pub fn Shape.around(points: [Point], margin: F64) -> Shape {
  var sorted = points.map(corner_for)
  sorted.sort_by(spot => (spot.x, spot.y))
  sorted.dedup()
  Shape { corners: half_hull(sorted) + half_hull(sorted.reversed()), margin }
}

pub fn Shape.placed(self, pose: Pose) -> Shape {
  Shape { corners: @corners.map(corner => pose.place(corner)), margin: @margin }
}

pub fn Shape.bounds(self) -> Bounds { Bounds.of(@corners).grown(@margin) }

// Returns the ends of the edge that starts at corner `index`, counting round and round.
pub fn Shape.edge(self, index: Size) -> (Point, Point) {
  (@corners[index % @corners.size], @corners[(index + 1) % @corners.size])
}

// Returns how far a point is from the polygon, leaving out the margin. It's 0 inside.
pub fn Shape.polygon_distance(self, spot: Point) -> F64 {
  var nearest_squared = F64.infinity(), is_inside = @corners.size > 2
  var from = @corners[@corners.size - 1]
  for to in @corners {
    (edge, offset) = (to - from, spot - from)
    if edge.cross(offset) < 0.0 { is_inside = false }
    foot = edge * (edge.dot(offset) / edge.length_squared()).clamp(0.0, 1.0)
    nearest_squared = min(nearest_squared, (offset - foot).length_squared())
    from = to
  }

  if is_inside { 0.0 } else { nearest_squared.sqrt() }
}

import math { tau }
import ./geometry { direction, point }
import ./request { Plate, Request }
import ./samples { Dimensions, knee, parallelogram }

// Casts a ray to the right, and counts the edges that it crosses.
fn Sweep.has(self, spot: Point) -> Bool {
  var is_inside = false
  for edge in @loops {
    for i, p in edge {
      q = edge[(i + 1) % edge.size]
      if (p.y > spot.y) != (q.y > spot.y) and p.mix(q, (spot.y - p.y) / (q.y - p.y)).x > spot.x {
        is_inside = not is_inside
      }
    }
  }

  is_inside
}

test "a parallelogram sweeps the space that can be worked out by hand" {
  poses = parallelogram.poses([60.0, 90.0, 120.0]) else panic("can't close")
  checked = motion.step_through(parallelogram.linkage(), poses, 20.0)
  request = Request { ..knee(), shin: Plate { ..knee().shin, covers: [] }, link_width: 6.0 }
  swept = outline(checked, parts.parts_of(checked, request), 200)

  // B swings 15 mm each way at the end of a 30 mm bar, and C is 40 mm to its right.
  expected = Bounds { low: point(-18.0, -3.0), high: point(58.0, 33.0) }.grown(swept.clearance)
  expect swept.clearance.is_near(76.0 / 200.0, 1e-6)
  expect distance(swept.bounds().low, expected.low) < 0.05
  expect distance(swept.bounds().high, expected.high) < 0.05
  expect swept.has(point(20.0, 27.0)) and swept.has(point(0.0, 10.0))
  expect not swept.has(point(20.0, 20.0))
}

type Length = Int where 10 <= it <= 60
type Degrees = Int where 1 <= it <= 120
type Offset = Int where -90 <= it <= 90

test "no moving part leaves the outline, and the outline stays close to them" (
  lengths: [Length; 3],
  from: Degrees,
  cover: [Offset; 2],
  is_thin: Bool,
  is_flipped: Bool,
) {
  set_time_limit(120s)
  sizes = Dimensions {
    thigh: 35.0,
    first_bar: F64(lengths[0]),
    shin: F64(lengths[1]),
    other_bar: F64(lengths[2]),
  }

  poses = sizes.poses([F64(from), F64(from + 20), F64(from + 50)], is_flipped) else return
  checked = motion.step_through(sizes.linkage(), poses, 0.1) catch _ { return }
  radius = if is_thin { 0.01 } else { 8.0 }
  request = Request {
    ..knee(),
    shin: Plate { ..knee().shin, covers: [[F64(cover[0]), F64(cover[1])]] },
    link_width: 2.0 * radius,
    hole_diameter: 0.01,
  }

  swept = outline(checked, parts.parts_of(checked, request), 50)

  // The model places each part's skeleton by itself, at angles that aren't among the steps.
  var skeleton = List<(Point, Point)>()
  for step in 0..=333 {
    pose = sizes.pose(F64(from) + 50.0 * F64(step) / 333.0, is_flipped) else panic("it jams")
    (b, c) = (pose.origin, pose.place(point(sizes.shin, 0.0)))
    tip = pose.place(point(F64(cover[0]), F64(cover[1])))
    skeleton.extend([
      (point(0.0, 0.0), b),
      (point(sizes.thigh, 0.0), c),
      (b, c),
      (b, tip),
      (c, tip),
    ])
  }

  for i, (p, q) in skeleton {
    aside = direction(F64(i) * tau * 0.382) * radius
    for share in [0.0, 0.37, 1.0] { expect swept.has(p.mix(q, share) + aside) }
  }

  // The outline isn't simply far too large: the box around it hugs the skeleton's.
  tight = Bounds.of(skeleton.flat_map(((p, q)) => [p, q])).grown(radius + swept.clearance)
  expect (swept.bounds().size() - tight.size()).max_abs_component() < 2.0 * swept.clearance
}

test "skipping far positions finds the same distance as trying them all" (x: Offset, y: Offset) {
  poses = parallelogram.poses([30.0, 90.0, 150.0]) else panic("can't close")
  checked = motion.step_through(parallelogram.linkage(), poses, 20.0)
  shin = parts.parts_of(checked, knee())[1]
  track = close_positions(checked, shin, 0.3).map(position => shin.shape_at(position))
  spot = point(F64(x), F64(y))
  plain = track.map(shape => shape.polygon_distance(spot)).min() else panic("it has positions")
  expect nearest(track, 0.3, spot, 0.0, 9.0).is_near(min(plain, 9.0), 1e-9)
}

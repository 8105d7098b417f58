import ./geometry { direction, distance }
import ./samples { Dimensions, knee }
import ./search

test "every part's holes sit on its pivots at every step" {
  motion = search.best_linkage(knee(), 8)
  for part in parts_of(motion, knee()) {
    for step in motion.steps {
      for hole in part.holes {
        expect distance(part.pose_at(step).place(hole.center), step.at(hole.pivot)) < 1e-9
      }
    }
  }
}

test "the thigh plate stays put, and the shin plate takes the poses that were asked for" {
  motion = search.best_linkage(knee(), 8)
  [thigh, shin, _, _] = parts_of(motion, knee())
  spot = point(7.0, -50.0)
  for i, step in [0, motion.second_pose_step, motion.steps.size - 1] {
    position = motion.steps[step]
    expect distance(thigh.pose_at(position).place(spot), spot) < 1e-9
    expect distance(shin.pose_at(position).place(spot), knee().shin_poses()[i].place(spot)) < 1e-9
  }
}

test "a plate reaches its holes, its origin and the points that it has to cover" {
  [thigh, _, bar, _] = parts_of(search.best_linkage(knee(), 8), knee())
  expect thigh.shape.corners.map(corner => (corner.x.round(), corner.y.round()))
    == [(-25.0, 9.0), (0.0, 0.0), (12.0, 110.0), (-12.0, 110.0)]
  expect bar.shape.bounds().size().y == 16.0
}

test "clearance is measured from a part's edge, wherever the part has moved to" {
  motion = search.best_linkage(knee(), 8)
  [_, shin, _, _] = parts_of(motion, knee())

  // The shin plate reaches down to y = -50 and out to x = ±10 there, plus 8 mm.
  (x, y, expected) =
    each((0.0, -61.0, 3.0), (-16.0, -58.0, 2.0), (0.0, -57.0, -1.0), (5.0, 0.0, -8.0))
  for i, position in motion.pose_positions() {
    place = knee().shin_poses()[i].place(point(x, y))
    expect shin.clearance(position, place).is_near(expected, 1e-9)
  }
}

test "clearance past a bar's end is exact, though its length isn't a whole number of micrometers" {
  sizes = Dimensions { thigh: 40.0, first_bar: each(30.0004, 30.0006), shin: 40.0, other_bar: 30.0 }
  poses = sizes.poses([60.0, 90.0, 120.0]) else panic("can't close")
  checked = motion.step_through(sizes.linkage(), poses, 1.0)
  (bar, upright) = (parts_of(checked, knee())[2], checked.pose_positions()[1])
  place = upright.b + direction(F64(each(1..6)) * 0.5) * 13.0
  expect bar.clearance(upright, place).is_near(5.0, 1e-9)
}

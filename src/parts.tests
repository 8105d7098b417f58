import ./geometry { distance }
import ./samples { knee }
import ./search

test "every part's holes sit on its pivots at every step" {
  motion = search.best_linkage(knee(), 8)
  for part in parts_of(motion, knee()) {
    for step in motion.steps {
      for hole in part.holes {
        expect distance(part.pose_at(step).place(hole.center), step.at(hole.pivot)) < 1e-9
      }
    }
  }
}

test "the thigh plate stays put, and the shin plate takes the poses that were asked for" {
  motion = search.best_linkage(knee(), 8)
  [thigh, shin, _, _] = parts_of(motion, knee())
  spot = point(7.0, -50.0)
  for i, step in [0, motion.second_pose_step, motion.steps.size - 1] {
    position = motion.steps[step]
    expect distance(thigh.pose_at(position).place(spot), spot) < 1e-9
    expect distance(shin.pose_at(position).place(spot), knee().shin_poses()[i].place(spot)) < 1e-9
  }
}

test "a plate reaches its holes, its origin and the points that it has to cover" {
  [thigh, _, bar, _] = parts_of(search.best_linkage(knee(), 8), knee())
  expect thigh.shape.corners.map(corner => (corner.x.round(), corner.y.round()))
    == [(-25.0, 9.0), (0.0, 0.0), (12.0, 110.0), (-12.0, 110.0)]
  expect bar.shape.bounds().size().y == 16.0
}

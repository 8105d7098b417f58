// Tries attachment points, finds their fixed pivots, and chooses the best pair of bars.
import ./geometry { circle_center, distance }
import ./linkage { Bar, Link, Linkage }
import ./motion { Motion, Poses, Rejection }
import ./request { Grid, Request }

// What became of the candidates. Each is counted under the first fault that's found.
pub data Tally {
  bars: Int = 0,
  cramped: Int = 0,
  jams: Int = 0,
  out_of_order: Int = 0,
  too_flat: Int = 0,
  best_too_flat: F64 = 0.0,  // How far from flat the best of those stays, in degrees.
}

fn Tally.add(edit self, rejection: Rejection) {
  match rejection {
    :jams => @jams += 1
    :out_of_order => @out_of_order += 1
    :too_flat(angle) => {
      @too_flat += 1
      @best_too_flat = max(@best_too_flat, angle)
    }
  }
}

pub type NoLinkage { pub tally: Tally }

fn is_allowed(bar: Bar, request: Request) -> Bool {
  request.thigh.allows(bar.fixed) and request.shin.allows(bar.attachment)
}

// Returns the bars that keep their length in all three poses, from left to right. A point on the
// shin visits three places, and its fixed pivot is the center of the circle through them. The same
// holds with the plates swapped, which finds bars for a thigh region that the shin's grid would
// miss.
fn find_bars(request: Request, grid: Grid) -> List<Bar> {
  claim every bar in result { is_allowed(bar, request) }

  [first, second, third] = request.shin_poses()
  var bars = List<Bar>()
  for attachment in request.shin.grid_points(grid) {
    center =
      circle_center(first.place(attachment), second.place(attachment), third.place(attachment))
    if center is some(fixed) { bars.push(Bar { fixed, attachment }) }
  }

  for fixed in request.thigh.grid_points(grid) {
    center = circle_center(first.locate(fixed), second.locate(fixed), third.locate(fixed))
    if center is some(attachment) { bars.push(Bar { fixed, attachment }) }
  }

  bars.sort_by(bar => bar.fixed.x)
  bars.filter(bar => is_allowed(bar, request))
}

// Whether no link's holes are closer than `least`, apart from rounding.
pub spec fn keeps_holes_apart(linkage: Linkage, poses: Poses, least: F64) -> Bool {
  opaque
  every link: Link { linkage.hole_distance(link, poses[0]) >= least - 1e-6 }
}

// Whether a link's holes are too close together to cut and pin, by more than a rounding error.
fn is_cramped(linkage: Linkage, poses: Poses, min_hole_distance: F64) -> Bool {
  claim result == not keeps_holes_apart(linkage, poses, min_hole_distance)

  not Link.all.all(link => linkage.hole_distance(link, poses[0]) >= min_hole_distance - 1e-6)
}

// Linkages are compared to a millionth of a degree, so that rounding errors don't settle a tie.
fn score(flattest_angle: F64) -> F64 { flattest_angle.round_to(6) }

// Returns the working linkage whose flattest joint stays farthest from flat. Of equally good ones,
// it's the one whose A is farthest left.
pub fn best_linkage(request: Request, grid: Grid) -> Motion {
  // The motion was checked against the engineer's own poses and angle.
  claim if succeeds {
    identical(result.poses, request.shin_poses())
      and identical(result.allowed_angle, request.min_joint_angle)
  }

  // Every pivot sits in an allowed region.
  claim if succeeds {
    request.thigh.allows(result.linkage.first_bar.fixed)
      and request.thigh.allows(result.linkage.other_bar.fixed)
      and request.shin.allows(result.linkage.first_bar.attachment)
      and request.shin.allows(result.linkage.other_bar.attachment)
  }

  // No link's holes are closer than the engineer allows.
  claim if succeeds {
    keeps_holes_apart(result.linkage, result.poses, request.min_hole_distance)
  }

  poses = request.shin_poses()
  bars = find_bars(request, grid)
  var tally = Tally { bars: bars.size }, best: Motion? = none, best_score = 0.0
  for i, first_bar in bars {
    for other_bar in bars[i + 1..] {
      linkage = Linkage { first_bar, other_bar }
      if is_cramped(linkage, poses, request.min_hole_distance) {
        tally.cramped += 1
        continue
      }

      // The poses are among the steps, so stepping can only find a flatter joint than they have.
      angle_at_poses = motion.check_poses(linkage, poses, request.min_joint_angle) catch rejection {
        tally.add(rejection)
        continue
      }

      if score(angle_at_poses) <= best_score { continue }

      candidate = motion.step_through(linkage, poses, request.min_joint_angle) catch rejection {
        tally.add(rejection)
        continue
      }

      if score(candidate.flattest_angle()) > best_score {
        best_score = score(candidate.flattest_angle())
        best = candidate
      }
    }
  }

  best else fail NoLinkage { tally }
}

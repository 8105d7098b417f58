// Tries attachment points, finds their fixed pivots, and chooses the best pair of bars.
import ./geometry { circle_center, distance }
import ./linkage { Bar, Link, Linkage }
import ./motion { Motion, Poses, Rejection }
import ./parts { can_be_cut }
import ./request { Grid, Request }
import ./stacking { can_be_stacked }

// Why a pair of bars is rejected. If it has several faults, it's the first of these.
type Fault =
  | cramped                // Two holes of a link are too close together.
  | bad_motion(Rejection)  // It jams, takes the poses out of order or folds too flat.
  | unstackable            // In every allowed order, a spacer runs into something.
  | overshoots(F64)        // It turns the shin this many degrees past the poses, which is too far.

// What became of the candidates, if none of them works. Each is counted under its `Fault`.
pub data Tally {
  bars: Int = 0,
  cramped: Int = 0,
  jams: Int = 0,
  out_of_order: Int = 0,
  too_flat: Int = 0,
  best_too_flat: F64 = 0.0,  // How far from flat the best of those stays, in degrees.
  unstackable: Int = 0,
  overshoots: Int = 0,
  least_overshoot: F64 = F64.infinity(),  // How far the best of those turns past the poses.
}

fn Tally.add(edit self, fault: Fault) {
  match fault {
    :cramped => @cramped += 1
    :bad_motion(:jams) => @jams += 1
    :bad_motion(:out_of_order) => @out_of_order += 1
    :bad_motion(:too_flat(angle)) => {
      @too_flat += 1
      @best_too_flat = max(@best_too_flat, angle)
    }
    :unstackable => @unstackable += 1
    :overshoots(degrees) => {
      @overshoots += 1
      @least_overshoot = min(@least_overshoot, degrees)
    }
  }
}

pub type NoLinkage { pub tally: Tally }

fn is_allowed(bar: Bar, request: Request) -> Bool {
  request.thigh.allows(bar.fixed) and request.shin.allows(bar.attachment)
}

spec fn runs_left_to_right(bars: [Bar]) -> Bool {
  every i in 0..bars.size {
    every j in i..bars.size { bars[i].fixed.x <= bars[j].fixed.x }
  }
}

// Returns the bars that keep their length in all three poses, from left to right. A point on the
// shin visits three places, and its fixed pivot is the center of the circle through them. The same
// holds with the plates swapped, which finds bars for a thigh region that the shin's grid would
// miss.
fn find_bars(request: Request, grid: Grid) -> List<Bar> {
  claim every bar in result { is_allowed(bar, request) }
  claim runs_left_to_right(result)

  [first, second, third] = request.shin_poses()
  var bars = List<Bar>()
  for attachment in request.shin.grid_points(grid) {
    center =
      circle_center(first.place(attachment), second.place(attachment), third.place(attachment))
    if center is some(fixed) { bars.push(Bar { fixed, attachment }) }
  }

  for fixed in request.thigh.grid_points(grid) {
    center = circle_center(first.locate(fixed), second.locate(fixed), third.locate(fixed))
    if center is some(attachment) { bars.push(Bar { fixed, attachment }) }
  }

  bars.retain(bar => is_allowed(bar, request))
  bars.sort_by(bar => bar.fixed.x)
  bars
}

// Whether no link's holes are closer than `least`, apart from rounding.
pub spec fn keeps_holes_apart(linkage: Linkage, poses: Poses, least: F64) -> Bool {
  opaque
  every link: Link { linkage.hole_distance(link, poses[0]) >= least - 1e-6 }
}

proof fn holes_stay_apart(linkage: Linkage, poses: Poses, least: F64) {
  require keeps_holes_apart(linkage, poses, least), 0.01 <= least <= 1e6
  claim every link: Link { linkage.hole_distance(link, poses[0]) >= 0.0099 }
}

// Whether a link's holes are too close together to cut and pin, by more than a rounding error.
fn is_cramped(linkage: Linkage, poses: Poses, min_hole_distance: F64) -> Bool {
  claim result == not keeps_holes_apart(linkage, poses, min_hole_distance)

  not Link.all.all(link => linkage.hole_distance(link, poses[0]) >= min_hole_distance - 1e-6)
}

// Linkages are compared to a millionth of a degree, so that rounding errors don't settle a tie.
fn score(flattest_angle: F64) -> F64 { flattest_angle.round_to(6) }

// Returns a linkage's score, or none if it's rejected. It's for the claims, and takes no shortcut.
fn plain_score(linkage: Linkage, request: Request) -> F64? {
  poses = request.shin_poses()
  if is_cramped(linkage, poses, request.min_hole_distance) { return none }
  at_poses = motion.check_poses(linkage, poses, request.min_joint_angle) catch _ { return none }
  stepped = motion.step_through(linkage, poses, request.min_joint_angle) catch _ { return none }
  if not (stepped.overshoot() <= request.max_overshoot) { return none }
  proof holes_stay_apart(linkage, poses, request.min_hole_distance)
  if not can_be_stacked(stepped, request) { return none }
  min(score(at_poses), score(stepped.flattest_angle()))
}

// Whether a rival should have been chosen over `best`: it scores higher, or the same with its A
// farther left. If nothing was chosen, any working linkage should have been.
spec fn beats(rival: Linkage, best: Motion?, request: Request) -> Bool {
  opaque
  own = plain_score(rival, request) else return false
  chosen = best else return own > 0.0
  top = plain_score(chosen.linkage, request) else return true
  own > top or (own == top and rival.first_bar.fixed.x < chosen.linkage.first_bar.fixed.x)
}

// Whether `best` holds against each pair whose first bar is before `end`.
spec fn is_unbeaten(best: Motion?, bars: [Bar], end: Int, request: Request) -> Bool {
  every i in 0..min(end, bars.size) {
    every j in i + 1..bars.size {
      not beats(Linkage { first_bar: bars[i], other_bar: bars[j] }, best, request)
    }
  }
}

// Whether a motion keeps the rules that `best_linkage` claims.
spec fn is_sound(found: Motion, request: Request) -> Bool {
  opaque
  (first, other) = (found.linkage.first_bar, found.linkage.other_bar)
  identical(found.poses, request.shin_poses())
    and identical(found.allowed_angle, request.min_joint_angle)
    and motion.stays_near_poses(found, request.max_overshoot)
    and is_allowed(first, request)
    and is_allowed(other, request)
    and keeps_holes_apart(found.linkage, found.poses, request.min_hole_distance)
    and first.fixed.x <= other.fixed.x
    and can_be_cut(found)
    and can_be_stacked(found, request)
}

// What the search knows of its best linkage so far, once it has come to bar `next`.
spec fn leads(best: Motion?, best_score: F64, bars: [Bar], next: Int, request: Request) -> Bool {
  found = best else return best_score == 0.0
  is_sound(found, request)
    and identical(plain_score(found.linkage, request), best_score)
    and best_score > 0.0
    and every i in max(next, 0)..bars.size { found.linkage.first_bar.fixed.x <= bars[i].fixed.x }
}

// A pair that can't beat the best so far isn't checked to the end, so it may have a fault too.
type Verdict = better(found: Motion, score: F64) | no_better | rejected(Fault)

// Says whether a linkage keeps every rule and scores more than `to_beat`, which is 0 until one has
// been found. It runs millions of times, so it's inline, and its caller works out the poses.
inline fn judge(linkage: Linkage, poses: Poses, request: Request, to_beat: F64) -> Verdict {
  proved require identical(poses, request.shin_poses())
  proved require is_allowed(linkage.first_bar, request), is_allowed(linkage.other_bar, request)
  proved require linkage.first_bar.fixed.x <= linkage.other_bar.fixed.x

  // The shortcuts don't change the answer.
  claim if result is :better(found, own) {
    identical(found.linkage, linkage)
      and is_sound(found, request)
      and identical(plain_score(linkage, request), own)
      and own > to_beat
  } else {
    not (plain_score(linkage, request) is some(own) and own > to_beat)
  }

  if is_cramped(linkage, poses, request.min_hole_distance) { return :rejected(:cramped) }
  proof holes_stay_apart(linkage, poses, request.min_hole_distance)

  angle_at_poses = motion.check_poses(linkage, poses, request.min_joint_angle) catch rejection {
    return :rejected(:bad_motion(rejection))
  }

  // The poses are among the steps, so stepping can only find a flatter joint than they have.
  if score(angle_at_poses) <= to_beat { return :no_better }

  stepped = motion.step_through(linkage, poses, request.min_joint_angle) catch rejection {
    return :rejected(:bad_motion(rejection))
  }

  // Stacking is slow. Once there's a linkage to beat, faults are never reported, so from then on
  // it's only tried on one that would win.
  overshoot = stepped.overshoot()
  if not (overshoot <= request.max_overshoot) {
    if to_beat > 0.0 { return :no_better }
    return :rejected(
      if can_be_stacked(stepped, request) { :overshoots(overshoot) } else { :unstackable }
    )
  }

  own_score = min(score(angle_at_poses), score(stepped.flattest_angle()))
  if not (own_score > to_beat) { return :no_better }
  if not can_be_stacked(stepped, request) { return :rejected(:unstackable) }
  :better(stepped, own_score)
}

fn best_pair(bars: [Bar], request: Request) -> Motion {
  proved require runs_left_to_right(bars), every bar in bars { is_allowed(bar, request) }
  claim if succeeds { is_sound(result, request) }
  claim is_unbeaten(if succeeds { result } else { none }, bars, bars.size, request)

  poses = request.shin_poses()
  var tally = Tally { bars: bars.size }, best: Motion? = none, best_score = 0.0
  for i, first_bar in bars {
    // The bars come from left to right, so keeping the earlier of two equals settles a tie.
    invariant leads(best, best_score, bars, i, request), is_unbeaten(best, bars, i, request)

    for j in i + 1..bars.size {
      invariant leads(best, best_score, bars, i, request), is_unbeaten(best, bars, i, request)
      invariant every tried in i + 1..j {
        not beats(Linkage { first_bar, other_bar: bars[tried] }, best, request)
      }

      match judge(Linkage { first_bar, other_bar: bars[j] }, poses, request, best_score) {
        :better(found, found_score) => {
          prove every rival: Linkage {
            if beats(rival, found, request) { beats(rival, best, request) }
          }

          best = found
          best_score = found_score
        }
        :no_better => {}
        :rejected(fault) => tally.add(fault)
      }
    }
  }

  best else fail NoLinkage { tally }
}

// Returns the working linkage whose flattest joint stays farthest from flat. Of equally good ones,
// it's the one whose A is farthest left.
pub fn best_linkage(request: Request, grid: Grid) -> Motion {
  // The motion was checked against the engineer's own poses and angle.
  claim if succeeds {
    identical(result.poses, request.shin_poses())
      and identical(result.allowed_angle, request.min_joint_angle)
  }

  // At no step does the shin turn farther past the poses than the engineer allows.
  claim if succeeds { motion.stays_near_poses(result, request.max_overshoot) }

  // Every pivot sits in an allowed region.
  claim if succeeds {
    request.thigh.allows(result.linkage.first_bar.fixed)
      and request.thigh.allows(result.linkage.other_bar.fixed)
      and request.shin.allows(result.linkage.first_bar.attachment)
      and request.shin.allows(result.linkage.other_bar.attachment)
  }

  // No link's holes are closer than the engineer allows.
  claim if succeeds {
    keeps_holes_apart(result.linkage, result.poses, request.min_hole_distance)
  }

  // Whatever is asked for, no two pivots of a link fall on one spot. And its links can be stacked
  // in some order that the engineer allows.
  claim if succeeds { can_be_cut(result) and can_be_stacked(result, request) }

  // A is never to the right of D.
  claim if succeeds {
    result.linkage.first_bar.fixed.x <= result.linkage.other_bar.fixed.x
  }

  // No pair of the bars that were found is better, and it only fails if no pair works.
  spec bars = find_bars(request, grid)
  claim is_unbeaten(if succeeds { result } else { none }, bars, bars.size, request)

  best_pair(find_bars(request, grid), request)
}

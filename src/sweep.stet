// Finds the outline of the space that the moving parts pass through.
import ./contour { Loop }
import ./geometry { Point, distance }
import ./linkage { Position }
import ./motion { Motion }
import ./parts { Part }
import ./shape { Bounds, Shape }

// Returns the farthest that any corner of a part moves between two positions.
fn travel(part: Part, from: Position, to: Position) -> F64 {
  (before, after) = (part.pose_at(from), part.pose_at(to))
  moves = part.shape.corners.map(corner => distance(before.place(corner), after.place(corner)))
  moves.max() else panic("a shape has corners")
}

// Returns the checked steps with more positions between them, so that no point of the part moves
// farther than `stride` from one to the next.
pub fn close_positions(checked: Motion, part: Part, stride: F64) -> List<Position> {
  start = checked.steps[0]
  var positions: List<Position> = [start], ahead = checked.steps[1..].reversed()
  while ahead.pop() is some(next) {
    last = positions[positions.size - 1]
    if travel(part, last, next) <= stride {
      positions.push(next)
    } else {
      halfway = motion.turned_to(start, (last.joint_angle(:a) + next.joint_angle(:a)) / 2.0)
      ahead.push(next)
      ahead.push(halfway else panic("a linkage can't jam between two steps that bend alike"))
    }
  }

  positions
}

// Returns the distance from `spot` to the nearest polygon in a track, but no more than `limit`. It
// stops at the first that's within `near_enough`. A polygon is at most `stride` nearer than the one
// before it, so a far one rules out several.
fn nearest(track: [Shape], stride: F64, spot: Point, near_enough: F64, limit: F64) -> F64 {
  var best = limit, index = 0
  while index < track.size and best > near_enough {
    gap = track[index].polygon_distance(spot)
    best = min(best, gap)
    index += 1 + (((gap - best) / stride).floor().to_int() else panic("distances are finite"))
  }

  best
}

// The outline, which lies about `clearance` outside of the space that's really swept.
pub data Sweep { loops: List<Loop>, clearance: F64 }

// Returns the outline, from a grid with about this many cells along the longer side of the space.
pub fn outline(checked: Motion, parts: [Part], cells: Int) -> Sweep {
  moving = parts.filter(part => part.link != :thigh)
  margin = moving[0].shape.margin
  corners = checked.steps.flat_map(step => moving.flat_map(part => part.shape_at(step).corners))
  cell = Bounds.of(corners).grown(margin).size().max_abs_component() / F64(cells)

  // Between two positions, a part is within half a cell of one of them. The other half of the
  // clearance covers the error in tracing.
  tracks = moving.map(part => close_positions(checked, part, cell).map(at => part.shape_at(at)))
  reach = margin + cell
  bounds = Bounds.of(tracks.flat_map(track => track.flat_map(shape => copy shape.corners)))
  loops = contour.trace_edges(bounds.grown(reach + cell), cell, spot => {
    // Only a node that's within a cell of the outline needs an exact depth.
    var gap = reach + cell
    for track in tracks { gap = nearest(track, cell, spot, reach - cell, gap) }
    reach - gap
  })

  Sweep { loops, clearance: cell }
}

// Returns the area inside the outline, in square millimeters.
pub fn Sweep.area(self) -> F64 { @loops.sum(edge => contour.area(edge)) }

pub fn Sweep.bounds(self) -> Bounds { Bounds.of(@loops.flat_map(edge => copy edge)) }

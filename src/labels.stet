// Finds where to write the name of each mark on a plate.
import ./geometry { Point, Pose, distance, point }
import ./parts { Part }
import ./request { Mark }
import ./shape { Bounds }
import ./svg { Font }

// In a fixed-width typeface, the width of any name is known, and it looks unlike a pivot's letter.
pub const font = Font { size: 2.8, anchor: :middle, is_fixed_width: true }

// How far each arm of a mark's cross reaches, and how far its name keeps from that.
pub const cross_reach = 1.5
const padding = 0.4

// How much farther a name may go to get past other writing.
const detour = 2.0

// Writing has to clear the line that's drawn along an edge or a hole.
const cut_allowance = 0.2

// Above and below come first, since a long name reaches least far from its mark there.
const directions = [
  point(0.0, 1.0),
  point(0.0, -1.0),
  point(1.0, 0.0),
  point(-1.0, 0.0),
  point(1.0, 1.0),
  point(-1.0, 1.0),
  point(1.0, -1.0),
  point(-1.0, -1.0),
]

// Returns how far a name reaches from its middle, across and up. That allows for a letter's tail.
fn half_size(name: Str) -> Point { point(font.width_of(name) / 2.0, font.size * 0.6) }

// Returns the space that a mark's name takes, if its middle is at `spot`.
pub fn name_bounds(mark: Mark, spot: Point) -> Bounds {
  Bounds { low: spot - half_size(mark.name), high: spot + half_size(mark.name) }
}

pub fn cross_bounds(mark: Mark) -> Bounds { Bounds.of([mark.spot()]).grown(cross_reach) }

// Returns spots for a mark's name, on every side of it, that leave `room` between the two.
fn spots_around(mark: Mark, room: F64) -> List<Point> {
  offset = half_size(mark.name) + point(room, room)
  directions[..].map(direction => mark.spot() + direction.times(offset))
}

// Returns the spots to try, nearest first. A name may have to go farther to get past a hole.
fn spots_for(mark: Mark, part: Part, hole_radius: F64) -> List<Point> {
  var rooms: List<F64> = [cross_reach, cross_reach + detour]
  reach = hole_radius + cut_allowance + half_size(mark.name).x
  is_near_hole = part.holes.any(hole => distance(hole.center, mark.spot()) < reach)
  if is_near_hole and hole_radius > cross_reach { rooms.push(hole_radius) }
  rooms.sort_by(room => room)
  rooms.flat_map(room => spots_around(mark, room + padding))
}

const upright = Pose { origin: point(0.0, 0.0), x_axis: point(1.0, 0.0) }

// Whether cutting the part out or punching its holes would take away some of this space, which
// lies on the part in `pose`.
pub fn is_cut(space: Bounds, part: Part, hole_radius: F64, pose: Pose = upright) -> Bool {
  limit = part.shape.margin - cut_allowance
  space.corners().any(corner => part.shape.polygon_distance(pose.place(corner)) > limit)
    or part.holes.any(
      hole => space.distance_to(pose.locate(hole.center)) < hole_radius + cut_allowance
    )
}

// Returns the first spot where a mark's name isn't cut and covers nothing. If there's none, it's
// better to cover something than to be cut off.
fn place_name(mark: Mark, part: Part, hole_radius: F64, taken: [Bounds]) -> Point {
  spots = spots_for(mark, part, hole_radius)
  uncut = spots.filter(spot => not is_cut(name_bounds(mark, spot), part, hole_radius))
  choices = if uncut.is_empty() { spots } else { uncut }
  for spot in choices {
    space = name_bounds(mark, spot)
    if not taken.any(other => other.overlaps(space)) { return spot }
  }

  choices[0]
}

// Returns where the middle of each mark's name goes, given the `writing` that's already on the
// part.
pub fn place_names(part: Part, hole_radius: F64, writing: [Bounds]) -> List<Point> {
  var taken = part.marks.map(cross_bounds) + writing, spots = List<Point>()
  for mark in part.marks {
    spot = place_name(mark, part, hole_radius, taken)
    taken.push(name_bounds(mark, spot))
    spots.push(spot)
  }

  spots
}

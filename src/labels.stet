// Finds where to write the name of each mark on a plate.
import ./geometry { Point, distance, point }
import ./parts { Part }
import ./request { Mark }
import ./shape { Bounds }
import ./svg { Font }

// In a fixed-width typeface, the width of any name is known, and it looks unlike a pivot's letter.
pub const font = Font { size: 2.8, anchor: :middle, is_fixed_width: true }

// How far each arm of a mark's cross reaches, and how far its name keeps from that.
pub const cross_reach = 1.5
const padding = 0.4

// A name has to clear the line that's drawn along an edge or a hole.
const cut_allowance = 0.2

// Above and below come first, since a long name reaches least far from its mark there.
const directions = [
  point(0.0, 1.0),
  point(0.0, -1.0),
  point(1.0, 0.0),
  point(-1.0, 0.0),
  point(1.0, 1.0),
  point(-1.0, 1.0),
  point(1.0, -1.0),
  point(-1.0, -1.0),
]

// Returns how far a name reaches from its middle, across and up. That allows for a letter's tail.
fn half_size(name: Str) -> Point { point(font.width_of(name) / 2.0, font.size * 0.6) }

// Returns the space that a mark's name takes, if its middle is at `spot`.
pub fn name_bounds(mark: Mark, spot: Point) -> Bounds {
  Bounds { low: spot - half_size(mark.name), high: spot + half_size(mark.name) }
}

pub fn cross_bounds(mark: Mark) -> Bounds { Bounds.of([mark.spot()]).grown(cross_reach) }

// Returns spots for a mark's name, on every side of it, that leave `room` between the two.
fn spots_around(mark: Mark, room: F64) -> List<Point> {
  offset = half_size(mark.name) + point(room, room)
  directions[..].map(direction => mark.spot() + direction.times(offset))
}

// Returns the spots to try, best first. Near a hole, a name may have to go farther to get past it.
fn spots_for(mark: Mark, part: Part, hole_radius: F64) -> List<Point> {
  close = spots_around(mark, cross_reach + padding)
  reach = hole_radius + cut_allowance + half_size(mark.name).x
  is_near_hole = part.holes.any(hole => distance(hole.center, mark.spot()) < reach)
  if is_near_hole and hole_radius > cross_reach {
    close + spots_around(mark, hole_radius + padding)
  } else {
    close
  }
}

// Whether cutting the part out or punching its holes would take away some of this space.
fn is_cut(space: Bounds, part: Part, hole_radius: F64) -> Bool {
  space.corners()
      .any(corner => part.shape.polygon_distance(corner) > part.shape.margin - cut_allowance)
    or part.holes.any(hole => space.distance_to(hole.center) < hole_radius + cut_allowance)
}

// Returns where the middle of each mark's name goes. If a name would be cut wherever it went, it's
// still written.
pub fn place_names(part: Part, hole_radius: F64) -> List<Point> {
  part.marks.map(mark => {
    spots = spots_for(mark, part, hole_radius)
    best = spots.min_by(spot => is_cut(name_bounds(mark, spot), part, hole_radius))
    best else panic("there are spots to try")
  })
}

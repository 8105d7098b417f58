// Finds where to write the pivots' letters and the hole distance on a link.
import ./geometry { Point, distance, has_direction, is_short, is_within, toward }
import ./parts { Part }
import ./report { millimeters }
import ./svg { Font }

pub const letter_font = Font { size: 3.8, anchor: :middle, is_bold: true }
pub const distance_font = Font { size: 2.8, anchor: :middle }

// A full-size letter's middle is `letter_offset` past its hole's edge, and it reaches
// `letter_reach` from there.
const letter_offset = 2.6
pub const letter_reach = 2.0
const letter_room = letter_offset + letter_reach

// A letter can't be read if it's shrunk any more than this.
const least_letter_scale = 0.25

pub type HoleRadius = F64 where 0.0 <= it <= 5e5

pub fn hole_distance(part: Part) -> Text {
  "{millimeters(distance(part.holes[0].center, part.holes[1].center))} mm"
}

// Returns the direction along this line in which text isn't upside down.
fn reading_direction(along: Point) -> Point {
  if along.x < 0.0 or (along.x == 0.0 and along.y < 0.0) { -along } else { along }
}

// Returns the direction that's down, for text along this line.
fn below(along: Point) -> Point {
  claim if is_short(along) { is_short(result) and result.dot(along).abs() <= 1e-14 }

  -reading_direction(along).perpendicular()
}

// Whether a spot is at most 3 mm past a hole's edge, across or up, and in that hole's half of the
// link.
pub spec fn is_beside(spot: Point, hole: Point, other_hole: Point, hole_radius: F64) -> Bool {
  is_within(spot, hole, hole_radius + 3.0)
    and (spot - hole).dot(toward(hole, other_hole)) < distance(hole, other_hole) / 2.0
}

// Where a hole's letter goes, and what share of its full size it has.
pub data Letter { spot: Point, scale: F64 }

// A letter goes below its hole, or between the holes if it can be larger there, and shrinks to stay
// on the link. If it would be too small to read, it's written full size over the edge.
pub fn place_letter(
  hole: Point,
  other_hole: Point,
  hole_radius: HoleRadius,
  margin: F64,
) -> Letter {
  proved require has_direction(hole, other_hole)
  claim is_beside(result.spot, hole, other_hole, hole_radius)

  inward = toward(hole, other_hole)
  length = distance(hole, other_hole)
  scale_below = min((margin - hole_radius) / letter_room, 1.0)
  scale_between = min(min((length / 2.0 - hole_radius) / letter_room, margin / letter_reach), 1.0)
  if scale_between > scale_below and scale_between >= least_letter_scale {
    offset = hole_radius + letter_offset * scale_between
    proof geometry.step_is_short(hole, inward, offset, hole_radius + 3.0)
    proof geometry.step_ahead_stops_before_half(hole, inward, offset, length)
    return Letter { spot: hole + inward * offset, scale: scale_between }
  }

  scale = if scale_below >= least_letter_scale { scale_below } else { 1.0 }
  offset = hole_radius + letter_offset * scale
  down = below(inward)
  proof geometry.step_is_short(hole, down, offset, hole_radius + 3.0)
  proof geometry.step_aside_stops_before_half(hole, inward, down, offset, length)
  Letter { spot: hole + down * offset, scale }
}

// Returns how far the hole distance goes above the line between the holes. That's clear of the
// letters, but on a narrow link it comes down between them, if they leave room.
fn distance_lift(part: Part, hole_radius: HoleRadius) -> F64 {
  above_letters = 3.5
  room = distance(part.holes[0].center, part.holes[1].center) - 2.0 * (hole_radius + letter_room)
  if distance_font.width_of(hole_distance(part)) > room { return above_letters }
  (part.shape.margin - distance_font.size / 2.0).clamp(0.0, above_letters)
}

// Returns where the middle of the hole distance goes, and the direction that it reads in.
pub fn place_distance(part: Part, hole_radius: HoleRadius) -> (Point, Point) {
  (from, to) = (part.holes[0].center, part.holes[1].center)
  reading = reading_direction(toward(from, to))
  (from.mix(to, 0.5) + reading.perpendicular() * distance_lift(part, hole_radius), reading)
}

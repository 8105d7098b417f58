// Finds where to write what labels a link's holes: each pivot's letter, and the hole distance.
import math { tau }
import ../geometry {
  Point, Pose, direction, distance, has_direction, is_short, is_within, point, toward,
}
import ../parts { Part }
import ../report { millimeters }
import ../shape { Bounds }
import ../svg { Font }
import ./face { HoleRadius, cross_reach, is_cut }

pub const letter_font = Font { size: 3.8, anchor: :middle, is_bold: true }
pub const distance_font = Font { size: 2.8, anchor: :middle }

// A full-size letter's middle is `letter_offset` past its hole's edge, and it reaches
// `letter_reach` from there.
const letter_offset = 2.6
const letter_reach = 2.0
const letter_room = letter_offset + letter_reach

// A letter can't be read if it's shrunk any more than this.
const least_letter_scale = 0.25

// Writing moves if it's nearer than this to the middle of a cross, which leaves a gap past the
// arms.
const cross_room = cross_reach + 0.7

// Writing that moves keeps this far from other writing, and from pencil lines if it can.
const spacing = 0.7

pub fn hole_distance(part: Part) -> Text {
  "{millimeters(distance(part.holes[0].center, part.holes[1].center))} mm"
}

// Returns the direction along this line in which text isn't upside down.
fn reading_direction(along: Point) -> Point {
  if along.x < 0.0 or (along.x == 0.0 and along.y < 0.0) { -along } else { along }
}

// Returns the direction that's down, for text along this line.
fn below(along: Point) -> Point {
  claim if is_short(along) { is_short(result) and result.dot(along).abs() <= 1e-14 }

  -reading_direction(along).perpendicular()
}

// Whether a spot is at most 3 mm past a hole's edge, across or up, and in that hole's half of the
// link.
pub spec fn is_beside(spot: Point, hole: Point, other_hole: Point, hole_radius: F64) -> Bool {
  is_within(spot, hole, hole_radius + 3.0)
    and (spot - hole).dot(toward(hole, other_hole)) < distance(hole, other_hole) / 2.0
}

// Where a hole's letter goes, and what share of its full size it has.
pub data Letter { spot: Point, scale: F64 }

fn Letter.reach(self) -> F64 { letter_reach * @scale }

// A letter's reach is to its corners. Its sides are only 1/√2 as far out, which is rounded up here.
fn Letter.ink_space(self) -> Bounds { Bounds.of([@spot]).grown(0.75 * @reach()) }

// A letter goes below its hole, or between the holes if it can be larger there, and shrinks to stay
// on the link. If it would be too small to read, it's written full size over the edge.
fn place_letter(hole: Point, other_hole: Point, hole_radius: HoleRadius, margin: F64) -> Letter {
  proved require has_direction(hole, other_hole)
  claim is_beside(result.spot, hole, other_hole, hole_radius)

  inward = toward(hole, other_hole)
  length = distance(hole, other_hole)
  scale_below = min((margin - hole_radius) / letter_room, 1.0)
  scale_between = min(min((length / 2.0 - hole_radius) / letter_room, margin / letter_reach), 1.0)
  if scale_between > scale_below and scale_between >= least_letter_scale {
    offset = hole_radius + letter_offset * scale_between
    proof geometry.step_is_short(hole, inward, offset, hole_radius + 3.0)
    proof geometry.step_ahead_stops_before_half(hole, inward, offset, length)
    return Letter { spot: hole + inward * offset, scale: scale_between }
  }

  scale = if scale_below >= least_letter_scale { scale_below } else { 1.0 }
  offset = hole_radius + letter_offset * scale
  down = below(inward)
  proof geometry.step_is_short(hole, down, offset, hole_radius + 3.0)
  proof geometry.step_aside_stops_before_half(hole, inward, down, offset, length)
  Letter { spot: hole + down * offset, scale }
}

// Returns how far the hole distance goes above the line between the holes. That's clear of the
// letters, but on a narrow link it comes down between them, if they leave room.
fn distance_lift(part: Part, hole_radius: HoleRadius) -> F64 {
  above_letters = 3.5
  room = distance(part.holes[0].center, part.holes[1].center) - 2.0 * (hole_radius + letter_room)
  if distance_font.width_of(hole_distance(part)) > room { return above_letters }
  (part.shape.margin - distance_font.size / 2.0).clamp(0.0, above_letters)
}

// A line of writing at a tilt. It takes up `space` in its own coordinates, and reads along their x.
pub data Strip { pose: Pose, space: Bounds }

fn Strip.at(self, origin: Point) -> Strip { Strip { ..self, pose: Pose { ..@pose, origin } } }

fn Strip.distance_to(self, spot: Point) -> F64 { @space.distance_to(@pose.locate(spot)) }

fn Strip.keeps_off(self, letter: Letter) -> Bool {
  @distance_to(letter.spot) >= letter.reach() + spacing
}

// Returns an upright square for each character of a hole distance. Names are only compared with
// upright rectangles, and one that held a whole tilted strip would waste much room. The squares
// don't cover quite the same ground as `space`, so using either for both jobs would move writing.
fn Strip.character_spaces(self, count: Size) -> List<Bounds> {
  List.filled_by(count, index => {
    along = (F64(index) - F64(count - 1) / 2.0) * distance_font.width_of("0")
    Bounds.of([@pose.place(point(along, 0.0))]).grown(distance_font.size / 2.0)
  })
}

// Returns where the hole distance goes if no cross is in the way.
fn place_distance(part: Part, hole_radius: HoleRadius) -> Strip {
  (from, to) = (part.holes[0].center, part.holes[1].center)
  reading = reading_direction(toward(from, to))
  middle = from.mix(to, 0.5) + reading.perpendicular() * distance_lift(part, hole_radius)

  // The m's are wider than the digits.
  half = point(distance_font.width_of(hole_distance(part)) + 0.6, distance_font.size) / 2.0
  Strip { pose: Pose { origin: middle, x_axis: reading }, space: Bounds { low: -half, high: half } }
}

// The middles of the crosses, which writing has to get clear of, and points along the pencil lines,
// which it had better not cover once it moves.
data Clutter { crosses: List<Point>, pencil: List<Point> }

fn Clutter.crowds_letter(self, letter: Letter) -> Bool {
  @crosses.any(cross => distance(letter.spot, cross) - letter.reach() < cross_room)
}

// Returns the first spot that's clear of every cross, trying those that are clear of the `avoided`
// points first. If there's none, it's the one with the most room, which may be the `usual` one.
// `gap` says how far writing at a spot would be from a point.
fn Clutter.clearest(
  self,
  usual: Point,
  spots: [Point],
  avoided: [Point],
  gap: fn(Point, Point) -> F64,
) -> Point {
  claim identical(result, usual) or spots.any(spot => identical(result, spot))

  var best = usual, best_room = @crosses.map(cross => gap(usual, cross)).min() else cross_room
  for may_cover_avoided in [false, true] {
    for spot in spots {
      if best_room >= cross_room { return best }
      if @crosses.all(cross => gap(spot, cross) > best_room)
          and (may_cover_avoided or avoided.all(dot => gap(spot, dot) >= spacing)) {
        best = spot
        best_room = @crosses.map(cross => gap(spot, cross)).min() else cross_room
      }
    }
  }

  best
}

// Returns points all round a circle.
fn ring(center: Point, radius: F64) -> List<Point> {
  List.filled_by(72, i => center + direction(tau * F64(i) / 72.0) * radius)
}

// Returns offsets out to `reach` either way. They're coarser far out, since a plate may be huge.
fn offsets_within(reach: F64) -> List<F64> {
  var offsets: List<F64> = [0.0], offset = 0.5
  while offset < reach {
    offsets.extend([offset, -offset])
    offset += max(0.5, offset / 20.0)
  }

  offsets
}

// Slides the hole distance, without turning it, to the nearest place on the plate that's clear.
fn move_distance(
  usual: Strip,
  letters: [Letter; 2],
  part: Part,
  hole_radius: F64,
  clutter: Clutter,
) -> Strip {
  if clutter.crosses.all(cross => usual.distance_to(cross) >= cross_room) { return usual }

  offsets = offsets_within(part.shape.bounds().size().length())
  var spots = offsets.flat_map(y => offsets.map(x => usual.pose.place(point(x, y))))
  spots.retain(spot => {
    moved = usual.at(spot)
    not is_cut(moved.space, part, hole_radius, moved.pose)
      and letters.all(letter => moved.keeps_off(letter))
  })

  spots.sort_by(spot => distance(spot, usual.pose.origin))

  // A letter has far fewer places to go, so a ring round its hole is left for it.
  var avoided = copy clutter.pencil
  for i, letter in letters {
    if clutter.crowds_letter(letter) {
      avoided.extend(ring(part.holes[i].center, hole_radius + letter_room))
    }
  }

  middle = clutter.clearest(usual.pose.origin, spots, avoided, (at, dot) => {
    usual.at(at).distance_to(dot)
  })

  usual.at(middle)
}

// How much farther from its hole a letter may go. A full-size one starts 2.6 mm past the edge, and
// has to stay within 3 mm of it in x and in y. So 0.35 still fits all the way round. The rest only
// fit toward the diagonals, and go on in steps of about 0.7 to the last that fits by a 4 mm hole.
const letter_detours = [0.0, 0.35, 1.0, 1.7, 2.4]

// Returns other spots for a hole's letter: round the hole from its `usual` one, then farther out.
fn spots_beside(hole: Point, other_hole: Point, hole_radius: F64, usual: Point) -> List<Point> {
  claim every spot in result { is_beside(spot, hole, other_hole, hole_radius) }

  spots = letter_detours[..].flat_map(farther => {
    ring(hole, distance(hole, usual) + farther).sorted_by(spot => distance(spot, usual))
  })

  spots.filter(spot => is_plainly_beside(spot, hole, other_hole, hole_radius))
}

// A letter that moves keeps 1 mm short of the link's middle, where it could be either hole's.
fn is_plainly_beside(spot: Point, hole: Point, other_hole: Point, hole_radius: F64) -> Bool {
  claim if result { is_beside(spot, hole, other_hole, hole_radius) }

  offset = spot - hole
  offset.x.abs() <= hole_radius + 3.0
    and offset.y.abs() <= hole_radius + 3.0
    and offset.dot(toward(hole, other_hole)) + 1.0 < distance(hole, other_hole) / 2.0
}

// Where a link's labels go. The letters are in the order of its holes.
pub data HoleLabels { letters: [Letter; 2], hole_distance: Strip }

// Returns one of the letters, moved if a cross is near it.
fn HoleLabels.moved_letter(
  self,
  index: Size,
  part: Part,
  hole_radius: F64,
  clutter: Clutter,
) -> Letter {
  proved require index < 2
  claim identical(result.spot, @letters[index].spot)
    or is_beside(result.spot, part.holes[index].center, part.holes[1 - index].center, hole_radius)

  (usual, neighbor) = (@letters[index], @letters[1 - index])
  if not clutter.crowds_letter(usual) { return usual }

  (hole, other_hole) = (part.holes[index].center, part.holes[1 - index].center)
  spots = spots_beside(hole, other_hole, hole_radius, usual.spot).filter(spot => {
    moved = Letter { ..usual, spot }
    not is_cut(moved.ink_space(), part, hole_radius)
      and distance(spot, neighbor.spot) >= usual.reach() + neighbor.reach() + spacing
      and @hole_distance.keeps_off(moved)
  })

  spot = clutter.clearest(usual.spot, spots, clutter.pencil, (middle, other) => {
    distance(middle, other) - usual.reach()
  })

  Letter { ..usual, spot }
}

// Puts a link's labels in their usual places, and then moves any that a mark's cross comes near.
pub fn place_labels(part: Part, hole_radius: HoleRadius) -> HoleLabels {
  claim every i in 0..2 {
    is_beside(result.letters[i].spot, part.holes[i].center, part.holes[1 - i].center, hole_radius)
  }

  (from, to) = (part.holes[0].center, part.holes[1].center)
  proof geometry.has_both_directions(from, to)
  letters = [
    place_letter(from, to, hole_radius, part.shape.margin),
    place_letter(to, from, hole_radius, part.shape.margin),
  ]
  clutter = Clutter { crosses: part.marks.map(mark => mark.spot()), pencil: face.pencil_dots(part) }
  strip = move_distance(place_distance(part, hole_radius), letters, part, hole_radius, clutter)
  var labels = HoleLabels { letters, hole_distance: strip }
  labels.letters[0] = labels.moved_letter(0, part, hole_radius, clutter)
  labels.letters[1] = labels.moved_letter(1, part, hole_radius, clutter)
  labels
}

// Returns upright rectangles that cover a part's letters and its hole distance. A mark's name keeps
// out of these.
pub fn HoleLabels.spaces(self, part: Part) -> List<Bounds> {
  @letters[..].map(letter => Bounds.of([letter.spot]).grown(letter.reach()))
    + @hole_distance.character_spaces(hole_distance(part).size)
}

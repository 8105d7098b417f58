// Finds where to write the name of each mark on a plate.
import ../geometry { Point, distance, point }
import ../parts { Part }
import ../request { Mark }
import ../shape { Bounds }
import ../svg { Font }
import ./face { cross_reach, cut_allowance, is_cut }

// In a fixed-width typeface, the width of any name is known, and it looks unlike a pivot's letter.
pub const font = Font { size: 2.8, anchor: :middle, is_fixed_width: true }

// How far a name keeps from the arms of its cross.
const padding = 0.4

// How much farther a name may go to get past other writing.
const detour = 2.0

// A name keeps this far from other names.
const name_gap = 1.0

// A name's middle is 1 mm nearer its own cross than any other, with a little over for rounding. Of
// the spots where that's so, those with an ample lead are equally good.
const least_lead = 1.01
const ample_lead = 2.0

// How often one name may choose a spot. There may be no way to suit them all.
const max_turns = 30

// Above and below come first, since a long name reaches least far from its mark there.
const directions = [
  point(0.0, 1.0),
  point(0.0, -1.0),
  point(1.0, 0.0),
  point(-1.0, 0.0),
  point(1.0, 1.0),
  point(-1.0, 1.0),
  point(1.0, -1.0),
  point(-1.0, -1.0),
]

// These lie between those, and slide a name along one side of its cross.
const slants = List
  .filled_by(7, i => F64(i + 1) / 8.0)
  .flat_map(slide => [slide, -slide])
  .flat_map(slide => [point(slide, 1.0), point(slide, -1.0), point(1.0, slide), point(-1.0, slide)])

// Returns how far a name reaches from its middle, across and up. That allows for a letter's tail.
fn half_size(name: Str) -> Point { point(font.width_of(name) / 2.0, font.size * 0.6) }

// Returns the space that a mark's name takes, if its middle is at `spot`.
pub fn name_bounds(mark: Mark, spot: Point) -> Bounds {
  Bounds { low: spot - half_size(mark.name), high: spot + half_size(mark.name) }
}

// Returns spots for a mark's name, in these directions, that leave `room` between the two.
fn spots_around(mark: Mark, ways: [Point], room: F64) -> List<Point> {
  offset = half_size(mark.name) + point(room, room)
  ways.map(way => mark.spot() + way.times(offset))
}

// A spot that a name could take. A snug one crowds the name's own cross, so any other is better.
data Candidate { spot: Point, is_snug: Bool = false }

// No character rises as far as a tail hangs, so a name can come nearest to its cross from below.
fn snug_candidate(mark: Mark) -> Candidate {
  Candidate { spot: mark.spot() - point(0.0, cross_reach + 0.3 + font.size * 0.4), is_snug: true }
}

// Returns the spots to try, tidiest first. A name may have to go farther to get past a hole.
fn candidates_for(mark: Mark, part: Part, hole_radius: F64) -> List<Candidate> {
  var rooms: List<F64> = [cross_reach, cross_reach + detour]
  reach = hole_radius + cut_allowance + half_size(mark.name).x
  is_near_hole = part.holes.any(hole => distance(hole.center, mark.spot()) < reach)
  if is_near_hole and hole_radius > cross_reach { rooms.push(hole_radius) }
  rooms.sort_by(room => room)
  spots = rooms.flat_map(room => spots_around(mark, directions, room + padding))
    + rooms.flat_map(room => spots_around(mark, slants, room + padding))
  spots.map(spot => Candidate { spot }) + [snug_candidate(mark)]
}

// Returns the spots that pass a test, or all of them if none does.
fn prefer<T: Copy>(take spots: List<T>, passes: fn(T) -> Bool) -> List<T> {
  passing = spots.filter(passes)
  if passing.is_empty() { spots } else { passing }
}

// A mark, the spots that its name could take, and the other marks' crosses that are near those.
data Site { mark: Mark, candidates: List<Candidate>, others: List<Point> }

// Being cut off is the worst fault, so a spot where that happens is only kept if they all are.
fn Site.new(index: Size, crosses: [Point], part: Part, hole_radius: F64) -> Site {
  mark = part.marks[index]
  candidates = prefer(candidates_for(mark, part, hole_radius), candidate => {
    not is_cut(name_bounds(mark, candidate.spot), part, hole_radius)
  })

  spots = candidates.map(candidate => candidate.spot)
  farthest = spots.map(spot => distance(spot, mark.spot())).max() else panic("a name has spots")
  nearby = extent_of(mark, spots).grown(farthest + ample_lead)
  var others = List<Point>()
  for i, cross in crosses {
    if i != index and nearby.overlaps(Bounds { low: cross, high: cross }) { others.push(cross) }
  }

  Site { mark, candidates, others }
}

// Returns the space that a name's spots take, all together.
fn extent_of(mark: Mark, spots: [Point]) -> Bounds {
  middles = Bounds.of(spots)
  name_bounds(mark, middles.low).joined(name_bounds(mark, middles.high))
}

// Whether a name at this spot would overlap any of these spaces, or come within `gap` of one.
fn Site.covers(self, spot: Point, spaces: [Bounds], gap: F64 = 0.0) -> Bool {
  space = name_bounds(@mark, spot).grown(gap)
  spaces.any(other => other.overlaps(space))
}

fn Site.covers_cross(self, spot: Point) -> Bool {
  space = name_bounds(@mark, spot).grown(cross_reach)
  @others.any(cross => space.overlaps(Bounds { low: cross, high: cross }))
}

// Whether the name's middle would be more than `lead` nearer its own cross than any other.
fn Site.leads(self, spot: Point, lead: F64) -> Bool {
  least = distance(spot, @mark.spot()) + lead
  @others.all(cross => distance(spot, cross) > least)
}

// Returns how much nearer the name would be to its own cross than to any other, up to `ample_lead`.
// A long name is also read as belonging to a cross by its end, so its edge counts like its middle.
fn Site.plainness(self, spot: Point) -> F64 {
  (space, own) = (name_bounds(@mark, spot), @mark.spot())
  var lead = ample_lead
  for cross in @others {
    lead = min(lead, distance(spot, cross) - distance(spot, own))
    lead = min(lead, space.distance_to(cross) - space.distance_to(own))
  }

  lead
}

// Returns the spots that have no fault unless another name comes near, with the plainest first.
fn Site.good_spots(self, writing: [Bounds]) -> List<Point> {
  good = @candidates.filter(candidate => {
    spot = candidate.spot
    @leads(spot, least_lead) and not @covers_cross(spot) and not @covers(spot, writing)
  })

  good
    .sorted_by(candidate => (candidate.is_snug, -@plainness(candidate.spot)))
    .map(candidate => candidate.spot)
}

// Returns the least bad spot for a name that couldn't get a good one.
fn Site.last_resort(self, writing: [Bounds], names: [Bounds]) -> Point {
  var spots = @candidates.map(candidate => candidate.spot)
  extent = extent_of(@mark, spots).grown(name_gap)
  near = names.filter(name => name.overlaps(extent))
  spots = prefer(spots, spot => not @covers(spot, writing))
  spots = prefer(spots, spot => not @covers(spot, near))
  spots = prefer(spots, spot => not @covers_cross(spot))
  spots = prefer(spots, spot => @leads(spot, 0.0))
  spots = prefer(spots, spot => not @covers(spot, near, name_gap))
  spots = prefer(spots, spot => @leads(spot, least_lead))
  spots.filter(spot => @leads(spot, 0.0)).min_by(spot => -@plainness(spot)) else spots[0]
}

// Gives as many names as it can one of their `choices`, with none too near another. A name that
// finds them all taken pushes others out, and those choose again. Each time that it takes a spot,
// that spot gets dearer to it, so that two names don't keep trading the same places.
fn share_out(marks: [Mark], choices: [List<Point>]) -> List<Point?> {
  seekers = List.filled_by(marks.size, i => i).filter(i => not choices[i].is_empty())
  extents = seekers.map(i => (i, extent_of(marks[i], choices[i])))
  var rivals = List.filled(marks.size, List<Int>()), waiting = Deque<Int>()
  for (i, extent) in extents {
    padded = extent.grown(name_gap)
    for (j, other) in extents {
      if j != i and other.overlaps(padded) { rivals[i].push(j) }
    }

    waiting.push_back(i)
  }

  var spots: List<Point?> = marks.map(_ => none)
  var uses = choices.map(own => List.filled(own.size, 0))
  while waiting.pop_front() is some(i) {
    if uses[i].sum() == max_turns { continue }
    in_the_way = choices[i].map(spot => {
      padded = name_bounds(marks[i], spot).grown(name_gap)
      rivals[i].filter(j => spots[j] is some(at) and name_bounds(marks[j], at).overlaps(padded))
    })

    var prices = List<Int>()
    for k, pushed in in_the_way {
      prices.push(if pushed.is_empty() { 0 } else { pushed.size + uses[i][k] })
    }

    choice = prices.find_min_by(price => price) else panic("a name that waits has choices")
    uses[i][choice] += 1
    spots[i] = choices[i][choice]
    for j in in_the_way[choice] {
      spots[j] = none
      waiting.push_back(j)
    }
  }

  spots
}

// Returns where the middle of each mark's name goes, given the `writing` that's already on the
// part.
pub fn place_names(part: Part, hole_radius: F64, writing: [Bounds]) -> List<Point> {
  crosses = part.marks.map(mark => mark.spot())
  choices =
    List.filled_by(crosses.size, i => Site(i, crosses, part, hole_radius).good_spots(writing))
  shared = share_out(part.marks, choices)
  var names = List<Bounds>(), spots = List<Point>()
  for i, mark in part.marks {
    if shared[i] is some(spot) { names.push(name_bounds(mark, spot)) }
  }

  for i, mark in part.marks {
    spot = shared[i] else Site(i, crosses, part, hole_radius).last_resort(writing, names)
    if shared[i] is none { names.push(name_bounds(mark, spot)) }
    spots.push(spot)
  }

  spots
}

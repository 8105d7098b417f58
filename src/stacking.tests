import ./geometry { Point, point }
import ./linkage { Kind }
import ./request { Plate }
import ./samples { Dimensions, knee, parallelogram }

// A request whose plates are no more than bars.
fn bare() -> Request {
  plate = Plate { ..knee().shin, covers: [] }
  Request { ..knee(), thigh: plate, shin: plate }
}

// Returns a line such as "AD AB BC DC: D2 1.50, D3 2.00".
fn described(found: Stack?) -> Text {
  stack = found else return "none"
  links = stack.order[..].map(link => "{link.from.letter}{link.to.letter}")
  spacers = stack.spacers.map(one => "{one.pin.letter}{one.layer} {one.rounded_gap().to_fixed(2)}")
  "{links.join(" ")}: {spacers.join(", ")}"
}

// From 30° to 90°, D comes within 15 mm of the line BC, and 20.53 mm of B. A stays 40 mm from DC.
fn leaning() -> Motion { parallelogram.stepped([30.0, 60.0, 90.0]) }

test "each pin has a spacer in each layer between its links" {
  request = Request { ..bare(), layers: [:thigh, :shin, :bar, :bar] }
  expect described(best_stack(leaning(), request))
    == "AD BC AB DC: A2 17.00, D2 2.00, C3 20.00, D3 7.53"
}

test "with any order allowed, the spacers go where there's the most room" {
  expect described(best_stack(leaning(), bare())) == "AD DC AB BC: A2 27.00, C3 27.00"
}

test "a spacer may touch a link, but not overlap it" {
  request = Request { ..bare(), link_width: 20.0, layers: [:thigh, :shin, :bar, :bar] }
  expect described(best_stack(leaning(), Request { ..request, spacer_diameter: 10.0 }))
    == "AD BC AB DC: A2 15.00, D2 0.00, C3 20.00, D3 5.53"
  expect best_stack(leaning(), Request { ..request, spacer_diameter: 10.00001 }) is none
}

test "a spacer runs into any of a plate, and not just the part between its holes" {
  request = Request { ..bare(), layers: [:thigh, :shin, :bar, :bar] }
  reaching = Plate { ..request.shin, covers: [[-60.0, -90.0], [100.0, -90.0]] }
  expect best_stack(leaning(), Request { ..request, shin: reaching }) is none
}

test "a spacer may touch a corner in passing, between two steps, but not overlap it" {
  // B is 30 mm from A, and passes over the thigh plate's corner at 90°.
  upright = parallelogram.stepped(each([60.5, 80.5, 110.0], [110.0, 80.5, 60.5]))
  thigh = Plate { ..bare().thigh, covers: [[0.0, 17.0]] }
  request = Request { ..bare(), thigh, layers: [:shin, :thigh, :bar, :bar] }
  expect described(best_stack(upright, request)).contains("B2 0.00")
  expect best_stack(upright, Request { ..request, spacer_diameter: 10.00001 }) is none
}

// The spacers on B and C share the thigh plate's layer, and the shin plate keeps them `apart`.
fn sharing_a_layer(apart: F64, bar: F64) -> Stack? {
  sizes = Dimensions { thigh: 30.0, first_bar: bar, shin: apart, other_bar: bar }
  request = Request {
    ..bare(),
    link_width: 10.0,
    spacer_diameter: 10.0,
    layers: [:shin, :thigh, :bar, :bar],
  }

  best_stack(sizes.stepped([75.0, 80.0, 85.0]), request)
}

test "two spacers may touch, however it rounds, but not overlap" {
  bar = 40.0 + F64(each(0..20)) / 7.0
  expect described(sharing_a_layer(10.0, bar)).contains("B2 0.00, C2 0.00")
  expect sharing_a_layer(9.99999, bar) is none
}

// The model follows README.md's rules for stacking, and shares no geometry with the code.
fn to_segment(spot: Point, from: Point, to: Point) -> F64 {
  (along, offset) = (to - from, spot - from)
  if along.dot(offset) <= 0.0 { return offset.length() }
  if along.dot(spot - to) >= 0.0 { return (spot - to).length() }
  along.cross(offset).abs() / along.length()
}

// A spot is among some points if they aren't all to one side of the line to any of them.
fn to_hull(spot: Point, points: [Point]) -> F64 {
  is_among = points.all(one => points.any(other => (one - spot).cross(other - spot) < -1e-9))
  if is_among { return 0.0 }
  points.flat_map(from => points.map(to => to_segment(spot, from, to))).min()
    else panic("no points")
}

// The samples' shin plate has its origin at B, and C on its x axis.
fn reached_by(link: Link, step: Position, request: Request) -> List<Point> {
  along = (step.c - step.b) / (step.c - step.b).length()
  covered = match link {
    :thigh => request.thigh.covered_points()
    :shin => request.shin.covered_points().map(spot => step.b + spot.rotate(along))
    :first_bar | :other_bar => []
  }

  covered + [step.at(link.from), step.at(link.to)]
}

// A sample's whole motion, in which bar AB turns from one angle to another.
data Swing { sizes: Dimensions, from: F64, to: F64, is_flipped: Bool }

fn Swing.checked(self) -> Motion? {
  poses = try @sizes.poses([@from, (@from + @to) / 2.0, @to], @is_flipped)
  motion.step_through(@sizes.linkage(), poses, 1.0) catch _ { return none }
}

fn Swing.position(self, share: F64) -> Position {
  pose = @sizes.pose(@from + (@to - @from) * share, @is_flipped) else panic("can't close")
  c = pose.origin + pose.x_axis * @sizes.shin
  Position { a: point(0.0, 0.0), b: pose.origin, c, d: point(@sizes.thigh, 0.0) }
}

// Returns the least that a measure gets. It takes short steps, and then closes in on each dip.
fn Swing.least(self, measure: fn(Position) -> F64) -> F64 {
  values = List.filled_by(101, i => measure(@position(F64(i) / 100.0)))
  var least = F64.infinity()
  for i, value in values {
    least = min(least, value)
    if (i > 0 and values[i - 1] < value + 1e-9) or (i < 100 and values[i + 1] < value) { continue }
    var low = F64(max(i - 1, 0)) / 100.0, high = F64(min(i + 1, 100)) / 100.0
    for _ in 0..50 {
      (left, right) = (low + (high - low) / 3.0, high - (high - low) / 3.0)
      if measure(@position(left)) < measure(@position(right)) { high = right } else { low = left }
    }

    least = min(least, measure(@position(low)))
  }

  least
}

// How near each pin comes to the edge of each link that it isn't on.
type Approaches = Map<(Pivot, Link), F64>

fn Swing.approaches(self, request: Request) -> Approaches {
  var approaches = Approaches()
  for link in Link.all {
    for pin in Pivot.all.filter(pin => pin != link.from and pin != link.to) {
      nearest = @least(now => to_hull(now.at(pin), reached_by(link, now, request)))
      approaches[(pin, link)] = nearest - request.link_width / 2.0
    }
  }

  approaches
}

fn plain_stack(order: Order, swing: Swing, approaches: Approaches, diameter: F64) -> Stack {
  var spacers = List<Spacer>()
  for pin in Pivot.all {
    ends = [1, 2, 3, 4][..].filter(layer => [order[layer - 1].from, order[layer - 1].to].has(pin))
    for layer in ends[0] + 1..ends[1] { spacers.push(Spacer { pin, layer, gap: F64.infinity() }) }
  }

  spacers.sort_by(spacer => spacer.layer)
  measured = spacers.map(spacer => {
    to_link = approaches.get((spacer.pin, order[spacer.layer - 1])) else panic("it's on that link")
    var gap = to_link - diameter / 2.0
    for other in spacers.filter(other => other.layer == spacer.layer and other.pin != spacer.pin) {
      gap = min(
        gap,
        swing.least(now => (now.at(other.pin) - now.at(spacer.pin)).length()) - diameter,
      )
    }

    Spacer { ..spacer, gap }
  })

  Stack { order, spacer_diameter: diameter, spacers: measured }
}

fn plain_best_stack(swing: Swing, request: Request) -> Stack? {
  approaches = swing.approaches(request)
  var ranked = List<(Int, F64, Int)>(), stacks = Map<Int, Stack>()
  for number in 0..256 {
    digits = [number / 64, number / 16 % 4, number / 4 % 4, number % 4]
    if digits.sorted() != [0, 1, 2, 3] { continue }
    order = [Link.all[digits[0]], Link.all[digits[1]], Link.all[digits[2]], Link.all[digits[3]]]
    if request.layers is some(kinds) and order[..].map(link => link.kind) != kinds[..] { continue }

    stack = plain_stack(order, swing, approaches, request.spacer_diameter_or_default())
    least = stack.spacers.map(spacer => spacer.gap).min() else panic("no spacers")
    hundredths = (least * 100.0 + 1e-4).floor()
    if hundredths >= 0.0 { ranked.push((stack.spacers.size, -hundredths, number)) }
    stacks[number] = stack
  }

  (_, _, number) = try ranked.min_by(key => key)
  stacks.get(number)
}

type Length = Int where 8 <= it <= 50
type Offset = Int where -40 <= it <= 40
type Covers = List<(Offset, Offset)> where it.size <= 2
type Width = Int where 5 <= it <= 20
type Start = Int where 20 <= it <= 140
type Choice = Int where 0 <= it < 24

fn covering(covers: Covers, scale: Int = 1) -> Plate {
  Plate { ..knee().shin, covers: covers.map(((x, y)) => [F64(scale * x), F64(scale * y)]) }
}

test "the order and its gaps are those that a plain model gives" (
  lengths: [Length; 4],
  start: Start,
  covers: [Covers; 2],
  width: Width,
  wanted: Choice?,
) {
  [thigh, first_bar, shin, other_bar] = lengths[..].map(length => F64(length)) else return
  sizes = Dimensions { thigh, first_bar, shin, other_bar }
  swing = Swing { sizes, from: F64(start), to: F64(start + 20), is_flipped: each(false, true) }
  checked = swing.checked() else return

  var request = Request {
    ..knee(),
    thigh: covering(covers[0]),
    shin: covering(covers[1]),
    link_width: F64(width),
    spacer_diameter: each(4.5, F64(width)),
  }

  if wanted is some(index) {
    [first, second, third, fourth] = all_orders[index]
    request.layers = [first.kind, second.kind, third.kind, fourth.kind]
  }

  expected = plain_best_stack(swing, request)
  expect described(best_stack(checked, request)) == described(expected)
  expect can_be_stacked(checked, request) == (expected is not none)
}

type Scale = Int where 1 <= it <= 12
type Travel = Int where 10 <= it <= 70

// B goes from `from` to `to` millimeters above the line AD. The longer bar AB is, the fewer steps
// that takes, and the more the shin turns in each. The plates reach about as far as that bar does.
test "in any order, a gap is the least of the whole motion, however few the steps" (
  scale: Scale,
  from: Travel,
  to: Travel,
  covers: [Covers; 2],
) {
  first_bar = 32.0 * F64(scale)
  (shin, other_bar) = each((40.0, 40.0), (25.0, 50.0), (50.0, 30.0))
  swing = Swing {
    sizes: Dimensions { thigh: first_bar + 9.0, first_bar, shin, other_bar },
    from: (F64(from) / first_bar).to_degrees(),
    to: (F64(to) / first_bar).to_degrees(),
    is_flipped: each(false, true),
  }

  checked = swing.checked() else return
  request = Request {
    ..knee(),
    thigh: covering(covers[0], scale),
    shin: covering(covers[1], scale),
  }

  (pieces, approaches) = (parts_of(checked, request), swing.approaches(request))
  for order in all_orders {
    expected = plain_stack(order, swing, approaches, 10.0).spacers
    expect works(order, pieces, checked, 10.0) == expected.all(spacer => spacer.gap >= -1e-6)
    for i, spacer in stack_in(order, pieces, checked, 10.0).spacers {
      expect spacer.gap.is_near(expected[i].gap, 1e-5)
    }
  }
}

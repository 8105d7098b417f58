import ./geometry { Point }
import ./linkage { Kind }
import ./request { Plate }
import ./samples { Dimensions, knee, parallelogram }

fn swung(sizes: Dimensions, degrees: [F64; 3]) -> Motion {
  motion.step_through(sizes.linkage(), sizes.poses(degrees) else panic("can't close"), 1.0)
}

// A request whose plates are no more than bars.
fn bare() -> Request {
  plate = Plate { ..knee().shin, covers: [] }
  Request { ..knee(), thigh: plate, shin: plate }
}

// Returns a line such as "AD AB BC DC: D2 1.50, D3 2.00".
fn described(found: Stack?) -> Text {
  stack = found else return "none"
  links = stack.order[..].map(link => "{link.from.letter}{link.to.letter}")
  spacers = stack.spacers.map(one => "{one.pin.letter}{one.layer} {one.rounded_gap().to_fixed(2)}")
  "{links.join(" ")}: {spacers.join(", ")}"
}

// From 30° to 90°, D comes within 15 mm of the line BC, and 20.53 mm of B. A stays 40 mm from DC.
fn leaning() -> Motion { swung(parallelogram, [30.0, 60.0, 90.0]) }

test "each pin has a spacer in each layer between its links" {
  request = Request { ..bare(), layers: [:thigh, :shin, :bar, :bar] }
  expect described(best_stack(leaning(), request))
    == "AD BC AB DC: A2 17.00, D2 2.00, C3 20.00, D3 7.53"
}

test "with any order allowed, the spacers go where there's the most room" {
  expect described(best_stack(leaning(), bare())) == "AD DC AB BC: A2 27.00, C3 27.00"
}

test "a spacer may touch a link, but not overlap it" {
  request = Request { ..bare(), link_width: 20.0, layers: [:thigh, :shin, :bar, :bar] }
  expect described(best_stack(leaning(), Request { ..request, spacer_diameter: 10.0 }))
    == "AD BC AB DC: A2 15.00, D2 0.00, C3 20.00, D3 5.53"
  expect best_stack(leaning(), Request { ..request, spacer_diameter: 10.00001 }) is none
}

test "a spacer runs into any of a plate, and not just the part between its holes" {
  request = Request { ..bare(), layers: [:thigh, :shin, :bar, :bar] }
  reaching = Plate { ..request.shin, covers: [[-60.0, -90.0], [100.0, -90.0]] }
  expect best_stack(leaning(), Request { ..request, shin: reaching }) is none
}

// The spacers on B and C share the thigh plate's layer, and the shin plate keeps them `apart`.
fn sharing_a_layer(apart: F64, bar: F64) -> Stack? {
  sizes = Dimensions { thigh: 30.0, first_bar: bar, shin: apart, other_bar: bar }
  request = Request {
    ..bare(),
    link_width: 10.0,
    spacer_diameter: 10.0,
    layers: [:shin, :thigh, :bar, :bar],
  }

  best_stack(swung(sizes, [75.0, 80.0, 85.0]), request)
}

test "two spacers may touch, however it rounds, but not overlap" {
  bar = 40.0 + F64(each(0..20)) / 7.0
  expect described(sharing_a_layer(10.0, bar)).contains("B2 0.00, C2 0.00")
  expect sharing_a_layer(9.99999, bar) is none
}

// The model follows the ticket's words, and shares no geometry with the code.
fn to_segment(spot: Point, from: Point, to: Point) -> F64 {
  (along, offset) = (to - from, spot - from)
  if along.dot(offset) <= 0.0 { return offset.length() }
  if along.dot(spot - to) >= 0.0 { return (spot - to).length() }
  along.cross(offset).abs() / along.length()
}

// A spot is among some points if they aren't all to one side of the line to any of them.
fn to_hull(spot: Point, points: [Point]) -> F64 {
  is_among = points.all(one => points.any(other => (one - spot).cross(other - spot) < -1e-9))
  if is_among { return 0.0 }
  points.flat_map(from => points.map(to => to_segment(spot, from, to))).min()
    else panic("no points")
}

// The samples' shin plate has its origin at B, and C on its x axis.
fn reached_by(link: Link, step: Position, request: Request) -> List<Point> {
  along = (step.c - step.b) / (step.c - step.b).length()
  covered = match link {
    :thigh => request.thigh.covered_points()
    :shin => request.shin.covered_points().map(spot => step.b + spot.rotate(along))
    :first_bar | :other_bar => []
  }

  covered + [step.at(link.from), step.at(link.to)]
}

fn plain_stack(order: Order, checked: Motion, request: Request) -> Stack {
  diameter = request.spacer_width()
  var spacers = List<Spacer>()
  for pin in Pivot.all {
    ends = [1, 2, 3, 4][..].filter(layer => [order[layer - 1].from, order[layer - 1].to].has(pin))
    for layer in ends[0] + 1..ends[1] { spacers.push(Spacer { pin, layer, gap: F64.infinity() }) }
  }

  spacers.sort_by(spacer => spacer.layer)
  measured = spacers.map(spacer => {
    var gap = F64.infinity()
    for step in checked.steps {
      center = step.at(spacer.pin)
      to_link = to_hull(center, reached_by(order[spacer.layer - 1], step, request))
      gap = min(gap, to_link - request.link_width / 2.0 - diameter / 2.0)
      for other in spacers.filter(
        other => other.layer == spacer.layer and other.pin != spacer.pin
      ) {
        gap = min(gap, (step.at(other.pin) - center).length() - diameter)
      }
    }

    Spacer { ..spacer, gap }
  })

  Stack { order, spacer_diameter: diameter, spacers: measured }
}

fn plain_best_stack(checked: Motion, request: Request) -> Stack? {
  var ranked = List<(Int, F64, Int)>(), stacks = Map<Int, Stack>()
  for number in 0..256 {
    digits = [number / 64, number / 16 % 4, number / 4 % 4, number % 4]
    if digits.sorted() != [0, 1, 2, 3] { continue }
    order = [Link.all[digits[0]], Link.all[digits[1]], Link.all[digits[2]], Link.all[digits[3]]]
    if request.layers is some(kinds) and order[..].map(link => link.kind) != kinds[..] { continue }

    stack = plain_stack(order, checked, request)
    least = stack.spacers.map(spacer => spacer.gap).min() else panic("no spacers")
    hundredths = (least * 100.0 + 1e-4).floor()
    if hundredths >= 0.0 { ranked.push((stack.spacers.size, -hundredths, number)) }
    stacks[number] = stack
  }

  (_, _, number) = try ranked.min_by(key => key)
  stacks.get(number)
}

type Length = Int where 8 <= it <= 50
type Offset = Int where -40 <= it <= 40
type Covers = List<(Offset, Offset)> where it.size <= 2
type Width = Int where 5 <= it <= 20
type Start = Int where 20 <= it <= 140
type Choice = Int where 0 <= it < 24

fn covering(covers: Covers) -> Plate {
  Plate { ..knee().shin, covers: covers.map(((x, y)) => [F64(x), F64(y)]) }
}

test "the order and its gaps are those that the ticket's rules give" (
  lengths: [Length; 4],
  start: Start,
  covers: [Covers; 2],
  width: Width,
  wanted: Choice?,
) {
  [thigh, first_bar, shin, other_bar] = lengths[..].map(length => F64(length)) else return
  sizes = Dimensions { thigh, first_bar, shin, other_bar }
  poses = sizes.poses([F64(start), F64(start + 10), F64(start + 20)], each(false, true)) else return
  checked = motion.step_through(sizes.linkage(), poses, 1.0) catch _ { return }

  var request = Request {
    ..knee(),
    thigh: covering(covers[0]),
    shin: covering(covers[1]),
    link_width: F64(width),
    spacer_diameter: each(4.5, F64(width)),
  }

  if wanted is some(index) {
    [first, second, third, fourth] = all_orders[index]
    request.layers = [first.kind, second.kind, third.kind, fourth.kind]
  }

  expected = plain_best_stack(checked, request)
  expect described(best_stack(checked, request)) == described(expected)
  expect can_be_stacked(checked, request) == (expected is not none)
}

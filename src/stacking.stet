// Finds the order to stack the links in, so that no pin's spacer runs into anything.
import ./geometry { distance }
import ./linkage { Link, Pivot, Position }
import ./motion { Motion }
import ./parts { Part, can_be_cut, has_no_link_twice, parts_of }
import ./request { Request }

part proofs/stacking

// Touching is allowed, so a gap may fall short by this many millimeters, from rounding.
const tolerance = 1e-6

// The link in each layer, bottom first.
pub type Order = [Link; 4]

// Layers are numbered from the bottom.
pub type Layer = Int where 1 <= it <= 4

// A ring on a pin. `gap` is its least distance from anything else in its layer, over the whole
// motion.
pub data Spacer { pin: Pivot, layer: Layer, gap: F64 }

// The spacers are listed by layer, and then by letter.
pub data Stack { order: Order, spacer_diameter: F64, spacers: List<Spacer> }

pub fn Spacer.label(self) -> Text { "on pin {@pin.letter} in layer {@layer}" }

// Rounds down to 0.01 mm, so that a spacer never sounds clearer than it is.
pub fn Spacer.rounded_gap(self) -> F64 { ((@gap + tolerance) * 100.0).floor() / 100.0 }

pub fn Stack.layer_of(self, link: Link) -> Layer {
  1 + (@order.find(link) else panic("an order has every link"))
}

fn Stack.least_gap(self) -> F64 {
  @spacers.map(spacer => spacer.rounded_gap()).min() else panic("every order needs spacers")
}

fn list_orders() -> List<Order> {
  var orders = List<Order>()
  for first in Link.all {
    for second in Link.all {
      for third in Link.all {
        for fourth in Link.all {
          order = [first, second, third, fourth]
          if Link.all.all(link => order.has(link)) { orders.push(order) }
        }
      }
    }
  }

  orders
}

// An order that wins a tie comes before one that loses it.
const all_orders = list_orders()

fn is_allowed(order: Order, request: Request) -> Bool {
  kinds = request.layers else return true
  [0, 1, 2, 3].all(i => order[i].kind == kinds[i])
}

// Whether a pin runs through this layer, from a link below it to a link above it.
fn runs_through(pin: Pivot, layer: Layer, order: Order) -> Bool {
  claim result == needs_spacer(pin, layer, order)

  order[..layer - 1].any(link => link.has(pin)) and order[layer..].any(link => link.has(pin))
}

// Returns the pins that have a spacer in this layer.
fn pins_through(layer: Layer, order: Order) -> List<Pivot> {
  claim result == Pivot.all.filter(pin => needs_spacer(pin, layer, order))

  Pivot.all.filter(pin => runs_through(pin, layer, order))
}

// Returns how far a pin's spacer is, at one step, from the part and the other spacers in its layer.
fn gap_at(step: Position, pin: Pivot, part: Part, pins: [Pivot], diameter: F64) -> F64 {
  claim (result >= -1e-6) == has_room(step, pin, part, pins, diameter)

  var gap = part.clearance(step, step.at(pin)) - diameter / 2.0
  spec clears_part = gap >= -1e-6
  for i, other in pins {
    invariant (gap >= -1e-6) == (clears_part and clears_spacers(step, pin, pins[..i], diameter))

    if other != pin {
      gap = min(gap, distance(step.at(pin), step.at(other)) - diameter)
    }
  }

  gap
}

// Returns how near a pin's spacer comes to a part between the steps. It can't come any nearer to
// another spacer there, since two pins in one layer are always the ends of one link.
fn passing_gap(pin: Pivot, part: Part, motion: Motion, diameter: F64) -> F64 {
  claim (result >= -1e-6) == has_room_to_pass(pin, part, motion, diameter)

  part.passing_clearance(motion, pin) - diameter / 2.0
}

// Returns a spacer's gap, which is the least of the whole motion. A caller that only looks for an
// overlap can give `stop_below`, and then gets the first gap that's found to be below that.
fn spacer_gap(
  pin: Pivot,
  part: Part,
  pins: [Pivot],
  motion: Motion,
  diameter: F64,
  stop_below: F64 = -F64.infinity(),
) -> F64 {
  claim if stop_below <= -1e-6 {
    (result >= -1e-6) == always_has_room(pin, part, pins, motion, diameter)
  }

  var gap = F64.infinity()
  for i, step in motion.steps {
    invariant (gap >= -1e-6)
      == every done in motion.steps[..i] { has_room(done, pin, part, pins, diameter) }

    gap = min(gap, gap_at(step, pin, part, pins, diameter))
    if gap < stop_below { return gap }
  }

  min(gap, passing_gap(pin, part, motion, diameter))
}

// Whether the spacers on these pins can share a part's layer.
fn can_share_layer(part: Part, pins: [Pivot], motion: Motion, diameter: F64) -> Bool {
  claim result == is_layer_clear(part, pins, motion, diameter)

  for pin in pins {
    gap = spacer_gap(pin, part, pins, motion, diameter, stop_below: -tolerance)
    if not (gap >= -tolerance) { return false }
  }

  true
}

fn part_in(layer: Layer, order: Order, pieces: [Part]) -> read Part {
  pieces.first_where(part => part.link == order[layer - 1]) else panic("each link has a part")
}

fn works(order: Order, pieces: [Part], motion: Motion, diameter: F64) -> Bool {
  proved require has_no_link_twice(pieces)
  claim result == is_clear(order, pieces, motion, diameter)

  for layer in 1..5 {
    part = part_in(layer, order, pieces)
    pins = pins_through(layer, order)
    if not can_share_layer(part, pins, motion, diameter) { return false }
  }

  true
}

fn can_use(order: Order, pieces: [Part], motion: Motion, request: Request) -> Bool {
  proved require all_orders.has(order), has_no_link_twice(pieces)
  claim result == is_usable(order, pieces, motion, request)

  is_allowed(order, request) and works(order, pieces, motion, request.spacer_diameter_or_default())
}

// Whether any allowed order works. It measures no more than it has to, since the search may ask
// this of a million linkages.
pub fn can_be_stacked(motion: Motion, request: Request) -> Bool {
  proved require can_be_cut(motion)
  claim result == has_usable_order(parts_of(motion, request), motion, request)

  pieces = parts_of(motion, request)
  proof every_order_is_listed()
  for i, order in all_orders {
    invariant every tried in all_orders[..i] { not is_usable(tried, pieces, motion, request) }

    if can_use(order, pieces, motion, request) { return true }
  }

  false
}

fn stack_in(order: Order, pieces: [Part], motion: Motion, diameter: F64) -> Stack {
  claim result.order == order and identical(result.spacer_diameter, diameter)

  var spacers = List<Spacer>()
  for layer in 1..5 {
    part = part_in(layer, order, pieces)
    pins = pins_through(layer, order)
    for pin in pins {
      spacers.push(Spacer { pin, layer, gap: spacer_gap(pin, part, pins, motion, diameter) })
    }
  }

  Stack { order, spacer_diameter: diameter, spacers }
}

// Of the allowed orders that work, returns the one with the fewest spacers, and then the largest
// least gap. Returns none if none works.
pub fn best_stack(motion: Motion, request: Request) -> Stack? {
  proved require can_be_cut(motion)
  claim (result is not none) == has_usable_order(parts_of(motion, request), motion, request)

  // Stacked as it says, the parts that are drawn leave room for every spacer.
  claim if result is some(stack) {
    is_usable(stack.order, parts_of(motion, request), motion, request)
      and identical(stack.spacer_diameter, request.spacer_diameter_or_default())
  }

  pieces = parts_of(motion, request)
  diameter = request.spacer_diameter_or_default()
  proof every_order_is_listed()
  var stacks = List<Stack>()
  for i, order in all_orders {
    invariant if stacks.is_empty() {
      every tried in all_orders[..i] { not is_usable(tried, pieces, motion, request) }
    }

    invariant every stack in stacks {
      is_usable(stack.order, pieces, motion, request) and identical(stack.spacer_diameter, diameter)
    }

    if can_use(order, pieces, motion, request) {
      stacks.push(stack_in(order, pieces, motion, diameter))
    }
  }

  stacks.min_by(stack => (stack.spacers.size, -stack.least_gap()))
}

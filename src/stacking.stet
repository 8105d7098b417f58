// Finds the order to stack the links in, so that no pin's spacer runs into anything.
import ./geometry { distance }
import ./linkage { Link, Pivot }
import ./motion { Motion }
import ./parts { Part, can_be_cut, part_for }
import ./request { Request }

// Touching is allowed, so a gap may fall short by this many millimeters, from rounding.
const tolerance = 1e-6

// The link in each layer, bottom first.
pub type Order = [Link; 4]

// Layers are numbered from the bottom.
pub type Layer = Int where 1 <= it <= 4

// A ring on a pin. `gap` is its least distance from anything else in its layer.
pub data Spacer { pin: Pivot, layer: Layer, gap: F64 }

// The spacers are listed by layer, and then by letter.
pub data Stack { order: Order, spacer_diameter: F64, spacers: List<Spacer> }

// Rounds down to 0.01 mm, so that a spacer never sounds clearer than it is.
pub fn Spacer.rounded_gap(self) -> F64 { ((@gap + tolerance) * 100.0).floor() / 100.0 }

fn Stack.least_gap(self) -> F64 {
  @spacers.map(spacer => spacer.rounded_gap()).min() else panic("every order needs spacers")
}

fn Stack.works(self) -> Bool { @spacers.all(spacer => spacer.gap >= -tolerance) }

fn list_orders() -> List<Order> {
  var orders = List<Order>()
  for first in Link.all {
    for second in Link.all {
      for third in Link.all {
        for fourth in Link.all {
          order = [first, second, third, fourth]
          if Link.all.all(link => order.has(link)) { orders.push(order) }
        }
      }
    }
  }

  orders
}

// An order that wins a tie comes before one that loses it.
const all_orders = list_orders()

fn is_allowed(order: Order, request: Request) -> Bool {
  kinds = request.layers else return true
  [0, 1, 2, 3].all(i => order[i].kind == kinds[i])
}

// Whether a pin runs through this layer, from a link below it to a link above it.
fn runs_through(pin: Pivot, layer: Layer, order: Order) -> Bool {
  order[..layer - 1].any(link => link.has(pin)) and order[layer..].any(link => link.has(pin))
}

// Returns the least gap between a part and a spacer on this pin.
fn gap_to_part(pin: Pivot, part: Part, motion: Motion, diameter: F64) -> F64 {
  gaps = motion.steps.map(step => part.clearance(step, step.at(pin)) - diameter / 2.0)
  gaps.min() else panic("a motion has steps")
}

// Returns the least gap between the spacers on two pins.
fn gap_between(pin: Pivot, other: Pivot, motion: Motion, diameter: F64) -> F64 {
  gaps = motion.steps.map(step => distance(step.at(pin), step.at(other)) - diameter)
  gaps.min() else panic("a motion has steps")
}

// Returns `gap_to_part` for each link and pin, since many orders need the same ones. A link's own
// pins have no spacer in its layer.
fn gaps_to_links(motion: Motion, request: Request) -> List<List<F64?>> {
  proved require can_be_cut(motion)

  Link.all.map(link => {
    part = part_for(link, motion, request)
    Pivot.all.map(pin => {
      if link.has(pin) { none } else { gap_to_part(pin, part, motion, request.spacer_width()) }
    })
  })
}

fn stack_in(order: Order, to_links: [List<F64?>], motion: Motion, diameter: F64) -> Stack {
  var spacers = List<Spacer>()
  for layer in 1..5 {
    pins = Pivot.all.filter(pin => runs_through(pin, layer, order))
    for pin in pins {
      var gap = to_links[Int(order[layer - 1])][Int(pin)] else panic("a pin is on just two links")
      for other in pins {
        if other != pin { gap = min(gap, gap_between(pin, other, motion, diameter)) }
      }

      spacers.push(Spacer { pin, layer, gap })
    }
  }

  Stack { order, spacer_diameter: diameter, spacers }
}

// Of the allowed orders that work, returns the one with the fewest spacers, and then the largest
// least gap. Returns none if none works.
pub fn best_stack(motion: Motion, request: Request) -> Stack? {
  proved require can_be_cut(motion)

  to_links = gaps_to_links(motion, request)
  all_orders
    .filter(order => is_allowed(order, request))
    .map(order => stack_in(order, to_links, motion, request.spacer_width()))
    .filter(stack => stack.works())
    .min_by(stack => (stack.spacers.size, -stack.least_gap()))
}

// The terms for the claims about stacking. They have their own words and limits, so that a slip in
// a check can't loosen them.
part of stacking

// Whether an order has each link once, and each where the request wants it.
spec fn suits(order: Order, request: Request) -> Bool {
  (every link: Link { order.has(link) })
    and if request.layers is some(kinds) {
      every i in 0..4 { order[i].kind == kinds[i] }
    }
}

spec fn needs_spacer(pin: Pivot, layer: Int, order: Order) -> Bool {
  any below in 0..4 {
    any above in 0..4 {
      below < layer - 1 < above
        and (order[below].from == pin or order[below].to == pin)
        and (order[above].from == pin or order[above].to == pin)
    }
  }
}

spec fn clears_spacers(step: Position, pin: Pivot, pins: [Pivot], diameter: F64) -> Bool {
  every other in pins {
    if other != pin { distance(step.at(pin), step.at(other)) - diameter >= -1e-6 }
  }
}

// Whether a pin's spacer overlaps neither a part nor the spacers on these pins, at one step.
spec fn has_room(step: Position, pin: Pivot, part: Part, pins: [Pivot], diameter: F64) -> Bool {
  opaque
  part.clearance(step, step.at(pin)) returns _
    and part.clearance(step, step.at(pin)) - diameter / 2.0 >= -1e-6
    and clears_spacers(step, pin, pins, diameter)
}

// Whether a pin's spacer doesn't overlap a part where it passes closest, between the steps.
spec fn has_room_to_pass(pin: Pivot, part: Part, motion: Motion, diameter: F64) -> Bool {
  opaque
  part.passing_clearance(motion, pin) returns _
    and part.passing_clearance(motion, pin) - diameter / 2.0 >= -1e-6
}

spec fn always_has_room(
  pin: Pivot,
  part: Part,
  pins: [Pivot],
  motion: Motion,
  diameter: F64,
) -> Bool {
  has_room_to_pass(pin, part, motion, diameter)
    and every step in motion.steps { has_room(step, pin, part, pins, diameter) }
}

spec fn is_layer_clear(part: Part, pins: [Pivot], motion: Motion, diameter: F64) -> Bool {
  opaque
  every pin in pins { always_has_room(pin, part, pins, motion, diameter) }
}

// Whether no spacer overlaps its layer's link, or another spacer, at any step or in passing.
spec fn is_clear(order: Order, pieces: [Part], motion: Motion, diameter: F64) -> Bool {
  opaque
  every layer in 1..5 {
    pins = Pivot.all.filter(pin => needs_spacer(pin, layer, order))
    every part in pieces {
      if part.link == order[layer - 1] { is_layer_clear(part, pins, motion, diameter) }
    }
  }
}

spec fn is_usable(order: Order, pieces: [Part], motion: Motion, request: Request) -> Bool {
  opaque
  suits(order, request) and is_clear(order, pieces, motion, request.spacer_diameter_or_default())
}

spec fn has_usable_order(pieces: [Part], motion: Motion, request: Request) -> Bool {
  any order: Order { is_usable(order, pieces, motion, request) }
}

proof fn every_order_is_listed() {
  claim every order: Order {
    all_orders.has(order) == every link: Link { order.has(link) }
  }
}

// Puts the result of a search into words.
import ./geometry { Point, distance }
import ./linkage { Link, Pivot }
import ./motion { Motion, Poses }
import ./parts { Part }
import ./request { Request }
import ./search { Tally }
import ./stacking { Stack }

// Every length is given to a hundredth of a millimeter.
pub fn millimeters(length: F64) -> Text { (length.round_to(2) + 0.0).to_fixed(2) }

pub fn coordinates(spot: Point) -> Text { "({millimeters(spot.x)}, {millimeters(spot.y)})" }

// Rounds down, so that a linkage never sounds farther from flat than it is.
fn degrees(angle: F64) -> Text { "{((angle * 10.0).floor() / 10.0).to_fixed(1)}°" }

// Rounds up, so that a request with this as its `max_overshoot` allows the overshoot.
fn degrees_past(overshoot: F64) -> Text {
  // `ceil` would fall short where multiplying by 10 rounds down to a whole number.
  tenths = (overshoot * 10.0).floor()
  rounded = if tenths / 10.0 >= overshoot { tenths / 10.0 } else { (tenths + 1.0) / 10.0 }
  "{rounded.to_fixed(1)}°"
}

fn describe_pivot(motion: Motion, pivot: Pivot) -> Text {
  linkage = motion.linkage
  (plate, spot) = match pivot {
    :a => ("thigh", linkage.first_bar.fixed)
    :b => ("shin", linkage.first_bar.attachment)
    :c => ("shin", linkage.other_bar.attachment)
    :d => ("thigh", linkage.other_bar.fixed)
  }

  angles = motion.steps.map(step => step.angle_from_flat(pivot))
  flattest = angles.min() else panic("a motion has steps")
  place = "on the {plate} at {coordinates(spot)}"
  "  {pivot.letter}  {place.pad_end(34)}  at least {degrees(flattest)} from flat\n"
}

pub fn summary(motion: Motion) -> Text {
  var text = "Hole distances\n"
  for link in Link.all {
    length = millimeters(motion.hole_distance(link))
    text.add("  {link.label().pad_end(14)} {length.pad_start(8)} mm\n")
  }

  text.add("Pivots\n")
  for pivot in Pivot.all { text.add(describe_pivot(motion, pivot)) }
  text.add("It reaches the three poses in order. Over {motion.steps.size} checked steps, ")
  text.add("its flattest joint is {degrees(motion.flattest_angle())} from flat.\n")

  overshoot = motion.overshoot()
  if overshoot > 0.1 {
    text.add("The shin turns up to {degrees_past(overshoot)} past the poses.\n")
  }

  text
}

// Says how to stack the links. It follows the summary.
pub fn stacking_order(stack: Stack) -> Text {
  var text = "Layers, from the bottom\n"
  for index, link in stack.order { text.add("  {index + 1}  {link.label()}\n") }

  text.add("Spacers, {millimeters(stack.spacer_diameter)} mm across\n")
  for spacer in stack.spacers {
    text.add("  {spacer.label()}, {millimeters(spacer.rounded_gap())} mm clear\n")
  }

  text
}

// Says how far each mark is from its plate's holes. It ends the printout.
pub fn mark_distances(parts: [Part]) -> Text {
  var lines = ""
  for part in parts {
    for mark in part.marks {
      from_holes = part.holes[..].map(hole => {
        "{millimeters(distance(hole.center, mark.spot()))} mm from {hole.pivot.letter}"
      })

      lines.add("  {mark.name} on the {part.link.kind.name}, {from_holes.join(" and ")}\n")
    }
  }

  if lines.is_empty() { "" } else { "Marks\n" + lines }
}

// Returns the point that all three poses turn about, if there is one.
fn shared_center(poses: Poses) -> Point? {
  center = try poses[0].turning_center(poses[1])
  if distance(poses[2].place(poses[0].locate(center)), center) < 0.01 { center } else { none }
}

table one_pin_verdict(thigh_allows: Bool, shin_allows: Bool) -> Str {
  true  | true  => "will do"
  false | true  => "would do, but it's outside the thigh's regions"
  true  | false => "would do, but it's outside the shin's regions"
  false | false => "would do, but it's outside both plates' regions"
}

// Returns the advice to use a plain hinge, or none if that isn't what the poses call for.
fn one_pin_advice(request: Request, tally: Tally) -> Text? {
  // Poses that only nearly share a center may have linkages that other limits or layers allow.
  if tally.unstackable > 0 or tally.overshoots > 0 { return none }

  poses = request.shin_poses()
  center = try shared_center(poses)
  verdict =
    one_pin_verdict(request.thigh.allows(center), request.shin.allows(poses[0].locate(center)))
  "the poses all turn about {coordinates(center)}, so one pin there {verdict}"
}

// One end of each bar is worked out, and hardly ever lands on a line, however fine the grid is.
fn region_advice(request: Request) -> Str {
  if request.thigh.has_area() or request.shin.has_area() {
    "Try other regions, or a finer --grid."
  } else {
    "Every region is a line or a point, so the search may miss a linkage. Widen one plate's regions."
  }
}

fn pair_counts(request: Request, tally: Tally) -> Text {
  var text = "{tally.bars.with_commas()} bars fit the regions, but of their pairs\n"
  reasons = [
    (tally.cramped, "put two holes of a link closer than {request.min_hole_distance} mm"),
    (tally.jams, "would jam, pass through flat or have to be taken apart"),
    (tally.out_of_order, "would reach the poses out of order"),
    (tally.unstackable, "would run into a spacer"),
    (
      tally.overshoots,
      "would turn the shin too far past the poses ({degrees_past(tally.least_overshoot)} at best)",
    ),
    (tally.too_flat, "would fold a joint flatter than {request.min_joint_angle}°"),
  ]
  for (count, reason) in reasons {
    if count > 0 { text.add("  {count.with_commas()} {reason}\n") }
  }

  if tally.too_flat > 0 {
    text.add("The best of those stays {degrees(tally.best_too_flat)} from flat. ")
  }

  text
}

// Says what became of the bars that were found. Advice can follow it directly.
fn search_outcome(request: Request, tally: Tally) -> Text {
  if tally.bars >= 2 { return pair_counts(request, tally) }
  "it needs 2 bars with both ends in the regions, and {tally.bars} fit. "
}

// Says why nothing was found, and what to change.
pub fn no_linkage(request: Request, tally: Tally) -> Text {
  explanation =
    one_pin_advice(request, tally) else (search_outcome(request, tally) + region_advice(request))
  "no linkage: {explanation}"
}

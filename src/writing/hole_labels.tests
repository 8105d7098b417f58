// Most of these tests draw a link, and measure where its letters and hole distance were written.
import ../measuring { Template, text_element }
import ../request { Mark, Request }
import ../sample_templates {
  AnySizes, Shift, Sizes, Tilt, knee_shin, knee_thigh, mark_at, templates_for,
}
import ../samples { knee }

test "both letters go below their link, whichever way it runs" {
  (along, down) = each(
    (point(30.0, 0.0), point(0.0, -4.6)),
    (point(-30.0, 0.0), point(0.0, -4.6)),
    (point(0.0, 30.0), point(4.6, 0.0)),
    (point(0.0, -30.0), point(4.6, 0.0)),
  )
  hole = point(7.0, 5.0)
  expect distance(place_letter(hole, hole + along, 2.0, 8.0).spot, hole + down) < 1e-9
}

test "on a narrow link a letter goes where it can be largest, unless it would be unreadable" {
  (length, margin, spot, scale) = each(
    (13.3, 3.0, point(4.6, 0.0), 1.0),
    (8.6, 3.0, point(3.3, 0.0), 0.5),
    (8.0, 4.3, point(0.0, -3.3), 0.5),
    (6.0, 3.0, point(0.0, -4.6), 1.0),
  )
  letter = place_letter(point(0.0, 0.0), point(length, 0.0), 2.0, margin)
  expect distance(letter.spot, spot) < 1e-9 and letter.scale.is_near(scale, 1e-9)
}

test "a letter is beside its own hole, and stays on the link when that's cut out" {
  request = Request { ..knee(), link_width: each(4.5, 8.0, 13.0, 13.3, 16.0, 40.0) }
  for link in templates_for(request, each(8, 9)) {
    for hole in link.part.holes {
      spot = link.spot_of(hole.pivot.letter)

      // A letter reaches about 2 mm from its middle, and mustn't touch the hole or the edge.
      expect 2.0 + 2.0 < distance(spot, hole.center) < 2.0 + 3.0
      expect link.holds(spot, 2.0)
    }
  }
}

test "the example keeps its letters with 12 mm holes, or on narrow and short links" {
  request = each(
    Request { ..knee(), hole_diameter: 12.0, min_hole_distance: 20.0 },
    Request { ..knee(), link_width: 8.0, min_hole_distance: 10.0 },
  )
  for link in templates_for(request, 40) {
    for hole in link.part.holes { expect link.holds(link.spot_of(hole.pivot.letter)) }
  }
}

test "the example's bars keep their hole distances when they're narrow" {
  bar = templates_for(Request { ..knee(), link_width: each(5.0, 8.0) }, 8)[2]

  // The digits reach 1 mm above their middle.
  expect bar.spot_of("54.95 mm").y + 1.0 < bar.part.shape.margin
}

test "whatever a link's sizes, cutting and punching it leaves both its letters whole" (
  any_sizes: AnySizes,
) {
  sizes = any_sizes.in_millimeters()
  has_room = sizes.rim() >= 1.2 or (sizes.web() >= 2.4 and sizes.width >= 1.1)
  for link in sizes.templates() {
    for i, hole in link.part.holes {
      (letter, other) = (hole.pivot.letter, link.part.holes[1 - i])
      (spot, reach) = (link.spot_of(letter), link.letter_radius(letter))
      expect link.size_of(letter) >= if sizes.rim() >= 4.7 { 3.8 } else { 0.95 }
      expect link.hole_radius + reach < distance(spot, hole.center) < distance(spot, other.center)
      if has_room { expect link.holds(spot, reach) }

      // Two letters that are squeezed between the holes mustn't run into each other.
      if link.part.shape.polygon_distance(spot) < 0.01 {
        expect distance(spot, link.spot_of(other.pivot.letter)) > 2.0 * reach
      }
    }
  }
}

test "a hole distance never covers a letter, and stays on a link that has room" (
  any_sizes: AnySizes,
) {
  sizes = any_sizes.in_millimeters()
  has_room = sizes.width >= 3.0 and sizes.web() >= 24.0
  for link in sizes.templates() {
    label = link.distance_text()
    (spot, size) = (link.spot_of(label), link.size_of(label))
    (half_width, half_height) = (0.3 * size * F64(label.size), 0.36 * size)
    if has_room { expect link.holds(spot, half_height) }

    along = toward(link.part.holes[0].center, link.part.holes[1].center)
    for hole in link.part.holes {
      apart = link.spot_of(hole.pivot.letter) - spot
      reach = link.letter_radius(hole.pivot.letter)
      expect apart.dot(along).abs() > half_width + reach
        or apart.cross(along).abs() > half_height + reach
    }
  }
}

// Returns points all along the arms of a mark's cross.
fn arms(mark: Mark) -> List<Point> {
  steps = List.filled_by(13, i => F64(i - 6) / 4.0)
  steps.map(x => mark.spot() + point(x, 0.0)) + steps.map(y => mark.spot() + point(0.0, y))
}

// Returns how near the crosses of these marks come to a letter or the hole distance.
fn cross_gap(plate: Template, label: Str, marks: [Mark]) -> F64 {
  marks.flat_map(arms).map(spot => plate.ink_gap(label, spot)).min() else F64.infinity()
}

test "a cross doesn't make the example's C look like a G" {
  mark = Mark { name: "P", at: [35.6, 38.0] }
  expect cross_gap(knee_shin([mark]), "C", [mark]) > 0.5
}

test "a cross doesn't hide a digit of the example's hole distance" {
  mark = Mark { name: "P", at: [-14.5, 23.6] }
  plate = knee_thigh([mark])
  expect plate.distance_text() == "30.14 mm"
  expect cross_gap(plate, "30.14 mm", [mark]) > 0.5
}

// Returns a thigh plate's two letters, and then its hole distance.
fn labels_on(plate: Template) -> List<Text> { ["A", "D", plate.distance_text()] }

type Target = Int where 0 <= it <= 2

// A mark that's within 6 mm of where a plate would have its A, its D or its hole distance.
data Intruder { target: Target, x: Shift, y: Shift }

// Returns a thigh plate's template without any marks, and then with these.
fn without_and_with(sizes: Sizes, intruders: [Intruder]) -> (Template, Template) {
  plain = sizes.plate()
  marks = intruders.map(one => {
    mark_at("P", plain.spot_of(labels_on(plain)[one.target]) + point(F64(one.x), F64(one.y)) / 20.0)
  })

  (plain, sizes.plate(marks))
}

fn ink_corners(plate: Template, label: Str) -> List<Point> {
  if label.size > 1 {
    (pose, space) = plate.distance_ink()
    return space.corners()[..].map(corner => pose.place(corner))
  }

  reach = plate.letter_radius(label) / 2.0.sqrt()
  Bounds.of([plate.spot_of(label)]).grown(reach).corners()[..].map(corner => corner)
}

type Few = List<Intruder> where it.size <= 2
type Many = List<Intruder> where it.size <= 12

test "on a plate of the default sizes or wider, no cross touches a letter or the hole distance" (
  intruders: Few,
  tilt: Tilt,
) {
  sizes = each(
    Sizes { width: 16.0, length: 30.0, tilt },
    Sizes { width: 16.0, length: 30.0, hole_diameter: 2.0, tilt },
    Sizes { width: 28.0, length: 42.0, hole_diameter: 12.0, tilt },
  )
  (_, plate) = without_and_with(sizes, intruders)
  for label in labels_on(plate) { expect cross_gap(plate, label, plate.part.marks) > 0.5 }
}

test "on any plate, writing only moves for a cross, and never onto anything or off the plate" (
  intruders: Many,
  any_sizes: AnySizes,
) {
  sizes = any_sizes.in_millimeters()
  at_default_width = Sizes { width: 16.0, length: 4.0 + sizes.web(), tilt: sizes.tilt }
  (plain, plate) = without_and_with(each(sizes, at_default_width), intruders)
  holes = plate.part.holes
  for i, label in labels_on(plate) {
    if text_element(plate.drawing, label) == text_element(plain.drawing, label) { continue }
    expect cross_gap(plain, label, plate.part.marks) < 2.0
    expect plate.size_of(label) == plain.size_of(label)
    expect ink_corners(plate, label).all(corner => plate.holds(corner))
    expect holes.all(hole => plate.ink_gap(label, hole.center) > plate.hole_radius)
    for other in ["A", "D"][..].filter(letter => letter != label) {
      expect plate.ink_gap(label, plate.spot_of(other)) > plate.letter_radius(other)
    }

    if i < 2 {
      spot = plate.spot_of(label)
      expect plate.ink_gap(plate.distance_text(), spot) > plate.letter_radius(label)
      expect (spot - holes[i].center).max_abs_component() < plate.hole_radius + 3.001
      expect distance(spot, holes[i].center) < distance(spot, holes[1 - i].center)
    }
  }
}

test "a letter gets out between four crosses, and the hole distance gets past a field of them" {
  holes = knee_thigh().part.holes
  (a, d) = (holes[0].center, holes[1].center)
  around_d = List.filled_by(4, i => d + direction(F64(90 * i).to_radians()) * 4.6)
  field = List.filled_by(36, i => a.mix(d, 0.5) + point(F64(i % 6) - 2.5, F64(i / 6) - 2.5) * 3.0)
  marks = (around_d + field).map(spot => mark_at("P", spot))
  plate = knee_thigh(marks)
  expect cross_gap(plate, "D", marks) > 0.5 and cross_gap(plate, plate.distance_text(), marks) > 0.5
}

test "writing that moves keeps off the axes and the dashed line" (tilt: Tilt, one: Intruder) {
  (plain, plate) = without_and_with(Sizes { width: 16.0, length: 30.0, tilt }, [one])
  for label in labels_on(plate) {
    if plate.spot_of(label) == plain.spot_of(label) { continue }
    for end in [plate.part.holes[1].center, point(6.2, 0.0), point(0.0, 6.8)] {
      for i in 0..=20 { expect plate.ink_gap(label, end * (F64(i) / 20.0)) > 0.0 }
    }
  }
}

import ./geometry { direction, distance, toward }
import ./measuring { Template, text_element, written_at }
import ./request { Mark, Request }
import ./sample_templates {
  AnySizes, NameSize, Nearby, Shift, Sizes, Tilt, knee_shin, knee_thigh, mark_at, marked_knee,
  templates_for,
}
import ./samples { knee }
import ./search

fn knee_sheet(request: Request = knee()) -> Text {
  found = search.best_linkage(request, 8)
  stack = stacking.best_stack(found, request) else panic("it was chosen")
  draw(parts.parts_of(found, request), stack, 4.0)
}

test "the example fits on A4, with each distance in a caption and on its part" {
  file = knee_sheet()
  expect file.contains(`width="210mm" height="297mm" viewBox="0 0 210 297"`)
  for (name, length) in [("AD", "32.72"), ("AB", "54.95"), ("BC", "30.00"), ("DC", "61.16")] {
    expect file.count("{name}: {length} mm<") == 1 and file.count(">{length} mm<") == 1
  }
}

test "each pivot letter is written on exactly two links" {
  links = knee_sheet().split_text(`<g class="link"`).list()[1..]
  letter = each("A", "B", "C", "D")
  expect links.map(link => link.count(">{letter}<")).sorted() == [0, 0, 1, 1]
}

// Returns the text of each group of one kind. The spacers come after the links.
fn groups(file: Str, name: Str) -> List<Text> {
  file.split_text("<g class=\"{name}\"")
    .list()[1..]
    .map(rest => "{rest.cut_text(`<g class="spacer"`).0}")
}

test "each link's caption gives its layer, and the instructions say to stack by layer" {
  file = knee_sheet()
  expect file.contains("Stack the links and the spacers by layer, with layer 1 at the bottom.")
  for (name, layer) in [("AB", 1), ("AD", 2), ("BC", 3), ("DC", 4)] {
    [link] = groups(file, "link").filter(link => link.contains("{name}: ")) else panic("not once")
    expect link.count("layer") == 1 and link.contains(">in layer {layer}<")
  }
}

test "each spacer is a full-size ring, with only its caption for text" {
  request = Request { ..knee(), spacer_diameter: 7.0, layers: [:thigh, :shin, :bar, :bar] }
  spacers = groups(knee_sheet(request), "spacer")
  expect spacers.size == 4
  for i, (pin, layer) in [("A", 2), ("D", 2), ("C", 3), ("D", 3)] {
    expect spacers[i].count("<text") == 1 and spacers[i].count("<circle") == 2
    expect written_at(spacers[i], "Spacer on pin {pin} in layer {layer}").y > 3.5 + 1.5
    expect spacers[i].contains(`cx="0" cy="0" r="3.5"`)
      and spacers[i].contains(`cx="0" cy="0" r="2"`)
  }
}

test "the paper grows with the parts" {
  titles = [186.0, 187.0, 274.0, 397.0, 571.0, 818.0].map(width => {
    choose_page([point(width, 100.0)], point(170.0, 25.0)).title
  })

  expect titles == ["A4", "A3", "A2", "A1", "A0", "larger than A0"]
}

type Side = Int where 1 <= it <= 1500

// There are four links, and up to four spacers.
type Sides = List<(Side, Side)> where 4 <= it.size <= 8

test "parts never overlap or leave the page" (sides: Sides) {
  sizes = sides.map(((x, y)) => point(F64(x), F64(y)))
  page = choose_page(sizes, point(170.0, 25.0))
  for i, corner in page.layout.corners {
    expect 0.0 <= corner.x <= page.size.x - 24.0 - sizes[i].x
    expect 0.0 <= -corner.y <= page.size.y - 49.0 - sizes[i].y
    for j, earlier in page.layout.corners[..i] {
      expect corner.x > earlier.x + sizes[j].x or corner.y < earlier.y - sizes[j].y
    }
  }
}

test "a mark is a cross and a name on its own plate, and not a hole" {
  strap = Mark { name: "strap", at: [0.0, 100.0] }
  cuffs: List<Mark> = [
    Mark { name: "Cuff1", at: [-10.0, -50.0] },
    Mark { name: "Cuff1", at: [10.0, -50.0] },
  ]
  links = groups(knee_sheet(marked_knee(thigh: [strap], shin: cuffs)), "link")
  expect links.map(link => link.count(">strap<")) == [1, 0, 0, 0]
  expect links.map(link => link.count(">Cuff1<")) == [0, 2, 0, 0]
  expect links.all(link => link.count("<circle") == 2)
  expect links[0].contains(`d="M-1.5,-100 1.5,-100 M0,-98.5 0,-101.5"`)
  expect links[1].contains(`d="M-11.5,50 -8.5,50 M-10,51.5 -10,48.5"`)
  expect links[1].contains(`d="M8.5,50 11.5,50 M10,51.5 10,48.5"`)
}

test "on a plate of any sizes, a mark is written, inside the room that the plate gets" (
  nearby: Nearby,
  sizes: AnySizes,
) {
  mark = nearby.mark()
  plate = sizes.in_millimeters().plate([mark])
  room = Writing(plate.part, plate.hole_radius).room_for(plate.part)
  caption_end = plate.spot_of("D at {coordinates(plate.part.holes[1].center)}")
  for space in [plate.name_ink(mark.name), Bounds.of([mark.spot()]).grown(1.5)] {
    expect space.corners().all(corner => room.distance_to(corner) < 0.001)
    expect caption_end.y - 1.5 > space.high.y
  }
}

test "a letter is beside its own hole, and stays on the link when that's cut out" {
  request = Request { ..knee(), link_width: each(4.5, 8.0, 13.0, 13.3, 16.0, 40.0) }
  for link in templates_for(request, each(8, 9)) {
    for hole in link.part.holes {
      spot = link.spot_of(hole.pivot.letter)

      // A letter reaches about 2 mm from its middle, and mustn't touch the hole or the edge.
      expect 2.0 + 2.0 < distance(spot, hole.center) < 2.0 + 3.0
      expect link.holds(spot, 2.0)
    }
  }
}

test "the example keeps its letters with 12 mm holes, or on narrow and short links" {
  request = each(
    Request { ..knee(), hole_diameter: 12.0, min_hole_distance: 20.0 },
    Request { ..knee(), link_width: 8.0, min_hole_distance: 10.0 },
  )
  for link in templates_for(request, 40) {
    for hole in link.part.holes { expect link.holds(link.spot_of(hole.pivot.letter)) }
  }
}

test "the example's bars keep their hole distances when they're narrow" {
  bar = templates_for(Request { ..knee(), link_width: each(5.0, 8.0) }, 8)[2]

  // The digits reach 1 mm above their middle.
  expect bar.spot_of("54.95 mm").y + 1.0 < bar.part.shape.margin
}

test "whatever a link's sizes, cutting and punching it leaves both its letters whole" (
  any_sizes: AnySizes,
) {
  sizes = any_sizes.in_millimeters()
  has_room = sizes.rim() >= 1.2 or (sizes.web() >= 2.4 and sizes.width >= 1.1)
  for link in sizes.templates() {
    for i, hole in link.part.holes {
      (letter, other) = (hole.pivot.letter, link.part.holes[1 - i])
      (spot, reach) = (link.spot_of(letter), link.letter_radius(letter))
      expect link.size_of(letter) >= if sizes.rim() >= 4.7 { 3.8 } else { 0.95 }
      expect link.hole_radius + reach < distance(spot, hole.center) < distance(spot, other.center)
      if has_room { expect link.holds(spot, reach) }

      // Two letters that are squeezed between the holes mustn't run into each other.
      if link.part.shape.polygon_distance(spot) < 0.01 {
        expect distance(spot, link.spot_of(other.pivot.letter)) > 2.0 * reach
      }
    }
  }
}

test "a hole distance never covers a letter, and stays on a link that has room" (
  any_sizes: AnySizes,
) {
  sizes = any_sizes.in_millimeters()
  has_room = sizes.width >= 3.0 and sizes.web() >= 24.0
  for link in sizes.templates() {
    label = link.distance_text()
    (spot, size) = (link.spot_of(label), link.size_of(label))
    (half_width, half_height) = (0.3 * size * F64(label.size), 0.36 * size)
    if has_room { expect link.holds(spot, half_height) }

    along = toward(link.part.holes[0].center, link.part.holes[1].center)
    for hole in link.part.holes {
      apart = link.spot_of(hole.pivot.letter) - spot
      reach = link.letter_radius(hole.pivot.letter)
      expect apart.dot(along).abs() > half_width + reach
        or apart.cross(along).abs() > half_height + reach
    }
  }
}

// Returns points all along the arms of a mark's cross.
fn arms(mark: Mark) -> List<Point> {
  steps = List.filled_by(13, i => F64(i - 6) / 4.0)
  steps.map(x => mark.spot() + point(x, 0.0)) + steps.map(y => mark.spot() + point(0.0, y))
}

// Returns how near the crosses of these marks come to a letter or the hole distance.
fn cross_gap(plate: Template, label: Str, marks: [Mark]) -> F64 {
  marks.flat_map(arms).map(spot => plate.ink_gap(label, spot)).min() else F64.infinity()
}

test "a cross doesn't make the example's C look like a G" {
  mark = Mark { name: "P", at: [35.6, 38.0] }
  expect cross_gap(knee_shin([mark]), "C", [mark]) > 0.5
}

test "a cross doesn't hide a digit of the example's hole distance" {
  mark = Mark { name: "P", at: [-14.5, 23.6] }
  plate = knee_thigh([mark])
  expect plate.distance_text() == "30.14 mm"
  expect cross_gap(plate, "30.14 mm", [mark]) > 0.5
}

// Returns a thigh plate's two letters, and then its hole distance.
fn labels_on(plate: Template) -> List<Text> { ["A", "D", plate.distance_text()] }

type Target = Int where 0 <= it <= 2

// A mark that's within 6 mm of where a plate would have its A, its D or its hole distance.
data Intruder { target: Target, x: Shift, y: Shift }

// Returns a thigh plate's template without any marks, and then with these.
fn without_and_with(sizes: Sizes, intruders: [Intruder]) -> (Template, Template) {
  plain = sizes.plate()
  marks = intruders.map(one => {
    mark_at("P", plain.spot_of(labels_on(plain)[one.target]) + point(F64(one.x), F64(one.y)) / 20.0)
  })

  (plain, sizes.plate(marks))
}

fn ink_corners(plate: Template, label: Str) -> List<Point> {
  if label.size > 1 {
    (pose, space) = plate.distance_ink()
    return space.corners()[..].map(corner => pose.place(corner))
  }

  reach = plate.letter_radius(label) / 2.0.sqrt()
  Bounds.of([plate.spot_of(label)]).grown(reach).corners()[..].map(corner => corner)
}

type Few = List<Intruder> where it.size <= 2
type Many = List<Intruder> where it.size <= 12

test "on a plate of the default sizes or wider, no cross touches a letter or the hole distance" (
  intruders: Few,
  tilt: Tilt,
) {
  sizes = each(
    Sizes { width: 16.0, length: 30.0, tilt },
    Sizes { width: 16.0, length: 30.0, hole_diameter: 2.0, tilt },
    Sizes { width: 28.0, length: 42.0, hole_diameter: 12.0, tilt },
  )
  (_, plate) = without_and_with(sizes, intruders)
  for label in labels_on(plate) { expect cross_gap(plate, label, plate.part.marks) > 0.5 }
}

test "on any plate, writing only moves for a cross, and never onto anything or off the plate" (
  intruders: Many,
  any_sizes: AnySizes,
) {
  sizes = any_sizes.in_millimeters()
  at_default_width = Sizes { width: 16.0, length: 4.0 + sizes.web(), tilt: sizes.tilt }
  (plain, plate) = without_and_with(each(sizes, at_default_width), intruders)
  holes = plate.part.holes
  for i, label in labels_on(plate) {
    if text_element(plate.drawing, label) == text_element(plain.drawing, label) { continue }
    expect cross_gap(plain, label, plate.part.marks) < 2.0
    expect plate.size_of(label) == plain.size_of(label)
    expect ink_corners(plate, label).all(corner => plate.holds(corner))
    expect holes.all(hole => plate.ink_gap(label, hole.center) > plate.hole_radius)
    for other in ["A", "D"][..].filter(letter => letter != label) {
      expect plate.ink_gap(label, plate.spot_of(other)) > plate.letter_radius(other)
    }

    if i < 2 {
      spot = plate.spot_of(label)
      expect plate.ink_gap(plate.distance_text(), spot) > plate.letter_radius(label)
      expect (spot - holes[i].center).max_abs_component() < plate.hole_radius + 3.001
      expect distance(spot, holes[i].center) < distance(spot, holes[1 - i].center)
    }
  }
}

test "a letter gets out between four crosses, and the hole distance gets past a field of them" {
  holes = knee_thigh().part.holes
  (a, d) = (holes[0].center, holes[1].center)
  around_d = List.filled_by(4, i => d + direction(F64(90 * i).to_radians()) * 4.6)
  field = List.filled_by(36, i => a.mix(d, 0.5) + point(F64(i % 6) - 2.5, F64(i / 6) - 2.5) * 3.0)
  marks = (around_d + field).map(spot => mark_at("P", spot))
  plate = knee_thigh(marks)
  expect cross_gap(plate, "D", marks) > 0.5 and cross_gap(plate, plate.distance_text(), marks) > 0.5
}

test "writing that moves keeps off the axes and the dashed line" (tilt: Tilt, one: Intruder) {
  (plain, plate) = without_and_with(Sizes { width: 16.0, length: 30.0, tilt }, [one])
  for label in labels_on(plate) {
    if plate.spot_of(label) == plain.spot_of(label) { continue }
    for end in [plate.part.holes[1].center, point(6.2, 0.0), point(0.0, 6.8)] {
      for i in 0..=20 { expect plate.ink_gap(label, end * (F64(i) / 20.0)) > 0.0 }
    }
  }
}

// Expects a name to be left whole when its plate is cut out and its holes are punched.
fn expect_uncut(plate: Template, name: Str) {
  space = plate.name_ink(name)
  expect space.corners().all(corner => plate.holds(corner))
  expect plate.part.holes.all(hole => space.distance_to(hole.center) > plate.hole_radius)
}

test "on a plate of the default sizes or wider, a name is beside its mark, and is never cut" (
  nearby: Nearby,
  tilt: Tilt,
) {
  sizes = each(
    Sizes { width: 16.0, length: 20.0, tilt },
    Sizes { width: 16.0, length: 20.0, hole_diameter: 2.0, tilt },
    Sizes { width: 28.0, length: 32.0, hole_diameter: 12.0, tilt },
  )
  mark = each(nearby.mark(), Nearby { ..nearby, x: 0, y: 0 }.mark())
  plate = sizes.plate([mark])
  from_mark = plate.name_ink(mark.name).distance_to(mark.spot())
  expect 1.5 < from_mark < 1.5 * max(plate.hole_radius, 3.5) + 1.2
  expect_uncut(plate, mark.name)
}

test "on a crowded plate, a name still isn't cut" {
  // Each mark is hemmed in by a hole, its letter, the axes, and the edge or the hole distance.
  (sizes, x, y) = each(
    (Sizes { width: 20.0, length: 44.0 }, -1.25, 0.0),
    (Sizes { width: 44.0, length: 44.0, tilt: 11 }, 3.887, 1.206),
    (Sizes { width: 44.0, length: 44.0, tilt: 19 }, 3.455, 2.722),
  )
  mark = Mark { name: "WWWWW", at: [x, y] }
  plate = sizes.plate([mark])
  expect plate.name_ink(mark.name).distance_to(mark.spot()) < 6.0
  expect_uncut(plate, mark.name)
}

type Crowd = List<Nearby> where it.size <= 12

test "however crowded a plate of the default sizes is, no name is cut or leaves its mark" (
  crowd: Crowd,
  tilt: Tilt,
) {
  marks = List.filled_by(crowd.size, i => {
    Mark { ..crowd[i].mark(), name: i.hex(1).repeat(crowd[i].name_size) }
  })

  plate = Sizes { width: 16.0, length: 20.0, tilt }.plate(marks)
  for mark in marks {
    expect 1.5 < plate.name_ink(mark.name).distance_to(mark.spot()) < 6.5
    expect_uncut(plate, mark.name)
  }
}

const roomy = Sizes { width: 44.0, length: 80.0 }

type Percent = Int where 0 <= it <= 100

test "on a roomy plate, a name keeps off the letters, the hole distance and the axes" (
  nearby: Nearby,
  share: Percent,
  tilt: Tilt,
) {
  // The mark is anywhere along the plate.
  along = direction(F64(tilt).to_radians())
  mark = mark_at(nearby.mark().name, nearby.mark().spot() / 2.0 + along * (0.8 * F64(share)))
  plate = Sizes { ..roomy, tilt }.plate([mark])
  space = plate.name_ink(mark.name)
  for letter in ["A", "D", "x", "y"] {
    expect space.distance_to(plate.spot_of(letter)) > plate.letter_radius(letter)
  }

  for step in -5..=5 {
    expect space.distance_to(plate.spot_of("80.00 mm") + along * (1.2 * F64(step))) > 1.0
    for axis in [point(0.5, 0.0), point(0.0, 0.5)] {
      expect space.distance_to(axis * F64(step + 5)) > 0.0
    }
  }
}

test "the name of a mark that's on a pivot's letter goes past that letter" {
  mark = Mark { name: each("W", "WWWWWW"), at: [0.0, each(-3.1, -4.6)] }
  plate = roomy.plate([mark])
  expect plate.name_ink(mark.name).distance_to(plate.spot_of("A")) > plate.letter_radius("A")
}

// Returns how much nearer the middle of a mark's name is to its own cross than to any other.
fn lead_of(plate: Template, mark: Mark) -> F64 {
  middle = plate.spot_of(mark.name)
  others = plate.part.marks.filter(other => other.name != mark.name)
  nearest = others.map(other => distance(middle, other.spot())).min() else F64.infinity()
  nearest - distance(middle, mark.spot())
}

fn gap_between(plate: Template, name: Str, other_name: Str) -> F64 {
  (one, other) = (plate.name_ink(name), plate.name_ink(other_name))
  (one.low - other.high).max(other.low - one.high).max(point(0.0, 0.0)).length()
}

test "the names of marks that are close together keep off each other and the crosses" {
  (x, y) = each((0.0, 0.0), (4.0, 0.0), (0.0, 4.0), (0.0, -4.0), (3.0, 3.0))
  marks: List<Mark> = [
    Mark { name: "first", at: [0.0, 80.0] },
    Mark { name: "second", at: [x, 80.0 + y] },
  ]
  plate = templates_for(marked_knee(thigh: marks), 8)[0]
  expect gap_between(plate, "first", "second") > 0.0
  for mark in marks {
    expect marks.all(other => plate.name_ink(mark.name).distance_to(other.spot()) > 1.5)
  }
}

test "a name isn't written halfway between two crosses" {
  marks: List<Mark> = [Mark { name: "s1", at: [0.0, 70.0] }, Mark { name: "s2", at: [0.0, 77.0] }]
  plate = knee_thigh(marks)
  for mark in marks { expect lead_of(plate, mark) >= 1.0 }
}

test "the names of three marks in a row don't run together" {
  marks = List.filled_by(3, i => Mark { name: "s{i + 1}", at: [3.5 * F64(i), 70.0] })
  plate = knee_thigh(marks)
  for (one, other) in [("s1", "s2"), ("s2", "s3"), ("s1", "s3")] {
    expect gap_between(plate, one, other) >= 1.0
  }

  for mark in marks { expect lead_of(plate, mark) >= 1.0 }
}

test "the names of marks that are too close to tell well apart still lean their own ways" {
  marks: List<Mark> = [Mark { name: "s1", at: [0.0, 70.0] }, Mark { name: "s2", at: [0.8, 70.0] }]
  plate = knee_thigh(marks)
  for mark in marks { expect lead_of(plate, mark) > 0.79 }
}

// Expects each name to be plainly its own cross's, and to be whole, on a plate that has room.
fn expect_plain_names(marks: List<Mark>) {
  plate = roomy.plate(marks)
  for i, mark in marks {
    space = plate.name_ink(mark.name)
    expect lead_of(plate, mark) >= 1.0 and space.distance_to(mark.spot()) < 6.5
    expect marks.all(other => space.distance_to(other.spot()) > 1.5)
    for other in marks[..i] { expect gap_between(plate, mark.name, other.name) >= 1.0 }
  }
}

// Returns a mark on a line that starts far from the plate's holes.
fn mark_along(take name: Text, tilt: Tilt, length: F64) -> Mark {
  mark_at(name, point(40.0, 100.0) + direction(F64(tilt).to_radians()) * length)
}

type Spacing = Int where 35 <= it <= 150

test "two marks' names are told apart, whatever their lengths and wherever they lie" (
  sizes: [NameSize; 2],
  spacing: Spacing,
  tilt: Tilt,
) {
  expect_plain_names([
    mark_along("W".repeat(sizes[0]), tilt, 0.0),
    mark_along("g".repeat(sizes[1]), tilt, F64(spacing) / 10.0),
  ])
}

// The marks of a row are listed in the order of these keys.
type Keys = List<u8> where 3 <= it.size <= 8

test "the names in a row of marks are told apart, in whatever order they're listed" (
  keys: Keys,
  spacing: Spacing,
  tilt: Tilt,
) {
  (apart, degrees) = (each(3.5, F64(spacing) / 10.0), each(0, 90, tilt))
  places = List.filled_by(keys.size, i => i).sorted_by(i => keys[i])
  expect_plain_names(places.map(i => mark_along("s{i}", degrees, apart * F64(i))))
}

test "the middle name of a close and slanting row finds the narrow way out" {
  degrees = each(40..=50) + each(0, 90)
  expect_plain_names(List.filled_by(3, i => mark_along("s{i}", degrees, 3.5 * F64(i))))
}

test "the middle name of a grid of marks, 7 mm apart, is told apart too" {
  expect_plain_names(List.filled_by(9, i => {
    Mark { name: "s{i}", at: [40.0 + 7.0 * F64(i % 3), 100.0 + 7.0 * F64(i / 3)] }
  }))
}

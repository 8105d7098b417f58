import ./geometry { direction, distance, toward }
import ./linkage { Bar, Linkage }
import ./motion
import ./request { Mark, Plate, Request }
import ./samples { knee }
import ./search

fn knee_sheet(request: Request = knee()) -> Text {
  found = search.best_linkage(request, 8)
  stack = stacking.best_stack(found, request) else panic("it was chosen")
  draw(parts.parts_of(found, request), stack, 4.0)
}

test "the example fits on A4, with each distance in a caption and on its part" {
  file = knee_sheet()
  expect file.contains(`width="210mm" height="297mm" viewBox="0 0 210 297"`)
  for (name, length) in [("AD", "32.72"), ("AB", "54.95"), ("BC", "30.00"), ("DC", "61.16")] {
    expect file.count("{name}: {length} mm<") == 1 and file.count(">{length} mm<") == 1
  }
}

test "each pivot letter is written on exactly two links" {
  links = knee_sheet().split_text(`<g class="link"`).list()[1..]
  letter = each("A", "B", "C", "D")
  expect links.map(link => link.count(">{letter}<")).sorted() == [0, 0, 1, 1]
}

// Returns the text of each group of one kind. The spacers come after the links.
fn groups(file: Str, name: Str) -> List<Text> {
  file.split_text("<g class=\"{name}\"")
    .list()[1..]
    .map(rest => "{rest.cut_text(`<g class="spacer"`).0}")
}

test "each link's caption gives its layer, and the instructions say to stack by layer" {
  file = knee_sheet()
  expect file.contains("Stack the links and the spacers by layer, with layer 1 at the bottom.")
  for (name, layer) in [("AB", 1), ("AD", 2), ("BC", 3), ("DC", 4)] {
    [link] = groups(file, "link").filter(link => link.contains("{name}: ")) else panic("not once")
    expect link.count("layer") == 1 and link.contains(">in layer {layer}<")
  }
}

test "each spacer is a full-size ring, with only its caption for text" {
  request = Request { ..knee(), spacer_diameter: 7.0, layers: [:thigh, :shin, :bar, :bar] }
  spacers = groups(knee_sheet(request), "spacer")
  expect spacers.size == 4
  for i, (pin, layer) in [("A", 2), ("D", 2), ("C", 3), ("D", 3)] {
    expect spacers[i].count("<text") == 1 and spacers[i].count("<circle") == 2
    expect written_at(spacers[i], "Spacer on pin {pin} in layer {layer}").y > 3.5 + 1.5
    expect spacers[i].contains(`cx="0" cy="0" r="3.5"`)
      and spacers[i].contains(`cx="0" cy="0" r="2"`)
  }
}

test "the paper grows with the parts" {
  titles = [186.0, 187.0, 274.0, 397.0, 571.0, 818.0].map(width => {
    choose_page([point(width, 100.0)], point(170.0, 25.0)).title
  })

  expect titles == ["A4", "A3", "A2", "A1", "A0", "larger than A0"]
}

type Side = Int where 1 <= it <= 1500

// There are four links, and up to four spacers.
type Sides = List<(Side, Side)> where 4 <= it.size <= 8

test "parts never overlap or leave the page" (sides: Sides) {
  sizes = sides.map(((x, y)) => point(F64(x), F64(y)))
  page = choose_page(sizes, point(170.0, 25.0))
  for i, corner in page.layout.corners {
    expect 0.0 <= corner.x <= page.size.x - 24.0 - sizes[i].x
    expect 0.0 <= -corner.y <= page.size.y - 49.0 - sizes[i].y
    for j, earlier in page.layout.corners[..i] {
      expect corner.x > earlier.x + sizes[j].x or corner.y < earlier.y - sizes[j].y
    }
  }
}

fn template_of(part: Part, hole_radius: HoleRadius) -> Text {
  draw_part(part, 1, hole_radius).at(point(0.0, 0.0)).text()
}

// Returns the one piece of text with these words in a drawing.
fn text_element(drawing: Str, words: Str) -> Text {
  [line] = drawing.lines().filter(line => line.ends_with(">{words}</text>")) else {
    panic("it isn't written just once")
  }

  line
}

fn written_size(drawing: Str, words: Str) -> F64 {
  element = text_element(drawing, words)
  (_, some(rest)) = element.cut_text(`font-size="`) else panic("it has no size")
  rest.cut('"').0.to_float() else panic("its size isn't a number")
}

fn written_at(drawing: Str, words: Str) -> Point {
  element = text_element(drawing, words)
  (_, some(rest)) = element.cut('(') else panic("it has no place")
  (x, some(y)) = rest.cut(')').0.cut(',') else panic("it has no y")
  point(x.to_float() else panic("x isn't a number"), -(y.to_float() else panic("y isn't a number")))
}

test "a letter is beside its own hole, and stays on the link when that's cut out" {
  request = Request { ..knee(), link_width: each(4.5, 8.0, 13.0, 13.3, 16.0, 40.0) }
  for part in parts.parts_of(search.best_linkage(request, each(8, 9)), request) {
    drawing = template_of(part, 2.0)
    for hole in part.holes {
      spot = written_at(drawing, hole.pivot.letter)

      // A letter reaches about 2 mm from its middle, and mustn't touch the hole or the edge.
      expect 2.0 + 2.0 < distance(spot, hole.center) < 2.0 + 3.0
      expect part.shape.polygon_distance(spot) + 2.0 < part.shape.margin
    }
  }
}

test "the example keeps its letters with 12 mm holes, or on narrow and short links" {
  request = each(
    Request { ..knee(), hole_diameter: 12.0, min_hole_distance: 20.0 },
    Request { ..knee(), link_width: 8.0, min_hole_distance: 10.0 },
  )
  for part in parts.parts_of(search.best_linkage(request, 40), request) {
    drawing = template_of(part, request.hole_diameter / 2.0)
    for hole in part.holes {
      expect part.shape.polygon_distance(written_at(drawing, hole.pivot.letter)) < part.shape.margin
    }
  }
}

test "the example's bars keep their hole distances when they're narrow" {
  request = Request { ..knee(), link_width: each(5.0, 8.0) }
  bar = parts.parts_of(search.best_linkage(request, 8), request)[2]
  drawing = template_of(bar, 2.0)

  // The digits reach 1 mm above their middle.
  expect written_at(drawing, "54.95 mm").y + 1.0 < bar.shape.margin
}

type Tenths = Int where 1 <= it <= 400
type Tilt = Int where 0 <= it < 360

// A link of any proportions. `rim` is the cardboard around a hole, and `web` is that between the
// two.
data Sizes { hole: Tenths, rim: Tenths, web: Tenths, tilt: Tilt }

fn Sizes.radius(self) -> F64 { F64(@hole) / 20.0 }
fn Sizes.width(self) -> F64 { F64(@hole) / 10.0 + F64(@rim) / 25.0 }
fn Sizes.length(self) -> F64 { F64(@hole + @web) / 10.0 }

// Returns the shin plate's pose in a rhombus whose bars are at this angle.
fn Sizes.slid(self, radians: F64) -> Pose {
  Pose { origin: direction(radians) * @length(), x_axis: point(1.0, 0.0) }
}

// Returns the parts of a rhombus. Its plates are as narrow as its bars, but lie at a tilt.
fn Sizes.parts(self, marks: List<Mark> = []) -> [Part; 4] {
  tilt = F64(@tilt).to_radians()
  (start, end) = (point(0.0, 0.0), direction(tilt) * @length())
  linkage = Linkage {
    first_bar: Bar { fixed: start, attachment: start },
    other_bar: Bar { fixed: end, attachment: end },
  }

  poses = [@slid(tilt + 1.0), @slid(tilt + 1.1), @slid(tilt + 1.2)]
  bare = Plate { ..knee().shin, covers: [], marks }
  request = Request { ..knee(), thigh: bare, shin: bare, link_width: @width(), hole_diameter: 0.1 }
  parts.parts_of(motion.step_through(linkage, poses, 1.0), request)
}

// A bold capital is about 0.72 of its font's size each way, so its corners are this far out.
fn letter_radius(drawing: Str, letter: Str) -> F64 { 0.51 * written_size(drawing, letter) }

test "whatever a link's sizes, cutting and punching it leaves both its letters whole" (
  sizes: Sizes,
) {
  (rim, web) = (sizes.width() / 2.0 - sizes.radius(), sizes.length() - 2.0 * sizes.radius())
  has_room = rim >= 1.2 or (web >= 2.4 and sizes.width() >= 1.1)
  for part in sizes.parts() {
    drawing = template_of(part, sizes.radius())
    for i, hole in part.holes {
      (letter, other) = (hole.pivot.letter, part.holes[1 - i])
      (spot, reach) = (written_at(drawing, letter), letter_radius(drawing, letter))
      expect written_size(drawing, letter) >= if rim >= 4.7 { 3.8 } else { 0.95 }
      expect sizes.radius() + reach < distance(spot, hole.center) < distance(spot, other.center)
      if has_room {
        expect part.shape.polygon_distance(spot) + reach < part.shape.margin
      }

      // Two letters that are squeezed between the holes mustn't run into each other.
      if part.shape.polygon_distance(spot) < 0.01 {
        expect distance(spot, written_at(drawing, other.pivot.letter)) > 2.0 * reach
      }
    }
  }
}

test "a hole distance never covers a letter, and stays on a link that has room" (sizes: Sizes) {
  has_room = sizes.width() >= 3.0 and sizes.length() - 2.0 * sizes.radius() >= 24.0
  for part in sizes.parts() {
    drawing = template_of(part, sizes.radius())
    label = hole_distance(part)
    (spot, size) = (written_at(drawing, label), written_size(drawing, label))
    (half_width, half_height) = (0.3 * size * F64(label.size), 0.36 * size)
    if has_room {
      expect part.shape.polygon_distance(spot) + half_height < part.shape.margin
    }

    along = toward(part.holes[0].center, part.holes[1].center)
    for hole in part.holes {
      apart = written_at(drawing, hole.pivot.letter) - spot
      reach = letter_radius(drawing, hole.pivot.letter)
      expect apart.dot(along).abs() > half_width + reach
        or apart.cross(along).abs() > half_height + reach
    }
  }
}

test "a mark is a cross and a name on its own plate, and not a hole" {
  strap = Mark { name: "strap", at: [0.0, 100.0] }
  cuffs: List<Mark> = [
    Mark { name: "Cuff1", at: [-10.0, -50.0] },
    Mark { name: "Cuff1", at: [10.0, -50.0] },
  ]
  request = Request {
    ..knee(),
    thigh: Plate { ..knee().thigh, marks: [strap] },
    shin: Plate { ..knee().shin, marks: cuffs },
  }

  links = groups(knee_sheet(request), "link")
  expect links.map(link => link.count(">strap<")) == [1, 0, 0, 0]
  expect links.map(link => link.count(">Cuff1<")) == [0, 2, 0, 0]
  expect links.all(link => link.count("<circle") == 2)
  expect links[0].contains(`d="M-1.5,-100 1.5,-100 M0,-98.5 0,-101.5"`)
  expect links[1].contains(`d="M-11.5,50 -8.5,50 M-10,51.5 -10,48.5"`)
  expect links[1].contains(`d="M8.5,50 11.5,50 M10,51.5 10,48.5"`)
}

// Returns the space that some text inks. A fixed-width character is 0.6 of its font's size across,
// and reaches from 0.24 below the line to 0.76 above it.
fn inked(drawing: Str, name: Str) -> Bounds {
  (spot, size) = (written_at(drawing, name), written_size(drawing, name))
  half_width = 0.301 * size * F64(name.size)
  Bounds { low: spot - point(half_width, 0.6 * size), high: spot + point(half_width, 0.4 * size) }
}

type NameSize = Int where 1 <= it <= 6
type Shift = Int where -120 <= it <= 120

// A mark that's within 12 mm of one of a plate's holes, where there's least room.
data Nearby { name_size: NameSize, x: Shift, y: Shift }

fn Nearby.mark(self) -> Mark {
  Mark { name: "W".repeat(@name_size), at: [F64(@x) / 10.0, F64(@y) / 10.0] }
}

test "on a plate of the default sizes or wider, a name is beside its mark, and is never cut" (
  nearby: Nearby,
  tilt: Tilt,
) {
  // These are 16 mm wide with 4 mm or 2 mm holes, and 28 mm wide with 12 mm holes.
  (hole, rim, web) = each((40, 300, 160), (20, 350, 180), (120, 400, 200))
  sizes = Sizes { hole, rim, web, tilt }
  mark = each(nearby.mark(), Nearby { ..nearby, x: 0, y: 0 }.mark())
  plate = sizes.parts([mark])[0]
  space = inked(template_of(plate, sizes.radius()), mark.name)
  expect 1.5 < space.distance_to(mark.spot()) < 1.5 * max(sizes.radius(), 3.5) + 1.2
  expect space.corners().all(corner => plate.shape.polygon_distance(corner) < plate.shape.margin)
  expect plate.holes.all(punched => space.distance_to(punched.center) > sizes.radius())
}

test "on a plate of any sizes, a mark is written, inside the room that the plate gets" (
  nearby: Nearby,
  sizes: Sizes,
) {
  mark = nearby.mark()
  plate = sizes.parts([mark])[0]
  drawing = template_of(plate, sizes.radius())
  room = Writing(plate, sizes.radius()).room_for(plate)
  for space in [inked(drawing, mark.name), Bounds.of([mark.spot()]).grown(1.5)] {
    expect space.corners().all(corner => room.distance_to(corner) < 0.001)
    expect written_at(drawing, "D at {coordinates(plate.holes[1].center)}").y - 1.5 > space.high.y
  }
}

type Percent = Int where 0 <= it <= 100

test "on a roomy plate, a name keeps off the letters, the hole distance and the axes" (
  nearby: Nearby,
  share: Percent,
  tilt: Tilt,
) {
  // This is 44 mm wide, and is drawn with 4 mm holes, 80 mm apart. The mark is anywhere along it.
  sizes = Sizes { hole: 400, rim: 100, web: 400, tilt }
  along = direction(F64(tilt).to_radians())
  spot = nearby.mark().spot() / 2.0 + along * (0.8 * F64(share))
  mark = Mark { ..nearby.mark(), at: [spot.x, spot.y] }
  plate = sizes.parts([mark])[0]
  drawing = template_of(plate, 2.0)
  space = inked(drawing, mark.name)
  for words in ["A", "D", "x", "y"] {
    expect space.distance_to(written_at(drawing, words)) > letter_radius(drawing, words)
  }

  for step in -5..=5 {
    expect space.distance_to(written_at(drawing, "80.00 mm") + along * (1.2 * F64(step))) > 1.0
    for axis in [point(0.5, 0.0), point(0.0, 0.5)] {
      expect space.distance_to(axis * F64(step + 5)) > 0.0
    }
  }
}

test "the names of marks that are close together keep off each other and the crosses" {
  (x, y) = each((0.0, 0.0), (4.0, 0.0), (0.0, 4.0), (0.0, -4.0), (3.0, 3.0))
  marks: List<Mark> = [
    Mark { name: "first", at: [0.0, 80.0] },
    Mark { name: "second", at: [x, 80.0 + y] },
  ]
  request = Request { ..knee(), thigh: Plate { ..knee().thigh, marks } }
  thigh = groups(knee_sheet(request), "link")[0]
  (first, second) = (inked(thigh, "first"), inked(thigh, "second"))
  expect first.low.y > second.high.y
    or second.low.y > first.high.y
    or first.low.x > second.high.x
    or second.low.x > first.high.x
  for mark in marks {
    expect first.distance_to(mark.spot()) > 1.5 and second.distance_to(mark.spot()) > 1.5
  }
}

test "on a crowded plate, a name still isn't cut" {
  // Each mark is hemmed in by a hole, its letter, the axes, and the edge or the hole distance.
  (sizes, x, y) = each(
    (Sizes { hole: 40, rim: 400, web: 400, tilt: 0 }, -1.25, 0.0),
    (Sizes { hole: 400, rim: 100, web: 40, tilt: 11 }, 3.887, 1.206),
    (Sizes { hole: 400, rim: 100, web: 40, tilt: 19 }, 3.455, 2.722),
  )
  mark = Mark { name: "WWWWW", at: [x, y] }
  plate = sizes.parts([mark])[0]
  space = inked(template_of(plate, 2.0), mark.name)
  expect space.distance_to(mark.spot()) < 6.0 and space.distance_to(plate.holes[0].center) > 2.0
  expect space.corners().all(corner => plate.shape.polygon_distance(corner) < plate.shape.margin)
}

test "the name of a mark that's on a pivot's letter goes past that letter" {
  mark = Mark { name: each("W", "WWWWWW"), at: [0.0, each(-3.1, -4.6)] }
  plate = Sizes { hole: 400, rim: 100, web: 400, tilt: 0 }.parts([mark])[0]
  drawing = template_of(plate, 2.0)
  expect inked(drawing, mark.name).distance_to(written_at(drawing, "A"))
    > letter_radius(drawing, "A")
}

// Returns points all along the arms of a mark's cross.
fn arms(mark: Mark) -> List<Point> {
  steps = List.filled_by(13, i => F64(i - 6) / 4.0)
  steps.map(x => mark.spot() + point(x, 0.0)) + steps.map(y => mark.spot() + point(0.0, y))
}

// Returns how far a spot is from the ink of a pivot's letter.
fn from_letter(drawing: Str, letter: Str, spot: Point) -> F64 {
  distance(written_at(drawing, letter), spot) - letter_radius(drawing, letter)
}

// Returns where a part's hole distance is written, and the space that it inks there. In a wide
// typeface, its characters average 0.65 of its size across.
fn distance_ink(drawing: Str, part: Part) -> (Pose, Bounds) {
  label = hole_distance(part)
  half = point(0.325 * F64(label.size), 0.38) * written_size(drawing, label)
  x_axis = toward(part.holes[0].center, part.holes[1].center)
  (Pose { origin: written_at(drawing, label), x_axis }, Bounds { low: -half, high: half })
}

fn from_distance(drawing: Str, part: Part, spot: Point) -> F64 {
  (pose, space) = distance_ink(drawing, part)
  space.distance_to(pose.locate(spot))
}

// Returns the example's plates, as they are at the default grid, with these marks.
fn knee_plates(thigh: List<Mark> = [], shin: List<Mark> = []) -> [Part; 2] {
  request = Request {
    ..knee(),
    thigh: Plate { ..knee().thigh, marks: thigh },
    shin: Plate { ..knee().shin, marks: shin },
  }

  pieces = parts.parts_of(search.best_linkage(knee(), 40), request)
  [pieces[0], pieces[1]]
}

test "a cross doesn't make the example's C look like a G" {
  mark = Mark { name: "P", at: [35.6, 38.0] }
  drawing = template_of(knee_plates(shin: [mark])[1], 2.0)
  expect arms(mark).all(spot => from_letter(drawing, "C", spot) > 0.5)
}

test "a cross doesn't hide a digit of the example's hole distance" {
  mark = Mark { name: "P", at: [-14.5, 23.6] }
  plate = knee_plates(thigh: [mark])[0]
  drawing = template_of(plate, 2.0)
  expect hole_distance(plate) == "30.14 mm"
  expect arms(mark).all(spot => from_distance(drawing, plate, spot) > 0.5)
}

type Target = Int where 0 <= it <= 2

// A mark that's within 6 mm of where a plate would have its A, its D or its hole distance.
data Intruder { target: Target, x: Shift, y: Shift }

// The thigh plate's template without any marks, and with some.
data Marked { plate: Part, hole_radius: F64, plain: Text, drawing: Text }

fn Marked.new(sizes: Sizes, intruders: [Intruder]) -> Marked {
  bare = sizes.parts()[0]
  plain = template_of(bare, sizes.radius())
  marks = intruders.map(one => {
    words: List<Text> = ["A", "D", hole_distance(bare)]
    spot = written_at(plain, words[one.target]) + point(F64(one.x), F64(one.y)) / 20.0
    Mark { name: "P", at: [spot.x, spot.y] }
  })

  plate = sizes.parts(marks)[0]
  drawing = template_of(plate, sizes.radius())
  Marked { plate, hole_radius: sizes.radius(), plain, drawing }
}

fn Marked.writing(self) -> List<Text> { ["A", "D", hole_distance(@plate)] }

// Returns how far a spot is from the ink of a letter or the hole distance, in one of the drawings.
fn Marked.ink_gap(self, drawing: Str, words: Str, spot: Point) -> F64 {
  if words.size > 1 {
    from_distance(drawing, @plate, spot)
  } else {
    from_letter(drawing, words, spot)
  }
}

fn Marked.cross_gap(self, drawing: Str, words: Str) -> F64 {
  gaps = @plate.marks.flat_map(arms).map(spot => @ink_gap(drawing, words, spot))
  gaps.min() else F64.infinity()
}

fn Marked.corners(self, words: Str) -> List<Point> {
  if words.size > 1 {
    (pose, space) = distance_ink(@drawing, @plate)
    return space.corners()[..].map(corner => pose.place(corner))
  }

  reach = letter_radius(@drawing, words) / 2.0.sqrt()
  Bounds.of([written_at(@drawing, words)]).grown(reach).corners()[..].map(corner => corner)
}

type Few = List<Intruder> where it.size <= 2
type Many = List<Intruder> where it.size <= 12

test "on a plate of the default sizes or wider, no cross touches a letter or the hole distance" (
  intruders: Few,
  tilt: Tilt,
) {
  // These are 16 mm wide with 4 mm or 2 mm holes, and 28 mm wide with 12 mm holes.
  (hole, rim, web) = each((40, 300, 260), (20, 350, 280), (120, 400, 300))
  marked = Marked(Sizes { hole, rim, web, tilt }, intruders)
  for words in marked.writing() { expect marked.cross_gap(marked.drawing, words) > 0.5 }
}

test "on any plate, writing only moves for a cross, and never onto anything or off the plate" (
  intruders: Many,
  sizes: Sizes,
) {
  marked = Marked(each(sizes, Sizes { ..sizes, hole: 40, rim: 300 }), intruders)
  Marked { plate, hole_radius, plain, drawing } = marked
  for i, words in marked.writing() {
    if text_element(drawing, words) == text_element(plain, words) { continue }
    expect marked.cross_gap(plain, words) < 2.0
    expect written_size(drawing, words) == written_size(plain, words)
    expect marked.corners(words)
      .all(spot => plate.shape.polygon_distance(spot) < plate.shape.margin)
    expect plate.holes.all(hole => marked.ink_gap(drawing, words, hole.center) > hole_radius)
    for other in ["A", "D"][..].filter(letter => letter != words) {
      expect marked.ink_gap(drawing, words, written_at(drawing, other))
        > letter_radius(drawing, other)
    }

    if i < 2 {
      spot = written_at(drawing, words)
      expect from_distance(drawing, plate, spot) > letter_radius(drawing, words)
      expect (spot - plate.holes[i].center).max_abs_component() < hole_radius + 3.001
      expect distance(spot, plate.holes[i].center) < distance(spot, plate.holes[1 - i].center)
    }
  }
}

test "a letter gets out between four crosses, and the hole distance gets past a field of them" {
  [bare, _] = knee_plates()
  (a, d) = (bare.holes[0].center, bare.holes[1].center)
  around_d = List.filled_by(4, i => d + direction(F64(90 * i).to_radians()) * 4.6)
  field = List.filled_by(36, i => a.mix(d, 0.5) + point(F64(i % 6) - 2.5, F64(i / 6) - 2.5) * 3.0)
  marks = (around_d + field).map(spot => Mark { name: "P", at: [spot.x, spot.y] })
  plate = knee_plates(thigh: marks)[0]
  drawing = template_of(plate, 2.0)
  for spot in marks.flat_map(arms) {
    expect from_letter(drawing, "D", spot) > 0.5 and from_distance(drawing, plate, spot) > 0.5
  }
}

test "writing that moves keeps off the axes and the dashed line" (tilt: Tilt, one: Intruder) {
  marked = Marked(Sizes { hole: 40, rim: 300, web: 260, tilt }, [one])
  for words in marked.writing() {
    if written_at(marked.drawing, words) == written_at(marked.plain, words) { continue }
    for end in [marked.plate.holes[1].center, point(6.2, 0.0), point(0.0, 6.8)] {
      for i in 0..=20 {
        expect marked.ink_gap(marked.drawing, words, end * (F64(i) / 20.0)) > 0.0
      }
    }
  }
}

// Returns how much nearer the middle of a mark's name is to its own cross than to any other.
fn lead_of(drawing: Str, mark: Mark, marks: [Mark]) -> F64 {
  middle = written_at(drawing, mark.name)
  others =
    marks.filter(other => other.name != mark.name).map(other => distance(middle, other.spot()))
  (others.min() else F64.infinity()) - distance(middle, mark.spot())
}

fn gap_between(one: Bounds, other: Bounds) -> F64 {
  (one.low - other.high).max(other.low - one.high).max(point(0.0, 0.0)).length()
}

// Returns the template of the example's thigh plate, with these marks.
fn marked_thigh(marks: List<Mark>) -> Text { template_of(knee_plates(thigh: marks)[0], 2.0) }

test "a name isn't written halfway between two crosses" {
  marks: List<Mark> = [Mark { name: "s1", at: [0.0, 70.0] }, Mark { name: "s2", at: [0.0, 77.0] }]
  drawing = marked_thigh(marks)
  for mark in marks { expect lead_of(drawing, mark, marks) >= 1.0 }
}

test "the names of three marks in a row don't run together" {
  marks = List.filled_by(3, i => Mark { name: "s{i + 1}", at: [3.5 * F64(i), 70.0] })
  drawing = marked_thigh(marks)
  for (one, other) in [("s1", "s2"), ("s2", "s3"), ("s1", "s3")] {
    expect gap_between(inked(drawing, one), inked(drawing, other)) >= 1.0
  }

  for mark in marks { expect lead_of(drawing, mark, marks) >= 1.0 }
}

// Expects each name to be plainly its own cross's, and to be whole, on a plate that has room.
fn expect_plain_names(marks: List<Mark>) {
  // The plate is 44 mm wide, and these marks are far from its holes.
  plate = Sizes { hole: 400, rim: 100, web: 400, tilt: 0 }.parts(marks)[0]
  drawing = template_of(plate, 2.0)
  for i, mark in marks {
    space = inked(drawing, mark.name)
    expect lead_of(drawing, mark, marks) >= 1.0 and space.distance_to(mark.spot()) < 6.5
    expect marks.all(other => space.distance_to(other.spot()) > 1.5)
    for other in marks[..i] { expect gap_between(space, inked(drawing, other.name)) >= 1.0 }
  }
}

fn mark_along(take name: Text, tilt: Tilt, length: F64) -> Mark {
  spot = point(40.0, 100.0) + direction(F64(tilt).to_radians()) * length
  Mark { name, at: [spot.x, spot.y] }
}

type Spacing = Int where 35 <= it <= 150

test "two marks' names are told apart, whatever their lengths and wherever they lie" (
  sizes: [NameSize; 2],
  spacing: Spacing,
  tilt: Tilt,
) {
  expect_plain_names([
    mark_along("W".repeat(sizes[0]), tilt, 0.0),
    mark_along("g".repeat(sizes[1]), tilt, F64(spacing) / 10.0),
  ])
}

// The marks of a row are listed in the order of these keys.
type Keys = List<u8> where 3 <= it.size <= 8

test "the names in a row of marks are told apart, in whatever order they're listed" (
  keys: Keys,
  spacing: Spacing,
  tilt: Tilt,
) {
  (apart, degrees) = (each(3.5, F64(spacing) / 10.0), each(0, 90, tilt))
  places = List.filled_by(keys.size, i => i).sorted_by(i => keys[i])
  expect_plain_names(places.map(i => mark_along("s{i}", degrees, apart * F64(i))))
}

test "the middle name of a close and slanting row finds the narrow way out" {
  degrees = each(40..=50) + each(0, 90)
  expect_plain_names(List.filled_by(3, i => mark_along("s{i}", degrees, 3.5 * F64(i))))
}

test "the middle name of a grid of marks, 7 mm apart, is told apart too" {
  expect_plain_names(List.filled_by(9, i => {
    Mark { name: "s{i}", at: [40.0 + 7.0 * F64(i % 3), 100.0 + 7.0 * F64(i / 3)] }
  }))
}

test "the names of marks that are too close to tell well apart still lean their own ways" {
  marks: List<Mark> = [Mark { name: "s1", at: [0.0, 70.0] }, Mark { name: "s2", at: [0.8, 70.0] }]
  drawing = marked_thigh(marks)
  for mark in marks { expect lead_of(drawing, mark, marks) > 0.79 }
}

type Crowd = List<Nearby> where it.size <= 12

test "however crowded a plate of the default sizes is, no name is cut or leaves its mark" (
  crowd: Crowd,
  tilt: Tilt,
) {
  marks = List.filled_by(crowd.size, i => {
    Mark { ..crowd[i].mark(), name: i.hex(1).repeat(crowd[i].name_size) }
  })

  plate = Sizes { hole: 40, rim: 300, web: 160, tilt }.parts(marks)[0]
  drawing = template_of(plate, 2.0)
  for mark in marks {
    space = inked(drawing, mark.name)
    expect 1.5 < space.distance_to(mark.spot()) < 6.5
    expect space.corners().all(corner => plate.shape.polygon_distance(corner) < plate.shape.margin)
    expect plate.holes.all(punched => space.distance_to(punched.center) > 2.0)
  }
}

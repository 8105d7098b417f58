import ./measuring { written_at }
import ./request { Mark, Request }
import ./sample_templates { AnySizes, Nearby, marked_knee }
import ./samples { knee }
import ./search

fn knee_sheet(request: Request = knee()) -> Text {
  found = search.best_linkage(request, 8)
  stack = stacking.best_stack(found, request) else panic("it was chosen")
  draw(parts.parts_of(found, request), stack, 4.0)
}

test "the example fits on A4, with each distance in a caption and on its part" {
  file = knee_sheet()
  expect file.contains(`width="210mm" height="297mm" viewBox="0 0 210 297"`)
  for (name, length) in [("AD", "32.72"), ("AB", "54.95"), ("BC", "30.00"), ("DC", "61.16")] {
    expect file.count("{name}: {length} mm<") == 1 and file.count(">{length} mm<") == 1
  }
}

test "each pivot letter is written on exactly two links" {
  links = knee_sheet().split_text(`<g class="link"`).list()[1..]
  letter = each("A", "B", "C", "D")
  expect links.map(link => link.count(">{letter}<")).sorted() == [0, 0, 1, 1]
}

// Returns the text of each group of one kind. The spacers come after the links.
fn groups(file: Str, name: Str) -> List<Text> {
  file.split_text("<g class=\"{name}\"")
    .list()[1..]
    .map(rest => "{rest.cut_text(`<g class="spacer"`).0}")
}

test "each link's caption gives its layer, and the instructions say to stack by layer" {
  file = knee_sheet()
  expect file.contains("Stack the links and the spacers by layer, with layer 1 at the bottom.")
  for (name, layer) in [("AB", 1), ("AD", 2), ("BC", 3), ("DC", 4)] {
    [link] = groups(file, "link").filter(link => link.contains("{name}: ")) else panic("not once")
    expect link.count("layer") == 1 and link.contains(">in layer {layer}<")
  }
}

test "each spacer is a full-size ring, with only its caption for text" {
  request = Request { ..knee(), spacer_diameter: 7.0, layers: [:thigh, :shin, :bar, :bar] }
  spacers = groups(knee_sheet(request), "spacer")
  expect spacers.size == 4
  for i, (pin, layer) in [("A", 2), ("D", 2), ("C", 3), ("D", 3)] {
    expect spacers[i].count("<text") == 1 and spacers[i].count("<circle") == 2
    expect written_at(spacers[i], "Spacer on pin {pin} in layer {layer}").y > 3.5 + 1.5
    expect spacers[i].contains(`cx="0" cy="0" r="3.5"`)
      and spacers[i].contains(`cx="0" cy="0" r="2"`)
  }
}

test "the paper grows with the parts" {
  titles = [186.0, 187.0, 274.0, 397.0, 571.0, 818.0].map(width => {
    choose_page([point(width, 100.0)], point(170.0, 25.0)).title
  })

  expect titles == ["A4", "A3", "A2", "A1", "A0", "larger than A0"]
}

type Side = Int where 1 <= it <= 1500

// There are four links, and up to four spacers.
type Sides = List<(Side, Side)> where 4 <= it.size <= 8

test "parts never overlap or leave the page" (sides: Sides) {
  sizes = sides.map(((x, y)) => point(F64(x), F64(y)))
  page = choose_page(sizes, point(170.0, 25.0))
  for i, corner in page.layout.corners {
    expect 0.0 <= corner.x <= page.size.x - 24.0 - sizes[i].x
    expect 0.0 <= -corner.y <= page.size.y - 49.0 - sizes[i].y
    for j, earlier in page.layout.corners[..i] {
      expect corner.x > earlier.x + sizes[j].x or corner.y < earlier.y - sizes[j].y
    }
  }
}

test "a mark is a cross and a name on its own plate, and not a hole" {
  strap = Mark { name: "strap", at: [0.0, 100.0] }
  cuffs: List<Mark> = [
    Mark { name: "Cuff1", at: [-10.0, -50.0] },
    Mark { name: "Cuff1", at: [10.0, -50.0] },
  ]
  links = groups(knee_sheet(marked_knee(thigh: [strap], shin: cuffs)), "link")
  expect links.map(link => link.count(">strap<")) == [1, 0, 0, 0]
  expect links.map(link => link.count(">Cuff1<")) == [0, 2, 0, 0]
  expect links.all(link => link.count("<circle") == 2)
  expect links[0].contains(`d="M-1.5,-100 1.5,-100 M0,-98.5 0,-101.5"`)
  expect links[1].contains(`d="M-11.5,50 -8.5,50 M-10,51.5 -10,48.5"`)
  expect links[1].contains(`d="M8.5,50 11.5,50 M10,51.5 10,48.5"`)
}

test "on a plate of any sizes, a mark is written, inside the room that the plate gets" (
  nearby: Nearby,
  sizes: AnySizes,
) {
  mark = nearby.mark()
  plate = sizes.in_millimeters().plate([mark])
  room = Writing(plate.part, plate.hole_radius).room_for(plate.part)
  caption_end = plate.spot_of("D at {coordinates(plate.part.holes[1].center)}")
  for space in [plate.name_ink(mark.name), Bounds.of([mark.spot()]).grown(1.5)] {
    expect space.corners().all(corner => room.distance_to(corner) < 0.001)
    expect caption_end.y - 1.5 > space.high.y
  }
}

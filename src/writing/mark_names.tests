// These tests draw a plate, and measure where its marks' names were written.
import ../geometry { direction }
import ../measuring { Template }
import ../sample_templates {
  NameSize, Nearby, Sizes, Tilt, knee_thigh, mark_at, marked_knee, templates_for,
}

// Expects a name to be left whole when its plate is cut out and its holes are punched.
fn expect_uncut(plate: Template, name: Str) {
  space = plate.name_ink(name)
  expect space.corners().all(corner => plate.holds(corner))
  expect plate.part.holes.all(hole => space.distance_to(hole.center) > plate.hole_radius)
}

test "on a plate of the default sizes or wider, a name is beside its mark, and is never cut" (
  nearby: Nearby,
  tilt: Tilt,
) {
  sizes = each(
    Sizes { width: 16.0, length: 20.0, tilt },
    Sizes { width: 16.0, length: 20.0, hole_diameter: 2.0, tilt },
    Sizes { width: 28.0, length: 32.0, hole_diameter: 12.0, tilt },
  )
  mark = each(nearby.mark(), Nearby { ..nearby, x: 0, y: 0 }.mark())
  plate = sizes.plate([mark])
  from_mark = plate.name_ink(mark.name).distance_to(mark.spot())
  expect 1.5 < from_mark < 1.5 * max(plate.hole_radius, 3.5) + 1.2
  expect_uncut(plate, mark.name)
}

test "on a crowded plate, a name still isn't cut" {
  // Each mark is hemmed in by a hole, its letter, the axes, and the edge or the hole distance.
  (sizes, x, y) = each(
    (Sizes { width: 20.0, length: 44.0 }, -1.25, 0.0),
    (Sizes { width: 44.0, length: 44.0, tilt: 11 }, 3.887, 1.206),
    (Sizes { width: 44.0, length: 44.0, tilt: 19 }, 3.455, 2.722),
  )
  mark = Mark { name: "WWWWW", at: [x, y] }
  plate = sizes.plate([mark])
  expect plate.name_ink(mark.name).distance_to(mark.spot()) < 6.0
  expect_uncut(plate, mark.name)
}

type Crowd = List<Nearby> where it.size <= 12

test "however crowded a plate of the default sizes is, no name is cut or leaves its mark" (
  crowd: Crowd,
  tilt: Tilt,
) {
  marks = List.filled_by(crowd.size, i => {
    Mark { ..crowd[i].mark(), name: i.hex(1).repeat(crowd[i].name_size) }
  })

  plate = Sizes { width: 16.0, length: 20.0, tilt }.plate(marks)
  for mark in marks {
    expect 1.5 < plate.name_ink(mark.name).distance_to(mark.spot()) < 6.5
    expect_uncut(plate, mark.name)
  }
}

const roomy = Sizes { width: 44.0, length: 80.0 }

type Percent = Int where 0 <= it <= 100

test "on a roomy plate, a name keeps off the letters, the hole distance and the axes" (
  nearby: Nearby,
  share: Percent,
  tilt: Tilt,
) {
  // The mark is anywhere along the plate.
  along = direction(F64(tilt).to_radians())
  mark = mark_at(nearby.mark().name, nearby.mark().spot() / 2.0 + along * (0.8 * F64(share)))
  plate = Sizes { ..roomy, tilt }.plate([mark])
  space = plate.name_ink(mark.name)
  for letter in ["A", "D", "x", "y"] {
    expect space.distance_to(plate.spot_of(letter)) > plate.letter_radius(letter)
  }

  for step in -5..=5 {
    expect space.distance_to(plate.spot_of("80.00 mm") + along * (1.2 * F64(step))) > 1.0
    for axis in [point(0.5, 0.0), point(0.0, 0.5)] {
      expect space.distance_to(axis * F64(step + 5)) > 0.0
    }
  }
}

test "the name of a mark that's on a pivot's letter goes past that letter" {
  mark = Mark { name: each("W", "WWWWWW"), at: [0.0, each(-3.1, -4.6)] }
  plate = roomy.plate([mark])
  expect plate.name_ink(mark.name).distance_to(plate.spot_of("A")) > plate.letter_radius("A")
}

// Returns how much nearer the middle of a mark's name is to its own cross than to any other.
fn lead_of(plate: Template, mark: Mark) -> F64 {
  middle = plate.spot_of(mark.name)
  others = plate.part.marks.filter(other => other.name != mark.name)
  nearest = others.map(other => distance(middle, other.spot())).min() else F64.infinity()
  nearest - distance(middle, mark.spot())
}

fn gap_between(plate: Template, name: Str, other_name: Str) -> F64 {
  (one, other) = (plate.name_ink(name), plate.name_ink(other_name))
  (one.low - other.high).max(other.low - one.high).max(point(0.0, 0.0)).length()
}

test "the names of marks that are close together keep off each other and the crosses" {
  (x, y) = each((0.0, 0.0), (4.0, 0.0), (0.0, 4.0), (0.0, -4.0), (3.0, 3.0))
  marks: List<Mark> = [
    Mark { name: "first", at: [0.0, 80.0] },
    Mark { name: "second", at: [x, 80.0 + y] },
  ]
  plate = templates_for(marked_knee(thigh: marks), 8)[0]
  expect gap_between(plate, "first", "second") > 0.0
  for mark in marks {
    expect marks.all(other => plate.name_ink(mark.name).distance_to(other.spot()) > 1.5)
  }
}

test "a name isn't written halfway between two crosses" {
  marks: List<Mark> = [Mark { name: "s1", at: [0.0, 70.0] }, Mark { name: "s2", at: [0.0, 77.0] }]
  plate = knee_thigh(marks)
  for mark in marks { expect lead_of(plate, mark) >= 1.0 }
}

test "the names of three marks in a row don't run together" {
  marks = List.filled_by(3, i => Mark { name: "s{i + 1}", at: [3.5 * F64(i), 70.0] })
  plate = knee_thigh(marks)
  for (one, other) in [("s1", "s2"), ("s2", "s3"), ("s1", "s3")] {
    expect gap_between(plate, one, other) >= 1.0
  }

  for mark in marks { expect lead_of(plate, mark) >= 1.0 }
}

test "the names of marks that are too close to tell well apart still lean their own ways" {
  marks: List<Mark> = [Mark { name: "s1", at: [0.0, 70.0] }, Mark { name: "s2", at: [0.8, 70.0] }]
  plate = knee_thigh(marks)
  for mark in marks { expect lead_of(plate, mark) > 0.79 }
}

// Expects each name to be plainly its own cross's, and to be whole, on a plate that has room.
fn expect_plain_names(marks: List<Mark>) {
  plate = roomy.plate(marks)
  for i, mark in marks {
    space = plate.name_ink(mark.name)
    expect lead_of(plate, mark) >= 1.0 and space.distance_to(mark.spot()) < 6.5
    expect marks.all(other => space.distance_to(other.spot()) > 1.5)
    for other in marks[..i] { expect gap_between(plate, mark.name, other.name) >= 1.0 }
  }
}

// Returns a mark on a line that starts far from the plate's holes.
fn mark_along(take name: Text, tilt: Tilt, length: F64) -> Mark {
  mark_at(name, point(40.0, 100.0) + direction(F64(tilt).to_radians()) * length)
}

type Spacing = Int where 35 <= it <= 150

test "two marks' names are told apart, whatever their lengths and wherever they lie" (
  sizes: [NameSize; 2],
  spacing: Spacing,
  tilt: Tilt,
) {
  expect_plain_names([
    mark_along("W".repeat(sizes[0]), tilt, 0.0),
    mark_along("g".repeat(sizes[1]), tilt, F64(spacing) / 10.0),
  ])
}

// The marks of a row are listed in the order of these keys.
type Keys = List<u8> where 3 <= it.size <= 8

test "the names in a row of marks are told apart, in whatever order they're listed" (
  keys: Keys,
  spacing: Spacing,
  tilt: Tilt,
) {
  (apart, degrees) = (each(3.5, F64(spacing) / 10.0), each(0, 90, tilt))
  places = List.filled_by(keys.size, i => i).sorted_by(i => keys[i])
  expect_plain_names(places.map(i => mark_along("s{i}", degrees, apart * F64(i))))
}

test "the middle name of a close and slanting row finds the narrow way out" {
  degrees = each(40..=50) + each(0, 90)
  expect_plain_names(List.filled_by(3, i => mark_along("s{i}", degrees, 3.5 * F64(i))))
}

test "the middle name of a grid of marks, 7 mm apart, is told apart too" {
  expect_plain_names(List.filled_by(9, i => {
    Mark { name: "s{i}", at: [40.0 + 7.0 * F64(i % 3), 100.0 + 7.0 * F64(i / 3)] }
  }))
}

import json
import ./geometry { direction }
import ./samples { knee_json }

fn complaint(was: Str, now: Str) -> Text {
  expect knee_json.contains(was)
  _ = parse(knee_json.replace(was, now)) catch json.Error(e) { return "{e}" }
  "accepted"
}

test "the example is read, with defaults for what it leaves out" {
  request = parse(knee_json)
  expect request.shin_poses()[2] == Pose(-52.0, 9.5, -100.0)
  expect request.thigh.covered_points() == [point(-12.0, 110.0), point(12.0, 110.0)]
  expect (request.min_joint_angle, request.link_width, request.hole_diameter) == (20.0, 16.0, 4.0)
}

test "a mistake is reported with its place" {
  angle = `"min_joint_angle": 20`
  expect complaint(angle, `"min_joint_angle": 0.09`)
    == `"min_joint_angle": must be at least 0.1 and below 90`
  expect complaint(angle, `"min_joint_angle": 90`)
    == `"min_joint_angle": must be at least 0.1 and below 90`
  expect complaint(angle, `"min_joint_angle": 20, "hole_diameter": 16`)
    == "hole_diameter must be less than link_width"
  expect complaint(`"min_hole_distance": 30`, `"min_hole_distance": 4`)
    == "hole_diameter must be less than min_hole_distance"
  expect complaint("[-40, 40]", "[40, -40]") == `"shin.regions[0].x": must give its lower end first`
  expect complaint(`"radius": 40`, `"radius": -1`)
    == `"thigh.regions[0].radius": must be from 0 to 1000000`
  expect complaint(`"x": -46`, `"x": 1e7`) == `"poses[1].x": must be from -1000000 to 1000000`
  expect complaint(`"angle": -50`, `"angle": "NaN"`) == `"poses[1].angle": must be a finite number`
  expect complaint(`{"shape": "box", "x": [-40, 40], "y": [10, 70]}`, "")
    == `"shin.regions": needs at least one region`
  expect complaint(`{"x": 0, "y": -60, "angle": 0},`, "").starts_with(`"poses": `)
  expect complaint(`"x": -52, "y": 9.5, "angle": -100`, `"x": 0, "y": -60, "angle": 360`)
    == `"poses": must be three different poses`
  expect complaint("covers", "cover").ends_with("cover isn't allowed here. Did you mean covers?")
}

const box: Region = :box(Box { x: [0.0, 4.0], y: [10.0, 12.0] })
const circle: Region = :circle(Circle { center: [20.0, 30.0], radius: 5.0 })

test "a plate allows a pivot in any of its regions, up to the edge" {
  plate = Plate { regions: [box, circle] }
  for (x, y) in [(0.0, 10.0), (4.0, 12.0), (20.0, 30.0), (23.0, 34.0)] {
    expect plate.allows(point(x, y))
  }

  for (x, y) in [(-0.01, 11.0), (4.01, 11.0), (2.0, 9.99), (2.0, 12.01), (23.0, 34.01)] {
    expect not plate.allows(point(x, y))
  }
}

type Tenths = Int where -9_000_000 <= it <= 9_000_000
type Extent = Int where 0 <= it <= 2000
type Bearing = Int where 0 <= it < 360

test "a pivot is in a region just if it's within a millionth of a millimeter of it" (
  x: Tenths,
  y: Tenths,
  extent: Extent,
  bearing: Bearing,
) {
  (middle, reach) = (point(F64(x), F64(y)) / 10.0, F64(extent) / 10.0)
  disk: Region = :circle(Circle { center: [middle.x, middle.y], radius: reach })
  square: Region =
    :box(Box { x: [middle.x - reach, middle.x + reach], y: [middle.y - reach, middle.y + reach] })

  // Each case has a point on the edge, and a way that leads straight out from there.
  way = direction(F64(bearing).to_radians())
  side = direction(F64(bearing / 90 * 90).to_radians())
  (region, edge, outward) = each(
    (disk, middle + way * reach, way),
    (square, middle + side * reach, side),
    (square, middle + (side + side.perpendicular()) * reach, way),
  )
  (past, is_allowed) = each((0.0, true), (0.99e-6, true), (1.01e-6, false))
  expect Plate { regions: [region] }.allows(edge + outward * past) == is_allowed
}

type Parts = Int where 2 <= it <= 60

test "every grid point of a circle is tried, up to its edge, however it rounds" (
  x: Tenths,
  y: Tenths,
  extent: Extent,
  grid: Parts,
) {
  disk = Circle { center: [F64(x) / 10.0, F64(y) / 10.0], radius: F64(extent + 10) / 10.0 }
  var inside = 0
  for i in 0..=grid {
    for j in 0..=grid {
      if (2 * i - grid).pow(2) + (2 * j - grid).pow(2) <= grid * grid { inside += 1 }
    }
  }

  expect Plate { regions: [:circle(disk)] }.grid_points(grid).size == inside
}

fn tried(region: Region, grid: Grid) -> Text {
  Plate { regions: [region] }.grid_points(grid).map(spot => "{spot.x},{spot.y}").join(" ")
}

test "the grid covers each region from edge to edge" {
  expect tried(box, 2) == "0,10 2,10 4,10 0,11 2,11 4,11 0,12 2,12 4,12"
  expect tried(circle, 2) == "20,25 15,30 20,30 25,30 20,35"
}

test "a region may be a line or a single point" {
  expect tried(:box(Box { x: [0.1, 0.1], y: [0.0, 2.0] }), 2) == "0.1,0 0.1,1 0.1,2"
  expect tried(:circle(Circle { center: [0.1, 0.7], radius: 0.0 }), 41) == "0.1,0.7"
}

test "holes are kept 20 mm apart unless the request says otherwise" {
  expect parse(knee_json.replace(`"min_hole_distance": 30,`, "")).min_hole_distance == 20.0
}

test "a size under 0.01 mm or over a kilometer is refused" {
  field = each("min_hole_distance", "link_width", "hole_diameter")
  expect complaint(`"min_hole_distance": 30`, "\"{field}\": {each("0.009", "1000001")}")
    == "\"{field}\": must be from 0.01 to 1000000"
  expect complaint(`"min_hole_distance": 30`, `"hole_diameter": 0.01`) == "accepted"
}

test "a pose that's repeated a full turn later is refused, though its angle rounds differently" {
  source = knee_json
    .replace(`"angle": 0}`, `"angle": 0.1}`)
    .replace(`"x": -46, "y": -31.5, "angle": -50`, `"x": 0, "y": -60, "angle": 360.1`)
  expect parse(source) fails json.Error { .. }
}

type Thousandths = Int where -360_000 <= it <= 360_000
type Turns = Int where -1000 <= it <= 1000

test "two poses count as one just if they're whole turns apart, in the same place" (
  angle: Thousandths,
  turns: Turns,
) {
  pose = ShinPose { x: 3.0, y: 4.0, angle: F64(angle) / 1000.0 }
  turned = ShinPose { ..pose, angle: F64(angle + 360_000 * turns) / 1000.0 }
  (twin, is_different) = each(
    (turned, false),
    (ShinPose { ..turned, angle: turned.angle + 0.00001 }, true),
    (ShinPose { ..turned, angle: turned.angle + 180.0 }, true),
    (ShinPose { ..turned, x: 3.001 }, true),
    (ShinPose { ..turned, y: 4.001 }, true),
  )
  far = ShinPose { ..pose, x: 50.0 }
  poses = each([pose, twin, far], [pose, far, twin], [far, pose, twin])
  expect are_different(poses) == is_different
}

test "max_overshoot is from 0.1 to 360, and 1 unless the request says otherwise" {
  expect parse(knee_json).max_overshoot == 1.0
  degrees = each(0.1, 7.6, 360.0)
  source = knee_json.replace(`"min_hole_distance": 30`, "\"max_overshoot\": {degrees}")
  expect parse(source).max_overshoot == degrees
}

test "any other max_overshoot is refused by name" {
  field = `"max_overshoot": `
  refusal = complaint(`"min_hole_distance": 30`, field + each("0.09", "0", "-1", "360.01", `"NaN"`))
  expect refusal == field + "must be from 0.1 to 360"
  expect complaint(`"min_hole_distance": 30`, field + each("null", `"5"`, "true", "1e999"))
    .starts_with(field)
}

fn knee_with(fields: Str) -> Request { parse(knee_json.replace(`"min_hole_distance": 30`, fields)) }

test "a spacer is halfway between the hole and the link's width, unless the request says otherwise" {
  expect parse(knee_json).spacer_diameter_or_default() == 10.0
  expect knee_with(`"link_width": 12, "hole_diameter": 3`).spacer_diameter_or_default() == 7.5

  diameter = each(4.001, 9.0, 16.0)
  expect knee_with("\"spacer_diameter\": {diameter}").spacer_diameter_or_default() == diameter
}

test "any other spacer_diameter is refused by name" {
  field = `"spacer_diameter": `
  expect complaint(`"min_hole_distance": 30`, field + each("4", "3", "16.001"))
    == "spacer_diameter must be more than hole_diameter, and at most link_width"
  expect complaint(`"min_hole_distance": 30`, field + each("0", "null", `"9"`, `"NaN"`, "1e999"))
    .starts_with(field)
}

test "layers has each plate once and a bar twice, in any order" {
  expect parse(knee_json).layers is none

  kinds: [Kind; 4] = [each(Kind.all), each(Kind.all), each(Kind.all), each(Kind.all)]
  names = kinds[..].map(kind => kind.name)
  field = "\"layers\": {json.encode(names)}"
  if names.sorted().join(" ") == "bar bar shin thigh" {
    expect knee_with(field).layers == kinds
  } else {
    expect complaint(`"min_hole_distance": 30`, field)
      == `"layers": must have thigh and shin once each, and bar twice`
  }
}

test "any other layers is refused by name" {
  value = each(
    "null",
    "[]",
    `"thigh"`,
    "[0, 1, 2, 2]",
    `["thigh", "shin", "bar"]`,
    `["thigh", "shin", "bar", "bar", "bar"]`,
    `["thigh", "shin", "bar", "Bar"]`,
    `["thigh", "shin", "bar", null]`,
    `["thigh", "shin", "bar", {"bar": null}]`,
    `["thigh", "shin", "bar", {"bar": []}]`,
  )
  expect complaint(`"min_hole_distance": 30`, `"layers": ` + value).starts_with(`"layers`)
}

// Returns the complaint about the example when its shin has these marks.
fn marks_complaint(marks: Str) -> Text {
  complaint(`"shin": {`, `"shin": {"marks": ` + marks + ",")
}

fn name_complaint(name: Str) -> Text {
  marks_complaint(`[{"name": "P", "at": [0, 0]}, {"name": ` + json.quote(name) + `, "at": [0, 0]}]`)
}

test "a plate has to reach its marks as well as its covers" {
  marks = `"marks": [{"name": "strap", "at": [0, 100]}, {"name": "strap", "at": [-1e6, 1e6]}],`
  request = parse(knee_json.replace(`"thigh": {`, `"thigh": {` + marks))
  expect request.thigh.covered_points()
    == [point(-12.0, 110.0), point(12.0, 110.0), point(0.0, 100.0), point(-1e6, 1e6)]
  expect request.shin.marks.is_empty()
}

test "a mark's name has 1 to 6 ASCII letters or digits" {
  expect name_complaint(each("P", "0", "007", "sensor", "azAZ09")) == "accepted"

  // The single characters are next to the letters and the digits in ASCII.
  name =
    each("", "sensors", "top 1", "P\n", "a_b", "<b>", "é", "무릎", "/", ":", "@", "[", "`", "\{")
  expect name_complaint(name) == `"shin.marks[1].name": must be 1 to 6 ASCII letters or digits`
}

test "any other mark that can't be used is refused by the name marks" {
  marks = each(
    "null",
    "[null]",
    `["P"]`,
    `{"name": "P", "at": [0, 0]}`,
    `[{"name": "P"}]`,
    `[{"at": [0, 0]}]`,
    `[{"name": 7, "at": [0, 0]}]`,
    `[{"name": "P", "name": "Q", "at": [0, 0]}]`,
    `[{"name": "P", "at": [0, 0], "size": 3}]`,
    `[{"name": "P", "at": [0]}]`,
    `[{"name": "P", "at": [0, 0, 0]}]`,
    `[{"name": "P", "at": [1000001, 0]}]`,
    `[{"name": "P", "at": [0, -1000001]}]`,
    `[{"name": "P", "at": [0, 1e999]}]`,
    `[{"name": "P", "at": [0, "NaN"]}]`,
  )
  expect marks_complaint(marks).contains("shin.marks")
}

test "a name with half a surrogate pair is refused by the name marks" {
  expect marks_complaint(`[{"name": "\ud800", "at": [0, 0]}]`)
    == `"marks": has half of a surrogate pair`
}

test "a mark can't be named with a pivot's letter, but any other name may have one in it" {
  letter = each("A", "B", "C", "D")
  mark = "\{\"name\": \"{letter}\", \"at\": [0, 0]}"
  plate = each("thigh", "shin")
  expect complaint("\"{plate}\": \{", "\"{plate}\": \{\"marks\": [{mark}],")
    == "\"{plate}.marks[0].name\": can't be A, B, C or D, which are the pivots' letters"
  for name in [letter.lower_ascii(), letter + "1", letter + "B", "E"] {
    expect name_complaint(name) == "accepted"
  }
}

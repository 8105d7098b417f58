// Templates for tests: the example's, and those of links of any proportions.
import ./geometry { Point, Pose, direction, point }
import ./linkage { Bar, Linkage }
import ./measuring { Template }
import ./motion
import ./parts { Part }
import ./request { Grid, Mark, Plate, Request }
import ./samples { knee }
import ./search

// Returns the templates of the linkage that's chosen: the thigh plate, the shin plate and the bars.
pub fn templates_for(request: Request, grid: Grid) -> List<Template> {
  pieces = parts.parts_of(search.best_linkage(request, grid), request)
  pieces[..].map(part => Template(part, request.hole_diameter))
}

pub fn marked_knee(thigh: List<Mark> = [], shin: List<Mark> = []) -> Request {
  Request {
    ..knee(),
    thigh: Plate { ..knee().thigh, marks: thigh },
    shin: Plate { ..knee().shin, marks: shin },
  }
}

// The marks are added after the search, so that they can't change which linkage is chosen.
fn knee_parts(marked: Request) -> [Part; 4] {
  parts.parts_of(search.best_linkage(knee(), 40), marked)
}

// These return the example's plates, as they are at the default grid, with these marks.
pub fn knee_thigh(marks: List<Mark> = []) -> Template {
  Template(knee_parts(marked_knee(thigh: marks))[0], knee().hole_diameter)
}

pub fn knee_shin(marks: List<Mark>) -> Template {
  Template(knee_parts(marked_knee(shin: marks))[1], knee().hole_diameter)
}

pub fn mark_at(take name: Text, spot: Point) -> Mark { Mark { name, at: [spot.x, spot.y] } }

pub type Tilt = Int where 0 <= it < 360

// A link's sizes in millimeters. `length` is from hole to hole. A plate's first hole is at its
// origin, and its second lies `tilt` degrees from its x axis.
pub data Sizes { width: F64, length: F64, hole_diameter: F64 = 4.0, tilt: Tilt = 0 }

// Returns the width of the cardboard around a hole.
pub fn Sizes.rim(self) -> F64 { (@width - @hole_diameter) / 2.0 }

// Returns the length of the cardboard between the holes.
pub fn Sizes.web(self) -> F64 { @length - @hole_diameter }

// Returns the shin plate's pose in a rhombus whose bars are at this angle.
fn Sizes.slid(self, radians: F64) -> Pose {
  Pose { origin: direction(radians) * @length, x_axis: point(1.0, 0.0) }
}

// Returns the parts of a rhombus, so that all four have these sizes.
fn Sizes.parts(self, marks: List<Mark>) -> [Part; 4] {
  tilt = F64(@tilt).to_radians()
  (start, end) = (point(0.0, 0.0), direction(tilt) * @length)
  linkage = Linkage {
    first_bar: Bar { fixed: start, attachment: start },
    other_bar: Bar { fixed: end, attachment: end },
  }

  poses = [@slid(tilt + 1.0), @slid(tilt + 1.1), @slid(tilt + 1.2)]
  bare = Plate { ..knee().shin, covers: [], marks }
  request = Request {
    ..knee(),
    thigh: bare,
    shin: bare,
    link_width: @width,
    hole_diameter: @hole_diameter,
    min_hole_distance: @length,
  }

  parts.parts_of(motion.step_through(linkage, poses, 1.0), request)
}

// Returns the templates of two plates and two bars of these sizes.
pub fn Sizes.templates(self) -> List<Template> {
  @parts([])[..].map(part => Template(part, @hole_diameter))
}

// Returns the template of a thigh plate of these sizes, whose holes are A and D.
pub fn Sizes.plate(self, marks: List<Mark> = []) -> Template {
  Template(@parts(marks)[0], @hole_diameter)
}

type Steps = Int where 1 <= it <= 400

// Sizes for a test to generate: a hole and a web of up to 40 mm, and a rim of up to 8 mm.
pub data AnySizes { hole_tenths: Steps, rim_fiftieths: Steps, web_tenths: Steps, tilt: Tilt }

pub fn AnySizes.in_millimeters(self) -> Sizes {
  Sizes {
    width: F64(@hole_tenths) / 10.0 + 2.0 * F64(@rim_fiftieths) / 50.0,
    length: F64(@hole_tenths + @web_tenths) / 10.0,
    hole_diameter: F64(@hole_tenths) / 10.0,
    tilt: @tilt,
  }
}

pub type NameSize = Int where 1 <= it <= 6
pub type Shift = Int where -120 <= it <= 120

// A mark that's within 12 mm of a plate's first hole, where there's least room.
pub data Nearby { name_size: NameSize, x: Shift, y: Shift }

pub fn Nearby.mark(self) -> Mark {
  Mark { name: "W".repeat(@name_size), at: [F64(@x) / 10.0, F64(@y) / 10.0] }
}

// Helpers for tests, which draw a link's template and measure the writing on it from the SVG.
import ./geometry { Point, Pose, distance, point, toward }
import ./linkage { Link }
import ./parts { Part }
import ./shape { Bounds }
import ./stacking { Stack }
import ./templates
import ./writing/hole_labels

// Returns the one piece of text with these words in a drawing.
pub fn text_element(drawing: Str, words: Str) -> Text {
  [line] = drawing.lines().filter(line => line.ends_with(">{words}</text>")) else {
    panic("it isn't written just once")
  }

  line
}

// Returns the middle of some words, in the coordinates of the piece that they're on.
pub fn written_at(drawing: Str, words: Str) -> Point {
  element = text_element(drawing, words)
  (_, some(rest)) = element.cut('(') else panic("it has no place")
  (x, some(y)) = rest.cut(')').0.cut(',') else panic("it has no y")
  point(x.to_float() else panic("x isn't a number"), -(y.to_float() else panic("y isn't a number")))
}

// A part, and a sheet that has only that part on it.
pub data Template { part: Part, hole_radius: F64, drawing: Text }

pub fn Template.new(take part: Part, hole_diameter: F64) -> Template {
  stack = Stack { order: Link.all, spacer_diameter: hole_diameter, spacers: [] }
  drawing = templates.draw([part], stack, hole_diameter)
  Template { part, hole_radius: hole_diameter / 2.0, drawing }
}

pub fn Template.spot_of(self, words: Str) -> Point { written_at(@drawing, words) }

pub fn Template.size_of(self, words: Str) -> F64 {
  element = text_element(@drawing, words)
  (_, some(rest)) = element.cut_text(`font-size="`) else panic("it has no size")
  rest.cut('"').0.to_float() else panic("its size isn't a number")
}

// Whether a spot, and all within `reach` of it, is inside the line that the part is cut along.
pub fn Template.holds(self, spot: Point, reach: F64 = 0.0) -> Bool {
  @part.shape.polygon_distance(spot) + reach < @part.shape.margin
}

// A bold capital is about 0.72 of its font's size each way, so its corners are this far out.
pub fn Template.letter_radius(self, letter: Str) -> F64 { 0.51 * @size_of(letter) }

// Returns the hole distance as it's written, such as "30.14 mm".
pub fn Template.distance_text(self) -> Text { hole_labels.hole_distance(@part) }

// Returns where the hole distance is written, and the space that it inks there. In a wide typeface,
// its characters average 0.65 of its size across.
pub fn Template.distance_ink(self) -> (Pose, Bounds) {
  label = @distance_text()
  half = point(0.325 * F64(label.size), 0.38) * @size_of(label)
  x_axis = toward(@part.holes[0].center, @part.holes[1].center)
  (Pose { origin: @spot_of(label), x_axis }, Bounds { low: -half, high: half })
}

// Returns how far a spot is from the ink of a pivot's letter, or of the hole distance.
pub fn Template.ink_gap(self, label: Str, spot: Point) -> F64 {
  if label.size == 1 {
    return distance(@spot_of(label), spot) - @letter_radius(label)
  }

  (pose, space) = @distance_ink()
  space.distance_to(pose.locate(spot))
}

// Returns the space that a mark's name inks. A fixed-width character is 0.6 of its font's size
// across, and reaches from 0.24 below the line to 0.76 above it.
pub fn Template.name_ink(self, name: Str) -> Bounds {
  (spot, size) = (@spot_of(name), @size_of(name))
  half_width = 0.301 * size * F64(name.size)
  Bounds { low: spot - point(half_width, 0.6 * size), high: spot + point(half_width, 0.4 * size) }
}

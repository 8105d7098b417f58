// Draws the four links and their spacers full size on one sheet, to be cut out.
import markup
import ./geometry { Point, distance, has_direction, is_short, is_within, point, toward }
import ./labels
import ./linkage { Pivot }
import ./parts { Part }
import ./report { coordinates, millimeters }
import ./request { Length }
import ./shape { Bounds }
import ./sheet { Heading }
import ./stacking { Layer, Spacer, Stack }
import ./svg { Font, Pen, ink, pencil }

const gap = 8.0
const cutting_pen = Pen { ..ink, width: 0.35 }
const caption_font = Font { size: 3.0 }
const letter_font = Font { size: 3.8, anchor: :middle, is_bold: true }
const distance_font = Font { size: 2.8, anchor: :middle }
const caption_line_height = 4.5

// A full-size letter's middle is `letter_offset` past its hole's edge, and it reaches
// `letter_reach` from there.
const letter_offset = 2.6
const letter_reach = 2.0
const letter_room = letter_offset + letter_reach

// A letter can't be read if it's shrunk any more than this.
const least_letter_scale = 0.25

type HoleRadius = F64 where 0.0 <= it <= 5e5

fn hole_distance(part: Part) -> Text {
  "{millimeters(distance(part.holes[0].center, part.holes[1].center))} mm"
}

fn caption(part: Part, layer: Layer) -> List<Text> {
  // No line of it can be taken for a pivot's letter.
  claim every line in result { line.size > 1 }

  var lines: List<Text> = ["{part.link.label()}: {hole_distance(part)}", "in layer {layer}"]
  if part.is_plate {
    for hole in part.holes {
      lines.push("{hole.pivot.letter} at {coordinates(hole.center)}")
    }
  }

  lines
}

fn spacer_caption(spacer: Spacer) -> List<Text> { ["Spacer {spacer.place()}"] }

// A spacer is drawn around the origin.
fn spacer_bounds(diameter: F64) -> Bounds { Bounds.of([point(0.0, 0.0)]).grown(diameter / 2.0) }

// Returns the space that a piece and the lines of its caption take on the sheet.
fn footprint(bounds: Bounds, lines: [Text]) -> Point {
  var size = bounds.size() + point(0.0, caption_line_height * F64(lines.size) + 1.0)
  for line in lines { size.x = max(size.x, caption_font.width_of(line)) }
  size
}

// Puts a piece's drawing under its caption, in the footprint whose top left corner is given.
fn captioned(
  name: Str,
  take drawn: List<Html>,
  bounds: Bounds,
  lines: [Text],
  top_left: Point,
) -> Html {
  corner = point(bounds.low.x, bounds.low.y + footprint(bounds, lines).y)
  for index, line in lines {
    drawn.push(
      svg.text(corner - point(0.0, caption_line_height * (F64(index) + 0.4)), line, caption_font)
    )
  }

  svg.group(name, top_left - corner, drawn)
}

const x_label_spot = point(6.2, 0.0)
const y_label_spot = point(0.0, 6.8)

// Marks a plate's origin and the directions of its x and y.
fn axes() -> Html {
  font = Font { size: 2.2, color: pencil.color, anchor: :middle }
  svg.group("axes", point(0.0, 0.0), [
    svg.line([point(5.0, 0.0), point(0.0, 0.0), point(0.0, 5.0)], pencil),
    svg.text(x_label_spot, "x", font),
    svg.text(y_label_spot, "y", font),
  ])
}

// Returns the direction along this line in which text isn't upside down.
fn reading_direction(along: Point) -> Point {
  if along.x < 0.0 or (along.x == 0.0 and along.y < 0.0) { -along } else { along }
}

// Returns the direction that's down, for text along this line.
fn below(along: Point) -> Point {
  claim if is_short(along) { is_short(result) and result.dot(along).abs() <= 1e-14 }

  -reading_direction(along).perpendicular()
}

// Whether a spot is at most 3 mm past a hole's edge, across or up, and in that hole's half of the
// link.
spec fn is_beside(spot: Point, hole: Point, other_hole: Point, hole_radius: F64) -> Bool {
  is_within(spot, hole, hole_radius + 3.0)
    and (spot - hole).dot(toward(hole, other_hole)) < distance(hole, other_hole) / 2.0
}

// Where a hole's letter goes, and what share of its full size it has.
data Letter { spot: Point, scale: F64 }

// A letter goes below its hole, or between the holes if it can be larger there, and shrinks to stay
// on the link. If it would be too small to read, it's written full size over the edge.
fn place_letter(hole: Point, other_hole: Point, hole_radius: HoleRadius, margin: F64) -> Letter {
  proved require has_direction(hole, other_hole)
  claim is_beside(result.spot, hole, other_hole, hole_radius)

  inward = toward(hole, other_hole)
  length = distance(hole, other_hole)
  scale_below = min((margin - hole_radius) / letter_room, 1.0)
  scale_between = min(min((length / 2.0 - hole_radius) / letter_room, margin / letter_reach), 1.0)
  if scale_between > scale_below and scale_between >= least_letter_scale {
    offset = hole_radius + letter_offset * scale_between
    proof geometry.step_is_short(hole, inward, offset, hole_radius + 3.0)
    proof geometry.step_ahead_stops_before_half(hole, inward, offset, length)
    return Letter { spot: hole + inward * offset, scale: scale_between }
  }

  scale = if scale_below >= least_letter_scale { scale_below } else { 1.0 }
  offset = hole_radius + letter_offset * scale
  down = below(inward)
  proof geometry.step_is_short(hole, down, offset, hole_radius + 3.0)
  proof geometry.step_aside_stops_before_half(hole, inward, down, offset, length)
  Letter { spot: hole + down * offset, scale }
}

// Returns how far the hole distance goes above the line between the holes. That's clear of the
// letters, but on a narrow link it comes down between them, if they leave room.
fn distance_lift(part: Part, hole_radius: HoleRadius) -> F64 {
  above_letters = 3.5
  room = distance(part.holes[0].center, part.holes[1].center) - 2.0 * (hole_radius + letter_room)
  if distance_font.width_of(hole_distance(part)) > room { return above_letters }
  (part.shape.margin - distance_font.size / 2.0).clamp(0.0, above_letters)
}

// Returns where the middle of the hole distance goes, and the direction that it reads in.
fn place_distance(part: Part, hole_radius: HoleRadius) -> (Point, Point) {
  (from, to) = (part.holes[0].center, part.holes[1].center)
  reading = reading_direction(toward(from, to))
  (from.mix(to, 0.5) + reading.perpendicular() * distance_lift(part, hole_radius), reading)
}

// The letters and the distance go on the part if they fit, so that they stay with it once it's cut.
fn markings(part: Part, hole_radius: HoleRadius) -> List<Html> {
  (from, to) = (part.holes[0].center, part.holes[1].center)
  proof geometry.has_both_directions(from, to)
  (distance_spot, reading) = place_distance(part, hole_radius)
  font = Font { ..distance_font, degrees: reading.y.atan2(reading.x).to_degrees() }
  var marks: List<Html> = [
    svg.line([from, to], Pen { ..pencil, is_dashed: true }),
    svg.text(distance_spot, hole_distance(part), font),
  ]
  for index, hole in part.holes {
    marks.push(svg.circle(hole.center, hole_radius, ink))
    marks.push(svg.cross(hole.center, hole_radius, pencil))
    letter = place_letter(hole.center, part.holes[1 - index].center, hole_radius, part.shape.margin)
    scaled = Font { ..letter_font, size: letter_font.size * letter.scale }
    marks.push(svg.text(letter.spot, hole.pivot.letter, scaled))
  }

  if part.is_plate { marks.push(axes()) }
  marks
}

// Returns rectangles that cover a plate's axes, its letters and its hole distance.
fn writing_on(plate: Part, hole_radius: HoleRadius) -> List<Bounds> {
  proof geometry.has_both_directions(plate.holes[0].center, plate.holes[1].center)
  var spaces =
    [x_label_spot, y_label_spot][..].map(end => Bounds.of([point(0.0, 0.0), end]).grown(1.2))
  for index, hole in plate.holes {
    letter =
      place_letter(hole.center, plate.holes[1 - index].center, hole_radius, plate.shape.margin)
    spaces.push(Bounds.of([letter.spot]).grown(letter_reach * letter.scale))
  }

  // The distance may be tilted, so each of its characters gets a square.
  (middle, reading) = place_distance(plate, hole_radius)
  count = hole_distance(plate).size
  for index in 0..count {
    along = (F64(index) - F64(count - 1) / 2.0) * distance_font.width_of("0")
    spaces.push(Bounds.of([middle + reading * along]).grown(distance_font.size / 2.0))
  }

  spaces
}

fn place_names(part: Part, hole_radius: HoleRadius) -> List<Point> {
  labels.place_names(part, hole_radius, writing_on(part, hole_radius))
}

// Draws each of the engineer's marks as a cross, with its name at the matching one of `name_spots`.
fn draw_marks(part: Part, name_spots: [Point]) -> List<Html> {
  var drawn = List<Html>()
  for index, mark in part.marks {
    cross = svg.cross(mark.spot(), labels.cross_reach, ink)
    name = svg.text(name_spots[index], mark.name, labels.font)
    drawn.push(svg.group("mark", point(0.0, 0.0), [cross, name]))
  }

  drawn
}

// A mark that runs over a plate's edge still has to keep off the captions and the other pieces.
fn part_bounds(part: Part, name_spots: [Point]) -> Bounds {
  var bounds = part.shape.bounds()
  for index, mark in part.marks {
    bounds =
      bounds.joined(labels.cross_bounds(mark)).joined(labels.name_bounds(mark, name_spots[index]))
  }

  bounds
}

fn draw_part(part: Part, layer: Layer, hole_radius: HoleRadius, top_left: Point) -> Html {
  // A pivot's letter is only ever written beside that pivot's hole.
  claim before svg.text(spot, words, _) {
    every pivot: Pivot {
      if words == pivot.letter {
        any i in 0..2 {
          part.holes[i].pivot == pivot
            and is_beside(spot, part.holes[i].center, part.holes[1 - i].center, hole_radius)
        }
      }
    }
  }

  // Both holes are drawn where the part has them, and both get their letters.
  claim every hole in part.holes {
    svg.circle(hole.center, hole_radius, _) called and svg.text(_, hole.pivot.letter, _) called
  }

  // Each mark gets a cross where the request puts it, and its name is written.
  claim every mark in part.marks {
    svg.cross(point(mark.at[0], mark.at[1]), _, _) called and svg.text(_, mark.name, _) called
  }

  name_spots = place_names(part, hole_radius)
  var drawn: List<Html> = [svg.outline(part.shape, cutting_pen)]
  drawn.extend(markings(part, hole_radius))
  drawn.extend(draw_marks(part, name_spots))
  captioned("link", drawn, part_bounds(part, name_spots), caption(part, layer), top_left)
}

// The ring gets no letter, since each pivot letter is on just two pieces.
fn draw_spacer(spacer: Spacer, diameter: F64, hole_radius: HoleRadius, top_left: Point) -> Html {
  center = point(0.0, 0.0)
  ring: List<Html> = [
    svg.circle(center, diameter / 2.0, cutting_pen),
    svg.circle(center, hole_radius, ink),
    svg.cross(center, hole_radius, pencil),
  ]
  captioned("spacer", ring, spacer_bounds(diameter), spacer_caption(spacer), top_left)
}

// Where each footprint's top left corner goes, and the size of them all together.
data Layout { corners: List<Point>, size: Point }

// Sets footprints in rows, downward from the origin. One that's too wide gets a row to itself.
fn lay_out(footprints: [Point], width: F64) -> Layout {
  var layout = Layout { corners: [], size: point(0.0, 0.0) }, x = 0.0, row_top = 0.0
  for size in footprints {
    if x > 0.0 and x + size.x > width {
      x = 0.0
      row_top = layout.size.y + gap
    }

    layout.corners.push(point(x, -row_top))
    layout.size = layout.size.max(point(x, row_top) + size)
    x += size.x + gap
  }

  layout
}

table Paper | title: Str | width: F64 | height: F64 {
  a4        | "A4"       | 210.0      | 297.0
  a3        | "A3"       | 297.0      | 420.0
  a2        | "A2"       | 420.0      | 594.0
  a1        | "A1"       | 594.0      | 841.0
  a0        | "A0"       | 841.0      | 1189.0
}

data Page { title: Str, size: Point, layout: Layout }

// Chooses the smallest paper that holds the footprints. Templates are never scaled down, so the
// page grows past A0 if it has to.
fn choose_page(footprints: [Point], heading_size: Point) -> Page {
  border = point(2.0 * sheet.margin, 2.0 * sheet.margin + heading_size.y)
  for paper in Paper.all {
    layout = lay_out(footprints, paper.width - border.x)
    needed = layout.size + border
    if needed.x <= paper.width and needed.y <= paper.height {
      return Page { title: paper.title, size: point(paper.width, paper.height), layout }
    }
  }

  layout = lay_out(footprints, Paper.a0.width - border.x)
  size = layout.size.max(point(heading_size.x, 0.0)) + border
  Page { title: "larger than A0", size: size.map(F64.ceil), layout }
}

fn heading(paper: Str, hole_diameter: F64) -> Heading {
  Heading {
    title: "Link templates ({paper})",
    notes: [
      "Cut the outlines, punch {hole_diameter} mm holes, and pin like letters together, face up.",
      "Stack the links and the spacers by layer, with layer 1 at the bottom.",
      "The links can close in two ways, so match pose 1 in poses.svg.",
    ],
  }
}

pub fn draw(parts: [Part], stack: Stack, hole_diameter: Length) -> Text {
  heading_size = heading(Paper.a4.title, hole_diameter).size()
  diameter = stack.spacer_diameter
  footprints = parts.map(part => {
    bounds = part_bounds(part, place_names(part, hole_diameter / 2.0))
    footprint(bounds, caption(part, stack.layer_of(part.link)))
  }) + stack.spacers.map(spacer => footprint(spacer_bounds(diameter), spacer_caption(spacer)))

  page = choose_page(footprints, heading_size)
  top = heading(page.title, hole_diameter)
  top_left = point(sheet.margin, -sheet.margin)
  var drawn: List<Html> = [top.draw(top_left)]
  corners = page.layout.corners.map(corner => top_left - point(0.0, heading_size.y) + corner)
  for index, part in parts {
    drawn.push(draw_part(part, stack.layer_of(part.link), hole_diameter / 2.0, corners[index]))
  }

  for index, spacer in stack.spacers {
    drawn.push(draw_spacer(spacer, diameter, hole_diameter / 2.0, corners[parts.size + index]))
  }

  svg.document(
    top.title,
    Bounds { low: point(0.0, -page.size.y), high: point(page.size.x, 0.0) },
    drawn,
  )
}

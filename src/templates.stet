// Draws the four links and their spacers full size on one sheet, to be cut out.
import markup
import ./geometry { Point, Pose, point }
import ./linkage { Pivot }
import ./parts { Part }
import ./report { coordinates, millimeters }
import ./request { Length }
import ./shape { Bounds }
import ./sheet { Heading }
import ./stacking { Layer, Spacer, Stack }
import ./svg { Font, Pen, ink, pencil }
import ./writing { Writing }
import ./writing/face { Axis, HoleRadius }
import ./writing/hole_labels { HoleLabels, distance_font, hole_distance, is_beside, letter_font }
import ./writing/mark_names

const gap = 8.0
const cutting_pen = Pen { ..ink, width: 0.35 }
const caption_font = Font { size: 3.0 }
const caption_line_height = 4.5

fn caption(part: Part, layer: Layer) -> List<Text> {
  // No line of it can be taken for a pivot's letter.
  claim every line in result { line.size > 1 }

  var lines: List<Text> = ["{part.link.label()}: {hole_distance(part)}", "in layer {layer}"]
  if part.is_plate {
    for hole in part.holes {
      lines.push("{hole.pivot.letter} at {coordinates(hole.center)}")
    }
  }

  lines
}

// A link or a spacer with its caption, in its own coordinates. On the sheet it takes a footprint of
// this `size`, whose top left is at `corner`.
data Piece { kind: Text, drawn: List<Html>, corner: Point, size: Point }

// Writes a caption above a drawing that lies within `bounds`.
fn captioned(kind: Str, take drawn: List<Html>, bounds: Bounds, lines: [Text]) -> Piece {
  var size = bounds.size() + point(0.0, caption_line_height * F64(lines.size) + 1.0)
  corner = point(bounds.low.x, bounds.low.y + size.y)
  for index, line in lines {
    size.x = max(size.x, caption_font.width_of(line))
    drawn.push(
      svg.text(corner - point(0.0, caption_line_height * (F64(index) + 0.4)), line, caption_font)
    )
  }

  Piece { kind, drawn, corner, size }
}

fn Piece.at(self, top_left: Point) -> Html { svg.group(@kind, top_left - @corner, @drawn) }

// Shows a plate's origin and the directions of its x and y.
fn draw_axes() -> Html {
  font = Font { size: 2.2, color: pencil.color, anchor: :middle }
  svg.group("axes", point(0.0, 0.0), [
    svg.line([Axis.x.tip, point(0.0, 0.0), Axis.y.tip], pencil),
    svg.text(Axis.x.name_spot, "x", font),
    svg.text(Axis.y.name_spot, "y", font),
  ])
}

// Draws a link's holes with their letters, and the line between them with its length.
fn draw_holes(part: Part, hole_radius: HoleRadius, labels: HoleLabels) -> List<Html> {
  (from, to) = (part.holes[0].center, part.holes[1].center)
  Pose { origin: distance_spot, x_axis: reading } = labels.hole_distance.pose
  font = Font { ..distance_font, degrees: reading.y.atan2(reading.x).to_degrees() }
  var drawn: List<Html> = [
    svg.line([from, to], Pen { ..pencil, is_dashed: true }),
    svg.text(distance_spot, hole_distance(part), font),
  ]
  for index, hole in part.holes {
    drawn.push(svg.circle(hole.center, hole_radius, ink))
    drawn.push(svg.cross(hole.center, hole_radius, pencil))
    letter = labels.letters[index]
    scaled = Font { ..letter_font, size: letter_font.size * letter.scale }
    drawn.push(svg.text(letter.spot, hole.pivot.letter, scaled))
  }

  drawn
}

// Draws each of the engineer's marks as a cross, with its name at the matching one of `name_spots`.
fn draw_marks(part: Part, name_spots: [Point]) -> List<Html> {
  var drawn = List<Html>()
  for index, mark in part.marks {
    cross = svg.cross(mark.spot(), face.cross_reach, ink)
    name = svg.text(name_spots[index], mark.name, mark_names.font)
    drawn.push(svg.group("mark", point(0.0, 0.0), [cross, name]))
  }

  drawn
}

fn draw_part(part: Part, layer: Layer, hole_radius: HoleRadius) -> Piece {
  // A pivot's letter is only ever written beside that pivot's hole.
  claim before svg.text(spot, words, _) {
    every pivot: Pivot {
      if words == pivot.letter {
        any i in 0..2 {
          part.holes[i].pivot == pivot
            and is_beside(spot, part.holes[i].center, part.holes[1 - i].center, hole_radius)
        }
      }
    }
  }

  // Both holes are drawn where the part has them, and both get their letters.
  claim every hole in part.holes {
    svg.circle(hole.center, hole_radius, _) called and svg.text(_, hole.pivot.letter, _) called
  }

  // Each mark gets a cross where the request puts it, and its name is written.
  claim every mark in part.marks {
    svg.cross(point(mark.at[0], mark.at[1]), _, _) called and svg.text(_, mark.name, _) called
  }

  placed = Writing(part, hole_radius)
  var drawn: List<Html> = [svg.outline(part.shape, cutting_pen)]
  drawn.extend(draw_holes(part, hole_radius, placed.labels))
  if part.is_plate { drawn.push(draw_axes()) }
  drawn.extend(draw_marks(part, placed.name_spots))
  captioned("link", drawn, placed.room_for(part), caption(part, layer))
}

// The ring gets no letter, since each pivot letter is on just two pieces.
fn draw_spacer(spacer: Spacer, diameter: F64, hole_radius: HoleRadius) -> Piece {
  center = point(0.0, 0.0)
  ring: List<Html> = [
    svg.circle(center, diameter / 2.0, cutting_pen),
    svg.circle(center, hole_radius, ink),
    svg.cross(center, hole_radius, pencil),
  ]
  captioned("spacer", ring, Bounds.of([center]).grown(diameter / 2.0), ["Spacer {spacer.label()}"])
}

// Where each footprint's top left corner goes, and the size of them all together.
data Layout { corners: List<Point>, size: Point }

// Sets footprints in rows, downward from the origin. One that's too wide gets a row to itself.
fn lay_out(footprints: [Point], width: F64) -> Layout {
  var layout = Layout { corners: [], size: point(0.0, 0.0) }, x = 0.0, row_top = 0.0
  for size in footprints {
    if x > 0.0 and x + size.x > width {
      x = 0.0
      row_top = layout.size.y + gap
    }

    layout.corners.push(point(x, -row_top))
    layout.size = layout.size.max(point(x, row_top) + size)
    x += size.x + gap
  }

  layout
}

table Paper | title: Str | width: F64 | height: F64 {
  a4        | "A4"       | 210.0      | 297.0
  a3        | "A3"       | 297.0      | 420.0
  a2        | "A2"       | 420.0      | 594.0
  a1        | "A1"       | 594.0      | 841.0
  a0        | "A0"       | 841.0      | 1189.0
}

data Page { title: Str, size: Point, layout: Layout }

// Chooses the smallest paper that holds the footprints. Templates are never scaled down, so the
// page grows past A0 if it has to.
fn choose_page(footprints: [Point], heading_size: Point) -> Page {
  border = point(2.0 * sheet.margin, 2.0 * sheet.margin + heading_size.y)
  for paper in Paper.all {
    layout = lay_out(footprints, paper.width - border.x)
    needed = layout.size + border
    if needed.x <= paper.width and needed.y <= paper.height {
      return Page { title: paper.title, size: point(paper.width, paper.height), layout }
    }
  }

  layout = lay_out(footprints, Paper.a0.width - border.x)
  size = layout.size.max(point(heading_size.x, 0.0)) + border
  Page { title: "larger than A0", size: size.map(F64.ceil), layout }
}

fn heading(paper: Str, hole_diameter: F64) -> Heading {
  Heading {
    title: "Link templates ({paper})",
    notes: [
      "Cut the outlines, punch {hole_diameter} mm holes, and pin like letters together, face up.",
      "Stack the links and the spacers by layer, with layer 1 at the bottom.",
      "The links can close in two ways, so match pose 1 in poses.svg.",
    ],
  }
}

pub fn draw(parts: [Part], stack: Stack, hole_diameter: Length) -> Text {
  hole_radius = hole_diameter / 2.0
  pieces = parts.map(part => draw_part(part, stack.layer_of(part.link), hole_radius))
    + stack.spacers.map(spacer => draw_spacer(spacer, stack.spacer_diameter, hole_radius))

  heading_size = heading(Paper.a4.title, hole_diameter).size()
  page = choose_page(pieces.map(piece => piece.size), heading_size)
  top = heading(page.title, hole_diameter)
  top_left = point(sheet.margin, -sheet.margin)
  var drawn: List<Html> = [top.draw(top_left)]
  for index, piece in pieces {
    drawn.push(piece.at(top_left - point(0.0, heading_size.y) + page.layout.corners[index]))
  }

  svg.document(
    top.title,
    Bounds { low: point(0.0, -page.size.y), high: point(page.size.x, 0.0) },
    drawn,
  )
}

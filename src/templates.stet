// Draws the four links full size on one sheet, to be cut out.
import markup
import ./geometry { Point, distance, point }
import ./parts { Part }
import ./report { coordinates, millimeters }
import ./shape { Bounds }
import ./sheet { Heading }
import ./svg { Font, Pen, ink, pencil }

const gap = 8.0
const caption_font = Font { size: 3.0 }
const letter_font = Font { size: 3.8, anchor: :middle, is_bold: true }
const caption_line_height = 4.5

fn hole_distance(part: Part) -> Text {
  "{millimeters(distance(part.holes[0].center, part.holes[1].center))} mm"
}

fn caption(part: Part) -> List<Text> {
  var lines: List<Text> = ["{part.link.label()}: {hole_distance(part)}"]
  if part.is_plate {
    for hole in part.holes {
      lines.push("{hole.pivot.letter} at {coordinates(hole.center)}")
    }
  }

  lines
}

// Returns the space that a part and its caption take on the sheet.
fn footprint(part: Part) -> Point {
  lines = caption(part)
  var size = part.shape.bounds().size() + point(0.0, caption_line_height * F64(lines.size) + 1.0)
  for line in lines { size.x = max(size.x, caption_font.width_of(line)) }
  size
}

// Marks a plate's origin and the directions of its x and y.
fn axes() -> Html {
  font = Font { size: 2.2, color: pencil.color, anchor: :middle }
  svg.group("axes", point(0.0, 0.0), [
    svg.line([point(5.0, 0.0), point(0.0, 0.0), point(0.0, 5.0)], pencil),
    svg.text(point(6.2, 0.0), "x", font),
    svg.text(point(0.0, 6.8), "y", font),
  ])
}

// The letters and the distance go on the part itself, so that they stay with it once it's cut out.
fn markings(part: Part, hole_radius: F64) -> List<Html> {
  (from, to) = (part.holes[0].center, part.holes[1].center)
  along = (to - from) / distance(from, to)
  reading = if along.x < 0.0 { -along } else { along }
  font = Font { size: 2.8, anchor: :middle, degrees: reading.y.atan2(reading.x).to_degrees() }
  var marks: List<Html> = [
    svg.line([from, to], Pen { ..pencil, is_dashed: true }),
    svg.text(from.mix(to, 0.5) + reading.perpendicular() * 3.5, hole_distance(part), Font {
      ..font,
      size: 2.8,
    }),
  ]
  for hole in part.holes {
    marks.push(svg.circle(hole.center, hole_radius, ink))
    marks.push(svg.cross(hole.center, hole_radius, pencil))
    beside = hole.center - reading.perpendicular() * (hole_radius + 2.6)
    marks.push(svg.text(beside, hole.pivot.letter, letter_font))
  }

  if part.is_plate { marks.push(axes()) }
  marks
}

// Draws a part under its caption, in the footprint whose top left corner is given.
fn draw_part(part: Part, hole_radius: F64, top_left: Point) -> Html {
  bounds = part.shape.bounds()
  corner = point(bounds.low.x, bounds.low.y + footprint(part).y)
  var drawn: List<Html> = [svg.outline(part.shape, Pen { ..ink, width: 0.35 })]
  drawn.extend(markings(part, hole_radius))
  for index, line in caption(part) {
    drawn.push(
      svg.text(corner - point(0.0, caption_line_height * (F64(index) + 0.4)), line, caption_font)
    )
  }

  svg.group("link", top_left - corner, drawn)
}

// Where each footprint's top left corner goes, and the size of them all together.
data Layout { corners: List<Point>, size: Point }

// Sets footprints in rows, downward from the origin. One that's too wide gets a row to itself.
fn lay_out(footprints: [Point], width: F64) -> Layout {
  var layout = Layout { corners: [], size: point(0.0, 0.0) }, x = 0.0, row_top = 0.0
  for size in footprints {
    if x > 0.0 and x + size.x > width {
      x = 0.0
      row_top = layout.size.y + gap
    }

    layout.corners.push(point(x, -row_top))
    layout.size = layout.size.max(point(x, row_top) + size)
    x += size.x + gap
  }

  layout
}

table Paper | title: Str | width: F64 | height: F64 {
  a4        | "A4"       | 210.0      | 297.0
  a3        | "A3"       | 297.0      | 420.0
  a2        | "A2"       | 420.0      | 594.0
  a1        | "A1"       | 594.0      | 841.0
  a0        | "A0"       | 841.0      | 1189.0
}

data Page { title: Str, size: Point, layout: Layout }

// Chooses the smallest paper that holds the footprints. Templates are never scaled down, so the
// page grows past A0 if it has to.
fn choose_page(footprints: [Point], heading_size: Point) -> Page {
  border = point(2.0 * sheet.margin, 2.0 * sheet.margin + heading_size.y)
  for paper in Paper.all {
    layout = lay_out(footprints, paper.width - border.x)
    needed = layout.size + border
    if needed.x <= paper.width and needed.y <= paper.height {
      return Page { title: paper.title, size: point(paper.width, paper.height), layout }
    }
  }

  layout = lay_out(footprints, Paper.a0.width - border.x)
  size = layout.size.max(point(heading_size.x, 0.0)) + border
  Page { title: "larger than A0", size: size.map(F64.ceil), layout }
}

fn heading(paper: Str, hole_diameter: F64) -> Heading {
  Heading {
    title: "Link templates ({paper})",
    notes: [
      "Cut the outlines, punch {hole_diameter} mm holes, and pin like letters together, face up.",
      "The links can close in two ways, so match pose 1 in poses.svg.",
    ],
  }
}

pub fn draw(parts: [Part], hole_diameter: F64) -> Text {
  heading_size = heading(Paper.a4.title, hole_diameter).size()
  page = choose_page(parts.map(footprint), heading_size)
  top = heading(page.title, hole_diameter)
  top_left = point(sheet.margin, -sheet.margin)
  var drawn: List<Html> = [top.draw(top_left)]
  for index, part in parts {
    corner = top_left - point(0.0, heading_size.y) + page.layout.corners[index]
    drawn.push(draw_part(part, hole_diameter / 2.0, corner))
  }

  svg.document(
    top.title,
    Bounds { low: point(0.0, -page.size.y), high: point(page.size.x, 0.0) },
    drawn,
  )
}

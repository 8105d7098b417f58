// What every drawing has above its picture: a title, notes and a ruler to check the print against.
import markup
import ./geometry { Point, point }
import ./shape { Bounds }
import ./svg { Font, ink }

// Printers can't reach the edge of the paper.
pub const margin = 12.0

const line_height = 5.0
const title_font = Font { size: 5.0, is_bold: true }
const ruler_note = "100 mm, if printed at actual size"

pub data Heading { title: Text, notes: List<Text> }

pub fn Heading.size(self) -> Point {
  var width = max(title_font.width_of(@title), 103.0 + Font {}.width_of(ruler_note))
  for note in @notes { width = max(width, Font {}.width_of(note)) }
  point(width, line_height * F64(@notes.size + 4))
}

fn ruler(start: Point) -> Html {
  var drawn: List<Html> = [svg.line([start, start + point(100.0, 0.0)], ink)]
  for step in 0..=10 {
    foot = start + point(10.0 * F64(step), 0.0)
    drawn.push(svg.line([foot, foot + point(0.0, if step % 5 == 0 { 2.5 } else { 1.5 })], ink))
  }

  drawn.push(svg.text(start + point(103.0, 1.0), ruler_note))
  svg.group("ruler", point(0.0, 0.0), drawn)
}

pub fn Heading.draw(self, top_left: Point) -> Html {
  var lines: List<Html> = [svg.text(point(0.0, -2.5), @title, title_font)], y = -9.0
  for note in @notes {
    lines.push(svg.text(point(0.0, y), note))
    y -= line_height
  }

  lines.push(ruler(point(0.0, y - 2.5)))
  svg.group("heading", top_left, lines)
}

// Returns an SVG file with this heading above a picture, on a page that's just large enough.
pub fn Heading.above(self, bounds: Bounds, picture: [Html]) -> Text {
  top_left = point(bounds.low.x, bounds.high.y + @size().y)
  page = Bounds.of([bounds.low, bounds.high, top_left + point(@size().x, 0.0)]).grown(margin)
  svg.document(@title, page, [@draw(top_left), svg.group("picture", point(0.0, 0.0), picture)])
}

// Draws in SVG, with one unit to the millimeter. Callers' y points up and SVG's points down, so
// every point is flipped here, and nowhere else.
import markup
import ./geometry { Point, point }
import ./shape { Bounds, Shape }

fn number(value: F64) -> Text { "{value.round_to(3) + 0.0}" }

fn xy(spot: Point) -> Text { "{number(spot.x)},{number(-spot.y)}" }

// How a path is painted. Its width is in millimeters.
pub data Pen {
  color: Str,
  width: F64 = 0.25,
  fill: Str = "none",
  fill_opacity: F64 = 1.0,
  is_dashed: Bool = false,
}

pub const ink = Pen { color: "#222222" }
pub const pencil = Pen { color: "#777777", width: 0.15 }

fn path(steps: Str, pen: Pen) -> Html {
  dashes = if pen.is_dashed { "1.5 1" } else { "none" }
  """
    <path d="{steps}" fill="{pen.fill}" fill-opacity="{number(pen.fill_opacity)}" stroke="{pen.color}" stroke-width="{number(pen.width)}" stroke-dasharray="{dashes}"/>

    """
}

pub fn line(points: [Point], pen: Pen) -> Html { path("M" + points.map(xy).join(" "), pen) }

// Draws closed paths as one figure. One that runs the other way inside another is a gap in it.
pub fn region(loops: [List<Point>], pen: Pen) -> Html {
  path(loops.map(points => "M{points.map(xy).join(" ")} Z").join(" "), pen)
}

pub fn outline(shape: Shape, pen: Pen) -> Html {
  radius = number(shape.margin)
  var steps = ""
  for index in 0..=shape.corners.size {
    (from, to) = shape.edge(index)
    inward = (to - from).perpendicular().normalize() else panic("a shape's corners are apart")
    steps.add(if index == 0 { "M" } else { " A{radius},{radius} 0 0 0 " })
    steps.add(xy(from - inward * shape.margin))
    steps.add(if index < shape.corners.size { " L{xy(to - inward * shape.margin)}" } else { " Z" })
  }

  path(steps, pen)
}

pub fn circle(center: Point, radius: F64, pen: Pen) -> Html {
  """
    <circle cx="{number(center.x)}" cy="{number(-center.y)}" r="{number(radius)}" fill="{pen.fill}" stroke="{pen.color}" stroke-width="{number(pen.width)}"/>

    """
}

pub fn cross(center: Point, reach: F64, pen: Pen) -> Html {
  across = "M{xy(center - point(reach, 0.0))} {xy(center + point(reach, 0.0))}"
  path("{across} M{xy(center - point(0.0, reach))} {xy(center + point(0.0, reach))}", pen)
}

pub type Anchor = start | middle

// How text is set. Its size is in millimeters, and `degrees` tilts it.
pub data Font {
  size: F64 = 3.2,
  color: Str = "#222222",
  anchor: Anchor = :start,
  is_bold: Bool = false,
  is_fixed_width: Bool = false,
  degrees: F64 = 0.0,
}

// Returns a generous guess, since the viewer chooses the typeface.
pub fn Font.width_of(self, words: Str) -> F64 { F64(words.char_count()) * @size * 0.62 }

// Writes a line of text, centered vertically on `at`.
pub fn text(at: Point, words: Str, font: Font = Font {}) -> Html {
  weight = if font.is_bold { "bold" } else { "normal" }
  place = "translate({xy(at)}) rotate({number(-font.degrees)})"
  family: Str? = if font.is_fixed_width { "monospace" } else { none }
  """
    <text transform="{place}" y="{number(font.size * 0.36)}" font-size="{number(font.size)}" font-weight="{weight}" font-family="{family}" fill="{font.color}" text-anchor="{font.anchor.name}">{words}</text>

    """
}

pub fn group(name: Str, shift: Point, contents: [Html]) -> Html {
  place = "translate({xy(shift)})"
  "<g class=\"{name}\" transform=\"{place}\">\n{contents}</g>\n"
}

// Returns an SVG file that shows `page` at full size.
pub fn document(title: Str, page: Bounds, contents: [Html]) -> Text {
  (left, top) = (number(page.low.x), number(-page.high.y))
  (width, height) = (number(page.size().x), number(page.size().y))
  file: Html = """
    <svg xmlns="http://www.w3.org/2000/svg" width="{width}mm" height="{height}mm" viewBox="{left} {top} {width} {height}" font-family="sans-serif" stroke-linejoin="round">
    <title>{title}</title>
    <rect x="{left}" y="{top}" width="{width}" height="{height}" fill="white"/>
    {contents}</svg>

    """
  file.xml()
}

// Draws the assembled linkage full size, in its three poses at once.
import markup
import ./geometry { Point, point }
import ./linkage { Position }
import ./motion { Motion }
import ./parts { Part }
import ./report { coordinates }
import ./request { Request }
import ./shape { Bounds }
import ./sheet { Heading }
import ./svg { Font, Pen, ink, pencil }

data Shade { name: Str, color: Str }

// These stay distinct for color-blind readers.
const shades = [
  Shade { name: "blue", color: "#0072b2" },
  Shade { name: "orange", color: "#d55e00" },
  Shade { name: "green", color: "#008a63" },
]

const label_font = Font { anchor: :middle, is_bold: true }

// Draws a hole, with its label on the side away from `neighbor`.
fn hole(center: Point, neighbor: Point, radius: F64, label: Str, color: Str) -> List<Html> {
  away = (center - neighbor).normalize() else panic("a link's holes are apart")
  [
    svg.circle(center, radius, Pen { color, fill: "white" }),
    svg.text(center + away * (radius + 3.2), label, Font { ..label_font, color }),
  ]
}

fn draw_pose(parts: [Part], position: Position, number: Int, color: Str, hole_radius: F64) -> Html {
  var drawn = List<Html>()
  for part in parts.filter(part => part.link != :thigh) {
    if part.is_plate {
      origin = part.pose_at(position).origin
      drawn.push(svg.outline(part.shape_at(position), Pen {
        color,
        width: 0.35,
        fill: color,
        fill_opacity: 0.11,
      }))

      drawn.push(svg.cross(origin, 2.0, Pen { color }))
      drawn.push(svg.text(origin + point(-3.0, -3.0), "{number}", Font { ..label_font, color }))
    } else {
      // A bar is only a line here, since six outlines would hide each other.
      ends = [position.at(part.link.from), position.at(part.link.to)]
      drawn.push(svg.line(ends, Pen { color, width: 0.9 }))
    }
  }

  drawn.extend(hole(position.b, position.a, hole_radius, "B{number}", color))
  drawn.extend(hole(position.c, position.d, hole_radius, "C{number}", color))
  svg.group("pose", point(0.0, 0.0), drawn)
}

// Returns the path that a point of the shin plate takes.
fn trail(motion: Motion, shin: Part, on_shin: Point) -> List<Point> {
  motion.steps.map(step => shin.pose_at(step).place(on_shin))
}

fn heading(request: Request) -> Heading {
  var notes = List<Text>()
  for index, pose in request.poses {
    place = coordinates(point(pose.x, pose.y))
    notes.push("Pose {index + 1}, in {shades[index].name}: origin at {place}, turned {pose.angle}°")
  }

  notes.push("Dashed lines are the paths of B, C and the shin plate's origin.")
  Heading { title: "The three poses", notes }
}

pub fn draw(motion: Motion, parts: [Part; 4], request: Request) -> Text {
  [thigh, shin, _, _] = parts
  hole_radius = request.hole_diameter / 2.0
  var drawn: List<Html> = [svg.outline(thigh.shape, Pen { ..pencil, width: 0.35, fill: "#eeeeee" })]
  var extent = copy thigh.shape.corners
  for on_shin in [point(0.0, 0.0), shin.holes[0].center, shin.holes[1].center] {
    points = trail(motion, shin, on_shin)
    drawn.push(svg.line(points, Pen { ..ink, is_dashed: true }))
    extent.extend(points)
  }

  for index, position in motion.pose_positions() {
    drawn.push(draw_pose(parts, position, index + 1, shades[index].color, hole_radius))
    extent.extend(shin.shape_at(position).corners)
  }

  start = motion.steps[0]
  drawn.extend(hole(start.a, start.d, hole_radius, "A", ink.color))
  drawn.extend(hole(start.d, start.a, hole_radius, "D", ink.color))
  heading(request).above(Bounds.of(extent).grown(request.link_width / 2.0), drawn)
}

// Draws the assembled linkage full size, in its three poses and with the space that it sweeps.
import markup
import ./geometry { Point, point, toward }
import ./linkage { Position }
import ./motion { Motion }
import ./parts { Part }
import ./report { coordinates, millimeters }
import ./request { Request }
import ./shape { Bounds }
import ./sheet { Heading }
import ./svg { Font, Pen, ink, pencil }
import ./sweep { Sweep }

// The outline of a knee's sweep comes within about a third of a millimeter.
const sweep_cells = 600

data Shade { name: Str, color: Str }

// These stay distinct for color-blind readers.
const shades = [
  Shade { name: "blue", color: "#0072b2" },
  Shade { name: "orange", color: "#d55e00" },
  Shade { name: "green", color: "#008a63" },
]

const label_font = Font { anchor: :middle, is_bold: true }

// Draws a hole, with its label on the side away from `neighbor`.
fn hole(center: Point, neighbor: Point, radius: F64, label: Str, color: Str) -> List<Html> {
  away = toward(neighbor, center)
  [
    svg.circle(center, radius, Pen { color, fill: "white" }),
    svg.text(center + away * (radius + 3.2), label, Font { ..label_font, color }),
  ]
}

fn draw_pose(parts: [Part], position: Position, number: Int, color: Str, hole_radius: F64) -> Html {
  var drawn = List<Html>()
  for part in parts.filter(part => part.link != :thigh) {
    if part.is_plate {
      origin = part.pose_at(position).origin
      drawn.push(svg.outline(part.shape_at(position), Pen {
        color,
        width: 0.35,
        fill: color,
        fill_opacity: 0.11,
      }))

      drawn.push(svg.cross(origin, 2.0, Pen { color }))
      drawn.push(svg.text(origin + point(-3.0, -3.0), "{number}", Font { ..label_font, color }))
    } else {
      // A bar is only a line here, since six outlines would hide each other.
      ends = [position.at(part.link.from), position.at(part.link.to)]
      drawn.push(svg.line(ends, Pen { color, width: 0.9 }))
    }
  }

  drawn.extend(hole(position.b, position.a, hole_radius, "B{number}", color))
  drawn.extend(hole(position.c, position.d, hole_radius, "C{number}", color))
  svg.group("pose", point(0.0, 0.0), drawn)
}

fn draw_thigh(thigh: Part) -> Html {
  svg.outline(thigh.shape, Pen { ..pencil, width: 0.35, fill: "#777777", fill_opacity: 0.13 })
}

fn draw_fixed_pivots(position: Position, hole_radius: F64) -> List<Html> {
  hole(position.a, position.d, hole_radius, "A", ink.color)
    + hole(position.d, position.a, hole_radius, "D", ink.color)
}

const trails_note = "Dashed lines are the paths of B, C and the shin plate's origin."

fn trails(motion: Motion, shin: Part) -> List<List<Point>> {
  stride = shin.shape.bounds().size().length() / 50.0
  poses = sweep.close_positions(motion, shin, stride).map(position => shin.pose_at(position))
  traced = [point(0.0, 0.0), shin.holes[0].center, shin.holes[1].center]
  traced.map(on_shin => poses.map(pose => pose.place(on_shin)))
}

fn draw_trail(points: [Point]) -> Html { svg.line(points, Pen { ..ink, is_dashed: true }) }

fn poses_heading(request: Request) -> Heading {
  var notes = List<Text>()
  for index, pose in request.poses {
    place = coordinates(point(pose.x, pose.y))
    notes.push("Pose {index + 1}, in {shades[index].name}: origin at {place}, turned {pose.angle}°")
  }

  notes.push(trails_note)
  Heading { title: "The three poses", notes }
}

pub fn draw_poses(motion: Motion, parts: [Part; 4], request: Request) -> Text {
  [thigh, shin, _, _] = parts
  hole_radius = request.hole_diameter / 2.0
  var drawn: List<Html> = [draw_thigh(thigh)], extent = copy thigh.shape.corners
  for trail in trails(motion, shin) {
    drawn.push(draw_trail(trail))
    extent.extend(trail)
  }

  for index, position in motion.pose_positions() {
    drawn.push(draw_pose(parts, position, index + 1, shades[index].color, hole_radius))
    extent.extend(shin.shape_at(position).corners)
  }

  drawn.extend(draw_fixed_pivots(motion.steps[0], hole_radius))
  poses_heading(request).above(Bounds.of(extent).grown(request.link_width / 2.0), drawn)
}

fn sweep_heading(swept: Sweep) -> Heading {
  size = swept.bounds().size()
  span = "{size.x.to_fixed(1)} mm across and {size.y.to_fixed(1)} mm high"
  Heading {
    title: "The space swept",
    notes: [
      "The shin plate and both bars stay inside the outline, from pose 1 to pose 3.",
      "It's {span}, and encloses {(swept.area() / 100.0).to_fixed(1)} cm².",
      "It errs outward, by about {millimeters(swept.clearance)} mm.",
      trails_note,
    ],
  }
}

pub fn draw_sweep(motion: Motion, parts: [Part; 4], request: Request) -> Text {
  [thigh, shin, _, _] = parts
  swept = sweep.outline(motion, parts, sweep_cells)
  edge = svg.region(swept.loops, Pen { color: "#8a5a00", width: 0.4, fill: "#fbeecb" })
  var drawn: List<Html> = [svg.group("sweep", point(0.0, 0.0), [edge]), draw_thigh(thigh)]
  for index, position in motion.pose_positions() {
    for part in parts.filter(part => part.link != :thigh) {
      drawn.push(svg.outline(part.shape_at(position), Pen { ..pencil, color: shades[index].color }))
    }
  }

  drawn.extend(trails(motion, shin).map(trail => draw_trail(trail)))
  drawn.extend(draw_fixed_pivots(motion.steps[0], request.hole_diameter / 2.0))
  (moving, fixed) = (swept.bounds(), thigh.shape.bounds())
  sweep_heading(swept).above(Bounds.of([moving.low, moving.high, fixed.low, fixed.high]), drawn)
}

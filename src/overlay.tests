import ./samples { knee }
import ./search

test "each pose is drawn with its holes and its origin where the request puts them" {
  motion = search.best_linkage(knee(), 8)
  file = draw_poses(motion, parts.parts_of(motion, knee()), knee())
  [_, first, second, third] = file.split_text(`<g class="pose"`).list() else panic("not 3 poses")

  // B is at (30, 70) on the shin plate, and the drawing's y points down.
  expect first.contains(`<circle cx="30" cy="-10"`) and first.contains(">B1<")
  expect second.contains(`<circle cx="26.907" cy="9.486"`) and second.contains(">B2<")
  expect third.contains(`<circle cx="11.727" cy="32.2"`) and third.contains(">B3<")
  expect third.contains("M-54,-9.5 -50,-9.5")
  expect file.contains("Pose 2, in orange: origin at (-46.00, -31.50), turned -50°")
}

test "the sweep's heading gives its size, and takes a gap out of its area" {
  outer: List<Point> = [point(0.0, 0.0), point(50.0, 0.0), point(50.0, 20.0), point(0.0, 20.0)]
  gap: List<Point> = [point(5.0, 5.0), point(5.0, 15.0), point(25.0, 5.0)]
  expect sweep_heading(Sweep { loops: [outer, gap], clearance: 0.25 }).notes[1..3] == [
    "It's 50.0 mm across and 20.0 mm high, and encloses 9.0 cm².",
    "It errs outward, by about 0.25 mm.",
  ]
}

test "both overlays show the thigh plate" {
  motion = search.best_linkage(knee(), 8)
  pieces = parts.parts_of(motion, knee())
  thigh = draw_thigh(pieces[0]).text()
  expect thigh.contains("A8,8") and draw_poses(motion, pieces, knee()).contains(thigh)
  expect draw_sweep(motion, pieces, knee()).contains(thigh)
}

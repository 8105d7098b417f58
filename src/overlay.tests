import ./samples { knee }
import ./search

test "each pose is drawn with its holes and its origin where the request puts them" {
  motion = search.best_linkage(knee(), 8)
  file = draw(motion, parts.parts_of(motion, knee()), knee())
  [_, first, second, third] = file.split_text(`<g class="pose"`).list() else panic("not 3 poses")

  // B is at (30, 70) on the shin plate, and the drawing's y points down.
  expect first.contains(`<circle cx="30" cy="-10"`) and first.contains(">B1<")
  expect second.contains(`<circle cx="26.907" cy="9.486"`) and second.contains(">B2<")
  expect third.contains(`<circle cx="11.727" cy="32.2"`) and third.contains(">B3<")
  expect third.contains("M-54,-9.5 -50,-9.5")
  expect file.contains("Pose 2, in orange: origin at (-46.00, -31.50), turned -50°")
}

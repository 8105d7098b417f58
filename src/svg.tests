test "a file is sized in millimeters, with y flipped" {
  page = Bounds { low: point(-10.0, -20.0), high: point(200.0, 277.0) }
  file = document("A & B", page, [circle(point(1.23456, 2.0), 2.0, ink)])
  expect file.contains(`width="210mm" height="297mm" viewBox="-10 -277 210 297"`)
  expect file.contains(`<circle cx="1.235" cy="-2" r="2"`)
  expect file.contains("<title>A &amp; B</title>")
}

test "a bar's outline has round ends" {
  bar = Shape.around([point(0.0, 0.0), point(30.0, 0.0)], 8.0)
  expect outline(bar, ink).text().contains(`d="M0,8 L30,8 A8,8 0 0 0 30,-8 L0,-8 A8,8 0 0 0 0,8 Z"`)
}

test "text only names a typeface if it's of fixed width" {
  origin = point(0.0, 0.0)
  expect text(origin, "P", Font { is_fixed_width: true })
    .text()
    .contains(` font-family="monospace" `)
  expect text(origin, "P").text().contains(` font-weight="normal" fill=`)
}

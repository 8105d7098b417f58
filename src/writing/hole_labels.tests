import ../geometry { point }

test "both letters go below their link, whichever way it runs" {
  (along, down) = each(
    (point(30.0, 0.0), point(0.0, -4.6)),
    (point(-30.0, 0.0), point(0.0, -4.6)),
    (point(0.0, 30.0), point(4.6, 0.0)),
    (point(0.0, -30.0), point(4.6, 0.0)),
  )
  hole = point(7.0, 5.0)
  expect distance(place_letter(hole, hole + along, 2.0, 8.0).spot, hole + down) < 1e-9
}

test "on a narrow link a letter goes where it can be largest, unless it would be unreadable" {
  (length, margin, spot, scale) = each(
    (13.3, 3.0, point(4.6, 0.0), 1.0),
    (8.6, 3.0, point(3.3, 0.0), 0.5),
    (8.0, 4.3, point(0.0, -3.3), 0.5),
    (6.0, 3.0, point(0.0, -4.6), 1.0),
  )
  letter = place_letter(point(0.0, 0.0), point(length, 0.0), 2.0, margin)
  expect distance(letter.spot, spot) < 1e-9 and letter.scale.is_near(scale, 1e-9)
}

import ./request { Request }
import ./samples { knee }
import ./search

fn knee_sheet() -> Text {
  draw(parts.parts_of(search.best_linkage(knee(), 8), knee()), 4.0)
}

test "the example fits on A4, with each distance in a caption and on its part" {
  file = knee_sheet()
  expect file.contains(`width="210mm" height="297mm" viewBox="0 0 210 297"`)
  for (name, length) in [("AD", "32.72"), ("AB", "54.95"), ("BC", "30.00"), ("DC", "61.16")] {
    expect file.count("{name}: {length} mm<") == 1 and file.count(">{length} mm<") == 1
  }
}

test "each pivot letter is written on exactly two links" {
  links = knee_sheet().split_text(`<g class="link"`).list()[1..]
  letter = each("A", "B", "C", "D")
  expect links.map(link => link.count(">{letter}<")).sorted() == [0, 0, 1, 1]
}

test "the paper grows with the parts" {
  titles = [186.0, 187.0, 274.0, 397.0, 571.0, 818.0].map(width => {
    choose_page([point(width, 100.0)], point(170.0, 25.0)).title
  })

  expect titles == ["A4", "A3", "A2", "A1", "A0", "larger than A0"]
}

type Side = Int where 1 <= it <= 1500

test "parts never overlap or leave the page" (sides: [(Side, Side); 4]) {
  sizes = sides.map(((x, y)) => point(F64(x), F64(y)))
  page = choose_page(sizes, point(170.0, 25.0))
  for i, corner in page.layout.corners {
    expect 0.0 <= corner.x <= page.size.x - 24.0 - sizes[i].x
    expect 0.0 <= -corner.y <= page.size.y - 49.0 - sizes[i].y
    for j, earlier in page.layout.corners[..i] {
      expect corner.x > earlier.x + sizes[j].x or corner.y < earlier.y - sizes[j].y
    }
  }
}

// Reads the place of the one piece of text with these words back from a drawing.
fn written_at(drawing: Str, words: Str) -> Point {
  [line] = drawing.lines().filter(line => line.ends_with(">{words}</text>")) else {
    panic("it isn't written just once")
  }

  (_, some(rest)) = line.cut('(') else panic("it has no place")
  (x, some(y)) = rest.cut(')').0.cut(',') else panic("it has no y")
  point(x.to_float() else panic("x isn't a number"), -(y.to_float() else panic("y isn't a number")))
}

test "a letter is beside its own hole, and stays on the link when that's cut out" {
  request = Request { ..knee(), link_width: each(4.5, 8.0, 13.0, 13.3, 16.0, 40.0) }
  for part in parts.parts_of(search.best_linkage(request, each(8, 9)), request) {
    drawing = draw_part(part, 2.0, point(0.0, 0.0)).text()
    for hole in part.holes {
      spot = written_at(drawing, hole.pivot.letter)

      // A letter reaches about 2 mm from its middle, and mustn't touch the hole or the edge.
      expect 2.0 + 2.0 < distance(spot, hole.center) < 2.0 + 3.0
      expect part.shape.polygon_distance(spot) + 2.0 < part.shape.margin
    }
  }
}

test "both letters go below their link, whichever way it runs" {
  (along, down) = each(
    (point(30.0, 0.0), point(0.0, -4.6)),
    (point(-30.0, 0.0), point(0.0, -4.6)),
    (point(0.0, 30.0), point(4.6, 0.0)),
    (point(0.0, -30.0), point(4.6, 0.0)),
  )
  hole = point(7.0, 5.0)
  expect distance(letter_spot(hole, hole + along, 2.0, 8.0), hole + down) < 1e-9
}

test "on a narrow link the letters go between the holes, if they wouldn't touch there" {
  hole = point(0.0, 0.0)
  expect letter_spot(hole, point(13.3, 0.0), 2.0, 3.0) == point(4.6, 0.0)
  expect letter_spot(hole, point(13.1, 0.0), 2.0, 3.0) == point(0.0, -4.6)
}

test "the example keeps its letters with 12 mm holes, or on narrow and short links" {
  request = each(
    Request { ..knee(), hole_diameter: 12.0, min_hole_distance: 20.0 },
    Request { ..knee(), link_width: 8.0, min_hole_distance: 10.0 },
  )
  for part in parts.parts_of(search.best_linkage(request, 40), request) {
    drawing = draw_part(part, request.hole_diameter / 2.0, point(0.0, 0.0)).text()
    for hole in part.holes {
      expect part.shape.polygon_distance(written_at(drawing, hole.pivot.letter)) < part.shape.margin
    }
  }
}

test "the example's bars keep their hole distances when they're narrow" {
  request = Request { ..knee(), link_width: each(5.0, 8.0) }
  bar = parts.parts_of(search.best_linkage(request, 8), request)[2]
  drawing = draw_part(bar, 2.0, point(0.0, 0.0)).text()

  // The digits reach 1 mm above their middle.
  expect written_at(drawing, "54.95 mm").y + 1.0 < bar.shape.margin
}

import ./samples { knee }
import ./search

fn knee_sheet() -> Text {
  draw(parts.parts_of(search.best_linkage(knee(), 8), knee()), 4.0)
}

test "the example fits on A4, with each distance in a caption and on its part" {
  file = knee_sheet()
  expect file.contains(`width="210mm" height="297mm" viewBox="0 0 210 297"`)
  for (name, length) in [("AD", "32.72"), ("AB", "54.95"), ("BC", "30.00"), ("DC", "61.16")] {
    expect file.count("{name}: {length} mm<") == 1 and file.count(">{length} mm<") == 1
  }
}

test "each pivot letter is written on exactly two links" {
  links = knee_sheet().split_text(`<g class="link"`).list()[1..]
  letter = each("A", "B", "C", "D")
  expect links.map(link => link.count(">{letter}<")).sorted() == [0, 0, 1, 1]
}

test "the paper grows with the parts" {
  titles = [186.0, 187.0, 274.0, 397.0, 571.0, 818.0].map(width => {
    choose_page([point(width, 100.0)], point(170.0, 25.0)).title
  })

  expect titles == ["A4", "A3", "A2", "A1", "A0", "larger than A0"]
}

type Side = Int where 1 <= it <= 1500

test "parts never overlap or leave the page" (sides: [(Side, Side); 4]) {
  sizes = sides.map(((x, y)) => point(F64(x), F64(y)))
  page = choose_page(sizes, point(170.0, 25.0))
  for i, corner in page.layout.corners {
    expect 0.0 <= corner.x <= page.size.x - 24.0 - sizes[i].x
    expect 0.0 <= -corner.y <= page.size.y - 49.0 - sizes[i].y
    for j, earlier in page.layout.corners[..i] {
      expect corner.x > earlier.x + sizes[j].x or corner.y < earlier.y - sizes[j].y
    }
  }
}

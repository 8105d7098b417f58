// What marks add to the printout, and how they change the plates.
import server/scenarios { CommandResult, run_command }
import ../drafts { example, mark }
import ../main { drawings, expect_printout, expect_refusal, saved, with_request }
import ./printouts { example_at_8, example_at_20, example_at_40, example_linkage_at_20, layers }

test "a mark with a bad name exits with 2" with scenarios {
  (draft, place) = each(
    (example().with_marks(thigh: [mark("sensors", 0.0, 100.0)]), "thigh.marks[0]"),
    (example().with_marks(shin: [mark("", 0.0, -40.0)]), "shin.marks[0]"),
    (
      example().with_marks(shin: [mark("P", 0.0, -40.0), mark("top 1", 0.0, -30.0)]),
      "shin.marks[1]",
    ),
  )
  message = "in.json: \"{place}.name\": must be 1 to 6 ASCII letters or digits"
  expect_refusal(draft, "in.json", 2, message)
}

test "the printout ends with each mark's distances from its plate's holes" with scenarios {
  marks = """
    Marks
      strap on the thigh, 91.51 mm from A and 70.23 mm from D
      P on the shin, 115.30 mm from B and 85.95 mm from C

    """
  draft = example().with_marks(thigh: [mark("strap", 0.0, 100.0)], shin: [mark("P", -5.0, -40.0)])
  expect_printout(draft, "in.json", example_at_40 + marks)
}

test "marks keep their order, may share a name, and can stand in for covers" with scenarios {
  marks = """
    Marks
      top2 on the thigh, 105.34 mm from A and 82.95 mm from D
      top1 on the thigh, 99.72 mm from A and 83.59 mm from D
      cuff on the shin, 127.06 mm from B and 94.94 mm from C
      cuff on the shin, 121.56 mm from B and 88.84 mm from C
      0 on the shin, 77.13 mm from B and 46.40 mm from C

    """
  thigh = [mark("top2", 12.0, 110.0), mark("top1", -12.0, 110.0)]
  shin = [mark("cuff", -10.0, -50.0), mark("cuff", 10.0, -50.0), mark("0", 0.0, 0.0)]
  var draft = example().with_marks(thigh, shin)
  draft.thigh.covers = []
  draft.shin.covers = []
  expect_printout(draft, "in.json --grid 20 --out knee", example_at_20 + marks)
}

test "empty lists of marks are the same as none" with scenarios {
  with_request(example(), () => {
    scenarios.write_file("empty.json", example().with_marks().source())
    expect run_command("in.json --grid 8 --out a") == CommandResult { stdout: example_at_8 }
    expect run_command("empty.json --grid 8 --out b") == CommandResult { stdout: example_at_8 }
    for name in drawings { expect saved("a/{name}") == saved("b/{name}") }
  })
}

test "an empty list of marks prints no heading" with scenarios {
  expect_printout(example().with_marks(), "in.json --grid 20", example_at_20)
}

test "marks change the stacking, the poses and the sweep just as covers do" with scenarios {
  var covered = example()
  covered.thigh.covers = [[-12.0, 110.0], [12.0, 110.0], [40.0, 20.0]]
  covered.shin.covers = [[-10.0, -50.0], [10.0, -50.0], [-30.0, 20.0]]
  marked =
    example().with_marks(thigh: [mark("IMU", 40.0, 20.0)], shin: [mark("sensor", -30.0, 20.0)])
  with_request(covered, () => {
    scenarios.write_file("marked.json", marked.source())
    printout = run_command("in.json --grid 8 --out a").stdout
    expect printout.contains("Spacers") and printout != example_at_8
    expect run_command("marked.json --grid 8 --out b").stdout.starts_with(printout)
    for name in ["poses.svg", "sweep.svg"] { expect saved("a/{name}") == saved("b/{name}") }
  })
}

test "a mark that widens a plate narrows a spacer's gap" with scenarios {
  printout = """
    {example_linkage_at_20}
    {layers("AB AD BC DC")}
    Spacers, 10.00 mm across
      on pin B in layer 2, 18.84 mm clear
      on pin D in layer 3, 9.34 mm clear
    Marks
      sensor on the shin, 80.85 mm from B and 60.44 mm from C
      E on the shin, 94.27 mm from B and 61.93 mm from C

    """
  draft = example().with_marks(shin: [mark("sensor", -30.0, 20.0), mark("E", 5.0, -20.5)])
  expect_printout(draft, "in.json --grid 20", printout)
}

test "a mark that's in a spacer's way changes the order of the layers" with scenarios {
  printout = """
    {example_linkage_at_20}
    {layers("BC AB AD DC")}
    Spacers, 10.00 mm across
      on pin C in layer 2, 4.90 mm clear
      on pin C in layer 3, 16.10 mm clear
    Marks
      IMU on the thigh, 64.63 mm from A and 38.56 mm from D

    """
  draft = example().with_marks(thigh: [mark("IMU", 40.0, 20.0)])
  expect_printout(draft, "in.json --grid 20", printout)
}

test "a mark can't have a pivot's letter for its name" with scenarios {
  message = `in.json: "shin.marks[0].name": can't be A, B, C or D, which are the pivots' letters`
  expect_refusal(example().with_marks(shin: [mark("D", 0.0, -10.0)]), "in.json", 2, message)
}

test "names that are only like a pivot's letter are printed and drawn" with scenarios {
  printout = """
    Hole distances
      Thigh plate AD    30.14 mm
      Bar AB            56.97 mm
      Shin plate BC     32.47 mm
      Bar DC            59.39 mm
    Pivots
      A  on the thigh at (-23.64, 9.64)      at least 37.9° from flat
      B  on the shin at (33.33, 70.00)       at least 38.0° from flat
      C  on the shin at (30.91, 37.62)       at least 35.6° from flat
      D  on the thigh at (0.00, 28.33)       at least 31.6° from flat
    It reaches the three poses in order. Over 55 checked steps, its flattest joint is 31.6° from flat.
    {layers("AB AD BC DC")}
    Spacers, 10.00 mm across
      on pin B in layer 2, 18.44 mm clear
      on pin D in layer 3, 25.04 mm clear
    Marks
      a on the thigh, 64.83 mm from A and 41.67 mm from D
      AB on the thigh, 71.39 mm from A and 48.67 mm from D
      A1 on the shin, 86.67 mm from B and 56.77 mm from C

    """
  thigh = [mark("a", 0.0, 70.0), mark("AB", 0.0, 77.0)]
  with_request(example().with_marks(thigh, shin: [mark("A1", 0.0, -10.0)]), () => {
    expect run_command("in.json --grid 12 --out knee") == CommandResult { stdout: printout }
    for name in drawings { expect saved("knee/{name}").ends_with("</svg>\n") }
    for name in ["a", "AB", "A1"] { expect saved("knee/templates.svg").count(">{name}<") == 1 }
  })
}

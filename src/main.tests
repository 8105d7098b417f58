// These tests run the real main on a simulated machine.
import tasks
import server/scenarios { CommandResult, run_command }
import ./drafts {
  Draft, DraftPlate, backward_knee, box, circle, example, grazing_knee, in_squares, long_knee, mark,
  near_hinge, pose, tight_knee,
}
import ./samples { knee_json }

// Runs a test's commands on a machine whose only file is this request, as in.json.
fn with_request(draft: Draft, scene: fn()) {
  scenarios.run(main, autostart: false, files: [("in.json", draft.source()[..])], scene)
}

fn refusal(exit_code: u8, message: Str) -> CommandResult {
  CommandResult { exit_code, stderr: "fourbar: {message}\n" }
}

// These run the command once. Its arguments call the request in.json.
fn expect_printout(draft: Draft, arguments: Str, printout: Str) {
  with_request(draft, () => {
    expect run_command(arguments) == CommandResult { stdout: printout }
  })
}

fn expect_refusal(draft: Draft, arguments: Str, exit_code: u8, message: Str) {
  with_request(draft, () => { expect run_command(arguments) == refusal(exit_code, message) })
}

const knee_summary = """
  Hole distances
    Thigh plate AD    32.72 mm
    Bar AB            54.95 mm
    Shin plate BC     30.00 mm
    Bar DC            61.16 mm
  Pivots
    A  on the thigh at (-24.94, 8.73)      at least 44.2° from flat
    B  on the shin at (30.00, 70.00)       at least 38.1° from flat
    C  on the shin at (30.00, 40.00)       at least 31.5° from flat
    D  on the thigh at (-2.04, 32.10)      at least 29.4° from flat
  It reaches the three poses in order. Over 51 checked steps, its flattest joint is 29.4° from flat.
  Layers, from the bottom
    1  Bar AB
    2  Thigh plate AD
    3  Shin plate BC
    4  Bar DC
  Spacers, 10.00 mm across
    on pin B in layer 2, 15.52 mm clear
    on pin D in layer 3, 25.92 mm clear

  """

test "it prints the linkage that it chose" with scenarios {
  scenarios.run(main, autostart: false, files: [("knee.json", knee_json)], () => {
    expect run_command("knee.json --grid 8") == CommandResult { stdout: knee_summary }
  })
}

test "if no linkage works, it says why, and names an angle that would" with scenarios {
  message = """
    no linkage: 118 bars fit the regions, but of their pairs
      5,920 put two holes of a link closer than 30 mm
      841 would jam, pass through flat or have to be taken apart
      142 would fold a joint flatter than 29.5°
    The best of those stays 29.4° from flat. Try other regions, or a finer --grid.
    """
  with_request(Draft { ..example(), min_joint_angle: 29.5 }, () => {
    expect run_command("in.json --grid 8") == refusal(1, message)

    scenarios.write_file("in.json", Draft { ..example(), min_joint_angle: 29.4 }.source())
    expect run_command("in.json --grid 8") == CommandResult { stdout: knee_summary }
  })
}

test "poses of a plain hinge are pointed out" with scenarios {
  hinge =
    in_squares([pose(5.0, -20.0, 0.0), pose(-15.0, 0.0, -90.0), pose(5.0, 20.0, 180.0)], 50.0, 1.0)
  message = "no linkage: the poses all turn about (5.00, 0.00), so one pin there will do"
  expect_refusal(hinge, "in.json --grid 8", 1, message)
}

test "one pin isn't advised where the regions allow none" with scenarios {
  // The shin's origin swings about the center, starting `below` it.
  (x, y, below, regions) = each(
    (200.0, 0.0, 60.0, "the thigh's regions"),
    (0.0, 15.0, 100.0, "the shin's regions"),
    (200.0, 0.0, 100.0, "both plates' regions"),
  )
  hinge = Draft {
    ..example(),
    poses: [pose(x, y - below, 0.0), pose(x - below, y, -90.0), pose(x, y + below, -180.0)],
  }

  message = "no linkage: the poses all turn about ({x}.00, {y}.00), so one pin there would do, "
    + "but it's outside {regions}"
  expect_refusal(hinge, "in.json", 1, message)
}

test "a plate that slides in a straight line has no bars" with scenarios {
  slide =
    in_squares([pose(0.0, 0.0, 30.0), pose(10.0, 10.0, 30.0), pose(30.0, 30.0, 30.0)], 50.0, 1.0)
  message = "no linkage: it needs 2 bars with both ends in the regions, and 0 fit. "
    + "Try other regions, or a finer --grid."
  expect_refusal(slide, "in.json", 1, message)
}

test "a bad command line or request exits with 2" with scenarios {
  with_request(Draft { ..example(), min_joint_angle: 90.0 }, () => {
    expect run_command("in.json")
      == refusal(2, `in.json: "min_joint_angle": must be at least 0.1 and below 90`)
    expect run_command("x") == refusal(2, `"x": no such file or folder`)
    expect run_command("in.json --grid {each(1, 1001)}")
      == refusal(2, "--grid must be 2 to 1000 (see --help)")
    expect run_command("--help").stdout.starts_with("usage: fourbar")

    scenarios.write_file("in.json", Draft { ..example(), max_overshoot: 0.09 }.source())
    expect run_command("in.json") == refusal(2, `in.json: "max_overshoot": must be from 0.1 to 360`)
  })
}

test "a damaged request neither hangs nor crashes the search" (position: u16, new_byte: u8?) {
  var source = copy knee_json.bytes
  index = Int(position) % source.size
  if new_byte is some(byte) { source[index] = byte } else { source.truncate(index) }
  wanted = request.parse(source) catch _ { return }
  _ = tasks.isolated(limits: tasks.Limits { cpu: :total(5s), memory: 1 << 28 }, () => {
    motion = search.best_linkage(wanted, 4) catch NoLinkage(failure) {
      return report.no_linkage(wanted, failure.tally)
    }

    stack = stacking.best_stack(motion, wanted) else panic("it was chosen")
    report.summary(motion) + report.stacking_order(stack)
  })
}

const drawings = ["templates.svg", "poses.svg", "sweep.svg"]

test "--out saves the drawings in a folder, which it makes" with scenarios {
  with_request(example(), () => {
    expect run_command("in.json --grid 8 --out a/b") == CommandResult { stdout: knee_summary }
    for name in drawings {
      expect scenarios.read_file("a/b/{name}") is some(file) and file.ends_with("</svg>\n")
    }
  })
}

test "nothing is saved if there's no linkage" with scenarios {
  with_request(Draft { ..example(), min_joint_angle: 60.0 }, () => {
    expect run_command("in.json --grid 8 --out a").exit_code == 1
    for name in drawings { expect scenarios.read_file("a/{name}") is none }
  })
}

test "a run that finds no linkage leaves the earlier drawings" with scenarios {
  with_request(example(), () => {
    expect run_command("in.json --grid 8 --out a").exit_code == 0
    earlier = drawings[..].map(name => scenarios.read_file("a/{name}") else panic("it was saved"))
    scenarios.write_file("in.json", Draft { ..example(), min_joint_angle: 60.0 }.source())
    expect run_command("in.json --grid 8 --out a").exit_code == 1
    for i, name in drawings { expect scenarios.read_file("a/{name}") == earlier[i] }
  })
}

test "a folder that can't be made exits with 3" with scenarios {
  expect_refusal(example(), "in.json --grid 8 --out in.json", 3, `"in.json": it isn't a folder`)
}

test "a hinge that would bend the knee backward is rejected" with scenarios {
  message = """
    no linkage: 2,051 bars fit the regions, but of their pairs
      1,172,996 put two holes of a link closer than 20 mm
      922,417 would jam, pass through flat or have to be taken apart
      1,177 would reach the poses out of order
      73 would turn the shin too far past the poses (7.6° at best)
      5,612 would fold a joint flatter than 10°
    The best of those stays 9.9° from flat. Try other regions, or a finer --grid.
    """
  expect_refusal(backward_knee(), "in.json", 1, message)
}

test "a rerun at the least overshoot finds a linkage, and says how far it turns" with scenarios {
  summary = """
    Hole distances
      Thigh plate AD    71.49 mm
      Bar AB            52.78 mm
      Shin plate BC     91.15 mm
      Bar DC            32.28 mm
    Pivots
      A  on the thigh at (-62.22, -22.31)    at least 33.6° from flat
      B  on the shin at (-80.00, -12.00)     at least 10.5° from flat
      C  on the shin at (11.15, -11.53)      at least 14.9° from flat
      D  on the thigh at (-20.00, -80.00)    at least 11.6° from flat
    It reaches the three poses in order. Over 92 checked steps, its flattest joint is 10.5° from flat.
    The shin turns up to 7.6° past the poses.
    Layers, from the bottom
      1  Thigh plate AD
      2  Bar AB
      3  Bar DC
      4  Shin plate BC
    Spacers, 10.00 mm across
      on pin D in layer 2, 46.18 mm clear
      on pin B in layer 3, 47.53 mm clear

    """
  expect_printout(Draft { ..backward_knee(), max_overshoot: 7.6 }, "in.json", summary)
}

test "if any overshoot is allowed, the flattest joint alone decides" with scenarios {
  summary = """
    Hole distances
      Thigh plate AD    63.18 mm
      Bar AB            51.43 mm
      Shin plate BC     77.80 mm
      Bar DC            35.54 mm
    Pivots
      A  on the thigh at (-55.70, -23.22)    at least 44.4° from flat
      B  on the shin at (-72.00, -12.00)     at least 11.6° from flat
      C  on the shin at (5.74, -8.84)        at least 15.9° from flat
      D  on the thigh at (-28.00, -80.00)    at least 11.9° from flat
    It reaches the three poses in order. Over 90 checked steps, its flattest joint is 11.6° from flat.
    The shin turns up to 9.1° past the poses.
    Layers, from the bottom
      1  Thigh plate AD
      2  Bar AB
      3  Bar DC
      4  Shin plate BC
    Spacers, 10.00 mm across
      on pin D in layer 2, 31.26 mm clear
      on pin B in layer 3, 31.72 mm clear

    """
  expect_printout(Draft { ..backward_knee(), max_overshoot: 360.0 }, "in.json", summary)
}

test "the best linkage within the default overshoot is chosen" with scenarios {
  summary = """
    Hole distances
      Thigh plate AD    26.67 mm
      Bar AB            40.52 mm
      Shin plate BC     21.20 mm
      Bar DC            34.54 mm
    Pivots
      A  on the thigh at (-53.33, -80.00)    at least 13.9° from flat
      B  on the shin at (-14.00, -10.26)     at least 20.2° from flat
      C  on the shin at (7.07, -12.58)       at least 6.0° from flat
      D  on the thigh at (-26.67, -80.00)    at least 12.3° from flat
    It reaches the three poses in order. Over 98 checked steps, its flattest joint is 6.0° from flat.
    The shin turns up to 0.5° past the poses.
    Layers, from the bottom
      1  Thigh plate AD
      2  Bar DC
      3  Shin plate BC
      4  Bar AB
    Spacers, 10.00 mm across
      on pin A in layer 2, 5.98 mm clear
      on pin A in layer 3, 11.71 mm clear

    """
  draft = in_squares(
    [pose(0.0, -60.0, 0.0), pose(-25.0, -33.0, -6.0), pose(-50.0, -41.0, -33.0)],
    80.0,
    5.0,
  )
  expect_printout(draft, "in.json --grid 12", summary)
}

test "the second pose's angle may be the greatest, across 360°" with scenarios {
  summary = """
    Hole distances
      Thigh plate AD    22.30 mm
      Bar AB            55.42 mm
      Shin plate BC     33.21 mm
      Bar DC            74.98 mm
    Pivots
      A  on the thigh at (-80.00, -53.33)    at least 8.3° from flat
      B  on the shin at (-77.81, -48.71)     at least 17.3° from flat
      C  on the shin at (-66.67, -80.00)     at least 23.8° from flat
      D  on the thigh at (-61.13, -65.23)    at least 31.0° from flat
    It reaches the three poses in order. Over 118 checked steps, its flattest joint is 8.3° from flat.
    The shin turns up to 0.5° past the poses.
    Layers, from the bottom
      1  Shin plate BC
      2  Bar AB
      3  Thigh plate AD
      4  Bar DC
    Spacers, 10.00 mm across
      on pin C in layer 2, 19.15 mm clear
      on pin C in layer 3, 44.03 mm clear

    """
  draft = in_squares(
    [pose(0.0, -60.0, 360.0), pose(-30.0, -50.0, 3.0), pose(-39.0, -26.0, 331.0)],
    80.0,
    5.0,
  )
  expect_printout(draft, "in.json --grid 12", summary)
}

// The example's printout at the default grid.
const fine_knee_summary = """
  Hole distances
    Thigh plate AD    30.14 mm
    Bar AB            58.70 mm
    Shin plate BC     30.27 mm
    Bar DC            59.59 mm
  Pivots
    A  on the thigh at (-24.60, 11.86)     at least 39.7° from flat
    B  on the shin at (34.00, 68.50)       at least 36.8° from flat
    C  on the shin at (30.00, 38.50)       at least 38.2° from flat
    D  on the thigh at (-0.36, 29.77)      at least 35.0° from flat
  It reaches the three poses in order. Over 53 checked steps, its flattest joint is 35.0° from flat.
  Layers, from the bottom
    1  Bar AB
    2  Thigh plate AD
    3  Shin plate BC
    4  Bar DC
  Spacers, 10.00 mm across
    on pin B in layer 2, 18.38 mm clear
    on pin D in layer 3, 27.41 mm clear

  """

test "the example keeps within the poses' angles, so no overshoot is mentioned" with scenarios {
  expect_printout(example(), "in.json", fine_knee_summary)
}

test "if the pivots may only sit in slots, it says to widen them, and that works" with scenarios {
  var draft = Draft { ..example(), min_hole_distance: 20.0 }
  draft.thigh.regions = [box([-40.0, 0.0], [12.0, 12.0]), box([-20.0, 20.0], [30.0, 30.0])]
  draft.shin.regions = [box([34.0, 34.0], [50.0, 80.0]), box([30.0, 30.0], [20.0, 50.0])]
  var widened = copy draft
  widened.thigh.regions = [box([-40.0, 0.0], [11.0, 13.0]), box([-20.0, 20.0], [29.0, 31.0])]
  with_request(draft, () => {
    message = "no linkage: it needs 2 bars with both ends in the regions, and 0 fit. "
      + "Every region is a line or a point, so the search may miss a linkage. "
      + "Widen one plate's regions."
    expect run_command("in.json") == refusal(1, message)

    scenarios.write_file("in.json", widened.source())
    expect run_command("in.json").exit_code == 0
  })
}

test "pairs that only overshoot are reported even if one pin would nearly do" with scenarios {
  with_request(near_hinge(), () => {
    run = run_command("in.json --grid 12")
    expect run.exit_code == 1 and run.stderr.contains("would turn the shin too far past the poses")
  })
}

test "pairs that run into a spacer leave the overshoot line, whose angle still works"
    with scenarios {
  message = """
    no linkage: 2,051 bars fit the regions, but of their pairs
      1,172,996 put two holes of a link closer than 20 mm
      922,417 would jam, pass through flat or have to be taken apart
      1,177 would reach the poses out of order
      52 would run into a spacer
      21 would turn the shin too far past the poses (9.0° at best)
      5,612 would fold a joint flatter than 10°
    The best of those stays 9.9° from flat. Try other regions, or a finer --grid.
    """
  draft = Draft { ..backward_knee(), layers: ["bar", "thigh", "shin", "bar"] }
  with_request(draft, () => {
    expect run_command("in.json") == refusal(1, message)

    scenarios.write_file("in.json", Draft { ..draft, max_overshoot: 9.0 }.source())
    expect run_command("in.json").exit_code == 0
  })
}

test "pairs that run into a spacer are reported even if one pin would nearly do" with scenarios {
  with_request(Draft { ..near_hinge(), link_width: 400.0 }, () => {
    run = run_command("in.json --grid 12")
    expect run.exit_code == 1 and run.stderr.contains("would run into a spacer\n")
    expect not run.stderr.contains("too far past the poses")
  })
}

test "a bad spacer_diameter or layers exits with 2" with scenarios {
  (draft, message) = each(
    (
      Draft { ..example(), spacer_diameter: 4.0 },
      "spacer_diameter must be more than hole_diameter, and at most link_width",
    ),
    (
      Draft { ..example(), layers: ["thigh", "bar", "bar", "bar"] },
      `"layers": must have thigh and shin once each, and bar twice`,
    ),
  )
  expect_refusal(draft, "in.json", 2, "in.json: {message}")
}

test "a flatter linkage is chosen if the best one can't be stacked" with scenarios {
  summary = """
    Hole distances
      Thigh plate AD    20.05 mm
      Bar AB            40.09 mm
      Shin plate BC     20.39 mm
      Bar DC            39.70 mm
    Pivots
      A  on the thigh at (-25.67, 20.53)     at least 40.4° from flat
      B  on the shin at (13.50, 12.00)       at least 27.2° from flat
      C  on the shin at (6.26, -7.06)        at least 41.8° from flat
      D  on the thigh at (-8.00, 30.00)      at least 27.7° from flat
    It reaches the three poses in order. Over 68 checked steps, its flattest joint is 27.2° from flat.
    Layers, from the bottom
      1  Thigh plate AD
      2  Bar AB
      3  Shin plate BC
      4  Bar DC
    Spacers, 10.00 mm across
      on pin D in layer 2, 0.01 mm clear
      on pin D in layer 3, 14.73 mm clear

    """
  expect_printout(tight_knee(), "in.json", summary)
}

test "smaller spacers let a better linkage be stacked" with scenarios {
  summary = """
    Hole distances
      Thigh plate AD    20.62 mm
      Bar AB            38.73 mm
      Shin plate BC     20.06 mm
      Bar DC            39.18 mm
    Pivots
      A  on the thigh at (-27.18, 20.94)     at least 34.8° from flat
      B  on the shin at (10.50, 12.00)       at least 32.6° from flat
      C  on the shin at (6.90, -7.73)        at least 32.6° from flat
      D  on the thigh at (-8.00, 28.50)      at least 32.2° from flat
    It reaches the three poses in order. Over 62 checked steps, its flattest joint is 32.2° from flat.
    Layers, from the bottom
      1  Thigh plate AD
      2  Bar AB
      3  Shin plate BC
      4  Bar DC
    Spacers, 5.00 mm across
      on pin D in layer 2, 1.28 mm clear
      on pin D in layer 3, 14.28 mm clear

    """
  expect_printout(Draft { ..tight_knee(), spacer_diameter: 5.0 }, "in.json", summary)
}

test "the links are stacked in the order that's asked for, though it takes four spacers"
    with scenarios {
  summary = """
    Hole distances
      Thigh plate AD    30.14 mm
      Bar AB            58.70 mm
      Shin plate BC     30.27 mm
      Bar DC            59.59 mm
    Pivots
      A  on the thigh at (-24.60, 11.86)     at least 39.7° from flat
      B  on the shin at (34.00, 68.50)       at least 36.8° from flat
      C  on the shin at (30.00, 38.50)       at least 38.2° from flat
      D  on the thigh at (-0.36, 29.77)      at least 35.0° from flat
    It reaches the three poses in order. Over 53 checked steps, its flattest joint is 35.0° from flat.
    Layers, from the bottom
      1  Thigh plate AD
      2  Shin plate BC
      3  Bar AB
      4  Bar DC
    Spacers, 10.00 mm across
      on pin A in layer 2, 5.15 mm clear
      on pin D in layer 2, 20.13 mm clear
      on pin C in layer 3, 5.13 mm clear
      on pin D in layer 3, 6.26 mm clear

    """
  draft = Draft { ..example(), layers: ["thigh", "shin", "bar", "bar"] }
  expect_printout(draft, "in.json", summary)
}

test "the spacers follow the link's width and the hole, and either bar may go first"
    with scenarios {
  summary = """
    Hole distances
      Thigh plate AD    20.44 mm
      Bar AB            39.35 mm
      Shin plate BC     20.88 mm
      Bar DC            38.35 mm
    Pivots
      A  on the thigh at (-26.37, 20.72)     at least 33.6° from flat
      B  on the shin at (12.00, 12.00)       at least 28.9° from flat
      C  on the shin at (6.00, -8.00)        at least 36.9° from flat
      D  on the thigh at (-7.26, 27.99)      at least 31.0° from flat
    It reaches the three poses in order. Over 65 checked steps, its flattest joint is 28.9° from flat.
    Layers, from the bottom
      1  Shin plate BC
      2  Bar DC
      3  Bar AB
      4  Thigh plate AD
    Spacers, 7.50 mm across
      on pin B in layer 2, 2.79 mm clear
      on pin D in layer 3, 1.56 mm clear

    """
  draft = Draft {
    ..tight_knee(),
    link_width: 12.0,
    hole_diameter: 3.0,
    layers: ["shin", "bar", "bar", "thigh"],
  }

  expect_printout(draft, "in.json --grid 20", summary)
}

test "two spacers in one layer have to clear each other" with scenarios {
  summary = """
    Hole distances
      Thigh plate AD    13.96 mm
      Bar AB            65.92 mm
      Shin plate BC     15.00 mm
      Bar DC            66.65 mm
    Pivots
      A  on the thigh at (-22.25, 21.69)     at least 49.8° from flat
      B  on the shin at (40.00, 60.00)       at least 60.1° from flat
      C  on the shin at (40.00, 45.00)       at least 48.9° from flat
      D  on the thigh at (-10.24, 28.79)     at least 55.6° from flat
    It reaches the three poses in order. Over 53 checked steps, its flattest joint is 48.9° from flat.
    Layers, from the bottom
      1  Thigh plate AD
      2  Shin plate BC
      3  Bar DC
      4  Bar AB
    Spacers, 10.00 mm across
      on pin A in layer 2, 3.95 mm clear
      on pin D in layer 2, 3.95 mm clear
      on pin A in layer 3, 1.51 mm clear
      on pin B in layer 3, 1.30 mm clear

    """
  draft = Draft {
    ..example(),
    min_hole_distance: 8.0,
    link_width: 10.0,
    spacer_diameter: 10.0,
    layers: ["thigh", "shin", "bar", "bar"],
  }

  expect_printout(draft, "in.json --grid 12", summary)
}

test "a mark with a bad name exits with 2" with scenarios {
  (draft, place) = each(
    (example().with_marks(thigh: [mark("sensors", 0.0, 100.0)]), "thigh.marks[0]"),
    (example().with_marks(shin: [mark("", 0.0, -40.0)]), "shin.marks[0]"),
    (
      example().with_marks(shin: [mark("P", 0.0, -40.0), mark("top 1", 0.0, -30.0)]),
      "shin.marks[1]",
    ),
  )
  message = "in.json: \"{place}.name\": must be 1 to 6 ASCII letters or digits"
  expect_refusal(draft, "in.json", 2, message)
}

fn saved(path: Str) -> Text { scenarios.read_file(path) else panic("it was saved") }

test "empty lists of marks are the same as none" with scenarios {
  with_request(example(), () => {
    scenarios.write_file("empty.json", example().with_marks().source())
    expect run_command("in.json --grid 8 --out a") == CommandResult { stdout: knee_summary }
    expect run_command("empty.json --grid 8 --out b") == CommandResult { stdout: knee_summary }
    for name in drawings { expect saved("a/{name}") == saved("b/{name}") }
  })
}

test "marks change the stacking, the poses and the sweep just as covers do" with scenarios {
  var covered = example()
  covered.thigh.covers = [[-12.0, 110.0], [12.0, 110.0], [40.0, 20.0]]
  covered.shin.covers = [[-10.0, -50.0], [10.0, -50.0], [-30.0, 20.0]]
  marked =
    example().with_marks(thigh: [mark("IMU", 40.0, 20.0)], shin: [mark("sensor", -30.0, 20.0)])
  with_request(covered, () => {
    scenarios.write_file("marked.json", marked.source())
    printout = run_command("in.json --grid 8 --out a").stdout
    expect printout.contains("Spacers") and printout != knee_summary
    expect run_command("marked.json --grid 8 --out b").stdout.starts_with(printout)
    for name in ["poses.svg", "sweep.svg"] { expect saved("a/{name}") == saved("b/{name}") }
  })
}

test "the printout ends with each mark's distances from its plate's holes" with scenarios {
  marks = """
    Marks
      strap on the thigh, 91.51 mm from A and 70.23 mm from D
      P on the shin, 115.30 mm from B and 85.95 mm from C

    """
  draft = example().with_marks(thigh: [mark("strap", 0.0, 100.0)], shin: [mark("P", -5.0, -40.0)])
  expect_printout(draft, "in.json", fine_knee_summary + marks)
}

// How the example's printout begins at --grid 20.
const medium_knee_linkage = """
  Hole distances
    Thigh plate AD    31.03 mm
    Bar AB            58.25 mm
    Shin plate BC     32.72 mm
    Bar DC            56.82 mm
  Pivots
    A  on the thigh at (-24.00, 11.00)     at least 34.2° from flat
    B  on the shin at (34.22, 69.12)       at least 33.1° from flat
    C  on the shin at (28.00, 37.00)       at least 37.9° from flat
    D  on the thigh at (2.20, 27.63)       at least 34.1° from flat
  It reaches the three poses in order. Over 54 checked steps, its flattest joint is 33.1° from flat.

  """

test "an empty list of marks prints no heading" with scenarios {
  ending = """
    Layers, from the bottom
      1  Bar AB
      2  Thigh plate AD
      3  Shin plate BC
      4  Bar DC
    Spacers, 10.00 mm across
      on pin B in layer 2, 18.84 mm clear
      on pin D in layer 3, 23.98 mm clear

    """
  expect_printout(example().with_marks(), "in.json --grid 20", medium_knee_linkage + ending)
}

test "marks keep their order, may share a name, and can stand in for covers" with scenarios {
  ending = """
    Layers, from the bottom
      1  Bar AB
      2  Thigh plate AD
      3  Shin plate BC
      4  Bar DC
    Spacers, 10.00 mm across
      on pin B in layer 2, 18.84 mm clear
      on pin D in layer 3, 23.98 mm clear
    Marks
      top2 on the thigh, 105.34 mm from A and 82.95 mm from D
      top1 on the thigh, 99.72 mm from A and 83.59 mm from D
      cuff on the shin, 127.06 mm from B and 94.94 mm from C
      cuff on the shin, 121.56 mm from B and 88.84 mm from C
      0 on the shin, 77.13 mm from B and 46.40 mm from C

    """
  var draft = example()
    .with_marks(thigh: [mark("top2", 12.0, 110.0), mark("top1", -12.0, 110.0)], shin: [
      mark("cuff", -10.0, -50.0),
      mark("cuff", 10.0, -50.0),
      mark("0", 0.0, 0.0),
    ])
  draft.thigh.covers = []
  draft.shin.covers = []
  expect_printout(draft, "in.json --grid 20 --out knee", medium_knee_linkage + ending)
}

test "a mark that widens a plate narrows a spacer's gap" with scenarios {
  ending = """
    Layers, from the bottom
      1  Bar AB
      2  Thigh plate AD
      3  Shin plate BC
      4  Bar DC
    Spacers, 10.00 mm across
      on pin B in layer 2, 18.84 mm clear
      on pin D in layer 3, 9.34 mm clear
    Marks
      sensor on the shin, 80.85 mm from B and 60.44 mm from C
      E on the shin, 94.27 mm from B and 61.93 mm from C

    """
  draft = example().with_marks(shin: [mark("sensor", -30.0, 20.0), mark("E", 5.0, -20.5)])
  expect_printout(draft, "in.json --grid 20", medium_knee_linkage + ending)
}

test "a mark that's in a spacer's way changes the order of the layers" with scenarios {
  ending = """
    Layers, from the bottom
      1  Shin plate BC
      2  Bar AB
      3  Thigh plate AD
      4  Bar DC
    Spacers, 10.00 mm across
      on pin C in layer 2, 4.90 mm clear
      on pin C in layer 3, 16.10 mm clear
    Marks
      IMU on the thigh, 64.63 mm from A and 38.56 mm from D

    """
  draft = example().with_marks(thigh: [mark("IMU", 40.0, 20.0)])
  expect_printout(draft, "in.json --grid 20", medium_knee_linkage + ending)
}

test "an order isn't chosen if the shin plate hits a pin between two steps" with scenarios {
  summary = """
    Hole distances
      Thigh plate AD   209.61 mm
      Bar AB           318.66 mm
      Shin plate BC     27.71 mm
      Bar DC           226.33 mm
    Pivots
      A  on the thigh at (-237.50, -162.50)  at least 39.6° from flat
      B  on the shin at (17.19, 29.01)       at least 38.9° from flat
      C  on the shin at (-10.50, 30.00)      at least 41.8° from flat
      D  on the thigh at (-30.49, -195.45)   at least 85.1° from flat
    It reaches the three poses in order. Over 8 checked steps, its flattest joint is 38.9° from flat.
    Layers, from the bottom
      1  Thigh plate AD
      2  Bar AB
      3  Bar DC
      4  Shin plate BC
    Spacers, 10.00 mm across
      on pin D in layer 2, 120.79 mm clear
      on pin B in layer 3, 5.47 mm clear

    """
  expect_printout(long_knee(), "in.json", summary)
}

test "a linkage isn't chosen if the given layers hit a pin between two steps" with scenarios {
  summary = """
    Hole distances
      Thigh plate AD   215.78 mm
      Bar AB           343.45 mm
      Shin plate BC     25.90 mm
      Bar DC           256.05 mm
    Pivots
      A  on the thigh at (-250.00, -187.50)  at least 43.3° from flat
      B  on the shin at (15.89, 29.91)       at least 38.5° from flat
      C  on the shin at (-10.01, 29.57)      at least 44.5° from flat
      D  on the thigh at (-37.50, -225.00)   at least 86.1° from flat
    It reaches the three poses in order. Over 8 checked steps, its flattest joint is 38.5° from flat.
    Layers, from the bottom
      1  Thigh plate AD
      2  Bar DC
      3  Shin plate BC
      4  Bar AB
    Spacers, 10.00 mm across
      on pin A in layer 2, 202.29 mm clear
      on pin A in layer 3, 0.16 mm clear

    """
  draft = Draft { ..long_knee(), layers: ["thigh", "bar", "shin", "bar"] }
  expect_printout(draft, "in.json", summary)
}

test "a spacer that only rubs between two steps is counted" with scenarios {
  with_request(Draft { ..grazing_knee(), link_width: 27.4 }, () => {
    run = run_command("in.json")
    expect run.exit_code == 1 and run.stdout == ""
    expect run.stderr.contains("  1 would run into a spacer\n")
  })
}

test "the gap that's printed is the least of the whole motion" with scenarios {
  summary = """
    Hole distances
      Thigh plate AD   124.37 mm
      Bar AB           129.89 mm
      Shin plate BC     60.03 mm
      Bar DC            89.59 mm
    Pivots
      A  on the thigh at (-155.85, 29.80)    at least 13.3° from flat
      B  on the shin at (-31.00, -6.00)      at least 14.0° from flat
      C  on the shin at (29.00, -8.00)       at least 4.0° from flat
      D  on the thigh at (-54.04, -41.63)    at least 57.0° from flat
    It reaches the three poses in order. Over 8 checked steps, its flattest joint is 4.0° from flat.
    Layers, from the bottom
      1  Bar DC
      2  Thigh plate AD
      3  Shin plate BC
      4  Bar AB
    Spacers, 15.00 mm across
      on pin C in layer 2, 0.87 mm clear
      on pin A in layer 3, 109.38 mm clear

    """
  expect_printout(Draft { ..grazing_knee(), link_width: 26.0 }, "in.json", summary)
}

test "a grid point that's exactly on a circle's edge is tried" with scenarios {
  summary = """
    Hole distances
      Thigh plate AD    31.00 mm
      Bar AB            61.18 mm
      Shin plate BC     34.01 mm
      Bar DC            56.18 mm
    Pivots
      A  on the thigh at (-21.80, 11.40)     at least 38.9° from flat
      B  on the shin at (39.34, 69.22)       at least 24.6° from flat
      C  on the shin at (25.09, 38.34)       at least 47.9° from flat
      D  on the thigh at (3.00, 30.00)       at least 30.5° from flat
    It reaches the three poses in order. Over 59 checked steps, its flattest joint is 24.6° from flat.
    Layers, from the bottom
      1  Bar AB
      2  Thigh plate AD
      3  Shin plate BC
      4  Bar DC
    Spacers, 10.00 mm across
      on pin B in layer 2, 23.57 mm clear
      on pin D in layer 3, 28.85 mm clear

    """
  var draft = example()
  draft.thigh.regions = [circle([3.0, 30.0], 31.0)]
  expect_printout(draft, "in.json --grid 10", summary)
}

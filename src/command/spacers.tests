// How the command stacks the links, and keeps their spacers clear.
import server/scenarios { run_command }
import ../drafts { Draft, example, grazing_knee, long_knee, tight_knee }
import ../main { expect_printout, expect_refusal, with_request }
import ./printouts { example_linkage_at_40, layers }

test "a bad spacer_diameter or layers exits with 2" with scenarios {
  (draft, message) = each(
    (
      Draft { ..example(), spacer_diameter: 4.0 },
      "spacer_diameter must be more than hole_diameter, and at most link_width",
    ),
    (
      Draft { ..example(), layers: ["thigh", "bar", "bar", "bar"] },
      `"layers": must have thigh and shin once each, and bar twice`,
    ),
  )
  expect_refusal(draft, "in.json", 2, "in.json: {message}")
}

test "the links are stacked in the order that's asked for, though it takes four spacers"
    with scenarios {
  printout = """
    {example_linkage_at_40}
    {layers("AD BC AB DC")}
    Spacers, 10.00 mm across
      on pin A in layer 2, 5.15 mm clear
      on pin D in layer 2, 20.13 mm clear
      on pin C in layer 3, 5.13 mm clear
      on pin D in layer 3, 6.26 mm clear

    """
  draft = Draft { ..example(), layers: ["thigh", "shin", "bar", "bar"] }
  expect_printout(draft, "in.json", printout)
}

test "the spacers follow the link's width and the hole, and either bar may go first"
    with scenarios {
  printout = """
    Hole distances
      Thigh plate AD    20.44 mm
      Bar AB            39.35 mm
      Shin plate BC     20.88 mm
      Bar DC            38.35 mm
    Pivots
      A  on the thigh at (-26.37, 20.72)     at least 33.6° from flat
      B  on the shin at (12.00, 12.00)       at least 28.9° from flat
      C  on the shin at (6.00, -8.00)        at least 36.9° from flat
      D  on the thigh at (-7.26, 27.99)      at least 31.0° from flat
    It reaches the three poses in order. Over 65 checked steps, its flattest joint is 28.9° from flat.
    {layers("BC DC AB AD")}
    Spacers, 7.50 mm across
      on pin B in layer 2, 2.79 mm clear
      on pin D in layer 3, 1.56 mm clear

    """
  draft = Draft {
    ..tight_knee(),
    link_width: 12.0,
    hole_diameter: 3.0,
    layers: ["shin", "bar", "bar", "thigh"],
  }

  expect_printout(draft, "in.json --grid 20", printout)
}

test "two spacers in one layer have to clear each other" with scenarios {
  printout = """
    Hole distances
      Thigh plate AD    13.96 mm
      Bar AB            65.92 mm
      Shin plate BC     15.00 mm
      Bar DC            66.65 mm
    Pivots
      A  on the thigh at (-22.25, 21.69)     at least 49.8° from flat
      B  on the shin at (40.00, 60.00)       at least 60.1° from flat
      C  on the shin at (40.00, 45.00)       at least 48.9° from flat
      D  on the thigh at (-10.24, 28.79)     at least 55.6° from flat
    It reaches the three poses in order. Over 53 checked steps, its flattest joint is 48.9° from flat.
    {layers("AD BC DC AB")}
    Spacers, 10.00 mm across
      on pin A in layer 2, 3.95 mm clear
      on pin D in layer 2, 3.95 mm clear
      on pin A in layer 3, 1.51 mm clear
      on pin B in layer 3, 1.30 mm clear

    """
  draft = Draft {
    ..example(),
    min_hole_distance: 8.0,
    link_width: 10.0,
    spacer_diameter: 10.0,
    layers: ["thigh", "shin", "bar", "bar"],
  }

  expect_printout(draft, "in.json --grid 12", printout)
}

test "a flatter linkage is chosen if the best one can't be stacked" with scenarios {
  printout = """
    Hole distances
      Thigh plate AD    20.05 mm
      Bar AB            40.09 mm
      Shin plate BC     20.39 mm
      Bar DC            39.70 mm
    Pivots
      A  on the thigh at (-25.67, 20.53)     at least 40.4° from flat
      B  on the shin at (13.50, 12.00)       at least 27.2° from flat
      C  on the shin at (6.26, -7.06)        at least 41.8° from flat
      D  on the thigh at (-8.00, 30.00)      at least 27.7° from flat
    It reaches the three poses in order. Over 68 checked steps, its flattest joint is 27.2° from flat.
    {layers("AD AB BC DC")}
    Spacers, 10.00 mm across
      on pin D in layer 2, 0.01 mm clear
      on pin D in layer 3, 14.73 mm clear

    """
  expect_printout(tight_knee(), "in.json", printout)
}

test "smaller spacers let a better linkage be stacked" with scenarios {
  printout = """
    Hole distances
      Thigh plate AD    20.62 mm
      Bar AB            38.73 mm
      Shin plate BC     20.06 mm
      Bar DC            39.18 mm
    Pivots
      A  on the thigh at (-27.18, 20.94)     at least 34.8° from flat
      B  on the shin at (10.50, 12.00)       at least 32.6° from flat
      C  on the shin at (6.90, -7.73)        at least 32.6° from flat
      D  on the thigh at (-8.00, 28.50)      at least 32.2° from flat
    It reaches the three poses in order. Over 62 checked steps, its flattest joint is 32.2° from flat.
    {layers("AD AB BC DC")}
    Spacers, 5.00 mm across
      on pin D in layer 2, 1.28 mm clear
      on pin D in layer 3, 14.28 mm clear

    """
  expect_printout(Draft { ..tight_knee(), spacer_diameter: 5.0 }, "in.json", printout)
}

test "an order isn't chosen if the shin plate hits a pin between two steps" with scenarios {
  printout = """
    Hole distances
      Thigh plate AD   209.61 mm
      Bar AB           318.66 mm
      Shin plate BC     27.71 mm
      Bar DC           226.33 mm
    Pivots
      A  on the thigh at (-237.50, -162.50)  at least 39.6° from flat
      B  on the shin at (17.19, 29.01)       at least 38.9° from flat
      C  on the shin at (-10.50, 30.00)      at least 41.8° from flat
      D  on the thigh at (-30.49, -195.45)   at least 85.1° from flat
    It reaches the three poses in order. Over 8 checked steps, its flattest joint is 38.9° from flat.
    {layers("AD AB DC BC")}
    Spacers, 10.00 mm across
      on pin D in layer 2, 120.79 mm clear
      on pin B in layer 3, 5.47 mm clear

    """
  expect_printout(long_knee(), "in.json", printout)
}

test "a linkage isn't chosen if the given layers hit a pin between two steps" with scenarios {
  printout = """
    Hole distances
      Thigh plate AD   215.78 mm
      Bar AB           343.45 mm
      Shin plate BC     25.90 mm
      Bar DC           256.05 mm
    Pivots
      A  on the thigh at (-250.00, -187.50)  at least 43.3° from flat
      B  on the shin at (15.89, 29.91)       at least 38.5° from flat
      C  on the shin at (-10.01, 29.57)      at least 44.5° from flat
      D  on the thigh at (-37.50, -225.00)   at least 86.1° from flat
    It reaches the three poses in order. Over 8 checked steps, its flattest joint is 38.5° from flat.
    {layers("AD DC BC AB")}
    Spacers, 10.00 mm across
      on pin A in layer 2, 202.29 mm clear
      on pin A in layer 3, 0.16 mm clear

    """
  draft = Draft { ..long_knee(), layers: ["thigh", "bar", "shin", "bar"] }
  expect_printout(draft, "in.json", printout)
}

test "a spacer that only rubs between two steps is counted" with scenarios {
  with_request(Draft { ..grazing_knee(), link_width: 27.4 }, () => {
    run = run_command("in.json")
    expect run.exit_code == 1 and run.stdout == ""
    expect run.stderr.contains("  1 would run into a spacer\n")
  })
}

test "the gap that's printed is the least of the whole motion" with scenarios {
  printout = """
    Hole distances
      Thigh plate AD   124.37 mm
      Bar AB           129.89 mm
      Shin plate BC     60.03 mm
      Bar DC            89.59 mm
    Pivots
      A  on the thigh at (-155.85, 29.80)    at least 13.3° from flat
      B  on the shin at (-31.00, -6.00)      at least 14.0° from flat
      C  on the shin at (29.00, -8.00)       at least 4.0° from flat
      D  on the thigh at (-54.04, -41.63)    at least 57.0° from flat
    It reaches the three poses in order. Over 8 checked steps, its flattest joint is 4.0° from flat.
    {layers("DC AD BC AB")}
    Spacers, 15.00 mm across
      on pin C in layer 2, 0.87 mm clear
      on pin A in layer 3, 109.38 mm clear

    """
  expect_printout(Draft { ..grazing_knee(), link_width: 26.0 }, "in.json", printout)
}

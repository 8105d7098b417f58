// How the command treats linkages that turn the shin past the poses.
import server/scenarios { run_command }
import ../drafts { Draft, DraftPlate, backward_knee, box, example, in_squares, pose, square }
import ../main { expect_printout, expect_refusal, refusal, with_request }
import ./printouts { example_at_40, layers }

test "the example keeps within the poses' angles, so no overshoot is mentioned" with scenarios {
  expect_printout(example(), "in.json", example_at_40)
}

test "the best linkage within the default overshoot is chosen" with scenarios {
  printout = """
    Hole distances
      Thigh plate AD    26.67 mm
      Bar AB            40.52 mm
      Shin plate BC     21.20 mm
      Bar DC            34.54 mm
    Pivots
      A  on the thigh at (-53.33, -80.00)    at least 13.9° from flat
      B  on the shin at (-14.00, -10.26)     at least 20.2° from flat
      C  on the shin at (7.07, -12.58)       at least 6.0° from flat
      D  on the thigh at (-26.67, -80.00)    at least 12.3° from flat
    It reaches the three poses in order. Over 98 checked steps, its flattest joint is 6.0° from flat.
    The shin turns up to 0.5° past the poses.
    {layers("AD DC BC AB")}
    Spacers, 10.00 mm across
      on pin A in layer 2, 5.98 mm clear
      on pin A in layer 3, 11.71 mm clear

    """
  poses = [pose(0.0, -60.0, 0.0), pose(-25.0, -33.0, -6.0), pose(-50.0, -41.0, -33.0)]
  draft = in_squares(poses, reach: 80.0, min_joint_angle: 5.0)
  expect_printout(draft, "in.json --grid 12", printout)
}

test "the second pose's angle may be the greatest, across 360°" with scenarios {
  printout = """
    Hole distances
      Thigh plate AD    22.30 mm
      Bar AB            55.42 mm
      Shin plate BC     33.21 mm
      Bar DC            74.98 mm
    Pivots
      A  on the thigh at (-80.00, -53.33)    at least 8.3° from flat
      B  on the shin at (-77.81, -48.71)     at least 17.3° from flat
      C  on the shin at (-66.67, -80.00)     at least 23.8° from flat
      D  on the thigh at (-61.13, -65.23)    at least 31.0° from flat
    It reaches the three poses in order. Over 118 checked steps, its flattest joint is 8.3° from flat.
    The shin turns up to 0.5° past the poses.
    {layers("BC AB AD DC")}
    Spacers, 10.00 mm across
      on pin C in layer 2, 19.15 mm clear
      on pin C in layer 3, 44.03 mm clear

    """
  poses = [pose(0.0, -60.0, 360.0), pose(-30.0, -50.0, 3.0), pose(-39.0, -26.0, 331.0)]
  draft = in_squares(poses, reach: 80.0, min_joint_angle: 5.0)
  expect_printout(draft, "in.json --grid 12", printout)
}

// Returns the message for `backward_knee`, given its lines about the 73 pairs that overshoot.
fn backward_knee_rejections(lines: [Str]) -> Text {
  overshooting = lines.join("\n  ")
  """
    no linkage: 2,051 bars fit the regions, but of their pairs
      1,172,996 put two holes of a link closer than 20 mm
      922,417 would jam, pass through flat or have to be taken apart
      1,177 would reach the poses out of order
      {overshooting}
      5,612 would fold a joint flatter than 10°
    The best of those stays 9.9° from flat. Try other regions, or a finer --grid.
    """
}

test "a hinge that would bend the knee backward is rejected" with scenarios {
  message =
    backward_knee_rejections(["73 would turn the shin too far past the poses (7.6° at best)"])
  expect_refusal(backward_knee(), "in.json", 1, message)
}

test "pairs that run into a spacer leave the overshoot line, whose angle still works"
    with scenarios {
  message = backward_knee_rejections([
    "52 would run into a spacer",
    "21 would turn the shin too far past the poses (9.0° at best)",
  ])
  draft = Draft { ..backward_knee(), layers: ["bar", "thigh", "shin", "bar"] }
  with_request(draft, () => {
    expect run_command("in.json") == refusal(1, message)

    scenarios.write_file("in.json", Draft { ..draft, max_overshoot: 9.0 }.source())
    expect run_command("in.json").exit_code == 0
  })
}

test "a rerun at the least overshoot finds a linkage, and says how far it turns" with scenarios {
  printout = """
    Hole distances
      Thigh plate AD    71.49 mm
      Bar AB            52.78 mm
      Shin plate BC     91.15 mm
      Bar DC            32.28 mm
    Pivots
      A  on the thigh at (-62.22, -22.31)    at least 33.6° from flat
      B  on the shin at (-80.00, -12.00)     at least 10.5° from flat
      C  on the shin at (11.15, -11.53)      at least 14.9° from flat
      D  on the thigh at (-20.00, -80.00)    at least 11.6° from flat
    It reaches the three poses in order. Over 92 checked steps, its flattest joint is 10.5° from flat.
    The shin turns up to 7.6° past the poses.
    {layers("AD AB DC BC")}
    Spacers, 10.00 mm across
      on pin D in layer 2, 46.18 mm clear
      on pin B in layer 3, 47.53 mm clear

    """
  expect_printout(Draft { ..backward_knee(), max_overshoot: 7.6 }, "in.json", printout)
}

test "if any overshoot is allowed, the flattest joint alone decides" with scenarios {
  printout = """
    Hole distances
      Thigh plate AD    63.18 mm
      Bar AB            51.43 mm
      Shin plate BC     77.80 mm
      Bar DC            35.54 mm
    Pivots
      A  on the thigh at (-55.70, -23.22)    at least 44.4° from flat
      B  on the shin at (-72.00, -12.00)     at least 11.6° from flat
      C  on the shin at (5.74, -8.84)        at least 15.9° from flat
      D  on the thigh at (-28.00, -80.00)    at least 11.9° from flat
    It reaches the three poses in order. Over 90 checked steps, its flattest joint is 11.6° from flat.
    The shin turns up to 9.1° past the poses.
    {layers("AD AB DC BC")}
    Spacers, 10.00 mm across
      on pin D in layer 2, 31.26 mm clear
      on pin B in layer 3, 31.72 mm clear

    """
  expect_printout(Draft { ..backward_knee(), max_overshoot: 360.0 }, "in.json", printout)
}

test "turning the long way round to a pose isn't overshoot" with scenarios {
  printout = """
    Hole distances
      Thigh plate AD    63.00 mm
      Bar AB            91.65 mm
      Shin plate BC     59.23 mm
      Bar DC           100.20 mm
    Pivots
      A  on the thigh at (-52.92, 36.98)     at least 23.3° from flat
      B  on the shin at (-14.00, -46.00)     at least 22.2° from flat
      C  on the shin at (44.00, -58.00)      at least 6.9° from flat
      D  on the thigh at (-50.95, -25.99)    at least 15.8° from flat
    It reaches the three poses in order. Over 88 checked steps, its flattest joint is 6.9° from flat.
    {layers("AD DC AB BC")}
    Spacers, 9.25 mm across
      on pin A in layer 2, 4.56 mm clear
      on pin C in layer 3, 9.84 mm clear

    """
  draft = Draft {
    poses: [pose(0.0, 0.0, 0.0), pose(-15.3, -14.2, 123.6), pose(27.2, 22.2, -169.5)],
    thigh: square(300.0),
    shin: DraftPlate {
      regions: [box([-14.0, -14.0], [-46.0, -46.0]), box([44.0, 44.0], [-58.0, -58.0])],
    },
    min_joint_angle: 2.0,
    spacer_diameter: 9.25,
    layers: ["thigh", "bar", "bar", "shin"],
  }

  expect_printout(draft, "in.json --grid 2", printout)
}

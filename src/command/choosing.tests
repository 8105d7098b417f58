// Which linkage the command chooses from the regions that it's given.
import server/scenarios { run_command }
import ../drafts { Draft, box, circle, example, in_squares, pose }
import ../main { expect_printout, refusal, with_request }
import ./printouts { layers }

test "a grid point that's exactly on a circle's edge is tried" with scenarios {
  printout = """
    Hole distances
      Thigh plate AD    31.00 mm
      Bar AB            61.18 mm
      Shin plate BC     34.01 mm
      Bar DC            56.18 mm
    Pivots
      A  on the thigh at (-21.80, 11.40)     at least 38.9° from flat
      B  on the shin at (39.34, 69.22)       at least 24.6° from flat
      C  on the shin at (25.09, 38.34)       at least 47.9° from flat
      D  on the thigh at (3.00, 30.00)       at least 30.5° from flat
    It reaches the three poses in order. Over 59 checked steps, its flattest joint is 24.6° from flat.
    {layers("AB AD BC DC")}
    Spacers, 10.00 mm across
      on pin B in layer 2, 23.57 mm clear
      on pin D in layer 3, 28.85 mm clear

    """
  var draft = example()
  draft.thigh.regions = [circle([3.0, 30.0], 31.0)]
  expect_printout(draft, "in.json --grid 10", printout)
}

test "if the pivots may only sit in slots, it says to widen them, and that works" with scenarios {
  var draft = Draft { ..example(), min_hole_distance: 20.0 }
  draft.thigh.regions = [box([-40.0, 0.0], [12.0, 12.0]), box([-20.0, 20.0], [30.0, 30.0])]
  draft.shin.regions = [box([34.0, 34.0], [50.0, 80.0]), box([30.0, 30.0], [20.0, 50.0])]
  var widened = copy draft
  widened.thigh.regions = [box([-40.0, 0.0], [11.0, 13.0]), box([-20.0, 20.0], [29.0, 31.0])]
  with_request(draft, () => {
    message = "no linkage: it needs 2 bars with both ends in the regions, and 0 fit. "
      + "Every region is a line or a point, so the search may miss a linkage. "
      + "Widen one plate's regions."
    expect run_command("in.json") == refusal(1, message)

    scenarios.write_file("in.json", widened.source())
    expect run_command("in.json").exit_code == 0
  })
}

test "one plate's pivots may sit in slots, if the other's regions have some area" with scenarios {
  printout = """
    Hole distances
      Thigh plate AD    26.76 mm
      Bar AB            65.16 mm
      Shin plate BC     20.40 mm
      Bar DC            64.50 mm
    Pivots
      A  on the thigh at (-28.17, 22.03)     at least 49.7° from flat
      B  on the shin at (34.00, 62.50)       at least 39.4° from flat
      C  on the shin at (30.00, 42.50)       at least 44.7° from flat
      D  on the thigh at (-5.54, 36.33)      at least 48.9° from flat
    It reaches the three poses in order. Over 45 checked steps, its flattest joint is 39.4° from flat.
    {layers("AB AD BC DC")}
    Spacers, 10.00 mm across
      on pin B in layer 2, 16.40 mm clear
      on pin D in layer 3, 36.93 mm clear

    """
  var draft = Draft { ..example(), min_hole_distance: 20.0 }
  draft.thigh.regions = [box([-40.0, -15.0], [0.0, 25.0]), circle([0.0, 30.0], 12.0)]
  draft.shin.regions = [box([34.0, 34.0], [50.0, 80.0]), box([30.0, 30.0], [20.0, 50.0])]
  expect_printout(draft, "in.json --grid 12", printout)
}

test "of a linkage and its mirror image, the one on the left is printed" with scenarios {
  printout = """
    Hole distances
      Thigh plate AD    40.00 mm
      Bar AB            57.30 mm
      Shin plate BC     23.38 mm
      Bar DC            45.61 mm
    Pivots
      A  on the thigh at (-60.00, -60.00)    at least 34.7° from flat
      B  on the shin at (-35.58, -16.17)     at least 31.4° from flat
      C  on the shin at (-13.19, -22.90)     at least 33.7° from flat
      D  on the thigh at (-20.00, -60.00)    at least 48.1° from flat
    It reaches the three poses in order. Over 52 checked steps, its flattest joint is 31.4° from flat.
    {layers("AD DC BC AB")}
    Spacers, 10.00 mm across
      on pin A in layer 2, 24.70 mm clear
      on pin A in layer 3, 36.61 mm clear

    """
  poses = [pose(-15.0, 0.0, -20.0), pose(0.0, 8.0, 0.0), pose(15.0, 0.0, 20.0)]
  draft = in_squares(poses, reach: 60.0, min_joint_angle: 5.0)
  expect_printout(draft, "in.json --grid 6", printout)
}

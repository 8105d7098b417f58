// Which linkage the command chooses from the regions that it's given.
import server/scenarios { run_command }
import ../drafts { Draft, box, circle, example }
import ../main { expect_printout, refusal, with_request }
import ./printouts { layers }

test "a grid point that's exactly on a circle's edge is tried" with scenarios {
  printout = """
    Hole distances
      Thigh plate AD    31.00 mm
      Bar AB            61.18 mm
      Shin plate BC     34.01 mm
      Bar DC            56.18 mm
    Pivots
      A  on the thigh at (-21.80, 11.40)     at least 38.9° from flat
      B  on the shin at (39.34, 69.22)       at least 24.6° from flat
      C  on the shin at (25.09, 38.34)       at least 47.9° from flat
      D  on the thigh at (3.00, 30.00)       at least 30.5° from flat
    It reaches the three poses in order. Over 59 checked steps, its flattest joint is 24.6° from flat.
    {layers("AB AD BC DC")}
    Spacers, 10.00 mm across
      on pin B in layer 2, 23.57 mm clear
      on pin D in layer 3, 28.85 mm clear

    """
  var draft = example()
  draft.thigh.regions = [circle([3.0, 30.0], 31.0)]
  expect_printout(draft, "in.json --grid 10", printout)
}

test "if the pivots may only sit in slots, it says to widen them, and that works" with scenarios {
  var draft = Draft { ..example(), min_hole_distance: 20.0 }
  draft.thigh.regions = [box([-40.0, 0.0], [12.0, 12.0]), box([-20.0, 20.0], [30.0, 30.0])]
  draft.shin.regions = [box([34.0, 34.0], [50.0, 80.0]), box([30.0, 30.0], [20.0, 50.0])]
  var widened = copy draft
  widened.thigh.regions = [box([-40.0, 0.0], [11.0, 13.0]), box([-20.0, 20.0], [29.0, 31.0])]
  with_request(draft, () => {
    message = "no linkage: it needs 2 bars with both ends in the regions, and 0 fit. "
      + "Every region is a line or a point, so the search may miss a linkage. "
      + "Widen one plate's regions."
    expect run_command("in.json") == refusal(1, message)

    scenarios.write_file("in.json", widened.source())
    expect run_command("in.json").exit_code == 0
  })
}

// What the command advises when there's no linkage.
import server/scenarios { CommandResult, run_command }
import ../drafts { Draft, example, in_squares, near_hinge, pose }
import ../main { expect_refusal, refusal, with_request }
import ./printouts { example_at_8 }

test "if no linkage works, it says why, and names an angle that would" with scenarios {
  message = """
    no linkage: 118 bars fit the regions, but of their pairs
      5,920 put two holes of a link closer than 30 mm
      841 would jam, pass through flat or have to be taken apart
      142 would fold a joint flatter than 29.5°
    The best of those stays 29.4° from flat. Try other regions, or a finer --grid.
    """
  with_request(Draft { ..example(), min_joint_angle: 29.5 }, () => {
    expect run_command("in.json --grid 8") == refusal(1, message)

    scenarios.write_file("in.json", Draft { ..example(), min_joint_angle: 29.4 }.source())
    expect run_command("in.json --grid 8") == CommandResult { stdout: example_at_8 }
  })
}

test "a plate that slides in a straight line has no bars" with scenarios {
  poses = [pose(0.0, 0.0, 30.0), pose(10.0, 10.0, 30.0), pose(30.0, 30.0, 30.0)]
  slide = in_squares(poses, reach: 50.0, min_joint_angle: 1.0)
  message = "no linkage: it needs 2 bars with both ends in the regions, and 0 fit. "
    + "Try other regions, or a finer --grid."
  expect_refusal(slide, "in.json", 1, message)
}

test "poses of a plain hinge are pointed out" with scenarios {
  poses = [pose(5.0, -20.0, 0.0), pose(-15.0, 0.0, -90.0), pose(5.0, 20.0, 180.0)]
  hinge = in_squares(poses, reach: 50.0, min_joint_angle: 1.0)
  message = "no linkage: the poses all turn about (5.00, 0.00), so one pin there will do"
  expect_refusal(hinge, "in.json --grid 8", 1, message)
}

test "one pin is advised where both plates' regions allow it" with scenarios {
  poses = [pose(0.0, -15.0, 0.0), pose(-40.0, 25.0, -90.0), pose(0.0, 65.0, -180.0)]
  message = "no linkage: the poses all turn about (0.00, 25.00), so one pin there will do"
  expect_refusal(Draft { ..example(), poses }, "in.json", 1, message)
}

test "one pin isn't advised where the regions allow none" with scenarios {
  // The shin's origin swings about the center, starting `below` it.
  (x, y, below, regions) = each(
    (200.0, 0.0, 60.0, "the thigh's regions"),
    (0.0, 15.0, 100.0, "the shin's regions"),
    (200.0, 0.0, 100.0, "both plates' regions"),
  )
  hinge = Draft {
    ..example(),
    poses: [pose(x, y - below, 0.0), pose(x - below, y, -90.0), pose(x, y + below, -180.0)],
  }

  message = "no linkage: the poses all turn about ({x}.00, {y}.00), so one pin there would do, "
    + "but it's outside {regions}"
  expect_refusal(hinge, "in.json", 1, message)
}

test "pairs that only overshoot are reported even if one pin would nearly do" with scenarios {
  with_request(near_hinge(), () => {
    run = run_command("in.json --grid 12")
    expect run.exit_code == 1 and run.stderr.contains("would turn the shin too far past the poses")
  })
}

test "pairs that run into a spacer are reported even if one pin would nearly do" with scenarios {
  with_request(Draft { ..near_hinge(), link_width: 400.0 }, () => {
    run = run_command("in.json --grid 12")
    expect run.exit_code == 1 and run.stderr.contains("would run into a spacer\n")
    expect not run.stderr.contains("too far past the poses")
  })
}

// These tests run the real main on a simulated machine, and cover its arguments, files and exit
// codes. Those in command/ run it the same way, with a file for each topic.
import tasks
import server/scenarios { CommandResult, run_command }
import ./command/printouts { example_at_8 }
import ./drafts { Draft, example, pose }
import ./samples { knee_json }

// Runs a test's commands on a machine whose only file is this request, as in.json.
pub fn with_request(draft: Draft, scene: fn()) {
  scenarios.run(main, autostart: false, files: [("in.json", draft.source()[..])], scene)
}

pub fn refusal(exit_code: u8, message: Str) -> CommandResult {
  CommandResult { exit_code, stderr: "fourbar: {message}\n" }
}

// These run the command once. Its arguments call the request in.json.
pub fn expect_printout(draft: Draft, arguments: Str, printout: Str) {
  with_request(draft, () => {
    expect run_command(arguments) == CommandResult { stdout: printout }
  })
}

pub fn expect_refusal(draft: Draft, arguments: Str, exit_code: u8, message: Str) {
  with_request(draft, () => { expect run_command(arguments) == refusal(exit_code, message) })
}

pub const drawings = ["templates.svg", "poses.svg", "sweep.svg"]

pub fn saved(path: Str) -> Text { scenarios.read_file(path) else panic("it was saved") }

test "it prints the linkage that it chose" with scenarios {
  scenarios.run(main, autostart: false, files: [("knee.json", knee_json)], () => {
    expect run_command("knee.json --grid 8") == CommandResult { stdout: example_at_8 }
  })
}

test "a bad command line or request exits with 2" with scenarios {
  with_request(Draft { ..example(), min_joint_angle: 90.0 }, () => {
    expect run_command("in.json")
      == refusal(2, `in.json: "min_joint_angle": must be at least 0.1 and below 90`)
    expect run_command("x") == refusal(2, `"x": no such file or folder`)
    expect run_command("in.json --grid {each(1, 1001)}")
      == refusal(2, "--grid must be 2 to 1000 (see --help)")
    expect run_command("--help").stdout.starts_with("usage: fourbar")

    scenarios.write_file("in.json", Draft { ..example(), max_overshoot: 0.09 }.source())
    expect run_command("in.json") == refusal(2, `in.json: "max_overshoot": must be from 0.1 to 360`)
  })
}

test "two poses that are a whole turn apart exit with 2" with scenarios {
  poses = [pose(0.0, -60.0, 0.1), pose(-46.0, -31.5, -50.0), pose(0.0, -60.0, 360.1)]
  message = `in.json: "poses": must be three different poses`
  expect_refusal(Draft { ..example(), poses }, "in.json", 2, message)
}

test "a damaged request neither hangs nor crashes the search" (position: u16, new_byte: u8?) {
  var source = copy knee_json.bytes
  index = Int(position) % source.size
  if new_byte is some(byte) { source[index] = byte } else { source.truncate(index) }
  wanted = request.parse(source) catch _ { return }
  _ = tasks.isolated(limits: tasks.Limits { cpu: :total(5s), memory: 1 << 28 }, () => {
    motion = search.best_linkage(wanted, 4) catch NoLinkage(failure) {
      return report.no_linkage(wanted, failure.tally)
    }

    stack = stacking.best_stack(motion, wanted) else panic("it was chosen")
    report.summary(motion) + report.stacking_order(stack)
  })
}

test "--out saves the drawings in a folder, which it makes" with scenarios {
  with_request(example(), () => {
    expect run_command("in.json --grid 8 --out a/b") == CommandResult { stdout: example_at_8 }
    for name in drawings {
      expect scenarios.read_file("a/b/{name}") is some(file) and file.ends_with("</svg>\n")
    }
  })
}

test "nothing is saved if there's no linkage" with scenarios {
  with_request(Draft { ..example(), min_joint_angle: 60.0 }, () => {
    expect run_command("in.json --grid 8 --out a").exit_code == 1
    for name in drawings { expect scenarios.read_file("a/{name}") is none }
  })
}

test "a run that finds no linkage leaves the earlier drawings" with scenarios {
  with_request(example(), () => {
    expect run_command("in.json --grid 8 --out a").exit_code == 0
    earlier = drawings[..].map(name => saved("a/{name}"))
    scenarios.write_file("in.json", Draft { ..example(), min_joint_angle: 60.0 }.source())
    expect run_command("in.json --grid 8 --out a").exit_code == 1
    for i, name in drawings { expect scenarios.read_file("a/{name}") == earlier[i] }
  })
}

test "a folder that can't be made exits with 3" with scenarios {
  expect_refusal(example(), "in.json --grid 8 --out in.json", 3, `"in.json": it isn't a folder`)
}

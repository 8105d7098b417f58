// The command. Only this module reads or writes anything.
import cli
import io
import system
import ./motion { Motion }
import ./overlay
import ./parts { Part }
import ./report
import ./request { Grid, Request }
import ./search { NoLinkage }
import ./stacking { Stack }
import ./templates

// Designs a four-bar linkage that carries a shin plate through three poses.
data Options {
  file: cli.File,   // the poses and the pivots' regions, as JSON
  out: cli.File?,   // save the drawings in this folder
  grid: Grid = 40,  // divide each side of a region into N parts, to find pivots to try
}

Options is cli.Cli { file as "FILE", out as "-o --out FOLDER", grid as "--grid N" }

// Each case holds the message for the user.
type Failure = no_linkage(Text) | bad_input(Text) | write_failed(Text)

fn read_request(file: cli.File) -> Request {
  source = io.read(file.path()) catch e { fail Failure.bad_input("{e}") }
  request.parse(source) catch e { fail Failure.bad_input("{file.text()}: {e}") }
}

fn save_drawings(folder: Path, motion: Motion, pieces: [Part; 4], stack: Stack, wanted: Request) {
  io.make_folders(folder)
  io.save("{folder}/templates.svg", templates.draw(pieces, stack, wanted.hole_diameter))
  io.save("{folder}/poses.svg", overlay.draw_poses(motion, pieces, wanted))
  io.save("{folder}/sweep.svg", overlay.draw_sweep(motion, pieces, wanted))
}

fn run(options: Options) {
  wanted = read_request(options.file)
  motion = search.best_linkage(wanted, options.grid) catch NoLinkage(failure) {
    fail Failure.no_linkage(report.no_linkage(wanted, failure.tally))
  }

  stack = stacking.best_stack(motion, wanted) else panic("the chosen linkage can be stacked")
  pieces = parts.parts_of(motion, wanted)
  if options.out is some(folder) {
    save_drawings(folder.path(), motion, pieces, stack, wanted) catch e {
      fail Failure.write_failed("{e}")
    }
  }

  printout = report.summary(motion) + report.stacking_order(stack) + report.mark_distances(pieces)
  io.write_stdout(printout) catch e { fail Failure.write_failed("{e}") }
}

fn report_error(exit_code: u8, message: Str) -> u8 {
  io.report(exit_code, "fourbar: {system.unquoted_line(message)}")
}

fn main() -> u8 {
  options = cli.read<Options>("fourbar") catch e { return cli.report(e) }
  run(options) catch failure {
    return match failure {
      :no_linkage(reasons) => {
        io.print_error("fourbar: {reasons}")
        1
      }
      :bad_input(message) => report_error(2, message)
      :write_failed(message) => report_error(3, message)
    }
  }

  0
}

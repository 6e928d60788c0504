// The command: reads a batch file, and prints its workshop table.
import cli
import io
import system
import ./batch
import ./metals
import ./plan
import ./report

// Learns a sheet's springiness from test bends, and prints how far to overbend it on each pipe.
//
// FILE, or else standard input, has lines like these. Lengths are in mm, and angles from flat.
//   thickness 0.9
//   stretch 12%          # the most that the surface may stretch
//   pipes 12 21.3 60.3   # outside diameters
//   test 21.3 90 85      # the pipe, the angle bent to, and the angle after letting go
//   angles 45 90 180     # optional: the angles that you want
//   tolerance 1          # optional: how many degrees a test may be off
data Options { file: cli.File? }

Options is cli.Cli { file as "FILE" }

table Exit    | code: u8 {
  no_table    | 1
  bad_input   | 2
  lost_output | 3
}

data Stop { exit: Exit, message: Text }

fn read_batch(file: cli.File?) -> batch.Batch {
  bytes = io.reader_or_stdin(file?.path()).read_all() catch e {
    fail Stop { exit: :bad_input, message: "{e}" }
  }

  // A comment may have a degree sign in some older encoding.
  batch.parse(bytes.utf8_lossy()) catch mistake {
    place = if mistake.line is some(line) { "line {line}: " } else { "" }
    fail Stop { exit: :bad_input, message: "{place}{mistake.message}" }
  }
}

fn print(text: Str) {
  io.with_stdout(add => add(text)) catch e {
    fail Stop { exit: :lost_output, message: "the output is incomplete: {e}" }
  }
}

fn run(options: Options) {
  sheet = read_batch(options.file)
  worked = plan.make(sheet, metals.catalogue()) catch found {
    print(report.contradictions(sheet, found))
    fail Stop { exit: :no_table, message: "the test bends need checking" }
  }

  print(report.workshop_table(sheet, worked))
  if not worked.has_bends() {
    fail Stop { exit: :no_table, message: "none of the bends can be made" }
  }
}

fn main() -> u8 {
  options = cli.read<Options>("springback") catch e { return cli.report(e) }
  run(options) catch stop {
    return io.report(stop.exit.code, "springback: {system.unquoted_line(stop.message)}")
  }

  0
}

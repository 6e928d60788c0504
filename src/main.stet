// The command: reads a batch file, and prints its workshop table and writes its gauges.
import cli
import io
import markup
import system
import ./batch
import ./fit
import ./gauges
import ./layout
import ./metals
import ./plan
import ./report
import ./stretch_limit { overstretches }
import ./units { Length }

// Learns a sheet's springiness from test bends, and prints how far to overbend it on each pipe.
//
// FILE, or else standard input, has lines like these. Lengths are in mm, and angles from flat.
//   thickness 0.9
//   stretch 12%          # the most that the surface may stretch
//   pipes 12 21.3 60.3   # outside diameters
//   test 21.3 90 85      # the pipe, the angle bent to, and the angle after letting go
//   angles 45 90 180     # optional: the angles that you want
//   tolerance 1          # optional: how many degrees a test may be off
//   curve 50 90          # optional: an inside radius and an angle to find a pipe for
//   part tray 40 90 200 -90@60.3 50  # optional: a name, and then legs and bends in turn
//
// A part's bend has a minus if it turns the other way, and @ names its pipe.
data Options {
  file: cli.File?,
  gauges: cli.File?,  // also write printable gauges to this HTML file
}

Options is cli.Cli { file as "FILE", gauges as "-g --gauges" }

table Exit     | code: u8 {
  no_table     | 1
  refused_part | 1
  bad_input    | 2
  lost_output  | 3
}

data Stop { exit: Exit, message: Text }

fn read_input(file: cli.File?) -> List<u8> {
  io.reader_or_stdin(file?.path()).read_all() catch e {
    fail Stop { exit: :bad_input, message: "{e}" }
  }
}

fn parse_batch(bytes: [u8]) -> batch.Batch {
  // A comment may have a degree sign in some older encoding.
  batch.parse(bytes.utf8_lossy()) catch mistake {
    place = if mistake.line is some(line) { "line {line}: " } else { "" }
    fail Stop { exit: :bad_input, message: "{place}{mistake.message}" }
  }
}

fn print(text: Str) {
  io.with_stdout(add => add(text)) catch e {
    fail Stop { exit: :lost_output, message: "the output is incomplete: {e}" }
  }
}

fn save_gauges(file: cli.File, document: Html) {
  io.save_or_print(file.path(), add => add(document.text())) catch e {
    fail Stop { exit: :lost_output, message: "the gauges weren't written: {e}" }
  }
}

// This goes by what the file holds, since the batch may have come through a pipe.
fn refuse_overwriting(file: cli.File) {
  is_kept = {
    // Reading a pipe or a terminal would wait.
    if io.stat(file.path())?.kind != :file { return }

    opening = gauges.opening.text()
    var reader = io.reader(file.path())
    reader.fill(opening.size) > 0 and not reader.buffered().starts_with(opening)
  } catch e {
    fail Stop { exit: :bad_input, message: "the gauges won't overwrite what can't be read: {e}" }
  }

  if is_kept {
    fail Stop { exit: :bad_input, message: "the gauges would overwrite a file that isn't gauges" }
  }
}

// An earlier run's gauges may still be in the file, and mustn't be taken for this one's.
fn no_table(options: Options, reason: Str) -> Stop {
  consequence = if options.gauges is none { "" } else { ", so no gauges were written" }
  Stop { exit: :no_table, message: "{reason}{consequence}" }
}

fn run(options: Options) {
  // Nobody who asked for gauges sees a row of the table while the file still has older ones.
  claim before print(_) {
    if options.gauges is not none and last plan.make returned made and made.has_rows() {
      save_gauges returned _
    }
  }

  // The file is looked at once the whole batch has been read, since it may be saved until then.
  claim before save_gauges(file, _) {
    after io.Reader.read_all returned _ { refuse_overwriting(file) returned _ }
  }

  claim if succeeds { print returned _ }

  input = read_input(options.file)
  if options.gauges is some(file) { refuse_overwriting(file) }

  sheet = parse_batch(input)
  worked = plan.make(sheet, metals.catalogue()) catch found {
    print(report.contradictions(sheet, found))
    fail no_table(options, "the test bends need checking")
  }

  // The gauges come first, since a reader that goes away ends the run.
  if worked.has_rows() and options.gauges is some(file) {
    save_gauges(file, gauges.document(sheet, worked))
  }

  print(report.workshop_table(sheet, worked))
  if not worked.has_rows() { fail no_table(options, "none of the bends can be made") }

  var refused = List<Str>()
  for at, part in sheet.parts {
    if worked.layouts[at] is not :laid_out(_) { refused.push(part.name) }
  }

  if not refused.is_empty() {
    parts = refused.size.with_noun("part", "parts")
    fail Stop { exit: :refused_part, message: "{parts} can't be made: {refused.join(", ")}" }
  }
}

fn main() -> u8 {
  options = cli.read<Options>("springback") catch e { return cli.report(e) }
  run(options) catch stop {
    return io.report(stop.exit.code, "springback: {system.unquoted_line(stop.message)}")
  }

  0
}

// The batch that was read lets its sheet be bent around this pipe.
spec fn is_within_limit(pipe: Length) -> Bool {
  last batch.parse returned sheet and not overstretches(sheet.thickness, sheet.limit, pipe)
}

// A pipe that overstretches the sheet gets no rows and no gauge, and no other pipe is refused.
claim before report.allowed_section(_, pipe, _) { is_within_limit(pipe) }
claim before gauges.gauge(_, pipe, _) { is_within_limit(pipe) }
claim before report.refused_section(_, pipe, _) { not is_within_limit(pipe) }

// Rows and gauge lines are only made under a pipe's heading.
claim never uses report.row_lines except [report.allowed_section]
claim never uses gauges.line except [gauges.gauge]

// The plan is for the batch that was read, and tries the whole catalogue.
claim before plan.make(sheet, catalogue) {
  (last batch.parse returned read_sheet and sheet == read_sheet)
    and (last metals.catalogue returned all and identical(catalogue, all))
}

spec fn was_planned(sheet: batch.Batch, worked: plan.Plan) -> Bool {
  last plan.make(given, _) returned made and sheet == given and identical(worked, made)
}

// The table and the gauges both show that plan.
claim before report.workshop_table(sheet, worked) { was_planned(sheet, worked) }
claim before gauges.document(sheet, worked) { was_planned(sheet, worked) }

// No curve is given an angle on a pipe that's past the stretch limit, or is pointed to one.
claim before report.sized_curve(pipe, _) { is_within_limit(pipe) }
claim before report.smallest_within_limit(pipe, _) { is_within_limit(pipe) }

// A part that's given a blank is one of the batch's, and comes out as it was asked for.
claim before report.laid_out_section(part, pattern) {
  last plan.make(sheet, _) returned made
    and sheet.parts.has(part)
    and layout.is_pattern_of(pattern, part, made.tables)
}

// No bend is marked past the stretch limit, or with any row but its own table's.
claim before report.marked_bend(_, bend, row, _) {
  is_within_limit(bend.pipe)
    and (last plan.make returned made and layout.is_row_for(row, bend, made.tables))
}

claim never uses report.marked_bend except [report.laid_out_section]

// The contradictions that are reported are real ones, in the batch that was read.
claim before report.contradictions(sheet, found) {
  last batch.parse returned read_sheet
    and sheet == read_sheet
    and (last metals.catalogue returned all and fit.is_borne_out(found, sheet, all))
}

// Apart from the help, nothing is printed or saved but a report or the gauges, just as they were
// made.
claim before print(text) {
  (last report.workshop_table returned made and text == made)
    or (last report.contradictions returned made and text == made)
}

claim before save_gauges(_, document) {
  last gauges.document returned made and identical(document, made)
}

claim never uses Stdout except [print, save_gauges, cli.read, cli.report]
claim never uses files except [files.read, save_gauges]

// These tests read the printed table back, as its user would.
import ./metals
import ./plain { can_agree }
import ./samples

test range {
  Row { ..samples.row_of(90, 94), low: 94, high: 94 }    => "94°"
  Row { ..samples.row_of(90, 94), low: 94, high: 95 }    => "94-95°"
  Row { ..samples.row_of(90, 200), low: 151, high: 360 } => "151-360°"
  Row { ..samples.row_of(90, 200), low: 151, high: 361 } => "151° or more"
  Row { ..samples.row_of(90, 360), low: 360, high: 361 } => "360° or more"
}

test millimetres {
  18.24 => "18.2 mm"
  18.26 => "18.3 mm"
  -3.2  => "-3.2 mm"
  -0.04 => "0.0 mm"
}

test "a section with no rows still passes on its table's request for a test" {
  needs_a_test = each(true, false)
  sheet = samples.one_mm_batch()
  found = Table { rows: [], too_springy: [90, 180], needs_a_test }
  expect allowed_section(sheet, 20, found).contains("some doubt") == needs_a_test
}

// The least and the most that a cell such as 94-95° tells its reader to expect.
fn read_range(cell: Str) -> (Int?, Int?) {
  if cell.strip_suffix("° or more") is some(low) { return (low.to_int(), 361) }
  (low, high) = cell.trim_suffix("°").cut('-')
  (low.to_int(), (high else low).to_int())
}

fn is_printed_as(length: F64, cell: Str) -> Bool {
  cell.strip_suffix(" mm")?.to_float() is some(printed) and (printed - length).abs() <= 0.050_001
}

fn expect_row(line: Str, row: Row) {
  cells = line.split_text("  ").map(cell => cell.trim()).filter(cell => not cell.is_empty())
  [wanted, bend_to, could_be, flat_length, deduction] = cells else panic("a row has five cells")
  expect wanted == "{row.wanted}°" and bend_to == "{row.bend_to}°"
  expect read_range(could_be) == (row.low, row.high)
  expect is_printed_as(row.flat_length, flat_length)
  expect if row.deduction is some(length) {
    is_printed_as(length, deduction)
  } else {
    deduction == "-"
  }
}

fn expect_section(section: Str, found: Table) {
  printed = section.lines().filter(line => line.trim().get(0) is some(first) and first.is_digit())
  expect printed.size == 1 + found.rows.size  // The heading starts with a number too.
  for i, row in found.rows { expect_row(printed[1 + i], row) }

  if found.rows.first() is some(row) {
    expect is_printed_as(row.inside_radius, printed[0].cut_text("inside radius of ").1 else "")
  }

  missed = (section.cut_text("too springy for ").1 else "").cut_text(", even").0
  expect missed.words().filter_map(word => word.trim_suffix(",").trim_suffix("°").to_int())
    == found.too_springy.map(angle => Int(angle))
}

test "each pipe's section reads back as what was worked out for it" (_seed: u16) {
  catalogue = samples.small_catalogue()
  sheet = samples.any_batch(catalogue)
  worked = plan.make(sheet, catalogue) catch _ { return }
  sections = workshop_table(sheet, worked).split_text("\n\n").list()
  expect sections.size == 1 + sheet.pipes.size + Int(worked.has_rows())

  for i, table in worked.tables {
    section = sections[1 + i]
    expect section.starts_with("{short(table.pipe)} mm pipe: ")
    match table.outcome {
      :refused => expect section.contains("REFUSED") and not section.contains("°")
      :allowed(found) => {
        expect not section.contains("REFUSED")
        expect_section(section, found)
      }
    }
  }
}

test "a section ends by asking for one test, just when any of its angles is unsettled" (
  _seed: u16,
) {
  catalogue = samples.small_catalogue()
  sample = each(samples.any_batch(catalogue), samples.any_batch_with_parts(catalogue))
  sheet = Batch { ..sample, pipes: sample.pipes + sample.tests.map(made => made.pipe) }
  worked = plan.make(sheet, catalogue) catch _ { return }
  sections = workshop_table(sheet, worked).split_text("\n\n").list()

  request = "\n  The tests leave some doubt. Test this pipe near the angle that you want."
  candidates = plain.fitting(catalogue, sheet)
  for i, pipe in sheet.pipes {
    section = sections[1 + i]
    var is_asked = false
    for at, answers in plain.angles(candidates, sheet, pipe) {
      if plain.is_unsettled(sheet, pipe, plain.wanted_angles(sheet, pipe)[at], answers) {
        is_asked = not section.contains("REFUSED")
      }
    }

    expect section.ends_with(request) == is_asked and section.count(request) == Int(is_asked)
  }
}

test "a refused pipe's section points to the smallest pipe that isn't refused" (_seed: u16) {
  catalogue = samples.small_catalogue()
  sheet = samples.any_batch(catalogue)
  worked = plan.make(sheet, catalogue) catch _ { return }
  printed = workshop_table(sheet, worked)
  smallest =
    sheet.pipes.filter(pipe => printed.contains("\n{short(pipe)} mm pipe: stretches")).min()

  for section in printed.split_text("\n\n").filter(text => text.contains("REFUSED")) {
    expect section.lines()[1].contains(
      if smallest is some(pipe) { "he {short(pipe)} mm pipe" } else { "None of your pipes" }
    )
  }
}

// The tests whose numbers are quoted in the text.
fn quoted(sheet: Batch, text: Str) -> List<TestBend> {
  sheet.tests.filter(bend => text.contains(described(bend)))
}

test "the plain solver bears out each printed contradiction, and finds no more pairs" (_seed: u16) {
  // The last test is made on a sheet of any thickness and metal.
  catalogue = samples.small_catalogue()
  honest = samples.any_batch(catalogue)
  stray = TestBend { ..samples.any_batch(catalogue).tests[0], line: 9 }
  sheet = Batch { ..honest, tests: honest.tests + [stray] }

  _ = plan.make(sheet, catalogue) catch found {
    var cleared = copy sheet.tests
    printed = contradictions(sheet, found)
    for paragraph in printed.split_text("\n\n") {
      [suspect] = quoted(sheet, paragraph.cut('\n').0) else continue
      expect not can_agree(catalogue, sheet, quoted(sheet, paragraph))
      expect can_agree(catalogue, sheet, [suspect]) == paragraph.contains("contradicts")
      cleared.retain(bend => bend != suspect)

      opposed = sheet.tests.filter(other => {
        [suspect, other].all(bend => can_agree(catalogue, sheet, [bend]))
          and not can_agree(catalogue, sheet, [suspect, other])
      })

      list = printed.cut_text("{described(suspect)} contradicts:\n").1 else ""
      expect list.cut_text("\n\n").0.trim() == opposed.map(described).join("\n  ")
    }

    expect can_agree(catalogue, sheet, cleared)
  }
}

test "any numbers in range get an answer, with no broken number in it" (
  thickness: Length,
  limit: units.StretchLimit,
  tolerance: units.Tolerance,
  pipe: Length,
  angle: units.WholeAngle,
  first: TestBend,
  second: TestBend?,
) {
  var tests: List<TestBend> = [first]
  if second is some(bend) { tests.push(bend) }
  sheet = Batch { thickness, limit, tolerance, pipes: [pipe], angles: [angle], tests }
  text = workshop_table(sheet, plan.make(sheet, metals.spread(4, 40))) catch found {
    contradictions(sheet, found)
  }

  expect not text.contains("inf") and not text.contains("NaN") and not text.contains("of -")
}

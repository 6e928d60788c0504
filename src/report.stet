// Puts the workshop table, its curves and its parts, or the reason that there's none, into words.
import unicode
import ./agreement { Disagreement }
import ./batch { Batch, Part, PartBend, TestBend, WantedCurve }
import ./geometry { Row }
import ./layout { BlockedBend, Layout, Pattern }
import ./marks { Marks, ShortLeg }
import ./overbend { out_of_reach }
import ./pipe_table { Table }
import ./plan { Advice, Plan }
import ./sizing { Fallback, Sizing }
import ./stretch_limit { stretch_percent }
import ./units { Length, short }

const legend = """
  Angles are turned from flat. Hold the sheet snug on the pipe at "bend to", and let go.
  "could be" covers every metal that fits the tests. "flat length" is the sheet in the curve.
  For a blank, add up the legs' outside lengths and subtract "deduct", so a negative one adds.
  Measure legs to where their outer faces would meet, or past 90°, to the outside of the curve.
  """

// Joins words as "a, b and c".
fn joined_with_and(words: [Text]) -> Text {
  last = words.last() else return ""
  if words.size == 1 { last } else { "{words[..words.size - 1].join(", ")} and {last}" }
}

fn millimetres(length: F64) -> Text {
  digits = length.to_fixed(1)
  if digits == "-0.0" { "0.0 mm" } else { "{digits} mm" }
}

fn range(row: Row) -> Text {
  if row.high == out_of_reach { return "{row.low}° or more" }
  if row.low == row.high { "{row.low}°" } else { "{row.low}-{row.high}°" }
}

fn row_lines(rows: [Row]) -> List<Text> {
  var cells: List<List<Text>> = [["want", "bend to", "could be", "flat length", "deduct"]]
  for row in rows {
    deduction = row.deduction.map(millimetres) else "-"
    flat_length = millimetres(row.flat_length)
    cells.push(["{row.wanted}°", "{row.bend_to}°", range(row), flat_length, deduction])
  }

  unicode.format_table(cells, [:right, :right, :right, :right, :right])
    .lines()
    .map(line => "{line}")
}

fn allowed_section(sheet: Batch, pipe: Length, found: Table) -> Text {
  stretch = stretch_percent(sheet.thickness, pipe)
  var text = "{short(pipe)} mm pipe: stretches the surface {short(stretch)}%"

  if found.rows.first() is some(row) {
    text.add(", and leaves an inside radius of {millimetres(row.inside_radius)}")
    for line in row_lines(found.rows) { text.add("\n  {line}") }
  }

  if not found.too_springy.is_empty() {
    angles = joined_with_and(found.too_springy.map(angle => "{angle}°"))
    text.add("\n  Likely too springy for {angles}, even with a full turn around this pipe.")
  }

  if found.needs_a_test {
    text.add("\n  The tests leave some doubt. Test this pipe near the angle that you want.")
  }

  text
}

fn suggestion(advice: Advice) -> Text {
  match advice {
    :use_pipe(pipe) => "Use the {short(pipe)} mm pipe instead."
    :too_springy(pipe) => {
      "The {short(pipe)} mm pipe is within the limit, but the sheet is likely too springy for it."
    }
    :find_pipe(least) => "None of your pipes is large enough. It takes {short(least)} mm or more."
  }
}

// Why a pipe is refused, whether in the table, for a curve or for a part.
fn would_stretch(sheet: Batch, pipe: Length) -> Text {
  "would stretch the surface {short(stretch_percent(sheet.thickness, pipe))}%"
}

fn refused_section(sheet: Batch, pipe: Length, suggested: Str) -> Text {
  "{short(pipe)} mm pipe: REFUSED, as it {would_stretch(sheet, pipe)}\n  {suggested}"
}

fn sized_curve(pipe: Length, row: Row) -> Text {
  "{short(pipe)} mm pipe, bend to {row.bend_to}° (could be {range(row)}), "
    + "flat length {millimetres(row.flat_length)}"
}

fn smallest_within_limit(pipe: Length, row: Row?) -> Text {
  remark: Text = match row {
    some(found) => "and leaves an inside radius of {millimetres(found.inside_radius)}"
    none => "but the sheet is likely too springy for it"
  }

  "The smallest pipe within the limit is {short(pipe)} mm, {remark}."
}

fn curve_advice(instead: Fallback?) -> Text {
  smallest = instead else return "No pipe up to 100 m is within the limit."
  smallest_within_limit(smallest.pipe, smallest.row)
}

fn curve_line(sheet: Batch, curve: WantedCurve, found: Sizing) -> Text {
  answer: Text = match found {
    :sized(pipe, row) => sized_curve(pipe, row)
    :refused_pipe(pipe, instead) =>
      "REFUSED, as it {would_stretch(sheet, pipe)}. {curve_advice(instead)}"
    :too_springy => "REFUSED, as the sheet is likely too springy"
    :no_pipe => "REFUSED, as no pipe up to 100 m leaves so large a radius"
  }

  "Curve of {curve.angle}° at {short(curve.radius)} mm radius: {answer}"
}

fn marked_bend(position: Size, bend: PartBend, row: Row, marked: Marks) -> Text {
  way = if bend.is_reversed { ", the other way" } else { "" }
  "Bend {position + 1}: mark {marked.start} and {marked.end} mm, {short(bend.pipe)} mm pipe, "
    + "bend to {row.bend_to}° for {bend.angle}°{way}"
}

fn laid_out_section(part: Part, pattern: Pattern) -> Text {
  // Each line has its own bend's marks.
  claim before marked_bend(at, bend, _, marked) {
    part.bends.get(at) == bend and pattern.blank.marks.get(at) == marked
  }

  doubt = if pattern.could_be is some((shortest, longest)) {
    "could be {shortest} to {longest}"
  } else {
    "the tests leave this in doubt"
  }

  var text = "Part {part.name}: cut a blank {pattern.blank.length} mm long ({doubt})"
  for at, bend in part.bends {
    text.add("\n  {marked_bend(at, bend, pattern.rows[at], pattern.blank.marks[at])}")
    if pattern.legs_meet[at] is some(distance) {
      text.add("\n    Its legs meet {distance} mm from the curve while it's held.")
    }
  }

  text
}

fn blocked_bend(sheet: Batch, part: Part, blocked: BlockedBend, suggested: Str) -> Text {
  bend = part.bends[blocked.position]
  reason = match blocked.obstacle {
    :refused_pipe => {
      "the {short(bend.pipe)} mm pipe {would_stretch(sheet, bend.pipe)}. {suggested}"
    }
    :too_springy => "likely too springy for {bend.angle}° on the {short(bend.pipe)} mm pipe."
  }

  "Bend {blocked.position + 1}: {reason}"
}

fn short_leg(part: Part, leg: ShortLeg) -> Text {
  asked = part.legs[leg.position]
  "Leg {leg.position + 1}: {short(asked)} mm is too short. It takes {leg.least} mm or more."
}

fn part_section(sheet: Batch, part: Part, found: Layout, suggested: Str) -> Text {
  reasons = match found {
    :laid_out(pattern) => return laid_out_section(part, pattern)
    :blocked(bends) => bends.map(blocked => blocked_bend(sheet, part, blocked, suggested))
    :too_short(legs) => legs.map(leg => short_leg(part, leg))
  }

  "Part {part.name}: REFUSED\n  {reasons.join("\n  ")}"
}

pub fn workshop_table(sheet: Batch, worked: Plan) -> Text {
  // A pipe's section shows its own table.
  claim before allowed_section(_, pipe, shown) {
    any table in worked.tables {
      table.pipe == pipe and table.outcome is :allowed(found) and identical(found, shown)
    }
  }

  // Each curve's line has its own pipe and row.
  claim before curve_line(_, curve, shown) {
    any at, found in worked.sizings { sheet.curves.get(at) == curve and identical(found, shown) }
  }

  tests = sheet.tests.size.with_noun("test bend", "test bends")
  fitting = worked.fitting.with_noun("possible metal", "possible metals")
  var sections: List<Text> = [
    "Sheet {short(sheet.thickness)} mm thick, with a stretch limit of {short(sheet.limit)}%"
      + "\nFitted to {tests} read to within {short(sheet.tolerance)}°, which leaves {fitting}",
  ]

  suggested = suggestion(worked.advice)
  for table in worked.tables {
    sections.push(match table.outcome {
      :refused => refused_section(sheet, table.pipe, suggested)
      :allowed(found) => allowed_section(sheet, table.pipe, found)
    })
  }

  if worked.has_rows() { sections.push(legend) }

  curves = List.filled_by(sheet.curves.size, at => {
    curve_line(sheet, sheet.curves[at], worked.sizings[at])
  })

  if not curves.is_empty() { sections.push(curves.join("\n")) }
  for at, part in sheet.parts {
    sections.push(part_section(sheet, part, worked.layouts[at], suggested))
  }

  sections.join("\n\n") + "\n"
}

fn described(bend: TestBend) -> Text {
  "line {bend.line} ({short(bend.pipe)} mm pipe, {short(bend.bent_to)}° sprang back to "
    + "{short(bend.sprang_to)}°)"
}

// With no tests, there's no heading either.
fn test_list(sheet: Batch, heading: Str, positions: [Size]) -> Text {
  if positions.is_empty() { return "" }

  var text = "{heading}\n"
  for position in positions { text.add("  {described(sheet.tests[position])}\n") }
  text
}

pub fn contradictions(sheet: Batch, found: Disagreement) -> Text {
  var text = "There's no table, because no metal fits all the test bends within "
    + "{short(sheet.tolerance)}°.\n"

  for suspect in found.suspects {
    bend = sheet.tests[suspect.position]
    heading = "\nThe test on {described(bend)}"
    text.add(match suspect.clash {
      :impossible if bend.sprang_to > bend.bent_to => {
        "{heading} ends more bent than it was held.\n"
          + "  Count angles from flat, and not inside the corner.\n"
      }
      :impossible => "{heading} fits no likely metal.\n  Check its numbers, and the thickness.\n"
      :contradicts(others) => {
        test_list(sheet, "{heading} contradicts:", others.singly)
          + test_list(sheet, "{heading} contradicts these taken together:", others.together)
      }
    })
  }

  lines =
    joined_with_and(found.suspects.map(suspect => "line {sheet.tests[suspect.position].line}"))
  text.add(match found.verdict {
    :tied => "\nThere's no telling which is wrong. Repeat them, or add another test.\n"
    :outvoted => "\nThe other tests agree with each other, so repeat or remove {lines}.\n"
    :too_few => ""
  })

  text
}

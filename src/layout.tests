import ./batch { Batch }
import ./metals
import ./plain
import ./plan
import ./report
import ./samples

test meeting_distance {
  20, 180, picometres(100_000.0)       => none
  20, 181, picometres(1145.9)          => 1145  // They meet at 1145.89.
  20, 181, picometres(1145.8)          => none
  20, 270, picometres(10.001)          => 10
  20, 270, picometres(10.0)            => none
  100_000, 270, picometres(50_000.001) => 50_000
  100_000, 360, picometres(0.001)      => 0
  20, 360, 0                           => none
}

// Cuts and marks the sheet as the section says, and measures the legs.
fn expect_true_legs(section: Str, part: Part, bends: [plain.SolvedBend]) {
  var places: List<Str> = ["0"]
  for line in section.lines() {
    if line.words().list() is ["Bend", _, "mark", start, "and", end, ..] {
      places.extend([start, end])
    }
  }

  places.push(section.words().list()[5])
  along = places.map(place => place.to_float() else panic("{place} isn't a number"))
  for at in 1..along.size { expect along[at - 1] <= along[at] }
  for at, leg in part.legs {
    expect (along[2 * at + 1] - along[2 * at] + plain.setbacks(bends, at) - F64(leg)).abs() <= 0.1
  }
}

fn expect_plain_parts(sheet: Batch, catalogue: [metals.Family]) {
  candidates = plain.fitting(catalogue, sheet)
  if candidates.is_empty() { return }

  printed = report.workshop_table(sheet, plan.make(sheet, catalogue))
  sections = printed.trim_suffix("\n").split_text("\n\n").list()
  advice = printed.cut_text("mm pipe: REFUSED").1.map(rest => "{rest.lines()[1].trim()}") else ""
  for at, section in sections.last_items(sheet.parts.size) {
    part = sheet.parts[at]
    bends = part.bends.map(bend => plain.solve_bend(sheet, candidates, bend))
    reasons = plain.part_refusals(sheet, part, bends, advice)
    if reasons.is_empty() {
      expect section == plain.part_section(part, bends)
      expect_true_legs(section, part, bends)
    } else {
      expect section == "Part {part.name}: REFUSED\n{reasons.join("\n")}"
    }
  }
}

test "generated parts are printed as the plain solver lays them out, and come out true" (
  _seed: u16,
) {
  catalogue = samples.small_catalogue()
  expect_plain_parts(samples.any_batch_with_parts(catalogue), catalogue)
}

test "a part with every angle, and parts with several things wrong, match the plain solver's" {
  zigzag = List.filled_by(180, i => " {i + 1} 120.04 -{180 - i}@40 130.049").join("")
  sheet = batch.parse(
    samples.one_mm_sheet("6 20 40 150 400") + """
      test 20 90 80
      part zigzag 50{zigzag}
      part blocked 1 90 1 -180@400 1 90@6 1
      part stubs 1 90 500 -20 1
      part one-in-doubt 900 90 900 90@150 900
      part elastic 9000 1@400 9000
      """
  )

  expect_plain_parts(sheet, samples.small_catalogue())
}

test "a leg of the least that's asked for will do, and 0.1 mm less won't" (_seed: u16) {
  catalogue = samples.small_catalogue()
  sheet = samples.any_batch_with_parts(catalogue)
  worked = plan.make(sheet, catalogue) catch _ { return }
  var part = copy sheet.parts[0]
  for edit leg in part.legs { leg = 0.001 }

  :too_short(legs) = make(part, worked.tables) else return
  for leg in legs {
    part.legs[leg.position] = Length(units.Millimetres.units(100 * leg.least.units))
  }

  expect make(part, worked.tables) is :laid_out(_)

  leg = legs.first_where(leg => leg.least > 0.1) else return
  part.legs[leg.position] -= 0.1
  expect make(part, worked.tables) == :too_short([leg])
}

test "any numbers in range give a part an answer" (
  thickness: Length,
  pipe: Length,
  angle: units.PartAngle,
  legs: [Length; 3],
) {
  bend = "{angle}@{pipe}"
  sheet = batch.parse("""
    thickness {thickness}
    stretch 100%
    tolerance 360
    pipes {pipe}
    test 20 90 85
    part any {legs[0]} {bend} {legs[1]} -{bend} {legs[2]}
    """)

  worked = plan.make(sheet, metals.spread(4, 40))
  expect report.workshop_table(sheet, worked).contains("\n\nPart any: ")
  if worked.layouts[0] is :laid_out(pattern) and pattern.could_be is some((shortest, longest)) {
    expect shortest <= pattern.blank.length <= longest
  }
}

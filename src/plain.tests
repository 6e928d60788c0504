// The plain solver: one metal at a time, with no lanes and no clever searches. It makes tables,
// sizes curves and lays out parts, and words the last two. The tests compare the program with it,
// so it calls none of the program's functions.
import math { pi }
import ./batch { Batch, Part, PartBend, TestBend, WantedCurve }
import ./metals { Family }
import ./units { Length, Millimetres, Percent, Tolerance, WholeAngle }

pub data Metal { strength: F32, hardening: F64 }

pub fn each_metal(families: [Family]) -> List<Metal> {
  families.flat_map(family => {
    family.strengths.map(strength => Metal { strength, hardening: family.hardening })
  })
}

// The 65,536ths of a bend that a metal keeps. It rounds where the lanes do, so they agree exactly.
pub fn kept(metal: Metal, surface_stretch: F64) -> Int {
  heights = List.filled_by(32, i => (F64(i) + 0.5) / 32.0)
  var stiffness = 0.0
  for height in heights { stiffness += height * height }

  var total = F32(0)
  for height in heights {
    flow = F32((height * surface_stretch).pow(metal.hardening) / surface_stretch)
    elastic = metal.strength * flow
    if F32(height) > elastic {
      total += (F32(height) - elastic) * F32(height / stiffness * 65_536.0)
    }
  }

  total.to_int() else panic("a share is finite")
}

pub fn stretch(thickness: Length, pipe: Length) -> F64 {
  F64(thickness.units) / F64(pipe.units + thickness.units)
}

// The stretch as it's printed, which is rounded up to 0.1%.
fn stretch_percent(sheet: Batch, pipe: Length) -> Percent {
  Percent.units((1000 * sheet.thickness.units).ceil_div(pipe.units + sheet.thickness.units))
}

// A metal may miss by 0.2 degrees more than the tolerance.
pub fn explains(metal: Metal, thickness: Length, tolerance: Tolerance, bend: TestBend) -> Bool {
  ends_at = bend.bent_to.units * kept(metal, stretch(thickness, bend.pipe))
  (ends_at - bend.sprang_to.units * 65_536).abs() <= (tolerance.units + 20) * 65_536
}

// Tries each whole degree in turn. 361 means that a full turn isn't enough.
pub fn overbend(share: Int, wanted: Int) -> Int {
  if share == 0 { return 361 }

  var best = 1
  for angle in 2..=361 {
    miss = (angle * share - wanted * 65_536).abs()
    if miss < (best * share - wanted * 65_536).abs() { best = angle }
  }

  best
}

// The lowest, the middle and the highest.
pub fn summary(values: [Int]) -> (Int, Int, Int) {
  sorted = values.sorted()
  (sorted[0], sorted[(sorted.size - 1) / 2], sorted[sorted.size - 1])
}

pub fn fitting(families: [Family], sheet: Batch) -> List<Metal> {
  each_metal(families).filter(metal => {
    sheet.tests.all(bend => explains(metal, sheet.thickness, sheet.tolerance, bend))
  })
}

pub fn can_agree(catalogue: [Family], sheet: Batch, tests: [TestBend]) -> Bool {
  tests.is_empty() or not fitting(catalogue, Batch { ..sheet, tests }).is_empty()
}

// A pipe's table has the listed angles, and each other one that a part asks of it.
pub fn wanted_angles(sheet: Batch, pipe: Length) -> List<WholeAngle> {
  if sheet.parts.is_empty() { return sheet.angles }

  asked = sheet.parts.flat_map(part => part.bends).filter(bend => bend.pipe == pipe)
  List
    .filled_by(360, i => WholeAngle(i + 1))
    .filter(angle => sheet.angles.has(angle) or asked.any(bend => bend.angle == angle))
}

// For each of those angles, a summary of how far these metals have to be bent.
pub fn angles(candidates: [Metal], sheet: Batch, pipe: Length) -> List<(Int, Int, Int)> {
  shares = candidates.map(metal => kept(metal, stretch(sheet.thickness, pipe)))
  wanted_angles(sheet, pipe).map(wanted => summary(shares.map(share => overbend(share, wanted))))
}

// A test could change what's said of this angle, and none on this pipe ended at half of it.
pub fn is_unsettled(sheet: Batch, pipe: Length, wanted: Int, answers: (Int, Int, Int)) -> Bool {
  (low, middle, high) = answers
  is_in_doubt = if middle > 360 {
    low <= 360
  } else {
    [low, high].any(answer => F64((answer - middle).abs()) > 2.0 * F64(sheet.tolerance))
  }

  is_in_doubt
    and sheet.tests.all(made => made.pipe != pipe or F64(made.sprang_to) < F64(wanted) / 2.0)
}

// A finished arc's length, and how much of each leg it makes up, in millimetres.
pub data Arc { length: F64, setback: F64 }

fn arc(thickness: Length, pipe: Length, share: Int, wanted: Int) -> Arc {
  radius = (F64(pipe) + F64(thickness)) * 32_768.0 / F64(share)
  outside = radius + F64(thickness) / 2.0
  turn = pi * F64(wanted) / 180.0
  Arc {
    length: radius * turn,
    setback: if wanted >= 90 { outside } else { outside * turn.sin() / (1.0 + turn.cos()) },
  }
}

// What the middle metal keeps of a bend, or the less springy of the middle two.
fn middle_share(candidates: [Metal], thickness: Length, pipe: Length) -> Int {
  candidates.map(metal => kept(metal, stretch(thickness, pipe))).sorted()[candidates.size / 2]
}

// The inside radius that a pipe leaves, in micrometres. It's infinite if the sheet ends up flat.
fn inside_radius(candidates: [Metal], thickness: Length, pipe: Length) -> F64 {
  share = middle_share(candidates, thickness, pipe)
  F64(pipe.units + thickness.units) * 32_768.0 / F64(share) - F64(thickness.units) / 2.0
}

// Tries each tenth of a millimetre in turn.
pub fn pipe_for(candidates: [Metal], thickness: Length, radius: Length) -> Length? {
  for tenths in 1..=1_000_000 {
    pipe = Length(Millimetres.units(100 * tenths))
    if inside_radius(candidates, thickness, pipe) >= F64(radius.units) { return pipe }
  }

  none
}

fn short<D: Decimal>(number: D) -> Text { number.text().without_trailing_zeros() }

// Tries each tenth of a millimetre in turn.
fn curve_advice(sheet: Batch, candidates: [Metal], curve: WantedCurve) -> Text {
  for tenths in 1..=1_000_000 {
    pipe = Length(Millimetres.units(100 * tenths))
    if stretch_percent(sheet, pipe) > sheet.limit { continue }

    start = "The smallest pipe within the limit is {short(pipe)} mm"
    (_, bend_to, _) = angles(candidates, Batch { ..sheet, angles: [curve.angle] }, pipe)[0]
    if bend_to > 360 {
      return "{start}, but the sheet is likely too springy for it."
    }

    radius = inside_radius(candidates, sheet.thickness, pipe) / 1000.0
    return "{start}, and leaves an inside radius of {radius.to_fixed(1)} mm."
  }

  "No pipe up to 100 m is within the limit."
}

// What a curve's line says after its colon.
pub fn curve_answer(sheet: Batch, candidates: [Metal], curve: WantedCurve) -> Text {
  pipe = pipe_for(candidates, sheet.thickness, curve.radius) else panic("the curve is small")
  percent = stretch_percent(sheet, pipe)
  if percent > sheet.limit {
    advice = curve_advice(sheet, candidates, curve)
    return "REFUSED, as it would stretch the surface {short(percent)}%. {advice}"
  }

  (low, bend_to, high) = angles(candidates, Batch { ..sheet, angles: [curve.angle] }, pipe)[0]
  if bend_to > 360 { return "REFUSED, as the sheet is likely too springy" }

  up_to: Text = if high > 360 { "° or more" } else if high > low { "-{high}°" } else { "°" }
  share = middle_share(candidates, sheet.thickness, pipe)
  length = arc(sheet.thickness, pipe, share, curve.angle).length.to_fixed(1)
  "{short(pipe)} mm pipe, bend to {bend_to}° (could be {low}{up_to}), flat length {length} mm"
}

// What the plain solver makes of a part's bend. `deductions` has every metal's.
pub data SolvedBend { bend_to: Int, is_in_doubt: Bool, arc: Arc, deductions: List<F64> }

pub fn solve_bend(sheet: Batch, candidates: [Metal], bend: PartBend) -> SolvedBend {
  shares = candidates.map(metal => kept(metal, stretch(sheet.thickness, bend.pipe)))
  arcs = shares.map(share => arc(sheet.thickness, bend.pipe, share, bend.angle))
  middle = middle_share(candidates, sheet.thickness, bend.pipe)
  (_, bend_to, high) = summary(shares.map(share => overbend(share, bend.angle)))
  SolvedBend {
    bend_to,
    is_in_doubt: high > 360,
    arc: arc(sheet.thickness, bend.pipe, middle, bend.angle),
    deductions: arcs.map(found => 2.0 * found.setback - found.length),
  }
}

pub fn setbacks(bends: [SolvedBend], leg: Size) -> F64 {
  (bends.get(leg - 1)?.arc.setback else 0.0) + (bends.get(leg)?.arc.setback else 0.0)
}

// The lines that should follow "REFUSED".
pub fn part_refusals(sheet: Batch, part: Part, bends: [SolvedBend], advice: Str) -> List<Text> {
  var reasons = List<Text>()
  for at, bend in part.bends {
    pipe = "the {short(bend.pipe)} mm pipe"
    percent = stretch_percent(sheet, bend.pipe)
    if percent > sheet.limit {
      reasons.push("  Bend {at + 1}: {pipe} would stretch the surface {short(percent)}%. {advice}")
    } else if bends[at].bend_to > 360 {
      reasons.push("  Bend {at + 1}: likely too springy for {bend.angle}° on {pipe}.")
    }
  }

  if not reasons.is_empty() { return reasons }

  for at, leg in part.legs {
    if F64(leg) < setbacks(bends, at) {
      least = ((10.0 * setbacks(bends, at)).ceil() / 10.0).to_fixed(1)
      reasons.push("  Leg {at + 1}: {short(leg)} mm is too short. It takes {least} mm or more.")
    }
  }

  reasons
}

pub fn part_section(part: Part, bends: [SolvedBend]) -> Text {
  straights = List.filled_by(part.legs.size, at => F64(part.legs[at]) - setbacks(bends, at))
  var lines = "", reached = straights[0], low = F64(part.legs[0]), high = F64(part.legs[0])
  for at, bend in part.bends {
    found = bends[at]
    lines.add("\n  Bend {at + 1}: mark {reached.to_fixed(1)} and ")
    reached += found.arc.length
    lines.add("{reached.to_fixed(1)} mm, {short(bend.pipe)} mm pipe, ")
    lines.add("bend to {found.bend_to}° for {bend.angle}°")
    if bend.is_reversed { lines.add(", the other way") }

    meet = F64(bend.pipe) / 2.0 / (F64(found.bend_to - 180).to_radians() / 2.0).tan()
    if found.bend_to > 180 and straights[at] > meet and straights[at + 1] > meet {
      lines.add("\n    Its legs meet {meet.floor()} mm from the curve while it's held.")
    }

    reached += straights[at + 1]
    deductions = found.deductions.sorted_by(deduction => deduction)
    low += F64(part.legs[at + 1]) - deductions[deductions.size - 1]
    high += F64(part.legs[at + 1]) - deductions[0]
  }

  doubt = if bends.any(found => found.is_in_doubt) {
    "the tests leave this in doubt"
  } else {
    "could be {low.to_fixed(1)} to {high.to_fixed(1)}"
  }

  "Part {part.name}: cut a blank {reached.to_fixed(1)} mm long ({doubt}){lines}"
}

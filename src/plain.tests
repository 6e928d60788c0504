// The plain solver: one metal at a time, with no lanes and no clever searches. The tests compare
// the program with it, so it calls none of the program's functions.
import math { pi }
import ./batch { Batch, TestBend }
import ./metals { Family }
import ./units { Length, Millimetres, Tolerance, WholeAngle }

pub data Metal { strength: F32, hardening: F64 }

pub fn each_metal(families: [Family]) -> List<Metal> {
  families.flat_map(family => {
    family.strengths.map(strength => Metal { strength, hardening: family.hardening })
  })
}

// The 65,536ths of a bend that a metal keeps. It rounds where the lanes do, so they agree exactly.
pub fn kept(metal: Metal, surface_stretch: F64) -> Int {
  heights = List.filled_by(32, i => (F64(i) + 0.5) / 32.0)
  var stiffness = 0.0
  for height in heights { stiffness += height * height }

  var total = F32(0)
  for height in heights {
    flow = F32((height * surface_stretch).pow(metal.hardening) / surface_stretch)
    elastic = metal.strength * flow
    if F32(height) > elastic {
      total += (F32(height) - elastic) * F32(height / stiffness * 65_536.0)
    }
  }

  total.to_int() else panic("a share is finite")
}

pub fn stretch(thickness: Length, pipe: Length) -> F64 {
  F64(thickness.units) / F64(pipe.units + thickness.units)
}

// A metal may miss by 0.2 degrees more than the tolerance.
pub fn explains(metal: Metal, thickness: Length, tolerance: Tolerance, bend: TestBend) -> Bool {
  ends_at = bend.bent_to.units * kept(metal, stretch(thickness, bend.pipe))
  (ends_at - bend.sprang_to.units * 65_536).abs() <= (tolerance.units + 20) * 65_536
}

// Tries each whole degree in turn. 361 means that a full turn isn't enough.
pub fn overbend(share: Int, wanted: Int) -> Int {
  if share == 0 { return 361 }

  var best = 1
  for angle in 2..=361 {
    miss = (angle * share - wanted * 65_536).abs()
    if miss < (best * share - wanted * 65_536).abs() { best = angle }
  }

  best
}

// The lowest, the middle and the highest.
pub fn summary(values: [Int]) -> (Int, Int, Int) {
  sorted = values.sorted()
  (sorted[0], sorted[(sorted.size - 1) / 2], sorted[sorted.size - 1])
}

pub fn fitting(families: [Family], sheet: Batch) -> List<Metal> {
  each_metal(families).filter(metal => {
    sheet.tests.all(bend => explains(metal, sheet.thickness, sheet.tolerance, bend))
  })
}

// A pipe's table has the listed angles, and each other one that a part asks of it.
pub fn wanted_angles(sheet: Batch, pipe: Length) -> List<WholeAngle> {
  if sheet.parts.is_empty() { return sheet.angles }

  asked = sheet.parts.flat_map(part => part.bends).filter(bend => bend.pipe == pipe)
  List
    .filled_by(360, i => WholeAngle(i + 1))
    .filter(angle => sheet.angles.has(angle) or asked.any(bend => bend.angle == angle))
}

// For each of those angles, a summary of how far these metals have to be bent.
pub fn angles(candidates: [Metal], sheet: Batch, pipe: Length) -> List<(Int, Int, Int)> {
  shares = candidates.map(metal => kept(metal, stretch(sheet.thickness, pipe)))
  wanted_angles(sheet, pipe).map(wanted => summary(shares.map(share => overbend(share, wanted))))
}

// A finished curve's length, and how much of each leg it makes up, in millimetres.
pub data Arc { length: F64, setback: F64 }

pub fn arc(thickness: Length, pipe: Length, share: Int, wanted: Int) -> Arc {
  radius = (F64(pipe) + F64(thickness)) * 32_768.0 / F64(share)
  outside = radius + F64(thickness) / 2.0
  turn = pi * F64(wanted) / 180.0
  Arc {
    length: radius * turn,
    setback: if wanted >= 90 { outside } else { outside * turn.sin() / (1.0 + turn.cos()) },
  }
}

// What the middle metal keeps of a bend, or the less springy of the middle two.
pub fn middle_share(candidates: [Metal], thickness: Length, pipe: Length) -> Int {
  candidates.map(metal => kept(metal, stretch(thickness, pipe))).sorted()[candidates.size / 2]
}

// The inside radius that a pipe leaves, in micrometres. It's infinite if the sheet ends up flat.
pub fn inside_radius(candidates: [Metal], thickness: Length, pipe: Length) -> F64 {
  share = middle_share(candidates, thickness, pipe)
  F64(pipe.units + thickness.units) * 32_768.0 / F64(share) - F64(thickness.units) / 2.0
}

// Tries each tenth of a millimetre in turn.
pub fn pipe_for(candidates: [Metal], thickness: Length, radius: Length) -> Length? {
  for tenths in 1..=1_000_000 {
    pipe = Length(Millimetres.units(100 * tenths))
    if inside_radius(candidates, thickness, pipe) >= F64(radius.units) { return pipe }
  }

  none
}

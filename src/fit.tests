import sim
import ./plain
import ./samples
import ./units { Millimetres, Reading, WholeAngle }

fn expect_plain_fit(families: [Family], thickness: Length, tolerance: Tolerance, bend: TestBend) {
  chosen = select(families, explaining(families, thickness, tolerance, bend))
  expect plain.each_metal(chosen)
    == plain.each_metal(families).filter(metal => plain.explains(metal, thickness, tolerance, bend))
}

test "any test bend keeps the same metals as the plain solver" (
  thickness: Length,
  tolerance: Tolerance,
  bend: TestBend,
) {
  expect_plain_fit(metals.spread(3, 50), thickness, tolerance, bend)
}

test "a likely test bend, which keeps only some metals, keeps the plain solver's" {
  bend = TestBend { line: 1, pipe: each(6, 21.3, 114), bent_to: 90, sprang_to: each(40, 80, 87.5) }
  expect_plain_fit(metals.spread(5, each(64, 77)), 0.9, 1, bend)
}

test "a reading that's exactly the tolerance and the slack away still fits" {
  expect window(TestBend { line: 1, pipe: 20, bent_to: 64, sprang_to: 32 }, 0.8) == (31_744, 33_792)
  expect within([4, 5, 6, 7, 8], 5, 7).list() == [1, 2, 3]
}

test "nothing explains a sheet that closed further when it was let go" {
  bend = TestBend { line: 1, pipe: 20, bent_to: each(0.01, 90), sprang_to: each(96, 360) }
  expect explaining(metals.spread(5, 64), 0.9, 1, bend).is_empty()
}

// Honest tests would be called contradictory if the real metal fell in a gap of the catalogue.
test "a metal between the catalogue's is explained from readings to the nearest degree" (
  a: u8,
  b: u8,
) {
  set_time_limit(120s)
  metal = plain.Metal {
    strength: F32(0.001 + 0.015 * F64(a) / 255.0),
    hardening: 0.5 * F64(b) / 255.0,
  }

  families = metals.catalogue()
  var common = BitSet.new().complement(65 * 1024)
  bends: List<(Length, WholeAngle)> = [(6, 90), (33.7, 180), (114, 135)]
  for (pipe, bent_to) in bends {
    common.retain_all(explaining(families, 0.9, 1, samples.measure(metal, 0.9, pipe, bent_to)))
  }

  expect not common.is_empty()
}

// The lowest and the highest reading that are within `error` of the true angle.
fn furthest_readings(angle: F64, error: F64) -> List<Reading> {
  [(100.0 * (angle - error)).ceil(), (100.0 * (angle + error)).floor()].map(
    hundredths => Reading(Degrees.units(hundredths.to_int_clamped(0, 36_000)))
  )
}

// A metal that explains the furthest readings explains all those between them too.
test "one sheet's tests agree, wherever in the tolerance their readings fall" (a: u16, b: u16) {
  set_time_limit(120s)
  metal = plain.Metal {
    strength: F32(0.0006 * F64(45).pow(F64(a % 1000) / 999.0)),
    hardening: 0.5 * F64(b % 1000) / 999.0,
  }

  thickness = Length(Millimetres.units(300 + Sim.below(2700)))
  tolerance = Tolerance(Degrees.units(sim.one_of([50, 100, 400])))
  families = metals.catalogue()
  var common = BitSet.new().complement(metals.count(families))
  for _ in 0..3 {
    (pipe, bent_to) = (Length(Millimetres(4 + Sim.below(200))), 1 + Sim.below(360))
    ends_at = samples.released(metal, thickness, pipe, bent_to)

    // As README.md says, 1% of any springback past 20 degrees comes out of the tolerance.
    error = F64(tolerance) - max(F64(bent_to) - ends_at - 20.0, 0.0) / 100.0
    if error < 0.0 { continue }

    for sprang_to in furthest_readings(ends_at, error) {
      bend = TestBend { line: 1, pipe, bent_to: Reading(Degrees(bent_to)), sprang_to }
      common.retain_all(explaining(families, thickness, tolerance, bend))
    }
  }

  expect not common.is_empty()
}

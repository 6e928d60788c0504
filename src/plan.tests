import math { pi }
import ./plain { Metal }
import ./samples { measure, released }
import ./units { WholeAngle }

fn expect_plain_table(sheet: Batch, catalogue: [Family]) {
  candidates = plain.fitting(catalogue, sheet)
  plan = make(sheet, catalogue) catch _ {
    expect candidates.is_empty()
    return
  }

  expect plan.fitting == candidates.size
  for table in plan.tables {
    :allowed(found) = table.outcome else continue
    var rows = List<(Int, (Int, Int, Int))>(), too_springy = List<WholeAngle>()
    for i, angles in plain.angles(candidates, sheet, table.pipe) {
      wanted = plain.wanted_angles(sheet, table.pipe)[i]
      if angles.1 > 360 { too_springy.push(wanted) } else { rows.push((wanted, angles)) }
    }

    expect found.too_springy == too_springy
    expect found.rows.map(row => (Int(row.wanted), (row.low, Int(row.bend_to), row.high))) == rows
  }
}

test "generated batches get the plain solver's table" (_seed: u16) {
  catalogue = samples.small_catalogue()
  expect_plain_table(samples.any_batch(catalogue), catalogue)
}

test "batches whose parts ask for more angles get the plain solver's table" (_seed: u16) {
  catalogue = samples.small_catalogue()
  expect_plain_table(samples.any_batch_with_parts(catalogue), catalogue)
}

test "a real batch gets the plain solver's table, with the whole catalogue" {
  set_time_limit(120s)
  text = "thickness 0.9\nstretch 12%\npipes 6 12 60.3 400\ntest 12 90 87\ntest 60.3 120 107"
  expect make(batch.parse(text), metals.catalogue()).fitting > 0
  expect_plain_table(batch.parse(text), metals.catalogue())
}

// Strengths and hardenings from handbooks. None of these is in the catalogue.
table Real        | strength: F32 | hardening: F64 {
  mild_steel      | 0.00265       | 0.26
  stainless_steel | 0.0066        | 0.45
  soft_aluminium  | 0.0026        | 0.2
  hard_aluminium  | 0.0059        | 0.05
  soft_brass      | 0.0082        | 0.49
  spring_steel    | 0.011         | 0.03
}

test "after two tests, a real sheet ends within 1.5 degrees on a pipe that wasn't tested" {
  real = each(Real.all)
  metal = Metal { strength: real.strength, hardening: real.hardening }
  tests = [measure(metal, 1, 12, 180), measure(metal, 1, 60, 180)]
  angles: List<WholeAngle> = [10, 45, 90, 135, 180]
  sheet = Batch { thickness: 1, limit: 20, tolerance: 1, pipes: [20, 33.7], angles, tests }

  for table in make(sheet, metals.catalogue()).tables {
    :allowed(found) = table.outcome else panic("the pipe is large enough")
    expect found.rows.size == angles.size
    for row in found.rows {
      ends_at = released(metal, 1, table.pipe, row.bend_to)
      expect (ends_at - F64(row.wanted)).abs() <= 1.5

      share = plain.kept(metal, plain.stretch(1, table.pipe))
      expect row.low <= plain.overbend(share, row.wanted) <= row.high

      // The flat length is what was wrapped around the pipe, to within the angle's rounding.
      per_degree = pi * (F64(table.pipe) + 1.0) / 360.0
      expect (row.flat_length / per_degree - F64(row.bend_to)).abs() <= 0.6
    }
  }
}

// The sheet in the curve is what lay on the pipe at "bend to", to within the angle's rounding.
fn expect_lengths_match_angles(sheet: Batch, catalogue: [Family]) {
  plan = make(sheet, catalogue) catch _ { return }
  for table in plan.tables {
    :allowed(found) = table.outcome else continue
    per_degree = pi * (F64(table.pipe) + F64(sheet.thickness)) / 360.0
    for row in found.rows {
      expect (row.flat_length / per_degree - F64(row.bend_to)).abs() <= 0.500_001

      middle_radius = row.inside_radius + F64(sheet.thickness) / 2.0
      expect (middle_radius * pi * F64(row.wanted) / 180.0).is_near(row.flat_length, 1e-6)
    }
  }
}

test "a row's lengths are those of the bend that it gives" (_seed: u16) {
  catalogue = samples.small_catalogue()
  expect_lengths_match_angles(samples.any_batch(catalogue), catalogue)
}

test "a row's lengths match its angle when just two metals fit, which need 327 and 333 degrees" {
  sheet = batch.parse("""
    thickness 0.3
    stretch 20%
    tolerance 0.5
    pipes 114
    angles 90
    test 12 360 308.96
    test 33.7 90 62.07
    test 60.3 270 143.62
    test 6 270 247.15
    """)

  pair = [
    Family { hardening: 0.2421875, strengths: [0.00634907] },
    Family { hardening: 0.25, strengths: [0.00660833] },
  ]

  plan = make(sheet, pair)
  :allowed(found) = plan.tables[0].outcome else panic("the pipe is large enough")
  expect plan.fitting == 2 and found.rows[0].low == 327 and found.rows[0].high == 333
  expect_lengths_match_angles(sheet, pair)
}

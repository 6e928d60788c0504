import math { pi }
import ./samples

test "lengths agree with a drawing" {
  // The sheet is 2 thick, with an inside radius of 9 and an outside one of 11.
  angles = Summary { low: 1, middle: 1, high: 1 }
  corner = row_with_radius(2.0, 10.0, 90, angles)
  expect corner.inside_radius == 9.0 and corner.flat_length.is_near(5.0 * pi, 1e-9)

  // Each has two flat parts of 39, and the outside length of its legs follows from that.
  (wanted, leg) = each((60, 39.0 + 11.0 / F64(3).sqrt()), (90, 50.0), (135, 50.0), (180, 50.0))
  blank = 78.0 + 20.0 * pi * F64(wanted) / 360.0
  deduction = row_with_radius(2.0, 10.0, wanted, angles).deduction else panic("it has two legs")
  expect (2.0 * leg - deduction).is_near(blank, 1e-9)
  expect row_with_radius(2.0, 10.0, 181, angles).deduction is none
}

test "at every angle up to a U, the legs less the deduction make up the blank" {
  for wanted in 1..=180 {
    // The outer face runs level for 39, curves up at a radius of 11, and runs on for 39 more.
    turn = F64(wanted).to_radians()
    (across, up) = (11.0 * turn.sin(), 11.0 - 11.0 * turn.cos())
    leg = 39.0 + if wanted <= 90 { across - up / turn.tan() } else { 11.0 }

    row = row_with_radius(2.0, 10.0, wanted, Summary { low: 1, middle: 1, high: 1 })
    deduction = row.deduction else panic("it has two legs")
    expect (2.0 * leg - deduction).is_near(78.0 + 10.0 * turn, 1e-9)
  }
}

test "a deduction has a range until some metal needs more than a full turn" {
  sheet = samples.one_mm_batch()
  (most_lost, high) = each((49_152, 360), (49_200, 361), (whole, 361))
  sprung = Summary { low: 16_384, middle: 32_768, high: most_lost }
  row = table_row(sheet, 20, sprung, 90, Summary { low: 120, middle: 180, high })
  expect (row.deduction_range is none) == (high == 361)
}

// Works out the lengths in one row of a table, from how far the sheet springs back.
import ./batch { Batch }
import ./metals { Kept, whole }
import ./overbend { Summary, out_of_reach }
import ./units { Length, WholeAngle, half_turn }

// How to make one wanted angle on one pipe. Lengths are in millimetres.
pub data Row {
  wanted: WholeAngle,
  bend_to: WholeAngle,  // the middle one of the fitting metals' answers
  low: Int,
  high: Int,           // may be `out_of_reach`
  inside_radius: F64,  // after springing back
  flat_length: F64,    // of the sheet that's in the curve
  setback: F64,        // how much of each leg's outside length the curve makes up
  deduction: F64?,     // what to take off the sum of the legs' outside lengths, up to a U

  // The least and the greatest deduction among the fitting metals, if they can all make the bend.
  deduction_range: (F64, F64)? = none,
}

// The middle of the sheet keeps its length, so that's where the flat length is measured.
fn row_with_radius(thickness: F64, middle_radius: F64, wanted: WholeAngle, angles: Summary) -> Row {
  flat_length = middle_radius * F64(wanted).to_radians()

  // Up to 90 degrees, a leg is measured to the corner where the outer faces would meet. After that,
  // it's measured to the outside of the curve.
  setback = (middle_radius + thickness / 2.0) * (F64(min(wanted, 90)) / 2.0).to_radians().tan()

  Row {
    wanted,
    bend_to: angles.middle,
    low: angles.low,
    high: angles.high,
    inside_radius: middle_radius - thickness / 2.0,
    flat_length,
    setback,
    deduction: if wanted <= half_turn { 2.0 * setback - flat_length } else { none },
  }
}

// The radius of the sheet's middle, once a metal that loses this much of a bend has sprung back.
fn released_radius(sheet: Batch, pipe: Length, lost: Int) -> F64 {
  wrapped_radius = (F64(pipe) + F64(sheet.thickness)) / 2.0
  wrapped_radius / (F64(whole - lost) / F64(whole))
}

// `sprung` sums up how much of a bend the fitting metals lose on this pipe.
pub fn table_row(
  sheet: Batch,
  pipe: Length,
  sprung: Summary,
  wanted: WholeAngle,
  angles: Summary,
) -> Row {
  thickness = F64(sheet.thickness)
  row = row_with_radius(thickness, released_radius(sheet, pipe, sprung.middle), wanted, angles)
  if angles.high == out_of_reach { return row }

  // A deduction is linear in the radius, so the two extreme metals bound it. It grows with the
  // radius up to 114 degrees, and shrinks with it after that.
  tightest = row_with_radius(thickness, released_radius(sheet, pipe, sprung.low), wanted, angles)
  widest = row_with_radius(thickness, released_radius(sheet, pipe, sprung.high), wanted, angles)
  (some(one), some(other)) = (tightest.deduction, widest.deduction) else return row
  Row { ..row, deduction_range: (min(one, other), max(one, other)) }
}

// Sums up how much of a bend the metals lose. Lengths have to come from the same metal as the
// angles. Of two in the middle, that's the one that springs back less.
pub fn springback(shares: [Kept]) -> Summary {
  overbend.summarize(shares.map(kept => whole - kept))
}

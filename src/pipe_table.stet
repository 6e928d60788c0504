// Works out one pipe's table from the metals that fit the tests, or refuses the pipe.
import ./batch { Batch }
import ./geometry { Row }
import ./metals { Family, Kept, whole }
import ./overbend { Summary, answers, out_of_reach }
import ./stretch_limit { overstretches }
import ./units { Degrees, Length, Tolerance, WholeAngle, full_turn }

pub type Outcome = refused | allowed(Table)

pub data Table {
  rows: List<Row>,
  too_springy: List<WholeAngle>,  // most of the metals would take more than a full turn
  needs_a_test: Bool,  // some angle is in doubt, and this pipe hasn't been tested near it
}

// One of the batch's pipes, and its table unless it's refused.
pub data PipeTable { pipe: Length, outcome: Outcome }

// Most of the metals need more than a full turn.
pub spec fn is_too_springy(shares: [Kept], wanted: WholeAngle) -> Bool {
  2 * answers(shares, wanted).count(angle => angle > full_turn) > shares.size
}

// Each angle is either too springy or has a row, in order. A row's "bend to" is the middle one of
// the metals' answers, and its range runs from the lowest to the highest.
pub spec fn is_table_of(found: Table, shares: [Kept], angles: [WholeAngle]) -> Bool {
  found.too_springy == angles.filter(wanted => is_too_springy(shares, wanted))
    and found.rows.map(row => row.wanted)
      == angles.filter(wanted => not is_too_springy(shares, wanted))
    and every row in found.rows {
      overbend.is_summary(row.low, row.bend_to, row.high, answers(shares, row.wanted))
    }
}

// Every test on this pipe ended at under half of the angle.
spec fn is_beyond_tests(sheet: Batch, pipe: Length, wanted: WholeAngle) -> Bool {
  every bend in sheet.tests { bend.pipe != pipe or bend.sprang_to * 2 < Degrees(wanted) }
}

// Beyond the tests, some metal can make an angle that's too springy for most, or a row's range
// reaches over twice the tolerance from its "bend to".
pub spec fn is_unsettled(found: Table, shares: [Kept], sheet: Batch, pipe: Length) -> Bool {
  has_long_shot = any wanted in found.too_springy {
    is_beyond_tests(sheet, pipe, wanted)
      and any angle in answers(shares, wanted) { angle <= full_turn }
  }

  has_wide_row = any row in found.rows {
    leeway = 2 * sheet.tolerance.units / Degrees(1).units  // in whole degrees
    is_beyond_tests(sheet, pipe, row.wanted)
      and (row.low < row.bend_to - leeway or row.high > row.bend_to + leeway)
  }

  has_long_shot or has_wide_row
}

// Bent to any row's angle, some one of the metals ends within half a degree of what was wanted.
pub spec fn is_on_target(found: Table, shares: [Kept]) -> Bool {
  every row in found.rows {
    any kept in shares { 2 * overbend.miss(kept, row.bend_to, row.wanted) <= whole }
  }
}

// What each fitting metal keeps of a bend on this pipe.
pub fn shares_on(fitting: [Family], thickness: Length, pipe: Length) -> List<Kept> {
  metals.kept_shares(fitting, units.surface_stretch(thickness, pipe))
}

// Some metal can make an angle that's too springy for most, or some metal's answer is further from
// the middle one than two readings could differ.
fn is_in_doubt(angles: Summary, tolerance: Tolerance) -> Bool {
  if angles.middle == out_of_reach { return angles.low < out_of_reach }
  Degrees(max(angles.high - angles.middle, angles.middle - angles.low)) > tolerance * 2
}

// The angle is in doubt, and no test on this pipe got even halfway to it.
fn calls_for_a_test(sheet: Batch, pipe: Length, wanted: WholeAngle, angles: Summary) -> Bool {
  is_in_doubt(angles, sheet.tolerance)
    and not sheet.tests.any(bend => bend.pipe == pipe and bend.sprang_to * 2 >= Degrees(wanted))
}

fn table_for(shares: [Kept], sheet: Batch, pipe: Length, wanted_angles: [WholeAngle]) -> Table {
  claim is_table_of(result, shares, wanted_angles)
  claim is_on_target(result, shares)
  claim result.needs_a_test == is_unsettled(result, shares, sheet, pipe)

  sprung = geometry.springback(shares)
  var rows = List<Row>()
  var too_springy = List<WholeAngle>()
  var needs_a_test = false
  for wanted in wanted_angles {
    angles = overbend.summarize(overbend.search_all(shares, wanted))

    // The code looks at the middle answer, where the claim counts the metals.
    proof overbend.middle_sides_with_most(angles, answers(shares, wanted), full_turn)

    // So the two leave out the same angles.
    prove (angles.middle == out_of_reach) == is_too_springy(shares, wanted)
    if angles.middle == out_of_reach {
      too_springy.push(wanted)
    } else {
      rows.push(geometry.table_row(sheet, pipe, sprung, wanted, angles))
    }

    needs_a_test = needs_a_test or calls_for_a_test(sheet, pipe, wanted, angles)
  }

  Table { rows, too_springy, needs_a_test }
}

pub fn outcome(fitting: [Family], sheet: Batch, pipe: Length, angles: [WholeAngle]) -> Outcome {
  claim (result is :refused) == overstretches(sheet.thickness, sheet.limit, pipe)
  claim if result is :allowed(found) {
    shares = shares_on(fitting, sheet.thickness, pipe)
    is_table_of(found, shares, angles)
      and is_on_target(found, shares)
      and found.needs_a_test == is_unsettled(found, shares, sheet, pipe)
  }

  if not stretch_limit.is_allowed(sheet.thickness, sheet.limit, pipe) { return :refused }

  :allowed(table_for(shares_on(fitting, sheet.thickness, pipe), sheet, pipe, angles))
}

// The row that this pipe's table would have for one angle, or none if the sheet is too springy.
pub fn single_row(fitting: [Family], sheet: Batch, pipe: Length, wanted: WholeAngle) -> Row? {
  proved require not overstretches(sheet.thickness, sheet.limit, pipe)
  claim (result is none) == is_too_springy(shares_on(fitting, sheet.thickness, pipe), wanted)
  claim if result is some(row) {
    angles = answers(shares_on(fitting, sheet.thickness, pipe), wanted)
    overbend.is_summary(row.low, row.bend_to, row.high, angles)
  }

  table_for(shares_on(fitting, sheet.thickness, pipe), sheet, pipe, [wanted]).rows.first()
}

// Works out one pipe's table from the metals that fit the tests, or refuses the pipe.
import ./batch { Batch }
import ./geometry { Row }
import ./metals { Family, Kept, whole }
import ./overbend { answers, out_of_reach }
import ./stretch_limit { overstretches }
import ./units { Length, WholeAngle, full_turn }

pub type Outcome = refused | allowed(Table)

pub data Table {
  rows: List<Row>,
  too_springy: List<WholeAngle>,  // most of the metals would take more than a full turn
  long_shots: List<WholeAngle>,   // those of `too_springy` that some metal can make
}

// One of the batch's pipes, and its table unless it's refused.
pub data PipeTable { pipe: Length, outcome: Outcome }

// Most of the metals need more than a full turn.
pub spec fn is_too_springy(shares: [Kept], wanted: WholeAngle) -> Bool {
  2 * answers(shares, wanted).count(angle => angle > full_turn) > shares.size
}

// Each angle is either too springy or has a row, in order. A row's "bend to" is the middle one of
// the metals' answers, and its range runs from the lowest to the highest.
pub spec fn is_table_of(found: Table, shares: [Kept], angles: [WholeAngle]) -> Bool {
  found.too_springy == angles.filter(wanted => is_too_springy(shares, wanted))
    and found.rows.map(row => row.wanted)
      == angles.filter(wanted => not is_too_springy(shares, wanted))
    and every row in found.rows {
      overbend.is_summary(row.low, row.bend_to, row.high, answers(shares, row.wanted))
    }
}

// An angle is a long shot exactly when it's too springy for most of the metals, but not for all.
spec fn has_long_shots_of(found: Table, shares: [Kept]) -> Bool {
  found.long_shots == found.too_springy.filter(wanted => any angle in answers(shares, wanted) {
    angle <= full_turn
  })
}

// Bent to any row's angle, some one of the metals ends within half a degree of what was wanted.
pub spec fn is_on_target(found: Table, shares: [Kept]) -> Bool {
  every row in found.rows {
    any kept in shares { 2 * overbend.miss(kept, row.bend_to, row.wanted) <= whole }
  }
}

// What each fitting metal keeps of a bend on this pipe.
pub fn shares_on(fitting: [Family], thickness: Length, pipe: Length) -> List<Kept> {
  metals.kept_shares(fitting, units.surface_stretch(thickness, pipe))
}

fn table_for(shares: [Kept], sheet: Batch, pipe: Length, wanted_angles: [WholeAngle]) -> Table {
  claim is_table_of(result, shares, wanted_angles)
  claim is_on_target(result, shares)
  claim has_long_shots_of(result, shares)

  sprung = geometry.springback(shares)
  var rows = List<Row>()
  var too_springy = List<WholeAngle>()
  var long_shots = List<WholeAngle>()
  for wanted in wanted_angles {
    angles = overbend.summarize(overbend.search_all(shares, wanted))

    // The code looks at the middle answer, where the claim counts the metals.
    proof overbend.middle_sides_with_most(angles, answers(shares, wanted), full_turn)

    // So the two leave out the same angles.
    prove (angles.middle == out_of_reach) == is_too_springy(shares, wanted)
    if angles.middle == out_of_reach {
      too_springy.push(wanted)
      if angles.low < out_of_reach { long_shots.push(wanted) }
    } else {
      rows.push(geometry.table_row(sheet, pipe, sprung, wanted, angles))
    }
  }

  Table { rows: rows, too_springy, long_shots }
}

pub fn outcome(fitting: [Family], sheet: Batch, pipe: Length, angles: [WholeAngle]) -> Outcome {
  claim (result is :refused) == overstretches(sheet.thickness, sheet.limit, pipe)
  claim if result is :allowed(found) {
    shares = shares_on(fitting, sheet.thickness, pipe)
    is_table_of(found, shares, angles) and is_on_target(found, shares)
  }

  if not stretch_limit.is_allowed(sheet.thickness, sheet.limit, pipe) { return :refused }

  :allowed(table_for(shares_on(fitting, sheet.thickness, pipe), sheet, pipe, angles))
}

// The row that this pipe's table would have for one angle, or none if the sheet is too springy.
pub fn single_row(fitting: [Family], sheet: Batch, pipe: Length, wanted: WholeAngle) -> Row? {
  proved require not overstretches(sheet.thickness, sheet.limit, pipe)
  claim (result is none) == is_too_springy(shares_on(fitting, sheet.thickness, pipe), wanted)
  claim if result is some(row) {
    angles = answers(shares_on(fitting, sheet.thickness, pipe), wanted)
    overbend.is_summary(row.low, row.bend_to, row.high, angles)
  }

  table_for(shares_on(fitting, sheet.thickness, pipe), sheet, pipe, [wanted]).rows.first()
}

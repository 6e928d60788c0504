// Lays out a part from the rows of its pipes' tables, or finds why it can't be made.
import ./batch { Part, PartBend }
import ./marks { Blank, Curve, ShortLeg, Tenths, picometres }
import ./plan { Bend, Former }

pub type Obstacle = refused_pipe | too_springy
pub data BlockedBend { position: Size, obstacle: Obstacle }

// `rows` has the table's row for each of the part's bends. `could_be` runs from the shortest blank
// that the fitting metals could need to the longest, unless one of them can't make some bend.
pub data Pattern { rows: List<Bend>, blank: Blank, could_be: (Tenths, Tenths)? }

pub type Layout = blocked(List<BlockedBend>) | too_short(List<ShortLeg>) | laid_out(Pattern)

// Fails with an Obstacle if the table has no row for this bend.
fn row_for(bend: PartBend, formers: [Former]) -> Bend {
  former = formers.first_where(former => former.pipe == bend.pipe)
    else panic("a part uses only the batch's pipes")
  :allowed(found) = former.outcome else fail Obstacle.refused_pipe
  found.bends.first_where(row => row.wanted == bend.angle) else fail Obstacle.too_springy
}

fn curve_of(row: Bend) -> Curve {
  Curve { length: picometres(row.flat_length), setback: picometres(row.setback) }
}

// `length` is the blank's with the rows' own deductions, before it's rounded.
fn blank_range(length: i128, rows: [Bend]) -> (Tenths, Tenths)? {
  var shortest = length, longest = length
  for row in rows {
    deduction = row.deduction else panic("a part's bends go up to a U")
    (least, greatest) = try row.deduction_range
    shortest -= picometres(greatest - deduction)
    longest += picometres(deduction - least)
  }

  (marks.nearest_tenth(shortest), marks.nearest_tenth(longest))
}

pub fn make(part: Part, formers: [Former]) -> Layout {
  var rows = List<Bend>(), blocked = List<BlockedBend>()
  for position, bend in part.bends {
    rows.push(row_for(bend, formers)) catch obstacle {
      blocked.push(BlockedBend { position, obstacle })
    }
  }

  if not blocked.is_empty() { return :blocked(blocked) }

  curves = rows.map(curve_of)
  short_legs = marks.short_legs(part.legs, curves)
  if not short_legs.is_empty() { return :too_short(short_legs) }

  :laid_out(Pattern {
    rows,
    blank: marks.mark_out(part.legs, curves),
    could_be: blank_range(marks.exact_length(part.legs, curves), rows),
  })
}

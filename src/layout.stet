// Lays out a part from the rows of its pipes' tables, or finds why it can't be made.
import ./batch { Part, PartBend }
import ./marks { Blank, Curve, ShortLeg, picometres }
import ./plan { Bend, Former }

pub type Obstacle = refused_pipe | too_springy
pub data BlockedBend { position: Size, obstacle: Obstacle }

// `rows` has the table's row for each of the part's bends.
pub data Pattern { rows: List<Bend>, blank: Blank }

pub type Layout = blocked(List<BlockedBend>) | too_short(List<ShortLeg>) | laid_out(Pattern)

// Fails with an Obstacle if the table has no row for this bend.
fn row_for(bend: PartBend, formers: [Former]) -> Bend {
  former = formers.first_where(former => former.pipe == bend.pipe)
    else panic("a part uses only the batch's pipes")
  :allowed(found) = former.outcome else fail Obstacle.refused_pipe
  found.bends.first_where(row => row.wanted == bend.angle) else fail Obstacle.too_springy
}

fn curve_of(row: Bend) -> Curve {
  Curve { length: picometres(row.flat_length), setback: picometres(row.setback) }
}

pub fn make(part: Part, formers: [Former]) -> Layout {
  var rows = List<Bend>(), blocked = List<BlockedBend>()
  for position, bend in part.bends {
    rows.push(row_for(bend, formers)) catch obstacle {
      blocked.push(BlockedBend { position, obstacle })
    }
  }

  if not blocked.is_empty() { return :blocked(blocked) }

  curves = rows.map(curve_of)
  short_legs = marks.short_legs(part.legs, curves)
  if not short_legs.is_empty() { return :too_short(short_legs) }

  :laid_out(Pattern { rows, blank: marks.mark_out(part.legs, curves) })
}

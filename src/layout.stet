// Lays out a part from the rows of its pipes' tables, or finds why it can't be made.
import ./batch { Part, PartBend }
import ./geometry { Row }
import ./marks { Arc, Blank, ShortLeg, Tenths, picometres }
import ./pipe_table { PipeTable }
import ./units { Length, WholeAngle, half_turn }

pub type Obstacle = refused_pipe | too_springy
pub data BlockedBend { position: Size, obstacle: Obstacle }

pub data Pattern {
  rows: List<Row>,  // the table's row for each of the part's bends
  blank: Blank,
  could_be: (Tenths, Tenths)?,  // the blank's range, unless some metal can't make a bend
  legs_meet: List<Int?>,        // for each bend whose legs collide, how many whole millimetres out
}

pub type Layout = blocked(List<BlockedBend>) | too_short(List<ShortLeg>) | laid_out(Pattern)

// The row is in the table of this bend's pipe, and is for this bend's angle.
pub spec fn is_row_for(row: Row, bend: PartBend, tables: [PipeTable]) -> Bool {
  row.wanted == bend.angle and any table in tables {
    table.pipe == bend.pipe
      and table.outcome is :allowed(found)
      and any other in found.rows { identical(other, row) }
  }
}

// Fails with an Obstacle if the table has no row for this bend.
fn row_for(bend: PartBend, tables: [PipeTable]) -> Row {
  claim if succeeds { is_row_for(result, bend, tables) }

  table = tables.first_where(table => table.pipe == bend.pipe)
    else panic("a part uses only the batch's pipes")
  :allowed(found) = table.outcome else fail Obstacle.refused_pipe
  found.rows.first_where(row => row.wanted == bend.angle) else fail Obstacle.too_springy
}

fn arc_of(row: Row) -> Arc {
  Arc { length: picometres(row.flat_length), setback: picometres(row.setback) }
}

// `length` is the blank's with the rows' own deductions, before it's rounded.
fn blank_range(length: i128, rows: [Row]) -> (Tenths, Tenths)? {
  var shortest = length, longest = length
  for row in rows {
    deduction = row.deduction else panic("a part's bends go up to a U")
    (least, greatest) = try row.deduction_range
    shortest -= picometres(greatest - deduction)
    longest += picometres(deduction - least)
  }

  (marks.nearest_tenth(shortest), marks.nearest_tenth(longest))
}

// Held past a U, two legs close in. They meet unless the shorter one's straight ends first.
fn meeting_distance(pipe: Length, bend_to: WholeAngle, shorter_straight: Int) -> Int? {
  if bend_to <= half_turn { return none }

  half_excess = (F64(bend_to - half_turn) / 2.0).to_radians()
  distance = picometres(F64(pipe) / 2.0 / half_excess.tan())
  if shorter_straight > distance { distance / marks.per_millimetre } else { none }
}

// Each bend has its own table's row, and with those rows' arcs the blank makes the part.
pub spec fn is_pattern_of(pattern: Pattern, part: Part, tables: [PipeTable]) -> Bool {
  pattern.rows.size == part.bends.size
    and (every at, bend in part.bends { is_row_for(pattern.rows[at], bend, tables) })
    and marks.is_true_to(pattern.blank, part.legs, pattern.rows.map(arc_of))
}

pub fn make(part: Part, tables: [PipeTable]) -> Layout {
  claim if result is :laid_out(pattern) { is_pattern_of(pattern, part, tables) }

  var rows = List<Row>(), blocked = List<BlockedBend>()
  for position, bend in part.bends {
    invariant if blocked.is_empty() {
      rows.size == position and every at, row in rows { is_row_for(row, part.bends[at], tables) }
    }

    rows.push(row_for(bend, tables)) catch obstacle {
      blocked.push(BlockedBend { position, obstacle })
    }
  }

  if not blocked.is_empty() { return :blocked(blocked) }

  arcs = rows.map(arc_of)
  short_legs = marks.short_legs(part.legs, arcs)
  if not short_legs.is_empty() { return :too_short(short_legs) }

  straights = marks.straights(part.legs, arcs)
  legs_meet = List.filled_by(rows.size, at => {
    meeting_distance(part.bends[at].pipe, rows[at].bend_to, min(straights[at], straights[at + 1]))
  })

  :laid_out(Pattern {
    rows,
    blank: marks.mark_out(part.legs, arcs),
    could_be: blank_range(marks.exact_length(part.legs, arcs), rows),
    legs_meet,
  })
}

// Places a part's curves along its blank. Each mark is rounded from its own exact distance to the
// edge, so errors don't build up from bend to bend.
import ./units { Length }

// Billionths of a millimetre. Whole numbers of them add up exactly, and they're just coarse enough
// to drop the noise in a tangent, so curves that exactly touch are seen to.
pub type Picometres = Int where it >= 0
pub const per_millimetre = 1_000_000_000
const per_tenth = per_millimetre / 10
const per_micrometre = per_millimetre / 1000

pub fn picometres(millimetres: F64) -> Picometres {
  (millimetres * F64(per_millimetre)).round().to_int(low: 0)
    else panic("a bend's lengths are a few times its pipe's at most")
}

// Millimetres, as they're printed.
pub type Tenths = Decimal(1)

pub fn nearest_tenth(length: i128) -> Tenths {
  Tenths.units(Int((length + per_tenth / 2).floor_div(per_tenth)))
}

// A curve has `length` of sheet in it, and makes up `setback` of each of its two legs.
pub data Curve { length: Picometres, setback: Picometres }

// How much of a leg the curves at its ends make up.
fn curved(curves: [Curve], leg: Size) -> Picometres {
  before = if leg > 0 { curves[leg - 1].setback } else { 0 }
  after = if leg < curves.size { curves[leg].setback } else { 0 }
  before + after
}

// What's left of each leg between its curves. It's negative if the leg is too short.
pub fn straights(legs: [Length], curves: [Curve]) -> List<Int> {
  require legs.size == curves.size + 1

  List.filled_by(legs.size, at => legs[at].units * per_micrometre - curved(curves, at))
}

pub fn exact_length(legs: [Length], curves: [Curve]) -> i128 {
  straights(legs, curves).sum(straight => i128(straight)) + curves.sum(curve => i128(curve.length))
}

pub data ShortLeg { position: Size, least: Tenths }

pub fn short_legs(legs: [Length], curves: [Curve]) -> List<ShortLeg> {
  var found = List<ShortLeg>()
  for position, straight in straights(legs, curves) {
    if straight < 0 {
      least = Tenths.units(curved(curves, position).ceil_div(per_tenth))
      found.push(ShortLeg { position, least })
    }
  }

  found
}

// Where a curve starts and ends, from the first leg's free edge.
pub data Marks { start: Tenths, end: Tenths }

pub data Blank { length: Tenths, marks: List<Marks> }

// No leg may be too short.
pub fn mark_out(legs: [Length], curves: [Curve]) -> Blank {
  flats = straights(legs, curves)
  var marks = List<Marks>(), reached = i128(flats[0])
  for at, curve in curves {
    end = reached + curve.length
    marks.push(Marks { start: nearest_tenth(reached), end: nearest_tenth(end) })
    reached = end + flats[at + 1]
  }

  Blank { length: nearest_tenth(reached), marks }
}

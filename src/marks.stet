// Places a part's curves along its blank. Each mark is rounded from its own exact distance to the
// edge, so errors don't build up from bend to bend.
import ./units { Length }

// Billionths of a millimetre. Whole numbers of them add up exactly, and they're just coarse enough
// to drop the noise in a tangent, so curves that exactly touch are seen to.
pub type Picometres = Int where it >= 0
pub const per_millimetre = 1_000_000_000
const per_tenth = per_millimetre / 10
const per_micrometre = per_millimetre / 1000

pub fn picometres(millimetres: F64) -> Picometres {
  (millimetres * F64(per_millimetre)).round().to_int(low: 0)
    else panic("a bend's lengths are a few times its pipe's at most")
}

// Millimetres, as they're printed.
pub type Tenths = Decimal(1)

pub fn nearest_tenth(length: i128) -> Tenths {
  Tenths.units(Int((length + per_tenth / 2).floor_div(per_tenth)))
}

// A curve has `length` of sheet in it, and makes up `setback` of each of its two legs.
pub data Curve { length: Picometres, setback: Picometres }

// How much of a leg the curves at its ends make up.
fn curved(curves: [Curve], leg: Size) -> Picometres {
  before = if leg > 0 { curves[leg - 1].setback } else { 0 }
  after = if leg < curves.size { curves[leg].setback } else { 0 }
  before + after
}

spec fn setback_at(curves: [Curve], position: Int) -> Int {
  if curves.get(position) is some(curve) { curve.setback } else { 0 }
}

// How long a leg is, in picometres, if it has this much straight sheet between its curves.
spec fn measured(curves: [Curve], leg: Int, straight: Int) -> Int {
  setback_at(curves, leg - 1) + straight + setback_at(curves, leg)
}

// A leg of this many micrometres can't hold its curves.
spec fn is_too_short(curves: [Curve], leg: Int, micrometres: Int) -> Bool {
  1_000_000 * micrometres < measured(curves, leg, 0)
}

pub spec fn has_room(legs: [Length], curves: [Curve]) -> Bool {
  every at, leg in legs { not is_too_short(curves, at, leg.units) }
}

// What's left of each leg between its curves. It's negative if the leg is too short.
pub fn straights(legs: [Length], curves: [Curve]) -> List<Int> {
  require legs.size == curves.size + 1
  claim result.size == legs.size
  claim every at, leg in legs { measured(curves, at, result[at]) == 1_000_000 * leg.units }

  List.filled_by(legs.size, at => legs[at].units * per_micrometre - curved(curves, at))
}

pub fn exact_length(legs: [Length], curves: [Curve]) -> i128 {
  straights(legs, curves).sum(straight => i128(straight)) + curves.sum(curve => i128(curve.length))
}

pub data ShortLeg { position: Size, least: Tenths }

pub fn short_legs(legs: [Length], curves: [Curve]) -> List<ShortLeg> {
  claim result.is_empty() == has_room(legs, curves)

  // A leg that's named is too short. Its least would do, and 0.1 mm less wouldn't.
  claim every named in result {
    legs.get(named.position) is some(leg)
      and is_too_short(curves, named.position, leg.units)
      and not is_too_short(curves, named.position, 100 * named.least.units)
      and is_too_short(curves, named.position, 100 * named.least.units - 100)
  }

  var found = List<ShortLeg>()
  for position, straight in straights(legs, curves) {
    if straight < 0 {
      least = Tenths.units(curved(curves, position).ceil_div(per_tenth))
      found.push(ShortLeg { position, least })
    }
  }

  found
}

// Where a curve starts and ends, from the first leg's free edge.
pub data Marks { start: Tenths, end: Tenths }

pub data Blank { length: Tenths, marks: List<Marks> }

// These are in picometres.
spec fn is_within_a_tenth(made: Int, wanted: Int) -> Bool { (made - wanted).abs() < 100_000_000 }

// A leg that's straight from one place on the blank to another comes out as it was asked for.
spec fn is_true_leg(curves: [Curve], leg: Int, asked: Length, from: Tenths, to: Tenths) -> Bool {
  straight = 100_000_000 * (to.units - from.units)
  straight >= 0 and is_within_a_tenth(measured(curves, leg, straight), 1_000_000 * asked.units)
}

spec fn start_of_leg(marks: [Marks], leg: Int) -> Tenths {
  if marks.get(leg - 1) is some(before) { before.end } else { 0 }
}

// Cut and marked like this, every leg and curve comes out within 0.1 mm, and no mark runs backwards
// or off the blank.
pub spec fn is_true_to(blank: Blank, legs: [Length], curves: [Curve]) -> Bool {
  blank.marks.size == curves.size
    and (every at, marked in blank.marks {
      0 <= marked.start <= marked.end <= blank.length
        and is_within_a_tenth(
          100_000_000 * (marked.end.units - marked.start.units),
          curves[at].length,
        )
    })
    and every at, leg in legs {
      end = if blank.marks.get(at) is some(after) { after.start } else { blank.length }
      is_true_leg(curves, at, leg, start_of_leg(blank.marks, at), end)
    }
}

pub fn mark_out(legs: [Length], curves: [Curve]) -> Blank {
  proved require has_room(legs, curves)
  claim is_true_to(result, legs, curves)

  flats = straights(legs, curves)
  var marks = List<Marks>(), reached = i128(flats[0])
  for at, curve in curves {
    end = reached + curve.length
    marks.push(Marks { start: nearest_tenth(reached), end: nearest_tenth(end) })
    reached = end + flats[at + 1]
  }

  Blank { length: nearest_tenth(reached), marks }
}

// Places a part's arcs, which are the curved sheet in its bends, along its blank. Each mark is
// rounded from its own exact distance to the edge, so errors don't build up from bend to bend.
//
// The claims have their own numbers on purpose, so that they don't follow a slip in the constants.
// A micrometre is 1_000_000 picometres, and 0.1 mm is 100 micrometres or 100_000_000 picometres.
import ./units { Length }

// Billionths of a millimetre. Whole numbers of them add up exactly, and they're just coarse enough
// to drop the noise in a tangent, so arcs that exactly touch are seen to.
pub type Picometres = Int where it >= 0
pub const per_millimetre = 1_000_000_000
const per_tenth = per_millimetre / 10
const per_micrometre = per_millimetre / 1000

pub fn picometres(millimetres: F64) -> Picometres {
  (millimetres * F64(per_millimetre)).round().to_int(low: 0)
    else panic("a bend's lengths are a few times its pipe's at most")
}

// Millimetres, as they're printed.
pub type Tenths = Decimal(1)

pub fn nearest_tenth(length: i128) -> Tenths {
  Tenths.units(Int((length + per_tenth / 2).floor_div(per_tenth)))
}

// An arc has `length` of sheet in it, and makes up `setback` of each of its two legs.
pub data Arc { length: Picometres, setback: Picometres }

// How much of a leg the arcs at its ends make up.
fn setbacks(arcs: [Arc], leg: Size) -> Picometres {
  before = if leg > 0 { arcs[leg - 1].setback } else { 0 }
  after = if leg < arcs.size { arcs[leg].setback } else { 0 }
  before + after
}

spec fn setback_at(arcs: [Arc], position: Int) -> Int {
  if arcs.get(position) is some(arc) { arc.setback } else { 0 }
}

// How long a leg is, in picometres, if it has this much straight sheet between its arcs.
spec fn measured(arcs: [Arc], leg: Int, straight: Int) -> Int {
  setback_at(arcs, leg - 1) + straight + setback_at(arcs, leg)
}

// A leg of this many micrometres can't hold its arcs.
spec fn is_too_short(arcs: [Arc], leg: Int, micrometres: Int) -> Bool {
  1_000_000 * micrometres < measured(arcs, leg, 0)
}

pub spec fn has_room(legs: [Length], arcs: [Arc]) -> Bool {
  every at, leg in legs { not is_too_short(arcs, at, leg.units) }
}

// What's left of each leg between its arcs. It's negative if the leg is too short.
pub fn straights(legs: [Length], arcs: [Arc]) -> List<Int> {
  require legs.size == arcs.size + 1
  claim result.size == legs.size
  claim every at, leg in legs { measured(arcs, at, result[at]) == 1_000_000 * leg.units }

  List.filled_by(legs.size, at => legs[at].units * per_micrometre - setbacks(arcs, at))
}

pub fn exact_length(legs: [Length], arcs: [Arc]) -> i128 {
  straights(legs, arcs).sum(straight => i128(straight)) + arcs.sum(arc => i128(arc.length))
}

pub data ShortLeg { position: Size, least: Tenths }

pub fn short_legs(legs: [Length], arcs: [Arc]) -> List<ShortLeg> {
  claim result.is_empty() == has_room(legs, arcs)

  // A leg that's named is too short. Its least would do, and 0.1 mm less wouldn't.
  claim every named in result {
    legs.get(named.position) is some(leg)
      and is_too_short(arcs, named.position, leg.units)
      and not is_too_short(arcs, named.position, 100 * named.least.units)
      and is_too_short(arcs, named.position, 100 * named.least.units - 100)
  }

  var found = List<ShortLeg>()
  for position, straight in straights(legs, arcs) {
    if straight < 0 {
      least = Tenths.units(setbacks(arcs, position).ceil_div(per_tenth))
      found.push(ShortLeg { position, least })
    }
  }

  found
}

// Where an arc starts and ends, from the first leg's free edge.
pub data Marks { start: Tenths, end: Tenths }

pub data Blank { length: Tenths, marks: List<Marks> }

// These are in picometres.
spec fn is_within_a_tenth(made: Int, wanted: Int) -> Bool { (made - wanted).abs() < 100_000_000 }

// A leg that's straight from one place on the blank to another comes out as it was asked for.
spec fn is_true_leg(arcs: [Arc], leg: Int, asked: Length, from: Tenths, to: Tenths) -> Bool {
  straight = 100_000_000 * (to.units - from.units)
  straight >= 0 and is_within_a_tenth(measured(arcs, leg, straight), 1_000_000 * asked.units)
}

spec fn start_of_leg(marks: [Marks], leg: Int) -> Tenths {
  if marks.get(leg - 1) is some(before) { before.end } else { 0 }
}

// Cut and marked like this, every leg and arc comes out within 0.1 mm, and no mark runs backwards
// or off the blank.
pub spec fn is_true_to(blank: Blank, legs: [Length], arcs: [Arc]) -> Bool {
  blank.marks.size == arcs.size
    and (every at, marked in blank.marks {
      0 <= marked.start <= marked.end <= blank.length
        and is_within_a_tenth(
          100_000_000 * (marked.end.units - marked.start.units),
          arcs[at].length,
        )
    })
    and every at, leg in legs {
      end = if blank.marks.get(at) is some(after) { after.start } else { blank.length }
      is_true_leg(arcs, at, leg, start_of_leg(blank.marks, at), end)
    }
}

pub fn mark_out(legs: [Length], arcs: [Arc]) -> Blank {
  proved require has_room(legs, arcs)
  claim is_true_to(result, legs, arcs)

  flats = straights(legs, arcs)
  var marks = List<Marks>(), reached = i128(flats[0])
  for at, arc in arcs {
    end = reached + arc.length
    marks.push(Marks { start: nearest_tenth(reached), end: nearest_tenth(end) })
    reached = end + flats[at + 1]
  }

  Blank { length: nearest_tenth(reached), marks }
}

// Finds the metals that explain a batch's test bends. A set of metals holds their positions in the
// catalogue.
import bitset { BitSet }
import ./agreement { Disagreement, Opponents }
import ./batch { Batch, TestBend }
import ./metals { Family, Kept, Metal, members_of, whole }
import ./units { Degrees, Length, Tolerance }

const word_bits = 64

// The real metal lies between the catalogue's, so theirs may miss a reading by this much more than
// the tolerance. It's under a quarter of a degree, so two readings that are half a degree too far
// apart still contradict each other.
const slack: Degrees = 0.2

// Bent as the test was, this metal ends within the tolerance and the slack of the reading.
pub spec fn explains(
  metal: Metal,
  thickness: Length,
  tolerance: Tolerance,
  bend: TestBend,
) -> Bool {
  kept = metal.share(units.surface_stretch(thickness, bend.pipe))
  (kept * bend.bent_to.units - whole * bend.sprang_to.units).abs()
    <= whole * (tolerance.units + slack.units)
}

// The slack hides no contradiction that a protractor could show. The 50 is half a degree, and on
// purpose isn't worked out from `slack`.
pub proof fn distant_repeats_contradict(
  metal: Metal,
  thickness: Length,
  tolerance: Tolerance,
  first: TestBend,
  second: TestBend,
) {
  require first.pipe == second.pipe, first.bent_to == second.bent_to
  require second.sprang_to.units - first.sprang_to.units >= 2 * tolerance.units + 50
  claim not (explains(metal, thickness, tolerance, first)
    and explains(metal, thickness, tolerance, second))
}

// The least and the most that a metal may keep, if it's to explain the test.
fn window(bend: TestBend, tolerance: Tolerance) -> (i32, i32) {
  claim result.0 >= 0
  claim every kept: Kept {
    miss = kept * bend.bent_to.units - whole * bend.sprang_to.units
    most_miss = whole * (tolerance.units + slack.units)
    (result.0 <= kept <= result.1) == (-most_miss <= miss <= most_miss)
  }

  leeway = tolerance.units + slack.units
  least = (whole * (bend.sprang_to.units - leeway)).ceil_div(bend.bent_to.units)
  most = whole * (bend.sprang_to.units + leeway) / bend.bent_to.units

  // Beyond these bounds, a window holds the same shares.
  (i32(least.clamp(0, whole + 1)), i32(min(most, whole)))
}

// Sets a bit for each share that's in the window.
inline fn word_within(shares: [Kept], least: i32, most: i32) -> u64 {
  proved require least >= 0
  require shares.size <= word_bits
  claim every k in 0..word_bits {
    has_bit(result, k) == (k < shares.size and least <= shares[k] <= most)
  }

  var row: [i32; word_bits] = [-1; word_bits]  // Spare lanes are below every window.
  for k, kept in shares { row[k] = kept }

  var word: u64 = 0
  for k in 0..word_bits {
    word |= if (least <= row[k]) & (row[k] <= most) { u64(1) << k } else { 0 }
  }

  word
}

simd fn within(shares: [Kept], least: i32, most: i32) -> BitSet {
  proved require least >= 0
  claim every at: Int {
    result.has(at) == (0 <= at < shares.size and least <= shares[at] <= most)
  }

  var words = List<u64>()
  for part in shares.chunks(word_bits) {
    invariant _rest.remaining()
      == shares[min(words.size * word_bits, shares.size)..].chunks(word_bits).remaining()
    invariant every at in 0..words.size * word_bits {
      has_bit(words[at / word_bits], at % word_bits)
        == (at < shares.size and least <= shares[at] <= most)
    }

    words.push(word_within(part, least, most))
  }

  BitSet.of_words(words)
}

// Repeats the test bend on every metal, and returns those that end up where the real sheet did.
fn explaining(
  families: [Family],
  thickness: Length,
  tolerance: Tolerance,
  bend: TestBend,
) -> BitSet {
  claim every at: Int {
    result.has(at)
      == (members_of(families).get(at) is some(metal)
        and explains(metal, thickness, tolerance, bend))
  }

  (least, most) = window(bend, tolerance)
  within(metals.kept_shares(families, units.surface_stretch(thickness, bend.pipe)), least, most)
}

// The metals whose positions are in the set, in order.
spec fn picked(all: [Metal], chosen: BitSet) -> [Metal] {
  last = all.last() else return []
  before = all[..all.size - 1]
  picked(before, chosen) + if is_chosen(chosen, before.size) { [last] } else { [] }
}

// This is `has` for a proof's positions, which needn't fit in 64 bits.
spec fn is_chosen(chosen: BitSet, position: Int) -> Bool {
  any at: Int { at == position and chosen.has(at) }
}

// Packs the chosen metals together, so that no lane is spent on the others.
fn select(families: [Family], chosen: BitSet) -> List<Family> {
  claim identical(members_of(result), picked(members_of(families), chosen))

  var selected = List<Family>(), first: Size = 0
  for done, family in families {
    invariant first == members_of(families[..done]).size
    invariant identical(members_of(selected), picked(members_of(families[..done]), chosen))

    var strengths = List<F32>()
    for at, strength in family.strengths {
      invariant identical(
        members_of(selected) + Family { hardening: family.hardening, strengths }.members(),
        picked(members_of(families[..done]) + family.members()[..at], chosen),
      )

      if chosen.has(first + at) { strengths.push(strength) }
    }

    if not strengths.is_empty() {
      selected.push(Family { hardening: family.hardening, strengths })
    }

    first += family.strengths.size
  }

  selected
}

pub spec fn explains_all(metal: Metal, sheet: Batch) -> Bool {
  every bend in sheet.tests { explains(metal, sheet.thickness, sheet.tolerance, bend) }
}

// The catalogue's metals that explain every test.
pub spec fn fitting_metals(sheet: Batch, catalogue: [Family]) -> [Metal] {
  members_of(catalogue).filter(metal => explains_all(metal, sheet))
}

proof fn picking_is_filtering(all: [Metal], chosen: BitSet, sheet: Batch) {
  require every at, metal in all { is_chosen(chosen, at) == explains_all(metal, sheet) }
  claim identical(picked(all, chosen), all.filter(metal => explains_all(metal, sheet)))

  if not all.is_empty() { picking_is_filtering(all[..all.size - 1], chosen, sheet) }
}

spec fn rules_out(sheet: Batch, position: Size, metal: Metal) -> Bool {
  sheet.tests.get(position) is some(bend)
    and not explains(metal, sheet.thickness, sheet.tolerance, bend)
}

// Some test of this batch is named, and no metal explains both it and what it's said to contradict.
pub spec fn is_borne_out(found: Disagreement, sheet: Batch, catalogue: [Family]) -> Bool {
  not found.suspects.is_empty() and every suspect in found.suspects {
    every metal in members_of(catalogue) {
      rules_out(sheet, suspect.position, metal) or match suspect.clash {
        :impossible => false
        :contradicts(Opponents { singly, together }) => {
          (every other in singly { rules_out(sheet, other, metal) })
            and if together.is_empty() {
              not singly.is_empty()
            } else {
              any other in together { rules_out(sheet, other, metal) }
            }
        }
      }
    }
  }
}

// Returns the metals that explain every test, or fails with a Disagreement if there are none.
pub fn fit_tests(sheet: Batch, catalogue: [Family]) -> List<Family> {
  claim succeeds == any metal in members_of(catalogue) { explains_all(metal, sheet) }
  claim if fails Disagreement(found) { is_borne_out(found, sheet, catalogue) }
  claim if succeeds {
    identical(members_of(result), fitting_metals(sheet, catalogue))
  }

  fits = sheet.tests.map(bend => explaining(catalogue, sheet.thickness, sheet.tolerance, bend))
  prove every at: Int {
    agreement.is_in_all(fits, at)
      == (members_of(catalogue).get(at) is some(metal) and explains_all(metal, sheet))
  }

  common = agreement.common_metals(fits)
  proof picking_is_filtering(members_of(catalogue), common, sheet)
  select(catalogue, common)
}

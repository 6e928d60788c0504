// Finds the metals that explain a test bend. A set of metals holds their positions in the
// catalogue.
import bitset { BitSet }
import ./batch { TestBend }
import ./metals { Family, Kept, whole }
import ./units { Length, Tolerance }

const word_bits = 64

// The least and the most that a metal may keep, if it's to end within the tolerance of the reading.
fn window(bend: TestBend, tolerance: Tolerance) -> (i32, i32) {
  claim every kept: Kept {
    miss = kept * bend.bent_to.units - whole * bend.sprang_to.units
    (result.0 <= kept <= result.1) == (-whole * tolerance.units <= miss <= whole * tolerance.units)
  }

  least = (whole * (bend.sprang_to.units - tolerance.units)).ceil_div(bend.bent_to.units)
  most = whole * (bend.sprang_to.units + tolerance.units) / bend.bent_to.units

  // Beyond these bounds, a window holds the same shares.
  (i32(least.clamp(0, whole + 1)), i32(min(most, whole)))
}

simd fn within(shares: [Kept], least: i32, most: i32) -> BitSet {
  var words = List<u64>()
  for part in shares.chunks(word_bits) {
    var row: [i32; word_bits] = [-1; word_bits]  // Spare lanes are below every window.
    for k, kept in part { row[k] = kept }

    var word: u64 = 0
    for k in 0..word_bits {
      word |= if (least <= row[k]) & (row[k] <= most) { u64(1) << k } else { 0 }
    }

    words.push(word)
  }

  BitSet.of_words(words)
}

// Repeats the test bend on every metal, and returns those that end up where the real sheet did.
pub fn explaining(
  families: [Family],
  thickness: Length,
  tolerance: Tolerance,
  bend: TestBend,
) -> BitSet {
  (least, most) = window(bend, tolerance)
  within(metals.kept_shares(families, units.surface_stretch(thickness, bend.pipe)), least, most)
}

// Packs the chosen metals together, so that no lane is spent on the others.
pub fn select(families: [Family], chosen: BitSet) -> List<Family> {
  var selected = List<Family>(), first: Size = 0
  for family in families {
    var strengths = List<F32>()
    end = first + family.strengths.size
    chosen.each_in(first, end, at => strengths.push(family.strengths[at - first]))
    if not strengths.is_empty() {
      selected.push(Family { hardening: family.hardening, strengths })
    }

    first = end
  }

  selected
}

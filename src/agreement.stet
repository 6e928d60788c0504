// Decides whether test bends agree, which they do if some one metal explains them all. A test is
// known here by its position, and by the set of metals that explain it.
import bitset { BitSet }

pub type Clash =
  | impossible  // no metal explains it, even by itself
  | contradicts(Opponents)

pub data Opponents {
  singly: List<Size>,    // it contradicts each of these, whether or not they're suspects
  together: List<Size>,  // if there are any, it contradicts these together, but no fewer of them
}

pub data Suspect { position: Size, clash: Clash }

pub type Verdict =
  | tied      // several groups are the largest, so the suspects are no likelier to be wrong
  | outvoted  // the other tests, of which there are two or more, are the one largest group
  | too_few   // there's no tie, but fewer than two other tests

// The suspects are the tests outside a largest group that agrees.
pub data Disagreement { suspects: List<Suspect>, verdict: Verdict }

pub spec fn is_in_all(fits: [BitSet], metal: Int) -> Bool {
  every fit in fits { fit.has(metal) }
}

// No metal explains both the suspect and what it's said to contradict.
spec fn is_real(clash: Clash, suspect: BitSet, fits: [BitSet]) -> Bool {
  every metal: Size {
    if suspect.has(metal) {
      match clash {
        :impossible => false
        :contradicts(Opponents { singly, together }) => {
          (every other in singly { rules_out(fits, other, metal) })
            and if together.is_empty() {
              not singly.is_empty()
            } else {
              any other in together { rules_out(fits, other, metal) }
            }
        }
      }
    }
  }
}

spec fn rules_out(fits: [BitSet], position: Size, metal: Size) -> Bool {
  fits.get(position) is some(fit) and not fit.has(metal)
}

// Some metal explains each of the two tests, but none explains both.
spec fn are_opposed(one: BitSet, other: BitSet) -> Bool {
  (any metal: Size { one.has(metal) })
    and (any metal: Size { other.has(metal) })
    and every metal: Size { not (one.has(metal) and other.has(metal)) }
}

// Every test that the suspect contradicts as a pair is listed.
spec fn is_complete(clash: Clash, suspect: BitSet, fits: [BitSet]) -> Bool {
  every position, fit in fits {
    if are_opposed(suspect, fit) {
      clash is :contradicts(others) and others.singly.has(position)
    }
  }
}

// Some test is named, none is accused falsely, and no pair with a suspect in it is left out.
spec fn is_fair(found: Disagreement, fits: [BitSet]) -> Bool {
  not found.suspects.is_empty() and every suspect in found.suspects {
    fits.get(suspect.position) is some(own)
      and is_real(suspect.clash, own, fits)
      and is_complete(suspect.clash, own, fits)
  }
}

// Returns the metals that explain every test, or fails with a Disagreement if there are none.
pub fn common_metals(fits: [BitSet]) -> BitSet {
  require not fits.is_empty()
  claim succeeds == any metal: Size { is_in_all(fits, metal) }
  claim if succeeds {
    every metal: Int { result.has(metal) == is_in_all(fits, metal) }
  }

  claim if fails Disagreement(found) { is_fair(found, fits) }

  var common = fits[0]
  for at in 1..fits.size {
    invariant every metal: Int { common.has(metal) == is_in_all(fits[..at], metal) }

    common.retain_all(fits[at])
  }

  if common.is_empty() { fail disagreement(fits) }
  common
}

// The metals that explain the most tests.
fn most_voted(fits: [BitSet]) -> List<Size> {
  var votes = List<Int>()
  for fit in fits {
    last = fit.last() else continue
    votes.grow_to(last + 1, 0)
    for metal in fit.iter() { votes[metal] += 1 }
  }

  most = votes.max() else return []
  positions(votes.size).filter(metal => votes[metal] == most)
}

fn positions(size: Size) -> List<Size> { List.filled_by(size, i => i) }

fn disagreement(fits: [BitSet]) -> Disagreement {
  proved require not fits.is_empty(), every metal: Size { not is_in_all(fits, metal) }
  claim is_fair(result, fits)

  leaders = most_voted(fits)
  var agreeing = List<Size>(), others = List<Size>()
  for position, fit in fits {
    invariant if others.is_empty() and position > 0 {
      leaders.first() is some(leader) and is_in_all(fits[..position], leader)
    }

    if leaders.first() is some(leader) and fit.has(leader) {
      agreeing.push(position)
    } else {
      others.push(position)
    }
  }

  is_tied = leaders.any(leader => agreeing.any(position => not fits[position].has(leader)))
  Disagreement {
    suspects: others.map(position => {
      Suspect { position, clash: clash(fits[position], fits, agreeing) }
    }),
    verdict: if is_tied { :tied } else if agreeing.size >= 2 { :outvoted } else { :too_few },
  }
}

// A test that fits no metal says nothing against another.
fn opposes(fit: BitSet, suspect: BitSet) -> Bool { not fit.has_any(suspect) and not fit.is_empty() }

fn clash(suspect: BitSet, fits: [BitSet], agreeing: [Size]) -> Clash {
  claim is_real(result, suspect, fits)
  claim is_complete(result, suspect, fits)

  if suspect.is_empty() { return :impossible }

  singly = positions(fits.size).filter(position => opposes(fits[position], suspect))
  prove every position, fit in fits {
    if opposes(fit, suspect) { singly.has(position) }
  }

  if agreeing.any(position => opposes(fits[position], suspect)) {
    return :contradicts(Opponents { singly, together: [] })
  }

  // It takes several of the agreeing tests to rule the suspect out. Each round adds tests until no
  // metal is left. The last one added is needed, so it's kept.
  var needed = List<Size>(), left = suspect
  while not left.is_empty() {
    invariant every metal: Size {
      if suspect.has(metal) {
        left.has(metal) or any other in needed { rules_out(fits, other, metal) }
      }
    }

    position = first_to_exhaust(copy left, fits, agreeing)
    needed.push(position)
    left.retain_all(fits[position])
  }

  :contradicts(Opponents { singly, together: needed.sorted() })
}

fn first_to_exhaust(take left: BitSet, fits: [BitSet], agreeing: [Size]) -> Size {
  for position in agreeing {
    left.retain_all(fits[position])
    if left.is_empty() { return position }
  }

  panic("a suspect agrees with a group that was already the largest")
}

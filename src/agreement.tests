// In a world of eight metals, a byte's bits say which of them explain a test.
fn as_set(mask: u8) -> BitSet { BitSet.of_words([mask]) }

fn shared_by(masks: [u8], group: [Size]) -> u8 {
  var common: u8 = 255
  for position in group { common &= masks[position] }
  common
}

// Tries every group of tests, and returns the largest of those that agree.
fn largest_groups(masks: [u8]) -> List<List<Size>> {
  everyone: List<Size> = List.filled_by(masks.size, i => i)
  groups = List
    .filled_by(1 << masks.size, n => everyone.filter(i => ((n >> i) & 1) == 1))
    .filter(group => shared_by(masks, group) != 0)
  groups.filter(group => groups.all(other => other.size <= group.size))
}

fn expect_fair(masks: [u8], found: Disagreement) {
  everyone: List<Size> = List.filled_by(masks.size, i => i)
  cleared = everyone.filter(i => found.suspects.all(suspect => suspect.position != i))
  expect largest_groups(masks).has(cleared)
  expect (found.verdict is :tied) == (largest_groups(masks).size > 1)
  expect (found.verdict is :outvoted) == (largest_groups(masks) == [cleared] and cleared.size >= 2)

  for suspect in found.suspects {
    own = masks[suspect.position]
    match suspect.clash {
      :impossible => expect own == 0
      :contradicts(Opponents { singly, together }) => {
        expect own != 0
        expect singly == everyone.filter(other => masks[other] != 0 and (own & masks[other]) == 0)
        expect together.is_empty() == singly.any(other => cleared.has(other))
        if together.is_empty() { continue }

        expect together.size >= 2 and (own & shared_by(masks, together)) == 0
        expect shared_by(masks, together) != 0
        for spared in together {
          expect (own & shared_by(masks, together.filter(other => other != spared))) != 0
        }
      }
    }
  }
}

fn expect_verdict(masks: [u8]) {
  shared = shared_by(masks, List.filled_by(masks.size, i => i))
  common = common_metals(masks.map(as_set)) catch found {
    expect shared == 0
    expect_fair(masks, found)
    return
  }

  expect shared != 0 and common.list() == as_set(shared).list()
}

test "the verdict is the one found by trying every group" (masks: [u8; 6], count: u8) {
  expect_verdict(masks[..1 + count % 6])
}

test "any four tests of four metals get the verdict found by trying every group" {
  for n in 0..1 << 16 {
    expect_verdict(List.filled_by(4, i => u8((n >> (4 * i)) & 15)))
  }
}

test "three tests can contradict each other when no two of them do" {
  expect common_metals([as_set(0b011), as_set(0b110), as_set(0b101)]) fails Disagreement {
    suspects: [
      Suspect { position: 1, clash: :contradicts(Opponents { singly: [], together: [0, 2] }) },
    ],
    verdict: :tied,
  }
}

test "one stray test is outvoted" {
  expect common_metals([as_set(0b100), as_set(0b011), as_set(0b001)]) fails Disagreement {
    suspects: [
      Suspect { position: 0, clash: :contradicts(Opponents { singly: [1, 2], together: [] }) },
    ],
    verdict: :outvoted,
  }
}

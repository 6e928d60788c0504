// Searches for how far each metal has to be bent, and sums up the metals' answers.
import ./metals { Kept, whole }
import ./units { WholeAngle, full_turn }

// Stands for any angle past a full turn, where the sheet would run into itself.
pub const out_of_reach = full_turn + 1

// How far from the wanted angle a metal ends up, in 65,536ths of a degree.
pub spec fn miss(kept: Int, bent_to: Int, wanted: Int) -> Int {
  (bent_to * kept - wanted * whole).abs()
}

// The whole degree that springs back nearest to the wanted angle, or the smaller of two that tie.
// It's a binary search with no branches, so that it can run in a lane.
pub inline fn search(kept: Kept, wanted: WholeAngle) -> i32 {
  claim wanted <= result <= out_of_reach
  claim if result < out_of_reach {
    every other in 0..=out_of_reach { miss(kept, result, wanted) <= miss(kept, other, wanted) }
  }

  claim if result < out_of_reach {
    every smaller in 0..result { miss(kept, result, wanted) < miss(kept, smaller, wanted) }
  }

  claim if result < out_of_reach { 2 * miss(kept, result, wanted) <= whole }
  claim if result == out_of_reach {
    kept == 0 or miss(kept, out_of_reach, wanted) < miss(kept, full_turn, wanted)
  }

  goal = i32(2 * wanted * whole)
  var angle: i32 = 0
  for bit in reverse 0..9 {
    // An angle beats the one before it if the point halfway between them still falls short.
    next = angle + (i32(1) << bit)
    angle = if (2 * next - 1) * kept < goal { next } else { angle }
  }

  min(angle, out_of_reach)
}

// Each metal's answer, found one at a time.
pub spec fn answers(shares: [Kept], wanted: WholeAngle) -> [i32] {
  shares.map(kept => search(kept, wanted))
}

// Searches for one metal in each lane.
pub simd fn search_all(shares: [Kept], wanted: WholeAngle) -> List<i32> {
  claim result.size == shares.size
  claim every i in 0..shares.size { result[i] == search(shares[i], wanted) }
  claim result == answers(shares, wanted)

  var angles = List.filled(shares.size, i32(0))
  for i, kept in shares { angles[i] = search(kept, wanted) }
  angles
}

// `middle` is the median, or the lower of the two in the middle.
pub data Summary { low: Int, middle: Int, high: Int }

// All three are among the values. Fewer than half of the values are below the middle one, and no
// more than half are above it.
pub spec fn is_summary(low: Int, middle: Int, high: Int, values: [i32]) -> Bool {
  (any value in values { value == low })
    and (any value in values { value == middle })
    and (any value in values { value == high })
    and (every value in values { low <= value <= high })
    and 2 * values.count(value => value < middle) < values.size
    and 2 * values.count(value => value > middle) <= values.size
}

// Counting in the lanes, a few times over, is quicker than sorting.
pub simd fn summarize(values: [i32]) -> Summary {
  require not values.is_empty()
  claim is_summary(result.low, result.middle, result.high, values)

  var low = values[0], high = values[0]
  for at, value in values {
    invariant values.has(low) and values.has(high)
    invariant every seen in values[..at] { low <= seen <= high }

    low = min(low, value)
    high = max(high, value)
  }

  var from = low, to = high
  while from < to {
    invariant from <= to
    invariant 2 * values.count(value => value < from) < values.size
    invariant 2 * values.count(value => value > to) <= values.size

    guess = i32((Int(from) + Int(to)).floor_div(2))
    var at_most = 0
    for value in values { at_most += Int(value <= guess) }
    prove at_most == values.count(value => value <= guess)
    prove at_most == values.count(value => value < guess + 1)
    prove at_most == values.size - values.count(value => value > guess)
    if 2 * at_most >= values.size { to = guess } else { from = guess + 1 }
  }

  prove values.count(value => value < from) + values.count(value => value > from) < values.size
  prove values.count(value => value == from) > 0
  Summary { low, middle: from, high }
}

// The middle value is above a mark exactly when most of the values are.
pub proof fn middle_sides_with_most(summary: Summary, values: [i32], mark: Int) {
  require is_summary(summary.low, summary.middle, summary.high, values)
  claim (summary.middle > mark) == (2 * values.count(value => value > mark) > values.size)

  prove if summary.middle > mark {
    values.count(value => value > mark) + values.count(value => value < summary.middle)
      >= values.size
  }
}

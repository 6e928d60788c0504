// Searches for how far each metal has to be bent, and sums up the metals' answers.
import ./metals { Kept, whole }
import ./units { WholeAngle, full_turn }

// Stands for any angle past a full turn, where the sheet would run into itself.
pub const out_of_reach = full_turn + 1

// How far from the wanted angle a metal ends up, in 65,536ths of a degree.
spec fn miss(kept: Int, bent_to: Int, wanted: Int) -> Int {
  (bent_to * kept - wanted * whole).abs()
}

// The whole degree that springs back nearest to the wanted angle, or the smaller of two that tie.
// It's a binary search with no branches, so that it can run in a lane.
inline fn search(kept: Kept, wanted: WholeAngle) -> i32 {
  claim wanted <= result <= out_of_reach
  claim if result < out_of_reach {
    every other in 0..=out_of_reach { miss(kept, result, wanted) <= miss(kept, other, wanted) }
  }

  claim if result == out_of_reach {
    kept == 0 or miss(kept, out_of_reach, wanted) < miss(kept, full_turn, wanted)
  }

  goal = i32(2 * wanted * whole)
  var angle: i32 = 0
  for bit in reverse 0..9 {
    // An angle beats the one before it if the point halfway between them still falls short.
    next = angle + (i32(1) << bit)
    angle = if (2 * next - 1) * kept < goal { next } else { angle }
  }

  min(angle, out_of_reach)
}

// Searches for one metal in each lane.
pub simd fn search_all(shares: [Kept], wanted: WholeAngle) -> List<i32> {
  claim result.size == shares.size
  claim every i in 0..shares.size { result[i] == search(shares[i], wanted) }

  var angles = List.filled(shares.size, i32(0))
  for i, kept in shares { angles[i] = search(kept, wanted) }
  angles
}

// `middle` is the median, or the lower of the two in the middle.
pub data Summary { low: Int, middle: Int, high: Int }

// Counting in the lanes, a few times over, is quicker than sorting.
pub simd fn summarize(values: [i32]) -> Summary {
  require not values.is_empty()

  var low = values[0], high = values[0]
  for value in values {
    low = min(low, value)
    high = max(high, value)
  }

  var from = low, to = high
  while from < to {
    guess = i32((Int(from) + Int(to)).floor_div(2))
    var at_most = 0
    for value in values { at_most += Int(value <= guess) }
    if 2 * at_most >= values.size { to = guess } else { from = guess + 1 }
  }

  Summary { low, middle: from, high }
}

import ./plain

test search {
  65_536, 90  => 90  // dead soft
  61_440, 90  => 96
  32_768, 180 => 360
  32_768, 181 => 361
  26_214, 1   => 3
  0, 1        => 361  // never yields
}

test "the lanes find the plain solver's angles" (shares: List<Kept>, wanted: WholeAngle) {
  expect search_all(shares, wanted).map(angle => Int(angle))
    == shares.map(kept => plain.overbend(kept, wanted))
}

test "the lanes find the plain solver's angle for every share that a metal could keep" {
  wanted: WholeAngle = each(1, 90, 360)
  shares = List.filled_by(whole + 1, kept => Kept(i32(kept)))
  for kept, angle in search_all(shares, wanted) { expect angle == plain.overbend(kept, wanted) }
}

test "a summary is the same as sorting would give" (first: i32, rest: List<i32>) {
  values = rest + [first]
  Summary { low, middle, high } = summarize(values)
  expect (low, middle, high) == plain.summary(values.map(value => Int(value)))
}

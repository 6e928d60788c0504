test meeting_distance {
  20, 180, picometres(100_000.0)       => none
  20, 181, picometres(1145.9)          => 1145  // They meet at 1145.89.
  20, 181, picometres(1145.8)          => none
  20, 270, picometres(10.001)          => 10
  20, 270, picometres(10.0)            => none
  100_000, 270, picometres(50_000.001) => 50_000
  100_000, 360, picometres(0.001)      => 0
  20, 360, 0                           => none
}

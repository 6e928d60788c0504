fn arc(length: F64, setback: F64) -> Arc {
  Arc { length: picometres(length), setback: picometres(setback) }
}

test "marks are measured from the first edge, and rounded only at the end" {
  // The exact distances are 27.96, 46.22, 200.54, 253.58 and 269.94.
  expect mark_out([40, 200, 50], [arc(18.26, 12.04), arc(53.04, 33.64)]) == Blank {
    length: 269.9,
    marks: [Marks { start: 28.0, end: 46.2 }, Marks { start: 200.5, end: 253.6 }],
  }
}

test "ten thousand roundings don't add up" {
  // Each bend takes 5.86 mm off, which a table would print as 5.9.
  blank = mark_out(List.filled(10_001, Length(50)), List.filled(10_000, arc(18.22, 12.04)))
  expect blank.length == 441_450.0
  expect blank.marks.last() == Marks { start: 441_393.8, end: 441_412.0 }
}

test "arcs may touch each other and the edges" {
  arcs = [arc(15.0, 10.0), arc(30.0, 20.5)]
  expect short_legs([10, 30.5, 20.5], arcs).is_empty()
  expect mark_out([10, 30.5, 20.5], arcs) == Blank {
    length: 45.0,
    marks: [Marks { start: 0.0, end: 15.0 }, Marks { start: 15.0, end: 45.0 }],
  }
}

test "each leg that's any shorter is named, with the least that would do rounded up" {
  expect short_legs([9.999, 30.5, 20.5], [arc(15.0, 10.0), arc(30.0, 20.501)]) == [
    ShortLeg { position: 0, least: 10.0 },
    ShortLeg { position: 1, least: 30.6 },
    ShortLeg { position: 2, least: 20.6 },
  ]
}

test "a float's noise doesn't part arcs that touch, or make them overlap" {
  setback = each(0.1 + 0.2, 0.3 * F64(45).to_radians().tan())
  expect straights([0.3, 0.6, 0.3], [arc(0.4, setback), arc(0.4, setback)]) == [0, 0, 0]
}

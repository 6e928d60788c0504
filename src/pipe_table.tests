import ./samples

test "a row asks for a test just past twice the tolerance, on either side" {
  (low, high, ended_at, is_asked) = each(
    (98, 102, "44.99", false),
    (97, 100, "44.99", true),
    (100, 103, "44.99", true),
    (97, 103, "45", false),  // half of the wanted angle
  )

  sheet = samples.one_mm_batch("20 50 {ended_at}")
  expect calls_for_a_test(sheet, 20, 90, Summary { low, middle: 100, high }) == is_asked
}

// Two of these metals spring back flat, and the third keeps half of a bend.
const mostly_springy: List<Kept> = [0, 0, 32_768]

test "a too-springy angle asks for a test until one on its own pipe has ended at half of it" {
  (made, is_asked) = each(("20 360 44.99", true), ("20 360 45", false), ("20.001 360 45", true))
  sheet = samples.one_mm_batch(made)
  expect table_for(mostly_springy, sheet, 20, [90, 181]).needs_a_test == is_asked
}

test "a too-springy angle asks for a test if one metal makes it in exactly a full turn" {
  sheet = samples.one_mm_batch()
  wanted: WholeAngle = each(180, 181)
  expect table_for(mostly_springy, sheet, 20, [wanted])
    == Table { rows: [], too_springy: [wanted], needs_a_test: wanted == 180 }
}

import sim

const smallest = "thickness 0.9\nstretch 12%\npipes 20\ntest 20 90 85\n"

fn mistake_in(text: Str) -> Text {
  _ = parse(text) catch e { return "{e.line else 0}: {e.message}" }
  "no mistake"
}

test "every setting is read, in any order, around comments and blank lines" {
  text = "\u{feff}# drum\r\n\r\npipes 33.7 6\r\ntest 21.3\t90 84.25 # first\r\nangles 90 45 90\r\n"
    + "  stretch 7.5%\r\ntolerance 0.5\r\npipes 6.0 12\r\nthickness .9"

  expect parse(text) == Batch {
    thickness: 0.9,
    limit: 7.5,
    tolerance: 0.5,
    pipes: [6, 12, 33.7],
    angles: [45, 90],
    tests: [TestBend { line: 4, pipe: 21.3, bent_to: 90, sprang_to: 84.25 }],
  }
}

test "a comment that ends with a carriage return doesn't swallow the next test" {
  expect parse(smallest + "# again\rtest 20 90 70\r").tests.size == 2
}

test "any mix of line endings gives the same batch, with the same line numbers" (_seed: u16) {
  lines = (smallest + "test 30 90 70\nangles 45\ntolerance 2\npipes 30").lines()
  mixed = lines.map(line => {
    "{line}{sim.one_of(["", " # a note"])}{sim.one_of(["\n", "\r\n", "\r"])}"
  })

  expect parse(mixed.join("")) == parse(lines.join("\n"))
}

test "the tolerance and the angles can be left out" {
  expect parse(smallest).tolerance == 1
  expect parse(smallest).angles == List.filled_by(12, i => WholeAngle(15 * (i + 1)))
}

test "a bad line is named" {
  (line, start) = each(
    ("thickness 1", "thickness is given twice"),
    ("stretch 5%", "stretch is given twice"),
    ("tolerance 1 2", "tolerance takes one number"),
    ("tolerance 0.49", "'0.49' isn't a tolerance"),
    ("pipes", "pipes takes one or more"),
    ("pipes 0", "'0' isn't a length"),
    ("pipes 12,5", "'12,5' isn't a length"),
    ("pipes 100000.001", "'100000.001' isn't a length"),
    ("pipes 1e999", "'1e999' isn't a length"),
    ("angles 0", "'0' isn't a whole number"),
    ("angles 361", "'361' isn't a whole number"),
    ("angles 22.5", "'22.5' isn't a whole number"),
    ("test 20 90", "test takes three numbers"),
    ("test 20 0 0", "a test has to be bent"),
    ("test 20 90 -1", "'-1' isn't an angle"),
    ("test 20 360.01 90", "'360.01' isn't an angle"),
    ("pipe 20", "'pipe' isn't thickness"),
  )

  expect mistake_in(smallest + line).starts_with("5: {start}")
}

test "a stretch limit is a percentage" {
  word = each("0.2", "0%", "100.1%", "%", "7.25%")
  expect mistake_in("stretch {word}").starts_with("1: '{word}' isn't a stretch")
}

test "a missing setting is named" {
  keyword = each("thickness", "stretch", "pipes", "test")
  message = mistake_in(smallest.replace(keyword, "#"))
  expect message.starts_with("0: there's no line for") and message.contains("'{keyword} ")
}

test "any numbers in range are read back exactly" (
  thickness: Length,
  limit: StretchLimit,
  pipe: Length,
  bend: TestBend,
) {
  settings = "thickness {thickness}\nstretch {limit}%\npipes {pipe}\n"
  batch = parse(settings + "test {bend.pipe} {bend.bent_to} {bend.sprang_to}")
  expect batch.thickness == thickness and batch.limit == limit and batch.pipes == [pipe]
  expect batch.tests == [TestBend { ..bend, line: 4 }]
}

import sim
import ./samples

const smallest = "thickness 0.9\nstretch 12%\npipes 20\ntest 20 90 85\n"

fn mistake_in(text: Str) -> Text {
  _ = parse(text) catch e { return "{e.line else 0}: {e.message}" }
  "no mistake"
}

test "every setting is read, in any order, around comments and blank lines" {
  text = "\u{feff}# drum\r\n\r\npipes 33.7 6\r\ntest 21.3\t90 84.25 # first\r\nangles 90 45 90\r\n"
    + "  stretch 7.5%\r\ntolerance 0.5\r\npipes 6.0 12\r\nthickness .9"

  expect parse(text) == Batch {
    thickness: 0.9,
    limit: 7.5,
    tolerance: 0.5,
    pipes: [6, 12, 33.7],
    angles: [45, 90],
    tests: [TestBend { line: 4, pipe: 21.3, bent_to: 90, sprang_to: 84.25 }],
  }
}

test "a comment that ends with a carriage return doesn't swallow the next test" {
  expect parse(smallest + "# again\rtest 20 90 70\r").tests.size == 2
}

test "any mix of line endings gives the same batch, with the same line numbers" (_seed: u16) {
  lines = (smallest + "test 30 90 70\nangles 45\ntolerance 2\npipes 30").lines()
  mixed = lines.map(line => {
    "{line}{sim.one_of(["", " # a note"])}{sim.one_of(["\n", "\r\n", "\r"])}"
  })

  expect parse(mixed.join("")) == parse(lines.join("\n"))
}

test "the tolerance and the angles can be left out" {
  expect parse(smallest).tolerance == 1
  expect parse(smallest).angles == List.filled_by(12, i => WholeAngle(15 * (i + 1)))
}

test "a bad line is named" {
  (line, start) = each(
    ("thickness 1", "thickness is given twice"),
    ("stretch 5%", "stretch is given twice"),
    ("tolerance 1 2", "tolerance takes one number"),
    ("tolerance 0.49", "'0.49' isn't a tolerance"),
    ("pipes", "pipes takes one or more"),
    ("pipes 0", "'0' isn't a length"),
    ("pipes 12,5", "'12,5' isn't a length"),
    ("pipes 100000.001", "'100000.001' isn't a length"),
    ("pipes 1e999", "'1e999' isn't a length"),
    ("angles 0", "'0' isn't a whole number"),
    ("angles 361", "'361' isn't a whole number"),
    ("angles 22.5", "'22.5' isn't a whole number"),
    ("test 20 90", "test takes three numbers"),
    ("test 20 0 0", "a test has to be bent"),
    ("test 20 90 -1", "'-1' isn't an angle"),
    ("test 20 360.01 90", "'360.01' isn't an angle"),
    ("pipe 20", "'pipe' isn't thickness"),
  )

  expect mistake_in(smallest + line).starts_with("5: {start}")
}

test "a stretch limit is a percentage" {
  word = each("0.2", "0%", "100.1%", "%", "7.25%")
  expect mistake_in("stretch {word}").starts_with("1: '{word}' isn't a stretch")
}

test "a missing setting is named" {
  keyword = each("thickness", "stretch", "pipes", "test")
  message = mistake_in(smallest.replace(keyword, "#"))
  expect message.starts_with("0: there's no line for") and message.contains("'{keyword} ")
}

test "any numbers in range are read back exactly" (
  thickness: Length,
  limit: StretchLimit,
  pipe: Length,
  bend: TestBend,
) {
  settings = "thickness {thickness}\nstretch {limit}%\npipes {pipe}\n"
  batch = parse(settings + "test {bend.pipe} {bend.bent_to} {bend.sprang_to}")
  expect batch.thickness == thickness and batch.limit == limit and batch.pipes == [pipe]
  expect batch.tests == [TestBend { ..bend, line: 4 }]
}

test "parts are read in order, even before their pipes" {
  text = "part z 40 90 200.5 -180@60.300 50 # a tray\npart 7 1 -1 2\n{smallest}pipes 60.3"
  expect parse(text).parts == [
    Part {
      name: "z",
      legs: [40, 200.5, 50],
      bends: [
        PartBend { angle: 90, is_reversed: false, pipe: 20 },
        PartBend { angle: 180, is_reversed: true, pipe: 60.3 },
      ],
    },
    Part { name: "7", legs: [1, 2], bends: [PartBend { angle: 1, is_reversed: true, pipe: 20 }] },
  ]
}

test "a bend that names no pipe gets the smallest within the limit, or else the largest" {
  (pipes, expected) = each(("60 19 18.999", "19"), ("6 18.999 12", "18.999"), ("30", "30"))
  sheet = parse(samples.one_mm_sheet(pipes) + "test 20 90 85\npart a 50 90 50")
  expect units.short(sheet.parts[0].bends[0].pipe) == expected
}

test "a bad part's line is named" {
  (values, start) = each(
    ("", "part takes a name"),
    ("a", "part takes a name"),
    ("a 40", "part takes a name"),
    ("a 40 90", "part takes a name"),
    ("40 90 50", "part takes a name"),
    ("a 40 90 50 90", "part takes a name"),
    ("my tray 40 90 50 90", "'tray' isn't a length"),
    ("a 0 90 50", "'0' isn't a length"),
    ("a 40 90 -50", "'-50' isn't a length"),
    ("a 40@20 90 50", "'40@20' isn't a length"),
    ("a 40 90@ 50", "'' isn't a length"),
    ("a 40 90@20@20 50", "'20@20' isn't a length"),
    ("a 40 90@30 50", "no pipes line lists a 30 mm pipe"),  // though a test used it
    ("lid 40 90 50", "there's already a part named 'lid'"),
  )

  text = "{smallest}part lid 40 90 50\npart {values}\ntest 30 90 83"
  expect mistake_in(text).starts_with("6: {start}")
}

test "a bend is a whole angle from 1 to 180, either way" {
  word = each("0", "-0", "181", "-181", "22.5", "--90", "-+90", "-", "@20", "-9223372036854775808")
  expect mistake_in("part a 40 {word} 50").starts_with("1: '{word}' isn't a bend")
}

test "an unknown keyword's message mentions curves and parts" {
  expect mistake_in("parts a 40 90 50").ends_with("tolerance, curve or part")
}

test "a pipe gains just the angles that are asked of it, without their signs" {
  sheet = parse(smallest + "pipes 30 40\nangles 45 90\npart a 9 -70 9 70 9 90 9\npart b 9 10@30 9")
  expect sheet.pipes.map(pipe => sheet.angles_on(pipe)) == [[45, 70, 90], [10, 45, 90], [45, 90]]
}

test "curves are read exactly, in order and with their repeats" (a: WantedCurve, b: WantedCurve) {
  lines = [a, b, a].map(curve => "curve {curve.radius} {curve.angle} # a strap\n")
  expect parse(lines[0] + smallest + lines[1] + lines[2])
    == Batch { ..parse("\n" + smallest), curves: [a, b, a] }
}

test "a bad curve's line is named" {
  (values, start) = each(
    ("", "curve takes two numbers"),
    ("50", "curve takes two numbers"),
    ("50 90 45", "curve takes two numbers"),
    ("0 90", "'0' isn't a length"),
    ("-50 90", "'-50' isn't a length"),
    ("50.0001 90", "'50.0001' isn't a length"),
    ("100000.001 90", "'100000.001' isn't a length"),
    ("50 0", "'0' isn't a whole number"),
    ("50 -90", "'-90' isn't a whole number"),
    ("50 361", "'361' isn't a whole number"),
    ("50 22.5", "'22.5' isn't a whole number"),
    ("50 90@20", "'90@20' isn't a whole number"),
  )

  expect mistake_in("{smallest}curve 50 90\ncurve {values}").starts_with("6: {start}")
}

test "a damaged file is read or refused, and never panics" (position: u16, new_byte: u8?) {
  var input = copy samples.drum_file.bytes
  index = Int(position) % input.size
  if new_byte is some(byte) { input[index] = byte } else { input.truncate(index) }
  sheet = parse(input.utf8_lossy()) catch mistake {
    expect not mistake.message.is_empty()
    return
  }

  expect sheet.pipes.is_sorted() and sheet.angles.is_sorted()
}

// These tests run the real main on a simulated machine.
import server/scenarios { CommandResult, read_file, run_command, start_command }
import ./samples { drum, drum_file, drum_table, one_mm_sheet }

// Runs a scene on a simulated machine that has the tool, and the example batch in the file "drum".
pub fn with_tool(scene: fn()) {
  scenarios.run(main, autostart: false, files: [("drum", drum_file)], scene)
}

test "the example's table, from a file or from standard input" with scenarios {
  with_tool(() => {
    expected = CommandResult { stdout: drum_table }
    expect run_command("drum") == expected
    expect run_command("", input: drum_file) == expected
  })
}

test "bad input exits with 2" with scenarios {
  with_tool(() => {
    expect run_command("x")
      == CommandResult { exit_code: 2, stderr: "springback: \"x\": no such file or folder\n" }
    expect run_command("", input: "\nstretch 5% 6%")
      == CommandResult { exit_code: 2, stderr: "springback: line 2: stretch takes one number\n" }
    expect run_command("", input: one_mm_sheet()) == CommandResult {
      exit_code: 2,
      stderr: "springback: there's no line for a test bend, such as 'test 21.3 90 85'\n",
    }

    expect run_command("--help").stdout.contains("test 21.3 90 85")
    expect run_command("--help").stdout.contains("part tray 40 90")
    expect run_command("--help").stdout.contains("curve 50 90")
  })
}

test "a reader that goes away ends the tool with 141" with scenarios {
  with_tool(() => {
    process = start_command("drum")
    process.close_output()
    expect process.wait_for_exit(1m) == 141
  })
}

// What's printed after the legend and a blank line.
fn printed_parts(result: CommandResult) -> Text {
  result.stdout.cut_text("outside of the curve.\n\n").1 else panic("there are no parts")
}

test "a part comes after the table, which is otherwise the same" with scenarios {
  input = drum() + "angles 90\n"
  tray = """

    Part tray: cut a blank 268.7 mm long (could be 268.5 to 268.9)
      Bend 1: mark 27.9 and 46.2 mm, 21.3 mm pipe, bend to 94° for 90°
      Bend 2: mark 199.8 and 253.0 mm, 60.3 mm pipe, bend to 99° for 90°

    """

  with_tool(() => {
    expect run_command("", input: input + "part tray 40 90 200 90@60.3 50\n")
      == CommandResult { stdout: run_command("", input: input).stdout + tray }
  })
}

test "a part's bends may turn the other way, and their angles join the usual ones" with scenarios {
  parts = "part hat 25 90 40 -90 80 -90 40 90 25\n"
    + "part hood 100 37@60.300 150 -100 30.25  # the pipes come later\n"

  with_tool(() => {
    result = run_command("", input: parts + drum())
    expect result.exit_code == 0 and printed_parts(result) == """
      Part hat: cut a blank 186.5 mm long (could be 186.3 to 186.6)
        Bend 1: mark 12.9 and 31.2 mm, 21.3 mm pipe, bend to 94° for 90°
        Bend 2: mark 47.1 and 65.3 mm, 21.3 mm pipe, bend to 94° for 90°, the other way
        Bend 3: mark 121.2 and 139.4 mm, 21.3 mm pipe, bend to 94° for 90°, the other way
        Bend 4: mark 155.3 and 173.5 mm, 21.3 mm pipe, bend to 94° for 90°

      Part hood: cut a blank 275.3 mm long (could be 275.3 to 275.3)
        Bend 1: mark 88.5 and 110.4 mm, 60.3 mm pipe, bend to 41° for 37°
        Bend 2: mark 236.8 and 257.1 mm, 21.3 mm pipe, bend to 105° for 100°, the other way

      """

    usual = run_command("", input: drum()).stdout
    expect result.stdout.cut_text("\nPart ").0.lines().filter(line => not usual.contains(line)) == [
      "  100°     105°  104-105°      20.3 mm    3.9 mm",
      "   37°      41°    40-41°      21.8 mm    1.1 mm",
    ]
  })
}

test "a part is warned that its legs meet, if both are long enough" with scenarios {
  input = drum() + """
    angles 45
    part long-u 200 180 200
    part hook 200 -180 160
    part body 75 90 150 90 150 90 150 90 75
    """

  with_tool(() => {
    result = run_command("", input: input)
    expect result.exit_code == 0 and printed_parts(result) == """
      Part long-u: cut a blank 412.4 mm long (could be 412.3 to 412.5)
        Bend 1: mark 187.9 and 224.4 mm, 21.3 mm pipe, bend to 188° for 180°
          Its legs meet 152 mm from the curve while it's held.

      Part hook: cut a blank 372.4 mm long (could be 372.3 to 372.5)
        Bend 1: mark 187.9 and 224.4 mm, 21.3 mm pipe, bend to 188° for 180°, the other way

      Part body: cut a blank 576.5 mm long (could be 576.3 to 576.6)
        Bend 1: mark 62.9 and 81.2 mm, 21.3 mm pipe, bend to 94° for 90°
        Bend 2: mark 207.1 and 225.3 mm, 21.3 mm pipe, bend to 94° for 90°
        Bend 3: mark 351.2 and 369.4 mm, 21.3 mm pipe, bend to 94° for 90°
        Bend 4: mark 495.3 and 513.5 mm, 21.3 mm pipe, bend to 94° for 90°

      """
  })
}

test "a part's springy bend is refused, or leaves the blank in doubt" with scenarios {
  input = "thickness 0.4\nstretch 12%\npipes 12 300\nangles 30\ntest 12 180 170\n"
    + "test 60.3 180 143\npart drum 900 180@300 900\npart shield 600 68@300 600\n"

  with_tool(() => {
    result = run_command("", input: input)
    expect result.exit_code == 1 and result.stderr == "springback: 1 part can't be made: drum\n"
    expect result.stdout.contains(
      "186° or more     656.6 mm  90.0 mm\n  Likely too springy for 180°,"
    )
    expect printed_parts(result) == """
      Part drum: REFUSED
        Bend 1: likely too springy for 180° on the 300 mm pipe.

      Part shield: cut a blank 1110.0 mm long (the tests leave this in doubt)
        Bend 1: mark 226.7 and 883.3 mm, 300 mm pipe, bend to 250° for 68°
          Its legs meet 214 mm from the curve while it's held.

      """
  })
}

test "refused parts are named, and the table, the gauges and the other parts are still made"
    with scenarios {
  input = drum() + """
    angles 90
    part sharp 5 90@6 50 70 50 -20@6 50
    part narrow 10 90 24 90 50
    part channel 12.2 90 24.3 90 50
    """

  with_tool(() => {
    result = run_command("--gauges g.html", input: input)
    expect result.exit_code == 1
    expect result.stderr == "springback: 2 parts can't be made: sharp, narrow\n"
    expect printed_parts(result) == """
      Part sharp: REFUSED
        Bend 1: the 6 mm pipe would stretch the surface 13.1%. Use the 21.3 mm pipe instead.
        Bend 3: the 6 mm pipe would stretch the surface 13.1%. Use the 21.3 mm pipe instead.

      Part narrow: REFUSED
        Leg 1: 10 mm is too short. It takes 12.1 mm or more.
        Leg 2: 24 mm is too short. It takes 24.2 mm or more.

      Part channel: cut a blank 74.7 mm long (could be 74.7 to 74.8)
        Bend 1: mark 0.1 and 18.4 mm, 21.3 mm pipe, bend to 94° for 90°
        Bend 2: mark 18.6 and 36.8 mm, 21.3 mm pipe, bend to 94° for 90°

      """

    // Only a refused part asks for 70 degrees.
    expect result.stdout.contains("\n   70°      73°    73-74°      14.2 mm  2.7 mm\n")
    document = read_file("g.html") else panic("the gauges are missing")
    expect document.count("class='bent'") == 3 and document.contains(">70°</tspan> (73°)")
  })
}

test "with no rows, parts are refused, and the message is the table's" with scenarios {
  input = "thickness 2\nstretch 5%\npipes 6 12\ntest 12 90 88\npart bracket 50 90 50\n"
  with_tool(() => {
    result = run_command("-g g.html", input: input)
    expect result.exit_code == 1 and read_file("g.html") is none
    expect result.stderr == "springback: none of the bends can be made, so no gauges were written\n"
    expect result.stdout.ends_with("""
      It takes 38 mm or more.

      Part bracket: REFUSED
        Bend 1: the 12 mm pipe would stretch the surface 14.3%. None of your pipes is large enough. It takes 38 mm or more.

      """)
  })
}

test "contradictory tests give no parts" with scenarios {
  input = drum() + "test 21.3 90 70\n"
  with_tool(() => {
    result = run_command("", input: input + "part tray 40 90 200\npart sharp 5 90@6 5")
    expect result.exit_code == 1 and result == run_command("", input: input)
  })
}

test "a bad part exits with 2, and nothing is printed" with scenarios {
  (parts, line) = each(
    ("part tray 40 90 200 90@33.7 50\n", 7),
    ("part tray 40 90 200 90 40\npart lid 15 90 204 90\n", 8),
  )

  with_tool(() => {
    result = run_command("", input: drum() + parts)
    expect result.exit_code == 2 and result.stdout == ""
    expect result.stderr.starts_with("springback: line {line}: ")
  })
}

// Windows-1252 has the same numbers as Unicode for these letters.
fn in_old_encoding(text: Str) -> List<u8> { text.char_list().map(letter => u8(Int(letter))) }

test "a name that isn't plain UTF-8 text is refused, and isn't printed" with scenarios {
  (parts, line) = each(
    (in_old_encoding("part Tür 40 90 40\npart Tör 50 90 50\n"), 7),
    (in_old_encoding("part Tür 40 90 40\n"), 7),
    (copy "angles 90\npart Tür 40 90 40\npart a\u{1b}[2Jb 50 90 50\n".bytes, 9),
  )

  with_tool(() => {
    expect run_command("", input: concat([drum(), parts])) == CommandResult {
      exit_code: 2,
      stderr: "springback: line {line}: part names must be plain UTF-8 text\n",
    }
  })
}

// A name comes back byte for byte if it's plain text, and is otherwise refused.
fn expect_exact_or_refused(name: [u8]) {
  // These end a word, so they can't be in a name.
  if name.any(byte => " \t\n\r\u{c}#".has(byte)) { return }

  is_plain = name.utf8() is some(text)
    and text.char_list().all(letter => Int(letter) is not (0..=0x1f | 0x7f..=0x9f | 0xfffd))

  sheet = parse_batch(concat([drum(), "part ", name, " 40 90 40"])) catch stop {
    expect not is_plain
    expect stop == Stop { exit: :bad_input, message: "line 7: part names must be plain UTF-8 text" }
    return
  }

  expect is_plain and sheet.parts[0].name.bytes == name
}

test "any bytes in a name are kept exactly, or refused" (first: u8, rest: List<u8>, text: Text) {
  expect_exact_or_refused(concat([[first], rest]))
  expect_exact_or_refused("a{text}")
}

test "a name with any one byte, or a character near the refused ones, is kept exactly or refused" {
  for byte in 0..256 { expect_exact_or_refused(['a', u8(byte)]) }
  for code in 0..256 {
    for start in [0, 0x2000, 0xff80] {
      letter = Char.of(u32(start + code)) else panic("it isn't a surrogate")
      expect_exact_or_refused("{letter}a")
    }
  }
}

test "a comment may be in an older encoding, beside a name in UTF-8" with scenarios {
  comment = in_old_encoding("# 90° für das Café\n")
  input = concat([drum(), "part Tür 40 90 40", comment, "part Tör 50 90 50"])
  with_tool(() => {
    result = run_command("", input: input)
    expect result.exit_code == 0
    expect result.stdout.contains("Part Tür: cut") and result.stdout.contains("Part Tör: cut")
  })
}

test "every refused part is named, however many there are" with scenarios {
  names = List.filled_by(3000, i => "bracket-number-{i}")
  input = drum() + names.map(name => "part {name} 1 90 1\n").join("")
  with_tool(() => {
    expect run_command("", input: input).stderr.ends_with(": {names.join(", ")}\n")
  })
}

const springy_lines = "thickness 0.4\nstretch 12%\ntest 12 180 170\ntest 60.3 180 143\n"

// These lines come before any parts. All else is as it would be with the curves commented out.
fn expect_curves(input: Str, exit_code: Int, lines: Str) {
  without = run_command("-g without.html", input: input.replace("curve ", "# "))
  (before, after) = without.stdout.cut_text("\nPart ")
  parts = after.map(rest => "\nPart {rest}") else ""

  result = run_command("-g with.html", input: input)
  expect result == CommandResult { ..without, stdout: "{before}\n{lines}\n{parts}" }
  expect result.exit_code == exit_code and read_file("with.html") == read_file("without.html")
}

test "a curve gets its pipe, after the table" with scenarios {
  with_tool(() => {
    expect_curves(drum("21.3 60.3") + "angles 90\ncurve 50 90\n", 0, """
      Curve of 90° at 50 mm radius: 87.3 mm pipe, bend to 103° (could be 100-106°), flat length 79.3 mm
      """)
  })
}

test "curves come together before the parts, in order and with their repeats" with scenarios {
  input = "curve 286 45  # a patch for the drum\ncurve 25.50 240\n"
    + drum("21.3 60.3")
    + "angles 45\n"
    + "part lid 15 90 200\ncurve 11.15 45\ncurve 11.2 45\ncurve 286 45\n"

  with_tool(() => {
    expect_curves(input, 0, """
      Curve of 45° at 286 mm radius: 361.2 mm pipe, bend to 71° (could be 57-110°), flat length 225.0 mm
      Curve of 240° at 25.5 mm radius: 47 mm pipe, bend to 261° (could be 258-263°), flat length 108.9 mm
      Curve of 45° at 11.15 mm radius: 21.3 mm pipe, bend to 47° (could be 47°), flat length 9.1 mm
      Curve of 45° at 11.2 mm radius: 21.4 mm pipe, bend to 47° (could be 47°), flat length 9.2 mm
      Curve of 45° at 286 mm radius: 361.2 mm pipe, bend to 71° (could be 57-110°), flat length 225.0 mm
      """)
  })
}

test "a curve that needs over a full turn is refused, and the exit code stays 0" with scenarios {
  input = springy_lines
    + "pipes 12\nangles 30\n"
    + "curve 500 180\ncurve 500 73\ncurve 30 360\ncurve 30 180\n"

  with_tool(() => {
    expect_curves(input, 0, """
      Curve of 180° at 500 mm radius: REFUSED, as the sheet is likely too springy
      Curve of 73° at 500 mm radius: 289.4 mm pipe, bend to 252° (could be 192° or more), flat length 637.7 mm
      Curve of 360° at 30 mm radius: REFUSED, as the sheet is likely too springy
      Curve of 180° at 30 mm radius: 49.5 mm pipe, bend to 218° (could be 216-220°), flat length 95.0 mm
      """)
  })
}

test "a curve is printed when the table has no rows, and the exit code stays 1" with scenarios {
  with_tool(() => {
    expect_curves(springy_lines + "pipes 300\nangles 180\ncurve 75 180\n", 1, """
      Curve of 180° at 75 mm radius: 102.4 mm pipe, bend to 264° (could be 255-273°), flat length 236.4 mm
      """)
  })
}

test "a curve's pipe may be at the stretch limit, but not past it" with scenarios {
  (pipe, exit_code) = each((20, 0), (6, 1))
  advice = "The smallest pipe within the limit is 19 mm, and leaves an inside radius of 10.0 mm."
  input = one_mm_sheet("{pipe}") + "test 20 90 85\ncurve 10 90\ncurve 9.99 90\n"
  with_tool(() => {
    expect_curves(input, exit_code, """
      Curve of 90° at 10 mm radius: 19 mm pipe, bend to 95° (could be 94-96°), flat length 16.6 mm
      Curve of 90° at 9.99 mm radius: REFUSED, as it would stretch the surface 5.1%. {advice}
      """)
  })
}

test "a refused curve points to the smallest pipe within the limit, whatever the table has"
    with scenarios {
  (pipes, angles, exit_code, table_advice) = each(
    ("6 600", 90, 0, "Use the 600 mm pipe instead."),
    ("6 21.3", 360, 1, "The 21.3 mm pipe is within the limit, but the sheet is likely too springy"),
  )

  input = drum(pipes) + "angles {angles}\ncurve 3.3 90\ncurve 3.35 90\ncurve 2 360\ncurve 2 90\n"

  with_tool(() => {
    expect run_command("", input: input).stdout.contains("13.1%\n  {table_advice}")
    expect_curves(input, exit_code, """
      Curve of 90° at 3.3 mm radius: REFUSED, as it would stretch the surface 12.2%. The smallest pipe within the limit is 6.6 mm, and leaves an inside radius of 3.4 mm.
      Curve of 90° at 3.35 mm radius: 6.6 mm pipe, bend to 92° (could be 91-93°), flat length 6.0 mm
      Curve of 360° at 2 mm radius: REFUSED, as it would stretch the surface 18.4%. The smallest pipe within the limit is 6.6 mm, but the sheet is likely too springy for it.
      Curve of 90° at 2 mm radius: REFUSED, as it would stretch the surface 18.4%. The smallest pipe within the limit is 6.6 mm, and leaves an inside radius of 3.4 mm.
      """)
  })
}

test "the pipe that a refused curve points to may be 100 m, but no more" with scenarios {
  (thickness, ending) = each(
    ("25000", "is 100000 mm, but the sheet is likely too springy for it.\n"),
    ("25000.001", "%. No pipe up to 100 m is within the limit.\n"),
  )

  input = "thickness {thickness}\nstretch 20%\npipes 100000\ntest 100000 90 88\ncurve 50 360\n"
  with_tool(() => {
    expect run_command("", input: input).stdout.ends_with(ending)
  })
}

test "a curve is refused if even a 100 m pipe is too small" with scenarios {
  input = "thickness 5000\nstretch 5%\npipes 100000\ntest 100000 90 85\ncurve 100000 90\n"
  with_tool(() => {
    expect_curves(input, 0, """
      Curve of 90° at 100000 mm radius: REFUSED, as no pipe up to 100 m leaves so large a radius
      """)
  })
}

test "a curve doesn't hide a refused part" with scenarios {
  with_tool(() => {
    expect_curves(drum() + "part sharp 5 90@6 50\ncurve 50 90\ncurve 100000 90\n", 1, """
      Curve of 90° at 50 mm radius: 87.3 mm pipe, bend to 103° (could be 100-106°), flat length 79.3 mm
      Curve of 90° at 100000 mm radius: REFUSED, as the sheet is likely too springy
      """)
  })
}

test "contradictory tests give no curves" with scenarios {
  input = drum("21.3 60.3") + "test 21.3 90 75\n"
  with_tool(() => {
    result = run_command("", input: input + "curve 50 90\n")
    expect result.exit_code == 1 and result == run_command("", input: input)
  })
}

test "a bad curve exits with 2, and nothing is printed" with scenarios {
  (curves, line) = each(("curve 50\n", 7), ("curve 50 90\ncurve 50 -90\n", 8))
  with_tool(() => {
    result = run_command("", input: drum("21.3 60.3") + curves)
    expect result.exit_code == 2 and result.stdout == ""
    expect result.stderr.starts_with("springback: line {line}: ")
  })
}

test "parts named Lid and lid are both laid out, on a pipe that's exactly at the limit"
    with scenarios {
  input = one_mm_sheet("19 18.999") + """
    angles 90
    test 18.999 90 87
    part Lid 30 +90 100
    part lid 30 -90@19 100

    """

  stdout = """
    Sheet 1 mm thick, with a stretch limit of 5%
    Fitted to 1 test bend read to within 1°, which leaves 13,772 possible metals

    18.999 mm pipe: REFUSED, as it would stretch the surface 5.1%
      Use the 19 mm pipe instead.

    19 mm pipe: stretches the surface 5%, and leaves an inside radius of 9.8 mm
      want  bend to  could be  flat length  deduct
       90°      93°    92-94°      16.2 mm  5.4 mm

    Angles are turned from flat. Hold the sheet snug on the pipe at "bend to", and let go.
    "could be" covers every metal that fits the tests. "flat length" is the sheet in the curve.
    For a blank, add up the legs' outside lengths and subtract "deduct", so a negative one adds.
    Measure legs to where their outer faces would meet, or past 90°, to the outside of the curve.

    Part Lid: cut a blank 124.6 mm long (could be 124.5 to 124.6)
      Bend 1: mark 19.2 and 35.4 mm, 19 mm pipe, bend to 93° for 90°

    Part lid: cut a blank 124.6 mm long (could be 124.5 to 124.6)
      Bend 1: mark 19.2 and 35.4 mm, 19 mm pipe, bend to 93° for 90°, the other way

    """

  with_tool(() => {
    expect run_command("", input: input) == CommandResult { stdout }
  })
}

test "two parts with the same name exit with 2" with scenarios {
  input = "thickness 0.9\nstretch 12%\npipes 21.3\ntest 21.3 90 86\n"
    + "part lid 15 90 200\npart lid 20 90 200\n"

  with_tool(() => {
    expect run_command("", input: input) == CommandResult {
      exit_code: 2,
      stderr: "springback: line 6: there's already a part named 'lid'\n",
    }
  })
}

test "a stretch limit without its % sign exits with 2" with scenarios {
  with_tool(() => {
    result = run_command("", input: "thickness 0.9\nstretch 0.12\npipes 21.3\ntest 21.3 90 86\n")
    expect result.exit_code == 2 and result.stdout == ""
    expect result.stderr.starts_with("springback: line 2: '0.12' isn't a stretch")
  })
}

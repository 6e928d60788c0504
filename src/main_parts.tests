// Runs the command on batches that have `part` lines.
import server/scenarios { CommandResult, read_file, run_command }
import ./main { with_tool }
import ./samples { drum, one_mm_sheet }

// What's printed after the legend and a blank line.
fn printed_parts(result: CommandResult) -> Text {
  result.stdout.cut_text("outside of the curve.\n\n").1 else panic("there are no parts")
}

test "a part comes after the table, which is otherwise the same" with scenarios {
  input = drum() + "angles 90\n"
  tray = """

    Part tray: cut a blank 268.7 mm long (could be 268.5 to 268.9)
      Bend 1: mark 27.9 and 46.2 mm, 21.3 mm pipe, bend to 94° for 90°
      Bend 2: mark 199.8 and 253.0 mm, 60.3 mm pipe, bend to 99° for 90°

    """

  with_tool(() => {
    expect run_command("", input: input + "part tray 40 90 200 90@60.3 50\n")
      == CommandResult { stdout: run_command("", input: input).stdout + tray }
  })
}

test "a part's bends may turn the other way, and their angles join the usual ones" with scenarios {
  parts = "part hat 25 90 40 -90 80 -90 40 90 25\n"
    + "part hood 100 37@60.300 150 -100 30.25  # the pipes come later\n"

  with_tool(() => {
    result = run_command("", input: parts + drum())
    expect result.exit_code == 0 and printed_parts(result) == """
      Part hat: cut a blank 186.5 mm long (could be 186.3 to 186.6)
        Bend 1: mark 12.9 and 31.2 mm, 21.3 mm pipe, bend to 94° for 90°
        Bend 2: mark 47.1 and 65.3 mm, 21.3 mm pipe, bend to 94° for 90°, the other way
        Bend 3: mark 121.2 and 139.4 mm, 21.3 mm pipe, bend to 94° for 90°, the other way
        Bend 4: mark 155.3 and 173.5 mm, 21.3 mm pipe, bend to 94° for 90°

      Part hood: cut a blank 275.3 mm long (could be 275.3 to 275.3)
        Bend 1: mark 88.5 and 110.4 mm, 60.3 mm pipe, bend to 41° for 37°
        Bend 2: mark 236.8 and 257.1 mm, 21.3 mm pipe, bend to 105° for 100°, the other way

      """

    usual = run_command("", input: drum()).stdout
    expect result.stdout.cut_text("\nPart ").0.lines().filter(line => not usual.contains(line)) == [
      "  100°     105°  104-105°      20.3 mm    3.9 mm",
      "   37°      41°    40-41°      21.8 mm    1.1 mm",
    ]
  })
}

test "parts named Lid and lid are both laid out, on a pipe that's exactly at the limit"
    with scenarios {
  input = one_mm_sheet("19 18.999") + """
    angles 90
    test 18.999 90 87
    part Lid 30 +90 100
    part lid 30 -90@19 100

    """

  stdout = """
    Sheet 1 mm thick, with a stretch limit of 5%
    Fitted to 1 test bend read to within 1°, which leaves 13,772 possible metals

    18.999 mm pipe: REFUSED, as it would stretch the surface 5.1%
      Use the 19 mm pipe instead.

    19 mm pipe: stretches the surface 5%, and leaves an inside radius of 9.8 mm
      want  bend to  could be  flat length  deduct
       90°      93°    92-94°      16.2 mm  5.4 mm

    Angles are turned from flat. Hold the sheet snug on the pipe at "bend to", and let go.
    "could be" covers every metal that fits the tests. "flat length" is the sheet in the curve.
    For a blank, add up the legs' outside lengths and subtract "deduct", so a negative one adds.
    Measure legs to where their outer faces would meet, or past 90°, to the outside of the curve.

    Part Lid: cut a blank 124.6 mm long (could be 124.5 to 124.6)
      Bend 1: mark 19.2 and 35.4 mm, 19 mm pipe, bend to 93° for 90°

    Part lid: cut a blank 124.6 mm long (could be 124.5 to 124.6)
      Bend 1: mark 19.2 and 35.4 mm, 19 mm pipe, bend to 93° for 90°, the other way

    """

  with_tool(() => {
    expect run_command("", input: input) == CommandResult { stdout }
  })
}

test "a part is warned that its legs meet, if both are long enough" with scenarios {
  input = drum() + """
    angles 45
    part long-u 200 180 200
    part hook 200 -180 160
    part body 75 90 150 90 150 90 150 90 75
    """

  with_tool(() => {
    result = run_command("", input: input)
    expect result.exit_code == 0 and printed_parts(result) == """
      Part long-u: cut a blank 412.4 mm long (could be 412.3 to 412.5)
        Bend 1: mark 187.9 and 224.4 mm, 21.3 mm pipe, bend to 188° for 180°
          Its legs meet 152 mm from the curve while it's held.

      Part hook: cut a blank 372.4 mm long (could be 372.3 to 372.5)
        Bend 1: mark 187.9 and 224.4 mm, 21.3 mm pipe, bend to 188° for 180°, the other way

      Part body: cut a blank 576.5 mm long (could be 576.3 to 576.6)
        Bend 1: mark 62.9 and 81.2 mm, 21.3 mm pipe, bend to 94° for 90°
        Bend 2: mark 207.1 and 225.3 mm, 21.3 mm pipe, bend to 94° for 90°
        Bend 3: mark 351.2 and 369.4 mm, 21.3 mm pipe, bend to 94° for 90°
        Bend 4: mark 495.3 and 513.5 mm, 21.3 mm pipe, bend to 94° for 90°

      """
  })
}

test "a part's springy bend is refused, or leaves the blank in doubt" with scenarios {
  input = "thickness 0.4\nstretch 12%\npipes 12 300\nangles 30\ntest 12 180 170\n"
    + "test 60.3 180 143\npart drum 900 180@300 900\npart shield 600 68@300 600\n"

  with_tool(() => {
    result = run_command("", input: input)
    expect result.exit_code == 1 and result.stderr == "springback: 1 part can't be made: drum\n"
    expect result.stdout.contains(
      "186° or more     656.6 mm  90.0 mm\n  Likely too springy for 180°,"
    )
    expect printed_parts(result) == """
      Part drum: REFUSED
        Bend 1: likely too springy for 180° on the 300 mm pipe.

      Part shield: cut a blank 1110.0 mm long (the tests leave this in doubt)
        Bend 1: mark 226.7 and 883.3 mm, 300 mm pipe, bend to 250° for 68°
          Its legs meet 214 mm from the curve while it's held.

      """
  })
}

test "refused parts are named, and the table, the gauges and the other parts are still made"
    with scenarios {
  input = drum() + """
    angles 90
    part sharp 5 90@6 50 70 50 -20@6 50
    part narrow 10 90 24 90 50
    part channel 12.2 90 24.3 90 50
    """

  with_tool(() => {
    result = run_command("--gauges g.html", input: input)
    expect result.exit_code == 1
    expect result.stderr == "springback: 2 parts can't be made: sharp, narrow\n"
    expect printed_parts(result) == """
      Part sharp: REFUSED
        Bend 1: the 6 mm pipe would stretch the surface 13.1%. Use the 21.3 mm pipe instead.
        Bend 3: the 6 mm pipe would stretch the surface 13.1%. Use the 21.3 mm pipe instead.

      Part narrow: REFUSED
        Leg 1: 10 mm is too short. It takes 12.1 mm or more.
        Leg 2: 24 mm is too short. It takes 24.2 mm or more.

      Part channel: cut a blank 74.7 mm long (could be 74.7 to 74.8)
        Bend 1: mark 0.1 and 18.4 mm, 21.3 mm pipe, bend to 94° for 90°
        Bend 2: mark 18.6 and 36.8 mm, 21.3 mm pipe, bend to 94° for 90°

      """

    // Only a refused part asks for 70 degrees.
    expect result.stdout.contains("\n   70°      73°    73-74°      14.2 mm  2.7 mm\n")
    document = read_file("g.html") else panic("the gauges are missing")
    expect document.count("class='bent'") == 3 and document.contains(">70°</tspan> (73°)")
  })
}

test "every refused part is named, however many there are" with scenarios {
  names = List.filled_by(3000, i => "bracket-number-{i}")
  input = drum() + names.map(name => "part {name} 1 90 1\n").join("")
  with_tool(() => {
    expect run_command("", input: input).stderr.ends_with(": {names.join(", ")}\n")
  })
}

test "with no rows, parts are refused, and the message is the table's" with scenarios {
  input = "thickness 2\nstretch 5%\npipes 6 12\ntest 12 90 88\npart bracket 50 90 50\n"
  with_tool(() => {
    result = run_command("-g g.html", input: input)
    expect result.exit_code == 1 and read_file("g.html") is none
    expect result.stderr == "springback: none of the bends can be made, so no gauges were written\n"
    expect result.stdout.ends_with("""
      It takes 38 mm or more.

      Part bracket: REFUSED
        Bend 1: the 12 mm pipe would stretch the surface 14.3%. None of your pipes is large enough. It takes 38 mm or more.

      """)
  })
}

test "contradictory tests give no parts" with scenarios {
  input = drum() + "test 21.3 90 70\n"
  with_tool(() => {
    result = run_command("", input: input + "part tray 40 90 200\npart sharp 5 90@6 5")
    expect result.exit_code == 1 and result == run_command("", input: input)
  })
}

test "a bad part exits with 2, and nothing is printed" with scenarios {
  (parts, line) = each(
    ("part tray 40 90 200 90@33.7 50\n", 7),
    ("part tray 40 90 200 90 40\npart lid 15 90 204 90\n", 8),
  )

  with_tool(() => {
    result = run_command("", input: drum() + parts)
    expect result.exit_code == 2 and result.stdout == ""
    expect result.stderr.starts_with("springback: line {line}: ")
  })
}

test "two parts with the same name exit with 2" with scenarios {
  input = "thickness 0.9\nstretch 12%\npipes 21.3\ntest 21.3 90 86\n"
    + "part lid 15 90 200\npart lid 20 90 200\n"

  with_tool(() => {
    expect run_command("", input: input) == CommandResult {
      exit_code: 2,
      stderr: "springback: line 6: there's already a part named 'lid'\n",
    }
  })
}

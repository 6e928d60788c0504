// Runs the command for its table: the rows, the refused pipes and the requests for another test.
import server/scenarios { CommandResult, read_file, run_command, write_file }
import ./main { with_tool }
import ./samples { one_mm_sheet, saved_opening }

test "rough readings in an untidy file get a table, with angles from a corner to a full turn"
    with scenarios {
  input = "\u{feff}# rough readings\r\nthickness 1\r\nstretch 7.5%\r\ntolerance 3\r\n"
    + "pipes 33.7 20\rpipes 20.0\r\nangles 270 90 181 180 90\r\nangles 340 350 360\r\n"
    + "test 20 90 80\r\ntest 20 90 85\r\n"

  stdout = """
    Sheet 1 mm thick, with a stretch limit of 7.5%
    Fitted to 2 test bends read to within 3°, which leaves 3,044 possible metals

    20 mm pipe: stretches the surface 4.8%, and leaves an inside radius of 10.9 mm
      want  bend to  could be  flat length    deduct
       90°      98°    97-99°      18.0 mm    5.9 mm
      180°     196°  195-198°      36.0 mm  -12.1 mm
      181°     197°  196-199°      36.2 mm         -
      270°     294°  292-297°      54.0 mm         -
      Likely too springy for 340°, 350° and 360°, even with a full turn around this pipe.

    33.7 mm pipe: stretches the surface 2.9%, and leaves an inside radius of 19.2 mm
      want  bend to  could be  flat length    deduct
       90°     102°  100-106°      31.0 mm    9.5 mm
      180°     205°  199-212°      62.0 mm  -21.5 mm
      181°     206°  200-213°      62.3 mm         -
      270°     307°  299-318°      93.0 mm         -
      Likely too springy for 340°, 350° and 360°, even with a full turn around this pipe.
      The tests leave some doubt. Test this pipe near the angle that you want.

    Angles are turned from flat. Hold the sheet snug on the pipe at "bend to", and let go.
    "could be" covers every metal that fits the tests. "flat length" is the sheet in the curve.
    For a blank, add up the legs' outside lengths and subtract "deduct", so a negative one adds.
    Measure legs to where their outer faces would meet, or past 90°, to the outside of the curve.

    """

  with_tool(() => {
    expect run_command("", input: input) == CommandResult { stdout }
  })
}

test "a row that some metals can't reach says so" with scenarios {
  with_tool(() => {
    result = run_command("", input: one_mm_sheet() + "pipes 150\ntest 20 90 80\nangles 90")
    expect result.exit_code == 0 and result.stdout.contains("90°     173°  122° or more")
  })
}

test "a pipe at the limit gets a row and a gauge, and one that's 0.001 mm less gets neither"
    with scenarios {
  (thickness, limit, under, at) =
    each(("1", "5", "18.999", "19"), ("0.3", "7.5", "3.699", "3.7"), ("2.5", "50", "2.499", "2.5"))
  input = "thickness {thickness}\nstretch {limit}%\npipes {at} {under}\nangles 90\n"

  with_tool(() => {
    // Even a test bend on the smaller pipe doesn't let it in.
    result = run_command("-g g.html", input: input + "test {under} 90 87")
    [_, refused, allowed, _] =
      result.stdout.split_text("\n\n").list() else panic("it has two pipes")
    expect refused.starts_with("{under} mm pipe: REFUSED") and not refused.contains("°")
    expect refused.ends_with("Use the {at} mm pipe instead.")
    expect allowed.starts_with("{at} mm pipe: stretches the surface {limit}%,")
    expect allowed.contains("\n   90°")

    document = read_file("g.html") else panic("the gauges are missing")
    expect document.count("<svg") == 1
    expect document.contains("<h1>{thickness} mm sheet on the {at} mm pipe</h1>")
  })
}

test "when every pipe is refused, the size that it takes is given" with scenarios {
  with_tool(() => {
    result = run_command("", input: one_mm_sheet("18.999") + "test 20 90 85")
    expect result.exit_code == 1 and result.stderr == "springback: none of the bends can be made\n"
    expect result.stdout.ends_with("""
      18.999 mm pipe: REFUSED, as it would stretch the surface 5.1%
        None of your pipes is large enough. It takes 19 mm or more.

      """)
  })
}

test "the table's advice may be a pipe over 100 m, but a curve's may not" with scenarios {
  input = """
    thickness 5000
    stretch 4%
    pipes 100000
    angles 90
    test 100000 90 85
    curve 100000 90
    curve 20000 90

    """

  with_tool(() => {
    result = run_command("", input: input)
    expect result.exit_code == 1 and result.stderr == "springback: none of the bends can be made\n"
    expect result.stdout == """
      Sheet 5000 mm thick, with a stretch limit of 4%
      Fitted to 1 test bend read to within 1°, which leaves 7,950 possible metals

      100000 mm pipe: REFUSED, as it would stretch the surface 4.8%
        None of your pipes is large enough. It takes 120000 mm or more.

      Curve of 90° at 100000 mm radius: REFUSED, as no pipe up to 100 m leaves so large a radius
      Curve of 90° at 20000 mm radius: REFUSED, as it would stretch the surface 11.5%. No pipe up to 100 m is within the limit.

      """
  })
}

test "a pipe that can't make any of the bends isn't recommended" with scenarios {
  with_tool(() => {
    input = one_mm_sheet("6 2000") + "test 20 90 80\nangles 45 90"
    result = run_command("", input: input)
    expect result.exit_code == 1
    expect result.stdout.contains("The 2000 mm pipe is within the limit, but")
    expect result.stdout.contains("Likely too springy for 45° and 90°")
  })
}

test "a pipe that can make only some angles is recommended, and gets its gauge" with scenarios {
  with_tool(() => {
    result =
      run_command("-g g.html", input: one_mm_sheet() + "pipes 2000\ntest 20 90 80\nangles 90 360")
    expect result.exit_code == 0 and result.stdout.contains("Use the 20 mm pipe instead.")
    expect result.stdout.contains("too springy for 360°,")
    expect read_file("g.html")?.count("class='bent'") == 1
  })
}

test "another test is asked for only where it would help" with scenarios {
  (more, is_asked) = each(
    ("test 20 90 80\nangles 90 160", false),
    ("test 20 90 80\nangles 180", true),
    ("test 20 10 9", true),
    ("test 20 90 80\npipes 100\ntest 100 90 50\nangles 90", false),
    ("test 20 90 80\npipes 100", true),
  )

  with_tool(() => {
    result = run_command("", input: one_mm_sheet() + more)
    expect result.exit_code == 0 and result.stdout.contains("leave some doubt") == is_asked
  })
}

const one_test_lines = "thickness 0.9\nstretch 12%\nangles 90\ntest 21.3 90 80\n"

test "a pipe that's likely too springy asks for a test, if some metal could use it" with scenarios {
  with_tool(() => {
    result = run_command("", input: one_test_lines + "pipes 400 2000")
    expect result.exit_code == 1 and result.stdout == """
      Sheet 0.9 mm thick, with a stretch limit of 12%
      Fitted to 1 test bend read to within 1°, which leaves 3,921 possible metals

      400 mm pipe: stretches the surface 0.3%
        Likely too springy for 90°, even with a full turn around this pipe.
        The tests leave some doubt. Test this pipe near the angle that you want.

      2000 mm pipe: stretches the surface 0.1%
        Likely too springy for 90°, even with a full turn around this pipe.

      """

    expect run_command("", input: one_test_lines + "pipes 400\ntest 400 180 90").exit_code == 0
  })
}

test "a too-springy pipe asks for a test beside one that has rows and a gauge" with scenarios {
  with_tool(() => {
    write_file("old.html", saved_opening + "<style>\n")
    result = run_command("--gauges old.html", input: one_test_lines + "pipes 21.3 400")
    expect result.exit_code == 0 and result.stdout.contains("""
         90°     101°  100-103°      19.6 mm  6.3 mm

      400 mm pipe: stretches the surface 0.3%
        Likely too springy for 90°, even with a full turn around this pipe.
        The tests leave some doubt. Test this pipe near the angle that you want.

      Angles are turned from flat.
      """)

    expect read_file("old.html")?.count("<svg") == 1
  })
}

// Runs the command on batches that have `curve` lines.
import server/scenarios { CommandResult, read_file, run_command }
import ./main { with_tool }
import ./samples { drum, one_mm_sheet }

const springy_lines = "thickness 0.4\nstretch 12%\ntest 12 180 170\ntest 60.3 180 143\n"

// These lines come before any parts. All else is as it would be with the curves commented out.
fn expect_curves(input: Str, exit_code: Int, lines: Str) {
  without = run_command("-g without.html", input: input.replace("curve ", "# "))
  (before, after) = without.stdout.cut_text("\nPart ")
  parts = after.map(rest => "\nPart {rest}") else ""

  result = run_command("-g with.html", input: input)
  expect result == CommandResult { ..without, stdout: "{before}\n{lines}\n{parts}" }
  expect result.exit_code == exit_code and read_file("with.html") == read_file("without.html")
}

test "a curve gets its pipe, after the table" with scenarios {
  with_tool(() => {
    expect_curves(drum("21.3 60.3") + "angles 90\ncurve 50 90\n", 0, """
      Curve of 90° at 50 mm radius: 87.3 mm pipe, bend to 103° (could be 100-106°), flat length 79.3 mm
      """)
  })
}

test "curves come together before the parts, in order and with their repeats" with scenarios {
  input = "curve 286 45  # a patch for the drum\ncurve 25.50 240\n"
    + drum("21.3 60.3")
    + "angles 45\n"
    + "part lid 15 90 200\ncurve 11.15 45\ncurve 11.2 45\ncurve 286 45\n"

  with_tool(() => {
    expect_curves(input, 0, """
      Curve of 45° at 286 mm radius: 361.2 mm pipe, bend to 71° (could be 57-110°), flat length 225.0 mm
      Curve of 240° at 25.5 mm radius: 47 mm pipe, bend to 261° (could be 258-263°), flat length 108.9 mm
      Curve of 45° at 11.15 mm radius: 21.3 mm pipe, bend to 47° (could be 47°), flat length 9.1 mm
      Curve of 45° at 11.2 mm radius: 21.4 mm pipe, bend to 47° (could be 47°), flat length 9.2 mm
      Curve of 45° at 286 mm radius: 361.2 mm pipe, bend to 71° (could be 57-110°), flat length 225.0 mm
      """)
  })
}

test "a curve that needs over a full turn is refused, and the exit code stays 0" with scenarios {
  input = springy_lines
    + "pipes 12\nangles 30\n"
    + "curve 500 180\ncurve 500 73\ncurve 30 360\ncurve 30 180\n"

  with_tool(() => {
    expect_curves(input, 0, """
      Curve of 180° at 500 mm radius: REFUSED, as the sheet is likely too springy
      Curve of 73° at 500 mm radius: 289.4 mm pipe, bend to 252° (could be 192° or more), flat length 637.7 mm
      Curve of 360° at 30 mm radius: REFUSED, as the sheet is likely too springy
      Curve of 180° at 30 mm radius: 49.5 mm pipe, bend to 218° (could be 216-220°), flat length 95.0 mm
      """)
  })
}

test "a curve is printed when the table has no rows, and the exit code stays 1" with scenarios {
  with_tool(() => {
    expect_curves(springy_lines + "pipes 300\nangles 180\ncurve 75 180\n", 1, """
      Curve of 180° at 75 mm radius: 102.4 mm pipe, bend to 264° (could be 255-273°), flat length 236.4 mm
      """)
  })
}

test "a curve's pipe may be at the stretch limit, but not past it" with scenarios {
  (pipe, exit_code) = each((20, 0), (6, 1))
  advice = "The smallest pipe within the limit is 19 mm, and leaves an inside radius of 10.0 mm."
  input = one_mm_sheet("{pipe}") + "test 20 90 85\ncurve 10 90\ncurve 9.99 90\n"
  with_tool(() => {
    expect_curves(input, exit_code, """
      Curve of 90° at 10 mm radius: 19 mm pipe, bend to 95° (could be 94-96°), flat length 16.6 mm
      Curve of 90° at 9.99 mm radius: REFUSED, as it would stretch the surface 5.1%. {advice}
      """)
  })
}

test "a refused curve points to the smallest pipe within the limit, whatever the table has"
    with scenarios {
  (pipes, angles, exit_code, table_advice) = each(
    ("6 600", 90, 0, "Use the 600 mm pipe instead."),
    ("6 21.3", 360, 1, "The 21.3 mm pipe is within the limit, but the sheet is likely too springy"),
  )

  input = drum(pipes) + "angles {angles}\ncurve 3.3 90\ncurve 3.35 90\ncurve 2 360\ncurve 2 90\n"

  with_tool(() => {
    expect run_command("", input: input).stdout.contains("13.1%\n  {table_advice}")
    expect_curves(input, exit_code, """
      Curve of 90° at 3.3 mm radius: REFUSED, as it would stretch the surface 12.2%. The smallest pipe within the limit is 6.6 mm, and leaves an inside radius of 3.4 mm.
      Curve of 90° at 3.35 mm radius: 6.6 mm pipe, bend to 92° (could be 91-93°), flat length 6.0 mm
      Curve of 360° at 2 mm radius: REFUSED, as it would stretch the surface 18.4%. The smallest pipe within the limit is 6.6 mm, but the sheet is likely too springy for it.
      Curve of 90° at 2 mm radius: REFUSED, as it would stretch the surface 18.4%. The smallest pipe within the limit is 6.6 mm, and leaves an inside radius of 3.4 mm.
      """)
  })
}

test "the pipe that a refused curve points to may be 100 m, but no more" with scenarios {
  (thickness, ending) = each(
    ("25000", "is 100000 mm, but the sheet is likely too springy for it.\n"),
    ("25000.001", "%. No pipe up to 100 m is within the limit.\n"),
  )

  input = "thickness {thickness}\nstretch 20%\npipes 100000\ntest 100000 90 88\ncurve 50 360\n"
  with_tool(() => {
    expect run_command("", input: input).stdout.ends_with(ending)
  })
}

test "a curve is refused if even a 100 m pipe is too small" with scenarios {
  input = "thickness 5000\nstretch 5%\npipes 100000\ntest 100000 90 85\ncurve 100000 90\n"
  with_tool(() => {
    expect_curves(input, 0, """
      Curve of 90° at 100000 mm radius: REFUSED, as no pipe up to 100 m leaves so large a radius
      """)
  })
}

test "a curve doesn't hide a refused part" with scenarios {
  with_tool(() => {
    expect_curves(drum() + "part sharp 5 90@6 50\ncurve 50 90\ncurve 100000 90\n", 1, """
      Curve of 90° at 50 mm radius: 87.3 mm pipe, bend to 103° (could be 100-106°), flat length 79.3 mm
      Curve of 90° at 100000 mm radius: REFUSED, as the sheet is likely too springy
      """)
  })
}

test "contradictory tests give no curves" with scenarios {
  input = drum("21.3 60.3") + "test 21.3 90 75\n"
  with_tool(() => {
    result = run_command("", input: input + "curve 50 90\n")
    expect result.exit_code == 1 and result == run_command("", input: input)
  })
}

test "a bad curve exits with 2, and nothing is printed" with scenarios {
  (curves, line) = each(("curve 50\n", 7), ("curve 50 90\ncurve 50 -90\n", 8))
  with_tool(() => {
    result = run_command("", input: drum("21.3 60.3") + curves)
    expect result.exit_code == 2 and result.stdout == ""
    expect result.stderr.starts_with("springback: line {line}: ")
  })
}

// Runs the command on test bends that contradict each other, and on some that nearly do.
import server/scenarios { read_file, run_command }
import ./main { with_tool }
import ./samples { one_mm_sheet }

test "a stray test is named, and there's no table" with scenarios {
  with_tool(() => {
    result =
      run_command("", input: one_mm_sheet() + "test 20 90 75\ntest 20 90 85\ntest 20 180 170")
    expect result.exit_code == 1 and result.stderr == "springback: the test bends need checking\n"
    expect result.stdout == """
      There's no table, because no metal fits all the test bends within 1°.

      The test on line 4 (20 mm pipe, 90° sprang back to 75°) contradicts:
        line 5 (20 mm pipe, 90° sprang back to 85°)
        line 6 (20 mm pipe, 180° sprang back to 170°)

      The other tests agree with each other, so repeat or remove line 4.

      """
  })
}

test "two named tests that contradict each other are in each other's lists" with scenarios {
  input = """
    thickness 0.9
    stretch 12%
    pipes 21.3
    test 21.3 90 86
    test 21.3 90 80
    test 21.3 90 74
    """

  with_tool(() => {
    result = run_command("", input: input)
    expect result.exit_code == 1 and result.stdout == """
      There's no table, because no metal fits all the test bends within 1°.

      The test on line 5 (21.3 mm pipe, 90° sprang back to 80°) contradicts:
        line 4 (21.3 mm pipe, 90° sprang back to 86°)
        line 6 (21.3 mm pipe, 90° sprang back to 74°)

      The test on line 6 (21.3 mm pipe, 90° sprang back to 74°) contradicts:
        line 4 (21.3 mm pipe, 90° sprang back to 86°)
        line 5 (21.3 mm pipe, 90° sprang back to 80°)

      There's no telling which is wrong. Repeat them, or add another test.

      """
  })
}

test "a test can have both kinds of list, and one that fits no metal is in none" with scenarios {
  input = """
    thickness 0.9
    stretch 12%
    pipes 21.3
    test 12 180 176
    test 114.3 180 148
    test 60.3 180 158
    test 21.3 180 172
    test 21.3 90 75
    test 21.3 90 94
    """

  with_tool(() => {
    result = run_command("", input: input)
    expect result.exit_code == 1 and result.stdout == """
      There's no table, because no metal fits all the test bends within 1°.

      The test on line 5 (114.3 mm pipe, 180° sprang back to 148°) contradicts:
        line 8 (21.3 mm pipe, 90° sprang back to 75°)

      The test on line 5 (114.3 mm pipe, 180° sprang back to 148°) contradicts these taken together:
        line 4 (12 mm pipe, 180° sprang back to 176°)
        line 6 (60.3 mm pipe, 180° sprang back to 158°)

      The test on line 8 (21.3 mm pipe, 90° sprang back to 75°) contradicts:
        line 4 (12 mm pipe, 180° sprang back to 176°)
        line 5 (114.3 mm pipe, 180° sprang back to 148°)
        line 6 (60.3 mm pipe, 180° sprang back to 158°)
        line 7 (21.3 mm pipe, 180° sprang back to 172°)

      The test on line 9 (21.3 mm pipe, 90° sprang back to 94°) ends more bent than it was held.
        Count angles from flat, and not inside the corner.

      There's no telling which is wrong. Repeat them, or add another test.

      """
  })
}

test "every stray is to be repeated, if two or more other tests agree" with scenarios {
  (tests, ending) = each(
    ("test 20 90 75\ntest 20 90 85\ntest 20 90 65\ntest 20 90 85", "remove line 4 and line 6.\n"),
    ("test 20 90 85\ntest 900 90 90", "Check its numbers, and the thickness.\n"),
  )

  with_tool(() => {
    expect run_command("", input: one_mm_sheet() + tests).stdout.ends_with(ending)
  })
}

test "a test that fits no metal is to be repeated, if the others agree" with scenarios {
  input = one_mm_sheet("20") + "tolerance 0.5\ntest 20 90 85\ntest 900 90 90\ntest 20 180 170\n"

  with_tool(() => {
    result = run_command("-g gauges.html", input: input)
    expect result.exit_code == 1 and result.stdout == """
      There's no table, because no metal fits all the test bends within 0.5°.

      The test on line 6 (900 mm pipe, 90° sprang back to 90°) fits no likely metal.
        Check its numbers, and the thickness.

      The other tests agree with each other, so repeat or remove line 6.

      """

    expect result.stderr.contains("no gauges were written") and read_file("gauges.html") is none
  })
}

test "each kind of contradiction has its own words" with scenarios {
  (tests, words) = each(
    ("test 20 90 80\ntest 20 90 85", "no telling which is wrong"),
    ("test 10 90 80\ntest 40 90 86", "80°) contradicts:\n  line 5"),  // tighter, yet springier
    ("test 20 90 95", "Count angles from flat"),
    ("test 900 90 90", "fits no likely metal"),
    ("test 10 180 172\ntest 40 180 164\ntest 160 180 118", "taken together"),
  )

  with_tool(() => {
    result = run_command("", input: one_mm_sheet() + tests)
    expect result.exit_code == 1 and result.stdout.contains(words)
  })
}

test "a report quotes the user's own lines, numbers and tolerance" with scenarios {
  input = one_mm_sheet() + "tolerance 2.5" + "\n".repeat(8) + "test 33.7 45.5 "
  with_tool(() => {
    expect run_command("", input: input + "42").stdout.contains("1 test bend read to within 2.5°,")
    expect run_command("", input: input + "50.25").stdout == """
      There's no table, because no metal fits all the test bends within 2.5°.

      The test on line 12 (33.7 mm pipe, 45.5° sprang back to 50.25°) ends more bent than it was held.
        Count angles from flat, and not inside the corner.

      """
  })
}

test "readings on either side of one angle agree, if each is within the tolerance" with scenarios {
  tests = each(
    "test 20 90 84\ntest 20 90 85\ntest 20 90 86",
    "test 20 90 85\ntest 20 180 173",
    "test 20 90 85\ntest 20 90 86\ntolerance 0.5",
  )

  with_tool(() => {
    expect run_command("", input: one_mm_sheet() + tests).exit_code == 0
  })
}

test "a wider tolerance lets rough tests agree" with scenarios {
  with_tool(() => {
    result = run_command("", input: one_mm_sheet() + "test 20 90 80\ntest 20 90 85\ntolerance 3")
    expect result.exit_code == 0 and result.stdout.contains("   90°      98°")
  })
}

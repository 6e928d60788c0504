// How the command reads its input and how it ends. Each main_*.tests file has another topic.
// A test `with scenarios` runs the real main, and the other two here call `parse_batch`.
import server/scenarios { CommandResult, run_command, start_command }
import ./samples { drum, drum_file, drum_table, one_mm_sheet }

// Runs a scene on a simulated machine that has the tool, and the example batch in the file "drum".
pub fn with_tool(scene: fn()) {
  scenarios.run(main, autostart: false, files: [("drum", drum_file)], scene)
}

test "the example's table, from a file or from standard input" with scenarios {
  with_tool(() => {
    expected = CommandResult { stdout: drum_table }
    expect run_command("drum") == expected
    expect run_command("", input: drum_file) == expected
  })
}

test "bad input exits with 2" with scenarios {
  with_tool(() => {
    expect run_command("x")
      == CommandResult { exit_code: 2, stderr: "springback: \"x\": no such file or folder\n" }
    expect run_command("", input: "\nstretch 5% 6%")
      == CommandResult { exit_code: 2, stderr: "springback: line 2: stretch takes one number\n" }
    expect run_command("", input: one_mm_sheet()) == CommandResult {
      exit_code: 2,
      stderr: "springback: there's no line for a test bend, such as 'test 21.3 90 85'\n",
    }

    expect run_command("--help").stdout.contains("test 21.3 90 85")
    expect run_command("--help").stdout.contains("part tray 40 90")
    expect run_command("--help").stdout.contains("curve 50 90")
  })
}

test "a stretch limit without its % sign exits with 2" with scenarios {
  with_tool(() => {
    result = run_command("", input: "thickness 0.9\nstretch 0.12\npipes 21.3\ntest 21.3 90 86\n")
    expect result.exit_code == 2 and result.stdout == ""
    expect result.stderr.starts_with("springback: line 2: '0.12' isn't a stretch")
  })
}

test "a reader that goes away ends the tool with 141" with scenarios {
  with_tool(() => {
    process = start_command("drum")
    process.close_output()
    expect process.wait_for_exit(1m) == 141
  })
}

// Windows-1252 has the same numbers as Unicode for these letters.
fn in_old_encoding(text: Str) -> List<u8> { text.char_list().map(letter => u8(Int(letter))) }

test "a name that isn't plain UTF-8 text is refused, and isn't printed" with scenarios {
  (parts, line) = each(
    (in_old_encoding("part Tür 40 90 40\npart Tör 50 90 50\n"), 7),
    (in_old_encoding("part Tür 40 90 40\n"), 7),
    (copy "angles 90\npart Tür 40 90 40\npart a\u{1b}[2Jb 50 90 50\n".bytes, 9),
  )

  with_tool(() => {
    expect run_command("", input: concat([drum(), parts])) == CommandResult {
      exit_code: 2,
      stderr: "springback: line {line}: part names must be plain UTF-8 text\n",
    }
  })
}

// A name comes back byte for byte if it's plain text, and is otherwise refused.
fn expect_exact_or_refused(name: [u8]) {
  // These end a word, so they can't be in a name.
  if name.any(byte => " \t\n\r\u{c}#".has(byte)) { return }

  is_plain = name.utf8() is some(text)
    and text.char_list().all(letter => Int(letter) is not (0..=0x1f | 0x7f..=0x9f | 0xfffd))

  sheet = parse_batch(concat([drum(), "part ", name, " 40 90 40"])) catch stop {
    expect not is_plain
    expect stop == Stop { exit: :bad_input, message: "line 7: part names must be plain UTF-8 text" }
    return
  }

  expect is_plain and sheet.parts[0].name.bytes == name
}

test "any bytes in a name are kept exactly, or refused" (first: u8, rest: List<u8>, text: Text) {
  expect_exact_or_refused(concat([[first], rest]))
  expect_exact_or_refused("a{text}")
}

test "a name with any one byte, or a character near the refused ones, is kept exactly or refused" {
  for byte in 0..256 { expect_exact_or_refused(['a', u8(byte)]) }
  for code in 0..256 {
    for start in [0, 0x2000, 0xff80] {
      letter = Char.of(u32(start + code)) else panic("it isn't a surrogate")
      expect_exact_or_refused("{letter}a")
    }
  }
}

test "a comment may be in an older encoding, beside a name in UTF-8" with scenarios {
  comment = in_old_encoding("# 90° für das Café\n")
  input = concat([drum(), "part Tür 40 90 40", comment, "part Tör 50 90 50"])
  with_tool(() => {
    result = run_command("", input: input)
    expect result.exit_code == 0
    expect result.stdout.contains("Part Tür: cut") and result.stdout.contains("Part Tör: cut")
  })
}

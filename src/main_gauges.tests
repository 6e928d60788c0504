// Runs the command with --gauges: when they're saved, and which files they may replace.
import server/scenarios {
  CommandResult, main_host, read_file, read_file_bytes, run_command, start_command, write_file,
}
import sim
import ./main { with_tool }
import ./samples { drum, drum_file, drum_table, one_mm_sheet, saved_opening }

test "there's a gauge for each allowed pipe, and none for a refused one" with scenarios {
  with_tool(() => {
    expect run_command("drum --gauges g.html") == CommandResult { stdout: drum_table }
    document = read_file("g.html") else panic("the gauges are missing")
    expect document.count("<svg") == 2 and document.count("class='bent'") == 8
    expect document.contains("the 21.3 mm pipe") and document.contains("the 60.3 mm pipe")
  })
}

test "with no table, there are no gauges" with scenarios {
  input = each(one_mm_sheet() + "test 20 90 95", one_mm_sheet("6") + "test 20 90 85")
  with_tool(() => {
    result = run_command("-g g.html", input: input)
    expect result.exit_code == 1 and result.stderr.contains("no gauges were written")
    expect read_file("g.html") is none
  })
}

test "gauges that can't be saved exit with 3, and the table isn't printed" with scenarios {
  input = "thickness 0.9\nstretch 12%\npipes 21.3\ntest 21.3 90 86\n"
  arguments = each("--gauges missing/gauges.html", "drum -g missing/g.html")
  with_tool(() => {
    result = run_command(arguments, input: input)
    expect result.exit_code == 3 and result.stdout == ""
    expect result.stderr.contains("the gauges weren't written")
  })
}

test "a reader that goes away doesn't leave an earlier batch's gauges in the file" with scenarios {
  with_tool(() => {
    _ = run_command("-g g.html", input: one_mm_sheet() + "test 20 90 85")
    process = start_command("drum -g g.html")
    process.close_output()
    expect process.wait_for_exit(1m) == 141
    expect read_file("g.html")?.count("<h1>0.9 mm sheet") == 2
  })
}

test "earlier gauges and empty files are replaced" with scenarios {
  with_tool(() => {
    _ = run_command("drum -g fresh.html")
    _ = run_command("-g g.html", input: one_mm_sheet() + "test 20 90 85")
    earlier = read_file("g.html") else panic("the gauges are missing")
    write_file("g.html", each(earlier, "", saved_opening, saved_opening + "test 20 90 85\n"))
    expect run_command("drum -g g.html").exit_code == 0
    expect read_file("g.html") == read_file("fresh.html")
  })
}

fn expect_no_overwrite(result: CommandResult) {
  expect result.exit_code == 2 and result.stdout == "" and result.stderr.contains("overwrite")
}

// Saves the file "kept" while the tool is waiting for its input to end, as tee would.
fn run_while_saving(contents: [u8], input: Str) -> CommandResult {
  process = start_command("-g kept")
  process.type_text(input)
  expect process.wait_for_exit(1s) is none
  write_file("kept", contents)
  process.close_input()
  exit_code = process.wait_for_exit(1m) else panic("the tool is still running")
  CommandResult { exit_code, stdout: process.stdout(), stderr: process.stderr() }
}

test "gauges overwrite none of a user's files, wherever the batch comes from" with scenarios {
  tray = "part tray 40 90 200\n"
  contents = each(
    copy drum_file.bytes,
    concat([[0xff, 0xfe], drum_file.bytes.flat_map(byte => [byte, 0])]),  // in UTF-16
    concat([one_mm_sheet(), "test 20 90 85"]),
    copy "\u{feff}test 20 90 85  # the rest is still to come".bytes,
    copy "thicknes 1\r\n\ttest 20 90 85,5\r\n".bytes,
    copy tray.bytes,
  )

  arguments = each(
    "-g kept",
    "--gauges kept",
    "drum -g kept",
    "-g ./kept drum",
    "kept -g kept",
    "kept -g ./kept",
  )

  input: Text = each(drum_file, drum() + tray)
  with_tool(() => {
    write_file("kept", contents)
    expect_no_overwrite(run_command(arguments, input: input))
    expect read_file_bytes("kept") == contents
  })
}

test "gauges don't overwrite a batch that's saved as it's typed" with scenarios {
  with_tool(() => {
    write_file("kept", "")
    expect_no_overwrite(run_while_saving(drum_file, drum_file))
    expect read_file("kept") == drum_file
  })
}

// The last three have no table: their tests clash, their pipe is refused, or they're bad input.
const batches: List<Text> = [
  one_mm_sheet() + "test 20 90 85",
  one_mm_sheet() + "test 20 90 95",
  one_mm_sheet("6") + "test 20 90 85",
  "thicknes 1",
]

test "any file but gauges is kept, whatever the batch, and however late it's saved" (
  first: u8,
  rest: List<u8>,
  is_saved_late: Bool,
) with scenarios {
  // It may begin like gauges for a while.
  alike = sim.one_of([0, Sim.below(saved_opening.size), saved_opening.size - 1])
  contents = if first == saved_opening[alike] {
    copy saved_opening.bytes[..max(alike, 1)]
  } else {
    concat([saved_opening.bytes[..alike], [first], rest])
  }

  input = sim.one_of(batches)
  with_tool(() => {
    if is_saved_late {
      expect_no_overwrite(run_while_saving(contents, input))
    } else {
      write_file("kept", contents)
      expect_no_overwrite(run_command("-g kept", input: input))
    }

    expect read_file_bytes("kept") == contents
  })
}

test "a file that can't be read is kept" with scenarios {
  with_tool(() => {
    write_file("kept", saved_opening)
    main_host().edit_disk(disk => { disk.denied = ["kept"] })
    expect_no_overwrite(run_command("drum -g kept"))
  })
}

test "a file that gauges mustn't replace is reported before a mistake in the batch" with scenarios {
  with_tool(() => {
    write_file("notes.txt", "Order more rivets.\n")
    expect_no_overwrite(run_command("--gauges notes.txt", input: "thicknes 0.9\n"))
    expect read_file("notes.txt") == "Order more rivets.\n"
  })
}

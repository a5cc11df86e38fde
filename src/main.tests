// Tests the command's input, output and exit codes. end_to_end/ has a file for each other topic.
import server/scenarios { CommandResult, run_command, start_command, write_file }
import ./end_to_end/reports { Report }
import ./end_to_end/tool { run_once, with_tool }
import ./end_to_end/trees { small, small_report }

test "the findings are printed, for a file or for standard input" with scenarios {
  with_tool(() => {
    expect run_command("small") == CommandResult { stdout: small_report }
    expect run_command("", input: small) == CommandResult { stdout: small_report }
  })
}

test "a file from Windows can have tabs, and a branch that's written out twice" with scenarios {
  lines = [
    "\u{feff}# Written on Windows, with tabs.",
    "Overflow: any of",
    "\tLevel is misread: at least 2 of",
    "\t\tSwitch sticks",
    "\t\tMeter reads low",
    "\t\tSensor drifts",
    "\tDoor opens: all of",
    "\t\tLatch wears",
    "\t\tLevel is misread: 2 of",
    "\t\t\tSensor drifts",
    "\t\t\tSwitch sticks",
    "\t\t\tMeter reads low",
  ]

  stdout = Report {
    top: "Overflow",
    failures: ["Switch sticks", "Meter reads low", "Sensor drifts", "Latch wears"],
    pairs: [(1, 2), (1, 3), (2, 3)],
    unlisted: [4],
  }.text()

  with_tool(() => {
    write_file("trees/overflow.txt", lines.join("\r\n") + "\r\n")
    expect run_command("trees/overflow.txt") == CommandResult { stdout }
  })
}

test "each kind of failure has its message and exit code" with scenarios {
  with_tool(() => {
    expect run_command("", input: "T: 3 of\n a") == CommandResult {
      exit_code: 1,
      stderr: "fault-sheets: line 1: \"T\" needs 3 causes, but has only 1\n",
    }

    write_file("latin", [0xe9])
    expect run_command("latin")
      == CommandResult { exit_code: 1, stderr: "fault-sheets: the outline isn't UTF-8\n" }
    expect run_command("x")
      == CommandResult { exit_code: 2, stderr: "fault-sheets: \"x\": no such file or folder\n" }
    expect run_command("--help").stdout.contains("usage")
  })
}

test "an event below the top fault can't be its own cause" with scenarios {
  input = """
    Fire: any of
      Motor overheats: any of
        Bearing seizes: any of
          Grease dries out
          Motor overheats

    """
  stderr = "fault-sheets: line 2: an event can't be its own cause: "
    + "Motor overheats <- Bearing seizes <- Motor overheats\n"
  expect run_once("", input) == CommandResult { exit_code: 1, stderr }
}

test "a copy of a branch can't have another rule" with scenarios {
  input = """
    Leak: all of
      Valve sticks
      No drain: any of
        Pump blocks
        Hose kinks

    No drain: all of
      Pump blocks
      Hose kinks

    """
  stderr = "fault-sheets: line 7: \"No drain\" has another rule or other causes on line 3\n"
  expect run_once("", input) == CommandResult { exit_code: 1, stderr }
}

test "a reader that goes away ends the tool with 141" with scenarios {
  with_tool(() => {
    process = start_command("washer")
    process.close_output()
    expect process.wait_for_exit(1m) == 141
  })
}

// Tests the command's input, output and exit codes. end_to_end/ has a file for each other topic.
import server/scenarios { CommandResult, run_command, start_command, write_file }
import ./end_to_end/tool { with_tool }
import ./end_to_end/trees { small, small_report }

test "the findings are printed, for a file or for standard input" with scenarios {
  with_tool(() => {
    expect run_command("small") == CommandResult { stdout: small_report }
    expect run_command("", input: small) == CommandResult { stdout: small_report }
  })
}

test "each kind of failure has its message and exit code" with scenarios {
  with_tool(() => {
    expect run_command("", input: "T: 3 of\n a") == CommandResult {
      exit_code: 1,
      stderr: "fault-sheets: line 1: \"T\" needs 3 causes, but has only 1\n",
    }

    write_file("latin", [0xe9])
    expect run_command("latin")
      == CommandResult { exit_code: 1, stderr: "fault-sheets: the outline isn't UTF-8\n" }
    expect run_command("x")
      == CommandResult { exit_code: 2, stderr: "fault-sheets: \"x\": no such file or folder\n" }
    expect run_command("--help").stdout.contains("usage")
  })
}

test "a reader that goes away ends the tool with 141" with scenarios {
  with_tool(() => {
    process = start_command("washer")
    process.close_output()
    expect process.wait_for_exit(1m) == 141
  })
}

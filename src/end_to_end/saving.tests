// Saving the pages with --out, and tracing one finding on them.
import server/scenarios { CommandResult, check_concurrent, read_file, run_command, write_file }
import ./reports { report_of_singles }
import ./tool { page_in, with_tool }
import ./trees { small, small_report }
import /src/samples

test "with --out, the pages are saved as well" with scenarios {
  with_tool(() => {
    expect run_command("small --out new/sheets")
      == CommandResult { stdout: small_report, stderr: "Saved 2 pages.\n" }
    page = page_in("new/sheets", 1)
    expect page.starts_with("<svg ") and page.ends_with("</svg>\n")
    expect page.contains(">Page 1 of 2<") and page.count(">Valve sticks<") == 2
    expect page_in("new/sheets", 2)
      .contains(">F2 · Valve sticks (page <a href='./page-001.svg'>1</a>)<")
  })
}

test "a folder that can't be made is reported, and a bad tree makes none" with scenarios {
  with_tool(() => {
    result = run_command("small --out washer")
    expect result.exit_code == 3 and result.stdout == "" and result.stderr.contains("washer")
    expect run_command("--out sheets", input: "T").exit_code == 1
    expect read_file("sheets/page-001.svg") is none
  })
}

test "a smaller tree leaves none of a larger one's pages, and other files stay" with scenarios {
  with_tool(() => {
    expect run_command("washer --out sheets").exit_code == 0
    expect read_file("sheets/page-003.svg") is not none
    write_file("sheets/page-099.svg", "mine")
    write_file("sheets/page-1.svg", page_in("sheets", 1))

    expect run_command("small --out sheets").exit_code == 0
    expect page_in("sheets", 1).contains(">Leak<") and read_file("sheets/page-003.svg") is none
    expect read_file("sheets/page-099.svg") == "mine" and read_file("sheets/page-1.svg") is not none
  })
}

test "someone else's file is never replaced, and stops the run before any change" with scenarios {
  with_tool(() => {
    expect run_command("washer --out sheets").exit_code == 0
    write_file("sheets/page-002.svg", small)
    message = "fault-sheets: page-002.svg is in the way, and isn't a page from an earlier run\n"
    expect run_command("sheets/page-002.svg --out sheets")
      == CommandResult { exit_code: 3, stderr: message }
    expect page_in("sheets", 2) == small and page_in("sheets", 1).contains(">Door leaks<")
  })
}

test "a copy of a page under another number stays, and stops a run that needs its name"
    with scenarios {
  noted = samples.old_page.replace("</svg>", "<text x='40' y='500'>Checked in May</text></svg>")
  clamps = "Leak: any of\n" + List.filled_by(30, at => "  Clamp {at + 1} slips\n").join("")
  with_tool(() => {
    write_file("sheets/page-001.svg", samples.old_page)
    write_file("sheets/page-003.svg", noted)
    stdout = report_of_singles(["Hose bursts", "Seal tears"])
    expect run_command("--out sheets", input: "Leak: any of\n  Hose bursts\n  Seal tears\n")
      == CommandResult { stdout, stderr: "Saved 2 pages.\n" }
    expect read_file("sheets/page-003.svg") == noted

    before = List.filled_by(3, at => page_in("sheets", at + 1))
    stderr = "fault-sheets: page-003.svg is in the way, and isn't a page from an earlier run\n"
    expect run_command("--out sheets", input: clamps) == CommandResult { exit_code: 3, stderr }
    expect List.filled_by(3, at => page_in("sheets", at + 1)) == before
  })
}

test "two runs on one folder act as if one ran after the other" with scenarios {
  with_tool(() => {
    write_file("tiny", "T: any of\n a")
    check_concurrent("small --out sheets", "tiny --out sheets")
  })
}

test "--trace colors one finding's route, says so, and still lists them all" with scenarios {
  with_tool(() => {
    expect run_command("small --out sheets --trace p1").stdout == small_report
    page = page_in("sheets", 1)
    expect page.contains(">Only P1 is traced · Page 1 of 2<")
    expect page.count("'event pair'") == 4 and page.count("'event single'") == 0
    expect page_in("sheets", 2).contains(">S1<")

    expect run_command("small --out sheets --trace S1").exit_code == 0
    expect page_in("sheets", 1).count("'event single'") == 2
    expect page_in("sheets", 1).count("'event pair'") == 0
  })
}

test "--trace needs a finding that exists, and pages to draw it on" with scenarios {
  with_tool(() => {
    message = "fault-sheets: --trace: this tree has no finding P2\n"
    expect run_command("small --out sheets --trace P2")
      == CommandResult { exit_code: 2, stderr: message }
    result = run_command("small --trace P1")
    expect result.exit_code == 2 and result.stderr.contains("--trace needs --out")
  })
}

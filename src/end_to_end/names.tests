// Which names are refused, which are the same event, and how they're reported.
import server/scenarios { CommandResult, read_file, run_command }
import ./reports { Report, report_of_singles }
import ./tool { run_once, with_tool }
import ./trees { outline_of_singles, two_guards_with }

test "a colon or a remark after a name is refused, and nothing is saved" with scenarios {
  (name, message) = each(
    (
      "Board freezes:",
      "a name can't end with a colon. Remove it, or add a rule such as \"any of\"",
    ),
    ("Board freezes # same board", misplaced_comment),
  )

  with_tool(() => {
    expect run_command(each("", "--out sheets"), input: two_guards_with(name))
      == CommandResult { exit_code: 1, stderr: "fault-sheets: line 7: {message}\n" }
    expect read_file("sheets/page-001.svg") is none
  })
}

const misplaced_comment =
  "a # in a name needs a digit straight after it. Put a comment on its own line, after \"# \""

test "a comment that lacks its space doesn't become a cause" with scenarios {
  text = "Leak: any of\n  Seal tears: all of\n    #checked in May\n    Gasket ages\n  Hose bursts\n"
  with_tool(() => {
    expect run_command("", input: text)
      == CommandResult { exit_code: 1, stderr: "fault-sheets: line 3: {misplaced_comment}\n" }
  })
}

test "names with a numbered #, an inner colon or another label stay as they are" with scenarios {
  names = [
    "#2 pump jams", "Pump #2 jams", "Code: E4", "Pump A jams", "Pump B jams", "Relay K101 welds",
    "Relay K102 welds",
  ]

  text = "# Names that stay as they are.\n{outline_of_singles(names)}"
  expect run_once("", text) == CommandResult { stdout: report_of_singles(names) }
}

test "a Turkish name in capitals is the same event" with scenarios {
  input = """
    Top: all of
      Left: any of
        Isıtıcı yanar
        Valve sticks
      Right: any of
        ISITICI YANAR
        Pump blocks

    """
  stdout = Report {
    top: "Top",
    failures: ["Isıtıcı yanar", "Valve sticks", "Pump blocks"],
    singles: [1],
    pairs: [(2, 3)],
  }.text()

  expect run_once("", input) == CommandResult { stdout }
}

test "single angle quotes and full-width quotes don't make another event" with scenarios {
  input = """
    Top: all of
      Left: any of
        ‹Eco› key sticks
        Board can＇t act
        "Start" lamp shorts
        Valve sticks
      Right: any of
        'Eco' key sticks
        Board can't act
        \u{ff02}Start\u{ff02} lamp shorts
        Pump blocks

    """
  stdout = Report {
    top: "Top",
    failures: [
      "‹Eco› key sticks",
      "Board can＇t act",
      "\"Start\" lamp shorts",
      "Valve sticks",
      "Pump blocks",
    ],
    singles: [1, 2, 3],
    pairs: [(4, 5)],
  }.text()

  expect run_once("", input) == CommandResult { stdout }
}

test "names of very wide characters are reported as they were written" with scenarios {
  names = ["⟶".repeat(18) + " a", "⚠\u{fe0f}".repeat(14) + " b", "ǆ".repeat(20)]
  expect run_once("--out sheets", outline_of_singles(names))
    == CommandResult { stdout: report_of_singles(names), stderr: "Saved 2 pages.\n" }
}

test "Hebrew and Arabic names are reported as they were written" with scenarios {
  input = """
    דליפה בדגם X5 החדש: any of
      חיישן NTC מקוצר
      قصر من L إلى N
      K1 שורף את K2
      ניקוז P2 נכשל: all of
        K2 שורף את K1
        2 משאבות חסומות

    """
  stdout = Report {
    top: "דליפה בדגם X5 החדש",
    failures: [
      "חיישן NTC מקוצר", "قصر من L إلى N", "K1 שורף את K2", "K2 שורף את K1", "2 משאבות חסומות",
    ],
    singles: [1, 2, 3],
    pairs: [(4, 5)],
  }.text()

  expect run_once("--out sheets", input) == CommandResult { stdout, stderr: "Saved 2 pages.\n" }
}

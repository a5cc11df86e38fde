// Tests the command's input, output and exit codes. end_to_end/ has a file for each other topic.
import server/scenarios { CommandResult, read_file, run_command, start_command, write_file }
import ./end_to_end/reports { Report, warning }
import ./end_to_end/tool { page_in, run_once, with_tool }
import ./end_to_end/trees { small, small_report, two_guards_with }
import ./samples

test "the findings are printed, for a file or for standard input" with scenarios {
  with_tool(() => {
    expect run_command("small") == CommandResult { stdout: small_report }
    expect run_command("", input: small) == CommandResult { stdout: small_report }
  })
}

test "each kind of failure has its message and exit code" with scenarios {
  with_tool(() => {
    expect run_command("", input: "T: 3 of\n a") == CommandResult {
      exit_code: 1,
      stderr: "fault-sheets: line 1: \"T\" needs 3 causes, but has only 1\n",
    }

    write_file("latin", [0xe9])
    expect run_command("latin")
      == CommandResult { exit_code: 1, stderr: "fault-sheets: the outline isn't UTF-8\n" }
    expect run_command("x")
      == CommandResult { exit_code: 2, stderr: "fault-sheets: \"x\": no such file or folder\n" }
    expect run_command("--help").stdout.contains("usage")
  })
}

test "a reader that goes away ends the tool with 141" with scenarios {
  with_tool(() => {
    process = start_command("washer")
    process.close_output()
    expect process.wait_for_exit(1m) == 141
  })
}

test "with chances, the report goes on to rank the findings and the failures" with scenarios {
  input = """
    Leak: all of
      Filling goes on: any of
        Valve sticks: chance 0.1
        Board freezes: chance 0.01
      No drain: any of
        Pump blocks: chance 0.2
        Board freezes

    """
  stdout = """
    Top fault: Leak

    Single failures that are enough by themselves: 1
      S1  [F2] Board freezes

    Pairs in which neither failure is enough alone: 1
      P1  [F1] Valve sticks  +  [F3] Pump blocks

    Failures in no single or pair: 0

    Chance of the top fault: 2.98e-2

    Singles and pairs, likeliest first:
      2.00e-2  P1  [F1] Valve sticks  +  [F3] Pump blocks
      1.00e-2  S1  [F2] Board freezes

    What to fix first:
      66.44%  [F1] Valve sticks
      66.44%  [F3] Pump blocks
      32.89%  [F2] Board freezes

    """
  expect run_once("", input) == CommandResult { stdout }
}

test "three failures together count, and --trace changes no number" with scenarios {
  input = """
    Leak: any of
      Gasket tears: chance 1e-4
      Tub overflows: all of
        Valve sticks: chance 5%
        Level is misread
      Door opens: all of
        Latch wears: Chance 2.0E-01
        Level is misread
      Supply leaks: all of
        Valve sticks: chance 0.050
        Guard seizes: chance 0.004

    Level is misread: 2 of
      Switch sticks: chance 0.1
      Meter reads low: chance 0.1
      Sensor drifts: chance 0.3

    """
  stdout = Report {
    failures: [
      "Gasket tears", "Valve sticks", "Latch wears", "Guard seizes", "Switch sticks",
      "Meter reads low", "Sensor drifts",
    ],
    singles: [1],
    pairs: [(2, 4)],
    unlisted: [3, 5, 6, 7],
    top_chance: "1.56e-2",
    likeliest: [("2.00e-4", "P1"), ("1.00e-4", "S1")],
    fix_first: [
      ("82.76%", 7),
      ("77.71%", 3),
      ("52.11%", 5),
      ("52.11%", 6),
      ("17.56%", 2),
      ("1.20%", 4),
      ("0.63%", 1),
    ],
  }.text()

  expect run_once("--out sheets --trace P1", input)
    == CommandResult { stdout, stderr: "Saved 2 pages.\n" }
}

test "tiny chances keep their digits, and a finding with no chance is still listed" with scenarios {
  input = """
    Leak: any of
      Hose bursts: chance 1e-18
      Code: E4: chance 3e-18
      Tub drains: all of
        Power is on: chance 1
        Seam opens: chance 0

    """
  stdout = Report {
    failures: ["Hose bursts", "Code: E4", "Power is on", "Seam opens"],
    singles: [1, 2],
    pairs: [(3, 4)],
    top_chance: "4.00e-18",
    likeliest: [("3.00e-18", "S2"), ("1.00e-18", "S1"), ("0", "P1")],
    fix_first: [("75.00%", 2), ("25.00%", 1), ("0.00%", 3), ("0.00%", 4)],
  }.text()

  expect run_once("", input) == CommandResult { stdout }
}

test "if the top fault can't happen, every share is 0, and an empty list keeps its heading"
    with scenarios {
  input = """
    Leak: all of
      Hose bursts: chance 0.5
      Guard seizes: chance 0
      Tray cracks: chance 100%

    """
  stdout = Report {
    failures: ["Hose bursts", "Guard seizes", "Tray cracks"],
    unlisted: [1, 2, 3],
    top_chance: "0",
    fix_first: [("0.00%", 1), ("0.00%", 2), ("0.00%", 3)],
  }.text()

  expect run_once("", input) == CommandResult { stdout }
}

test "a mistake in the chances is refused at its line, and nothing is saved" with scenarios {
  (input, start) = each(
    (
      "Leak: any of\n  Hose bursts\n  Seal tears: 0.02\n  Tub overflows: all of\n"
        + "    Hose bursts: chance 0.01\n    Pump blocks\n",
      "line 3: \"Seal tears: 0.02\" has no chance",
    ),
    (
      "Leak: all of\n  Filling goes on: any of\n    Valve sticks: chance 0.1\n"
        + "    Board freezes: chance 0.01\n  No drain: any of\n    Pump blocks: chance 0.2\n"
        + "    BOARD FREEZES: chance 0.01%\n",
      "line 7: \"BOARD FREEZES\" has another chance on line 4",
    ),
    (
      "Leak: any of\n  Hose bursts: chance 0.01\n  No drain: chance 0.1\n\n"
        + "No drain: any of\n  Pump blocks: chance 0.2\n  Board freezes: chance 0.01\n",
      "line 3: \"No drain\" has causes",
    ),
    (
      "Leak: any of\n  Hose bursts: chance 0.01\n  Seal tears: chance 1.5\n",
      "line 3: after \"chance\", write a space and a number from 0 to 1",
    ),
    (
      "Leak: all of\n  Valve sticks\n  No drain: chance 0.1: any of\n"
        + "    Pump blocks\n    Hose kinks\n",
      "line 3: \"chance\" can only follow a line's last colon. Move",
    ),
  )

  with_tool(() => {
    result = run_command(each("", "--out sheets"), input: input)
    expect result.exit_code == 1 and result.stdout == ""
    expect result.stderr.starts_with("fault-sheets: {start}")
    expect read_file("sheets/page-001.svg") is none
  })
}

test "the washer's chances only add to its report" with scenarios {
  with_tool(() => {
    result = run_command("", input: samples.washer_with_chances)
    expect result.stdout.starts_with(run_command("washer").stdout + "\nChance of the top fault: ")
    expect result.stderr == ""
  })
}

const cabinet = """
  Leak: any of
    Cabinet leaks: all of
      Water escapes: any of
        Seal wears
        Hose splits
      Tray fails: any of
        Float sticks
        Tray cracks
    Gasket tears

  """

const cabinet_with_chances = """
  Leak: any of
    Cabinet leaks: all of
      Water escapes: any of
        Seal wears: chance 0.1
        Hose splits: chance 0.0271
      Tray fails: any of
        Float sticks: chance 0.5
        Tray cracks: chance 0.6008
    Gasket tears: chance 1%

  """

test "--part lists a branch as one failure, and numbers the rest afresh" with scenarios {
  stdout = Report {
    failures: ["Water escapes", "Float sticks", "Tray cracks", "Gasket tears"],
    singles: [4],
    pairs: [(1, 2), (1, 3)],
  }.text()

  expect run_once("--part 'Water escapes'", cabinet) == CommandResult { stdout }
}

test "parts have chances and shares, and one that's named twice counts once" with scenarios {
  stdout = Report {
    failures: ["Water escapes", "Tray fails", "Gasket tears"],
    singles: [3],
    pairs: [(1, 2)],
    top_chance: "1.09e-1",
    likeliest: [("9.96e-2", "P1"), ("1.00e-2", "S1")],
    fix_first: [("90.79%", 1), ("90.79%", 2), ("8.29%", 3)],
  }.text()

  expect run_once(
    "--part 'tray  FAILS' --part 'Water escapes' --part 'water escapes'",
    cabinet_with_chances,
  ) == CommandResult { stdout }
}

test "a repeated part is drawn as a failure at each use, and traced by its new label"
    with scenarios {
  input = """
    Leak: all of
      Filling goes on: any of
        Power is lost
        Valve sticks
      No drain: any of
        Pump blocks
        Power is lost

    Power is lost: all of
      Regulator fails
      Capacitor dries out

    """
  stdout = Report {
    failures: ["Power is lost", "Valve sticks", "Pump blocks"],
    singles: [1],
    pairs: [(2, 3)],
  }.text()

  with_tool(() => {
    expect run_command("--part 'Power is lost' --out sheets --trace S1", input: input)
      == CommandResult { stdout, stderr: "Saved 2 pages.\n" }
    (page, listing) = (page_in("sheets", 1), page_in("sheets", 2))
    expect page.count(">Power is lost<") == 2 and page.count(">F1<") == 2
    expect page.count("'event single'") == 5 and listing.contains(">F1 · Power is lost (page ")
    expect not (page + listing).contains("Regulator") and not (page + listing).contains("Capacitor")
  })
}

test "a part inside another goes with the outer one" with scenarios {
  input = """
    Leak: all of
      Guard fails: all of
        Sensing fails: all of
          Float sticks: chance 1e-12
          Probe corrodes: chance 2e-12
        Valve seizes: chance 0.3
      Hose bursts: chance 0.02

    """
  stdout = Report {
    failures: ["Guard fails", "Hose bursts"],
    pairs: [(1, 2)],
    top_chance: "1.20e-26",
    likeliest: [("1.20e-26", "P1")],
    fix_first: [("100.00%", 1), ("100.00%", 2)],
  }.text()

  expect run_once("--part 'Sensing fails' --part 'Guard fails'", input) == CommandResult { stdout }
}

test "a part's name matches as in the outline, whose spelling is shown" with scenarios {
  input = "T: any of\n Fusé won't blow\nFUSÉ WON'T BLOW: any of\n a"
  with_tool(() => {
    result = run_command("--part ' fuse\u{301}\u{a0} won’t bl\u{ad}ow'", input: input)
    expect result.stdout.contains("  S1  [F1] Fusé won't blow\n")
  })
}

test "a name that can't be a part is a wrong option, and nothing is saved" with scenarios {
  (options, message) = each(
    ("--part 'Motor stalls'", "this tree has no event \"Motor stalls\""),
    ("--part ''", "this tree has no event \"\""),
    ("--part 'Water escapes' --part Leak", "\"Leak\" is the top fault. Name a branch below it"),
    (
      "--part 'Water escapes' --part 'seal wears'",
      "\"Seal wears\" is already a failure. Name an event that has causes",
    ),
  )

  with_tool(() => {
    expect run_command(options + each("", " --out sheets"), input: cabinet)
      == CommandResult { exit_code: 2, stderr: "fault-sheets: --part: {message}\n" }
    expect read_file("sheets/page-001.svg") is none
  })
}

test "a part can't hide a single failure that it shares with another branch" with scenarios {
  stderr =
    "fault-sheets: --part: \"No drain\" can't be one part, since \"Board freezes\" is inside "
      + "it, and is also a cause of \"Filling goes on\". Choose a branch that has all the uses of its "
      + "causes\n"
  with_tool(() => {
    expect run_command("--part 'No drain' --out sheets", input: two_guards_with("Board freezes"))
      == CommandResult { exit_code: 2, stderr }
    expect read_file("sheets/page-001.svg") is none
  })
}

test "mistakes and warnings inside a part are still reported, and come first" with scenarios {
  part = each("--part 'Water escapes'", "--part 'Motor stalls'")
  with_tool(() => {
    result = run_command(part, input: cabinet_with_chances.replace(": chance 0.0271", ""))
    expect result.exit_code == 1 and result.stdout == ""
    expect result.stderr.starts_with("fault-sheets: line 5: \"Hose splits\" has no chance")

    slipped = run_command(part, input: cabinet.replace("Hose splits", "Seal waers"))
    plain = run_command(part, input: cabinet)
    expect slipped
      == CommandResult { ..plain, stderr: warning(5, "Seal waers", 4, "Seal wears") + plain.stderr }
  })
}

test "with the water that escapes inside as one part, the washer has 7 pairs" with scenarios {
  with_tool(() => {
    expect run_command("washer --part 'Water escapes inside'").stdout.contains("enough alone: 7\n")
    expect run_command("--help").stdout.contains("--part NAME")
  })
}

test "--part finds a Turkish name by its capitals, and İ matches i" with scenarios {
  input = """
    Taşma: all of
      Su sızar: any of
        İç conta yırtılır: chance 0.1
        Hortum patlar: chance 0.2
      Koruma yok: all of
        Vana açık: any of
          Kart kilitlenir: chance 0.01
          Vana takılır: chance 0.1
        Tahliye yok: any of
          KART KİLİTLENİR
          Pompa tıkanır: chance 0.2

    """
  stdout = Report {
    top: "Taşma",
    failures: ["Su sızar", "Kart kilitlenir", "Vana takılır", "Pompa tıkanır"],
    pairs: [(1, 2)],
    unlisted: [3, 4],
    top_chance: "8.34e-3",
    likeliest: [("2.80e-3", "P1")],
    fix_first: [("100.00%", 1), ("66.44%", 3), ("66.44%", 4), ("32.89%", 2)],
  }.text()

  expect run_once("--part 'SU SIZAR'", input) == CommandResult { stdout }
}

// The report of a tree that has chances, and mistakes in them.
import server/scenarios { CommandResult, read_file, run_command }
import ./reports { Report }
import ./tool { run_once, with_tool }
import /src/samples

test "with chances, the report goes on to rank the findings and the failures" with scenarios {
  input = """
    Leak: all of
      Filling goes on: any of
        Valve sticks: chance 0.1
        Board freezes: chance 0.01
      No drain: any of
        Pump blocks: chance 0.2
        Board freezes

    """
  stdout = """
    Top fault: Leak

    Single failures that are enough by themselves: 1
      S1  [F2] Board freezes

    Pairs in which neither failure is enough alone: 1
      P1  [F1] Valve sticks  +  [F3] Pump blocks

    Failures in no single or pair: 0

    Chance of the top fault: 2.98e-2

    Singles and pairs, likeliest first:
      2.00e-2  P1  [F1] Valve sticks  +  [F3] Pump blocks
      1.00e-2  S1  [F2] Board freezes

    What to fix first:
      66.44%  [F1] Valve sticks
      66.44%  [F3] Pump blocks
      32.89%  [F2] Board freezes

    """
  expect run_once("", input) == CommandResult { stdout }
}

test "three failures together count, and --trace changes no number" with scenarios {
  input = """
    Leak: any of
      Gasket tears: chance 1e-4
      Tub overflows: all of
        Valve sticks: chance 5%
        Level is misread
      Door opens: all of
        Latch wears: Chance 2.0E-01
        Level is misread
      Supply leaks: all of
        Valve sticks: chance 0.050
        Guard seizes: chance 0.004

    Level is misread: 2 of
      Switch sticks: chance 0.1
      Meter reads low: chance 0.1
      Sensor drifts: chance 0.3

    """
  stdout = Report {
    failures: [
      "Gasket tears", "Valve sticks", "Latch wears", "Guard seizes", "Switch sticks",
      "Meter reads low", "Sensor drifts",
    ],
    singles: [1],
    pairs: [(2, 4)],
    unlisted: [3, 5, 6, 7],
    top_chance: "1.56e-2",
    likeliest: [("2.00e-4", "P1"), ("1.00e-4", "S1")],
    fix_first: [
      ("82.76%", 7),
      ("77.71%", 3),
      ("52.11%", 5),
      ("52.11%", 6),
      ("17.56%", 2),
      ("1.20%", 4),
      ("0.63%", 1),
    ],
  }.text()

  expect run_once("--out sheets --trace P1", input)
    == CommandResult { stdout, stderr: "Saved 2 pages.\n" }
}

test "twins cast two votes together, so the third cause has no share" with scenarios {
  input = """
    No heat: 2 of
      Upper element is off: any of
        Fuse blows: chance 0.1
        Relay fails: chance 0.2
      Lower element is off: 1 of
        Relay fails
        Fuse blows
      Fan stalls: chance 0.5

    """
  stdout = Report {
    top: "No heat",
    failures: ["Fuse blows", "Relay fails", "Fan stalls"],
    singles: [1, 2],
    unlisted: [3],
    top_chance: "2.80e-1",
    likeliest: [("2.00e-1", "S2"), ("1.00e-1", "S1")],
    fix_first: [("64.29%", 2), ("28.57%", 1), ("0.00%", 3)],
  }.text()

  expect run_once("-o sheets --trace s2", input)
    == CommandResult { stdout, stderr: "Saved 2 pages.\n" }
}

test "tiny chances keep their digits, and a finding with no chance is still listed" with scenarios {
  input = """
    Leak: any of
      Hose bursts: chance 1e-18
      Code: E4: chance 3e-18
      Tub drains: all of
        Power is on: chance 1
        Seam opens: chance 0

    """
  stdout = Report {
    failures: ["Hose bursts", "Code: E4", "Power is on", "Seam opens"],
    singles: [1, 2],
    pairs: [(3, 4)],
    top_chance: "4.00e-18",
    likeliest: [("3.00e-18", "S2"), ("1.00e-18", "S1"), ("0", "P1")],
    fix_first: [("75.00%", 2), ("25.00%", 1), ("0.00%", 3), ("0.00%", 4)],
  }.text()

  expect run_once("", input) == CommandResult { stdout }
}

test "if the top fault can't happen, every share is 0, and an empty list keeps its heading"
    with scenarios {
  input = """
    Leak: all of
      Hose bursts: chance 0.5
      Guard seizes: chance 0
      Tray cracks: chance 100%

    """
  stdout = Report {
    failures: ["Hose bursts", "Guard seizes", "Tray cracks"],
    unlisted: [1, 2, 3],
    top_chance: "0",
    fix_first: [("0.00%", 1), ("0.00%", 2), ("0.00%", 3)],
  }.text()

  expect run_once("", input) == CommandResult { stdout }
}

test "the washer's chances only add to its report" with scenarios {
  with_tool(() => {
    result = run_command("", input: samples.washer_with_chances)
    expect result.stdout.starts_with(run_command("washer").stdout + "\nChance of the top fault: ")
    expect result.stderr == ""
  })
}

test "a mistake in the chances is refused at its line, and nothing is saved" with scenarios {
  (input, start) = each(
    (
      "Leak: any of\n  Hose bursts\n  Seal tears: 0.02\n  Tub overflows: all of\n"
        + "    Hose bursts: chance 0.01\n    Pump blocks\n",
      "line 3: \"Seal tears: 0.02\" has no chance",
    ),
    (
      "Leak: all of\n  Filling goes on: any of\n    Valve sticks: chance 0.1\n"
        + "    Board freezes: chance 0.01\n  No drain: any of\n    Pump blocks: chance 0.2\n"
        + "    BOARD FREEZES: chance 0.01%\n",
      "line 7: \"BOARD FREEZES\" has another chance on line 4",
    ),
    (
      "Leak: any of\n  Hose bursts: chance 0.01\n  No drain: chance 0.1\n\n"
        + "No drain: any of\n  Pump blocks: chance 0.2\n  Board freezes: chance 0.01\n",
      "line 3: \"No drain\" has causes",
    ),
    (
      "Leak: any of\n  Hose bursts: chance 0.01\n  Seal tears: chance 1.5\n",
      "line 3: after \"chance\", write a space and a number from 0 to 1",
    ),
    (
      "Leak: all of\n  Valve sticks\n  No drain: chance 0.1: any of\n"
        + "    Pump blocks\n    Hose kinks\n",
      "line 3: \"chance\" can only follow a line's last colon. Move",
    ),
  )

  with_tool(() => {
    result = run_command(each("", "--out sheets"), input: input)
    expect result.exit_code == 1 and result.stdout == ""
    expect result.stderr.starts_with("fault-sheets: {start}")
    expect read_file("sheets/page-001.svg") is none
  })
}

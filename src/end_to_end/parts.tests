// Treating a branch as one failure, with --part.
import server/scenarios { CommandResult, read_file, run_command }
import ./reports { Report, warning }
import ./tool { page_in, run_once, with_tool }
import ./trees { two_guards_with }

const cabinet = """
  Leak: any of
    Cabinet leaks: all of
      Water escapes: any of
        Seal wears
        Hose splits
      Tray fails: any of
        Float sticks
        Tray cracks
    Gasket tears

  """

const cabinet_with_chances = """
  Leak: any of
    Cabinet leaks: all of
      Water escapes: any of
        Seal wears: chance 0.1
        Hose splits: chance 0.0271
      Tray fails: any of
        Float sticks: chance 0.5
        Tray cracks: chance 0.6008
    Gasket tears: chance 1%

  """

test "--part lists a branch as one failure, and numbers the rest afresh" with scenarios {
  stdout = Report {
    failures: ["Water escapes", "Float sticks", "Tray cracks", "Gasket tears"],
    singles: [4],
    pairs: [(1, 2), (1, 3)],
  }.text()

  expect run_once("--part 'Water escapes'", cabinet) == CommandResult { stdout }
}

test "parts have chances and shares, and one that's named twice counts once" with scenarios {
  stdout = Report {
    failures: ["Water escapes", "Tray fails", "Gasket tears"],
    singles: [3],
    pairs: [(1, 2)],
    top_chance: "1.09e-1",
    likeliest: [("9.96e-2", "P1"), ("1.00e-2", "S1")],
    fix_first: [("90.79%", 1), ("90.79%", 2), ("8.29%", 3)],
  }.text()

  expect run_once(
    "--part 'tray  FAILS' --part 'Water escapes' --part 'water escapes'",
    cabinet_with_chances,
  ) == CommandResult { stdout }
}

test "a repeated part is drawn as a failure at each use, and traced by its new label"
    with scenarios {
  input = """
    Leak: all of
      Filling goes on: any of
        Power is lost
        Valve sticks
      No drain: any of
        Pump blocks
        Power is lost

    Power is lost: all of
      Regulator fails
      Capacitor dries out

    """
  stdout = Report {
    failures: ["Power is lost", "Valve sticks", "Pump blocks"],
    singles: [1],
    pairs: [(2, 3)],
  }.text()

  with_tool(() => {
    expect run_command("--part 'Power is lost' --out sheets --trace S1", input: input)
      == CommandResult { stdout, stderr: "Saved 2 pages.\n" }
    (page, listing) = (page_in("sheets", 1), page_in("sheets", 2))
    expect page.count(">Power is lost<") == 2 and page.count(">F1<") == 2
    expect page.count("'event single'") == 5 and listing.contains(">F1 · Power is lost (page ")
    expect not (page + listing).contains("Regulator") and not (page + listing).contains("Capacitor")
  })
}

// Without parts, this tree has two pairs.
const valve_written_first = """
  Leak: any of
    Tub overflows

  Valve stays open: any of
    Coil welds
    Grit lodges

  Tub overflows: all of
    Switch sticks
    Valve stays open

  """

test "a part is numbered by its first mention, even where its causes are written" with scenarios {
  stdout = Report { failures: ["Valve stays open", "Switch sticks"], pairs: [(1, 2)] }.text()
  expect run_once("--part 'Valve stays open'", valve_written_first) == CommandResult { stdout }
}

test "--trace refuses a label that the tree only has without its parts" with scenarios {
  stderr = "fault-sheets: --trace: this tree has no finding P2\n"
  expect run_once("--part 'Valve stays open' --out sheets --trace P2", valve_written_first)
    == CommandResult { exit_code: 2, stderr }
}

test "a part inside another goes with the outer one" with scenarios {
  input = """
    Leak: all of
      Guard fails: all of
        Sensing fails: all of
          Float sticks: chance 1e-12
          Probe corrodes: chance 2e-12
        Valve seizes: chance 0.3
      Hose bursts: chance 0.02

    """
  stdout = Report {
    failures: ["Guard fails", "Hose bursts"],
    pairs: [(1, 2)],
    top_chance: "1.20e-26",
    likeliest: [("1.20e-26", "P1")],
    fix_first: [("100.00%", 1), ("100.00%", 2)],
  }.text()

  expect run_once("--part 'Sensing fails' --part 'Guard fails'", input) == CommandResult { stdout }
}

test "with the water that escapes inside as one part, the washer has 7 pairs" with scenarios {
  with_tool(() => {
    expect run_command("washer --part 'Water escapes inside'").stdout.contains("enough alone: 7\n")
    expect run_command("--help").stdout.contains("--part NAME")
  })
}

test "a part's name matches as in the outline, whose spelling is shown" with scenarios {
  input = "T: any of\n Fusé won't blow\nFUSÉ WON'T BLOW: any of\n a"
  with_tool(() => {
    result = run_command("--part ' fuse\u{301}\u{a0} won’t bl\u{ad}ow'", input: input)
    expect result.stdout.contains("  S1  [F1] Fusé won't blow\n")
  })
}

test "--part finds a Turkish name by its capitals, and İ matches i" with scenarios {
  input = """
    Taşma: all of
      Su sızar: any of
        İç conta yırtılır: chance 0.1
        Hortum patlar: chance 0.2
      Koruma yok: all of
        Vana açık: any of
          Kart kilitlenir: chance 0.01
          Vana takılır: chance 0.1
        Tahliye yok: any of
          KART KİLİTLENİR
          Pompa tıkanır: chance 0.2

    """
  stdout = Report {
    top: "Taşma",
    failures: ["Su sızar", "Kart kilitlenir", "Vana takılır", "Pompa tıkanır"],
    pairs: [(1, 2)],
    unlisted: [3, 4],
    top_chance: "8.34e-3",
    likeliest: [("2.80e-3", "P1")],
    fix_first: [("100.00%", 1), ("66.44%", 3), ("66.44%", 4), ("32.89%", 2)],
  }.text()

  expect run_once("--part 'SU SIZAR'", input) == CommandResult { stdout }
}

test "a name that can't be a part is a wrong option, and nothing is saved" with scenarios {
  (options, message) = each(
    ("--part 'Motor stalls'", "this tree has no event \"Motor stalls\""),
    ("--part ''", "this tree has no event \"\""),
    ("--part 'Water escapes' --part Leak", "\"Leak\" is the top fault. Name a branch below it"),
    (
      "--part 'Water escapes' --part 'seal wears'",
      "\"Seal wears\" is already a failure. Name an event that has causes",
    ),
  )

  with_tool(() => {
    expect run_command(options + each("", " --out sheets"), input: cabinet)
      == CommandResult { exit_code: 2, stderr: "fault-sheets: --part: {message}\n" }
    expect read_file("sheets/page-001.svg") is none
  })
}

test "a part can't hide a single failure that it shares with another branch" with scenarios {
  stderr =
    "fault-sheets: --part: \"No drain\" can't be one part, since \"Board freezes\" is inside "
      + "it, and is also a cause of \"Filling goes on\". Choose a branch that has all the uses of its "
      + "causes\n"
  options = "--part 'No drain'" + each("", " --out sheets")
  with_tool(() => {
    expect run_command(options, input: two_guards_with("Board freezes"))
      == CommandResult { exit_code: 2, stderr }
    expect read_file("sheets/page-001.svg") is none
  })
}

test "mistakes and warnings inside a part are still reported, and come first" with scenarios {
  part = each("--part 'Water escapes'", "--part 'Motor stalls'")
  with_tool(() => {
    result = run_command(part, input: cabinet_with_chances.replace(": chance 0.0271", ""))
    expect result.exit_code == 1 and result.stdout == ""
    expect result.stderr.starts_with("fault-sheets: line 5: \"Hose splits\" has no chance")

    slipped = run_command(part, input: cabinet.replace("Hose splits", "Seal waers"))
    plain = run_command(part, input: cabinet)
    expect slipped
      == CommandResult { ..plain, stderr: warning(5, "Seal waers", 4, "Seal wears") + plain.stderr }
  })
}

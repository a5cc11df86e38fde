// The warnings about close names.
import random
import server/scenarios { CommandResult, run_command }
import ./reports { Report, report_of_singles, warning }
import ./tool { page_in, run_once, with_tool }
import ./trees { outline_of_singles, two_guards_with }
import /src/slips

test "a full stop after a name is warned of, before the pages are saved" with scenarios {
  stdout = Report {
    failures: ["Valve sticks", "Board freezes", "Pump blocks", "Board freezes."],
    pairs: [(1, 3), (1, 4), (2, 3), (2, 4)],
  }.text()

  stderr = warning(7, "Board freezes.", 4, "Board freezes")
  input = two_guards_with("Board freezes.")
  with_tool(() => {
    expect run_command("", input: input) == CommandResult { stdout, stderr }
    expect run_command("--out sheets", input: input)
      == CommandResult { stdout, stderr: stderr + "Saved 2 pages.\n" }
    expect page_in("sheets", 1).contains(">Board freezes<")
    expect page_in("sheets", 1).contains(">Board freezes.<")
  })
}

test "a gate's misspelled name is warned of, by the lines of the first mentions" with scenarios {
  input = """
    Leak: all of
      Contorller stops
      No drain: any of
        Pump blocks
        Controller stops

    Controller stops: any of
      Board freezes
      Fuse blows

    """
  stdout = Report {
    failures: ["Contorller stops", "Pump blocks", "Board freezes", "Fuse blows"],
    pairs: [(1, 2), (1, 3), (1, 4)],
  }.text()

  stderr = warning(5, "Controller stops", 2, "Contorller stops")
  expect run_once("", input) == CommandResult { stdout, stderr }
}

test "each warning names the earliest event that's close" with scenarios {
  names = ["O-ring splits", "O ring splits", "ORING SPLITS"]
  stderr = warning(3, names[1], 2, names[0]) + warning(4, names[2], 2, names[0])
  expect run_once("", outline_of_singles(names))
    == CommandResult { stdout: report_of_singles(names), stderr }
}

test "Turkish capitals can be close, and Greek accents and double quotes still count"
    with scenarios {
  names = [
    "Isıtıcı yanar", "ISITICI YANAR.", "Αντλία μπλοκάρει", "ΑΝΤΛΙΑ ΜΠΛΟΚΑΡΕΙ", "5' hose bursts",
    "5\" hose bursts",
  ]

  with_tool(() => {
    expect run_command("", input: outline_of_singles(names)) == CommandResult {
      stdout: report_of_singles(names),
      stderr: warning(3, names[1], 2, names[0]) + warning(7, names[5], 6, names[4]),
    }
  })
}

test "the washer gets no warning, and a tree with a mistake gets only its error" with scenarios {
  with_tool(() => {
    expect run_command("washer").stderr == ""
    expect run_command("", input: "T: any of\n a\n a.\nG: any of\n b") == CommandResult {
      exit_code: 1,
      stderr: "fault-sheets: line 4: \"G\" doesn't lead to the top fault\n",
    }
  })
}

// Each event is the cause of an earlier one, and is written out again after the tree if it's a
// gate.
test "just the events that are close to an earlier one are warned of, and none is merged" (
  seed: u64,
) with scenarios {
  var rng = random.new(seed)
  names = slips.draw_names(edit rng)
  var rows = List<Text>(), firsts = List<(Int, Text)>(), failures = 0
  for event, name in names {
    causes = min(names.size - max(firsts.size, 1), rng.below(3) + Int(firsts.size <= event + 1))
    if causes == 0 {
      failures += 1
      continue
    }

    spelling = name.spell(edit rng)
    rows.push("{spelling}: any of")
    if event == 0 { firsts.push((1, spelling)) }
    for _ in 0..causes {
      cause = names[firsts.size].spell(edit rng)
      rows.push("  {cause}")
      firsts.push((rows.size, cause))
    }
  }

  var expected = ""
  for later, (line, spelling) in firsts {
    earliest = names[..later].find_where(name => name.is_close_to(names[later])) else continue
    expected.add(warning(line, spelling, firsts[earliest].0, firsts[earliest].1))
  }

  with_tool(() => {
    result = run_command("", input: rows.join("\n"))
    expect result.stderr == expected
    expect result.exit_code == 0 and result.stdout.contains("by themselves: {failures}\n")
  })
}

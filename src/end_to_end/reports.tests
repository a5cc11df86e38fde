// Writes out the report that a test expects, from just what's in it. This uses none of the
// program's code, and `trees.small_report` and the first of chances.tests show reports in full.

// A failure is given by the number in its label, so 1 is the first of `failures`.
pub data Report {
  top: Text = "Leak",
  failures: List<Text>,
  singles: List<Int> = [],
  pairs: List<(Int, Int)> = [],
  unlisted: List<Int> = [],
  top_chance: Text? = none,
  likeliest: List<(Text, Text)> = [],  // Each chance, with its finding's label.
  fix_first: List<(Text, Int)> = [],   // Each share, with its failure.
}

pub fn Report.text(self) -> Text {
  singles = List.filled_by(@singles.size, at => "  S{at + 1}  {@named(@singles[at])}\n")
  pairs = List.filled_by(@pairs.size, at => {
    "  P{at + 1}  {@named(@pairs[at].0)}  +  {@named(@pairs[at].1)}\n"
  })

  var text = "Top fault: {@top}\n"
  text.add("\nSingle failures that are enough by themselves: {singles.size}\n{singles.join("")}")
  text.add("\nPairs in which neither failure is enough alone: {pairs.size}\n{pairs.join("")}")
  text.add("\nFailures in no single or pair: {@unlisted.size}\n")
  for failure in @unlisted { text.add("  {@named(failure)}\n") }

  top_chance = @top_chance else return text
  text.add("\nChance of the top fault: {top_chance}\n\nSingles and pairs, likeliest first:\n")
  findings = singles + pairs
  for (chance, label) in @likeliest {
    row = findings.first_where(each => each.starts_with("  {label} ")) else panic("no {label}")
    text.add("  {chance}{row}")
  }

  text.add("\nWhat to fix first:\n")
  for (share, failure) in @fix_first { text.add("  {share}  {@named(failure)}\n") }
  text
}

fn Report.named(self, failure: Int) -> Text { "[F{failure}] {@failures[failure - 1]}" }

// The report for a leak that any one of these failures causes.
pub fn report_of_singles(names: [Str]) -> Text {
  singles = List<Int>.filled_by(names.size, at => at + 1)
  Report { failures: names.map(name => "{name}"), singles }.text()
}

pub fn warning(line: Int, name: Str, earlier_line: Int, earlier: Str) -> Text {
  "fault-sheets: warning: line {line}: \"{name}\" is close to \"{earlier}\" on line {earlier_line}"
    + ", but is another event\n"
}

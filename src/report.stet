// Writes the findings as plain text.
import ./findings { Finding, Findings }
import ./headings
import ./risks { Risks }
import ./tree { Tree, failure_label }

pub fn text(tree: Tree, found: Findings, risks: Risks?) -> Text {
  var lines: List<Text> = ["Top fault: {tree.events[tree.top()].name}"]

  lines.push("\n{headings.singles}: {found.singles.size}")
  for index, _ in found.singles { lines.push("  {described(found.single(index), tree)}") }

  lines.push("\n{headings.pairs}: {found.pairs.size}")
  for index, _ in found.pairs { lines.push("  {described(found.pair(index), tree)}") }

  unlisted = found.unlisted(tree)
  lines.push("\nFailures in no single or pair: {unlisted.size}")
  for failure in unlisted { lines.push("  {named(tree, failure)}") }

  if risks is some(known) { lines.append(risk_lines(tree, found, known)) }
  lines.join("\n") + "\n"
}

fn risk_lines(tree: Tree, found: Findings, risks: Risks) -> List<Text> {
  var lines: List<Text> = ["\n{headings.top_chance}: {risks.chances[tree.top()].text()}"]

  lines.push("\n{headings.likeliest}:")
  for (finding, chance) in risks.rank_findings(found) {
    lines.push("  {chance.text()}  {described(finding, tree)}")
  }

  lines.push("\n{headings.fix_first}:")
  for (failure, share) in risks.rank_failures() {
    lines.push("  {share.text()}  {named(tree, failure)}")
  }

  lines
}

fn described(finding: Finding, tree: Tree) -> Text {
  (label, first) = (finding.label(), named(tree, finding.first))
  second = finding.second else return "{label}  {first}"
  "{label}  {first}  +  {named(tree, second)}"
}

fn named(tree: Tree, failure: Size) -> Text {
  "[{failure_label(failure)}] {tree.events[failure].name}"
}

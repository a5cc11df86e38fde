// Writes the findings as plain text.
import ./findings { Findings }
import ./headings
import ./risks { Finding, Risks }
import ./tree { Tree, failure_label }

pub fn single_label(index: Size) -> Text { "S{index + 1}" }

pub fn pair_label(index: Size) -> Text { "P{index + 1}" }

// Whether `chosen` is just one of the findings, which has this label.
pub spec fn is_choice(chosen: Findings, label: Str, found: Findings) -> Bool {
  (chosen.pairs.size == 0 and any index, failure in found.singles {
    single_label(index) == label and chosen.singles == [failure]
  })
    or (chosen.singles.size == 0
      and any index, pair in found.pairs { pair_label(index) == label and chosen.pairs == [pair] })
}

// Returns just the finding that has this label, if there is one.
pub fn finding_labeled(label: Str, found: Findings) -> Findings? {
  claim if result is some(chosen) { is_choice(chosen, label, found) }
  claim (result is not none)
    == ((any index in 0..found.singles.size { single_label(index) == label })
      or (any index in 0..found.pairs.size { pair_label(index) == label }))

  for index, failure in found.singles {
    if single_label(index) == label { return Findings { singles: [failure], pairs: [] } }
  }

  for index, pair in found.pairs {
    if pair_label(index) == label { return Findings { singles: [], pairs: [pair] } }
  }

  none
}

pub fn text(tree: Tree, found: Findings, risks: Risks?) -> Text {
  var lines: List<Text> = ["Top fault: {tree.events[tree.top()].name}"]

  lines.push("\n{headings.singles}: {found.singles.size}")
  for index, _ in found.singles { lines.push("  {described(:single(index), tree, found)}") }

  lines.push("\n{headings.pairs}: {found.pairs.size}")
  for index, _ in found.pairs { lines.push("  {described(:pair(index), tree, found)}") }

  unlisted = found.unlisted(tree)
  lines.push("\nFailures in no single or pair: {unlisted.size}")
  for failure in unlisted { lines.push("  {named(tree, failure)}") }

  if risks is some(known) { lines.append(risk_lines(tree, found, known)) }
  lines.join("\n") + "\n"
}

fn risk_lines(tree: Tree, found: Findings, risks: Risks) -> List<Text> {
  var lines: List<Text> = ["\n{headings.top_chance}: {risks.chances[tree.top()].text()}"]

  lines.push("\n{headings.likeliest}:")
  for (finding, chance) in risks.rank_findings(found) {
    lines.push("  {chance.text()}  {described(finding, tree, found)}")
  }

  lines.push("\n{headings.fix_first}:")
  for (failure, share) in risks.rank_failures() {
    lines.push("  {share.text()}  {named(tree, failure)}")
  }

  lines
}

fn described(finding: Finding, tree: Tree, found: Findings) -> Text {
  match finding {
    :single(index) => "{single_label(index)}  {named(tree, found.singles[index])}"
    :pair(index) => {
      (first, second) = found.pairs[index]
      "{pair_label(index)}  {named(tree, first)}  +  {named(tree, second)}"
    }
  }
}

fn named(tree: Tree, failure: Size) -> Text {
  "[{failure_label(failure)}] {tree.events[failure].name}"
}

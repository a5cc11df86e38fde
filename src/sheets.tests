import ./outline
import ./samples { plan_with_chances }

// Every name is in Hebrew. It has twins, a gate that's continued, singles and a pair.
fn hebrew_tree(chance: Str) -> Text {
  twins = List.filled_by(2, at => " ש G{at}: all of\n  ש a{chance}\n  ש b{chance}\n")
  singles = List.filled_by(8, at => " ש f{at}{chance}\n")
  "ש T: any of\n{twins.join("")}{singles.join("")}"
}

test "wherever a Hebrew name is on a page, it has its mark of direction" {
  plans = [
    Plan.of(outline.parse(hebrew_tree("")).tree),
    plan_with_chances(hebrew_tree(": chance 1")),
  ]
  for plan in plans {
    svg = List.filled_by(plan.page_count(), at => draw(plan, at + 1)).join("")
    expect svg.contains("Also stands for") and svg.contains("more causes of")
    expect svg.count("ש") == svg.count("\u{2067}ש")
  }
}

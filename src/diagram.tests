import ./outline
import ./samples { plan_with_chances, words_in }

fn figure_of(text: Str, number: Size) -> Figure {
  draw(Plan.of(outline.parse(text).tree), number, 1022)
}

const shared = "T: 2 of\n G: all of\n  a\n  b\n H: all of\n  b\n  a\n c"

test "a branch shows its events, gates, failures and triangles" {
  expect words_in(figure_of(shared, 0).markup) == "Top fault|≥2|T|1|page 1|G|1|page 1|H|F3|c"
  expect figure_of(shared, 0).markup.text().count("href='./page-001.svg#branch-1'") == 2
}

test "a branch names the pages that refer to it, and the twins that it stands for" {
  expect words_in(figure_of(shared, 1).markup)
    == "Branch 1 · referred to from page 1|Also stands for “H”|1|ALL|G|F1|a|F2|b"
}

test "a gate that continues in another branch is only drawn once" {
  wide = "T: 3 of\n a\n b\n c\n d\n e\n f\n g\n h"
  expect words_in(figure_of(wide, 0).markup).ends_with("F6|f|1|page 1|2 more causes")
  expect words_in(figure_of(wide, 1).markup).ends_with("causes.|1|2 more causes of|“T”|F7|g|F8|h")
}

test "a long name makes its row taller" {
  long = figure_of("T: any of\n {"Wobbling ".repeat(10)}", 0)
  expect long.height == figure_of("T: any of\n a", 0).height + 3 * 15
}

test "lines and boxes take the colors of the routes through them" {
  text = "T: any of\n a\n G: all of\n  b\n  c\n H: all of\n  b\n  d\n  e"
  figure = figure_of(text, 0)
  svg = figure.markup.text()
  expect svg.count("'single_route'") == 1 and svg.count("'event single'") == 2
  expect svg.count("'pair_route'") == 3 and svg.count("'event pair'") == 3
  expect svg.count("'line'") == 4 and svg.count("'event'") == 4
}

test "the box for more causes carries their routes" {
  text = "T: 2 of\n a\n b\n c\n d\n e\n f\n G: all of\n  x\n  y\n  z\n h"
  expect figure_of(text, 0).markup.text().count("'more pair'") == 1
  expect figure_of(text, 1).markup.text().count("'pair_route'") == 1
}

test "the head of a continued gate leaves no gap for a symbol" {
  wide = "T: any of\n a\n b\n c\n d\n e\n f\n g\n h"
  plan = Plan.of(outline.parse(wide).tree)
  rows = plan.layouts[1].rows
  expect rows[1].top - rows[0].bottom == 2 * drop
}

// The labels of the failures that have a second ring, at each place in all the branches.
fn ringed_in(text: Str) -> Text {
  plan = Plan.of(outline.parse(text).tree)
  var labels = List<Text>()
  for number, _ in plan.layouts {
    svg = draw(plan, number, 1022).markup.text()
    for after_ring in svg.split_text("class='ring'").list()[1..] {
      label = after_ring.cut_text("</text>").0
      labels.push(label.cut_last('>').1 else panic("a ring has no label"))
    }
  }

  labels.join(" ")
}

test "a failure that's drawn in several places has a second ring at each" {
  expect ringed_in("T: all of\n a\n G: any of\n  a\n  b") == "F1 F1"
  expect ringed_in("T: all of\n b\n G\n H: any of\n  G\n  a\nG: any of\n a\n c") == "F2 F2"
}

test "a failure that's drawn once has none, even in a shared branch or under twins" {
  expect ringed_in("T: all of\n G\n H: any of\n  G\n  c\nG: any of\n a\n b") == ""
  expect ringed_in(shared) == ""
}

test "a failure, a gate and a box above a triangle each show their own chance" {
  plan = plan_with_chances(
    "T: 2 of\n G: all of\n  a: chance 0.1\n  b: chance 0.2\n H: any of\n  G\n  c: chance 0.5"
  )

  expect words_in(draw(plan, 0, 1022).markup)
    == "Top fault|≥2|T|chance 2.00e-2|1|page 1|G|chance 2.00e-2|ANY|H|chance 5.10e-1|"
      + "1|page 1|G|chance 2.00e-2|F3|c|chance 5.00e-1"
  expect words_in(draw(plan, 1, 1022).markup)
    .ends_with("|G|chance 2.00e-2|F1|a|chance 1.00e-1|F2|b|chance 2.00e-1")
}

test "a dashed box shows no chance" {
  plan = plan_with_chances("T: 3 of" + List.filled_by(8, at => "\n f{at}: chance 0").join(""))
  expect words_in(draw(plan, 0, 1022).markup).ends_with("|f5|chance 0|1|page 1|2 more causes")
  expect words_in(draw(plan, 1, 1022).markup).ends_with("|“T”|F7|f6|chance 0|F8|f7|chance 0")
}

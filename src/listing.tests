import ./outline
import ./plan { Plan }
import ./samples { plan_with_chances, words_in }

fn listing_of(text: Str) -> Listing { Plan.of(outline.parse(text).tree).listing }

test "each finding is listed with its failures and their pages" {
  listing = listing_of("T: any of\n a\n G: all of\n  b\n  c")
  expect listing.page_count() == 1
  expect words_in(listing.draw(0).markup)
    == "Single failures that are enough by themselves: 1|S1|F1 · a (page 1)|"
      + "Pairs in which neither failure is enough alone: 1|P1|F2 · b (page 1)|+|F3 · c (page 1)"
}

test "a tree with no findings says so" {
  expect words_in(listing_of("T: all of\n a\n b\n c").draw(0).markup).count(": none") == 2
}

test "a long list runs over pages, loses no row, and leaves no heading by itself" {
  singles = each(20..30)
  causes = List.filled_by(singles, index => " s{index}\n").join("")
  text = "T: any of\n{causes} G: 2 of\n  a\n  b\n  c\n  d\n  e\n  f\n  h\n  i\n  j"
  plan = Plan.of(outline.parse(text).tree)
  listing = plan.listing
  expect listing.pages.flat_map(page => page) == rows_of(plan.found)
  expect listing.pages.size == 3
  for index, page in listing.pages {
    expect listing.draw(index).height <= 664 and page[page.size - 1] is not :heading(_)
  }
}

test "with chances, the top fault's comes first, then the ranked findings, then what to fix" {
  text = "T: any of\n a: chance 0.01\n G: all of\n  b: chance 0.1\n  c: chance 0.2"
  expect words_in(plan_with_chances(text).listing.draw(0).markup)
    == "Chance of the top fault: 2.98e-2|Singles and pairs, likeliest first|"
      + "2.00e-2|P1|F2 · b (page 1)|+|F3 · c (page 1)|1.00e-2|S1|F1 · a (page 1)|"
      + "What to fix first|66.44%|F2 · b (page 1)|66.44%|F3 · c (page 1)|32.89%|F1 · a (page 1)"
}

test "a tree with chances and no findings says so" {
  plan = plan_with_chances("T: all of\n a: chance 1\n b: chance 1\n c: chance 1")
  expect words_in(plan.listing.draw(0).markup).contains("first: none|What to fix first|100.00%|F1")
}

import big { Nat }
import random
import ./chance { certain }
import ./outline
import ./samples { Model, Recipe, parse_with_chances, risks_of }

// Each event's chance, and each failure's share.
fn risks_in(text: Str) -> Text {
  (tree, given) = parse_with_chances(text)
  risks = risks_of(tree, given)
  var rows = List<Text>()
  for event, chance in risks.chances { rows.push("{tree.events[event].name} {chance.text()}") }
  for failure, share in risks.shares { rows[failure].add(" {share.text()}") }
  rows.join(", ")
}

test "a shared cause counts as one event" {
  expect risks_in("T: all of\n s: chance 0.1\n G: any of\n  s\n  a: chance 0.5")
    == "s 1.00e-1 100.00%, a 5.00e-1 0.00%, G 5.50e-1, T 1.00e-1"
}

test "twins occur together" {
  expect risks_in("T: all of\n G: any of\n  a: chance 0.5\n  b: chance 0.5\n H: 1 of\n  b\n  a")
    == "a 5.00e-1 33.33%, b 5.00e-1 33.33%, G 7.50e-1, H 7.50e-1, T 7.50e-1"
}

test "a failure that's certain still has its share" {
  expect risks_in("T: any of\n s: chance 1\n G: any of\n  s\n  a: chance 0.25")
    == "s 1.00e0 75.00%, a 2.50e-1 0.00%, G 1.00e0, T 1.00e0"
}

fn whole(number: Int) -> Nat { Nat.from_u64(u64(number)) }

// Tries every way that the failures can turn out. Each event's chance is returned exactly, in units
// of 10^-18 to the power of the number of failures.
fn exact_chances(tree: Tree, given: [Chance]) -> List<Nat> {
  var totals = List.filled(tree.events.size, Nat.zero())
  for bits in 0..1 << given.size {
    var failed = List<Size>(), weight = whole(1)
    for failure, chance in given {
      has_failed = ((bits >> failure) & 1) == 1
      if has_failed { failed.push(failure) }
      weight = weight.mul(whole(if has_failed { chance } else { certain - chance }))
    }

    for event, occurs in tree.outcome(failed) {
      if occurs { totals[event] = totals[event].add(weight) }
    }
  }

  totals
}

// Whether part / total rounds to `shown`, or is within one part in a billion of doing so.
fn rounds_to(shown: Int, part: Nat, total: Nat) -> Bool {
  doubled = part.mul(whole(2_000_000_000))
  (shown == 0 or total.mul(whole((2 * shown - 1) * 999_999_999)).compare(doubled) <= 0)
    and doubled.compare(total.mul(whole((2 * shown + 1) * 1_000_000_001))) <= 0
}

fn draw_chance(edit rng: random.Rng) -> Chance {
  small = (1 + rng.below(999)) * 10.pow(rng.below(16))
  match rng.below(10) {
    0 => 0
    1 => certain
    2 | 3 => small
    4 => certain - small
    else => (1 + rng.below(19)) * (certain / 20)
  }
}

// The model's time doubles with each failure, so these trees have up to 7.
type ExtraFailures = u8 where it % 14 <= 5

test "every chance and share is the exact one, rounded" (
  failures: ExtraFailures,
  recipes: List<Recipe>,
  seed: u64,
) {
  model = Model.of(failures, recipes)
  tree = outline.parse(model.outline()).tree
  var rng = random.new(seed)
  given = List<Chance>.filled_by(model.failures(), _ => draw_chance(edit rng))
  risks = risks_of(tree, given)

  exact = exact_chances(tree, given)
  for event, shown in risks.chances {
    expect if exact[event].is_zero() { shown.text() == "0" } else { 100 <= shown.digits <= 999 }
    scaled = exact[event].mul(whole(10).pow(2 - shown.exponent))
    expect rounds_to(shown.digits, scaled, whole(certain).pow(given.size))
  }

  top = exact[tree.top()]
  for failure, share in risks.shares {
    var mended = copy given
    mended[failure] = 0
    gain = top.checked_sub(exact_chances(tree, mended)[tree.top()]) else panic("a repair did harm")
    expect rounds_to(share.hundredths, gain.mul(whole(10_000)), top)
    if top.is_zero() { expect share.hundredths == 0 }
  }
}

test "a part has its branch's exact chance and share, and changes no other number" (
  failures: ExtraFailures,
  recipes: List<Recipe>,
  seed: u64,
) {
  model = Model.of(failures, recipes)
  tree = outline.parse(model.outline()).tree
  var rng = random.new(seed)
  given = List<Chance>.filled_by(model.failures(), _ => draw_chance(edit rng))
  (plain, top) = (risks_of(tree, given), exact_chances(tree, given)[tree.top()])

  for branch in model.failures()..tree.top() {
    shown = samples.fold(tree, Set<Size>.of([branch])) catch _ { continue }
    risks = Risks.of(tree, given, shown)
    expect risks.chances == shown.sources.map(event => plain.chances[event])

    // The branch never occurs if none of the failures inside it does.
    mended =
      List<Chance>.filled_by(given.size, at => if shown.sources.has(at) { given[at] } else { 0 })
    gain = top.checked_sub(exact_chances(tree, mended)[tree.top()]) else panic("a repair did harm")
    expect rounds_to(risks.shares[risks.shares.size - 1].hundredths, gain.mul(whole(10_000)), top)
    expect risks.shares[..risks.shares.size - 1]
      == shown.sources.filter(event => tree.is_failure(event)).map(event => plain.shares[event])
  }
}

test "a pair's chance comes from a part's unrounded one, however small that is" {
  text = "T: all of\n P: all of\n  x: chance 1e-18\n  y: chance 1.0049e-9\n a: chance 0.9"
  (tree, given) = parse_with_chances(text)
  shown = samples.fold(tree, Set.of([samples.event_named("P", tree)]))
  risks = Risks.of(tree, given, shown)
  expect risks.chances.map(chance => chance.text()) == ["9.00e-1", "1.00e-27", "9.04e-28"]
  expect risks.rank_findings(findings.find(shown.tree)).map(ranked => ranked.1.text())
    == ["9.04e-28"]
}

test "the ranks go by the printed values, and ties by the labels" {
  text = """
    T: any of
      G: all of
        a: chance 0.1
        b: chance 0.10004
      c: chance 0
      d: chance 0.009996
      e: chance 0.010001
      f: chance 0.002
      g2: chance 0.5
    """
  (tree, given) = parse_with_chances(text)
  risks = risks_of(tree, given)
  expect risks.rank_findings(findings.find(tree)).map(ranked => ranked.0.label())
    == ["S5", "S2", "S3", "P1", "S4", "S1"]
  expect risks.rank_failures().map(ranked => ranked.0) == [6, 0, 1, 3, 4, 5, 2]
}

test "with every failure at 0.001, the washer's chance of a leak is 2.03e-3" {
  tree = outline.parse(samples.washer).tree
  risks = risks_of(tree, List<Chance>.filled(27, certain / 1000))
  expect risks.chances[tree.top()].text() == "2.03e-3"
}

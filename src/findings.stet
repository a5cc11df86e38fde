// Finds the single failures and the pairs that produce the top fault, and labels them.
import ./tree { Tree }

// Failures are indexes of events, and the lower one of a pair comes first.
pub data Findings { singles: List<Size>, pairs: List<(Size, Size)> }

// One single or pair. `index` is its place among the singles or among the pairs, and only a pair
// has a `second` failure.
pub data Finding { index: Size, first: Size, second: Size? = none }

pub fn Finding.is_single(self) -> Bool { @second is none }

// Returns a label such as "S1" or "P3".
pub fn Finding.label(self) -> Text {
  if @is_single() { "S{@index + 1}" } else { "P{@index + 1}" }
}

pub spec fn Findings.has(self, finding: Finding) -> Bool {
  if finding.second is some(second) {
    finding.index < @pairs.size and @pairs[finding.index] == (finding.first, second)
  } else {
    finding.index < @singles.size and @singles[finding.index] == finding.first
  }
}

pub spec fn is_single(tree: Tree, failure: Size) -> Bool {
  tree.is_failure(failure) and tree.occurs(tree.top(), [failure])
}

pub spec fn is_pair(tree: Tree, first: Size, second: Size) -> Bool {
  tree.is_failure(first)
    and tree.is_failure(second)
    and tree.occurs(tree.top(), [first, second])
    and not tree.occurs(tree.top(), [first])
    and not tree.occurs(tree.top(), [second])
}

pub spec fn is_rising(failures: [Size]) -> Bool {
  every j in 0..failures.size {
    every i in 0..j { failures[i] < failures[j] }
  }
}

pub spec fn are_rising(pairs: [(Size, Size)]) -> Bool {
  every j in 0..pairs.size {
    every i in 0..j { pairs[i] < pairs[j] }
  }
}

// Each failure and each pair is tried on the whole tree, so a cause that several branches share
// needs no special care.
pub fn find(tree: Tree) -> Findings {
  claim every failure: Size { result.singles.has(failure) == is_single(tree, failure) }
  claim every first: Size, second: Size {
    result.pairs.has((first, second)) == (first < second and is_pair(tree, first, second))
  }

  // Nothing is listed twice, and the findings are in the order of their failures.
  claim is_rising(result.singles) and are_rising(result.pairs)

  // Nobody is surprised: if two failures are enough, the findings name one of them or both.
  claim every a: Size, b: Size {
    if a < b and tree.is_failure(a) and tree.is_failure(b) and tree.occurs(tree.top(), [a, b]) {
      result.singles.has(a) or result.singles.has(b) or result.pairs.has((a, b))
    }
  }

  var singles = List<Size>(), others = List<Size>()
  for event in 0..tree.events.size {
    invariant every failure: Size {
      singles.has(failure) == (failure < event and is_single(tree, failure))
    }

    invariant every failure: Size {
      others.has(failure)
        == (failure < event and tree.is_failure(failure) and not is_single(tree, failure))
    }

    if not tree.is_failure(event) { continue }
    if is_enough(tree, [event]) { singles.push(event) } else { others.push(event) }
  }

  Findings { singles, pairs: pairs_among(tree, others) }
}

fn pairs_among(tree: Tree, failures: [Size]) -> List<(Size, Size)> {
  proved require is_rising(failures)

  claim are_rising(result)
  claim every a: Size, b: Size {
    result.has((a, b)) == (failures.has(a) and failures.has(b) and are_enough(tree, a, b))
  }

  var pairs = List<(Size, Size)>()
  for i, first in failures {
    for j, second in failures {
      invariant are_rising(pairs)
      invariant every a: Size, b: Size {
        pairs.has((a, b))
          == (are_enough(tree, a, b)
            and ((failures[..i].has(a) and failures.has(b))
              or (a == first and failures[..j].has(b))))
      }

      if first < second and is_enough(tree, [first, second]) { pairs.push((first, second)) }
    }
  }

  pairs
}

spec fn are_enough(tree: Tree, first: Size, second: Size) -> Bool {
  first < second and tree.occurs(tree.top(), [first, second])
}

fn is_enough(tree: Tree, failed: [Size]) -> Bool {
  claim result == tree.occurs(tree.top(), failed)

  tree.outcome(failed)[tree.top()]
}

pub fn Findings.single(self, index: Size) -> Finding {
  claim @has(result) and result.index == index and result.is_single()

  Finding { index, first: @singles[index] }
}

pub fn Findings.pair(self, index: Size) -> Finding {
  claim @has(result) and result.index == index and not result.is_single()

  Finding { index, first: @pairs[index].0, second: @pairs[index].1 }
}

// Returns the finding that has this label, if there is one.
pub fn Findings.labeled(self, label: Str) -> Finding? {
  claim if result is some(finding) { @has(finding) and finding.label() == label }
  claim (result is not none)
    == ((any index in 0..@singles.size { @single(index).label() == label })
      or (any index in 0..@pairs.size { @pair(index).label() == label }))

  for index in 0..@singles.size {
    if @single(index).label() == label { return @single(index) }
  }

  for index in 0..@pairs.size {
    if @pair(index).label() == label { return @pair(index) }
  }

  none
}

// The failures that are in no finding, and so only matter with at least two more.
pub fn Findings.unlisted(self, tree: Tree) -> List<Size> {
  claim is_rising(result)
  claim every failure: Size {
    result.has(failure)
      == (tree.is_failure(failure) and not @singles.has(failure) and not is_in(failure, @pairs))
  }

  var is_listed = List.filled(tree.events.size, false)
  for at, failure in @singles {
    invariant every event in 0..is_listed.size { is_listed[event] == @singles[..at].has(event) }

    is_listed[failure] = true
  }

  for at, (first, second) in @pairs {
    invariant every event in 0..is_listed.size {
      is_listed[event] == (@singles.has(event) or is_in(event, @pairs[..at]))
    }

    is_listed[first] = true
    is_listed[second] = true
  }

  var unlisted = List<Size>()
  for event in 0..tree.events.size {
    if tree.is_failure(event) and not is_listed[event] { unlisted.push(event) }
  }

  unlisted
}

spec fn is_in(failure: Int, pairs: [(Size, Size)]) -> Bool {
  any pair in pairs { pair.0 == failure or pair.1 == failure }
}

// Finds names that are so close that one may be a slip for the other.
part proofs/close_names

import unicode
import ./names { is_accent }

const min_letters = 4  // Shorter words are often labels, as in "Pump A" and "Pump B".

// A letter with its accents, or a digit.
data Sign { base: Char, accents: Text = "" }

type Word = List<Sign>

// `signs` has those of all the words, in order.
pub type Name { words: List<Word>, signs: List<Sign>, checksums: List<Int> }
  claim @signs == signs_in(@words)
  claim are_all_checksums(@checksums, @words)

// Takes a name's key, which leaves out all that matching ignores.
pub fn Name.of(key: Str) -> Name {
  var words = List<Word>(), word = List<Sign>()

  // The space ends the last word.
  for c in unicode.nfc("{key} ").chars {
    if unicode.is_letter(c) or unicode.is_digit(c) {
      word.push(Sign { base: c })
    } else if is_accent(c) and edit word.last() is some(last) and unicode.is_letter(last.base) {
      last.accents.push_char(c)
    } else if not word.is_empty() {
      words.push(replace(edit word, []))
    }
  }

  Name { signs: words.flat_map(each => each), checksums: checksums_of(words), words }
}

// For each name, returns the earliest one before it that it's close to. To compare every pair would
// be slow, so a name is only compared with those that share one of its checksums.
pub fn find(names: [Name]) -> List<Size?> {
  claim result.size == names.size
  claim every later in 0..names.size { is_earliest_close(result[later], names, later) }

  // No close name is missed, and there's no false alarm.
  claim every later in 0..names.size {
    (result[later] is not none) == any other in 0..later { are_close(names[other], names[later]) }
  }

  var found = List<Size?>(), by_checksum = Map<Int, List<Size>>()
  for later, name in names {
    invariant found.size == later
    invariant every done in 0..later { is_earliest_close(found[done], names, done) }
    invariant is_index(by_checksum, names, later)

    found.push(earliest_close(names, later, by_checksum))
    for at, checksum in name.checksums {
      invariant is_index(by_checksum, names, later)
      invariant every added in name.checksums[..at] { is_listed(by_checksum, added, later) }

      by_checksum.get_or_insert(checksum, []).push(later)
    }
  }

  found
}

fn earliest_close(names: [Name], later: Size, by_checksum: Map<Int, List<Size>>) -> Size? {
  proved require later < names.size and is_index(by_checksum, names, later)

  claim is_earliest_close(result, names, later)

  name = names[later]
  var earliest = later
  for done, checksum in name.checksums {
    invariant earliest == later or (earliest < later and are_close(names[earliest], name))
    invariant every other in 0..earliest {
      every tried in name.checksums[..done] {
        if is_listed(by_checksum, tried, other) { not are_close(names[other], name) }
      }
    }

    others = by_checksum.get(checksum) else continue
    spec before = earliest
    for at, other in others {
      invariant earliest == before or (earliest < before and are_close(names[earliest], name))
      invariant every seen in others[..at] { seen >= earliest or not are_close(names[seen], name) }

      if other < earliest and names[other].is_close_to(name) { earliest = other }
    }
  }

  prove every other in 0..earliest { not are_close(names[other], name) } by {
    close_names_share_a_checksum(names[other], name)
  }

  if earliest < later { earliest } else { none }
}

// The sum of a name's signs, and that sum without each letter that could be a slip. Order doesn't
// change a sum, so two close names have one of these in common.
fn checksums_of(words: [Word]) -> List<Int> {
  claim are_all_checksums(result, words)

  total = words.sum(word => word.sum(sign => sign.weight()))
  var checksums = Set.of([total])
  for done, word in words {
    invariant checksums.has(total)
    invariant every earlier in words[..done] {
      if has_four_letters_and_no_digit(earlier) {
        every sign in earlier { checksums.has(total - sign.weight()) }
      }
    }

    if can_be_misspelled(word) { checksums.extend(word.map(sign => total - sign.weight())) }
  }

  checksums.keys()
}

// Scrambles the character, so that different letters seldom have the same sum.
fn Sign.weight(self) -> Int {
  mixed = u32(Int(@base)) *% 0x9e3779b1
  Int((mixed ^ (mixed >> 15)) *% 0x85ebca6b)
}

fn Name.is_close_to(self, other: Name) -> Bool {
  claim result == are_close(self, other)

  if @signs == other.signs { return true }
  if @words.size != other.words.size { return false }
  at = first_difference(@words, other.words)
  at < @words.size
    and is_misspelling(@words[at], other.words[at])
    and @words[at + 1..] == other.words[at + 1..]
}

fn is_misspelling(a: [Sign], b: [Sign]) -> Bool {
  claim result == are_close_words(a, b)

  is_slip = if a.size < b.size { is_one_slip(b, a) } else { is_one_slip(a, b) }
  is_slip and can_be_misspelled(a) and can_be_misspelled(b)
}

fn can_be_misspelled(word: [Sign]) -> Bool {
  word.size >= min_letters and not word.any(sign => unicode.is_digit(sign.base))
}

fn is_one_slip(long: [Sign], short: [Sign]) -> Bool {
  proved require long.size >= short.size

  claim result == (drops_one(long, short) or changes_one(long, short) or swaps_two(long, short))

  at = first_difference(long, short)
  if long.size > short.size { return long[at + 1..] == short[at..] }
  if at == long.size { return false }
  long[at + 1..] == short[at + 1..]
    or (long[at] == short[at + 1]
      and long[at + 1] == short[at]
      and long[at + 2..] == short[at + 2..])
}

// How many items the two have in common at their start.
fn first_difference<T: Equal>(a: [T], b: [T]) -> Size {
  claim result <= a.size and result <= b.size
  claim every at in 0..result { a[at] == b[at] }
  claim result == a.size or result == b.size or a[result] != b[result]

  var at = 0
  while at < a.size and at < b.size and a[at] == b[at] { at += 1 }
  at
}

// The rule for close names, in the terms that README.md gives it.
spec fn are_close(a: Name, b: Name) -> Bool {
  signs_in(a.words) == signs_in(b.words) or any at in 0..a.words.size { differ_in_word(a, b, at) }
}

spec fn signs_in(words: [Word]) -> [Sign] { words.flat_map(word => word) }

spec fn differ_in_word(a: Name, b: Name, at: Int) -> Bool {
  0 <= at < a.words.size
    and a.words.size == b.words.size
    and are_close_words(a.words[at], b.words[at])
    and every other in 0..a.words.size { other == at or a.words[other] == b.words[other] }
}

spec fn are_close_words(a: [Sign], b: [Sign]) -> Bool {
  has_four_letters_and_no_digit(a)
    and has_four_letters_and_no_digit(b)
    and (drops_one(a, b) or drops_one(b, a) or changes_one(a, b) or swaps_two(a, b))
}

spec fn has_four_letters_and_no_digit(word: [Sign]) -> Bool {
  word.size >= 4 and every sign in word { not unicode.is_digit(sign.base) }
}

spec fn drops_one(a: [Sign], b: [Sign]) -> Bool {
  any at in 0..a.size { a.without(at) == b }
}

spec fn changes_one(a: [Sign], b: [Sign]) -> Bool {
  a.size == b.size and any at in 0..a.size { a[at] != b[at] and a.without(at) == b.without(at) }
}

spec fn swaps_two(a: [Sign], b: [Sign]) -> Bool {
  a.size == b.size and any at in 0..a.size - 1 {
    a[at] != b[at]
      and a[at] == b[at + 1]
      and a[at + 1] == b[at]
      and every other in 0..a.size { other == at or other == at + 1 or a[other] == b[other] }
  }
}

spec fn is_earliest_close(found: Size?, names: [Name], later: Int) -> Bool {
  0 <= later < names.size
    and (if found is some(first) { first < later and are_close(names[first], names[later]) })
    and every other in 0..(found else later) { not are_close(names[other], names[later]) }
}

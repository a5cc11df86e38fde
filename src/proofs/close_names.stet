// Why it's enough to compare the names that share a checksum.
part of close_names

spec fn weight_of(signs: [Sign]) -> Int { signs.sum(sign => sign.weight()) }

spec fn total_of(words: [Word]) -> Int { words.sum(word => weight_of(word)) }

spec fn has(checksums: [Int], wanted: Int) -> Bool {
  any checksum in checksums { checksum == wanted }
}

spec fn are_all_checksums(checksums: [Int], words: [Word]) -> Bool {
  has(checksums, total_of(words)) and every word in words {
    if has_four_letters_and_no_digit(word) {
      every sign in word { has(checksums, total_of(words) - sign.weight()) }
    }
  }
}

spec fn is_listed(by_checksum: Map<Int, List<Size>>, checksum: Int, name: Int) -> Bool {
  by_checksum.get(checksum) is some(listed) and any each in listed { each == name }
}

// Whether the first `count` names are listed under each of their checksums.
spec fn is_index(by_checksum: Map<Int, List<Size>>, names: [Name], count: Int) -> Bool {
  count <= names.size and every name in 0..count {
    every checksum in names[name].checksums { is_listed(by_checksum, checksum, name) }
  }
}

spec fn share_a_checksum(a: Name, b: Name) -> Bool {
  any checksum in a.checksums { has(b.checksums, checksum) }
}

proof fn close_names_share_a_checksum(a: Name, b: Name) {
  claim if are_close(a, b) { share_a_checksum(a, b) }

  // Names with the same signs have the same total, however those are split into words.
  weigh_by_words(a.words)
  weigh_by_words(b.words)  // The same for the other name.

  prove every at in 0..a.words.size {
    if differ_in_word(a, b, at) { share_a_checksum(a, b) }
  } by {
    one_word_apart(a, b, at)
  }
}

proof fn one_word_apart(a: Name, b: Name, at: Int) {
  require differ_in_word(a, b, at)

  claim share_a_checksum(a, b)

  (x, y) = (a.words[at], b.words[at])
  prove a.words.without(at) == b.words.without(at)
  sum_without(a.words, at, word => weight_of(word))
  sum_without(b.words, at, word => weight_of(word))

  // The other words weigh the same, and so do these two once the slip is taken out.
  rest = total_of(a.words) - weight_of(x)
  prove rest == total_of(b.words) - weight_of(y)
  prove every i in 0..x.size { has(a.checksums, rest + weight_of(x.without(i))) }
  prove every i in 0..y.size { has(b.checksums, rest + weight_of(y.without(i))) }
  prove if swaps_two(x, y) { weight_of(x) == weight_of(y) }
}

proof fn weigh_by_words(words: [Word]) { claim weight_of(signs_in(words)) == total_of(words) }

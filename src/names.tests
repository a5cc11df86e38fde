import ./samples { chars_where, texts_of }

test "every character matches its own capital and small forms" {
  for code in 0..0x20000 {
    name = "x{Char.of(u32(code)) else continue}"
    expect name_key(unicode.upper(name)) == name_key(name)
    expect name_key(unicode.lower(name)) == name_key(name)
  }
}

// A dot above, a dot below, an acute, an ogonek, an enclosing circle and another letter.
const endings_of_i = texts_of(["\u{307}", "\u{323}", "\u{301}", "\u{328}", "\u{20dd}", "z"], 3)

test "I, İ, ı and i are one letter, whatever accents follow and however they're typed" {
  letter = each("I", "İ", "ı", "i")
  for ending in endings_of_i {
    name = "k{letter}{ending}"
    for typed in [name, unicode.nfc(name), unicode.nfd(name), unicode.lower(name)] {
      expect name_key(typed) == name_key("ki{ending}")
    }
  }
}

test "any other accent on an i still counts, and so does a dot on anything else" {
  accents = chars_where(c => is_accent(c) and not unicode.is_default_ignorable(c))
  expect accents.filter(accent => name_key("İ{accent}") == name_key("i")) == ['\u{307}']
  for start in ["z", "iz", "i ", "i-", "í", "i\u{20dd}"] {
    expect name_key("{start}\u{307}x") != name_key("{start}x")
  }
}

fn quotes_like(plain: Str) -> List<Char> {
  chars_where(c => name_key("x{c}x") == name_key("x{plain}x"))
}

test "just the quotes that README.md lists match, and single and double ones differ" {
  expect quotes_like("'") == "'‘’‚‛′ʼ‹›＇".char_list().sorted()
  expect quotes_like("\"") == "\"“”„\u{201f}\u{2033}«»\u{ff02}".char_list().sorted()
}

test "each of Unicode's quotation marks matches ' or \", apart from East Asian brackets and ⹂" {
  ranges = unicode.property_ranges("Quotation_Mark") else panic("Unicode has this property")
  quotes = chars_where(c => ranges.chunks(2).any(range => range[0] <= Int(c) <= range[1]))
  unmatched = quotes.filter(c => not ["'", "\""].any(plain => name_key("{c}") == name_key(plain)))
  expect unmatched == "⹂「」『』\u{301d}\u{301e}\u{301f}﹁﹂﹃﹄｢｣".char_list()
}

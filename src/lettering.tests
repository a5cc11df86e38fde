// A label's lines, as a viewer reads them.
fn wrapped(text: Str, width: Int) -> List<Text> {
  Style.label.wrap(text, width).lines.map(line => {
    var plain = "{line.text()}"
    for c in ["<", ">", "\"", "'", "&"] {
      escaped: Html = "{c}"
      plain = plain.replace(escaped.text(), c)
    }

    plain
  })
}

test "text wraps at its spaces" {
  expect wrapped("Water leaks onto the floor", 120) == ["Water leaks onto the", "floor"]
  expect Style.label.wrap("Water leaks onto the floor", 120).height() == 30
}

test "a word that's too long is broken, but never inside a letter" {
  expect wrapped("WWWWW", 30) == ["WW", "WW", "W"]
  expect wrapped("e\u{301}e\u{301}", 1) == ["e\u{301}", "e\u{301}"]
}

test "markup in a name is drawn as text" {
  expect Style.note.wrap("<b> & c", 200).draw(5, 0).text()
    == "<text class='note' x='5' y='12'>&lt;b&gt; &amp; c</text>"
}

fn without_marks(text: Str) -> Text { text.replace("\u{2067}", "").replace("\u{2069}", "") }

test "wrapping loses nothing, and only a single letter can overrun a line" (text: Text, width: u8) {
  lines = wrapped(text, width).map(line => without_marks(line))
  expect unicode.words(lines.join("")).join("") == unicode.words(without_marks(text)).join("")
  expect lines.all(line => {
    Style.label.measure(line) <= F64(width) or unicode.grapheme_count(line) <= 1
  })
}

test "a long run of invisible characters doesn't stall the wrapping" {
  name = "a" + "\u{200b}".repeat(200_000)
  expect wrapped(name, 120) == [name]
}

test "everyday text isn't given the room that a rare character is" {
  expect wrapped("Шланг лопнул", 120) == ["Шланг лопнул"]
  expect wrapped("⟶".repeat(7), 120) == ["⟶".repeat(5), "⟶⟶"]
}

test "the sheets' own marks keep their widths, so trees in ASCII keep their pages" {
  expect text_width(each("·", "“", "”")) == 1000
}

test "just the text that was added as links is linked, even over several lines" {
  var text = LinkedText("<a> (page 7) (pages ")
  text.add_link("2", "b.svg")
  text.add(", ")
  text.add_link("15", "c.svg")
  text.add(")")
  paragraph = Style.note.wrap_linked(text, 130)
  expect paragraph.lines.map(line => "{line.text()}")
    == ["&lt;a&gt; (page 7) (pages <a href='./b.svg'>2</a>,", "<a href='./c.svg'>15</a>)"]
}

test "a link keeps its place after any name, however that's broken" (typed: Text, spare: u8) {
  name = unicode.words("{each("x", "ש")}{without_marks(typed)}").join(" ")
  var text = LinkedText("{directed(name)} (")
  text.add_link("7", "a.svg")
  text.add(")")

  width = 20 + Int(spare)
  lines = Style.cell.wrap_linked(text, width).lines.map(line => "{line.text()}").join("\n")
  plain = Style.cell.wrap(text.text, width).lines.map(line => "{line.text()}").join("\n")
  expect lines == "{plain.trim_suffix("(7)")}(<a href='./a.svg'>7</a>)"
}

test "just a name with a Hebrew or Arabic letter runs from right to left" {
  for name in ["K1 ש", "2 پ", "\u{fefb}"] { expect directed(name) == "\u{2067}{name}\u{2069}" }
  for name in ["K1 burns", "Шланг", "Pump ٢", "ℵ ₪"] { expect directed(name) == name }
}

test "each line of such a name runs from right to left, even one that's all Latin" {
  expect wrapped("F1 {directed("ש WWWW K2")} (1)", 48)
    == ["F1 \u{2067}ש\u{2069}", "\u{2067}WWWW\u{2069}", "\u{2067}K2\u{2069} (1)"]
}

test "the marks of direction don't change where a name is broken" (text: Text, width: u8) {
  name = unicode.words("ש{without_marks(text)}").join(" ")
  expect wrapped(directed(name), width).map(line => without_marks(line)) == wrapped(name, width)
}

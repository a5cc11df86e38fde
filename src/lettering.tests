test "text wraps at its spaces" {
  expect Style.label.wrap("Water leaks onto the floor", 120).lines
    == ["Water leaks onto the", "floor"]
  expect Style.label.wrap("Water leaks onto the floor", 120).height() == 30
}

test "a word that's too long is broken, but never inside a letter" {
  expect Style.label.wrap("WWWWW", 30).lines == ["WW", "WW", "W"]
  expect Style.label.wrap("e\u{301}e\u{301}", 1).lines == ["e\u{301}", "e\u{301}"]
}

test "markup in a name is drawn as text" {
  expect Style.note.wrap("<b> & c", 200).draw(5, 0).text()
    == "<text class='note' x='5' y='12'>&lt;b&gt; &amp; c</text>"
}

fn without_marks(text: Str) -> Text { text.replace("\u{2067}", "").replace("\u{2069}", "") }

test "wrapping loses nothing, and only a single letter can overrun a line" (text: Text, width: u8) {
  lines = Style.label.wrap(text, width).lines.map(line => without_marks(line))
  expect unicode.words(lines.join("")).join("") == unicode.words(without_marks(text)).join("")
  expect lines.all(line => {
    Style.label.measure(line) <= F64(width) or unicode.grapheme_count(line) <= 1
  })
}

test "a long run of invisible characters doesn't stall the wrapping" {
  name = "a" + "\u{200b}".repeat(200_000)
  expect Style.label.wrap(name, 120).lines == [name]
}

test "everyday text isn't given the room that a rare character is" {
  expect Style.label.wrap("Шланг лопнул", 120).lines == ["Шланг лопнул"]
  expect Style.label.wrap("⟶".repeat(7), 120).lines == ["⟶".repeat(5), "⟶⟶"]
}

test "the sheets' own marks keep their widths, so trees in ASCII keep their pages" {
  expect text_width(each("·", "“", "”")) == 1000
}

test "just the last numbers become links, even over several lines" {
  var paragraph = Style.note.wrap("<a> (page 7) (pages 2, 15)", 130)
  paragraph.link_last_numbers(["b.svg", "c.svg"])
  expect paragraph.markup.map(line => "{line.text()}")
    == ["&lt;a&gt; (page 7) (pages <a href='./b.svg'>2</a>,", "<a href='./c.svg'>15</a>)"]
}

test "just a name with a Hebrew or Arabic letter runs from right to left" {
  for name in ["K1 ש", "2 پ", "\u{fefb}"] { expect directed(name) == "\u{2067}{name}\u{2069}" }
  for name in ["K1 burns", "Шланг", "Pump ٢", "ℵ ₪"] { expect directed(name) == name }
}

test "each line of such a name runs from right to left, even one that's all Latin" {
  expect Style.label.wrap("F1 {directed("ש WWWW K2")} (1)", 48).lines
    == ["F1 \u{2067}ש\u{2069}", "\u{2067}WWWW\u{2069}", "\u{2067}K2\u{2069} (1)"]
}

test "the marks of direction don't change where a name is broken" (text: Text, width: u8) {
  name = unicode.words("ש{without_marks(text)}").join(" ")
  expect Style.label.wrap(directed(name), width).lines.map(line => without_marks(line))
    == Style.label.wrap(name, width).lines
}

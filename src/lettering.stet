// Measures and wraps text. SVG doesn't wrap text itself, so this goes by the widths of the font
// that the sheets ask for.
import markup
import unicode
import unicode/wrapping
import ./tree { Tree }

// The widths of Helvetica's and Arial's characters from space to ~, in thousandths of the size.
const ascii_widths = [
  278, 278, 355, 556, 556, 889, 667, 191, 333, 333, 389, 584, 278, 333, 278, 278, 556, 556, 556,
  556, 556, 556, 556, 556, 556, 556, 278, 278, 584, 584, 584, 556, 1015, 667, 667, 722, 722, 667,
  611, 778, 722, 278, 500, 667, 556, 833, 722, 778, 667, 778, 722, 667, 611, 722, 667, 944, 667,
  667, 611, 278, 278, 278, 469, 556, 333, 556, 556, 500, 556, 556, 278, 556, 556, 222, 222, 500,
  222, 833, 556, 556, 556, 556, 333, 500, 278, 556, 500, 722, 500, 500, 500, 334, 260, 334, 584,
]

// The small letters of the Latin, Greek and Cyrillic alphabets that are as wide as capitals.
const wide_small_letters = "æǽœωώфшщюљњ"

// The viewer picks the font for any other character, so it gets a generous guess.
fn char_width(c: Char) -> Int {
  if c is ' '..='~' { return ascii_widths[Int(c) - 32] }
  if c is '\u{fe0f}' | '\u{20e3}' { return 700 }  // These widen the one before into an emoji.
  match unicode.char_width(c) {
    0 => 0
    1 if not is_everyday(c) => 1750
    1 => if unicode.is_lower(c) and not wide_small_letters.chars.has(c) { 720 } else { 1000 }
    else => 1250
  }
}

// Ordinary text would be hard to read if these got the widest guess. The sheets' own dots and
// quotes are among them.
table is_everyday(c: Char) -> Bool {
  '\u{a0}'..='\u{17f}'    => true  // Latin
  '\u{384}'..='\u{3ce}'   => true  // Greek
  '\u{400}'..='\u{45f}'   => true  // Cyrillic
  '\u{5d0}'..='\u{64a}'   => true  // Hebrew and Arabic
  '\u{900}'..='\u{97f}'   => true  // Devanagari
  '\u{e01}'..='\u{e5b}'   => true  // Thai
  '\u{2010}'..='\u{2027}' => true  // Dashes, quotes and dots
  else                    => false
}

fn text_width(text: Str) -> Int {
  var total = 0
  for c in text.chars { total += char_width(c) }
  total
}

// These invisible marks enclose text that runs from right to left, and keep it from reordering
// what's around it. A name can't hold them itself.
const start_right_to_left = "\u{2067}"
const end_right_to_left = "\u{2069}"

// An event's name as it goes into any text on the sheets. Only the report and the messages use
// `Event.name` as it is, and sheets.tests fails if a page does.
pub fn drawn_name(tree: Tree, event: Size) -> Text { directed(tree.events[event].name) }

fn directed(name: Str) -> Text {
  if name.chars.any(c => unicode.is_letter(c) and unicode.script(c) is :hebrew | :arabic) {
    "{start_right_to_left}{name}{end_right_to_left}"
  } else {
    name
  }
}

// Each style's name is also its class in the style sheet, which has the same sizes.
pub table Style | size: Int | line_height: Int {
  title         | 21        | 26
  label         | 12        | 15
  chance        | 11        | 15
  cell          | 13        | 16
  note          | 12        | 16
}

fn Style.pixels(self, thousandths: Int) -> F64 { F64(thousandths * @size) / 1000.0 }

fn Style.measure(self, text: Str) -> F64 { @pixels(text_width(text)) }

// Text that has been broken into lines.
pub type Paragraph { style: Style, lines: List<Html> }

// Makes a link to `file` of a text's bytes from `from` up to `to`, which are in one short word.
data Link { from: Size, to: Size, file: Text }

// Text that has links in it, before it's wrapped.
pub type LinkedText { text: Text, links: List<Link> }

pub fn LinkedText.new(take start: Text) -> LinkedText { LinkedText { text: start, links: [] } }

pub fn LinkedText.add(edit self, text: Str) { @text.add(text) }

pub fn LinkedText.add_link(edit self, text: Str, take file: Text) {
  @links.push(Link { from: @text.size, to: @text.size + text.size, file })
  @text.add(text)
}

// Breaks text at its spaces, and inside a word only if that's too long for a line. Nothing is lost.
pub fn Style.wrap(self, text: Str, width: Int) -> Paragraph {
  Paragraph.of(self, @break_lines(text, width), [])
}

pub fn Style.wrap_linked(self, linked: LinkedText, width: Int) -> Paragraph {
  // Wrapping would drop any other space, which would move the text away from its links.
  require not linked.text.starts_with(" ") and not linked.text.contains("  ")

  Paragraph.of(self, @break_lines(linked.text, width), linked.links)
}

// `start` is where the line begins in the whole text, if that has one space between its words.
data Line { start: Int, text: Text }

fn Style.break_lines(self, text: Str, width: Int) -> List<Line> {
  var lines = List<Line>(), start = 0
  for row in wrapping.at_spaces(text, F64(width), word => @measure(word)) {
    var line = "", line_width = 0
    for letter in unicode.graphemes(row) {
      letter_width = text_width(letter)
      if @pixels(line_width + letter_width) > F64(width) and can_break_between(line, letter) {
        end = start + line.size
        lines.push(Line { start, text: replace(edit line, "") })
        start = end
        line_width = 0
      }

      line.add(letter)
      line_width += letter_width
    }

    after_space = start + line.size + 1
    lines.push(Line { start, text: line })
    start = after_space
  }

  lines
}

// Every line gets at least one letter, even if that's too wide for it. A mark of direction can't be
// seen, so to break between such a letter and the mark before or after it would make a blank line.
fn can_break_between(line: Str, next_letter: Str) -> Bool {
  line != "" and line != start_right_to_left and next_letter != end_right_to_left
}

// A viewer orders each line by itself, so a name that's broken needs its marks on every line.
fn Paragraph.of(style: Style, lines: [Line], links: [Link]) -> Paragraph {
  var drawn = List<Html>(), opening: Str = "", later_links = links
  for line in lines {
    names_begun = Int(opening != "") + line.text.count(start_right_to_left)
    link_count = later_links.partition_point(link => link.from < line.start + line.text.size)
    if names_begun == 0 and link_count == 0 {
      drawn.push("{line.text}")
      continue
    }

    name_goes_on = names_begun > line.text.count(end_right_to_left)
    closing: Str = if name_goes_on { end_right_to_left } else { "" }
    drawn.push("{opening}{line.with_links(later_links[..link_count])}{closing}")
    later_links = later_links[link_count..]
    opening = if name_goes_on { start_right_to_left } else { "" }
  }

  Paragraph { style, lines: drawn }
}

fn Line.with_links(self, links: [Link]) -> Html {
  var markup: Html = "", done = 0
  for link in links {
    (from, to) = (link.from - @start, link.to - @start)
    markup.add("{@text[done..from]}<a href='./{link.file}'>{@text[from..to]}</a>")
    done = to
  }

  "{markup}{@text[done..]}"
}

// Text that's known to be short enough for one line.
pub fn Style.line(self, text: Str) -> Paragraph { Paragraph { style: self, lines: ["{text}"] } }

pub fn Paragraph.height(self) -> Int { @lines.size * @style.line_height }

// `x` is the middle of a label or a chance, and the left edge of any other style.
pub fn Paragraph.draw(self, x: Int, top: Int) -> Html {
  var rows = List<Html>()
  for index, line in @lines {
    baseline = top + index * @style.line_height + @style.size
    rows.push("<text class='{@style.name}' x='{x}' y='{baseline}'>{line}</text>")
  }

  "{rows}"
}

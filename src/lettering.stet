// Measures and wraps text. SVG doesn't wrap text itself, so this goes by the widths of the font
// that the sheets ask for.
import markup
import unicode
import unicode/wrapping
import ./tree { Tree }

// The widths of Helvetica's and Arial's characters from space to ~, in thousandths of the size.
const ascii_widths = [
  278, 278, 355, 556, 556, 889, 667, 191, 333, 333, 389, 584, 278, 333, 278, 278, 556, 556, 556,
  556, 556, 556, 556, 556, 556, 556, 278, 278, 584, 584, 584, 556, 1015, 667, 667, 722, 722, 667,
  611, 778, 722, 278, 500, 667, 556, 833, 722, 778, 667, 778, 722, 667, 611, 722, 667, 944, 667,
  667, 611, 278, 278, 278, 469, 556, 333, 556, 556, 500, 556, 556, 278, 556, 556, 222, 222, 500,
  222, 833, 556, 556, 556, 556, 333, 500, 278, 556, 500, 722, 500, 500, 500, 334, 260, 334, 584,
]

// The small letters of the Latin, Greek and Cyrillic alphabets that are as wide as capitals.
const wide_small_letters = "æǽœωώфшщюљњ"

// The viewer picks the font for any other character, so it gets a generous guess.
fn char_width(c: Char) -> Int {
  if c is ' '..='~' { return ascii_widths[Int(c) - 32] }
  if c is '\u{fe0f}' | '\u{20e3}' { return 700 }  // These widen the one before into an emoji.
  match unicode.char_width(c) {
    0 => 0
    1 if not is_everyday(c) => 1750
    1 => if unicode.is_lower(c) and not wide_small_letters.chars.has(c) { 720 } else { 1000 }
    else => 1250
  }
}

// Ordinary text would be hard to read if these got the widest guess. The sheets' own dots and
// quotes are among them.
table is_everyday(c: Char) -> Bool {
  '\u{a0}'..='\u{17f}'    => true  // Latin
  '\u{384}'..='\u{3ce}'   => true  // Greek
  '\u{400}'..='\u{45f}'   => true  // Cyrillic
  '\u{5d0}'..='\u{64a}'   => true  // Hebrew and Arabic
  '\u{900}'..='\u{97f}'   => true  // Devanagari
  '\u{e01}'..='\u{e5b}'   => true  // Thai
  '\u{2010}'..='\u{2027}' => true  // Dashes, quotes and dots
  else                    => false
}

fn text_width(text: Str) -> Int {
  var total = 0
  for c in text.chars { total += char_width(c) }
  total
}

// These invisible marks enclose text that runs from right to left, and keep it from reordering
// what's around it. A name can't hold them itself.
const start_right_to_left = "\u{2067}"
const end_right_to_left = "\u{2069}"

// An event's name as it goes into any text on the sheets. Only the report and the messages use
// `Event.name` as it is, and sheets.tests fails if a page does.
pub fn drawn_name(tree: Tree, event: Size) -> Text { directed(tree.events[event].name) }

fn directed(name: Str) -> Text {
  if name.chars.any(c => unicode.is_letter(c) and unicode.script(c) is :hebrew | :arabic) {
    "{start_right_to_left}{name}{end_right_to_left}"
  } else {
    name
  }
}

// A viewer orders each line by itself, so a name that's broken needs its marks on every line.
fn carry_direction(edit lines: List<Text>) {
  for next in 1..lines.size {
    if lines[next - 1].count(start_right_to_left) > lines[next - 1].count(end_right_to_left) {
      lines[next - 1].add(end_right_to_left)
      lines[next].insert(0, start_right_to_left)
    }
  }
}

// Each style's name is also its class in the style sheet, which has the same sizes.
pub table Style | size: Int | line_height: Int {
  title         | 21        | 26
  label         | 12        | 15
  chance        | 11        | 15
  cell          | 13        | 16
  note          | 12        | 16
}

fn Style.pixels(self, thousandths: Int) -> F64 { F64(thousandths * @size) / 1000.0 }

fn Style.measure(self, text: Str) -> F64 { @pixels(text_width(text)) }

// Text that has been broken into lines. `markup` has the same lines, with any links.
pub type Paragraph { style: Style, pub readonly lines: List<Text>, markup: List<Html> }

// Breaks text at its spaces, and inside a word only if that's too long for a line. Nothing is lost.
pub fn Style.wrap(self, text: Str, width: Int) -> Paragraph {
  var lines = List<Text>()
  for row in wrapping.at_spaces(text, F64(width), word => @measure(word)) {
    var line = "", line_width = 0
    for letter in unicode.graphemes(row) {
      letter_width = text_width(letter)
      if @pixels(line_width + letter_width) > F64(width) and can_break_between(line, letter) {
        lines.push(replace(edit line, ""))
        line_width = 0
      }

      line.add(letter)
      line_width += letter_width
    }

    lines.push(line)
  }

  carry_direction(edit lines)
  Paragraph { style: self, markup: lines.map(line => escaped(line)), lines }
}

// Every line gets at least one letter, even if that's too wide for it. A mark of direction can't be
// seen, so to break between such a letter and the mark before or after it would make a blank line.
fn can_break_between(line: Str, next_letter: Str) -> Bool {
  line != "" and line != start_right_to_left and next_letter != end_right_to_left
}

// Text that's known to be short enough for one line.
pub fn Style.line(self, text: Str) -> Paragraph {
  Paragraph { style: self, lines: [text], markup: [escaped(text)] }
}

fn escaped(text: Str) -> Html { "{text}" }

// Makes links of the paragraph's last numbers, one for each of these files, in order.
pub fn Paragraph.link_last_numbers(edit self, take files: List<Text>) {
  for index, line in reverse @lines {
    if files.is_empty() { return }

    var unread = line[..], pieces = List<Html>()
    while unread.bytes.find_last_where(byte => byte.is_digit()) is some(last) {
      file = files.pop() else break
      (before, number) = unicode.split_suffix_where(unread[..last + 1], c => c is '0'..='9')
      pieces.push("<a href='./{file}'>{number}</a>{unread[last + 1..]}")
      unread = before
    }

    @markup[index] = "{unread}{pieces.reversed()}"
  }
}

pub fn Paragraph.height(self) -> Int { @lines.size * @style.line_height }

// `x` is the middle of a label or a chance, and the left edge of any other style.
pub fn Paragraph.draw(self, x: Int, top: Int) -> Html {
  var rows = List<Html>()
  for index, line in @markup {
    baseline = top + index * @style.line_height + @style.size
    rows.push("<text class='{@style.name}' x='{x}' y='{baseline}'>{line}</text>")
  }

  "{rows}"
}

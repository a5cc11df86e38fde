// Draws events whose names are a slip or two apart, and works out which are close the slow way. A
// name is kept as its words' letters, so the model owes nothing to how the program reads one.
import random
import unicode

type Word = List<Text>

// No single character stands for "q\u{308}", and a Korean syllable can be typed as its parts.
const letters = ["a", "b", "é", "e", "q\u{308}", "q", "ж", "한", "i", "î"]
const digits = ["1", "٢"]

// Names that differ only in these are different events.
const separators = [" ", "-", "' ", "/"]
const endings = ["", ".", " ⚠"]

pub data Name { words: List<Word>, separator: Text, ending: Text }

fn any_sign(edit rng: random.Rng) -> Text {
  if rng.chance(0.08) { digits[rng.below(digits.size)] } else { letters[rng.below(letters.size)] }
}

fn any_word(edit rng: random.Rng) -> Word {
  List.filled_by(2 + rng.below(5), _ => any_sign(edit rng))
}

fn Name.slip(edit self, edit rng: random.Rng) {
  index = rng.below(@words.size)
  var word = copy @words[index]
  at = rng.below(word.size)
  var parts = List<Word>()
  match rng.below(9) {
    0 => word.insert(rng.below(word.size + 1), any_sign(edit rng))
    1 => _ = word.remove(at)
    2 => word[at] = any_sign(edit rng)
    3 => word.swap(at, (at + 1) % word.size)
    4 => word.swap(at, rng.below(word.size))
    5 => parts.push(word.split_off(at))
    6 => parts.push(any_word(edit rng))
    7 => @separator = separators[rng.below(separators.size)]
    else => @ending = endings[rng.below(endings.size)]
  }

  words = @words[..index] + [word] + parts + @words[index + 1..]
  if words.any(each => not each.is_empty()) { @words = words.filter(each => not each.is_empty()) }
}

// At least two different events' names, in any order.
pub fn draw_names(edit rng: random.Rng) -> List<Name> {
  words = List.filled_by(1 + rng.below(3), _ => any_word(edit rng))
  var names: List<Name> = [Name { words, separator: " ", ending: "" }]
  count = 2 + rng.below(30)
  while names.size < count {
    var name = copy names[rng.below(names.size)]
    for _ in 0..=rng.below(2) { name.slip(edit rng) }
    if not names.any(other => other.text() == name.text()) { names.push(name) }
  }

  rng.shuffle(edit names)
  names
}

fn Name.text(self) -> Text { @words.map(word => word.join("")).join(@separator) + @ending }

// One of the many spellings that match.
pub fn Name.spell(self, edit rng: random.Rng) -> Text {
  var text = @text().replace("i", ["I", "İ", "ı", "i"][rng.below(4)])
  if rng.chance(0.5) { text = unicode.upper(text) }
  if rng.chance(0.5) { text = unicode.nfd(text) }
  if rng.chance(0.5) {
    text = text.replace("a", "a\u{ad}").replace("\u{308}", "\u{200b}\u{308}")
  }

  if rng.chance(0.5) { text = text.replace("'", "ʼ").replace("-", "–") }
  text
}

// All that one slip can make of a word.
fn slips_of(word: Word) -> List<Word> {
  var slips = List<Word>()
  for at in 0..=word.size {
    for letter in letters {
      slips.push(word[..at] + [letter] + word[at..])
      if at < word.size { slips.push(word[..at] + [letter] + word[at + 1..]) }
    }

    if at < word.size { slips.push(word[..at] + word[at + 1..]) }
    if at + 1 < word.size {
      slips.push(word[..at] + [word[at + 1], word[at]] + word[at + 2..])
    }
  }

  slips
}

pub fn Name.is_close_to(self, other: Name) -> Bool {
  if @words.flat_map(word => word) == other.words.flat_map(word => word) { return true }
  if @words.size != other.words.size { return false }
  pairs = List.filled_by(@words.size, at => (@words[at], other.words[at]))
  [(a, b)] = pairs.filter(pair => pair.0 != pair.1) else return false
  a.size >= 4 and b.size >= 4 and not (a + b).any(sign => digits.has(sign)) and slips_of(a).has(b)
}

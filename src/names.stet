// Decides which names are the same. Names that look alike have to be one event, even if one was
// pasted from a word processor, or a shared cause would pass for two separate ones.
import unicode

const minus_sign: Char = '\u{2212}'
const dot_above: Char = '\u{307}'

// Two names are the same event exactly when their keys are equal.
pub fn name_key(name: Str) -> Text {
  var plain = ""
  for c in without_case(as_seen(name)).chars {
    match c {
      '‘' | '’' | '‚' | '‛' | '′' | 'ʼ' | '‹' | '›' | '＇' => plain.add("'")
      '“' | '”' | '„' | '\u{201f}' | '\u{2033}' | '«' | '»' | '\u{ff02}' => plain.add("\"")
      '…' => plain.add("...")
      _ if c == minus_sign or unicode.category(c) is :dash_punctuation => plain.add("-")
      else => plain.push_char(c)
    }
  }

  plain
}

// An outline doesn't give its language, so I, İ, ı and i are one letter. Unicode makes an i and a
// dot of İ, and that dot is dropped.
fn without_case(text: Str) -> Text {
  var folded = "", is_on_i = false
  for c in unicode.nfd(unicode.name_key(text)).replace("ı", "i").chars {
    if is_on_i and c == dot_above { continue }
    is_on_i = c == 'i' or (is_on_i and is_clear_of_dot(c))
    folded.push_char(c)
  }

  folded
}

// Whether this is an accent that goes elsewhere on its letter, such as below, so that it makes no
// difference which of it and a dot above is typed first.
fn is_clear_of_dot(c: Char) -> Bool {
  is_accent(c) and unicode.nfd("{c}{dot_above}") == unicode.nfd("{dot_above}{c}")
}

pub fn is_accent(c: Char) -> Bool {
  unicode.category(c) is :nonspacing_mark | :spacing_mark | :enclosing_mark
}

// A mark that sets the direction of text doesn't count, since it changes how the rest looks.
pub fn is_invisible(c: Char) -> Bool {
  unicode.is_default_ignorable(c) and not c.is_unsafe_to_print()
}

pub fn without_invisible(text: Str) -> Text {
  var visible = ""
  for c in text.chars {
    if not is_invisible(c) { visible.push_char(c) }
  }

  visible
}

// The words that a person sees, with single spaces.
pub fn as_seen(text: Str) -> Text { unicode.words(without_invisible(text)).join(" ") }

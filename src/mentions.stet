// Reads an outline's lines, each of which mentions one event, and nests them by their indentation.
import unicode
import ./chance { Chance, decimal_places }
import ./names { as_seen, is_accent, is_invisible, name_key, without_invisible }
import ./tree { Rule }

pub data Mistake { line: Int, message: Text }

// One line of the outline. Its causes are indexes of other mentions.
pub data Mention { line: Int, name: Text, rule: Rule?, chance: Chance?, causes: List<Size> = [] }

pub fn read_mentions(text: Str) -> List<Mention> {
  var mentions = List<Mention>()
  var open = List<(Text, Size)>()  // The latest mention at each level, with its indentation.
  for index, row in text.lines() {
    line = index + 1
    refuse_stray_break(row, line)
    (margin, content) = unicode.split_prefix_where(row, is_blank)
    if content.is_empty() or is_comment(content) { continue }

    indent = without_invisible(margin)
    if open.find_where(level => level.0 == indent) is some(depth) {
      open.truncate(depth)
    } else if not indent.starts_with(open.last()?.0 else "") or (open.is_empty() and indent != "") {
      fail Mistake { line, message: "the indentation matches no line above" }
    }

    if open.last() is some((_, parent)) { mentions[parent].causes.push(mentions.size) }
    open.push((indent, mentions.size))
    mentions.push(parse_mention(content, line))
    if open.size == 1 and mentions[open[0].1].rule is none { fail lacks_rule(mentions[open[0].1]) }
  }

  mentions
}

// Some editors show these as a new line and others don't, so either reading could be wrong.
fn refuse_stray_break(row: Str, line: Int) {
  (written, _) = unicode.split_suffix_where(row, is_blank)
  for c in written.chars {
    if c is '\r' | '\u{b}' | '\u{c}' | '\u{85}' | '\u{2028}' | '\u{2029}' {
      code = Int(c).hex(4).upper_ascii()
      message = "this line has a break (U+{code}) inside it. Use a new line or a space"
      fail Mistake { line, message }
    }
  }
}

// "#2 pump jams" is a name. To skip it would hide a failure.
fn is_comment(content: Str) -> Bool { as_seen(content).words().first() == "#" }

fn is_blank(c: Char) -> Bool { c.is_space() or is_invisible(c) }

// Only a line's first mistake is reported, so the order of these steps picks the message. The rule
// or chance is read before the name is judged, since it says where the name ends.
fn parse_mention(text: Str, line: Int) -> Mention {
  tidy = unicode.words(text).join(" ")
  refuse_control_character(tidy, line)
  mention = split_at_ending(tidy, line)
  refuse_bad_name(mention.name, line)
  refuse_rule_before_chance(mention)
  refuse_early_chance(tidy, line)
  mention
}

// Separates the name from any rule or chance after the last colon, and refuses a wrong number
// there.
fn split_at_ending(text: Str, line: Int) -> Mention {
  if text.cut_last(':') is (before, some(ending)) {
    (rule, given) = (parse_rule(ending, line), parse_chance(ending, line))
    if rule is not none or given is not none {
      return Mention { line, name: before.trim(), rule, chance: given }
    }
  }

  Mention { line, name: text, rule: none, chance: none }
}

// Reads a rule such as "any of" or "2 of". Any other text is part of a name.
fn parse_rule(text: Str, line: Int) -> Rule? {
  lower = as_seen(text).lower_ascii()
  amount = try lower.strip_suffix(" of")
  if amount == "any" { return :any_of }
  if amount == "all" { return :all_of }
  digits = amount.trim_prefix("at least ")
  if not digits.bytes.all(byte => byte.is_digit()) { return none }
  count = digits.parse_digits(10) else fail Mistake { line, message: "{digits} is too many" }
  if count == 0 {
    fail Mistake { line, message: "an event needs at least 1 of its causes" }
  }

  :at_least(Size.of(count) else fail Mistake { line, message: "{digits} is too many" })
}

// Reads an ending such as "chance 0.002". Text that begins with another word is part of a name.
fn parse_chance(text: Str, line: Int) -> Chance? {
  rest = try after_chance(text)
  if rest.strip_prefix(" ") is some(number) and chance.parse(number) is some(value) { return value }

  message = "after \"chance\", write a space and a number from 0 to 1 with at most "
    + "{decimal_places} decimal places, such as 0.002, 2e-3 or 0.2%, and nothing more"
  fail Mistake { line, message }
}

// If the text's first word is "chance", returns the rest in lower case.
fn after_chance(text: Str) -> Text? {
  lower = as_seen(text).lower_ascii()
  rest = try lower.strip_prefix("chance")
  if rest.chars.first() is some(next) and continues_word(next) { return none }
  rest
}

fn continues_word(c: Char) -> Bool { unicode.is_letter(c) or unicode.is_digit(c) or is_accent(c) }

fn refuse_control_character(text: Str, line: Int) {
  if text.chars.any(c => c.is_unsafe_to_print()) {
    fail Mistake { line, message: "a name can't hold a control character" }
  }
}

// A remark or a stray colon would make another event of a name, and could hide a single failure.
fn refuse_bad_name(name: Str, line: Int) {
  if name_key(name).is_empty() { fail Mistake { line, message: "this event has no name" } }

  seen = as_seen(name)
  if seen.words().any(word => begins_remark(word)) {
    message =
      "a # in a name needs a digit straight after it. Put a comment on its own line, after \"# \""
    fail Mistake { line, message }
  }

  if seen.ends_with(":") {
    message = "a name can't end with a colon. Remove it, or add a rule such as \"any of\""
    fail Mistake { line, message }
  }
}

fn begins_remark(word: Str) -> Bool {
  rest = word.strip_prefix("#") else return false
  not (rest.chars.first() is some(next) and unicode.is_digit(next))
}

// "Pump stops: any of: chance 0.1" mustn't become a failure with a rule in its name.
fn refuse_rule_before_chance(mention: Mention) {
  if mention.chance is none { return }
  (gate, some(ending)) = mention.name.cut_last(':') else return
  if parse_rule(ending, mention.line) is not none { fail chance_on_gate(gate.trim(), mention.line) }
}

// "No drain: chance 0.1: any of" mustn't become a gate with a chance in its name.
fn refuse_early_chance(text: Str, line: Int) {
  (before_last_colon, _) = text.cut_last(':')
  (_, some(middle)) = before_last_colon.cut(':') else return
  if middle.split(':').any(piece => after_chance(piece) is not none) {
    message = "\"chance\" can only follow a line's last colon. Move a failure's chance to the end, "
      + "remove it from an event that has causes, or reword the name"
    fail Mistake { line, message }
  }
}

pub fn chance_on_gate(name: Str, line: Int) -> Mistake {
  message = "\"{name}\" has causes, so its chance is worked out. Give chances only to failures"
  Mistake { line, message }
}

pub fn lacks_rule(mention: Mention) -> Mistake {
  var message =
    "\"{mention.name}\" needs a rule after it, such as \": any of\", \": all of\" or \": 2 of\""
  if mention.chance is not none {
    message.add(", and not a chance. Give a chance only where a failure is listed as a cause")
  }

  Mistake { line: mention.line, message }
}

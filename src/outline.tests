import random
import unicode
import ./samples { Model, Recipe, chars_where, texts_of }
import ./typist { type_out }

fn summary(text: Str) -> Text { samples.summary_of(parse(text).tree) }

fn mistake_in(text: Str) -> Text {
  _ = parse(text) catch e { return "{e.line}: {e.message}" }
  "none"
}

test summary {
  "T: any of\n a\n b"                          => "a; b; T 1 [0, 1]"
  "T : ALL  OF\n\ta\n\tb"                      => "a; b; T 2 [0, 1]"
  "T: 2 of\n a\n b\n c"                        => "a; b; c; T 2 [0, 1, 2]"
  "T: at least 2 of\n a\n b\n c"               => "a; b; c; T 2 [0, 1, 2]"
  "\u{feff}# note\r\nT: any of\r\n\r\n  a\r\n" => "a; T 1 [0]"
  "Code: E4: any of\n Pump: out of"            => "Pump: out of; Code: E4 1 [0]"
  "T: any of\n G: all of\n   a\n   b\n c"      => "a; b; c; G 2 [0, 1]; T 1 [3, 2]"
}

test "a name is one event, whatever its case, spacing or way of typing an accent" {
  text = "T: all of\n Fusé  blows\n G: any of\n  FUSE\u{301} blows\n  b"
  expect summary(text) == "Fusé blows; b; G 1 [0, 1]; T 2 [0, 2]"
}

test "invisible characters and curly apostrophes don't make another event" {
  text = "T: all of\n Pump won't start\n G: any of\n  Pump \u{200b} won’t st\u{ad}art"
  expect summary(text) == "Pump won't start; G 1 [0]; T 2 [0, 1]"
  expect mistake_in("T: any of\n \u{200b}: any of") == "2: this event has no name"
  expect mistake_in("T: any of\n \u{200b}") == "1: \"T\" has no causes below it"
}

test "an invisible character doesn't move a cause, or hide a comment or a rule" {
  expect summary("T: all of\n  G: any of\n    a\n  \u{200b}  b") == "a; b; G 1 [0, 1]; T 1 [2]"
  expect summary("T: all of\n a\n \u{feff}# note") == "a; T 1 [0]"
  expect summary("T: all of\u{200b}\n a") == "a; T 1 [0]"
}

test "a word processor's hyphens, quotes and dots don't make another event" {
  (typed, pasted) = each(
    ("O-ring splits", "O\u{2011}ring splits"),
    ("Pump - jammed", "Pump – jammed"),
    ("3/4\" hose bursts", "3/4” hose bursts"),
    ("Stuck on Wait...", "Stuck on Wait…"),
  )

  expect summary("T: all of\n {typed}\n G: any of\n  {pasted}") == "{typed}; G 1 [0]; T 2 [0, 1]"
}

test "a name can begin with #" {
  expect summary("T: any of\n #\n # note\n #2 pump jams") == "#2 pump jams; T 1 [0]"
}

test "a branch can be written out at one use, at each use, or after the tree" {
  expected = "a; b; G 1 [0, 1]; H 1 [2]; T 2 [2, 3]"
  expect summary("T: all of\n G: any of\n  a\n  b\n H: any of\n  G") == expected
  expect summary("T: all of\n G\n H: any of\n  G: any of\n   a\n   b") == expected
  expect summary("T: all of\n G: any of\n  a\n  b\n H: any of\n  G: 1 of\n   b\n   a") == expected
  expect summary("T: all of\n G\n H\nG: any of\n a\n b\nH: any of\n G") == expected
}

test mistake_in {
  "# nothing\n"                  => "1: there's no top fault"
  " T: any of\n  a"              => "1: the indentation matches no line above"
  "T: any of\n    a\n  b"        => "3: the indentation matches no line above"
  "T: any of\n  a\n\tb"          => "3: the indentation matches no line above"
  ": any of\n a"                 => "1: this event has no name"
  "T: any of\n a\u{1b}[2J"       => "2: a name can't hold a control character"
  "T: any of\n G: all of"        => "2: \"G\" has no causes below it"
  "T: 0 of\n a"                  => "1: an event needs at least 1 of its causes"
  "T: 3 of\n a\n b"              => "1: \"T\" needs 3 causes, but has only 2"
  "T: 99999999999999999999 of"   => "1: 99999999999999999999 is too many"
  "T: 2 of\n a\n A"              => "3: \"A\" is already a cause of \"T\""
  "T: any of\n G: any of\n  T"   => "1: an event can't be its own cause: T <- G <- T"
  "T: any of\n a\nG: any of\n b" => "3: \"G\" doesn't lead to the top fault"
  "T: any of\n a\nT: any of\n b" => "3: \"T\" has another rule or other causes on line 1"
}

// Each of these lines has two mistakes.
test "a line with several mistakes is refused for the one that's looked for first" {
  (line, message) = each(
    ("a\u{1b}: 0 of", "a name can't hold a control character"),
    (": 0 of", "an event needs at least 1"),
    (": chance 2", "after \"chance\", write"),
    ("a: chance 1: chance 2", "after \"chance\", write"),
    ("a #b:", "a # in a name"),
    ("a #b: any of: chance 1", "a # in a name"),
    ("a: chance 1:", "a name can't end with a colon"),
    ("a: chance 1: any of: chance 1", "\"a: chance 1\" has causes"),
  )

  expect mistake_in("T: any of\n {line}").starts_with("2: {message}")
}

test "a stray line break doesn't join two causes, or hide one in a comment" {
  advice = "inside it. Use a new line or a space"
  expect mistake_in("T: all of\n a\u{2028} b") == "2: this line has a break (U+2028) {advice}"
  expect mistake_in("T: any of\n a\n # note\r b") == "3: this line has a break (U+000D) {advice}"
}

test "a line break that nothing follows is harmless" {
  expect summary("T: all of\r\r\n a\u{2028} \n\u{c}\n b\r") == "a; b; T 2 [0, 1]"
}

test "a line with causes, or with no indentation, needs a rule" {
  advice = "needs a rule after it, such as \": any of\", \": all of\" or \": 2 of\""
  expect mistake_in("T: any of\n G: some of\n  a") == "2: \"G: some of\" {advice}"
  expect mistake_in("T: any of\n a\nb") == "3: \"b\" {advice}"
}

test "a tree reads the same however it's nested, copied and spelled" (
  failures: u8,
  recipes: List<Recipe>,
  seed: u64,
) {
  model = Model.of(failures, recipes)
  typed = type_out(model, seed)
  events = parse(typed.text).tree.events
  expect events.size == model.causes.size
  expect events[events.size - 1].name == typed.first_spellings[model.top()]

  for number, name in typed.first_spellings {
    event = events.first_where(event => event.name == name) else panic("{name} is lost")
    causes = event.gate?.causes.map(cause => events[cause].name) else []
    expect causes.sorted()
      == model.causes[number].map(cause => typed.first_spellings[cause]).sorted()
    expect (event.gate?.needed() else 0) == model.needed[number]
  }

  // The failures come first, in the order of their first mentions.
  expect events[..model.failures()].map(event => event.name)
    == typed.first_spellings.filter_map((number, name) => {
      if number < model.failures() { some(name) } else { none }
    })
}

test "a copy of any branch is refused if its rule or one cause differs" (
  failures: u8,
  recipes: List<Recipe>,
  seed: u64,
) {
  model = Model.of(failures, recipes)
  typed = type_out(model, seed)
  for gate in model.failures()..=model.top() {
    (name, needed) = (typed.first_spellings[gate], model.needed[gate])
    causes = model.causes[gate].map(cause => "\n {typed.first_spellings[cause]}")
    start = "{typed.text}\n{name}:"
    expect mistake_in("{start} {needed} of{causes.join("")}") == "none"

    var others: List<Text> = ["{needed} of{causes[1..].join("")}\n Stranger"]
    if causes.size > 1 {
      others.push("{needed % causes.size + 1} of{causes.join("")}")
    }

    for other in others {
      expect mistake_in("{start} {other}").contains("has another rule or other causes")
    }
  }
}

// Marks that set the direction of text are left out, since they're refused.
const invisible_chars =
  chars_where(c => unicode.is_default_ignorable(c) and not c.is_unsafe_to_print())

fn ink_in(text: Str) -> Text {
  text.char_list().filter(c => c != ' ' and not invisible_chars.has(c)).map(c => "{c}").join("")
}

test "a tree reads the same with invisible characters anywhere in its lines" (
  failures: u8,
  recipes: List<Recipe>,
  seed: u64,
) {
  text = type_out(Model.of(failures, recipes), seed).text
  var rng = random.new(seed), pasted = ""
  for row in text.lines() {
    var chars = row.char_list()
    chars.insert(rng.below(chars.size + 1), invisible_chars[rng.below(invisible_chars.size)])
    for c in chars { pasted.push_char(c) }
    pasted.add("\n")
  }

  expect ink_in(summary(pasted)) == ink_in(summary(text))
}

const breaking_spaces = chars_where(c => c.is_space() and c.is_unsafe_to_print() and c != '\t')

test "whatever breaks a line, the tree reads the same or that line is refused" (
  failures: u8,
  recipes: List<Recipe>,
  seed: u64,
) {
  text = type_out(Model.of(failures, recipes), seed).text
  rows = text.lines()
  var rng = random.new(seed)
  for ending in breaking_spaces {
    line = 1 + rng.below(rows.size - 1)
    pasted = "{rows[..line].join("\n")}{ending}{rows[line..].join("\n")}"
    if ending == '\n' or rows[line].is_blank() {
      expect summary(pasted) == summary(text)
    } else {
      expect mistake_in(pasted).starts_with("{line}: this line has a break")
    }
  }
}

test "any short name is refused exactly if it has a remark or ends with a colon" {
  for rest in texts_of(["x", "2", "٢", "#", ":", " ", "\u{a0}", "\u{200b}"], 4) {
    for name in ["x{rest}", "#{rest}", ":{rest}"] {
      seen = name.replace("\u{200b}", "").replace("\u{a0}", " ")
      has_remark = " {seen}".replace("#2", "2").replace("#٢", "٢").contains(" #")
      for ending in ["", ": any of\n  b"] {
        mistake = mistake_in("T: any of\n a\n {name}{ending}")
        if "{seen}{ending} ".starts_with("# ") {
          expect mistake == mistake_in("T: any of\n a\n # note{ending}")
        } else if has_remark {
          expect mistake.starts_with("3: a # in a name needs a digit")
        } else if seen.trim().ends_with(":") {
          expect mistake.starts_with("3: a name can't end with a colon")
        } else {
          expect mistake == "none"
        }
      }
    }
  }
}

test "a chance is no part of the name, and can be at any of a failure's uses" {
  (first, second) = each(
    (": chance 0.5", ""),
    ("", ":CHANCE\t 5.0E-01 "),
    (" : chance 50%", ": ch\u{ad}ance\u{a0}0.\u{200b}50"),
  )

  text = "T: all of\n Code: E4{first}\n G: any of\n  b: chance 0\n  code: e4{second}"
  expect summary(text) == "Code: E4; b; G 1 [1, 0]; T 2 [0, 2]"
  expect parse(text).chances == [chance.certain / 2, 0]
}

test "only the word \"chance\" after the last colon begins a chance" {
  name = each(
    "a: chances 1",
    "a: chance2",
    "a: chance\u{301}",
    "a: by chance",
    "chance 1",
    "a: 0.1",
    "a: chances 1: b",
    "a: chance2: b",
    "a: by chance: b",
    "chance 1: a: b",
  )
  expect summary("T: any of\n {name}") == "{name}; T 1 [0]"
  expect parse("T: any of\n {name}").chances is none
}

test "the word \"chance\" after an earlier colon is refused, whatever ends the line" {
  start = each("a", "Code: E4")
  middle = each(": chance 0.1", ": chance", ":CHANCE=1", " : \u{200b}ch\u{ad}ance of rain: b")
  ending = each(": any of\n  b", ": chance 0.1", ": 1")
  expect mistake_in("T: any of\n # note: chance 1: b\n {start}{middle}{ending}")
    == "3: \"chance\" can only follow a line's last colon. Move a failure's chance to the end, "
      + "remove it from an event that has causes, or reword the name"
}

test "\"chance\" needs a proper number after it" {
  rest = each("", " 1.5", " of rain", "=0.1", ".5", " 0.1 a year", " 0.1 # guess", " 1e-19")
  expect mistake_in("T: any of\n a: chance 0.01\n b: chance{rest}")
    == "3: after \"chance\", write a space and a number from 0 to 1 with at most 18 decimal "
      + "places, such as 0.002, 2e-3 or 0.2%, and nothing more"
}

test "a name before a chance follows the rules for names" {
  expect mistake_in("T: any of\n : chance 1") == "2: this event has no name"
  expect mistake_in("T: any of\n a:: chance 1").starts_with("2: a name can't end with a colon")
  expect mistake_in("T: any of\n a # b: chance 1").starts_with("2: a # in a name")
}

test "a chance on an event that has causes is refused at its own line" {
  message = "\"G\" has causes, so its chance is worked out. Give chances only to failures"
  expect mistake_in("T: any of\n G: chance 1\nG: any of\n a") == "2: {message}"
  expect mistake_in("T: any of\n G: any of\n  a\n H: any of\n  G: chance 1") == "5: {message}"
  expect mistake_in("T: any of\n G: any of: chance 1{each("", "\n  a")}") == "2: {message}"
}

test "a chance can't take the place of a rule" {
  mistake = mistake_in("T: any of\n a\n{each(" G: chance 1\n  b", "a: chance 1")}")
  expect mistake.starts_with("3: ") and mistake.contains("\": 2 of\", and not a chance. Give")
}

test "two chances for one failure are refused, however near they are" {
  text = "T: all of\n a\n G: any of\n  a: chance 0.5\n H: any of\n  A: chance 0.500000000000000001"
  expect mistake_in(text) == "6: \"A\" has another chance on line 4. Make them equal, or remove one"
}

test "a failure without a chance is reported at its first mention, if nothing else is wrong" {
  text = "T: all of\n a\n b\n G: any of\n  c\n  b\n  a: chance 0"
  expect mistake_in(text)
    == "3: \"b\" has no chance, though other failures do. "
      + "Add one after it, such as \": chance 0.002\""
  expect mistake_in("{text}\nH: any of\n a") == "8: \"H\" doesn't lead to the top fault"
}

test "a tree reads the same with chances at some of each failure's uses" (
  failures: u8,
  recipes: List<Recipe>,
  seed: u64,
) {
  model = Model.of(failures, recipes)
  var rng = random.new(seed), rows = model.outline().lines().map(row => "{row}")
  for failure in 0..model.failures() {
    var uses = List.filled_by(rows.size, at => at).filter(at => rows[at] == "  e{failure}")
    rng.shuffle(edit uses)
    for at in uses[..1 + rng.below(uses.size)] { rows[at].add(": chance {failure}e-18") }
  }

  text = rows.join("\n")
  expect summary(text) == summary(model.outline())
  Outline { tree, chances, .. } = parse(text)
  expect chances?.map(units => "e{units}") == tree.events[..model.failures()].map(each => each.name)
}

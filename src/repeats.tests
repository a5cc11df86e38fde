import ./outline

// The names of the repeated events, each with the name of the event that's drawn for it.
fn repeated_in(text: Str) -> Text {
  tree = outline.parse(text).tree
  repeats = detect(tree)
  var rows = List<Text>()
  for index, event in tree.events {
    drawn = tree.events[repeats.drawn_event(index)]
    if repeats.is_repeated(index) { rows.push("{event.name}={drawn.name}") }
  }

  rows.join(" ")
}

test "a branch or a failure that's used twice is repeated, but what's inside the branch isn't" {
  expect repeated_in("T: all of\n G: any of\n  a\n  b\n H: all of\n  G\n  c") == "G=G"
  expect repeated_in("T: all of\n a\n H: all of\n  a\n  c") == "a=a"
}

test "the same gate over the same causes is repeated, under any name and in any order" {
  expect repeated_in("T: all of\n G: any of\n  a\n  b\n H: 1 of\n  b\n  a") == "G=G H=G"
}

test "another rule over the same causes is another branch" {
  expect repeated_in("T: all of\n G: any of\n  a\n  b\n H: all of\n  a\n  b") == "a=a b=b"
}

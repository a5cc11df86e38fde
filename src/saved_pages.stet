// Recognizes the pages that this program has saved, by what `sheets.draw` writes in them now and by
// what it wrote in earlier versions. Users still have those pages, so no way of reading one can go.

// The number that a page was drawn with, though it may have been edited since. Returns none for any
// other file, or if the number is in doubt.
pub fn number_of(svg: [u8]) -> Int? {
  root = try between(svg, "<svg", ">")
  if not root.contains(`class="fault-sheet"`) { return none }
  if between(root, `data-page="`, `"`) is some(digits) { return digits.parse_digits(10) }

  // An earlier version's page only has it in text that a person may have changed.
  match (number_in_title(svg), number_in_folio(svg)) {
    (some(a), some(b)) if a != b => none
    (a, b) => a else b
  }
}

fn number_in_title(svg: [u8]) -> Int? {
  (before, digits) = (try between(svg, "<title", "</title>")).cut_last(' ')
  if before.ends_with(", page") { (try digits).parse_digits(10) } else { none }
}

fn number_in_folio(svg: [u8]) -> Int? {
  folio = try between(svg, `class="folio"`, "</text>")
  (try between(folio, "Page ", " of ")).parse_digits(10)
}

// What's after the first `start`, up to the next `end`.
fn between(bytes: [u8], start: Str, end: Str) -> [u8]? {
  (_, rest) = bytes.cut_bytes(start)
  (inside, some(_)) = (try rest).cut_bytes(end) else return none
  inside
}

// Arranges branches that have no triangles, given their columns and heights, on pages 600 high.
fn arranged(sizes: [(Int, Int)]) -> Pages {
  extents = sizes.map(((columns, height)) => Extent { columns, height })
  arrange(extents, List.filled(sizes.size, List<Size>()), 600)
}

test "small branches share a page, side by side and then on a second shelf" {
  pages = arranged([(4, 250), (4, 250), (3, 250), (2, 250), (2, 250)])
  expect pages.count == 2
  expect pages.shelves_on(1) == [[0, 2], [1, 3]]
  expect pages.shelves_on(2) == [[4]]
}

test "a shelf only grows taller if the page has the height to spare" {
  expect arranged([(2, 250), (2, 600)]).shelves_on(1) == [[0, 1]]
  expect arranged([(7, 250), (2, 250), (2, 342)]).shelves_on(1) == [[0], [1, 2]]
  expect arranged([(7, 250), (2, 250), (2, 343)]).shelves_on(2) == [[2]]
}

test "a branch that's too tall for any page leaves no page empty" {
  expect arranged([(2, 900), (2, 900)]).places.map(place => place.page) == [1, 2]
}

test "a branch lists each page that refers to it once, and its own page too" {
  extents = [7, 3, 3].map(columns => Extent { columns, height: 500 })
  expect arrange(extents, [[1, 2, 2], [2], []], 600).referring_pages == [[], [1], [1, 2]]
}

test "no page is empty or overfull" (picks: List<(u8, u8)>) {
  sizes = picks.map(((columns, height)) => (2 + Int(columns) % 6, 90 + 2 * Int(height))) + [(2, 90)]
  pages = arranged(sizes)
  for page in 1..=pages.count {
    var height = -gap
    for shelf in pages.shelves_on(page) {
      expect shelf.sum(number => sizes[number].0) <= 7
      height += gap + (shelf.map(number => sizes[number].1).max() else panic("an empty shelf"))
    }

    expect 0 < height <= 600
  }
}

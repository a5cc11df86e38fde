import ./branches { Head, Node, cut }
import ./outline
import ./repeats { detect }
import ./samples { Model, Recipe }

// A branch of the given size, which also has a triangle for each of `triangles`.
fn block(columns: Int, rows: Int, triangles: [Size] = []) -> Branch {
  var causes = triangles.map(triangle => Node.more(triangle))
  causes.grow_to(columns, :failure(0))
  for _ in 2..rows { causes = [:gate(0, causes)] }
  Branch { head: Head { event: 0 }, causes }
}

test "small branches share a page, side by side and then on a second shelf" {
  pages = arrange([block(4, 2), block(4, 2), block(3, 2), block(1, 2), block(2, 2)])
  expect pages.count == 2
  expect pages.shelves_on(1) == [[0, 2], [1, 3]]
  expect pages.shelves_on(2) == [[4]]
}

test "a shelf only grows taller if the page has the rows to spare" {
  expect arrange([block(2, 2), block(2, 4)]).shelves_on(1) == [[0, 1]]
  expect arrange([block(7, 2), block(2, 2), block(2, 3)]).shelves_on(2) == [[2]]
}

test "a branch lists each page that refers to it once, and its own page too" {
  pages = arrange([block(7, 4, [1, 2, 2]), block(3, 4, [2]), block(3, 4)])
  expect pages.referring_pages == [[], [1], [1, 2]]
}

test "no page is empty or overfull" (failures: u8, recipes: List<Recipe>) {
  tree = outline.parse(Model.of(failures, recipes).outline())
  branches = cut(tree, detect(tree))
  pages = arrange(branches)
  for page in 1..=pages.count {
    var rows = 0
    for shelf in pages.shelves_on(page) {
      expect shelf.sum(number => panel_columns(branches[number])) <= 7
      rows += shelf.map(number => branches[number].rows()).max() else panic("an empty shelf")
    }

    expect 2 <= rows <= 4
  }
}

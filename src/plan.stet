// All that has to be decided about a tree before any of it is drawn.
import ./branches { Branch, cut }
import ./findings { Findings, find }
import ./pages { Pages, arrange }
import ./repeats { Repeats, detect }
import ./tree { Tree }

pub data Plan {
  tree: Tree,
  found: Findings,
  repeats: Repeats,
  branches: List<Branch>,
  pages: Pages,
}

pub fn Plan.of(take tree: Tree) -> Plan {
  found = find(tree)
  repeats = detect(tree)
  branches = cut(tree, repeats)
  pages = arrange(branches)
  Plan { tree, found, repeats, branches, pages }
}

pub fn page_file(page: Int) -> Text { "page-{page.zero_pad(3)}.svg" }

// Returns "page 2" or "pages 2, 5".
pub fn page_list(pages: [Int]) -> Text {
  noun = if pages.size == 1 { "page" } else { "pages" }
  "{noun} {pages.map(page => "{page}").join(", ")}"
}

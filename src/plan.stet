// All that has to be decided about a tree before any of it is drawn.
import ./branches { cut }
import ./findings { Findings, find }
import ./layout { Layout }
import ./lettering { Style }
import ./listing { Listing }
import ./pages { Extent, Pages, arrange }
import ./paper
import ./repeats { Repeats, detect }
import ./report { finding_labeled }
import ./routes { Routes }
import ./tree { Tree }

pub data Plan {
  tree: Tree,
  found: Findings,
  repeats: Repeats,
  routes: Routes,
  traced: Text?,  // The label of the only finding that `routes` has, or none if it has them all.
  layouts: List<Layout>,
  pages: Pages,
  listing: Listing,
}

pub data NoSuchFinding { label: Text }

pub fn Plan.of(take tree: Tree, take traced: Text? = none) -> Plan {
  found = find(tree)
  repeats = detect(tree)
  routes = if traced is some(label) {
    Routes.of(finding_labeled(label, found) else fail NoSuchFinding { label }, tree, repeats)
  } else {
    Routes.of(found, tree, repeats)
  }

  branches = cut(tree, repeats)
  layouts = branches.map(branch => Layout.of(branch, branches, tree, repeats))

  // A list of referring pages nearly always fits on one line. If not, its page may grow a little.
  extents = layouts.map(layout => {
    Extent { columns: layout.columns, height: layout.height(Style.note.line_height) }
  })

  pages = arrange(extents, branches.map(branch => branch.triangles()), paper.body_height(tree))
  listing = Listing.of(found, tree, layouts, pages)
  Plan { tree, found, repeats, routes, traced, layouts, pages, listing }
}

pub fn Plan.page_count(self) -> Int { @pages.count + @listing.page_count() }

// Puts the branches on pages, and works out which pages refer to each.
import ./branches { max_columns }
import ./lettering { LinkedText }
import ./paper { gap }

// A page holds shelves from top to bottom, and a shelf holds branches from left to right. Pages are
// numbered from 1, and shelves from 0.
pub data Place { page: Int, shelf: Size }

// Both lists have an item for each branch, so a branch is on exactly one page.
pub type Pages {
  pub readonly places: List<Place>,
  pub readonly referring_pages: List<List<Int>>,
  pub readonly count: Int,
}

// The room that a branch or a shelf takes. Its height is in pixels.
pub data Extent { columns: Int, height: Int }

// Fills one page at a time, so that the triangles' numbers rise with the pages'. For each branch,
// `triangles` has the numbers of those that lead out of it. A branch that's taller than `room`
// starts a new page.
pub fn arrange(extents: [Extent], triangles: [List<Size>], room: Int) -> Pages {
  require extents.size == triangles.size

  // Each branch has one place, and lists just the pages that have a triangle leading to it.
  claim result.places.size == extents.size and result.referring_pages.size == extents.size
  claim every place in result.places { 1 <= place.page <= result.count }
  claim every target in 0..extents.size {
    every page: Int {
      result.referring_pages[target].has(page)
        == is_referred_to(target, page, triangles, result.places, extents.size)
    }
  }

  var places = List<Place>(), page = 1, shelves = List<Extent>()
  for extent in extents {
    spare = room - shelves.sum(shelf => shelf.height + gap)
    if shelves.find_where(shelf => has_room(shelf, extent, spare + gap)) is some(shelf) {
      places.push(Place { page, shelf })
      shelves[shelf].columns += extent.columns
      shelves[shelf].height = max(shelves[shelf].height, extent.height)
      continue
    }

    if extent.height > spare and not shelves.is_empty() {
      page += 1
      shelves.clear()
    }

    places.push(Place { page, shelf: shelves.size })
    shelves.push(extent)
  }

  referring_pages = find_referring_pages(triangles, places)
  Pages { places, referring_pages, count: page }
}

// The shelf may grow taller by `spare_height`.
fn has_room(shelf: Extent, extent: Extent, spare_height: Int) -> Bool {
  shelf.columns + extent.columns <= max_columns and extent.height <= shelf.height + spare_height
}

// For each branch, lists the pages that have a triangle leading to it.
fn find_referring_pages(triangles: [List<Size>], places: [Place]) -> List<List<Int>> {
  require triangles.size == places.size

  claim result.size == triangles.size
  claim every target in 0..result.size {
    every page: Int {
      result[target].has(page) == is_referred_to(target, page, triangles, places, triangles.size)
    }
  }

  var referring = List.filled(triangles.size, List<Int>())
  for source, targets in triangles {
    for at, number in targets {
      invariant every target in 0..referring.size {
        every page: Int {
          referring[target].has(page)
            == (is_referred_to(target, page, triangles, places, source)
              or (page == places[source].page and targets[..at].has(target)))
        }
      }

      referring[number].push_unique(places[source].page)
    }
  }

  referring
}

// Whether one of the first `count` branches is on `page`, and has a triangle that leads to
// `target`.
spec fn is_referred_to(
  target: Int,
  page: Int,
  triangles: [List<Size>],
  places: [Place],
  count: Int,
) -> Bool {
  any source in 0..min(count, min(places.size, triangles.size)) {
    places[source].page == page and triangles[source].has(target)
  }
}

// The numbers of the branches on each shelf of a page.
pub fn Pages.shelves_on(self, page: Int) -> List<List<Size>> {
  var shelves = List<List<Size>>()
  for number, place in @places {
    if place.page != page { continue }
    shelves.grow_to(place.shelf + 1, [])
    shelves[place.shelf].push(number)
  }

  shelves
}

pub fn page_file(page: Int) -> Text { "page-{page.zero_pad(3)}.svg" }

// Adds "page 2" or "pages 2, 5", in which each number is a link to its page.
pub fn add_page_list(edit text: LinkedText, pages: [Int]) {
  text.add(if pages.size == 1 { "page " } else { "pages " })
  for at, page in pages {
    if at > 0 { text.add(", ") }
    text.add_link("{page}", page_file(page))
  }
}

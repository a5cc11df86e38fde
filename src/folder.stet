// Saves the pages in a folder, in place of any that an earlier run left there.
import io
import ./pages { page_file }
import ./plan { Plan }
import ./saved_pages
import ./sheets

// A file that this program didn't save there has the name that a page needs.
pub data NameIsTaken { name: Text }

fn page_named(name: Str) -> Int? {
  page = try (try (try name.strip_prefix("page-")).strip_suffix(".svg")).parse_digits(10)
  if page >= 1 and page_file(page) == name { page } else { none }
}

// A page that has been copied or renamed to another number is the user's.
fn is_our_page(file: Path, page: Int) -> Bool {
  is_file = io.stat(file)?.kind == :file
  is_file and saved_pages.number_of(io.read(file)) == page
}

// An old page would have other branches under the same numbers. So they're all removed first, and
// even a run that's cut short leaves no mixture.
pub fn save_pages(plan: Plan, folder: Path) {
  io.make_folders(folder)
  _turn = io.lock("{folder}/")

  var old_pages = List<Text>()
  for name in io.list_names(folder) {
    page = page_named(name) else continue
    if is_our_page("{folder}/{name}", page) {
      old_pages.push(name)
    } else if page <= plan.page_count() {
      fail NameIsTaken { name }
    }
  }

  for name in old_pages { io.remove("{folder}/{name}") }
  for page in 1..=plan.page_count() {
    io.save("{folder}/{page_file(page)}", sheets.draw(plan, page))
  }
}

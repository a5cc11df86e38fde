// Saves the pages in a folder.
import io
import ./pages { page_file }
import ./plan { Plan }
import ./sheets

pub fn save_pages(plan: Plan, folder: Path) {
  io.make_folders(folder)
  for page in 1..=plan.page_count() {
    io.save("{folder}/{page_file(page)}", sheets.draw(plan, page), durable: false)
  }
}

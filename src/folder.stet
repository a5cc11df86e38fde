// Saves the pages in a folder.
import io
import ./plan { Plan, page_file }
import ./sheets

pub fn save_pages(plan: Plan, folder: Path) {
  io.make_folders(folder)
  for page in 1..=sheets.count(plan) {
    io.save("{folder}/{page_file(page)}", sheets.draw(plan, page), durable: false)
  }
}

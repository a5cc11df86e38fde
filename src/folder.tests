import system { FakeDisk }
import ./outline

with Fs, Disk, FileInfo, FileControl = FakeDisk.new()

// Each plan has two pages.
fn plan_for(top_fault: Str) -> Plan { Plan.of(outline.parse("{top_fault}: any of\n a")) }

fn pages_of(plan: Plan) -> List<Text> { [sheets.draw(plan, 1), sheets.draw(plan, 2)] }

fn saved_pages() -> List<Text> {
  names = io.list_names("sheets").filter(name => name.starts_with("page-"))
  names.map(name => io.read("sheets/{name}").utf8_lossy())
}

test "pages that were saved outlast a power cut" {
  plan = plan_for("Leak")
  save_pages(plan, "sheets")
  Disk.restart(each(0..10))
  expect saved_pages() == pages_of(plan)
}

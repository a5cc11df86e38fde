import system { FakeDisk }
import ./outline

with Fs, Disk, FileInfo, FileControl = FakeDisk.new()

// Each plan has two pages.
fn plan_for(top_fault: Str) -> Plan { Plan.of(outline.parse("{top_fault}: any of\n a").tree) }

fn pages_of(plan: Plan) -> List<Text> { [sheets.draw(plan, 1), sheets.draw(plan, 2)] }

fn saved_pages() -> List<Text> {
  names = io.list_names("sheets").filter(name => name.starts_with("page-"))
  names.map(name => io.read("sheets/{name}").utf8_lossy())
}

test "pages that were saved outlast a power cut" {
  plan = plan_for("Leak")
  save_pages(plan, "sheets")
  Disk.restart(each(0..10))
  expect saved_pages() == pages_of(plan)
}

test "a power cut at any step leaves whole pages of one tree, and the next run works" {
  (earlier, later) = (plan_for("Leak"), plan_for("Fire"))
  save_pages(earlier, "sheets")
  Disk.power_loss_after = each(0..20)
  save_pages(later, "sheets") catch io.Error(_) {}
  Disk.restart(each(0..10))

  left = saved_pages()
  expect [earlier, later].any(plan => left.all(page => pages_of(plan).has(page)))

  save_pages(later, "sheets")
  expect saved_pages() == pages_of(later)
}

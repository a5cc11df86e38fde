import random
import system { FakeDisk }
import ./outline
import ./samples

with Fs, Disk, FileInfo, FileControl = FakeDisk.new()

// Each plan has two pages.
fn plan_for(top_fault: Str) -> Plan { Plan.of(outline.parse("{top_fault}: any of\n a").tree) }

fn pages_of(plan: Plan) -> List<Text> { [sheets.draw(plan, 1), sheets.draw(plan, 2)] }

fn saved_pages() -> List<Text> {
  names = io.list_names("sheets").filter(name => name.starts_with("page-"))
  names.map(name => io.read("sheets/{name}").utf8_lossy())
}

test "pages that were saved outlast a power cut" {
  plan = plan_for("Leak")
  save_pages(plan, "sheets")
  Disk.restart(each(0..10))
  expect saved_pages() == pages_of(plan)
}

test "a power cut at any step leaves whole pages of one tree, and the next run works" {
  (earlier, later) = (plan_for("Leak"), plan_for("Fire"))
  save_pages(earlier, "sheets")
  Disk.power_loss_after = each(0..20)
  save_pages(later, "sheets") catch io.Error(_) {}
  Disk.restart(each(0..10))

  left = saved_pages()
  expect [earlier, later].any(plan => left.all(page => pages_of(plan).has(page)))

  save_pages(later, "sheets")
  expect saved_pages() == pages_of(later)
}

// What a person, or their editor, may do to a page.
type Edit = add_note | reword_title | reword_folio | add_prolog | reflow | to_latin_1

fn edited(page: [u8], change: Edit) -> List<u8> {
  match change {
    :add_note =>
      page.replace("</style>", "</style><text><title>A, page 3</title>Page 3 of 4</text>")
    :reword_title => page.replace("</title>", " (checked)</title>")
    :reword_folio => page.replace("Page ", "Sheet ")
    :add_prolog => concat(["<?xml version='1.0'?>\n<!-- Checked in May -->\n", page])
    :reflow => page.replace(" class=", "\r\n   id='x' class=").replace("<title>", "<title id='t'>")
    :to_latin_1 => page.replace("≥", [0xbb])
  }
}

// Each file in the folder, by its name.
fn saved_files() -> Map<Text, List<u8>> {
  Map.of(io.list_names("sheets"), name => (name, io.read("sheets/{name}")))
}

// The model's record of a file: the number that a run gave it, and what it has now.
data Sheet { drawn_as: Int, bytes: List<u8> }

test "whatever is copied, renamed or edited, just the pages under their own numbers go" (
  seed: u64,
) {
  var rng = random.new(seed), model = Map<Int, Sheet>()
  io.make_folders("sheets")
  for _ in 0..20 {
    (from, to) = (rng.between(1, 4), [1, 2, 3, 4, 10, 2026][rng.below(6)])
    if model.get(from) is some(source) and rng.chance(0.7) {
      var sheet = copy source
      if rng.chance(0.5) {
        sheet.bytes = edited(sheet.bytes, Edit.all[rng.below(Edit.all.size)])
      }

      if rng.chance(0.3) { sheet.bytes = sheet.bytes.replace("age {from}", "age {to}") }
      if rng.chance(0.5) {
        io.remove("sheets/{page_file(from)}")
        _ = model.swap_remove(from)
      }

      number = if rng.chance(0.5) { from } else { to }
      io.save("sheets/{page_file(number)}", sheet.bytes)
      model[number] = sheet
      continue
    }

    causes = List.filled_by([1, 30][rng.below(2)], at => "\n f{at}").join("")
    tree = outline.parse("Page {to} of 9, page {to}: any of{causes}").tree
    plan = Plan.of(tree, if rng.chance(0.5) { some("S1") } else { none })
    in_the_way = model.filter_map((number, sheet) => {
      if number != sheet.drawn_as and number <= plan.page_count() { some(number) } else { none }
    })

    if in_the_way.is_empty() {
      save_pages(plan, "sheets")
      model.retain((number, sheet) => number != sheet.drawn_as)
      for page in 1..=plan.page_count() {
        model[page] = Sheet { drawn_as: page, bytes: sheets.draw(plan, page).into_bytes() }
      }
    } else {
      expect save_pages(plan, "sheets") fails NameIsTaken { .. }
    }

    expect saved_files()
      == Map.of_pairs(model.map((number, sheet) => (page_file(number), sheet.bytes)))
    for number in in_the_way {
      io.remove("sheets/{page_file(number)}")
      _ = model.swap_remove(number)
    }
  }
}

// Whether a file that has this page's name is still the same after a save.
fn survives(bytes: [u8], page: Int) -> Bool {
  io.remove_tree("sheets")
  io.make_folders("sheets")
  io.save("sheets/{page_file(page)}", bytes)
  save_pages(plan_for("Fire"), "sheets") catch NameIsTaken(_) {}
  saved_files().get(page_file(page)) == bytes
}

test "an earlier version's page goes just if it has its own number, even after an edit" {
  (own, now) = (each(1, 3, 1000), each(1, 2, 3, 1000))
  folio = "{each("", "Only P2 is traced · ")}Page {own} of 1000"
  page =
    samples.old_page.replace(", page 1<", ", page 2, page {own}<").replace("Page 1 of 2", folio)
  expect survives(page, now) == (now != own)
  for change in Edit.all { expect survives(edited(page, change), now) == (now != own) }
}

test "an earlier version's page stays if edits have left its number in doubt" {
  page = each(
    samples.old_page.replace("Page 1", "Page 3"),
    samples.old_page.replace("page 1", "page 3"),
    samples.old_page.replace("age 1", "age"),
  )
  expect survives(page, each(1, 3))
}

test "someone else's drawing stays, even if it's numbered as ours are" {
  expect survives(samples.old_page.replace("fault-sheet", "wiring"), 1)
}

import system { FakeDisk }
import ./record_file { Outdated }

with Fs, Disk, FileInfo, FileControl = FakeDisk.new()

// Each page says which set it's from, and has a size of its own.
fn set_of(name: Str, count: Size) -> List<Page> {
  List.filled_by(count, at => Page {
    puzzles: "{name} puzzles {at}" + " ".repeat(40 * at + 20),
    key: "{name} key {at}" + " ".repeat(40 * at),
  })
}

fn texts_of(pages: [Page]) -> List<Text> { pages.flat_map(page => [page.puzzles, page.key]) }

fn texts_in(files: Map<Text, List<u8>>) -> List<Text> {
  files.map((_, contents) => contents.utf8_lossy())
}

fn pages_on_disk() -> Map<Text, List<u8>> {
  var files = copy Fs.files
  files.retain((path, _) => path.ends_with(".svg"))
  files
}

// Ten pages are numbered from 01, so then no name is in both sets.
fn save_old_set() -> List<Page> {
  pages = set_of("old", each(1, 3, 10))
  save("s", pages, false)
  io.save("s/notes.txt", "mine")
  pages
}

fn expect_part_of_one_set(old_set: [Page], new_set: [Page]) {
  files = pages_on_disk()
  shown = if texts_in(files).any(text => text.starts_with("old")) { old_set } else { new_set }
  expect texts_in(files).all(text => texts_of(shown).has(text))
  for path, contents in files {
    page = shown.first_where(page => page.puzzles.bytes == contents) else continue
    expect files.get(path.replace("puzzles", "key")) == page.key.bytes
  }

  expect io.read_text("s/notes.txt") == "mine"
}

fn expect_just(pages: [Page]) {
  expect texts_in(pages_on_disk()).sorted() == texts_of(pages).sorted()
  expect io.list_names("s").size == 2 * pages.size + 1
}

test "whichever new page doesn't fit on the disk, all is left as it was" {
  _ = save_old_set()
  (files, folders) = (copy Fs.files, copy Fs.folders)
  room = each(0, 20, 40, 60)
  if each(true, false) { Fs.max_file_size = room } else { Fs.free_bytes = 2 * room }
  expect save("s", set_of("new", 2), true) fails io.Error { .. }
  expect Fs.files == files and Fs.folders == folders
}

test "a run that can't write its pages doesn't leave a folder that it made for them" {
  was_there = each(true, false)
  if was_there { io.make_folders("s") }
  Fs.free_bytes = 20
  expect save("s", set_of("new", 2), true) fails io.Error { reason: :full, .. }
  expect io.exists("s") == was_there and Fs.files.size == 0
}

test "whichever page's name a folder has, all is left as it was" {
  save("s", set_of("old", 1), false)
  name = "{each("key", "puzzles")}-{each("0", "2", "02", "9")}.svg"
  io.make_folders("s/{name}")
  if each(true, false) { io.save("s/{name}/note.txt", "mine") }
  (files, folders) = (copy Fs.files, copy Fs.folders)
  expect save("s", set_of("new", 2), true) fails io.Error { reason: :is_folder, .. }
  expect Fs.files == files and Fs.folders == folders
}

const most_steps = 100

test "whichever call fails, no puzzle is left without its key, or beside another set" {
  (old_set, new_set) = (save_old_set(), set_of("new", 2))
  step = each(0..=2 * most_steps)
  Fs.failing_calls = [step]
  is_saved = {
    save("s", new_set, true)
    true
  } catch _ {
    false
  }

  // The last step is past the end of the run, so every call has been tried.
  expect is_saved or step < 2 * most_steps
  Fs.failing_calls = []
  expect_part_of_one_set(old_set, new_set)
  if not is_saved { save("s", new_set, true) }
  expect_just(new_set)
}

test "wherever a run is cut short, the disk has all of one set, and shows only part of one" {
  (old_set, new_set) = (save_old_set(), set_of("new", 2))
  step = each(0..=most_steps)
  Disk.power_loss_after = step
  is_saved = {
    save("s", new_set, true)
    true
  } catch _ {
    false
  }

  expect is_saved or step < most_steps
  Disk.restart(each(0..4))
  expect_part_of_one_set(old_set, new_set)
  expect [old_set, new_set].any(set => texts_of(set).all(text => texts_in(Fs.files).has(text)))
  if not is_saved { save("s", new_set, true) }
  expect_just(new_set)
}

const old_rows = "set 1 easy\npuzzle A=1* B=2\n"
const new_rows = "set 2 easy\npuzzle A=3* B=4\npuzzle A=5* B=6\n"

fn save_recorded(pages: [Page], record_path: Path = "class.txt") {
  file = record_file.read_to_add(record_path, "the record")
  save("s", pages, true, Addition { file, rows: new_rows })
}

test "if the record or a page can't be written, both are left as they were" {
  if each(true, false) { _ = save_old_set() }
  if each(true, false) { io.save("class.txt", old_rows) }
  (files, folders) = (copy Fs.files, copy Fs.folders)
  new_set = set_of("new", 2)
  Fs.free_bytes = texts_of(new_set).sum(text => text.size) + each(-1, 0, new_rows.size - 1)
  expect save_recorded(new_set) fails io.Error { reason: :full, .. }
  expect Fs.files == files and Fs.folders == folders
}

test "however a run ends, its set is recorded whole or not at all, and before a page changes" {
  (old_set, new_set) = (set_of("old", 1), set_of("new", 2))
  save("s", old_set, false)
  io.save("s/notes.txt", "mine")
  before = each(old_rows, "")
  if before != "" { io.save("class.txt", before) }
  old_pages = pages_on_disk()

  // With no way to lose data, it's a call that fails, and not the power.
  way_to_lose = each(none, some(0), some(1), some(2), some(3))
  last_step = if way_to_lose is none { 2 * most_steps } else { most_steps }
  step = each(0..=last_step)
  if way_to_lose is none { Fs.failing_calls = [step] } else { Disk.power_loss_after = step }
  is_saved = {
    save_recorded(new_set)
    true
  } catch _ {
    false
  }

  expect is_saved or step < last_step
  Fs.failing_calls = []
  if way_to_lose is some(seed) { Disk.restart(seed) }
  after = Fs.files.get("class.txt")?.utf8_lossy() else ""
  expect after == before + new_rows
    or (after == before and not is_saved and pages_on_disk() == old_pages)
  expect_part_of_one_set(old_set, new_set)
}

test "nothing is saved if the record was edited after it was read" {
  if each(true, false) { io.save("class.txt", old_rows) }
  file = record_file.read_to_add("class.txt", "the record")
  io.save("class.txt", "# edited\n")
  expect save("s", set_of("new", 1), false, Addition { file, rows: new_rows }) fails Outdated {}
  expect io.read_text("class.txt") == "# edited\n" and not io.exists("s")
}

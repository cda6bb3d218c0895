// Saves a set's pages in a folder, which never holds pages of two sets, or puzzles without their
// key.
import io { Folder }
import ./mistake { mistake }
import ./pages { Page }
import ./record_file { Addition }

// A new set waits in this subfolder until all of it is written. A run that's killed may leave it.
const drafts = ".magic-drafts"

fn is_page_name(name: Str) -> Bool {
  (side, rest) = name.cut('-')
  number = rest?.strip_suffix(".svg") else return false
  side is "puzzles" | "key" and number.parse_digits(10) is not none
}

fn page_name(side: Str, index: Int, page_count: Int) -> Text {
  "{side}-{(index + 1).zero_pad("{page_count}".size)}.svg"
}

fn draft_of(name: Str) -> Text { "{drafts}/{name}.part" }

// Whether a save of this many pages could remove the file, or move a page over it.
pub fn is_in_the_way(file: Path, path: Path, page_count: Size) -> Bool {
  var names = io.list_names(path) catch io.Error { reason: :missing, .. } { [] }
  names.retain(name => is_page_name(name))
  names.push(drafts)
  for side in ["puzzles", "key"] {
    for index in 0..page_count { names.push(page_name(side, index, page_count)) }
  }

  // A link that leads out of the folder is denied, and can't lead to a file that's in it.
  io.is_within(file, path) and names.any(name => {
    io.is_within(file, "{path}/{name}") catch io.Error { reason: :denied, .. } { false }
  })
}

// `addition` has the set's rows, if it's to go in a record.
pub fn save(path: Path, pages: [Page], may_replace: Bool, addition: Addition? = none) {
  claim if not may_replace { Folder.remove never called }
  claim before Folder.remove_tree(_, removed, _) { removed == drafts }

  // Nothing of the old set is removed, or has a page moved over it, until the new one is written.
  claim before Folder.remove(_, _, _) { write_drafts returned _ }
  claim before Folder.rename(_, _, _, _, _) { write_drafts returned _ }

  // The set is recorded after its pages are written, and before any page comes or goes.
  claim before Addition.commit(_) { write_drafts returned _ }
  claim before Folder.remove(_, _, _) { addition is none or Addition.commit returned _ }
  claim before Folder.rename(_, _, _, _, _) { addition is none or Addition.commit returned _ }

  // There's no other way for it to remove or move a file.
  claim never uses files except [
    files.read,
    Folder.open_or_create,
    Folder.lock,
    Folder.make_folders,
    Folder.save,
    Folder.sync,
    Folder.sync_tree,
    Folder.remove,
    Folder.remove_tree,
    Folder.rename,
    io.remove_folder_if_empty,
    Addition.commit,
  ]

  was_there = io.exists(path)
  folder = Folder.open_or_create(path)
  _lock = folder.lock()
  earlier = folder.list_names().filter(name => is_page_name(name))
  if not may_replace and earlier.first() is some(name) {
    fail mistake("the folder already has {name}, so choose another --out or add --replace")
  }

  for name in earlier {
    if folder.stat(name)?.kind == :folder { fail folder.error(name, :is_folder) }
  }

  {
    write_drafts(folder, pages)
    if addition is some(rows) { rows.commit() }
    if may_replace { remove_pages(folder, earlier) }
    publish_drafts(folder, pages.size)
  } catch e {
    // The first failure is the one to report.
    folder.remove_tree(drafts) catch _ {}
    if not was_there {
      _ = io.remove_folder_if_empty(path) catch _ {}
    }

    fail e
  }

  folder.remove_tree(drafts)
}

fn write_drafts(folder: Folder, pages: [Page]) {
  folder.remove_tree(drafts)
  folder.make_folders(drafts)
  for index, page in pages {
    folder.save(draft_of(page_name("key", index, pages.size)), page.key, durable: false)
    folder.save(draft_of(page_name("puzzles", index, pages.size)), page.puzzles, durable: false)
  }

  folder.sync_tree(drafts)
}

// Keys are the last to go and the first to come. The syncs keep that order through a power cut.
fn remove_pages(folder: Folder, names: [Text]) {
  for side in ["puzzles", "key"] {
    for name in names {
      if name.starts_with(side) { folder.remove(name, durable: false) }
    }

    folder.sync()
  }
}

fn publish_drafts(folder: Folder, page_count: Size) {
  for side in ["key", "puzzles"] {
    for index in 0..page_count {
      name = page_name(side, index, page_count)
      folder.rename(draft_of(name), name, durable: false)
    }

    folder.sync()
  }
}

// Saves a set's pages in a folder, which never holds pages of two sets.
import io
import ./mistake { mistake }
import ./pages { Page }

fn is_page_name(name: Str) -> Bool {
  (side, rest) = name.cut('-')
  number = rest?.strip_suffix(".svg") else return false
  side is "puzzles" | "key" and number.parse_digits(10) is not none
}

pub fn save(folder: Path, pages: [Page], may_replace: Bool) {
  claim if not may_replace { io.remove never called }

  io.make_folders(folder)
  _lock = io.lock("{folder}/")
  earlier = io.list_names(folder).filter(name => is_page_name(name))
  if may_replace {
    for name in earlier { io.remove("{folder}/{name}") }
  } else if earlier.first() is some(name) {
    fail mistake("the folder already has {name}, so choose another --out or add --replace")
  }

  // The key goes first, so that a run that's cut short leaves no new puzzle without one.
  for index, page in pages {
    number = (index + 1).zero_pad("{pages.size}".size)
    io.save("{folder}/key-{number}.svg", page.key)
    io.save("{folder}/puzzles-{number}.svg", page.puzzles)
  }
}

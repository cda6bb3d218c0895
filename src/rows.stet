// What the texts of a figure and of a record have in common: rows of words, and comments.
import ./mistake { Mistake, mistake }

// Passes on the number, the first word and the other words of each row that says something. A
// mistake gets the row's number put before it. A row ends with LF, CR LF or a lone CR.
pub fn read_each(text: Str, handle: fn(Int, Str, [Str]) fails Mistake) {
  plain = text.trim_prefix("\u{feff}").replace("\r\n", "\n").replace("\r", "\n")
  for index, row in plain.lines() {
    all_words = row.words().list()
    words = all_words[..all_words.find("#") else all_words.size]
    keyword = words.first() else continue
    if keyword.starts_with("#") { continue }
    handle(index + 1, keyword, words[1..]) catch e { fail mistake("row {index + 1}: {e.message}") }
  }
}

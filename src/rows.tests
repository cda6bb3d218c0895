table Ending | text: Str {
  unix       | "\n"
  windows    | "\r\n"
  old_mac    | "\r"
}

table Row   | text: Str {
  empty     | ""
  comment   | "# set 1"
  plain     | "set 7"
  commented | "set 7 # mine"
}

test "rows and their numbers are the same, however each one ends" (rows: List<(Row, Ending)>) {
  var text = "", expected = List<Text>(), found = List<Text>()
  for index, (row, ending) in rows {
    // An empty row can't be written between CR and LF, since those two are one ending.
    if text.ends_with("\r") and row is :empty and ending is :unix { text.add(" ") }
    text.add(row.text + ending.text)
    if row is :plain | :commented { expected.push("{index + 1}: set 7") }
  }

  read_each(text, (number, keyword, rest) => found.push("{number}: {keyword} {rest.join(" ")}"))
  expect found == expected
}

import ./plan { Plan }
import ./puzzle { Demand }
import ./testing/samples { subject_of }

fn complaint(text: Str) -> Text {
  _ = parse(text) catch e { return e.message }
  ""
}

test "a row that isn't a set or a puzzle is refused by its number" {
  row = each(
    "sets 8 easy",
    "set",
    "set 8",
    "set easy 8",
    "set -1 easy",
    "set 1.5 easy",
    "set 8 tricky",
    "set 8 easy too",
    "set 99999999999999999999 easy",
    "puzzle",
    "puzzle A",
    "puzzle A=",
    "puzzle =1",
    "puzzle A=*",
    "puzzle A=1**",
    "puzzle A=*1",
    "puzzle A=1 *",
    "puzzle A=1/0",
    "puzzle A=1-3",
    "puzzle A=1 #note",
  )
  expect complaint("set 7 easy\n\n{row}\nnonsense").starts_with("row 3: ")
}

test "a puzzle needs a set, and neither a circle nor a set may come twice" {
  expect complaint("# mine\npuzzle A=1\nset 7 easy").starts_with("row 2: a puzzle needs")
  expect complaint("set 7 easy\npuzzle A=1 B=2 A=1*") == "row 2: A is named twice"
  expect complaint("set 7 easy\nset 8 easy\nset 07 hard") == "row 3: there's already a set 7"
}

test "comments, blank rows and the marks that editors leave are skipped" {
  record =
    parse("\u{feff}#mine\r\n\r\n\tset 7 easy # set 8 easy\r\n# set 9 easy\r\npuzzle A=1 # A=1")
  expect record.levels.keys() == [7] and record.rows.map(row => row.number) == [5]
}

fn used_by(entries: Str, numbers: Text? = none) -> Answers {
  parse("set 1 easy\npuzzle {entries}").used(subject_of("wheel-4", numbers))
}

test "a row that fits uses its answer, however it's turned or reflected" {
  entries = each("rim1=2* rim2=3* rim3=5 rim4=4 hub=1*", "hub=1.0 rim4=4/2 rim3=3 rim2=+5 rim1=04")
  expect used_by(entries).keys().sorted() == [
    [2, 3, 5, 4, 1],
    [2, 4, 5, 3, 1],
    [3, 2, 4, 5, 1],
    [3, 5, 4, 2, 1],
    [4, 2, 3, 5, 1],
    [4, 5, 3, 2, 1],
    [5, 3, 2, 4, 1],
    [5, 4, 2, 3, 1],
  ]
}

test "a row with other circles, other numbers or unequal lines uses nothing" {
  ending = each(
    "rim4=4",
    "rim4=4 Hub=1",
    "rim4=4 hub=1 more=6",
    "rim4=4 hub=6",
    "rim4=4 hub=2",
    "rim4=4 hub=1.5",
    "rim4=1 hub=4",
    "rim4=4 hub=9223372036854775807",
  )
  expect used_by("rim1=2 rim2=3 rim3=5 {ending}").size == 0
}

test "numbers are compared by value, and not by their counts of units" {
  expect used_by("rim1=2 rim2=3 rim3=5 rim4=4 hub=1", "0.1-0.5 by 0.1").size == 0
  expect used_by("rim1=1/5 rim2=.3 rim3=1/2 rim4=0.40 hub=0.1", "0.1-0.5 by 0.1").size == 8
}

test "a number that's picked for a set is free" {
  record = parse("set 7 easy\nset 9 easy\nset 8 easy")
  expect record.free_number(each(7, 8, 9, 10)) == 10 and record.free_number(6) == 6
}

test "a set is read back as it was written, whatever its names and numbers" {
  subject = subject_of(
    "around a=1 #2 *é set radius 1\nline a=1 = *é\nline #2 = set",
    each(
      "1-5",
      "-0.5..0.5 by 0.25",
      "-1/3..1 by 1/3",
      "0.5, 3/4, 1, 1.25, 6/4",
      "-1000000000..1000000000 by 500000000",
      "-0.000000002..0.000000002 by 0.000000001",
    ),
  )
  level = each(Level.all)
  totals = subject.totals_to_try(Plan.new(subject.rules, []), none)
  request = Request { totals, count: 3, demand: Demand { level }, seed: 7, effort: 1_000_000 }
  set = empty().new_set(subject, request)
  numbered = NumberedSet { number: 7, level, set }
  record = parse(write_set(subject, numbered))
  expect record.earlier_set(7, subject, 1) == numbered and record.used_count(subject) == 3
}

test "a set that's typed in is refused at its first bad row" {
  (entries, reason) = each(
    ("A=1* B=2* C=3 a1=6 b1=4 c1=5", "doesn't fit"),
    ("rim1=1* rim2=5* rim3=2 rim4=4 hub=3*", "doesn't fit"),
    ("rim1=1 rim2=2 rim3=5 rim4=4 hub=3", "no starting number"),
    ("rim1=1* rim2=2* rim3=5* rim4=4* hub=3*", "no blank"),
    ("rim1=1* rim2=2* rim3=5 rim4=4 hub=3", "more than one completion"),
    ("rim1=4* rim2=5* rim3=3 rim4=2 hub=1*", "repeats"),
  )
  record =
    parse("set 1 easy\npuzzle rim1=2* rim2=3* rim3=5 rim4=4 hub=1*\npuzzle {entries}\npuzzle A=1")
  _ = record.earlier_set(1, subject_of("wheel-4"), 1) catch e {
    expect e.message.starts_with("row 3: ") and e.message.contains(reason)
    return
  }

  panic("the set was accepted")
}

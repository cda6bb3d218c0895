fn listed(text: Str, circle_count: Size) -> Text {
  set = parse(text, circle_count) catch e { return e.message }
  set.units.map(units => set.notation.write(units)).join(" ")
}

test "lists and runs are read, and sorted" {
  expect listed("1-6, 8-10,12", 10) == "1 2 3 4 5 6 8 9 10 12"
  expect listed("7 2 5", 3) == "2 5 7"
  expect listed("2-8 by 2, 1", 5) == "1 2 4 6 8"
  expect listed("-2..1, -9--8", 6) == "-9 -8 -2 -1 0 1"
}

test "decimals and fractions are exact" {
  expect listed("0.1-0.3 by 0.1, -0.05, 2", 5) == "-0.05 0.1 0.2 0.3 2"
  expect listed("1/4-1 by 1/4, -1/3, 1.5", 6) == "-1/3 1/4 1/2 3/4 1 3/2"
}

test "each mistake is explained" {
  expect listed("1-5", 6) == "the figure has 6 circles, so it needs 6 numbers and not 5"
  expect listed("", 2) == "the figure has 2 circles, so it needs 2 numbers and not 0"
  expect listed("1-1000000000", 2).ends_with("and not 1000000000")
  expect listed("1/2 0.5", 2) == "1/2 is given twice"
  expect listed("6-1", 6) == "can't count up from 6 to 1 by 1"
  expect listed("1-6 by 2", 3) == "can't count up from 1 to 6 by 2"
  expect listed("1-6 by 0", 3) == "can't count up from 1 to 6 by 0"
  expect listed("1 1000000001", 2) == "numbers must be between -1000000000 and 1000000000"
  expect listed("1/999983 1/999979", 2).starts_with("the numbers have no common denominator")
  expect listed("1.-5", 5).starts_with("can't read \"1.\"")  // It's a run, with a bad start.
  word = each("x", "1/0", "1.", "1.+5", "-", "by", "½", "0.0000000000000000000001")
  expect listed("1 {word}", 2) == "can't read \"{word}\" as a number such as 7, -2, 0.5 or 3/4"
}

test "a total is read in the numbers' units" {
  notation = parse("1/4 1/2", 2).notation
  expect notation.read_total("1.5") == 6
  expect notation.read_total("1/3") is none
}

test "what's written reads back" (units: i32, sample: Bool) {
  notation = parse(if sample { "1/12" } else { "0.001" }, 1).notation
  expect notation.read_total(notation.write(units)) == Int(units)
}

test "no text causes a panic" (text: Text, circle_count: u8) { _ = listed(text, circle_count) }

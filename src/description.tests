import random
import ./geometry { Segment, distance }

fn complaint(text: Str) -> Text {
  _ = parse(text) catch e { return e.message }
  "none"
}

fn is_at(figure: Figure, name: Str, x: F64, y: F64) -> Bool {
  figure.circles.any(circle => circle.name == name and distance(circle.center, vec2(x, y)) < 1e-9)
}

test "a description gives a title, numbers, circles and lines" {
  described = parse("""
    #A comment
    title Bend #2  # Another comment
    numbers 2, 4, 6

    line A B
    circle B at 1.5 -2
    circle A at 0 0
    circle C at 3 0
    ring C B A
    """)
  expect described.title == "Bend #2" and described.numbers == "2, 4, 6"
  expect described.figure.lines
    == [Line { circles: [0, 1], is_ring: false }, Line { circles: [2, 1, 0], is_ring: true }]
  expect is_at(described.figure, "B", 1.5, -2.0)
}

test "a file from a Windows editor reads the same, and the numbers start from 1" {
  described = parse("\u{feff}around A B radius 1\r\nline A B\r\n")
  expect described.title == "Magic Figure" and described.numbers == "1-2"
}

test "around goes clockwise from the top" {
  figure = parse("around A B C D radius 2\naround E F radius 1 turned 90\nline A B C D E F").figure
  expect is_at(figure, "A", 0.0, 2.0) and is_at(figure, "B", 2.0, 0.0)
  expect is_at(figure, "E", 1.0, 0.0) and is_at(figure, "F", -1.0, 0.0)
}

test "each mistake is explained" {
  expect complaint("") == "the figure has no lines"
  expect complaint("\nlime A B").starts_with("row 2: expected title, numbers")
  expect complaint("title A\ntitle B") == "row 2: there's already a row for the title"
  expect complaint("circle A 1 2") == "row 1: write it as: circle A at 3 4"
  expect complaint("around radius 2").starts_with("row 1: write it as: around")
  expect complaint("circle A at 1 {each("x", "nan", "inf", "1e7")}").contains("expected a number")
  expect complaint("around A A radius 1") == "row 1: A already has a place"
  expect complaint("line A") == "row 1: a line needs at least two circles"
  expect complaint("ring A B") == "row 1: a ring needs at least three circles"
  expect complaint("line A B A") == "row 1: A is named twice"
  expect complaint("around A B C radius 1\nline A B") == "C isn't on any line"
  expect complaint("around A B radius 1\nline A B C").starts_with("can't tell where C goes")
}

test "circles with no place are spaced evenly between those that have one" {
  figure = parse("circle A at 0 0\ncircle D at 3 0\ncircle F at 3 8\nline A B C D E F").figure
  expect is_at(figure, "B", 1.0, 0.0) and is_at(figure, "C", 2.0, 0.0)
  expect is_at(figure, "E", 3.0, 4.0)
}

test "a circle on two lines goes where they cross, before others are spaced" {
  figure = parse("""
    circle A at 0 0
    circle B at 10 0
    circle C at 2 -1
    circle D at 2 5
    line A near cross B
    line C cross D
    """).figure
  expect is_at(figure, "cross", 2.0, 0.0) and is_at(figure, "near", 1.0, 0.0)
}

test "a circle goes where its lines cross, even if their ends have to be spaced first" {
  figure = parse("""
    around A B C radius 10
    line A o a
    line B o b
    line C o c
    line B a C
    line C b A
    line A c B
    """).figure
  expect is_at(figure, "o", 0.0, 0.0)
}

test "circles aren't spaced if one of them is also between the ends of another line" {
  rows = "circle A at 0 0\ncircle D at 3 0\ncircle E at 1 5\nline A B C D\n"
  expect complaint(rows + "line E {each("C A", "A C D", "C F")}").starts_with("can't tell where B")
  expect is_at(parse(rows + each("line E C", "ring E C A")).figure, "C", 2.0, 0.0)
}

test "lines between evenly spaced circles are straight, whatever the order of the rows" (
  seed: Int,
) {
  // Each of a box's sides has evenly spaced circles. Lines run across it from left to right, and
  // from bottom to top, with a circle at each crossing and perhaps others before it.
  var rng = random.new(seed)
  (across, up) = (1 + rng.below(3), 1 + rng.below(3))
  var rows: List<Text> = [
    "circle A at 0 0",
    "circle B at {10 + rng.below(5)} {rng.below(3)}",
    "circle C at {10 + rng.below(5)} {10 + rng.below(5)}",
    "circle D at {rng.below(3)} {10 + rng.below(5)}",
  ]

  for (from, side, to, used) in [
    ("A", "l", "D", across),
    ("B", "r", "C", across),
    ("A", "b", "B", up),
    ("D", "t", "C", up),
  ] {
    between = List.filled_by(used + rng.below(3), at => "{side}{at}")
    rows.push("line {from} {between.join(" ")} {to}")
  }

  for y in 0..across {
    inner = List.filled_by(up, x => if rng.chance(0.3) { "p{x},{y} {x},{y}" } else { "{x},{y}" })
    rows.push("line l{y} {inner.join(" ")} r{y}")
  }

  for x in 0..up {
    rows.push("line b{x} {List.filled_by(across, y => "{x},{y}").join(" ")} t{x}")
  }

  in_order = parse(rows.join("\n")).figure
  rng.shuffle(edit rows)
  figure = parse(rows.join("\n")).figure
  expect in_order.circles.all(each => is_at(figure, each.name, each.center.x, each.center.y))
  for line in figure.lines {
    centers = line.circles.map(circle => figure.circles[circle].center)
    whole = Segment { from: centers[0], to: centers[centers.size - 1] }
    expect centers.all(center => whole.distance_to(center) < 1e-9)
  }
}

// Rows that a turn by one corner takes to themselves. Circle "2,0" is of the second kind, and turns
// onto "2,1". Just the corners are placed, and no circle is between the ends of more than two
// lines.
fn regular_rows(corners: Int, edit rng: random.Rng) -> List<Text> {
  var patterns: List<List<(Int, Int)>> = [[(0, 0), (0, 1 + rng.below(corners - 1))]]
  for kind in 1..=1 + rng.below(3) {
    for turn in rng.sample(List.filled_by(corners, at => at), 1 + rng.below(2)) {
      edit pattern = patterns[rng.below(patterns.size)]
      pattern.insert(1 + rng.below(pattern.size - 1), (kind, turn))
    }

    if rng.chance(0.5) {
      patterns.push([(rng.below(kind), 0), (kind, rng.below(corners))])
    }
  }

  var rows: List<Text> = ["around {List.filled_by(corners, at => "0,{at}").join(" ")} radius 10"]
  for pattern in patterns {
    for shift in 0..corners {
      names = pattern.map(((kind, turn)) => "{kind},{(turn + shift) % corners}")
      rows.push("line {names.join(" ")}")
    }
  }

  rng.shuffle(edit rows)
  rows
}

test "a regular description makes a regular figure, or else a place is asked for" (seed: Int) {
  var rng = random.new(seed)
  corners = 3 + rng.below(5)
  described = parse(regular_rows(corners, edit rng).join("\n")) catch e {
    expect e.message.starts_with("can't tell where")
    return
  }

  clockwise = on_dial(1.0, 90.0 + 360.0 / F64(corners))
  for circle in described.figure.circles {
    (kind, digits) = circle.name.cut(',')
    turn = digits?.to_int() else panic("a name ends with its turn")
    landing = circle.center.rotate(clockwise)
    expect is_at(described.figure, "{kind},{(turn + 1) % corners}", landing.x, landing.y)
  }
}

// Reads saved pages as a pupil would see a black-and-white copy, in which all lines look alike.
import random
import vectors { vec2 }
import server/scenarios { CommandResult, read_file, run_command, write_file }
import ../geometry { Point, distance }
import ../testing/samples { Cell, describe_walks, ends_and_bends, random_walk }
import ../testing/shapes { Circle, Shapes, cards_on, shapes_in }
import ../testing/tool { read_saved, with_tool }

// A circle of the figure, or the room that a letter takes up.
type Patch { center: Point, radius: F64 }
type Letter { mark: Text, patch: Patch }

// Points along a line, a tenth of a millimeter apart or less.
fn ink_of(corners: [Point]) -> List<Point> {
  var ink: List<Point> = [corners[0]]
  for at in 1..corners.size {
    steps = 1 + (10.0 * distance(corners[at - 1], corners[at])).to_int_clamped(0, 10_000)
    for step in 1..=steps {
      ink.push(corners[at - 1].mix(corners[at], F64(step) / F64(steps)))
    }
  }

  ink
}

fn gap_to(ink: [Point], point: Point) -> F64 {
  distance(ink.min_by(dot => (dot - point).length_squared()) else panic("it has ink"), point)
}

// The parts of a line that show between the circles. A ring may start halfway along one.
fn stretches_of(ink: [Point], circles: [Circle]) -> List<List<Point>> {
  var parts: List<List<Point>> = [[]]
  for dot in ink {
    if circles.all(circle => distance(dot, circle.center) > circle.radius) {
      parts[parts.size - 1].push(dot)
    } else if not parts[parts.size - 1].is_empty() {
      parts.push([])
    }
  }

  if not parts[parts.size - 1].is_empty() { parts[0].append(parts.pop() else []) }
  parts.filter(part => not part.is_empty())
}

// Whether some of every stretch has paper between it and all the other lines.
fn shows_every_stretch(card: Shapes) -> Bool {
  (inks, width) = (card.polylines.map(line => ink_of(line.points)), card.polylines[0].width)
  for line, ink in inks {
    others = inks[..line] + inks[line + 1..]
    for stretch in stretches_of(ink, card.circles) {
      if not stretch.any(dot => others.all(other => gap_to(other, dot) > width)) { return false }
    }
  }

  true
}

// A letter has to be large enough to read.
fn letters_on(card: Shapes) -> List<Letter> {
  card.labels.filter(label => label.text.bytes is ['A'..='Z']).map(label => {
    expect label.size >= 2.0
    center = label.at - vec2(0.0, 0.36 * label.size)
    Letter { mark: label.text, patch: Patch { center, radius: label.size / 2.0 } }
  })
}

// Returns each line's mark, or nothing if the card has no letters. A letter has to be clear of
// everything else, and plainly on one line or beside it.
fn read_marks(card: Shapes) -> List<Text> {
  letters = letters_on(card)
  if letters.is_empty() { return [] }
  circles = card.circles.map(circle => Patch { center: circle.center, radius: circle.radius })
  inks = card.polylines.map(line => ink_of(line.points))
  var owned = List.filled(inks.size, List<Letter>())
  for index, letter in letters {
    Patch { center, radius } = letter.patch
    for other in circles + letters[..index].map(each => each.patch) {
      expect distance(center, other.center) > radius + other.radius
    }

    gaps = inks.map(ink => gap_to(ink, center))
    owner = gaps.find_min_by(gap => gap) else panic("there are lines")
    expect gaps[owner] < radius + 0.2 * circles[0].radius
    expect gaps.count(gap => gap < gaps[owner] + 0.9 * radius) == 1
    owned[owner].push(letter)
  }

  for line, ink in inks {
    for stretch in stretches_of(ink, card.circles) {
      expect owned[line].any(letter => {
        gap_to(stretch, letter.patch.center) < gap_to(ink, letter.patch.center) + 0.1
      })
    }

    expect owned[line].all(letter => letter.mark == owned[line][0].mark)
  }

  owned.map(own => own[0].mark)
}

// Makes a set, and returns the marks that every puzzle and key on its first page agree on.
fn printed_marks(description: Str, options: Str) -> List<Text> {
  write_file("figure", description)
  expect run_command("make figure {options} --level easy --seed 1 -o out").exit_code == 0
  var readings = List<List<Text>>()
  for side in ["puzzles", "key"] {
    svg = read_saved("out/{side}-1.svg")
    for card in cards_on(svg) {
      expect shows_every_stretch(card)
      readings.push(read_marks(card))
    }

    (heading, _) = svg.cut_text("<g>")
    expect heading.contains("Follow the marks") == not readings[0].is_empty()
  }

  expect readings.all(marks => marks == readings[0])
  readings[0]
}

fn own_circle(line: [Cell], lines: [List<Cell>]) -> Cell? {
  line.first_where(cell => lines.count(other => other.has(cell)) == 1)
}

// Each line needs a circle of its own. Two that had the rest in common would need the same number.
fn can_balance(lines: [List<Cell>]) -> Bool {
  rests = lines.filter_map(line => {
    own = try own_circle(line, lines)
    line.filter(cell => cell != own).sorted()
  })

  Set.of(rests).size == lines.size
}

// The number in each line's own circle brings its total to 5000.
fn numbers_for(lines: [List<Cell>], edit rng: random.Rng) -> List<Int> {
  loop {
    var numbers = Map.of(lines.flat_map(line => line), cell => (cell, rng.below(1000)))
    for line in lines {
      own = own_circle(line, lines) else panic("it has one")
      numbers[own] = 5000 - line.filter(cell => cell != own).sum(cell => numbers.get(cell) else 0)
    }

    if Set.of(numbers.values()).size == numbers.size { return numbers.values() }
  }
}

// On the grid, lines that share a step bow apart, and so aren't straight.
fn is_plain(lines: [List<Cell>]) -> Bool {
  var steps = Set<List<Cell>>(), tips = Set<(Cell, Cell)>()
  for line in lines {
    if ends_and_bends(line).size > 2 { return false }
    for at in 1..line.size {
      step = line[at - 1..at + 1].sorted()
      if steps.has(step) { return false }
      steps.add(step)
    }

    for (end, next) in [(line[0], line[1]), (line[line.size - 1], line[line.size - 2])] {
      if tips.has((end, (2 * end.0 - next.0, 2 * end.1 - next.1))) { return false }
      tips.add((end, next))
    }
  }

  true
}

test "a figure has marks that tell its lines apart, unless it's plain" (seed: Int) with scenarios {
  var rng = random.new(seed), lines = List<List<Cell>>()
  may_bend = rng.chance(0.5)
  for _ in 0..2 + rng.below(10) {
    walk = random_walk(edit rng)
    more = lines + [copy walk]
    if not may_bend and ends_and_bends(walk).size > 2 { continue }
    if can_balance(more) { lines = more }
  }

  if lines.is_empty() { return }
  numbers = numbers_for(lines, edit rng).map(number => "{number}").join(" ")
  with_tool(() => {
    marks = printed_marks("numbers {numbers}\n{describe_walks(lines)}", "--total 5000 -n 1")
    expect marks.is_empty() == is_plain(lines)
    for line, mark in marks {
      for other in 0..line {
        expect mark != marks[other]
          or not ends_and_bends(lines[line]).has_any(ends_and_bends(lines[other]))
      }
    }
  })
}

// These have round rings, a line that doubles back, three lines side by side, and eight at a hub.
test "marks can be read on curves and in tight places, however many puzzles there are"
    with scenarios {
  rim = List.filled_by(16, at => "P{at}").join(" ")
  spokes = List.filled_by(8, at => "line P{2 * at} hub P{2 * at + 1}\n").join("")
  (description, line_count) = each(
    ("around A B C D radius 2 turned 20\naround E F G radius 1\nring A B C D\nline E F G A", 2),
    (
      "around A C radius 2\ncircle B at 0 0\naround D E radius 2 turned 90\nline A C B\nline B D E C",
      2,
    ),
    (
      "numbers 1-8\naround A B radius 1\naround C D E F G H radius 4 turned 90\nline C A B D\nline E B A F\nline G A B H",
      3,
    ),
    ("around {rim} radius 9\ncircle hub at 0 0\n{spokes}", 8),
  )
  count = each(1, 2, 4)
  with_tool(() => {
    expect Set.of(printed_marks(copy description, "-n {count}")).size == line_count
  })
}

// All of these lines run side by side from A to B, and have their ends this far above and below.
fn side_by_side(count: Int, height: Int) -> Text {
  var text = "circle A at 0 0.5\ncircle B at 0 -0.5\n"
  for at in 0..count {
    x = 1.2 * F64(at) - 0.6 * F64(count - 1)
    text.add("circle u{at} at {x} {height}\ncircle d{at} at {x} {-height}\nline u{at} A B d{at}\n")
  }

  text
}

test "a page has fewer puzzles if that's what the letters need, unless it's told otherwise"
    with scenarios {
  with_tool(() => {
    expect printed_marks(side_by_side(4, 3), "-n 4").size == 4
    expect read_file("out/puzzles-4.svg") is not none
    expect run_command("make figure -n 4 --per-page 4 -o four").stderr.contains("lower --per-page")

    // With a line fewer, four to a page leaves letters that are small, but can be read.
    expect printed_marks(side_by_side(3, 3), "-n 4 --replace").size == 3
    expect read_file("out/puzzles-2.svg") is not none
    expect printed_marks(side_by_side(3, 3), "-n 4 --per-page 4 --replace").size == 3
    expect read_file("out/puzzles-2.svg") is none
  })
}

test "a figure with no room for letters that can be read isn't printed" with scenarios {
  with_tool(() => {
    write_file("figure", side_by_side(5, 8))
    ran = run_command("make figure -n 1 -o out")
    expect ran.exit_code == 2 and ran.stderr.contains("marks on the lines would be too small")
    expect read_file("out/key-1.svg") is none
    expect run_command("totals figure --count-to 1").exit_code == 0
  })
}

test "a round ring that's described twice has one set of letters" with scenarios {
  rings = "around A B C D radius 2 turned 20\nring A B C D\nring B C D A\n"
  with_tool(() => {
    write_file("figure", rings + "around E F G radius 1\nline E F G A")
    expect run_command("make figure -n 1 -o out").exit_code == 0
    expect read_file("out/key-1.svg")?.count(">A</text>") == 4
    expect read_file("out/key-1.svg")?.count(">C</text>") == 0
  })
}

test "a --per-page that would make the letters too small is refused" with scenarios {
  places = [
    "A at 0 0", "B at 8 0", "C at 8 8", "D at 0 8", "E at 3 3", "F at 11 3", "G at 11 11",
    "H at 3 11",
  ]
  faces = ["A B C D", "E F G H", "A B F E", "D C G H", "A D H E", "B C G F"]
  var cube = "title Cube\n"
  for place in places { cube.add("circle {place}\n") }
  for face in faces { cube.add("ring {face}\n") }

  // The letters are 3.09 mm with one puzzle to a page, and would be 1.56 mm with two.
  per_page = each(1, 2, 4, 6)
  with_tool(() => {
    write_file("cube.txt", cube)
    ran = run_command("make cube.txt -n 3 --seed 1 --per-page {per_page} -o out")
    if per_page > 1 {
      expect ran.exit_code == 2 and ran.stdout == "" and read_file("out/key-1.svg") is none
      expect ran.stderr.contains("too small to read, so lower --per-page")
    } else {
      svg = read_saved("out/puzzles-1.svg")
      letters = shapes_in(svg).labels.filter(label => label.text == "A")
      expect letters.size > 0 and letters.all(letter => letter.size >= 2.0)
    }
  })
}

const hoop = """
  circle A at 0 0
  circle B at 1 0
  circle C at 0 12
  circle D at 7 0
  line D E B A
  ring A B C
  """

test "a round ring doesn't hide the end of a line" with scenarios {
  with_tool(() => {
    write_file("hoop.txt", hoop)
    expect run_command("make hoop.txt -n 1 --seed 1 -o out").stdout
      == "Saved set 1 in out: 1 puzzle on 1 page, with keys\n"
    for side in ["puzzles", "key"] {
      page = shapes_in(read_saved("out/{side}-1.svg"))
      expect shows_every_stretch(page)
      expect read_marks(page) == ["A", "C"]
    }
  })
}

test "lines and rings that run between two close circles all show" (seed: Int) with scenarios {
  // One may go straight on. The others go round a trapezoid, whose corners a round ring can pass.
  var rng = random.new(seed), lines = List<List<Cell>>()
  for y in rng.sample([-8, -6, -3, 0, 2, 5, 8], 2 + rng.below(2)) {
    x = rng.below(4)
    own: List<Cell> = if y == 0 { [(3 + x, 0), (7, 0)] } else { [(1 + x, y), (-x, y)] }
    lines.push([(0, 0), (1, 0)] + own)
  }

  var text = ""
  for row in describe_walks(lines).lines() {
    text.add(row.replace("line", if rng.chance(0.6) { "ring" } else { "line" }) + "\n")
  }

  with_tool(() => {
    // A ring that can't be round may run through another's circle, and then isn't a figure at all.
    write_file("figure", text)
    if run_command("totals figure --total 0").stderr.contains(" runs through ") { return }

    // Two lines always have room for letters of 2 mm, but three may not if the circles are small.
    said = run_command("make figure -n 1 --level easy --seed 1 -o trial").stderr
    if lines.size == 3 and said.contains("the marks on the lines would be too small") { return }
    if lines.size == 3 and said.contains("the circles would be too small to write in") { return }
    marks = printed_marks(text, "-n 1")
    expect Set.of(marks).size == marks.size
  })
}

test "a short line isn't hidden by the lines that cross it" with scenarios {
  places = ["A at 0 0", "B at 1 0", "C at -0.17 6", "D at 1.03 -6", "E at 1.17 6", "F at -0.03 -6"]
  text = places.map(place => "circle {place}\n").join("") + "line A B\nline C D\nline E F"
  with_tool(() => { expect printed_marks(text, "-n 1") == ["A", "C", "E"] })
}

test "three lines that are drawn apart leave room for their letters" with scenarios {
  lines: List<List<Cell>> = [
    [(0, 0), (1, 0), (2, 5), (-1, 5)],
    [(0, 0), (1, 0), (5, 0), (7, 0)],
    [(0, 0), (1, 0), (4, 8), (-3, 8)],
  ]
  text = describe_walks(lines).replace("line 0,0 1,0 4,8", "ring 0,0 1,0 4,8")
  with_tool(() => { expect printed_marks(text, "-n 1") == ["A", "C", "E"] })
}

test "a ring's bow keeps clear of the other ring's letter" with scenarios {
  lines: List<List<Cell>> = [[(0, 0), (1, 0), (4, 8), (-3, 8)], [(0, 0), (1, 0), (3, 2), (-2, 2)]]
  with_tool(() => {
    expect printed_marks(describe_walks(lines).replace("line", "ring"), "-n 1") == ["A", "C"]
  })
}

// The two lines share the way from D to E, and the ring would hide the first between B and A.
const two_bows = """
  circle A at 0 0
  circle B at 1 0
  circle C at 0 6
  circle D at 7 0
  circle E at 4 0
  circle F at 7 3
  circle G at 7 6
  line D E B A
  ring A B C
  line E D F G
  """

test "one figure can have a line that bows for another line, and one that bows for a ring"
    with scenarios {
  with_tool(() => {
    write_file("bows.txt", two_bows)
    expect run_command("make bows.txt -n 1 --seed 1 -o out") == CommandResult {
      stdout: "Saved set 1 in out: 1 puzzle on 1 page, with keys\n",
      stderr: "magic: warning: the figure has rings, and 1 symmetry was found, so place it exactly if you meant more\n",
    }

    page = shapes_in(read_saved("out/puzzles-1.svg"))
    expect shows_every_stretch(page) and read_marks(page) == ["A", "C", "E"]
  })
}

// The middle of the ring's first stretch is just at a corner of its course, so rounding decides
// which way the letter stands off.
test "a letter beside a round ring is where it always has been" with scenarios {
  names = List.filled_by(20, at => "c{at}")
  var text = ""
  for at, name in names { text.add("around {name} radius 9 turned {8 * at - 1}\n") }
  text.add("ring {names.join(" ")}\naround x radius 2 turned 210\nline x {names[..18].join(" ")}")
  with_tool(() => {
    write_file("figure", text)
    expect run_command("make figure --paper letter --level easy -n 1 --seed 1 -o out").exit_code
      == 0
    first = shapes_in(read_saved("out/key-1.svg")).labels.first_where(label => label.text == "A")
    expect first?.at == vec2(110.98, 72.7)
  })
}

import random
import ./mistake { Mistake }
import ./testing/samples { figure_of, square }

const ample = 500_000_000

fn letters_of(description: Str) -> Text? {
  figure = figure_of(description)
  choose(figure, Outline.of(figure), ample).map(marks => marks.map(mark => mark.letter).join(""))
}

test "every ready-made figure is plain" {
  names = List.filled_by(12, at => "star-{5 + at}")
    + List.filled_by(15, at => "wheel-{4 + 2 * at}")
    + List.filled_by(10, at => "triangle-{3 + at}")
  expect letters_of(each(names)) is none
}

const row = "circle A at 0 0\ncircle B at 10 0\n"

test "round rings, corners, and lines that double back or are rounded off are plain" {
  expect letters_of(square(4)) is none
  expect letters_of("around A B C D radius 2\nring A B C D\nline A o C\nline B o D") is none
  expect letters_of(row + "circle C at 20 0\n{each("line A C B", "ring A B C")}") is none
  expect letters_of(row + "circle C at 20 0.05\nline A B C") is none
  expect letters_of(row + "circle C at 20 2\nline A B\nline B C") is none
}

test "a bend, a bow, a ring with corners or two lines in a row need marks" {
  expect letters_of(row + "circle C at 20 0.5\nline A B C") == "A"
  expect letters_of(row + "circle C at 20 0\nline A B C\nline A B") == "AC"
  expect letters_of("around A B C D E F radius 1\nring A C E\nring B D F") == "AC"
  expect letters_of(row + "circle C at 20 {each(0.0, 0.5)}\nline A B\nline B C") == "AC"
  expect letters_of(row + "circle C at 20 0\ncircle D at 30 0\nline A C B\nline C D") == "AC"
}

fn hub_with(bent: Int, straight: Int) -> Text {
  half = 2 * bent + straight
  var text = "circle hub at 0 0\n"
  for at in 0..bent {
    for end in [2 * at, 2 * at + 1] {
      text.add("around r{end} radius 9 turned {180.0 * F64(end) / F64(half)}\n")
    }

    text.add("line r{2 * at} hub r{2 * at + 1}\n")
  }

  for at in 2 * bent..half {
    text.add("around r{at} s{at} radius 9 turned {180.0 * F64(at) / F64(half)}\n")
    text.add("line r{at} hub s{at}\n")
  }

  text
}

test "eight lines may bend at a circle, however many go straight through it" {
  expect letters_of(hub_with(8, 0)) == "ACEHLPTX"
  expect letters_of(hub_with(8, 9))?.starts_with("ACEHLPTX") == true
  expect letters_of(hub_with(9, 0)) fails Mistake {
    message: "the 8 marks run out for the lines that end or bend at hub, so straighten or remove one",
  }
}

// Gives each pair of rivals a corner of its own.
fn corners_for(line_count: Size, pairs: [(Int, Int)]) -> List<List<Size>> {
  var corners = List.filled(line_count, List<Size>())
  for circle, pair in pairs {
    corners[pair.0].push(circle)
    corners[pair.1].push(circle)
  }

  corners
}

fn pairs_below(count: Int) -> List<(Int, Int)> {
  List.filled_by(count, high => List.filled_by(high, low => (low, high))).flat_map(pairs => pairs)
}

test "marks never run out if there's a way to share them out" (seed: Int) {
  var rng = random.new(seed)
  hidden = List.filled_by(9 + rng.below(24), _ => rng.below(8))
  density = 0.4 + 0.6 * rng.float()
  var pairs = List<(Int, Int)>()
  for (a, b) in pairs_below(hidden.size) {
    if hidden[a] != hidden[b] and rng.chance(density) { pairs.push((a, b)) }
  }

  corners = corners_for(hidden.size, pairs)
  marks = assign(corners, corners, ample)
  expect pairs.all(((a, b)) => marks[a] != marks[b])
}

test "nine lines that all meet in pairs run out of marks, at one of their own circles" {
  // Line 9 is a rival of line 0 alone, at circle 0.
  corners = corners_for(10, [(0, 9)] + pairs_below(9))
  expect assign(corners, corners, ample) fails RanOut { circle: 1..=36, is_certain: true }
  expect assign(corners, corners, 1) fails RanOut { circle: 1..=36, is_certain: false }
}

test "lines that share any circle differ while there are marks to spare" {
  // The first and the last of nine lines cross at a circle, where neither ends or bends.
  corners: List<List<Size>> = List.filled_by(9, line => [line])
  marks = assign([[0, 9]] + corners[1..8] + [[8, 9]], corners, ample)
  expect Set.of(marks[..8]).size == 8 and marks[8] != marks[0]
}

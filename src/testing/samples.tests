// Figures that several modules' tests use.
import random
import ../description
import ../figure { Figure }
import ../presets
import ../rules { Rules }
import ../subject { Subject }

// Takes a ready-made figure's name, or a description.
pub fn figure_of(text: Str) -> Figure { description.parse(presets.describe(text) else text).figure }

pub fn subject_of(text: Str, numbers: Text? = none) -> Subject {
  Subject.new(description.parse(presets.describe(text) else text), numbers)
}

// Three round rings, with three lines across them.
pub const magic_rings: Str = embed "../../examples/rings.txt"

// The usual magic square, whose answers are well known.
pub fn square(side: Int) -> Text {
  var text = ""
  for x in 0..side {
    for y in 0..side { text.add("circle {x},{y} at {x} {y}\n") }
    text.add("line {List.filled_by(side, y => "{x},{y}").join(" ")}\n")
    text.add("line {List.filled_by(side, y => "{y},{x}").join(" ")}\n")
  }

  text.add("line {List.filled_by(side, x => "{x},{x}").join(" ")}\n")
  text + "line {List.filled_by(side, x => "{x},{side - 1 - x}").join(" ")}\n"
}

// The figure's rules, with the numbers from 1 up.
pub fn rules_of(text: Str) -> Rules {
  figure = figure_of(text)
  figure.rules(List.filled_by(figure.circles.size, index => index + 1))
}

// A point of graph paper.
pub type Cell = (Int, Int)

// A line that steps from circle to circle on a grid of five by five.
pub fn random_walk(edit rng: random.Rng) -> List<Cell> {
  var cells: List<Cell> = [(rng.below(5), rng.below(5))]
  for _ in 0..=rng.below(3) {
    (x, y) = cells[cells.size - 1]
    near = List.filled_by(9, at => (x + at % 3 - 1, y + at / 3 - 1))
    free = near.filter(cell => 0 <= cell.0 < 5 and 0 <= cell.1 < 5 and not cells.has(cell))
    cells.push(rng.choice(free) else panic("a circle has three neighbors or more"))
  }

  cells
}

pub fn ends_and_bends(cells: [Cell]) -> Set<Cell> {
  var found = Set.of([cells[0], cells[cells.size - 1]])
  for at in 1..cells.size - 1 {
    (a, b, c) = (cells[at - 1], cells[at], cells[at + 1])
    if (a.0 + c.0, a.1 + c.1) != (2 * b.0, 2 * b.1) { found.add(b) }
  }

  found
}

pub fn describe_walks(lines: [List<Cell>]) -> Text {
  var text = ""
  for line in lines {
    text.add("line {line.map(((x, y)) => "{x},{y}").join(" ")}\n")
  }

  for (x, y) in Set.of(lines.flat_map(line => line)) { text.add("circle {x},{y} at {x} {y}\n") }
  text
}

import random
import ./figure { Circle, Line }
import ./geometry { on_dial }
import ./samples { figure_of, square }

fn count_of(text: Str) -> Int { find_all(figure_of(text)).size }

test "a regular figure has a turn and a reflection for each of its points" {
  points = each(5..=16)
  expect count_of("star-{points}") == 2 * points
  expect count_of("wheel-{2 * points}") == 4 * points
}

test "other figures have the symmetries that they're known to have" {
  expect count_of("triangle-{each(3..=12)}") == 6
  expect count_of(square(each(3, 4))) == 8
  expect count_of("around A B radius 1\nline A middle B") == 2
  expect count_of("around A B C D radius 1\nline A B\nline C D") == 4
  expect count_of("around A B C radius 2\naround D E F radius 1\nring A B C\nring D E F") == 6
}

test "a symmetry has to take lines to lines" {
  expect count_of("around A B C D radius 1\nline A B\nline B C\nline C D") == 2
  expect count_of("around A B C D radius 1\nline A B C\nline C D") == 1
}

test "the symmetries of a triangle move its circles as expected" {
  // The circles are A, B and C, and then the middles of AB, BC and CA.
  found = find_all(figure_of("triangle-3"))
  expect found[0] == [0, 1, 2, 3, 4, 5]
  expect found.has([1, 2, 0, 4, 5, 3]) and found.has([0, 2, 1, 5, 4, 3])
  expect apply([1, 2, 0, 4, 5, 3], [1, 2, 3, 6, 4, 5]) == [2, 3, 1, 4, 5, 6]
}

test "a star that's sketched on graph paper keeps its symmetries" {
  var text = ""
  for index, (x, y) in [(0, 5), (5, 2), (3, -4), (-3, -4), (-5, 1)] {
    text.add("circle T{index} at {x} {y}\n")
    text.add("line T{index} d{index} d{(index + 1) % 5} T{(index + 2) % 5}\n")
  }

  expect count_of(text) == 10
}

test "symmetries survive a move, a turn, a stretch and a slant" (
  shift: i8,
  degrees: u8,
  stretch: u8,
  slant: i8,
) {
  (name, count) = each(("star-7", 14), ("wheel-6", 12), ("triangle-4", 6))
  var figure = figure_of(name)
  for edit circle in figure.circles {
    turned = circle.center.rotate(on_dial(1.0, F64(degrees)))
    x = turned.x * (1.0 + F64(stretch) / 64.0) + turned.y * F64(slant) / 64.0
    circle.center = vec2(x + F64(shift), turned.y)
  }

  expect find_all(figure).size == count
}

// A point of square or triangular graph paper, on which distances are exact.
type Cell = (Int, Int)
type Grid = squares | triangles

fn Grid.squared_gap(self, a: Cell, b: Cell) -> Int {
  (x, y) = (a.0 - b.0, a.1 - b.1)
  x * x + y * y + if self is :triangles { x * y } else { 0 }
}

fn Grid.turned(self, cell: Cell, times: Int) -> Cell {
  if times == 0 { return cell }
  @turned((-cell.1, if self is :triangles { cell.0 + cell.1 } else { cell.0 }), times - 1)
}

// Every way to move the cells onto each other that starts as given, and changes no distance.
fn Grid.rigid_moves(self, cells: [Cell], start: [Size]) -> List<Symmetry> {
  next = cells.get(start.size) else return [copy start]
  var moves = List<Symmetry>()
  for landing, cell in cells {
    if List.filled_by(start.size, at => at).all(at => {
      @squared_gap(cells[at], next) == @squared_gap(cells[start[at]], cell)
    }) {
      moves.append(@rigid_moves(cells, start + [landing]))
    }
  }

  moves
}

test "no exact turn or reflection is missed, on graph paper" (grid: Grid, seed: Int) {
  // Random lines are repeated round the middle, and perhaps in a mirror.
  var rng = random.new(seed), cells = List<Cell>(), lines = List<Line>()
  (step, sides) = (1 + rng.below(3), 1 + rng.below(2))
  for _ in 0..=rng.below(3) {
    first = rng.sample(List.filled_by(25, at => (at % 5 - 2, at / 5 - 2)), 2 + rng.below(3))
    for copy_number in 0..6 * sides {
      var circles = List<Size>()
      for (x, y) in first {
        cell = grid.turned(if copy_number < 6 { (x, y) } else { (y, x) }, step * copy_number)
        cells.push_unique(cell)
        circles.push(cells.find(cell) else panic("it was just added"))
      }

      lines.push_unique(Line { circles, is_ring: false })
    }
  }

  up = if grid is :triangles { on_dial(1.0, 30.0) } else { vec2(0.0, 1.0) }
  circles = cells.map(((x, y)) => Circle { name: "", center: vec2(F64(x), 0.0) + up.scale(F64(y)) })
  found = find_all(Figure { circles, lines })
  joined = Set.of(lines.map(line => line.circles.sorted()))
  for move in grid.rigid_moves(cells, []) {
    is_kept = Set.of(joined.map(line => line.map(circle => move[circle]).sorted())) == joined
    expect found.has(move) == is_kept
  }
}

import random
import vectors { vec2 }
import ./figure { Circle, Line }
import ./geometry { Point, distance, on_dial }
import ./mistake { Mistake }
import ./placement
import ./testing/samples { Cell, figure_of, magic_rings, square }

fn count_of(text: Str) -> Int { find_all(figure_of(text)).size }

test "a regular figure has a turn and a reflection for each of its points" {
  points = each(5..=16)
  expect count_of("star-{points}") == 2 * points
  expect count_of("wheel-{2 * points}") == 4 * points
}

test "other figures have the symmetries that they're known to have" {
  expect count_of("triangle-{each(3..=12)}") == 6
  expect count_of(square(each(3, 4))) == 8
  expect count_of("around A B radius 1\nline A middle B") == 2
  expect count_of("around A B C D radius 1\nline A B\nline C D") == 4
  expect count_of("around A B C radius 2\naround D E F radius 1\nring A B C\nring D E F") == 6
}

test "a symmetry has to take lines to lines" {
  expect count_of("around A B C D radius 1\nline A B\nline B C\nline C D") == 2
  expect count_of("around A B C D radius 1\nline A B C\nline C D") == 1
}

test "the symmetries of a triangle move its circles as expected" {
  // The circles are A, B and C, and then the middles of AB, BC and CA.
  found = find_all(figure_of("triangle-3"))
  expect found[0] == [0, 1, 2, 3, 4, 5]
  expect found.has([1, 2, 0, 4, 5, 3]) and found.has([0, 2, 1, 5, 4, 3])
  expect apply([1, 2, 0, 4, 5, 3], [1, 2, 3, 6, 4, 5]) == [2, 3, 1, 4, 5, 6]
}

test "a star that's sketched on graph paper keeps its symmetries" {
  var text = ""
  for index, (x, y) in [(0, 5), (5, 2), (3, -4), (-3, -4), (-5, 1)] {
    text.add("circle T{index} at {x} {y}\n")
    text.add("line T{index} d{index} d{(index + 1) % 5} T{(index + 2) % 5}\n")
  }

  expect count_of(text) == 10
}

test "a star whose tips are rounded to graph paper keeps its symmetries, if it's still a star" {
  (points, radius) = (each(5..=16), each(4..=20))
  tips = List.filled_by(points, tip => {
    on_dial(F64(radius), 360.0 * F64(tip) / F64(points)).map(length => length.round())
  })

  var text = "", is_star = true
  for tip, place in tips {
    (next, across) = ((tip + 1) % points, (tip + 2) % points)
    text.add("circle T{tip} at {place.x} {place.y}\nline T{tip} d{tip} d{next} T{across}\n")
    if (tips[next] - place).cross(tips[across] - place) >= 0.0 { is_star = false }
  }

  if is_star { expect count_of(text) == 2 * points }
}

// This is the promise that README.md makes about sketches.
test "a sketch with the same layout, and each circle within a sixteenth of the width, is safe" (
  seed: Int,
) {
  set_time_limit(120s)
  var rng = random.new(seed)
  names: List<Text> = [
    "star-{5 + rng.below(12)}",
    "wheel-{4 + 2 * rng.below(15)}",
    "triangle-{3 + rng.below(10)}",
    square(3 + rng.below(3)),
    magic_rings,
  ]
  neat = figure_of(rng.choice(names) else panic("there are some"))
  centers = neat.centers()
  slip = width_of(centers) / (15.0 + 2.0 * rng.float())

  // Each circle slips that far, unless that would change the layout.
  var sketch = copy neat
  layout = Layout.of(neat)
  for edit circle in sketch.circles { circle.is_inferred = false }
  for circle, center in centers {
    sketch.circles[circle].center = center + on_dial(slip, 360.0 * rng.float())
    if not has_layout(sketch, layout) { sketch.circles[circle].center = center }
  }

  if slip > width_of(sketch.centers()) / 16.0 { return }
  found = find_all(sketch)
  expect find_all(neat).all(move => found.has(move))
}

// A row of circles with upright lines across it, which is the same above and below and at each end.
// The row's inner circles are left to follow from the lines if `is_terse`.
fn long_figure(edit rng: random.Rng, is_terse: Bool) -> Text {
  half = 1 + rng.below(6)
  var text = "line {List.filled_by(2 * half + 1, at => "m{at - half}").join(" ")}\n"
  for x in -half..=half {
    if x.abs() == half or not is_terse { text.add("circle m{x} at {x} 0\n") }
  }

  for away in rng.sample(List.filled_by(half, at => at), 1 + rng.below(min(half, 2))) {
    height = F64(half) * (0.02 + 0.4 * rng.float())
    for x in Set.of([away, -away]) {
      text.add("circle u{x} at {x} {height}\ncircle d{x} at {x} -{height}\nline u{x} m{x} d{x}\n")
    }
  }

  text
}

// The same promise, where the slips are as large as the figure's height and go together.
test "a long figure that's sketched with a bow or a wave is safe" (seed: Int, is_terse: Bool) {
  var rng = random.new(seed)
  neat = figure_of(long_figure(edit rng, is_terse))
  width = width_of(neat.centers())
  (slip, waves, phase) = (width / 16.0, 2.0 * rng.float(), 360.0 * rng.float())
  var sketch = copy neat
  for edit circle in sketch.circles {
    circle.center.y += on_dial(slip, phase + 360.0 * waves * circle.center.x / width).y
  }

  var places = sketch.circles.map(each => if each.is_inferred { none } else { some(each.center) })
  placement.fill_in(neat.lines, edit places)

  // Where an upright misses the row, the teacher is asked for places, and puts them on the wave.
  for index, place in places {
    edit circle = sketch.circles[index]
    if place is some(center) { circle.center = center } else { circle.is_inferred = false }
  }

  if not has_layout(sketch, Layout.of(neat)) { return }
  (meant, found) = (find_all(neat).filter(move => is_rigid(move, neat.centers())), find_all(sketch))
  expect meant.size == 4 and meant.all(move => found.has(move))
}

fn is_rigid(move: [Size], centers: [Point]) -> Bool {
  for a, from in centers {
    for b, to in centers {
      change = distance(centers[move[a]], centers[move[b]]) - distance(from, to)
      if change.abs() > 1e-9 { return false }
    }
  }

  true
}

fn width_of(centers: [Point]) -> F64 {
  centers.flat_map(a => centers.map(b => distance(a, b))).max_by(gap => gap) else 0.0
}

fn has_layout(figure: Figure, layout: Layout) -> Bool {
  for circle, neighbors in Layout.of(figure).around {
    twice = layout.around[circle] + layout.around[circle]
    start = twice.find(neighbors[0]) else return false
    if twice[start..start + neighbors.size] != neighbors { return false }
  }

  true
}

test "a figure that's lopsided on purpose isn't taken for a sketch" {
  bar = "around E W radius 2 turned 90\n"
  cross = bar + "circle N at 0 2\ncircle S at 0 -4\nline N o S\nline E o W"
  tee = bar + "circle o at 0 0\ncircle S at 0 -2\nline o s S\nline o e E\nline o w W"
  tips = "around N E S W radius 2\naround n e s w radius 3 turned 45\n"
  pinwheel = tips + "line n N o S s\nline e E o W w"
  expect count_of(cross) == 2 and count_of(tee) == 2 and count_of(pinwheel) == 4
}

test "an inner ring isn't swapped with an outer one, however close they are" {
  two_rings = "around A B C D radius 10\naround a b c d radius 9\nring A B C D\nring a b c d\n"
  expect count_of(two_rings + "line A a\nline B b\nline C c\nline D d") == 8
}

// Rings about one middle, each given as its number of circles and its radius.
fn nested_rings(sizes: [(Int, F64)]) -> Text {
  var text = ""
  for ring, (count, radius) in sizes {
    names = List.filled_by(count, at => "{ring},{at}").join(" ")
    text.add("around {names} radius {radius}\nring {names}\n")
  }

  text
}

test "a ring can't be turned without the ring that's round it" {
  expect count_of(nested_rings([(3, 1.0), (12, 4.0)])) == 6
  expect count_of(nested_rings([(6, 1.0), (7, 2.0)])) == 2
  expect count_of(nested_rings([(5, 1.0), (7, 2.0), (9, 3.0)])) == 2
}

test "exact rings have just the turns and reflections that they all share" (seed: Int) {
  var rng = random.new(seed), sizes = List<(Int, F64)>(), radius = 0.0, shared = 0
  for _ in 0..2 + rng.below(3) {
    count = 3 + rng.below(14)
    radius += 0.5 + 3.0 * rng.float()
    sizes.push((count, radius))
    shared = shared.gcd(count)
  }

  expect count_of(nested_rings(sizes)) == 2 * shared
}

// Leaving out a move that isn't a turn or a reflection mustn't lose one that is.
test "rings that are placed a little roughly keep their symmetries" (seed: Int) {
  var rng = random.new(seed)
  shared = 1 + rng.below(4)
  (inner, outer) = (shared * (3 + rng.below(2)), shared * (3 + rng.below(3)))
  neat = figure_of(nested_rings([(inner, 1.0), (outer, 2.0 + 2.0 * rng.float())]))
  var sketch = copy neat
  for edit circle in sketch.circles {
    circle.center = circle.center + on_dial(0.01, 360.0 * rng.float())
  }

  found = find_all(sketch)
  expect find_all(neat).all(move => found.has(move) or not is_rigid(move, neat.centers()))
}

test "a drawing whose moves would combine without end is refused" {
  // The line goes round in order but for one swap, so reversing it is nearly a reflection.
  names = List.filled_by(30, at => "c{at}")
  swapped = [names[0], names[2], names[1]] + names[3..]
  text = "around {names.join(" ")} radius 10\nline {swapped.join(" ")}"
  expect count_of(text) fails Mistake { .. }
}

test "symmetries survive a move, a turn, a stretch and a slant" (
  shift: i8,
  degrees: u8,
  stretch: u8,
  slant: i8,
) {
  (name, count) = each(("star-7", 14), ("wheel-6", 12), ("triangle-4", 6))
  var figure = figure_of(name)
  for edit circle in figure.circles {
    turned = circle.center.rotate(on_dial(1.0, F64(degrees)))
    x = turned.x * (1.0 + F64(stretch) / 64.0) + turned.y * F64(slant) / 64.0
    circle.center = vec2(x + F64(shift), turned.y)
  }

  expect find_all(figure).size == count
}

// Square or triangular graph paper, on which distances are exact.
type Grid = squares | triangles

fn Grid.squared_gap(self, a: Cell, b: Cell) -> Int {
  (x, y) = (a.0 - b.0, a.1 - b.1)
  x * x + y * y + if self is :triangles { x * y } else { 0 }
}

fn Grid.turned(self, cell: Cell, times: Int) -> Cell {
  if times == 0 { return cell }
  @turned((-cell.1, if self is :triangles { cell.0 + cell.1 } else { cell.0 }), times - 1)
}

// Every way to move the cells onto each other that starts as given, and changes no distance.
fn Grid.rigid_moves(self, cells: [Cell], start: [Size]) -> List<Symmetry> {
  next = cells.get(start.size) else return [copy start]
  var moves = List<Symmetry>()
  for landing, cell in cells {
    if List.filled_by(start.size, at => at).all(at => {
      @squared_gap(cells[at], next) == @squared_gap(cells[start[at]], cell)
    }) {
      moves.append(@rigid_moves(cells, start + [landing]))
    }
  }

  moves
}

test "no exact turn or reflection is missed, on graph paper" (grid: Grid, seed: Int) {
  // Random lines are repeated round the middle, and perhaps in a mirror.
  var rng = random.new(seed), cells = List<Cell>(), lines = List<Line>()
  (step, sides) = (1 + rng.below(3), 1 + rng.below(2))
  for _ in 0..=rng.below(3) {
    first = rng.sample(List.filled_by(25, at => (at % 5 - 2, at / 5 - 2)), 2 + rng.below(3))
    for copy_number in 0..6 * sides {
      var circles = List<Size>()
      for (x, y) in first {
        cell = grid.turned(if copy_number < 6 { (x, y) } else { (y, x) }, step * copy_number)
        cells.push_unique(cell)
        circles.push(cells.find(cell) else panic("it was just added"))
      }

      lines.push_unique(Line { circles, is_ring: false })
    }
  }

  up = if grid is :triangles { on_dial(1.0, 30.0) } else { vec2(0.0, 1.0) }
  circles = cells.map(((x, y)) => Circle { name: "", center: vec2(F64(x), 0.0) + up.scale(F64(y)) })
  found = find_all(Figure { circles, lines })
  joined = Set.of(lines.map(line => line.circles.sorted()))
  for move in grid.rigid_moves(cells, []) {
    is_kept = Set.of(joined.map(line => line.map(circle => move[circle]).sorted())) == joined
    expect found.has(move) == is_kept
  }
}

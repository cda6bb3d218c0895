// Finds the turns and reflections that take a figure's circles to circles, and its lines to lines.
// A symmetry that's missed would let a repeat into a set, so a rough or stretched drawing is given
// the symmetries of the figure that it was meant to be.
part proofs/symmetry

import vectors { vec2 }
import ./figure { Figure }
import ./geometry { Point, distance }
import ./rules { Rules, are_on_figure }

// Lists the circle on which each circle lands.
pub type Symmetry = List<Size>

// Where a move takes these circles. If they're another move's landings, it's the two in a row.
pub spec fn carried(circles: [Size], move: [Size]) -> [Size] {
  circles.map(circle => move.get(circle) else 0)
}

// Each circle lands on a circle, and no two land on the same one.
pub spec fn is_reordering(move: [Size], circle_count: Int) -> Bool {
  move.size == circle_count
    and every landing in move { landing < circle_count }
    and move.all_distinct(landing => landing)
}

pub spec fn keeps_lines(move: [Size], lines: [List<Size>]) -> Bool {
  every line in lines {
    any other in lines { is_permutation(carried(line, move), other) }
  }
}

pub spec fn is_symmetry(move: [Size], lines: [List<Size>], circle_count: Int) -> Bool {
  opaque
  is_reordering(move, circle_count) and keeps_lines(move, lines)
}

// The first move leaves every circle where it is, none is listed twice, and any two in a row make
// another in the list.
pub spec fn is_group(moves: [Symmetry]) -> Bool {
  opaque
  moves.size > 0
    and every circle, landing in moves[0] { landing == circle }
    and moves.all_distinct(move => move)
    and every first in moves, second in moves { moves.has(carried(first, second)) }
}

pub spec fn are_symmetries_of(rules: Rules, moves: [Symmetry]) -> Bool {
  is_group(moves) and every move in moves { is_symmetry(move, rules.lines, rules.numbers.size) }
}

pub fn find_all(figure: Figure) -> List<Symmetry> {
  claim every move in result {
    is_symmetry(move, figure.line_circles(), figure.circles.size)
  }

  claim is_group(result)

  lines = figure.line_circles()
  sorted_lines = Set.of(lines.map(line => line.sorted()))
  drawn = centered(figure.centers())
  var proposed = moves_of(drawn)
  if unstretched(drawn) is some(even) { proposed.append(moves_of(even)) }
  moves = proposed.filter(move => fits(move, lines, sorted_lines, figure.circles.size))
  combinations_of(moves, proof_only(lines), figure.circles.size)
}

// Returns the arrangement that the symmetry carries onto this one.
pub fn apply(symmetry: [Size], arrangement: [Int]) -> List<Int> {
  symmetry.map(circle => arrangement[circle])
}

// Measuring only proposes a move, and this decides whether it's a symmetry.
fn fits(
  move: [Size],
  lines: [List<Size>],
  sorted_lines: Set<List<Size>>,
  circle_count: Size,
) -> Bool {
  proved require every line in sorted_lines {
    any other in lines { is_permutation(line, other) }
  }

  claim if result { is_symmetry(move, lines, circle_count) }

  if move.size != circle_count { return false }
  var is_taken = List.filled(circle_count, false)
  for at, landing in move {
    invariant is_taken.size == circle_count
    invariant every earlier in move[..at] { earlier < circle_count and is_taken[earlier] }
    invariant move[..at].all_distinct(each => each)

    if landing >= circle_count or is_taken[landing] { return false }
    is_taken[landing] = true
  }

  for at, line in lines {
    invariant every i in 0..at {
      any other in lines { is_permutation(carried(lines[i], move), other) }
    }

    landed = line.map(circle => move[circle])
    prove landed == carried(line, move)
    in_order = landed.sorted()
    if not sorted_lines.has(in_order) { return false }
    prove every other in lines {
      if is_permutation(in_order, other) { is_permutation(carried(line, move), other) }
    } by {
      permutation_transitive(carried(line, move), in_order, other)
    }
  }

  true
}

fn centered(points: [Point]) -> List<Point> {
  var sum = vec2(0.0, 0.0)
  for point in points { sum = sum + point }
  points.map(point => point - sum.scale(1.0 / F64(points.size)))
}

// Undoes any stretch or slant, by spreading centered points equally in all directions. That makes
// any triangle equilateral. Returns none if the points are in a row.
fn unstretched(points: [Point]) -> List<Point>? {
  var xx = 0.0, xy = 0.0, yy = 0.0
  for point in points {
    xx += point.x * point.x
    xy += point.x * point.y
    yy += point.y * point.y
  }

  spread = xx * yy - xy * xy
  if spread <= 1e-9 * (xx + yy) * (xx + yy) { return none }
  points.map(
    point => vec2(point.x / xx.sqrt(), (point.y - point.x * xy / xx) * (xx / spread).sqrt())
  )
}

// The turns about (0, 0) and the reflections that take each point near another. Each is fixed by
// where it takes the outermost point.
fn moves_of(points: [Point]) -> List<Symmetry> {
  // Under half of the least gap, so that no two points can land on the same one.
  var tolerance = F64.infinity()
  for index, point in points {
    for other in points[..index] { tolerance = min(tolerance, 0.45 * distance(point, other)) }
  }

  var moves = List<Symmetry>()
  for start in [points.map(point => point), points.map(point => vec2(-point.x, point.y))] {
    outermost = start.max_by(point => point.length()) else panic("a figure has circles")
    for target in points {
      if (target.length() - outermost.length()).abs() > tolerance { continue }
      turn = vec2(outermost.dot(target), outermost.cross(target)).normalize() else continue
      if landings(start.map(point => point.rotate(turn)), points, tolerance) is some(move) {
        moves.push_unique(move)
      }
    }
  }

  moves
}

fn landings(moved: [Point], points: [Point], tolerance: F64) -> Symmetry? {
  var move = List<Size>()
  for point in moved {
    move.push(try points.find_where(other => distance(point, other) < tolerance))
  }

  move
}

// In a rough drawing, a turn may be recognized though two of it in a row aren't.
fn combinations_of(
  moves: [Symmetry],
  lines: ProofOnly<List<List<Size>>>,
  circle_count: Size,
) -> List<Symmetry> {
  proved require are_on_figure(lines, circle_count)
  proved require every move in moves { is_symmetry(move, lines, circle_count) }
  claim every move in result { is_symmetry(move, lines, circle_count) }
  claim is_group(result) and every move in moves { result.has(move) }

  stay: Symmetry = List.filled_by(circle_count, circle => circle)
  proof staying_is_symmetry(stay, lines, circle_count)
  spec unmoved = stay
  var found: List<Symmetry> = [stay]
  var seen = Set.of(found), next = 0
  while next < found.size {
    invariant 0 <= next <= found.size and found.size > 0 and found[0] == unmoved
    invariant every move in found { is_symmetry(move, lines, circle_count) }
    invariant every move: Symmetry { seen.has(move) == found.has(move) }
    invariant found.all_distinct(move => move)
    invariant every k in 1..found.size { is_step_from(found[k], found[..k], moves) }
    invariant every k in 0..next, move in moves { seen.has(carried(found[k], move)) }

    for at, move in moves {
      invariant next < found.size and found[0] == unmoved
      invariant every each in found { is_symmetry(each, lines, circle_count) }
      invariant every each: Symmetry { seen.has(each) == found.has(each) }
      invariant found.all_distinct(each => each)
      invariant every k in 1..found.size { is_step_from(found[k], found[..k], moves) }
      invariant every k in 0..next, each in moves { seen.has(carried(found[k], each)) }
      invariant every j in 0..at { seen.has(carried(found[next], moves[j])) }

      combined: Symmetry = found[next].map(circle => move[circle])
      prove combined == carried(found[next], move)
      proof two_make_a_symmetry(found[next], move, lines, circle_count)
      if not seen.has(combined) {
        prove is_step_from(combined, found, moves)
        seen.add(combined)
        found.push(combined)
      }
    }

    next += 1
  }

  prove every move in found + moves { is_reordering(move, circle_count) }
  prove every move in moves { found.has(move) } by { prove carried(found[0], move) == move }
  prove every i in 0..found.size, k in 0..found.size { found.has(carried(found[i], found[k])) } by {
    steps_are_closed(found, moves, circle_count, found[i], k)
  }

  found
}

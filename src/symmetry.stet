// Finds the turns and reflections that take a figure's circles to circles, and its lines to lines.
// A symmetry that's missed would let a repeat into a set, so a rough or stretched drawing is given
// the symmetries of the figure that it was meant to be.
part proofs/symmetry

import vectors { vec2 }
import ./figure { Figure }
import ./geometry { Point, distance }
import ./layout { Layout }
import ./mistake { mistake }
import ./rules { Rules, are_on_figure }

// A move of a sketch may change the distance between two circles by this share of the figure's
// width.
const roughness = 0.25

// A figure has at most two turns and reflections for each circle. The moves of a drawing that's
// close to two different neat figures can combine in far more ways, and would never all be listed.
const most_per_circle = 100

// Lists the circle on which each circle lands.
pub type Symmetry = List<Size>

// Where a move takes these circles. If they're another move's landings, it's the two in a row.
pub spec fn carried(circles: [Size], move: [Size]) -> [Size] {
  circles.map(circle => move.get(circle) else 0)
}

// Each circle lands on a circle, and no two land on the same one.
pub spec fn is_reordering(move: [Size], circle_count: Int) -> Bool {
  move.size == circle_count
    and every landing in move { landing < circle_count }
    and move.all_distinct(landing => landing)
}

pub spec fn keeps_lines(move: [Size], lines: [List<Size>]) -> Bool {
  every line in lines {
    any other in lines { is_permutation(carried(line, move), other) }
  }
}

pub spec fn is_symmetry(move: [Size], lines: [List<Size>], circle_count: Int) -> Bool {
  opaque
  is_reordering(move, circle_count) and keeps_lines(move, lines)
}

// The first move leaves every circle where it is, none is listed twice, and any two in a row make
// another in the list.
pub spec fn is_group(moves: [Symmetry]) -> Bool {
  opaque
  moves.size > 0
    and every circle, landing in moves[0] { landing == circle }
    and moves.all_distinct(move => move)
    and every first in moves, second in moves { moves.has(carried(first, second)) }
}

pub spec fn are_symmetries_of(rules: Rules, moves: [Symmetry]) -> Bool {
  is_group(moves) and every move in moves { is_symmetry(move, rules.lines, rules.numbers.size) }
}

// A turn keeps the order of the lines round each circle, and a reflection reverses it.
spec fn keeps_layout(move: [Size], layout: Layout, is_reflection: Bool) -> Bool {
  opaque
  layout.is_one_piece()
    and if is_reflection {
      layout.is_laid_on(layout.mirrored(), move)
    } else {
      layout.is_laid_on(layout, move)
    }
}

pub fn find_all(figure: Figure) -> List<Symmetry> {
  claim if succeeds {
    is_group(result) and every move in result {
      is_symmetry(move, figure.line_circles(), figure.circles.size)
    }
  }

  // None is missed, if the figure is in one piece.
  claim if succeeds {
    every move: Symmetry, is_reflection: Bool {
      if is_symmetry(move, figure.line_circles(), figure.circles.size)
          and keeps_layout(move, Layout.of(figure), is_reflection)
          and is_nearly_rigid(figure, move, is_reflection) {
        result.has(move)
      }
    }
  }

  lines = figure.line_circles()
  sorted_lines = Set.of(lines.map(line => line.sorted()))
  proposed = proposed_moves(figure)
  moves = proposed.filter(move => fits(move, lines, sorted_lines, figure.circles.size))
  prove every move in proposed {
    moves.has(move) or not is_symmetry(move, lines, figure.circles.size)
  }

  combinations_of(moves, proof_only(lines), figure.circles.size)
}

// Measuring finds the moves of a neat drawing, even one in several pieces. The layout finds those
// of a sketch.
fn proposed_moves(figure: Figure) -> List<Symmetry> {
  claim every move: Symmetry, is_reflection: Bool {
    if keeps_layout(move, Layout.of(figure), is_reflection)
        and is_nearly_rigid(figure, move, is_reflection) {
      result.has(move)
    }
  }

  var moves = without_clashes(measured_moves(figure), figure)
  layout = Layout.of(figure)
  add_nearly_rigid(edit moves, layout.moves_onto(layout), figure, is_reflection: false)
  add_nearly_rigid(edit moves, layout.moves_onto(layout.mirrored()), figure, is_reflection: true)
  moves
}

// Only moves that take lines to lines are listed, since no other may rule one out as a clash.
fn measured_moves(figure: Figure) -> List<Symmetry> {
  drawn = centered(figure.centers())
  var moves = moves_of(drawn)
  if unstretched(drawn) is some(even) { moves.append(moves_of(even)) }

  lines = figure.line_circles()
  sorted_lines = Set.of(lines.map(line => line.sorted()))
  moves.filter(move => fits(move, lines, sorted_lines, figure.circles.size))
}

// Measuring allows for slips, so it can turn an outer ring a step and leave a small inner one where
// it was. The moves that fit best go first, and one is kept only if it could be a turn or a
// reflection, both alone and with each of those.
fn without_clashes(moves: [Symmetry], figure: Figure) -> List<Symmetry> {
  drawn = centered(figure.centers())
  points = unstretched(drawn) else drawn
  ranked = moves.sorted_by(move => {
    landed = move.map(circle => points[circle])
    min(misfit(points, landed, false), misfit(points, landed, true))
  })

  var kept = List<Symmetry>()
  for move in ranked {
    if moves_in_step(move) and kept.all(other => moves_in_step(other.map(circle => move[circle]))) {
      kept.push_unique(move)
    }
  }

  kept
}

// When it's repeated, a reflection brings every circle home in two goes, and a turn brings them all
// home at once, apart from one that stays in the middle.
fn moves_in_step(move: [Size]) -> Bool {
  goes = List.filled_by(move.size, circle => goes_to_return(move, circle))
  most = goes.max() else panic("a figure has circles")
  most <= 2 or goes.count(count => count < most) <= 1
}

fn goes_to_return(move: [Size], circle: Size) -> Int {
  var goes = 1, at = move[circle]
  while at != circle {
    goes += 1
    at = move[at]
  }

  goes
}

fn add_nearly_rigid(
  edit moves: List<Symmetry>,
  more: [Symmetry],
  figure: Figure,
  is_reflection: Bool,
) {
  claim every move in old moves { moves.has(move) }
  claim every move in more {
    moves.has(move) or not is_nearly_rigid(figure, move, is_reflection)
  }

  for move in more {
    if not moves.has(move) and is_nearly_rigid(figure, move, is_reflection) { moves.push(move) }
  }
}

// This tells a sketch from a figure that's lopsided on purpose. Swapping an inner ring with an
// outer one reverses the layout and may change no distance much, but it doesn't flip the figure
// over.
fn is_nearly_rigid(figure: Figure, move: [Size], is_reflection: Bool) -> Bool {
  // A small slip can send a crossing a long way, so inferred circles aren't measured.
  var from = List<Point>(), to = List<Point>()
  for index, circle in figure.circles {
    landing = figure.circles[move[index]]
    if circle.is_inferred or landing.is_inferred { continue }
    from.push(circle.center)
    to.push(landing.center)
  }

  // The slips in a thin figure can make a flip look more like a turn, so either will do if it's as
  // near as two slips could leave it.
  allowance = roughness * greatest_distance(figure.centers())
  near = F64(from.size) * (allowance / 2.0).powi(2)
  misfit(from, to, is_reflection) <= max(near, misfit(from, to, not is_reflection))
    and keeps_distances(from, to, allowance)
}

// The sum of the squared distances by which the best turn, or the best reflection, misses.
fn misfit(from: [Point], to: [Point], is_reflection: Bool) -> F64 {
  var squares = 0.0, turn = vec2(0.0, 0.0)
  targets = centered(to)
  for index, point in centered(from) {
    (start, target) = (if is_reflection { vec2(-point.x, point.y) } else { point }, targets[index])
    squares += start.length_squared() + target.length_squared()
    turn = turn + vec2(start.dot(target), start.cross(target))
  }

  squares - 2.0 * turn.length()
}

fn keeps_distances(from: [Point], to: [Point], allowance: F64) -> Bool {
  for a in 0..from.size {
    for b in 0..a {
      if (distance(to[a], to[b]) - distance(from[a], from[b])).abs() > allowance { return false }
    }
  }

  true
}

fn greatest_distance(points: [Point]) -> F64 {
  var most = 0.0
  for index, point in points {
    for other in points[..index] { most = max(most, distance(point, other)) }
  }

  most
}

// Returns the arrangement that the symmetry carries onto this one.
pub fn apply(symmetry: [Size], arrangement: [Int]) -> List<Int> {
  symmetry.map(circle => arrangement[circle])
}

// Measuring only proposes a move, and this decides whether it's a symmetry.
fn fits(
  move: [Size],
  lines: [List<Size>],
  sorted_lines: Set<List<Size>>,
  circle_count: Size,
) -> Bool {
  proved require every line in sorted_lines {
    any other in lines { is_permutation(line, other) }
  }

  proved require every line in lines { sorted_lines.has(line.sorted()) }
  claim result == is_symmetry(move, lines, circle_count)

  if move.size != circle_count { return false }
  var is_taken = List.filled(circle_count, false)
  for at, landing in move {
    invariant every earlier in move[..at] { earlier < circle_count and is_taken[earlier] }

    if landing >= circle_count or is_taken[landing] { return false }
    is_taken[landing] = true
  }

  for at, line in lines {
    invariant every i in 0..at {
      any other in lines { is_permutation(carried(lines[i], move), other) }
    }

    landed = line.map(circle => move[circle])
    prove landed == carried(line, move)
    in_order = landed.sorted()
    prove every other in lines {
      if is_permutation(carried(line, move), other) { sorted_lines.has(in_order) }
    } by {
      prove in_order == other.sorted()
    }

    if not sorted_lines.has(in_order) { return false }
    prove every other in lines {
      if is_permutation(in_order, other) { is_permutation(carried(line, move), other) }
    }
  }

  true
}

fn centered(points: [Point]) -> List<Point> {
  var sum = vec2(0.0, 0.0)
  for point in points { sum = sum + point }
  points.map(point => point - sum.scale(1.0 / F64(points.size)))
}

// Undoes any stretch or slant, by spreading centered points equally in all directions. That makes
// any triangle equilateral. Returns none if the points are in a row.
fn unstretched(points: [Point]) -> List<Point>? {
  var xx = 0.0, xy = 0.0, yy = 0.0
  for point in points {
    xx += point.x * point.x
    xy += point.x * point.y
    yy += point.y * point.y
  }

  spread = xx * yy - xy * xy
  if spread <= 1e-9 * (xx + yy) * (xx + yy) { return none }
  points.map(
    point => vec2(point.x / xx.sqrt(), (point.y - point.x * xy / xx) * (xx / spread).sqrt())
  )
}

// The turns about (0, 0) and the reflections that take each point near another. Each is fixed by
// where it takes the outermost point.
fn moves_of(points: [Point]) -> List<Symmetry> {
  // Under half of the least gap, so that no two points can land on the same one.
  var tolerance = F64.infinity()
  for index, point in points {
    for other in points[..index] { tolerance = min(tolerance, 0.45 * distance(point, other)) }
  }

  var moves = List<Symmetry>()
  for start in [points.map(point => point), points.map(point => vec2(-point.x, point.y))] {
    outermost = start.max_by(point => point.length()) else panic("a figure has circles")
    for target in points {
      if (target.length() - outermost.length()).abs() > tolerance { continue }
      turn = vec2(outermost.dot(target), outermost.cross(target)).normalize() else continue
      if landings(start.map(point => point.rotate(turn)), points, tolerance) is some(move) {
        moves.push_unique(move)
      }
    }
  }

  moves
}

fn landings(moved: [Point], points: [Point], tolerance: F64) -> Symmetry? {
  var move = List<Size>()
  for point in moved {
    move.push(try points.find_where(other => distance(point, other) < tolerance))
  }

  move
}

// In a rough drawing, a turn may be recognized though two of it in a row aren't.
fn combinations_of(
  moves: [Symmetry],
  lines: ProofOnly<List<List<Size>>>,
  circle_count: Size,
) -> List<Symmetry> {
  proved require are_on_figure(lines, circle_count)
  proved require every move in moves { is_symmetry(move, lines, circle_count) }
  claim if succeeds {
    every move in result { is_symmetry(move, lines, circle_count) }
  }

  claim if succeeds {
    is_group(result) and every move in moves { result.has(move) }
  }

  stay: Symmetry = List.filled_by(circle_count, circle => circle)
  proof staying_is_symmetry(stay, lines, circle_count)
  spec unmoved = stay
  var found: List<Symmetry> = [stay]
  var seen = Set.of(found), next = 0
  while next < found.size {
    invariant 0 <= next <= found.size and found.size > 0 and found[0] == unmoved
    invariant every move in found { is_symmetry(move, lines, circle_count) }
    invariant every move: Symmetry { seen.has(move) == found.has(move) }
    invariant found.all_distinct(move => move)
    invariant every k in 1..found.size { is_step_from(found[k], found[..k], moves) }
    invariant every k in 0..next, move in moves { seen.has(carried(found[k], move)) }

    for at, move in moves {
      invariant next < found.size and found[0] == unmoved
      invariant every each in found { is_symmetry(each, lines, circle_count) }
      invariant every each: Symmetry { seen.has(each) == found.has(each) }
      invariant found.all_distinct(each => each)
      invariant every k in 1..found.size { is_step_from(found[k], found[..k], moves) }
      invariant every k in 0..next, each in moves { seen.has(carried(found[k], each)) }
      invariant every j in 0..at { seen.has(carried(found[next], moves[j])) }

      combined: Symmetry = found[next].map(circle => move[circle])
      prove combined == carried(found[next], move)
      proof two_make_a_symmetry(found[next], move, lines, circle_count)
      if not seen.has(combined) {
        prove is_step_from(combined, found, moves)
        seen.add(combined)
        found.push(combined)
      }
    }

    if found.size > most_per_circle * circle_count {
      fail mistake("can't tell what symmetries the figure has, so place its circles more exactly")
    }

    next += 1
  }

  prove every move in found + moves { is_reordering(move, circle_count) }
  prove every move in moves { found.has(move) } by { prove carried(found[0], move) == move }
  prove every i in 0..found.size, k in 0..found.size { found.has(carried(found[i], found[k])) } by {
    steps_are_closed(found, moves, circle_count, found[i], k)
  }

  found
}

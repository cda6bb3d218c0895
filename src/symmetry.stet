// Finds the turns and reflections that take a figure's circles to circles, and its lines to lines.
// A symmetry that's missed would let a repeat into a set, so a rough or stretched drawing is given
// the symmetries of the figure that it was meant to be. The guesswork for that is in
// measuring.stet, and this module has the proved checking and combining of its guesses.
part proofs/symmetry

import ./figure { Figure }
import ./layout { Layout }
import ./measuring { is_nearly_rigid }
import ./mistake { mistake }
import ./rules { Rules, are_on_figure }

// A figure has at most two turns and reflections for each circle. The moves of a drawing that's
// close to two different neat figures can combine in far more ways, and would never all be listed.
const most_per_circle = 100

// Lists the circle on which each circle lands.
pub type Symmetry = List<Size>

// Where a move takes these circles. If they're another move's landings, it's the two in a row.
pub spec fn carried(circles: [Size], move: [Size]) -> [Size] {
  circles.map(circle => move.get(circle) else 0)
}

// Each circle lands on a circle, and no two land on the same one.
pub spec fn is_reordering(move: [Size], circle_count: Int) -> Bool {
  move.size == circle_count
    and every landing in move { landing < circle_count }
    and move.all_distinct(landing => landing)
}

pub spec fn keeps_lines(move: [Size], lines: [List<Size>]) -> Bool {
  every line in lines {
    any other in lines { is_permutation(carried(line, move), other) }
  }
}

pub spec fn is_symmetry(move: [Size], lines: [List<Size>], circle_count: Int) -> Bool {
  opaque
  is_reordering(move, circle_count) and keeps_lines(move, lines)
}

// The first move leaves every circle where it is, none is listed twice, and any two in a row make
// another in the list.
pub spec fn is_group(moves: [Symmetry]) -> Bool {
  opaque
  moves.size > 0
    and every circle, landing in moves[0] { landing == circle }
    and moves.all_distinct(move => move)
    and every first in moves, second in moves { moves.has(carried(first, second)) }
}

pub spec fn are_symmetries_of(rules: Rules, moves: [Symmetry]) -> Bool {
  is_group(moves) and every move in moves { is_symmetry(move, rules.lines, rules.numbers.size) }
}

// A turn keeps the order of the lines round each circle, and a reflection reverses it.
spec fn keeps_layout(move: [Size], layout: Layout, is_reflection: Bool) -> Bool {
  opaque
  layout.is_one_piece()
    and if is_reflection {
      layout.is_laid_on(layout.mirrored(), move)
    } else {
      layout.is_laid_on(layout, move)
    }
}

// Returns the arrangement that the symmetry carries onto this one.
pub fn apply(symmetry: [Size], arrangement: [Int]) -> List<Int> {
  symmetry.map(circle => arrangement[circle])
}

pub fn find_all(figure: Figure) -> List<Symmetry> {
  claim if succeeds {
    is_group(result) and every move in result {
      is_symmetry(move, figure.line_circles(), figure.circles.size)
    }
  }

  // None is missed, if the figure is in one piece.
  claim if succeeds {
    every move: Symmetry, is_reflection: Bool {
      if is_symmetry(move, figure.line_circles(), figure.circles.size)
          and keeps_layout(move, Layout.of(figure), is_reflection)
          and is_nearly_rigid(figure, move, is_reflection) {
        result.has(move)
      }
    }
  }

  moves = symmetries_among(proposed_moves(figure), figure)
  combinations_of(moves, proof_only(figure.line_circles()), figure.circles.size)
}

// Measuring finds the moves of a neat drawing, even one in several pieces. The layout finds those
// of a sketch.
fn proposed_moves(figure: Figure) -> List<Symmetry> {
  claim every move: Symmetry, is_reflection: Bool {
    if keeps_layout(move, Layout.of(figure), is_reflection)
        and is_nearly_rigid(figure, move, is_reflection) {
      result.has(move)
    }
  }

  // The guesses are checked first, since only a symmetry may rule another out as a clash.
  measured = symmetries_among(measuring.guess_moves(figure), figure)
  var moves = measuring.without_clashes(measured, figure)
  layout = Layout.of(figure)
  add_nearly_rigid(edit moves, layout.moves_onto(layout), figure, is_reflection: false)
  add_nearly_rigid(edit moves, layout.moves_onto(layout.mirrored()), figure, is_reflection: true)
  moves
}

fn add_nearly_rigid(
  edit moves: List<Symmetry>,
  more: [Symmetry],
  figure: Figure,
  is_reflection: Bool,
) {
  claim every move in old moves { moves.has(move) }
  claim every move in more {
    moves.has(move) or not is_nearly_rigid(figure, move, is_reflection)
  }

  for move in more {
    if not moves.has(move) and is_nearly_rigid(figure, move, is_reflection) { moves.push(move) }
  }
}

fn symmetries_among(moves: [Symmetry], figure: Figure) -> List<Symmetry> {
  claim every move in result {
    is_symmetry(move, figure.line_circles(), figure.circles.size)
  }

  claim every move in moves {
    result.has(move) or not is_symmetry(move, figure.line_circles(), figure.circles.size)
  }

  lines = figure.line_circles()
  sorted_lines = Set.of(lines.map(line => line.sorted()))
  moves.filter(move => fits(move, lines, sorted_lines, figure.circles.size))
}

fn fits(
  move: [Size],
  lines: [List<Size>],
  sorted_lines: Set<List<Size>>,
  circle_count: Size,
) -> Bool {
  proved require every line in sorted_lines {
    any other in lines { is_permutation(line, other) }
  }

  proved require every line in lines { sorted_lines.has(line.sorted()) }
  claim result == is_symmetry(move, lines, circle_count)

  if move.size != circle_count { return false }
  var is_taken = List.filled(circle_count, false)
  for at, landing in move {
    invariant every earlier in move[..at] { earlier < circle_count and is_taken[earlier] }

    if landing >= circle_count or is_taken[landing] { return false }
    is_taken[landing] = true
  }

  for at, line in lines {
    invariant every i in 0..at {
      any other in lines { is_permutation(carried(lines[i], move), other) }
    }

    landed = line.map(circle => move[circle])
    prove landed == carried(line, move)
    in_order = landed.sorted()
    prove every other in lines {
      if is_permutation(carried(line, move), other) { sorted_lines.has(in_order) }
    } by {
      prove in_order == other.sorted()
    }

    if not sorted_lines.has(in_order) { return false }
    prove every other in lines {
      if is_permutation(in_order, other) { is_permutation(carried(line, move), other) }
    }
  }

  true
}

// In a rough drawing, a turn may be recognized though two of it in a row aren't.
fn combinations_of(
  moves: [Symmetry],
  lines: ProofOnly<List<List<Size>>>,
  circle_count: Size,
) -> List<Symmetry> {
  proved require are_on_figure(lines, circle_count)
  proved require every move in moves { is_symmetry(move, lines, circle_count) }
  claim if succeeds {
    every move in result { is_symmetry(move, lines, circle_count) }
  }

  claim if succeeds {
    is_group(result) and every move in moves { result.has(move) }
  }

  stay: Symmetry = List.filled_by(circle_count, circle => circle)
  proof staying_is_symmetry(stay, lines, circle_count)
  spec unmoved = stay
  var found: List<Symmetry> = [stay]
  var seen = Set.of(found), next = 0
  while next < found.size {
    invariant 0 <= next <= found.size and found.size > 0 and found[0] == unmoved
    invariant every move in found { is_symmetry(move, lines, circle_count) }
    invariant every move: Symmetry { seen.has(move) == found.has(move) }
    invariant found.all_distinct(move => move)
    invariant every k in 1..found.size { is_step_from(found[k], found[..k], moves) }
    invariant every k in 0..next, move in moves { seen.has(carried(found[k], move)) }

    for at, move in moves {
      invariant next < found.size and found[0] == unmoved
      invariant every each in found { is_symmetry(each, lines, circle_count) }
      invariant every each: Symmetry { seen.has(each) == found.has(each) }
      invariant found.all_distinct(each => each)
      invariant every k in 1..found.size { is_step_from(found[k], found[..k], moves) }
      invariant every k in 0..next, each in moves { seen.has(carried(found[k], each)) }
      invariant every j in 0..at { seen.has(carried(found[next], moves[j])) }

      combined: Symmetry = found[next].map(circle => move[circle])
      prove combined == carried(found[next], move)
      proof two_make_a_symmetry(found[next], move, lines, circle_count)
      if not seen.has(combined) {
        prove is_step_from(combined, found, moves)
        seen.add(combined)
        found.push(combined)
      }
    }

    if found.size > most_per_circle * circle_count {
      fail mistake("can't tell what symmetries the figure has, so place its circles more exactly")
    }

    next += 1
  }

  prove every move in found + moves { is_reordering(move, circle_count) }
  prove every move in moves { found.has(move) } by { prove carried(found[0], move) == move }
  prove every i in 0..found.size, k in 0..found.size { found.has(carried(found[i], found[k])) } by {
    steps_are_closed(found, moves, circle_count, found[i], k)
  }

  found
}

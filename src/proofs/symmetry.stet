part of symmetry

proof fn staying_is_symmetry(stay: [Size], lines: [List<Size>], circle_count: Int) {
  require are_on_figure(lines, circle_count), stay.size == circle_count
  require every circle, landing in stay { landing == circle }
  claim is_symmetry(stay, lines, circle_count)
}

proof fn carried_twice(circles: [Size], first: [Size], second: [Size]) {
  require every circle in circles { circle < first.size }
  claim carried(carried(circles, first), second) == carried(circles, carried(first, second))
}

proof fn two_make_a_symmetry(
  first: [Size],
  second: [Size],
  lines: [List<Size>],
  circle_count: Int,
) {
  require are_on_figure(lines, circle_count)
  require is_symmetry(first, lines, circle_count), is_symmetry(second, lines, circle_count)
  claim is_symmetry(carried(first, second), lines, circle_count)

  both = carried(first, second)
  prove every line in lines {
    any other in lines { is_permutation(carried(line, both), other) }
  } by {
    carried_twice(line, first, second)
    if lines.first_where(other => is_permutation(carried(line, first), other)) is some(middle) {
      if lines.first_where(other => is_permutation(carried(middle, second), other)) is some(last) {
        permutation_map(carried(line, first), middle, circle => second.get(circle) else 0)
        permutation_transitive(carried(line, both), carried(middle, second), last)
      }
    }
  }
}

spec fn is_step_from(combined: [Size], earlier: [Symmetry], moves: [Symmetry]) -> Bool {
  any start in earlier, move in moves { combined == carried(start, move) }
}

// Each combination is a run of single moves, and no single move leads out of the list.
proof fn steps_are_closed(
  found: [Symmetry],
  moves: [Symmetry],
  circle_count: Int,
  first: Symmetry,
  k: Int,
) {
  require 0 <= k < found.size, found.has(first)
  require every move in found { is_reordering(move, circle_count) }
  require every circle, landing in found[0] { landing == circle }
  require every i in 1..found.size { is_step_from(found[i], found[..i], moves) }
  require every start in found, move in moves { found.has(carried(start, move)) }
  decreases k
  claim found.has(carried(first, found[k]))

  if k > 0 {
    prove every j in 0..k, move in moves {
      if found[k] == carried(found[j], move) { found.has(carried(first, found[k])) }
    } by {
      steps_are_closed(found, moves, circle_count, first, j)
      carried_twice(first, found[j], move)
    }
  }
}

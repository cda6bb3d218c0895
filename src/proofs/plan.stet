// Leaving out turned copies loses no total. An answer that breaks one of the plan's orderings has a
// copy that comes earlier, as in a dictionary, and that can't go on for ever.
part of plan

// The move leaves the circles before this depth alone, and takes the next one to `circle`.
spec fn first_moves(move: [Size], order: [Size], depth: Int, circle: Int) -> Bool {
  0 <= depth < order.size
    and order[depth] != circle
    and move.get(order[depth]) == circle
    and every earlier in order[..depth] { move.get(earlier) == earlier }
}

spec fn come_from(lesser: [List<Size>], order: [Size], symmetries: [Symmetry]) -> Bool {
  every circle, others in lesser {
    every other in others {
      any move in symmetries {
        any depth in 0..order.size {
          order[depth] == other and first_moves(move, order, depth, circle)
        }
      }
    }
  }
}

proof fn lesser_circles_come_first(lesser: [List<Size>], order: [Size], symmetries: [Symmetry]) {
  require come_from(lesser, order, symmetries), is_reordering(order, lesser.size)
  require every move in symmetries { is_reordering(move, lesser.size) }
  claim every depth, circle in order {
    every other in lesser[circle] { order[..depth].has(other) }
  }
}

spec fn moved(answer: [Int], move: [Size]) -> [Int] {
  move.map(circle => answer.get(circle) else 0)
}

proof fn copy_is_answer(rules: Rules, answer: [Int], total: Int, move: [Size]) {
  require is_answer(rules, answer, total), is_symmetry(move, rules.lines, rules.numbers.size)
  claim is_answer(rules, moved(answer, move), total)

  other = moved(answer, move)
  prove every number in rules.numbers { other.has(number) } by {
    pigeonhole(other, each => each, rules.numbers)
  }

  prove every line in rules.lines { line_total(line, other) == total } by {
    total_after_move(line, answer, move)
    if rules.lines.first_where(each => is_permutation(carried(line, move), each)) is some(landed) {
      permutation_sum(carried(line, move), landed, circle => answer.get(circle) else 0)
    }
  }
}

proof fn total_after_move(line: [Size], answer: [Int], move: [Size]) {
  require every circle in line { circle < move.size }
  claim line_total(line, moved(answer, move)) == line_total(carried(line, move), answer)
}

// Reads the numbers in the first circles of the order as the digits of one number.
spec fn rank(answer: [Int], order: [Size], count: Int, lowest: Int, highest: Int) -> Int {
  decreases count
  claim result >= 0

  if not (0 < count <= order.size and lowest <= highest) { return 0 }
  digit = max((answer.get(order[count - 1]) else 0) - lowest, 0)
  rank(answer, order, count - 1, lowest, highest) * (highest - lowest + 1) + digit
}

proof fn rank_falls(
  a: [Int],
  b: [Int],
  order: [Size],
  depth: Int,
  count: Int,
  lowest: Int,
  highest: Int,
) {
  require 0 <= depth < order.size, 0 <= count <= order.size, b.size == a.size
  require every circle in order { circle < a.size }
  require every number in a { lowest <= number <= highest },
    every number in b { lowest <= number <= highest }
  require every at in 0..depth { b[order[at]] == a[order[at]] }, b[order[depth]] < a[order[depth]]
  decreases count
  claim if count <= depth {
    rank(b, order, count, lowest, highest) == rank(a, order, count, lowest, highest)
  } else {
    rank(b, order, count, lowest, highest) < rank(a, order, count, lowest, highest)
  }

  if count > 0 { rank_falls(a, b, order, depth, count - 1, lowest, highest) }
}

proof fn some_copy_is_kept(
  rules: Rules,
  order: [Size],
  symmetries: [Symmetry],
  steps: [Step],
  lesser: [List<Size>],
  answer: [Int],
  total: Int,
) {
  require is_answer(rules, answer, total), is_reordering(order, rules.numbers.size)
  require every move in symmetries { is_symmetry(move, rules.lines, rules.numbers.size) }
  require come_from(lesser, order, symmetries), lesser.size == order.size
  require every step in steps {
    step.circle < lesser.size and step.above == lesser[step.circle]
  }

  decreases rank(answer, order, order.size, rules.numbers[0], rules.numbers[rules.numbers.size - 1])
  claim has_kept_answer(rules, steps, total)

  prove every move in symmetries, depth in 0..order.size, circle in 0..order.size {
    if first_moves(move, order, depth, circle) and answer[circle] < answer[order[depth]] {
      has_kept_answer(rules, steps, total)
    }
  } by {
    copy_is_answer(rules, answer, total, move)
    other = moved(answer, move)
    rank_falls(
      answer,
      other,
      order,
      depth,
      order.size,
      rules.numbers[0],
      rules.numbers[rules.numbers.size - 1],
    )
    some_copy_is_kept(rules, order, symmetries, steps, lesser, other, total)
  }
}

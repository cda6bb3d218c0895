part of equations

pub proof fn weight_changed(weights: [Int], changed: [Int], at: Int, numbers: [Int]) {
  require 0 <= at < weights.size, changed.size == weights.size
  require every i in 0..weights.size { i == at or changed[i] == weights[i] }
  claim weighted_sum(changed, numbers)
    == weighted_sum(weights, numbers) + (changed[at] - weights[at]) * (numbers.get(at) else 0)

  sum_differs_at(
    range_list(0, weights.size),
    at,
    i => (weights.get(i) else 0) * (numbers.get(i) else 0),
    i => (changed.get(i) else 0) * (numbers.get(i) else 0),
  )
}

pub proof fn last_weight(weights: [Int], numbers: [Int]) {
  require weights.size > 0
  claim weighted_sum(weights, numbers)
    == weighted_sum(weights[..weights.size - 1], numbers)
      + weights[weights.size - 1] * (numbers.get(weights.size - 1) else 0)
}

proof fn counts_as_weights(line: [Size], weights: [Int], answer: [Int]) {
  require every circle in line { circle < weights.size }
  require every circle, weight in weights { weight == line.count(other => other == circle) }
  decreases line.size
  claim weighted_sum(weights, answer) == line_total(line, answer)

  if line.last() is some(last) {
    fewer = weights.with_item_at(last, weights[last] - 1)
    counts_as_weights(line[..line.size - 1], fewer, answer)
    weight_changed(weights, fewer, last, answer)
  }
}

pub proof fn is_linear(
  a: [Int],
  times_a: Int,
  b: [Int],
  times_b: Int,
  both: [Int],
  numbers: [Int],
) {
  require a.size == both.size, b.size == both.size
  require every at, weight in both { weight == times_a * a[at] - times_b * b[at] }
  decreases both.size
  claim weighted_sum(both, numbers)
    == times_a * weighted_sum(a, numbers) - times_b * weighted_sum(b, numbers)

  if both.size > 0 {
    last = both.size - 1
    is_linear(a[..last], times_a, b[..last], times_b, both[..last], numbers)
    last_weight(a, numbers)
    last_weight(b, numbers)
    last_weight(both, numbers)
    prove both[last] == times_a * a[last] - times_b * b[last]
  }
}

proof fn combination_holds(
  rules: Rules,
  a: Equation,
  times_a: Int,
  b: Equation,
  times_b: Int,
  row: Equation,
) {
  require a.holds_in(rules), b.holds_in(rules), row.weights.size == a.weights.size
  require every at, weight in row.weights {
    weight == times_a * a.weights[at] - times_b * (b.weights.get(at) else 0)
  }

  require row.totals == times_a * a.totals - times_b * b.totals
  require row.sums == times_a * a.sums - times_b * b.sums
  claim row.holds_in(rules)

  prove every answer: List<Int>, total: Int {
    if is_answer(rules, answer, total) {
      weighted_sum(row.weights, answer) == row.target(rules, total)
    }
  } by {
    is_linear(a.weights, times_a, b.weights, times_b, row.weights, answer)
  }
}

proof fn quotient_holds(rules: Rules, whole: Equation, common: Int, row: Equation) {
  require whole.holds_in(rules), common > 0, row.weights.size == whole.weights.size
  require every at, weight in whole.weights { weight == common * row.weights[at] }
  require whole.totals == common * row.totals, whole.sums == common * row.sums
  claim row.holds_in(rules)

  prove every answer: List<Int>, total: Int {
    if is_answer(rules, answer, total) {
      weighted_sum(row.weights, answer) == row.target(rules, total)
    }
  } by {
    prove weighted_sum(whole.weights, answer) == whole.target(rules, total)
    is_linear(row.weights, common, row.weights, 0, whole.weights, answer)
  }
}

proof fn multiple_of_multiple(amount: Int, middle: Int, factor: Int) {
  require is_multiple(amount, middle), is_multiple(middle, factor)
  claim is_multiple(amount, factor)
}

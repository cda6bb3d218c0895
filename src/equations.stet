// What algebra says about every answer. Adding and subtracting lines shows, for instance, that a
// triangle's corners add up to three times the total, less the sum of all the numbers.
part proofs/equations

import ./rules { Rules, is_a_reordering, is_answer, line_total }

// A derived equation only speeds the search up, so one with a larger weight is dropped. That keeps
// the search's sums from overflowing.
const max_weight = 1000

// The weighted sum of the circles is `totals` times the line total, plus `sums` times the sum of
// all the numbers.
pub data Equation { weights: List<Int>, totals: Int, sums: Int }

pub spec fn weighted_sum(weights: [Int], numbers: [Int]) -> Int {
  range_list(0, weights.size).sum(at => (weights.get(at) else 0) * (numbers.get(at) else 0))
}

pub spec fn Equation.target(self, rules: Rules, total: Int) -> Int {
  @totals * total + @sums * rules.numbers.sum()
}

pub spec fn Equation.holds_in(self, rules: Rules) -> Bool {
  opaque
  @weights.size == rules.numbers.size and every answer: List<Int>, total: Int {
    if is_answer(rules, answer, total) { weighted_sum(@weights, answer) == @target(rules, total) }
  }
}

pub fn of_lines(rules: Rules) -> List<Equation> {
  claim result.size == rules.lines.size
  claim every equation in result {
    equation.holds_in(rules) and equation.totals == 1 and equation.sums == 0
  }

  rules.lines.map(line => of_line(rules, line))
}

fn of_line(rules: Rules, line: List<Size>) -> Equation {
  claim if rules.lines.has(line) { result.holds_in(rules) }
  claim result.totals == 1 and result.sums == 0

  weights = List.filled_by(rules.numbers.size, circle => line.count(other => other == circle))
  prove every answer: List<Int>, total: Int {
    if rules.lines.has(line) and is_answer(rules, answer, total) {
      weighted_sum(weights, answer) == total
    }
  } by {
    counts_as_weights(line, weights, answer)
  }

  Equation { weights, totals: 1, sums: 0 }
}

fn of_all_circles(rules: Rules) -> Equation {
  claim result.holds_in(rules)

  weights = List.filled(rules.numbers.size, 1)
  prove every answer: List<Int>, total: Int {
    if is_answer(rules, answer, total) { weighted_sum(weights, answer) == rules.numbers.sum() }
  } by {
    is_a_reordering(rules, answer)
  }

  Equation { weights, totals: 0, sums: 1 }
}

// Gaussian elimination. It gives equations that leave out more and more of these circles, in this
// order. Any that have no circle left are conditions on the total alone.
pub fn eliminating(rules: Rules, circles: [Size]) -> List<Equation> {
  claim every equation in result { equation.holds_in(rules) }

  for_proof: ProofOnly<Rules> = proof_only(rules)
  var rest = of_lines(rules), derived = List<Equation>()
  rest.push(of_all_circles(rules))
  for circle in circles {
    shortest = rest.find_min_by(row => (row.weights[circle] == 0, row.circle_count())) else break
    if rest[shortest].weights[circle] == 0 { continue }
    pivot = rest.remove(shortest)
    rest = rest.filter_map(row => row.without(circle, pivot, for_proof))
    derived.push(pivot)
  }

  derived + rest
}

pub fn Equation.circle_count(self) -> Int { @weights.count(weight => weight != 0) }

// Subtracts the multiple of `pivot` that cancels a circle. Returns none if the result says nothing,
// or its weights are too large.
fn Equation.without(self, circle: Size, pivot: Equation, rules: ProofOnly<Rules>) -> Equation? {
  claim if @holds_in(rules) and pivot.holds_in(rules) and result is some(row) {
    row.holds_in(rules)
  }

  (mine, theirs) = (pivot.weights[circle], @weights[circle])
  if theirs == 0 { return self }
  row = Equation {
    weights: List.filled_by(@weights.size, at => mine * @weights[at] - theirs * pivot.weights[at]),
    totals: mine * @totals - theirs * pivot.totals,
    sums: mine * @sums - theirs * pivot.sums,
  }

  proof {
    if @holds_in(rules) and pivot.holds_in(rules) {
      combination_holds(rules, self, mine, pivot, theirs, row)
    }
  }

  row.in_lowest_terms(rules)
}

fn Equation.in_lowest_terms(self, rules: ProofOnly<Rules>) -> Equation? {
  claim if @holds_in(rules) and result is some(row) { row.holds_in(rules) }

  terms = @weights + [@totals, @sums]
  common = common_factor(terms)
  if common == 0 or terms.any(term => term.abs() / common > max_weight) { return none }
  row = Equation {
    weights: @weights.map(weight => weight / common),
    totals: @totals / common,
    sums: @sums / common,
  }

  proof {
    if @holds_in(rules) { quotient_holds(rules, self, common, row) }
  }

  row
}

// The greatest common divisor, which is 0 if every term is.
pub fn common_factor(terms: [Int]) -> Int {
  claim result >= 0 and every term in terms { is_multiple(term, result) }

  var common = 0
  for at, term in terms {
    spec before = common
    common = common.gcd(term)
    prove every k in 0..at { is_multiple(terms[k], common) } by {
      multiple_of_multiple(terms[k], before, common)
    }
  }

  common
}

pub spec fn is_multiple(amount: Int, factor: Int) -> Bool {
  if factor == 0 { amount == 0 } else { amount % factor == 0 }
}

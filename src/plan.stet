// The order in which a search fills the circles, and what it can test at each one. None of it
// depends on the total, so one plan serves every search of a figure.
part proofs/plan

import ./equations { Equation }
import ./rules { Rules, is_answer, line_total }
import ./sum_bounds { Unfilled }
import ./symmetry { Symmetry, carried, is_reordering, is_symmetry }

// An equation that has a step's circle in it, with this weight.
pub data Check { equation: Size, weight: Int, later: Unfilled }

// The circle's number has to be above the numbers in the earlier circles that `above` lists.
pub data Step { circle: Size, checks: List<Check>, above: List<Size> }

pub type Plan {
  pub readonly rules: Rules,
  pub readonly equations: List<Equation>,
  pub readonly order: List<Size>,
  pub readonly steps: List<Step>,
}
  claim is_reordering(@order, @rules.numbers.size) and @steps.size == @order.size
  claim every equation in @equations { equation.holds_in(@rules) }
  claim @equations.size > 0 and @equations[0].totals == 1 and @equations[0].sums == 0
  claim every depth, step in @steps {
    step.circle == @order[depth] and are_checks_for(step.checks, @equations, @order, depth)
  }
  claim every depth, step in @steps {
    every earlier in step.above { @order[..depth].has(earlier) }
  }
  // Leaving out turned copies loses no total.
  claim every answer: List<Int>, total: Int {
    if is_answer(@rules, answer, total) { has_kept_answer(@rules, @steps, total) }
  }

// Whether a search keeps this answer, and doesn't leave it out as a turned copy.
pub spec fn is_kept_by(steps: [Step], answer: [Int]) -> Bool {
  every step in steps {
    every earlier in step.above {
      (answer.get(earlier) else 0) < (answer.get(step.circle) else 0)
    }
  }
}

pub spec fn has_kept_answer(rules: Rules, steps: [Step], total: Int) -> Bool {
  opaque
  any answer: List<Int> {
    is_answer(rules, answer, total) and is_kept_by(steps, answer)
  }
}

// The weights, with 0 for each circle that's been filled.
pub spec fn still_unfilled(weights: [Int], filled: [Size]) -> [Int] {
  claim result.size == weights.size
  claim every circle, weight in weights {
    result[circle] == if filled.has(circle) { 0 } else { weight }
  }

  range_list(0, weights.size)
    .map(circle => if filled.has(circle) { 0 } else { weights.get(circle) else 0 })
}

pub spec fn weight_in(checks: [Check], equation: Int) -> Int {
  checks.sum(check => if check.equation == equation { check.weight } else { 0 })
}

// Each equation that has the step's circle in it is checked once, against the circles that follow.
pub spec fn are_checks_for(checks: [Check], known: [Equation], order: [Size], depth: Int) -> Bool {
  opaque
  0 <= depth < order.size
    and (every index, equation in known {
      equation.weights.get(order[depth]) == weight_in(checks, index)
    })
    and every check in checks { is_check_for(check, known, order, depth) }
}

pub spec fn is_check_for(check: Check, known: [Equation], order: [Size], depth: Int) -> Bool {
  0 <= depth < order.size
    and check.equation < known.size
    and known[check.equation].weights.get(order[depth]) == check.weight
    and check.later.covers(still_unfilled(known[check.equation].weights, order[..depth + 1]))
}

// A search by this plan meets just one of the answers that these symmetries relate.
pub fn Plan.new(rules: Rules, symmetries: [Symmetry]) -> Plan {
  proved require every move in symmetries { is_symmetry(move, rules.lines, rules.numbers.size) }
  claim result.rules == rules
  claim if symmetries.is_empty() {
    every step in result.steps { step.above.is_empty() }
  }

  // Canceling the circles on the fewest lines leaves equations about hubs and corners.
  circles: List<Size> = List.filled_by(rules.numbers.size, circle => circle)
  by_lines = circles.sorted_by(circle => rules.lines.count(line => line.has(circle)))
  var known = equations.of_lines(rules)
  add_derived(edit known, rules, by_lines)

  // Canceling the last circles first fixes each circle as soon as the earlier ones decide it.
  order = filling_order(known, circles)
  add_derived(edit known, rules, order.reversed())

  above = lesser_circles(order, symmetries)
  var steps = List<Step>(), is_filled = List.filled(order.size, false)
  for depth, circle in order {
    invariant steps.size == depth and is_filled.size == order.size

    is_filled[circle] = true
    steps.push(Step {
      circle,
      checks: checks_for(known, order, depth, is_filled),
      above: above[circle],
    })
  }

  proof lesser_circles_come_first(above, order, symmetries)
  prove every answer: List<Int>, total: Int {
    if is_answer(rules, answer, total) { has_kept_answer(rules, steps, total) }
  } by {
    some_copy_is_kept(rules, order, symmetries, steps, above, answer, total)
  }

  Plan { rules, equations: known, order, steps }
}

fn add_derived(edit known: List<Equation>, rules: Rules, circles: [Size]) {
  claim (old known).is_prefix_of(known)
  claim every equation in known { (old known).has(equation) or equation.holds_in(rules) }

  for derived in equations.eliminating(rules, circles) { known.push_unique(derived) }
}

// For each circle, the ones that must have lesser numbers. Of the answers that a symmetry relates,
// the one that's kept has the lesser number in the first circle that it moves.
fn lesser_circles(order: [Size], symmetries: [Symmetry]) -> List<List<Size>> {
  claim result.size == order.size and come_from(result, order, symmetries)
  claim if symmetries.is_empty() {
    every others in result { others.is_empty() }
  }

  var lesser = List.filled(order.size, List<Size>())
  for move in symmetries {
    depth = order.find_where(circle => move[circle] != circle) else continue
    lesser[move[order[depth]]].push_unique(order[depth])
  }

  lesser
}

// Goes on with the equation that's nearest to complete, by the circle that helps the others most.
fn filling_order(known: [Equation], circles: [Size]) -> List<Size> {
  claim is_permutation(result, circles)

  var unfilled = known.map(equation => equation.circle_count())
  var left = copy circles, order = List<Size>()
  while left.find_min_by(circle => urgency(circle, known, unfilled)) is some(next) {
    invariant is_permutation(order + left, circles)

    circle = left.remove(next)
    order.push(circle)
    for index, equation in known {
      if equation.weights[circle] != 0 { unfilled[index] -= 1 }
    }
  }

  order
}

// The least is the most urgent.
fn urgency(circle: Size, known: [Equation], unfilled: [Int]) -> (Int, F64) {
  var fewest = Int.max_value(), help = 0.0
  for index, equation in known {
    if equation.weights[circle] == 0 { continue }
    fewest = min(fewest, unfilled[index])
    help += 1.0 / F64(unfilled[index] * unfilled[index])
  }

  (fewest, -help)
}

fn checks_for(known: [Equation], order: [Size], depth: Size, is_filled: [Bool]) -> List<Check> {
  proved require depth < order.size
  proved require every circle, is_done in is_filled { is_done == order[..depth + 1].has(circle) }
  claim are_checks_for(result, known, order, depth)

  circle = order[depth]
  var checks = List<Check>()
  for index, equation in known {
    invariant every at in 0..index { known[at].weights.get(circle) == weight_in(checks, at) }
    invariant every at in index..known.size { weight_in(checks, at) == 0 }

    weight = equation.weights[circle]
    if weight == 0 { continue }
    later = List.filled_by(equation.weights.size, other => if is_filled[other] {
      0
    } else {
      equation.weights[other]
    })

    checks.push(Check { equation: index, weight, later: Unfilled.of(later) })
  }

  // The shortest equations rule out the most, so they go first.
  checks.sort_by(check => check.later.count())
  checks
}

// Whether a search meets this answer, and doesn't leave it out as a turned copy.
pub fn Plan.keeps(self, answer: [Int]) -> Bool {
  claim result == is_kept_by(@steps, answer)

  @steps.all(step => step.above.all(earlier => answer[earlier] < answer[step.circle]))
}

// What each equation's circles have to add up to.
pub fn Plan.targets(self, total: Int) -> List<Int> {
  claim result.size == @equations.size
  claim every index, equation in @equations { result[index] == equation.target(@rules, total) }

  sum = @rules.numbers.sum()
  @equations.map(equation => equation.totals * total + equation.sums * sum)
}

// False if arithmetic alone shows that no answer has this total.
pub fn Plan.allows(self, total: Int) -> Bool {
  claim every answer: List<Int> { result or not is_answer(@rules, answer, total) }

  // A line comes first, so a total that's large enough to overflow gets no further.
  if not can_add_up_to(@equations[0], total, @rules, proof_only(total)) { return false }
  for index, target in @targets(total) {
    if not can_add_up_to(@equations[index], target, @rules, proof_only(total)) { return false }
  }

  true
}

fn can_add_up_to(equation: Equation, target: Int, rules: Rules, total: ProofOnly<Int>) -> Bool {
  proved require equation.holds_in(rules) and target == equation.target(rules, total)
  claim every answer: List<Int> { result or not is_answer(rules, answer, total) }

  unfilled = Unfilled.of(equation.weights)
  (least, most) = unfilled.reach(rules.numbers)

  least <= target <= most and unfilled.divides(target)
}

// The order in which a search fills the circles, and what it can test at each one. None of it
// depends on the total, so one plan serves every search of a figure.
import ./blanks { Blanks }
import ./equations { Equation }
import ./rules { Rules }
import ./symmetry { Symmetry }

// An equation that has a step's circle in it, with this weight.
pub data Check { equation: Size, weight: Int, later: Blanks }

// The circle's number has to be above the numbers in the earlier circles that `above` lists.
pub data Step { circle: Size, checks: List<Check>, above: List<Size> }

pub data Plan { rules: Rules, equations: List<Equation>, steps: List<Step> }

// A search by this plan meets just one of the answers that these symmetries relate. The numbers
// have to be in rising order.
pub fn Plan.new(rules: Rules, symmetries: [Symmetry]) -> Plan {
  require rules.numbers.is_sorted()

  // Canceling the circles on the fewest lines leaves equations about hubs and corners.
  circles: List<Size> = List.filled_by(rules.numbers.size, circle => circle)
  by_lines = circles.sorted_by(circle => rules.lines.count(line => line.has(circle)))
  var known = equations.of_lines(rules)
  for derived in equations.eliminating(rules, by_lines) { known.push_unique(derived) }

  // Canceling the last circles first fixes each circle as soon as the earlier ones decide it.
  order = filling_order(known, circles)
  for derived in equations.eliminating(rules, order.reversed()) { known.push_unique(derived) }

  var steps = List.filled_by(order.size, at => step_for(order[at], order[at + 1..], known))
  for symmetry in symmetries {
    // The answer that's kept has the lesser number in the first circle that a symmetry moves.
    moved = order.first_where(circle => symmetry[circle] != circle) else continue
    edit step =
      steps.first_where(each => each.circle == symmetry[moved]) else panic("it has a step")
    step.above.push_unique(moved)
  }

  Plan { rules, equations: known, steps }
}

// Goes on with the equation that's nearest to complete, by the circle that helps the others most.
fn filling_order(known: [Equation], circles: [Size]) -> List<Size> {
  var blanks = known.map(equation => equation.circle_count())
  var left = copy circles, order = List<Size>()
  while left.find_min_by(circle => urgency(circle, known, blanks)) is some(next) {
    circle = left.remove(next)
    order.push(circle)
    for index, equation in known {
      if equation.weights[circle] != 0 { blanks[index] -= 1 }
    }
  }

  order
}

// The least is the most urgent.
fn urgency(circle: Size, known: [Equation], blanks: [Int]) -> (Int, F64) {
  var fewest = Int.max_value(), help = 0.0
  for index, equation in known {
    if equation.weights[circle] == 0 { continue }
    fewest = min(fewest, blanks[index])
    help += 1.0 / F64(blanks[index] * blanks[index])
  }

  (fewest, -help)
}

fn step_for(circle: Size, later_circles: [Size], known: [Equation]) -> Step {
  var checks = List<Check>()
  for index, equation in known {
    weight = equation.weights[circle]
    if weight == 0 { continue }
    later = Blanks.of(later_circles.map(other => equation.weights[other]))
    checks.push(Check { equation: index, weight, later })
  }

  // The shortest equations rule out the most, so they go first.
  checks.sort_by(check => check.later.count())
  Step { circle, checks, above: [] }
}

// What each equation's circles have to add up to.
pub fn Plan.targets(self, total: Int) -> List<Int> {
  sum = @rules.numbers.sum()
  @equations.map(equation => equation.totals * total + equation.sums * sum)
}

// False if arithmetic alone shows that no answer has this total.
pub fn Plan.allows(self, total: Int) -> Bool {
  // The lines come first, so a total that's large enough to overflow gets no further.
  (lowest, highest) = Blanks.of(@equations[0].weights).reach(@rules.numbers)
  if not (lowest <= total <= highest) { return false }
  for index, target in @targets(total) {
    blanks = Blanks.of(@equations[index].weights)
    (least, most) = blanks.reach(@rules.numbers)
    if not (least <= target <= most and blanks.divides(target)) { return false }
  }

  true
}

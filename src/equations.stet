// What algebra says about every answer. Adding and subtracting lines shows, for instance, that a
// triangle's corners add up to three times the total, less the sum of all the numbers.
import ./rules { Rules }

// A derived equation only speeds the search up, so one with a larger weight is dropped. That keeps
// the search's sums from overflowing.
const max_weight = 1000

// The weighted sum of the circles is `totals` times the line total, plus `sums` times the sum of
// all the numbers.
pub data Equation { weights: List<Int>, totals: Int, sums: Int }

pub fn of_lines(rules: Rules) -> List<Equation> {
  rules.lines.map(line => Equation {
    weights: List.filled_by(rules.numbers.size, circle => line.count(other => other == circle)),
    totals: 1,
    sums: 0,
  })
}

// Gaussian elimination. It gives equations that leave out more and more of these circles, in this
// order. Any that have no circle left are conditions on the total alone.
pub fn eliminating(rules: Rules, circles: [Size]) -> List<Equation> {
  var rest = of_lines(rules), derived = List<Equation>()
  rest.push(Equation { weights: List.filled(rules.numbers.size, 1), totals: 0, sums: 1 })
  for circle in circles {
    shortest = rest.find_min_by(row => (row.weights[circle] == 0, row.circle_count())) else break
    if rest[shortest].weights[circle] == 0 { continue }
    pivot = rest.remove(shortest)
    rest = rest.filter_map(row => row.without(circle, pivot))
    derived.push(pivot)
  }

  derived + rest
}

pub fn Equation.circle_count(self) -> Int { @weights.count(weight => weight != 0) }

// Subtracts the multiple of `pivot` that cancels a circle. Returns none if the result says nothing,
// or its weights are too large.
fn Equation.without(self, circle: Size, pivot: Equation) -> Equation? {
  (mine, theirs) = (pivot.weights[circle], @weights[circle])
  if theirs == 0 { return self }
  var terms = List.filled_by(@weights.size, at => mine * @weights[at] - theirs * pivot.weights[at])
  terms.push(mine * @totals - theirs * pivot.totals)
  terms.push(mine * @sums - theirs * pivot.sums)

  var common = 0
  for term in terms { common = common.gcd(term) }
  if common == 0 or terms.any(term => term.abs() / common > max_weight) { return none }
  reduced = terms.map(term => term / common)
  count = @weights.size
  Equation { weights: copy reduced[..count], totals: reduced[count], sums: reduced[count + 1] }
}

import random
import vectors { vec2 }
import ./figure { Circle, Line }
import ./testing/brute_force { all_answers, random_rules, total_of }

test "blanks are called hopeless only if no answer suits them" (seed: Int, level: puzzle.Level) {
  rules = random_rules(seed)
  circles: List<Size> = List.filled_by(rules.numbers.size, circle => circle)
  drawn = Figure {
    circles: circles.map(circle => Circle { name: "{circle}", center: vec2(F64(circle), 0.0) }),
    lines: rules.lines.map(line => Line { circles: line, is_ring: false }),
  }

  var rng = random.new(seed)
  demand = Demand { level, blank: rng.sample(circles, rng.below(circles.size + 1)) }
  refuse_if_hopeless(drawn, demand) catch _ {
    for answer in all_answers(rules) {
      total = total_of(rules, answer)
      expect not demand.judge(rules, answer, total).is_fair
    }
  }
}

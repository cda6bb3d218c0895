import ./testing/brute_force { all_answers, random_rules, total_of }
import ./testing/samples { rules_of }

test "a triangle's corners follow from the total" {
  derived = eliminating(rules_of("triangle-3"), [3, 4, 5, 0, 1, 2])
  expect derived.last() == Equation { weights: [1, 1, 1, 0, 0, 0], totals: 3, sums: -1 }
}

test "a star's total follows from its numbers" {
  derived = eliminating(rules_of("star-6"), List.filled_by(12, circle => circle))
  condition = derived.first_where(row => row.circle_count() == 0) else panic("there's none")
  expect condition.totals != 0 and condition.totals * 26 + condition.sums * 78 == 0
}

test "every derived equation holds in every answer" (seed: Int) {
  rules = random_rules(seed)
  circles: List<Size> = List.filled_by(rules.numbers.size, circle => circle)
  derived = eliminating(rules, circles)
  for answer in all_answers(rules) {
    for row in derived {
      expect circles.sum(circle => row.weights[circle] * answer[circle])
        == row.totals * total_of(rules, answer) + row.sums * answer.sum()
    }
  }
}

import ./testing/brute_force { all_answers, random_rules, total_of }
import ./testing/samples { rules_of, square }

fn allowed(text: Str) -> List<Int> {
  plan = Plan.new(rules_of(text), [])
  List.filled_by(200, total => total).filter(total => plan.allows(total))
}

test "arithmetic narrows the totals of the classic figures" {
  expect allowed("triangle-4") == [17, 18, 19, 20, 21, 22, 23]
  expect allowed("wheel-8") == [12, 15, 18]
  expect allowed("star-7") == [30]
  expect allowed(square(5)) == [65]
}

test "a huge total is ruled out, and doesn't overflow" {
  expect not Plan.new(rules_of("triangle-4"), []).allows(each(Int.min_value(), Int.max_value()))
}

test "a wheel is filled from its hub, a spoke at a time" {
  expect Plan.new(rules_of("wheel-4"), []).steps.map(step => step.circle) == [4, 1, 3, 0, 2]
}

test "arithmetic never rules out a total that has an answer" (seed: Int) {
  rules = random_rules(seed)
  plan = Plan.new(rules, [])
  for total in Set.of(all_answers(rules).map(answer => total_of(rules, answer))) {
    expect plan.allows(total)
  }
}

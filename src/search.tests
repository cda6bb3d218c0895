import ./symmetry
import ./testing/brute_force { all_answers, random_rules, total_of }
import ./testing/samples { figure_of, rules_of, square }

fn answers_of(plan: Plan, total: Int) -> List<List<Int>> {
  var rng = random.new(total), effort = Int.max_value(), found = Set<List<Int>>()
  expect run(plan, total, edit rng, edit effort, edit found, Int.max_value()) is :exhausted
  found.keys()
}

fn count_different(text: Str, total: Int) -> Int {
  answers_of(Plan.new(rules_of(text), symmetry.find_all(figure_of(text))), total).size
}

test "the search finds what trying every order finds" (seed: Int) {
  rules = random_rules(seed)
  plan = Plan.new(rules, [])
  expected = all_answers(rules)
  for total in -15..=35 {
    expect answers_of(plan, total).sorted()
      == expected.filter(answer => total_of(rules, answer) == total).sorted()
  }
}

test "the counts of different answers are the published ones" {
  expect count_different("star-5", 22) == 0
  expect count_different("star-6", 26) == 80
  expect count_different("star-7", 30) == 72
  expect count_different(square(3), 15) == 1
  expect count_different(square(4), 34) == 880
}

test "a search says why it ended" {
  plan = Plan.new(rules_of("star-6"), [])
  var rng = random.new(1), effort = 10, met = Set<List<Int>>()
  expect run(plan, 26, edit rng, edit effort, edit met, 1) is :out_of_effort
  effort = 1_000_000
  expect run(plan, 26, edit rng, edit effort, edit met, 1) is :satisfied(answer)
    and met.keys() == [answer]
  expect effort < 1_000_000
}

test "a search passes over just the unsuitable answers, and says if there were any" (seed: Int) {
  rules = random_rules(seed)
  answers = all_answers(rules)
  var rng = random.new(seed), effort = Int.max_value(), met = Set<List<Int>>()
  total = total_of(rules, rng.choice(answers) else return)
  demand = Demand { level: :hard, blank: [0, 1, 2] }
  ending = run(Plan.new(rules, []), total, edit rng, edit effort, edit met, Int.max_value(), demand)

  given = Size(max(rules.numbers.size - 3, 0))
  var completions = Map<List<Int>, Int>()
  for answer in answers { completions.increment(answer.last_items(given)) }
  with_total = answers.filter(answer => total_of(rules, answer) == total)
  fair = with_total.filter(answer => given > 0 and completions.get(answer.last_items(given)) == 1)
  expect met.keys().sorted() == fair.sorted()
  expect ending == if fair == with_total { Ending.exhausted } else { Ending.sifted }
}

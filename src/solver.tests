import random
import ./testing/brute_force { all_answers, random_rules, total_of }
import ./testing/samples { rules_of }

fn is_settled(rules: Rules, answer: [Int], board: [Int?], told: Int?, patience: Size) -> Bool {
  var left = patience
  rules_out_others(rules, answer, board, told, edit left)
}

test "with enough patience, it says whether there's just one completion" (
  seed: Int,
  is_told: Bool,
) {
  rules = random_rules(seed)
  answers = all_answers(rules)
  var rng = random.new(seed)
  answer = rng.choice(answers) else return
  board: List<Int?> = answer.map(number => if rng.chance(0.5) { some(number) } else { none })
  total = total_of(rules, answer)
  completions = answers.count(other => {
    board.all(clue => clue is none or clue == other[board.find(clue) else 0])
      and (not is_told or total_of(rules, other) == total)
  })

  told: Int? = if is_told { total } else { none }
  expect is_settled(rules, answer, board, told, 1_000_000) == (completions == 1)
}

test "subtraction takes no patience, and guessing does" {
  (rules, answer) = (rules_of("triangle-3"), [1, 2, 3, 6, 4, 5])
  expect is_settled(rules, answer, [1, 2, 3, none, none, none], 9, 0)
  expect not is_settled(rules, answer, [1, none, none, none, none, 5], none, 0)
  expect not is_settled(rules, answer, [1, none, none, none, 4, none], 9, 1000)
  expect not is_settled(rules, answer, [none, none, none, 6, 4, none], 9, 0)
  expect is_settled(rules, answer, [none, none, none, 6, 4, none], 9, 1000)
}

part of totals

// The numbers on the line, among these.
spec fn on_line(numbers: [Int], line: [Size], answer: [Int]) -> [Int] {
  numbers.filter(number => line.map(circle => answer.get(circle) else 0).has(number))
}

spec fn has_sum_of(sums: [Set<Int>], chosen: [Int]) -> Bool {
  chosen.size >= sums.size or sums[chosen.size].has(chosen.sum())
}

proof fn whole_line(rules: Rules, line: List<Size>, answer: [Int], total: Int) {
  require is_answer(rules, answer, total), rules.lines.has(line)
  claim on_line(rules.numbers, line, answer).size == line.size
  claim on_line(rules.numbers, line, answer).sum() == total

  written = line.map(circle => answer.get(circle) else 0)
  same_members(on_line(rules.numbers, line, answer), written)
}

proof fn one_more_number(numbers: [Int], at: Int, line: [Size], answer: [Int]) {
  require 0 <= at < numbers.size
  claim on_line(numbers[..at + 1], line, answer) == on_line(numbers[..at], line, answer)
    or on_line(numbers[..at + 1], line, answer)
      == on_line(numbers[..at], line, answer) + [numbers[at]]
}

spec fn are_answers(met: Answers, rules: Rules, total: Int) -> Bool {
  every each: List<Int> {
    if met.has(each) { is_answer(rules, each, total) }
  }
}

spec fn are_sound(tallies: [Tally], answers: [Answers], totals: [Int], rules: Rules) -> Bool {
  tallies.size == totals.size and answers.size == totals.size and every index, total in totals {
    tallies[index].total == total
      and tallies[index].is_true_of(rules)
      and are_answers(answers[index], rules, total)
  }
}

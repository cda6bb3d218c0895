import ./testing/brute_force { all_answers, all_completions, random_rules, total_of }
import ./testing/samples { rules_of }

const star_answer: List<Int> = [2, 10, 8, 5, 11, 6, 9, 7, 4, 3, 12, 1]

// Fills any line that has one blank, by subtraction, or else the last circle from the bank.
fn yields_to_subtraction(puzzle: Puzzle) -> Bool {
  var is_filled = puzzle.clues.map(clue => clue is not none)
  while puzzle.rules.lines.first_where(line => line.count(at => not is_filled[at]) == 1)
      is some(line) {
    for circle in line { is_filled[circle] = true }
  }

  is_filled.count(each => not each) <= 1
}

test "a puzzle has one completion among all orders of the numbers" (seed: Int, level: Level) {
  rules = random_rules(seed)
  answers = all_answers(rules)
  var rng = random.new(seed)
  answer = rng.choice(answers) else return
  puzzle = Puzzle.new(rules, answer, total_of(rules, answer), Demand { level }, edit rng)

  completions = answers.filter(other => {
    List.filled_by(other.size, at => (puzzle.clues[at] else other[at])) == other
  })

  expect completions == [answer]
  expect (puzzle.clues.filter_map(clue => clue) + puzzle.bank()).sorted() == rules.numbers
  expect 1 <= puzzle.clue_count() < answer.size
  if level is :easy { expect yields_to_subtraction(puzzle) }
}

test "a harder star starts with fewer numbers" {
  var rng = random.new(1)
  puzzles = Level.all.map(
    level => Puzzle.new(rules_of("star-6"), star_answer, 26, Demand { level }, edit rng)
  )

  // Subtraction can fill five circles at most, since the fifth completes two lines.
  expect puzzles.map(puzzle => puzzle.clue_count()) == [7, 5, 3]
  expect puzzles.map(puzzle => yields_to_subtraction(puzzle)) == [true, false, false]
}

test "chosen starting numbers are accepted just if they leave a blank, and one completion" (
  seed: Int,
) {
  rules = random_rules(seed)
  answers = all_answers(rules)
  var rng = random.new(seed)
  answer = rng.choice(answers) else return
  is_starting = answer.map(_ => rng.chance(0.6))
  completions = answers.count(other => {
    List.filled_by(other.size, at => if is_starting[at] { answer[at] } else { other[at] }) == other
  })

  is_accepted = (Puzzle.checked(rules, answer, is_starting, 1_000_000).answer == answer) catch _ {
    false
  }

  expect is_accepted == (completions == 1 and is_starting.has(true) and is_starting.has(false))
}

test "a puzzle of ours passes the check with the least effort" (seed: u8) {
  var rng = random.new(seed)
  made =
    Puzzle.attempt(rules_of("star-6"), star_answer, 26, all_but([], star_answer), :hard, edit rng)
  expect Puzzle.checked(made.rules, star_answer, made.clues.map(clue => clue is not none), 1)
    == made
}

test "chosen circles stay blank, and are refused just if they make the puzzle unfair" (
  seed: Int,
  level: Level,
) {
  rules = random_rules(seed)
  answers = all_answers(rules)
  var rng = random.new(seed)
  answer = rng.choice(answers) else return
  total = total_of(rules, answer)
  circles: List<Size> = List.filled_by(answer.size, circle => circle)
  blank = rng.sample(circles, 1 + rng.below(answer.size))
  var fullest = answer.map(number => some(number))
  for circle in blank { fullest[circle] = none }

  demand = Demand { level, blank }
  if not demand.judge(rules, answer, total).is_fair {
    // This many blanks can't take more wrong guesses than the level allows.
    is_within_level = blank.size <= match level {
      :easy => 1
      :medium => 2
      :hard => 4
    }

    expect blank.size == answer.size
      or all_completions(rules, fullest).size > 1
      or not is_within_level
    return
  }

  made = Puzzle.new(rules, answer, total, demand, edit rng)
  expect blank.all(circle => made.clues[circle] is none and made.bank().has(answer[circle]))
  expect all_completions(rules, made.clues) == [answer]
  expect Puzzle.checked(rules, answer, made.clues.map(clue => clue is not none), 1) == made
  if level is :easy { expect yields_to_subtraction(made) }
}

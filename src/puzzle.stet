// Turns an answer into a puzzle, by blanking circles for as long as one completion is left.
import random { Rng }
import ./mistake { mistake }
import ./rules { Rules, is_answer }
import ./solver { completes }

// How many wrong guesses a pupil may have to follow up, for each circle of the figure.
pub table Level | wrong_guesses: Size {
  easy          | 0
  medium        | 1
  hard          | 20
}

// A circle stays filled if it would take more wrong guesses than this to rule out other totals.
const patience_for_other_totals = 3000

// The solver looks in about this many circles in the time that the search spends one of its effort.
const looks_per_effort = 20

// The order in which circles are blanked decides how many stay, so the best of several is kept.
const attempts = 8

spec fn has_no_other_completion(rules: Rules, clues: [Int?], answer: [Int]) -> Bool {
  every other: List<Int>, total: Int {
    if is_answer(rules, other, total) and completes(other, clues) { other == answer }
  }
}

pub type Puzzle {
  pub readonly rules: Rules,
  pub readonly total: Int,
  pub readonly answer: List<Int>,
  pub readonly clues: List<Int?>,  // The starting number in each circle, or none for a blank.
}
  claim is_answer(@rules, @answer, @total) and completes(@answer, @clues)
  claim has_no_other_completion(@rules, @clues, @answer)
  // There's a starting number, and a blank.
  claim 1 <= @clues.count(clue => clue is not none) < @clues.size

pub fn Puzzle.new(rules: Rules, answer: [Int], total: Int, level: Level, edit rng: Rng) -> Puzzle {
  require rules.accepts(answer, total)
  claim result.rules == rules and result.answer == answer and result.total == total

  var best = Puzzle.attempt(rules, answer, total, level, edit rng)
  for _ in 1..attempts {
    other = Puzzle.attempt(rules, answer, total, level, edit rng)
    if other.clue_count() < best.clue_count() { best = other }
  }

  best
}

// Checks a puzzle whose starting numbers were chosen already, as in a record.
pub fn Puzzle.checked(rules: Rules, answer: [Int], is_starting: [Bool], effort: Int) -> Puzzle {
  require is_starting.size == answer.size
  claim if succeeds { result.rules == rules and result.answer == answer }
  claim if succeeds {
    every circle, starts in is_starting { starts == (result.clues[circle] is not none) }
  }

  total = rules.total_of(answer) else panic("an answer has a total")
  clues: List<Int?> = List.filled_by(answer.size, circle => if is_starting[circle] {
    some(answer[circle])
  } else {
    none
  })

  clue_count = clues.count(clue => clue is not none)
  if clue_count == 0 {
    fail mistake("the puzzle has no starting number, so mark one with *")
  }

  if clue_count == clues.size { fail mistake("the puzzle has no blank, so remove a *") }

  // Following up a guess looks for each number in each circle. The least patience is what
  // `blank_if_fair` has, so that a puzzle of ours passes with any effort.
  guesses = effort * looks_per_effort / (clues.size * clues.size)
  var patience: Size = max(guesses, patience_for_other_totals)
  if not solver.rules_out_others(rules, answer, clues, none, edit patience) {
    if patience > 0 {
      fail mistake("the starting numbers leave more than one completion")
    }

    fail mistake(
      "can't show that there's one completion, so try a higher --effort, or more starting numbers"
    )
  }

  Puzzle { rules, total, answer, clues }
}

// Blanks the circles in a random order. The first can always go, since one number is left for it.
fn Puzzle.attempt(rules: Rules, answer: [Int], total: Int, level: Level, edit rng: Rng) -> Puzzle {
  proved require is_answer(rules, answer, total)
  claim result.rules == rules and result.answer == answer and result.total == total

  var order: List<Size> = List.filled_by(answer.size, circle => circle)
  rng.shuffle(edit order)
  var clues = answer.map(number => some(number))
  prove clues.count(clue => clue is not none) == clues.size
  clues[order[0]] = none
  prove every other: List<Int>, sum: Int {
    if is_answer(rules, other, sum) and completes(other, clues) { other == answer }
  } by {
    prove answer.has(other[order[0]])
  }

  var puzzle = Puzzle { rules, total, answer, clues }
  for circle in order[1..] { puzzle.blank_if_fair(circle, level) }
  puzzle
}

fn Puzzle.blank_if_fair(edit self, circle: Size, level: Level) {
  claim @rules == old @rules and @answer == old @answer and @total == old @total

  if @clue_count() == 1 { return }
  var fewer = @clues
  fewer[circle] = none
  var patience: Size = level.wrong_guesses * fewer.size
  if not solver.rules_out_others(@rules, @answer, fewer, @total, edit patience) { return }
  patience = patience_for_other_totals
  if solver.rules_out_others(@rules, @answer, fewer, none, edit patience) { @clues = fewer }
}

pub fn Puzzle.clue_count(self) -> Int { @clues.count(clue => clue is not none) }

// The numbers that are left to place, in the order of the supplied ones.
pub fn Puzzle.bank(self) -> List<Int> {
  // Each supplied number is either filled in or in the bank, and the bank has nothing else.
  claim every number in @rules.numbers { result.has(number) != @clues.has(number) }
  claim every number in result { @rules.numbers.has(number) }

  @rules.numbers.filter(number => not @clues.has(number))
}

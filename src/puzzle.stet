// Turns an answer into a puzzle, by blanking circles for as long as one completion is left.
import random { Rng }
import ./mistake { mistake }
import ./rules { Rules, is_answer }
import ./solver { completes }

// How many wrong guesses a pupil may have to follow up, for each circle of the figure.
pub table Level | wrong_guesses: Size {
  easy          | 0
  medium        | 1
  hard          | 20
}

// What's asked of a puzzle. Unless it has some circles to keep blank, any answer will do.
pub data Demand { level: Level, blank: List<Size> = [] }

// For a search that wants every answer. With no blanks, the level makes no difference to it.
pub const no_demand = Demand { level: :hard }

// A circle stays filled if it would take more wrong guesses than this to rule out other totals.
const patience_for_other_totals = 3000

// The solver looks in about this many circles in the time that the search spends one of its effort.
const looks_per_effort = 20

// The order in which circles are blanked decides how many stay, so the best of several is kept.
const attempts = 8

spec fn has_no_other_completion(rules: Rules, clues: [Int?], answer: [Int]) -> Bool {
  every other: List<Int>, total: Int {
    if is_answer(rules, other, total) and completes(other, clues) { other == answer }
  }
}

pub type Puzzle {
  pub readonly rules: Rules,
  pub readonly total: Int,
  pub readonly answer: List<Int>,
  pub readonly clues: List<Int?>,  // The starting number in each circle, or none for a blank.
}
  claim is_answer(@rules, @answer, @total) and completes(@answer, @clues)
  claim has_no_other_completion(@rules, @clues, @answer)
  // There's a starting number, and a blank.
  claim 1 <= @clues.count(clue => clue is not none) < @clues.size

pub spec fn leaves_blank(clues: [Int?], circles: [Size]) -> Bool {
  every circle, clue in clues {
    if circles.has(circle) { clue is none }
  }
}

// Whether a puzzle is fair, and how much of a search's effort it took to find that out.
pub data Verdict { is_fair: Bool, cost: Int }

// Whether the answer makes a fair puzzle with just the demanded circles blank.
pub fn Demand.judge(self, rules: Rules, answer: [Int], total: Int) -> Verdict {
  require answer.size == rules.numbers.size
  claim if @blank.is_empty() { result.is_fair and result.cost == 0 }
  claim if result.is_fair {
    has_no_other_completion(rules, all_but(@blank, answer), answer)
  }

  claim if result.is_fair { all_but(@blank, answer).count(clue => clue is not none) >= 1 }

  if @blank.is_empty() { return Verdict { is_fair: true, cost: 0 } }
  clues = all_but(@blank, answer)
  if not clues.any(clue => clue is not none) { return Verdict { is_fair: false, cost: 0 } }
  judge_clues(rules, answer, total, clues, @level)
}

fn all_but(blank: [Size], answer: [Int]) -> List<Int?> {
  List.filled_by(answer.size, circle => if blank.has(circle) { none } else { some(answer[circle]) })
}

// The demand has to judge the answer fair.
pub fn Puzzle.new(
  rules: Rules,
  answer: [Int],
  total: Int,
  demand: Demand,
  edit rng: Rng,
) -> Puzzle {
  require rules.accepts(answer, total)
  claim result.rules == rules and result.answer == answer and result.total == total
  claim leaves_blank(result.clues, demand.blank)

  if not demand.judge(rules, answer, total).is_fair {
    panic("the answer makes no fair puzzle with these blanks")
  }

  fullest = all_but(demand.blank, answer)
  var best = Puzzle.attempt(rules, answer, total, fullest, demand.level, edit rng)
  for _ in 1..attempts {
    other = Puzzle.attempt(rules, answer, total, fullest, demand.level, edit rng)
    if other.clue_count() < best.clue_count() { best = other }
  }

  best
}

// Checks a puzzle whose starting numbers were chosen already, as in a record.
pub fn Puzzle.checked(rules: Rules, answer: [Int], is_starting: [Bool], effort: Int) -> Puzzle {
  require is_starting.size == answer.size
  claim if succeeds { result.rules == rules and result.answer == answer }
  claim if succeeds {
    every circle, starts in is_starting { starts == (result.clues[circle] is not none) }
  }

  total = rules.total_of(answer) else panic("an answer has a total")
  clues: List<Int?> = List.filled_by(answer.size, circle => if is_starting[circle] {
    some(answer[circle])
  } else {
    none
  })

  clue_count = clues.count(clue => clue is not none)
  if clue_count == 0 {
    fail mistake("the puzzle has no starting number, so mark one with *")
  }

  if clue_count == clues.size { fail mistake("the puzzle has no blank, so remove a *") }

  // Following up a guess looks for each number in each circle. The least patience is what
  // `blank_if_fair` has, so that a puzzle of ours passes with any effort.
  guesses = effort * looks_per_effort / (clues.size * clues.size)
  var patience: Size = max(guesses, patience_for_other_totals)
  if not solver.rules_out_others(rules, answer, clues, none, edit patience) {
    if patience > 0 {
      fail mistake("the starting numbers leave more than one completion")
    }

    fail mistake(
      "can't show that there's one completion, so try a higher --effort, or more starting numbers"
    )
  }

  Puzzle { rules, total, answer, clues }
}

// Blanks more circles, in a random order.
fn Puzzle.attempt(
  rules: Rules,
  answer: [Int],
  total: Int,
  fullest: [Int?],
  level: Level,
  edit rng: Rng,
) -> Puzzle {
  proved require is_answer(rules, answer, total) and completes(answer, fullest)
  proved require has_no_other_completion(rules, fullest, answer)
  proved require fullest.count(clue => clue is not none) >= 1
  claim result.rules == rules and result.answer == answer and result.total == total
  claim keeps_blanks(result.clues, fullest)

  var order: List<Size> = List.filled_by(answer.size, circle => circle)
  rng.shuffle(edit order)
  var clues = copy fullest
  if not clues.has(none) {
    // The first can always go, since one number is left for it.
    prove clues.count(clue => clue is not none) == clues.size
    clues[order[0]] = none
    prove every other: List<Int>, sum: Int {
      if is_answer(rules, other, sum) and completes(other, clues) { other == answer }
    } by {
      prove answer.has(other[order[0]])
    }
  }

  var puzzle = Puzzle { rules, total, answer, clues }
  for circle in order { puzzle.blank_if_fair(circle, level) }
  puzzle
}

spec fn keeps_blanks(clues: [Int?], before: [Int?]) -> Bool {
  clues.size == before.size and every circle, clue in before {
    if clue is none { clues[circle] is none }
  }
}

fn Puzzle.blank_if_fair(edit self, circle: Size, level: Level) {
  claim @rules == old @rules and @answer == old @answer and @total == old @total
  claim keeps_blanks(@clues, old @clues)

  if @clues[circle] is none or @clue_count() == 1 { return }
  var fewer = @clues
  fewer[circle] = none
  if judge_clues(@rules, @answer, @total, fewer, level).is_fair { @clues = fewer }
}

// They're fair if a pupil of this level can find the answer, and no total has another completion.
fn judge_clues(rules: Rules, answer: [Int], total: Int, clues: [Int?], level: Level) -> Verdict {
  claim if result.is_fair { has_no_other_completion(rules, clues, answer) }

  as_pupil = try_solving(rules, answer, clues, total, level.wrong_guesses * clues.size)
  if not as_pupil.is_fair { return as_pupil }
  any_total = try_solving(rules, answer, clues, none, patience_for_other_totals)
  Verdict { is_fair: any_total.is_fair, cost: as_pupil.cost + any_total.cost }
}

fn try_solving(
  rules: Rules,
  answer: [Int],
  clues: [Int?],
  told: Int?,
  wrong_guesses: Size,
) -> Verdict {
  claim if result.is_fair and told is none { has_no_other_completion(rules, clues, answer) }

  var patience = wrong_guesses
  is_fair = solver.rules_out_others(rules, answer, clues, told, edit patience)
  guesses = clues.count(clue => clue is none) + wrong_guesses - patience
  Verdict { is_fair, cost: guesses * clues.size * clues.size / looks_per_effort }
}

pub fn Puzzle.clue_count(self) -> Int { @clues.count(clue => clue is not none) }

// The numbers that are left to place, in the order of the supplied ones.
pub fn Puzzle.bank(self) -> List<Int> {
  // Each supplied number is either filled in or in the bank, and the bank has nothing else.
  claim every number in @rules.numbers { result.has(number) != @clues.has(number) }
  claim every number in result { @rules.numbers.has(number) }

  @rules.numbers.filter(number => not @clues.has(number))
}

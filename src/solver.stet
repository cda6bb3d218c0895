// Solves a puzzle the way that a patient pupil would: take the line with the fewest blanks, and try
// each number from the bank. It has none of the search's algebra, so it's simple enough to prove,
// and the number of wrong guesses that it follows up is a measure of how hard a puzzle is.
import ./rules { Rules, is_answer, line_total }

// A board has the number in each circle, or none where it's blank.
pub spec fn completes(arrangement: [Int], board: [Int?]) -> Bool {
  arrangement.size == board.size and every circle in 0..board.size {
    board[circle] is none or board[circle] == arrangement[circle]
  }
}

// `told` is the total, for a pupil who is told it.
spec fn solves(rules: Rules, board: [Int?], told: Int?, arrangement: [Int], total: Int) -> Bool {
  is_answer(rules, arrangement, total)
    and completes(arrangement, board)
    and (told is none or told == total)
}

// Returns true if it shows that the board has no completion but `answer`. It returns false if it
// finds another, or would have to follow up more wrong guesses than `patience` allows.
pub fn rules_out_others(
  rules: Rules,
  answer: [Int],
  board: [Int?],
  told: Int?,
  edit patience: Size,
) -> Bool {
  require board.size == rules.numbers.size, answer.size == board.size
  claim if result {
    every other: List<Int>, total: Int {
      if solves(rules, board, told, other, total) { other == answer }
    }
  }

  var known = told
  for line in rules.lines {
    invariant every other: List<Int>, total: Int {
      if solves(rules, board, told, other, total) { known is none or known == total }
    }

    sum = total_if_full(line, board) else continue
    if known is some(expected) and sum != expected { return true }
    known = sum
  }

  if not is_on_course(board, answer) {
    if patience == 0 or not board.has(none) { return false }
    patience -= 1
  }

  circle = next_blank(rules, board) else return true
  var next = copy board
  for at, number in rules.numbers {
    invariant every other: List<Int>, total: Int {
      if solves(rules, board, told, other, total) and rules.numbers[..at].has(other[circle]) {
        other == answer
      }
    }

    if board.has(number) { continue }
    next[circle] = number
    if not rules_out_others(rules, answer, next, told, edit patience) { return false }
  }

  true
}

fn total_if_full(line: [Size], board: [Int?]) -> Int? {
  claim if result is some(sum) {
    every other: List<Int> {
      if completes(other, board) { line_total(line, other) == sum }
    }
  }

  var sum = 0
  for circle in line { sum += try board[circle] }

  sum
}

fn is_on_course(board: [Int?], answer: [Int]) -> Bool {
  require answer.size == board.size
  claim if result { completes(answer, board) }

  for circle, entry in board {
    if entry is some(number) and number != answer[circle] { return false }
  }

  true
}

fn next_blank(rules: Rules, board: [Int?]) -> Size? {
  claim if result is some(circle) {
    circle < board.size and board[circle] is none
  } else {
    not board.has(none)
  }

  var choice = board.find(none), fewest = Int.max_value()
  for line in rules.lines {
    blanks = line.count(circle => board[circle] is none)
    if blanks < fewest and line.first_where(circle => board[circle] is none) is some(blank) {
      choice = blank
      fewest = blanks
    }
  }

  choice
}

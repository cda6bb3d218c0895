// A slow and obvious model of the spec, which shares no code with the program's searches.
import random
import ../rules { Rules }

// Tries every order of the numbers, and keeps those whose lines all have one total.
pub fn all_answers(rules: Rules) -> List<List<Int>> {
  orders_of(rules.numbers).filter(order => {
    rules.lines.all(line => line.sum(circle => order[circle]) == total_of(rules, order))
  })
}

pub fn total_of(rules: Rules, answer: [Int]) -> Int { rules.lines[0].sum(circle => answer[circle]) }

pub fn orders_of(numbers: [Int]) -> List<List<Int>> {
  first = numbers.first() else return [[]]
  var orders = List<List<Int>>()
  for shorter in orders_of(numbers[1..]) {
    for at in 0..=shorter.size {
      var order = copy shorter
      order.insert(at, first)
      orders.push(order)
    }
  }

  orders
}

// Up to four lines on up to seven circles, with numbers that are close enough to give many answers.
pub fn random_rules(seed: Int) -> Rules {
  var rng = random.new(seed)
  count = 2 + rng.below(6)
  circles: List<Size> = List.filled_by(count, circle => circle)
  lowest = rng.below(6) - 4
  numbers = rng.sample(List.filled_by(count + 2, step => lowest + step), count).sorted()
  lines =
    List.filled_by(1 + rng.below(4), _ => rng.sample(circles, 2 + rng.below(min(3, count - 1))))
  Rules { lines, numbers }
}

// The answers that have these starting numbers. It's for figures that have too many orders to try,
// and so it drops an order as soon as two full lines differ.
pub fn all_completions(rules: Rules, clues: [Int?]) -> List<List<Int>> {
  var blanks = List<Size>(), board = copy clues, found = List<List<Int>>()
  for circle in rules.lines.flat_map(line => line) + List.filled_by(clues.size, at => Size(at)) {
    if clues[circle] is none { blanks.push_unique(circle) }
  }

  complete(rules, blanks, edit board, edit found)
  found
}

fn complete(rules: Rules, blanks: [Size], edit board: List<Int?>, edit found: List<List<Int>>) {
  var total: Int? = none
  for line in rules.lines {
    if line.any(circle => board[circle] is none) { continue }
    sum = line.sum(circle => board[circle] else panic("the line is full"))
    if total is some(other) and other != sum { return }
    total = sum
  }

  circle = blanks.first() else return found.push(board.filter_map(number => number))
  for number in rules.numbers {
    if board.has(number) { continue }
    board[circle] = number
    complete(rules, blanks[1..], edit board, edit found)
    board[circle] = none
  }
}

// How many answers each possible total has.
pub fn answer_counts(rules: Rules) -> Map<Int, Int> {
  var counts = Map<Int, Int>()
  for answer in all_completions(rules, rules.numbers.map(_ => none)) {
    counts.increment(total_of(rules, answer))
  }

  counts
}

// Up to nine lines on eight to eleven circles. Lines drawn at random would hardly ever have an
// answer, so these are chosen among the ones that have the same total in a random arrangement.
pub fn larger_rules(seed: Int) -> Rules {
  var rng = random.new(seed)
  count = 8 + rng.below(4)
  (lowest, step) = (rng.below(12) - 8, if rng.chance(0.3) { 1 + rng.below(50_000_000) } else { 1 })
  var planted = rng.sample(List.filled_by(count + 3, at => (lowest + at) * step), count)
  rng.shuffle(edit planted)

  circles: List<Size> = List.filled_by(count, circle => circle)
  loop {
    drawn = List.filled_by(400, _ => rng.sample(circles, 2 + rng.below(4)).sorted())
    total = drawn[0].sum(circle => planted[circle])
    fitting = Set.of(drawn.filter(line => line.sum(circle => planted[circle]) == total)).keys()
    lines = copy fitting.first_items(count - 4 + rng.below(3))
    if lines.size >= count - 4 {
      return Rules { lines: lines.sorted_by(line => line.size), numbers: planted.sorted() }
    }
  }
}

test "dropping an order early loses no answer" (seed: Int) {
  rules = random_rules(seed)
  expect all_completions(rules, rules.numbers.map(_ => none)).sorted()
    == all_answers(rules).sorted()
}

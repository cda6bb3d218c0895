// A slow and obvious model of the spec, which shares no code with the program's searches.
import random
import ./rules { Rules }

// Tries every order of the numbers, and keeps those whose lines all have one total.
pub fn all_answers(rules: Rules) -> List<List<Int>> {
  orders_of(rules.numbers).filter(order => {
    rules.lines.all(line => line.sum(circle => order[circle]) == total_of(rules, order))
  })
}

pub fn total_of(rules: Rules, answer: [Int]) -> Int { rules.lines[0].sum(circle => answer[circle]) }

fn orders_of(numbers: [Int]) -> List<List<Int>> {
  first = numbers.first() else return [[]]
  var orders = List<List<Int>>()
  for shorter in orders_of(numbers[1..]) {
    for at in 0..=shorter.size {
      var order = copy shorter
      order.insert(at, first)
      orders.push(order)
    }
  }

  orders
}

// Up to four lines on up to seven circles, with numbers that are close enough to give many answers.
pub fn random_rules(seed: Int) -> Rules {
  var rng = random.new(seed)
  count = 2 + rng.below(6)
  circles: List<Size> = List.filled_by(count, circle => circle)
  lowest = rng.below(6) - 4
  numbers = rng.sample(List.filled_by(count + 2, step => lowest + step), count).sorted()
  lines =
    List.filled_by(1 + rng.below(4), _ => rng.sample(circles, 2 + rng.below(min(3, count - 1))))
  Rules { lines, numbers }
}

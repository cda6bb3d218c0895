// What the empty circles of an equation could add up to. The search drops whatever is out of reach,
// so it would lose answers if these bounds were ever too tight.
part proofs/sum_bounds

import ./equations { common_factor, is_multiple, last_weight, weighted_sum, is_linear }

// The weights of the circles that an equation still lacks, as sizes from the largest down.
pub data Unfilled { added: List<Int>, subtracted: List<Int>, common_factor: Int }

pub spec fn rises(numbers: [Int]) -> Bool {
  every i in 0..numbers.size {
    every j in 0..i { numbers[j] < numbers[i] }
  }
}

// The numbers are all different, and each circle that has a weight gets an unused one.
pub spec fn is_drawn_from(unused: [Int], weights: [Int], numbers: [Int]) -> Bool {
  numbers.size == weights.size
    and numbers.all_distinct(number => number)
    and every circle, weight in weights { weight == 0 or unused.has(numbers[circle]) }
}

pub spec fn Unfilled.least(self, unused: [Int]) -> Int {
  weighted_sum(@added, unused) - weighted_sum(@subtracted, unused.reversed())
}

pub spec fn Unfilled.most(self, unused: [Int]) -> Int {
  weighted_sum(@added, unused.reversed()) - weighted_sum(@subtracted, unused)
}

// No way of filling circles that have these weights is out of reach.
pub spec fn Unfilled.covers(self, weights: [Int]) -> Bool {
  opaque
  every numbers: List<Int>, unused: List<Int> {
    if rises(unused) and is_drawn_from(unused, weights, numbers) {
      @least(unused) <= weighted_sum(weights, numbers) <= @most(unused)
        and is_multiple(weighted_sum(weights, numbers), @common_factor)
    }
  }
}

// There's a weight for each circle of the figure, which is 0 unless it's unfilled.
pub fn Unfilled.of(weights: [Int]) -> Unfilled {
  claim result.covers(weights)

  opposites = weights.map(weight => -weight)
  (adding, subtracting) = (heaviest_first(weights), heaviest_first(opposites))
  unfilled = Unfilled {
    added: adding.map(circle => weights[circle]),
    subtracted: subtracting.map(circle => opposites[circle]),
    common_factor: common_factor(weights),
  }

  prove every numbers: List<Int>, unused: List<Int> {
    if rises(unused) and is_drawn_from(unused, weights, numbers) {
      unfilled.least(unused) <= weighted_sum(weights, numbers) <= unfilled.most(unused)
        and is_multiple(weighted_sum(weights, numbers), unfilled.common_factor)
    }
  } by {
    positive_part_is_in_reach(adding, weights, numbers, unused)
    positive_part_is_in_reach(subtracting, opposites, numbers, unused)
    splits_by_sign(weights, opposites, numbers)
    sum_is_multiple(weights, numbers, unfilled.common_factor)
  }

  unfilled
}

// The circles whose weights are above 0.
fn heaviest_first(weights: [Int]) -> List<Int> {
  claim is_heaviest_first(result, weights)

  var circles = List<Int>()
  for circle, weight in weights {
    invariant circles == range_list(0, circle).filter(each => (weights.get(each) else 0) > 0)

    if weight > 0 { circles.push(circle) }
  }

  circles.sort_by(circle => -weights[circle])
  circles
}

pub fn Unfilled.count(self) -> Int { @added.size + @subtracted.size }

// The least and the most that these circles can add up to, from these numbers in rising order.
pub fn Unfilled.reach(self, unused: [Int]) -> (Int, Int) {
  claim result.0 == @least(unused) and result.1 == @most(unused)

  var least = 0, most = 0
  for at, weight in @added {
    invariant least == weighted_sum(@added[..at], unused)
    invariant most == weighted_sum(@added[..at], unused.reversed())

    proof last_weight(@added[..at + 1], unused)
    least += weight * unused[at]
    most += weight * unused[unused.size - 1 - at]
  }

  for at, weight in @subtracted {
    invariant least
      == weighted_sum(@added, unused) - weighted_sum(@subtracted[..at], unused.reversed())
    invariant most
      == weighted_sum(@added, unused.reversed()) - weighted_sum(@subtracted[..at], unused)

    least -= weight * unused[unused.size - 1 - at]
    most -= weight * unused[at]
  }

  (least, most)
}

pub fn Unfilled.divides(self, amount: Int) -> Bool {
  claim if is_multiple(amount, @common_factor) { result }

  @common_factor <= 1 or amount % @common_factor == 0
}

// The rearrangement inequality: a weighted sum is least when the heaviest weights get the least
// numbers, and most when they get the greatest.
part of sum_bounds

spec fn picked(circles: [Int], values: [Int]) -> [Int] {
  circles.map(circle => values.get(circle) else 0)
}

spec fn negated(values: [Int]) -> [Int] { values.map(value => -value) }

spec fn is_heaviest_first(circles: [Int], weights: [Int]) -> Bool {
  is_permutation(
    circles,
    range_list(0, weights.size).filter(each => (weights.get(each) else 0) > 0),
  )
    and every at in 1..circles.size {
      (weights.get(circles[at - 1]) else 0) >= (weights.get(circles[at]) else 0)
    }
}

spec fn positive_part(weights: [Int], numbers: [Int]) -> Int {
  range_list(0, weights.size).sum(at => {
    if (weights.get(at) else 0) > 0 {
      (weights.get(at) else 0) * (numbers.get(at) else 0)
    } else {
      0
    }
  })
}

proof fn splits_by_sign(weights: [Int], opposites: [Int], numbers: [Int]) {
  require opposites.size == weights.size, every at, weight in weights { opposites[at] == -weight }
  claim weighted_sum(weights, numbers)
    == positive_part(weights, numbers) - positive_part(opposites, numbers)
}

proof fn sum_is_multiple(weights: [Int], numbers: [Int], factor: Int) {
  require every weight in weights { is_multiple(weight, factor) }
  claim is_multiple(weighted_sum(weights, numbers), factor)

  parts = weights.map(weight => if factor == 0 { 0 } else { weight / factor })
  is_linear(parts, factor, parts, 0, weights, numbers)
}

// Different unused numbers add up to at least as much as the same count of the least ones.
proof fn least_add_up_to_least(chosen: [Int], unused: [Int]) {
  require rises(unused), chosen.all_distinct(x => x), every x in chosen { unused.has(x) }
  decreases unused.size
  claim chosen.size <= unused.size and unused[..chosen.size].sum() <= chosen.sum()

  if unused.last() is some(greatest) {
    rest = unused[..unused.size - 1]
    if chosen.find(greatest) is some(at) {
      least_add_up_to_least(chosen.without(at), rest)
    } else {
      least_add_up_to_least(chosen, rest)
    }
  }
}

proof fn falling_weights_favor_least(sizes: [Int], chosen: [Int], unused: [Int], floor: Int) {
  require rises(unused), chosen.all_distinct(x => x), every x in chosen { unused.has(x) }
  require sizes.size == chosen.size, every at in 1..sizes.size { sizes[at - 1] >= sizes[at] }
  require floor >= 0, sizes.size == 0 or sizes[sizes.size - 1] >= floor
  decreases sizes.size
  claim chosen.size <= unused.size
    and weighted_sum(sizes, chosen) - weighted_sum(sizes, unused)
      >= floor * (chosen.sum() - unused[..chosen.size].sum())

  least_add_up_to_least(chosen, unused)
  if sizes.size > 0 {
    last = sizes.size - 1
    falling_weights_favor_least(sizes[..last], chosen[..last], unused, sizes[last])
    last_weight(sizes, chosen)
    last_weight(sizes, unused)
    prove weighted_sum(sizes[..last], chosen[..last]) == weighted_sum(sizes[..last], chosen)
  }
}

proof fn sum_is_negated(weights: [Int], numbers: [Int]) {
  claim weighted_sum(weights, negated(numbers)) == -weighted_sum(weights, numbers)
}

proof fn sum_of_picked(circles: [Int], weights: [Int], numbers: [Int]) {
  decreases circles.size
  claim weighted_sum(picked(circles, weights), picked(circles, numbers))
    == circles.sum(at => (weights.get(at) else 0) * (numbers.get(at) else 0))

  if circles.size > 0 {
    fewer = circles[..circles.size - 1]
    sum_of_picked(fewer, weights, numbers)
  }
}

proof fn positive_part_is_in_reach(circles: [Int], weights: [Int], numbers: [Int], unused: [Int]) {
  require is_heaviest_first(circles, weights),
    rises(unused),
    is_drawn_from(unused, weights, numbers)
  claim weighted_sum(picked(circles, weights), unused) <= positive_part(weights, numbers)
  claim positive_part(weights, numbers) <= weighted_sum(picked(circles, weights), unused.reversed())

  sizes = picked(circles, weights)
  chosen = picked(circles, numbers)
  positive = range_list(0, weights.size).filter(each => (weights.get(each) else 0) > 0)
  prove weighted_sum(sizes, chosen) == positive_part(weights, numbers) by {
    sum_of_picked(circles, weights, numbers)
  }

  prove circles.all_distinct(x => x) by { permutation_distinct(circles, positive, x => x) }
  prove every circle in circles { 0 <= circle < weights.size and weights[circle] > 0 }

  prove chosen.all_distinct(x => x) and every x in chosen { unused.has(x) }
  falling_weights_favor_least(sizes, chosen, unused, 0)

  // The most is the least, with every number negated.
  mirror = negated(unused.reversed())
  prove every x in negated(chosen) { mirror.has(x) }

  falling_weights_favor_least(sizes, negated(chosen), mirror, 0)
  sum_is_negated(sizes, chosen)
}

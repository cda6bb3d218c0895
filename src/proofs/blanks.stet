// The rearrangement inequality: a weighted sum is least when the heaviest weights get the least
// numbers, and most when they get the greatest.
part of blanks

spec fn picked(circles: [Int], values: [Int]) -> [Int] {
  circles.map(circle => values.get(circle) else 0)
}

spec fn negated(values: [Int]) -> [Int] { values.map(value => -value) }

spec fn is_heaviest_first(circles: [Int], weights: [Int]) -> Bool {
  is_permutation(
    circles,
    range_list(0, weights.size).filter(each => (weights.get(each) else 0) > 0),
  )
    and every at in 1..circles.size {
      (weights.get(circles[at - 1]) else 0) >= (weights.get(circles[at]) else 0)
    }
}

spec fn positive_part(weights: [Int], numbers: [Int]) -> Int {
  range_list(0, weights.size).sum(at => {
    if (weights.get(at) else 0) > 0 {
      (weights.get(at) else 0) * (numbers.get(at) else 0)
    } else {
      0
    }
  })
}

proof fn splits_by_sign(weights: [Int], opposites: [Int], numbers: [Int]) {
  require opposites.size == weights.size, every at, weight in weights { opposites[at] == -weight }
  claim weighted_sum(weights, numbers)
    == positive_part(weights, numbers) - positive_part(opposites, numbers)
}

proof fn sum_is_multiple(weights: [Int], numbers: [Int], factor: Int) {
  require every weight in weights { is_multiple(weight, factor) }
  claim is_multiple(weighted_sum(weights, numbers), factor)

  parts = weights.map(weight => if factor == 0 { 0 } else { weight / factor })
  is_linear(parts, factor, parts, 0, weights, numbers)
  product_is_multiple(weighted_sum(parts, numbers), factor)
}

// Different unused numbers add up to at least as much as the same count of the least ones.
proof fn least_add_up_to_least(chosen: [Int], unused: [Int]) {
  require rises(unused), chosen.all_distinct(x => x), every x in chosen { unused.has(x) }
  decreases unused.size
  claim chosen.size <= unused.size and unused[..chosen.size].sum() <= chosen.sum()

  if unused.last() is some(greatest) {
    rest = unused[..unused.size - 1]
    if chosen.find(greatest) is some(at) {
      distinct_without(chosen, at, x => x)
      least_add_up_to_least(chosen.without(at), rest)
      prove unused[..chosen.size].sum() == rest[..chosen.size - 1].sum() + unused[chosen.size - 1]
    } else {
      least_add_up_to_least(chosen, rest)
    }
  } else if chosen.size > 0 {
    prove unused.has(chosen[0])
  }
}

proof fn falling_weights_favor_least(sizes: [Int], chosen: [Int], unused: [Int], floor: Int) {
  require rises(unused), chosen.all_distinct(x => x), every x in chosen { unused.has(x) }
  require sizes.size == chosen.size, every at in 1..sizes.size { sizes[at - 1] >= sizes[at] }
  require floor >= 0, sizes.size == 0 or sizes[sizes.size - 1] >= floor
  decreases sizes.size
  claim chosen.size <= unused.size
    and weighted_sum(sizes, chosen) - weighted_sum(sizes, unused)
      >= floor * (chosen.sum() - unused[..chosen.size].sum())

  least_add_up_to_least(chosen, unused)
  if sizes.size > 0 {
    last = sizes.size - 1
    falling_weights_favor_least(sizes[..last], chosen[..last], unused, sizes[last])
    last_weight(sizes, chosen)
    last_weight(sizes, unused)
    sum_same(
      range_list(0, last),
      at => (sizes[..last].get(at) else 0) * (chosen.get(at) else 0),
      at => (sizes[..last].get(at) else 0) * (chosen[..last].get(at) else 0),
    )
    prove weighted_sum(sizes[..last], chosen[..last]) == weighted_sum(sizes[..last], chosen)
    excess = chosen.sum() - unused[..chosen.size].sum()
    prove excess == chosen[..last].sum() - unused[..last].sum() + chosen[last] - unused[last]
    prove weighted_sum(sizes, chosen) - weighted_sum(sizes, unused) >= sizes[last] * excess
    prove sizes[last] * excess >= floor * excess
  }
}

proof fn sum_is_negated(weights: [Int], numbers: [Int]) {
  claim weighted_sum(weights, negated(numbers)) == -weighted_sum(weights, numbers)

  sum_scaled(
    range_list(0, weights.size),
    -1,
    at => (weights.get(at) else 0) * (numbers.get(at) else 0),
    at => (weights.get(at) else 0) * (negated(numbers).get(at) else 0),
  )
}

proof fn sum_of_picked(circles: [Int], weights: [Int], numbers: [Int]) {
  decreases circles.size
  claim weighted_sum(picked(circles, weights), picked(circles, numbers))
    == circles.sum(at => (weights.get(at) else 0) * (numbers.get(at) else 0))

  if circles.size > 0 {
    fewer = circles[..circles.size - 1]
    sum_of_picked(fewer, weights, numbers)
    last_weight(picked(circles, weights), picked(circles, numbers))
    prove picked(circles, weights)[..fewer.size] == picked(fewer, weights)
    sum_same(
      range_list(0, fewer.size),
      at => (picked(fewer, weights).get(at) else 0) * (picked(circles, numbers).get(at) else 0),
      at => (picked(fewer, weights).get(at) else 0) * (picked(fewer, numbers).get(at) else 0),
    )
  }
}

proof fn positive_part_is_in_reach(circles: [Int], weights: [Int], numbers: [Int], unused: [Int]) {
  require is_heaviest_first(circles, weights),
    rises(unused),
    is_drawn_from(unused, weights, numbers)
  claim weighted_sum(picked(circles, weights), unused) <= positive_part(weights, numbers)
  claim positive_part(weights, numbers) <= weighted_sum(picked(circles, weights), unused.reversed())

  sizes = picked(circles, weights)
  chosen = picked(circles, numbers)
  positive = range_list(0, weights.size).filter(each => (weights.get(each) else 0) > 0)
  prove weighted_sum(sizes, chosen) == positive_part(weights, numbers) by {
    sum_of_picked(circles, weights, numbers)
    permutation_sum(circles, positive, at => (weights.get(at) else 0) * (numbers.get(at) else 0))
    filter_sum(
      range_list(0, weights.size),
      each => (weights.get(each) else 0) > 0,
      at => (weights.get(at) else 0) * (numbers.get(at) else 0),
    )
  }

  prove circles.all_distinct(x => x) by { permutation_distinct(circles, positive, x => x) }
  prove every circle in circles { 0 <= circle < weights.size and weights[circle] > 0 } by {
    permutation_has_same_items(circles, positive)
  }

  prove chosen.all_distinct(x => x) and every x in chosen { unused.has(x) }
  falling_weights_favor_least(sizes, chosen, unused, 0)

  // The most is the least, with every number negated.
  mirror = negated(unused.reversed())
  prove every x in negated(chosen) { mirror.has(x) } by {
    prove unused.has(-x)
    if unused.find(-x) is some(at) { prove mirror[unused.size - 1 - at] == x }
  }

  falling_weights_favor_least(sizes, negated(chosen), mirror, 0)
  sum_is_negated(sizes, chosen)
  sum_is_negated(sizes, unused.reversed())
}

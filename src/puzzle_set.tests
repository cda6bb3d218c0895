import ./testing/brute_force { all_answers, all_completions, total_of }
import ./testing/samples { figure_of, rules_of }
import ./totals

fn set_of(
  name: Str,
  count: Size,
  seed: Int = 1,
  effort: Int = 100_000_000,
  used: Answers = Set(),
  level: puzzle.Level = :easy,
  blank: [Size] = [],
) -> PuzzleSet {
  rules = rules_of(name)
  request = Request {
    totals: totals.candidates(Plan.new(rules, [])),
    count,
    demand: Demand { level, blank },
    seed,
    effort,
  }

  make(rules, symmetry.find_all(figure_of(name)), request, used)
}

// Reads the answer's numbers around the edge of the figure, from its least number, in the direction
// that gives the lesser list. So it's the same for turned and reflected copies, and for no others.
fn necklace(answer: [Int], edge: [Size]) -> List<Int> {
  var readings = List<List<Int>>()
  for start in 0..edge.size {
    readings.push(List.filled_by(edge.size, step => answer[edge[(start + step) % edge.size]]))
    readings.push(readings[readings.size - 1].reversed())
  }

  readings.min() else panic("an edge has circles")
}

test "a set can have every different answer, and no more" (seed: u8) {
  // A wheel with 1 to 7 has three hubs, each with 48 answers in 12 positions.
  wheels = set_of("wheel-6", 12, seed).puzzles
  expect Set.of(wheels.map(each => necklace(each.answer, [0, 1, 2, 3, 4, 5]))).size == 12
  expect set_of("wheel-6", 13, seed) fails TooFew {
    found: 12,
    is_certain: true,
    some_are_used: false,
    some_are_unfair: false,
  }

  triangles = set_of("triangle-3", 4, seed).puzzles
  expect triangles.map(each => each.total).sorted() == [9, 10, 11, 12]
  expect set_of("triangle-3", 5, seed) fails TooFew {
    found: 4,
    is_certain: true,
    some_are_used: false,
    some_are_unfair: false,
  }
}

test "all 80 six-pointed stars differ around their tips" {
  stars = set_of("star-6", 80).puzzles
  edge: List<Size> = [0, 6, 1, 7, 2, 8, 3, 9, 4, 10, 5, 11]
  expect Set.of(stars.map(each => necklace(each.answer, edge))).size == 80
}

test "a set spreads over the totals" {
  expect set_of("triangle-4", 5).puzzles.map(each => each.total).sorted() == [17, 19, 20, 21, 23]
}

test "a search that gives up doesn't say that there are no answers" {
  expect set_of("star-5", 1) fails TooFew {
    found: 0,
    is_certain: true,
    some_are_used: false,
    some_are_unfair: false,
  }

  expect set_of("star-6", 1, effort: 5) fails TooFew {
    found: 0,
    is_certain: false,
    some_are_used: false,
    some_are_unfair: false,
  }
}

test "a turned or reflected answer isn't added" {
  var set = set_of("star-6", 1), rng = random.new(1)
  copied = symmetry.apply(set.symmetries[each(0..12)], set.puzzles[0].answer)
  expect not set.add(Puzzle.new(set.rules, copied, 26, Demand { level: :easy }, edit rng))
}

test "sets in a row can have every different answer, and none twice" (seed: u8) {
  var used = Set<List<Int>>(), seen = Set<List<Int>>()
  for count in [5, 5, 2] {
    set = set_of("wheel-6", Size(count), seed, used: used)
    for each in set.puzzles {
      seen.add(necklace(each.answer, [0, 1, 2, 3, 4, 5]))
      for move in set.symmetries { used.add(symmetry.apply(move, each.answer)) }
    }

    found = set_of("wheel-6", 13 - seen.size, seed, used: used).puzzles.size catch TooFew(e) {
      expect e.is_certain and e.some_are_used
      e.found
    }

    expect found == 12 - seen.size
  }

  expect seen.size == 12
}

test "with blanks, a set can have every answer that's fair in some position, and no more" {
  (name, edge) = each(("wheel-6", [0, 1, 2, 3, 4, 5]), ("triangle-3", [0, 3, 1, 4, 2, 5]))
  rules = rules_of(name)
  circles: List<Size> = List.filled_by(rules.numbers.size, circle => circle)
  (answers, around) = (all_answers(rules), edge.map(circle => Size(circle)))

  for choice in 0..1 << circles.size {
    blank = circles.filter(circle => ((choice >> circle) & 1) == 1)
    fair = answers.filter(answer => {
      answers.count(other => circles.all(at => blank.has(at) or other[at] == answer[at])) == 1
    })

    // A necklace doesn't tell a triangle's corners from its sides, but the total does.
    expected = Set.of(fair.map(answer => (total_of(rules, answer), necklace(answer, around))))
    puzzles = set_of(name, expected.size, choice, level: :hard, blank: blank).puzzles
    expect Set.of(puzzles.map(each => (each.total, necklace(each.answer, around)))) == expected
    expect puzzles.all(each => blank.all(circle => each.clues[circle] is none))
    expect puzzles.all(each => all_completions(rules, each.clues) == [each.answer])

    found = set_of(name, 99, choice, level: :hard, blank: blank).puzzles.size catch TooFew(e) {
      expect e.is_certain
      e.found
    }

    expect found == expected.size
  }
}

test "passing over unfair answers uses up the effort" {
  // These two circles are on just the same line, so their numbers could always be swapped.
  expect set_of("triangle-8", 1, effort: 1_000_000, blank: [3, 4]) fails TooFew {
    found: 0,
    is_certain: false,
    some_are_used: false,
    some_are_unfair: false,
  }
}

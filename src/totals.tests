import ./numbers
import ./symmetry
import ./testing/brute_force { all_answers, answer_counts, larger_rules, random_rules, total_of }
import ./testing/samples { figure_of, rules_of, square }

fn surveyed(plan: Plan, enough: Size, effort: Int) -> Text {
  report(survey(plan, candidates(plan), enough, effort), numbers.parse("1", 1).notation)
}

test "the totals and their counts are those from trying every order" (seed: Int) {
  rules = random_rules(seed)
  plan = Plan.new(rules, [])
  var expected = Map<Int, Int>()
  for answer in all_answers(rules) { expected.increment(total_of(rules, answer)) }

  tallies = survey(plan, candidates(plan), 10_000, 1_000_000_000)
  expect tallies.all(tally => tally.is_complete)
  expect Map.of(tallies.filter(tally => tally.found > 0), tally => (tally.total, Int(tally.found)))
    == expected
}

test "each answer is counted once for all of its turns and reflections" {
  name = each("triangle-3", "wheel-4", "wheel-6", "around A B C D radius 1\nline A B\nline C D")
  symmetries = symmetry.find_all(figure_of(name))
  plan = Plan.new(rules_of(name), symmetries)
  tallies = survey(plan, candidates(plan), 10_000, 1_000_000_000)
  expect tallies.sum(tally => tally.found) * symmetries.size == all_answers(plan.rules).size
}

// Each count is multiplied by `copies`.
fn full_counts(plan: Plan, copies: Int) -> Map<Int, Int> {
  tallies = survey(plan, candidates(plan), 1_000_000, 1_000_000_000)
  expect tallies.all(tally => tally.is_complete)
  Map.of(tallies.filter(tally => tally.found > 0), tally => (tally.total, tally.found * copies))
}

test "figures of up to eleven circles and nine lines have the model's totals and counts" (
  seed: Int,
) {
  set_time_limit(120s)
  rules = larger_rules(seed)
  expected = answer_counts(rules)
  expect not expected.is_empty()
  expect full_counts(Plan.new(rules, []), 1) == expected
}

test "leaving out turned copies loses no total of a classic figure, with any numbers" (seed: Int) {
  set_time_limit(120s)
  var rng = random.new(seed)
  names: List<Text> = ["star-5", "wheel-8", "triangle-4", square(3)]
  figure = figure_of(rng.choice(names) else panic("there are some"))
  count = figure.circles.size
  rules = figure.rules(rng.sample(List.filled_by(count + 2, at => at - 3), count).sorted())
  symmetries = symmetry.find_all(figure)
  expect full_counts(Plan.new(rules, symmetries), symmetries.size) == answer_counts(rules)
}

test "a count that was cut short says so, and a search that was isn't called impossible" {
  plan = Plan.new(rules_of("star-6"), [])
  expect surveyed(plan, 5, 1_000_000).contains("\n   26  5 or more\n")
  expect surveyed(plan, 5, 1)
    == "Undecided, so try a higher --effort: 26\nNo other total is possible.\n"
}

test "the report lists just the possible totals, and names each that's undecided" (
  tallies: List<Tally>,
) {
  rows =
    report(tallies, numbers.parse("1", 1).notation).lines().map(row => row.words().list().join(" "))
  var expected = List<Text>(), undecided = List<Text>()
  for tally in tallies {
    left = (tally.found - tally.used).with_commas()
    match (tally.found > 0, tally.is_complete) {
      (true, true) => expected.push("{tally.total} {left}")
      (true, false) => expected.push("{tally.total} {left} or more")
      (false, false) => undecided.push("{tally.total}")
      (false, true) => {}
    }
  }

  if not expected.is_empty() {
    expected.insert(0, "Total Answers, not counting turns and reflections")
  }

  if not undecided.is_empty() {
    expected.push("Undecided, so try a higher --effort: {undecided.join(", ")}")
  }

  expected.push(
    if expected.is_empty() { "No total is possible." } else { "No other total is possible." }
  )
  expect rows == expected
}

test "each used answer takes one from its total's count, before that's cut off" (seed: Int) {
  var rng = random.new(seed), used = Set<List<Int>>()
  symmetries = symmetry.find_all(figure_of("wheel-6"))
  plan = Plan.new(rules_of("wheel-6"), symmetries)
  answers = all_answers(plan.rules)
  for answer in rng.sample(answers, rng.below(25)) {
    for move in symmetries { used.add(symmetry.apply(move, answer)) }
  }

  enough = 1 + rng.below(5)
  tallies = survey(plan, candidates(plan), enough, 1_000_000_000, used)
  expect tallies.filter(tally => tally.found > 0).map(tally => tally.total) == [10, 12, 14]
  for tally in tallies {
    left =
      answers.count(each => total_of(plan.rules, each) == tally.total and not used.has(each)) / 12
    expect tally.unused() == min(left, enough) and tally.is_complete == (left < enough)
  }
}

test "a total that has a used answer is possible, even if the effort runs out" {
  plan = Plan.new(rules_of("star-6"), [])
  answer: List<Int> = [2, 10, 8, 5, 11, 6, 9, 7, 4, 3, 12, 1]
  tallies = survey(plan, [26], 5, 1, Set.of([answer]))
  expect report(tallies, numbers.parse("1", 1).notation, has_record: true) == """
    Total  Answers left, not counting turns and reflections
       26  0 or more
    No other total is possible.

    """
}

// Works out which line totals are possible, and how many different answers each has.
part proofs/totals

import random
import ./mistake { mistake }
import ./numbers { Notation }
import ./plan { Plan, has_kept_answer }
import ./rules { Rules, has_answer, is_answer, same_members }
import ./search { Answers }

// Each of these takes memory and a search of its own.
const max_sums = 2_000_000

// If it isn't complete, the total may have more answers than were found. Those that were found
// include all the `used` ones, which a record has.
pub data Tally { total: Int, found: Size, used: Size, is_complete: Bool } where used <= found

fn Tally.unused(self) -> Int { @found - @used }

// A total is called possible only if it has an answer, and impossible only if it has none.
pub spec fn Tally.is_true_of(self, rules: Rules) -> Bool {
  opaque
  if @found > 0 {
    has_answer(rules, @total)
  } else {
    not (@is_complete and has_answer(rules, @total))
  }
}

// The totals that are worth a search, in rising order. No other total has an answer.
pub fn candidates(plan: Plan) -> List<Int> {
  claim if succeeds {
    every total: Int {
      if has_answer(plan.rules, total) { result.has(total) }
    }
  }

  line = plan.rules.lines.min_by(each => each.size) else panic("rules have a line")
  (length, numbers) = (line.size, plan.rules.numbers)

  // sums[n] has the sums of n different numbers, among those that the loop has reached.
  var sums = List.filled(length + 1, Set<Int>())
  sums[0].add(0)
  for at, number in numbers {
    invariant every answer: List<Int> { has_sum_of(sums, on_line(numbers[..at], line, answer)) }

    spec before = sums
    add_to_each(edit sums, number)
    prove every answer: List<Int> {
      has_sum_of(sums, on_line(numbers[..at + 1], line, answer))
    } by {
      prove has_sum_of(before, on_line(numbers[..at], line, answer))
      one_more_number(numbers, at, line, answer)
    }

    if sums.sum(set => set.size) > max_sums {
      fail mistake("these numbers have too many different sums to try, so choose one with --total")
    }
  }

  prove every answer: List<Int>, total: Int {
    if is_answer(plan.rules, answer, total) { sums[length].has(total) }
  } by {
    whole_line(plan.rules, line, answer, total)
  }

  var allowed = List<Int>()
  for total in sums[length] {
    if plan.allows(total) { allowed.push(total) }
  }

  allowed.sorted()
}

// Keeps every sum, and adds the ones that have this number too.
fn add_to_each(edit sums: List<Set<Int>>, number: Int) {
  require sums.size > 0
  claim sums.size == (old sums).size
  claim every count, set in old sums {
    every sum in set {
      sums[count].has(sum) and (count + 1 == sums.size or sums[count + 1].has(sum + number))
    }
  }

  for count in reverse 0..sums.size - 1 {
    longer = sums[count].map(sum => sum + number)
    sums[count + 1].extend(longer)
  }
}

// Searches each total until it's exhausted, or has `enough` unused answers, or the effort is spent.
// The totals take short turns that grow, so that neither a hard total nor an unlucky start holds up
// the rest.
pub fn survey(
  plan: Plan,
  totals: [Int],
  enough: Size,
  effort: Int,
  used: Answers = Set(),
) -> List<Tally> {
  claim result.size == totals.size
  claim every index, tally in result {
    tally.total == totals[index] and tally.is_true_of(plan.rules)
  }

  var answers = kept_by_total(plan, totals, used)
  var tallies = List.filled_by(totals.size, index => {
    known = answers[index].size
    Tally { total: totals[index], found: known, used: known, is_complete: false }
  })

  var rng = random.new(0), left = effort, turn = search.first_turn
  while left > 0 and tallies.any(tally => tally.is_open(enough)) {
    invariant are_sound(tallies, answers, totals, plan.rules)

    for index, total in totals {
      invariant are_sound(tallies, answers, totals, plan.rules)

      if left <= 0 or not tallies[index].is_open(enough) { continue }
      edit met = answers[index]
      wanted = tallies[index].used + enough
      ending = search.take_turn(plan, total, turn, edit rng, edit left, edit met, wanted)
      tally = Tally { ..tallies[index], found: met.size, is_complete: ending is :exhausted }
      prove are_answers(met, plan.rules, total)
      prove tally.is_true_of(plan.rules) by {
        if met.size > 0 { prove is_answer(plan.rules, met.keys()[0], total) }
        prove if has_answer(plan.rules, total) { has_kept_answer(plan.rules, plan.steps, total) }
      }

      if not tally.is_open(enough) { met = Set() }
      tallies[index] = tally
    }

    turn = search.next_turn(turn)
  }

  tallies
}

// For each total, those of these answers that a search by the plan would meet.
fn kept_by_total(plan: Plan, totals: [Int], answers: Answers) -> List<Answers> {
  claim result.size == totals.size
  claim every index, total in totals { are_answers(result[index], plan.rules, total) }

  var kept = List.filled(totals.size, Set<List<Int>>())
  for answer in answers {
    if not plan.keeps(answer) { continue }
    total = plan.rules.total_of(answer) else panic("an answer has a total")
    if totals.find(total) is some(index) { kept[index].add(answer) }
  }

  kept
}

fn Tally.is_open(self, enough: Size) -> Bool { not @is_complete and @unused() < enough }

// Unless `tried_all`, the tallies are for one chosen total.
pub fn report(
  tallies: [Tally],
  notation: Notation,
  tried_all: Bool = true,
  has_record: Bool = false,
) -> Text {
  var text = ""
  possible = tallies.filter(tally => tally.found > 0)
  if not possible.is_empty() {
    heading = if has_record { "Answers left" } else { "Answers" }
    text.add("Total  {heading}, not counting turns and reflections\n")
  }

  for tally in possible {
    more = if tally.is_complete { "" } else { " or more" }
    text.add("{notation.write(tally.total).pad_start(5)}  {tally.unused().with_commas()}{more}\n")
  }

  undecided = tallies.filter(tally => tally.found == 0 and not tally.is_complete)
  if not undecided.is_empty() {
    listed = undecided.map(tally => notation.write(tally.total)).join(", ")
    text.add("Undecided, so try a higher --effort: {listed}\n")
  }

  if not tried_all {
    return if text.is_empty() { "That total isn't possible.\n" } else { text }
  }

  text + if text.is_empty() { "No total is possible.\n" } else { "No other total is possible.\n" }
}

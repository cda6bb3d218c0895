// Works out which line totals are possible, and how many different answers each has.
import random
import ./mistake { mistake }
import ./numbers { Notation }
import ./plan { Plan }
import ./search

// Each of these takes memory and a search of its own.
const max_sums = 2_000_000

// If it isn't complete, the total may have more answers than were found.
pub data Tally { total: Int, found: Size, is_complete: Bool }

// The totals that are worth a search, in rising order. No other total has an answer.
pub fn candidates(plan: Plan) -> List<Int> {
  length = plan.rules.lines.map(line => line.size).min() else panic("rules have a line")

  // sums[n] has the sums of n different numbers, among those that the loop has reached.
  var sums = List.filled(length + 1, Set<Int>())
  sums[0].add(0)
  for number in plan.rules.numbers {
    for count in reverse 0..length {
      longer = sums[count].map(sum => sum + number)
      sums[count + 1].extend(longer)
    }

    if sums.sum(set => set.size) > max_sums {
      fail mistake("these numbers have too many different sums to try, so choose one with --total")
    }
  }

  sums[length].keys().filter(total => plan.allows(total)).sorted()
}

// Searches each total until it's exhausted, or has `enough` answers, or the effort is spent. The
// totals take short turns that grow, so that neither a hard total nor an unlucky start holds up the
// rest.
pub fn survey(plan: Plan, totals: [Int], enough: Size, effort: Int) -> List<Tally> {
  var tallies = totals.map(total => Tally { total, found: 0, is_complete: false })
  var answers = List.filled(totals.size, Set<List<Int>>())
  var rng = random.new(0), left = effort, turn = search.first_turn
  while left > 0 and tallies.any(tally => tally.is_open(enough)) {
    for index, edit tally in tallies {
      if left <= 0 or not tally.is_open(enough) { continue }
      edit met = answers[index]
      ending = search.take_turn(plan, tally.total, turn, edit rng, edit left, edit met, enough)
      tally.found = met.size
      tally.is_complete = ending is :exhausted
      if not tally.is_open(enough) { met = Set() }
    }

    turn = search.next_turn(turn)
  }

  tallies
}

fn Tally.is_open(self, enough: Size) -> Bool { not @is_complete and @found < enough }

// Unless `tried_all`, the tallies are for one chosen total.
pub fn report(tallies: [Tally], notation: Notation, tried_all: Bool = true) -> Text {
  var text = ""
  possible = tallies.filter(tally => tally.found > 0)
  if not possible.is_empty() {
    text.add("Total  Answers, not counting turns and reflections\n")
  }

  for tally in possible {
    more = if tally.is_complete { "" } else { " or more" }
    text.add("{notation.write(tally.total).pad_start(5)}  {tally.found.with_commas()}{more}\n")
  }

  undecided = tallies.filter(tally => tally.found == 0 and not tally.is_complete)
  if not undecided.is_empty() {
    listed = undecided.map(tally => notation.write(tally.total)).join(", ")
    text.add("Undecided, so try a higher --effort: {listed}\n")
  }

  if not tried_all {
    return if text.is_empty() { "That total isn't possible.\n" } else { text }
  }

  text + if text.is_empty() { "No total is possible.\n" } else { "No other total is possible.\n" }
}

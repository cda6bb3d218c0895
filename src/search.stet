// A depth-first search for the answers that have one total.
import random { Rng }
import ./plan { Plan, Step }

// Only `exhausted` means that the search has met every answer.
pub type Ending = exhausted | satisfied | out_of_effort

type Search {
  plan: read Plan,
  total: Int,
  arrangement: List<Int>,
  unused: List<Int>,   // In rising order.
  lacking: List<Int>,  // What each equation's empty circles have to add up to.
}

// Passes each answer to `is_enough`, until that returns true. The search spends `effort`, about one
// for each test of an equation, so it ends the same way on every machine.
fn run(
  plan: Plan,
  total: Int,
  edit rng: Rng,
  edit effort: Int,
  is_enough: fn([Int]) -> Bool,
) -> Ending {
  if not plan.allows(total) { return :exhausted }
  var search = Search {
    plan,
    total,
    arrangement: List.filled(plan.steps.size, 0),
    unused: plan.rules.numbers,
    lacking: plan.targets(total),
  }

  search.fill_from(0, edit rng, edit effort, is_enough)
}

// A search that starts badly can take very long, so callers run many with growing limits.
pub const first_turn = 2000

pub fn next_turn(turn: Int) -> Int { turn + turn / 4 }

// Runs a new search that spends at most about `turn` of the effort.
pub fn take_turn(
  plan: Plan,
  total: Int,
  turn: Int,
  edit rng: Rng,
  edit effort: Int,
  is_enough: fn([Int]) -> Bool,
) -> Ending {
  var allowance = min(turn, effort)
  effort -= allowance
  ending = run(plan, total, edit rng, edit allowance, is_enough)
  effort += allowance
  ending
}

fn Search.fill_from(
  edit self,
  depth: Size,
  edit rng: Rng,
  edit effort: Int,
  is_enough: fn([Int]) -> Bool,
) -> Ending {
  plan = @plan
  step = plan.steps.get(depth) else {
    if not plan.rules.accepts(@arrangement, @total) { panic("the search found a wrong answer") }
    return if is_enough(@arrangement) { :satisfied } else { :exhausted }
  }

  if effort <= 0 { return :out_of_effort }
  effort -= step.checks.size + 1
  (first, end) = @candidates(step) else return :exhausted

  // Starting at a random number makes each search meet different answers first.
  count = end - first
  start = if count > 1 { rng.below(count) } else { 0 }
  for tried in 0..count {
    at = first + (start + tried) % count
    number = @unused[at]
    if not step.checks.all(check => {
      check.later.divides(@lacking[check.equation] - check.weight * number)
    }) {
      continue
    }

    @arrangement[step.circle] = @unused.remove(at)
    for check in step.checks { @lacking[check.equation] -= check.weight * number }
    ending = @fill_from(depth + 1, edit rng, edit effort, is_enough)
    for check in step.checks { @lacking[check.equation] += check.weight * number }
    @unused.insert(at, number)
    if ending is not :exhausted { return ending }
  }

  :exhausted
}

// The stretch of unused numbers that leave every equation within reach, if there are any.
fn Search.candidates(self, step: Step) -> (Int, Int)? {
  var first = 0, end: Int = @unused.size
  for earlier in step.above {
    while first < end and @unused[first] < @arrangement[earlier] { first += 1 }
  }

  for check in step.checks {
    (least, most) = check.later.reach(@unused)
    (low, high) = (@lacking[check.equation] - most, @lacking[check.equation] - least)
    while first < end and not (low <= check.weight * @unused[first] <= high) { first += 1 }
    while first < end and not (low <= check.weight * @unused[end - 1] <= high) { end -= 1 }
    if first == end { return none }
  }

  (first, end)
}

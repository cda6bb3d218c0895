// A depth-first search for the answers that have one total.
part proofs/search

import random { Rng }
import ./equations { Equation, is_multiple, weight_changed, weighted_sum }
import ./plan {
  Check, Plan, Step, are_checks_for, is_check_for, is_kept_by, still_unfilled, weight_in,
}
import ./puzzle { Demand, no_demand }
import ./rules { Rules, is_answer }
import ./sum_bounds { is_drawn_from, rises }

// Only `exhausted` means that the search has met every answer. `sifted` means that it got to the
// end, but passed some over as unsuitable. `satisfied` has the last that it met.
pub type Ending = exhausted | sifted | satisfied(List<Int>) | out_of_effort

pub type Answers = Set<List<Int>>

type Search {
  plan: read Plan,
  total: Int,
  arrangement: List<Int>,
  unused: List<Int>,   // In rising order.
  lacking: List<Int>,  // What each equation's empty circles have to add up to.
}

pub spec fn only_gains_answers(met: Answers, before: Answers, rules: Rules, total: Int) -> Bool {
  every each: List<Int> {
    if before.has(each) {
      met.has(each)
    } else {
      not met.has(each) or is_answer(rules, each, total)
    }
  }
}

pub spec fn has_every_answer(met: Answers, plan: Plan, total: Int) -> Bool {
  every answer: List<Int> {
    if is_answer(plan.rules, answer, total) and is_kept_by(plan.steps, answer) { met.has(answer) }
  }
}

// Adds each answer to `met`, until that has `enough`. The search spends `effort`, about one for
// each test of an equation, so it ends the same way on every machine. It passes over an answer that
// doesn't suit the `demand`, though it may keep a turned copy, which has other numbers in the
// blanks.
fn run(
  plan: Plan,
  total: Int,
  edit rng: Rng,
  edit effort: Int,
  edit met: Answers,
  enough: Int,
  demand: Demand = no_demand,
) -> Ending {
  claim only_gains_answers(met, old met, plan.rules, total)
  claim if result is :exhausted { has_every_answer(met, plan, total) }
  claim if result is not :satisfied(_) and (old met).size < enough { met.size < enough }
  claim if result is :satisfied(last) and (old met).size < enough { not (old met).has(last) }
  claim if result is :sifted { not demand.blank.is_empty() }

  if not plan.allows(total) { return :exhausted }
  var search = Search {
    plan,
    total,
    arrangement: List.filled(plan.steps.size, 0),
    unused: plan.rules.numbers,
    lacking: plan.targets(total),
  }

  prove every answer: List<Int> {
    if is_answer(plan.rules, answer, total) and is_kept_by(plan.steps, answer) {
      search.leads_to(0, answer)
    }
  } by {
    starts_on_course(search, answer)
  }

  search.fill_from(0, edit rng, edit effort, edit met, enough, demand)
}

// A search that starts badly can take very long, so callers run many with growing limits.
pub const first_turn = 2000

pub fn next_turn(turn: Int) -> Int { turn + turn / 4 }

// Runs a new search that spends at most about `turn` of the effort.
pub fn take_turn(
  plan: Plan,
  total: Int,
  turn: Int,
  edit rng: Rng,
  edit effort: Int,
  edit met: Answers,
  enough: Int,
  demand: Demand = no_demand,
) -> Ending {
  claim only_gains_answers(met, old met, plan.rules, total)
  claim if result is :exhausted { has_every_answer(met, plan, total) }
  claim if result is not :satisfied(_) and (old met).size < enough { met.size < enough }
  claim if result is :satisfied(last) and (old met).size < enough { not (old met).has(last) }
  claim if result is :sifted { not demand.blank.is_empty() }

  var allowance = min(turn, effort)
  effort -= allowance
  ending = run(plan, total, edit rng, edit allowance, edit met, enough, demand)
  effort += allowance
  ending
}

fn Search.fill_from(
  edit self,
  depth: Size,
  edit rng: Rng,
  edit effort: Int,
  edit met: Answers,
  enough: Int,
  demand: Demand,
) -> Ending {
  claim @is_back_at(old self, depth)
  claim only_gains_answers(met, old met, @plan.rules, @total)
  claim if result is not :satisfied(_) and (old met).size < enough { met.size < enough }
  claim if result is :satisfied(last) and (old met).size < enough { not (old met).has(last) }
  claim if result is :sifted { not demand.blank.is_empty() }
  claim if result is :exhausted {
    every answer: List<Int> {
      if (old self).leads_to(depth, answer) { met.has(answer) }
    }
  }

  plan = @plan
  step = plan.steps.get(depth) else {
    if not plan.rules.accepts(@arrangement, @total) { panic("the search found a wrong answer") }
    if not met.has(@arrangement) {
      verdict = demand.judge(plan.rules, @arrangement, @total)
      effort -= verdict.cost
      if not verdict.is_fair { return :sifted }
      met.add(@arrangement)
    }

    prove every answer: List<Int> {
      if @leads_to(depth, answer) { met.has(answer) }
    } by {
      ends_at_answer(self, depth, answer)
    }

    return if met.size >= enough { :satisfied(@arrangement) } else { :exhausted }
  }

  spec entry = self
  prove every answer: List<Int> {
    if @leads_to(depth, answer) {
      step.circle < answer.size
        and @unused.has(answer[step.circle])
        and @passes(step, answer[step.circle])
    }
  } by {
    own_number_passes(self, depth, answer)
  }

  if effort <= 0 { return :out_of_effort }
  effort -= step.checks.size + 1
  (first, end) = @candidates(step) else return :exhausted

  // Starting at a random number makes each search meet different answers first.
  count = end - first
  start = if count > 1 { rng.below(count) } else { 0 }
  var has_passed_over = false
  for tried in 0..count {
    invariant @is_back_at(entry, depth) and only_gains_answers(met, old met, plan.rules, @total)
    invariant if (old met).size < enough { met.size < enough }
    invariant every answer: List<Int> {
      every k in first..end {
        if not has_passed_over
            and entry.leads_to(depth, answer)
            and answer.get(step.circle) == entry.unused.get(k)
            and tries_before(k - first, start, count) < tried {
          met.has(answer)
        }
      }
    }

    at = first + (start + tried) % count
    prove at == first + if start + tried < count { start + tried } else { start + tried - count }
    number = @unused[at]
    if not @divides_evenly(step, number) {
      prove not entry.passes(step, number)
      continue
    }

    @arrangement[step.circle] = @unused.remove(at)
    subtract(edit @lacking, step.checks, number)
    prove every answer: List<Int> {
      if entry.leads_to(depth, answer) and answer.get(step.circle) == number {
        @leads_to(depth + 1, answer)
      }
    } by {
      stays_on_course(entry, self, depth, at, answer)
    }

    ending = @fill_from(depth + 1, edit rng, edit effort, edit met, enough, demand)
    subtract(edit @lacking, step.checks, -number)
    @unused.insert(at, number)
    prove @lacking == entry.lacking and @unused == entry.unused
    match ending {
      :exhausted => {}
      :sifted => has_passed_over = true
      :satisfied(_) | :out_of_effort => return ending
    }
  }

  if has_passed_over { :sifted } else { :exhausted }
}

fn Search.divides_evenly(self, step: Step, number: Int) -> Bool {
  claim if @passes(step, number) { result }

  step.checks.all(check => check.later.divides(@lacking[check.equation] - check.weight * number))
}

fn subtract(edit lacking: List<Int>, checks: [Check], number: Int) {
  claim lacking.size == (old lacking).size
  claim every index, amount in old lacking {
    lacking[index] == amount - weight_in(checks, index) * number
  }

  for check in checks { lacking[check.equation] -= check.weight * number }
}

// The stretch of unused numbers that leave every equation within reach, if there are any.
fn Search.candidates(self, step: Step) -> (Int, Int)? {
  claim every at, number in @unused {
    if @passes(step, number) { result is some((first, end)) and first <= at < end }
  }

  claim if result is some((first, end)) { 0 <= first <= end <= @unused.size }

  var first = 0, end: Int = @unused.size
  for earlier in step.above {
    invariant @keeps_all(step, first, end)

    while first < end and @unused[first] < @arrangement[earlier] { first += 1 }
  }

  for check in step.checks {
    invariant @keeps_all(step, first, end)

    (least, most) = check.later.reach(@unused)
    (low, high) = (@lacking[check.equation] - most, @lacking[check.equation] - least)
    while first < end and not (low <= check.weight * @unused[first] <= high) { first += 1 }
    while first < end and not (low <= check.weight * @unused[end - 1] <= high) { end -= 1 }
    if first == end { return none }
  }

  (first, end)
}

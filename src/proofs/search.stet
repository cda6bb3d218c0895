part of search

// The answer is one that the search has to meet, and it agrees with the circles filled so far.
spec fn Search.leads_to(self, depth: Int, answer: [Int]) -> Bool {
  opaque
  is_answer(@plan.rules, answer, @total)
    and is_kept_by(@plan.steps, answer)
    and 0 <= depth <= @plan.order.size
    and @arrangement.size == answer.size
    and rises(@unused)
    and (every circle, number in answer {
      if @plan.order[..depth].has(circle) {
        @arrangement[circle] == number
      } else {
        @unused.has(number)
      }
    })
    and @lacking.size == @plan.equations.size
    and every index, equation in @plan.equations {
      @lacking[index]
        == weighted_sum(still_unfilled(equation.weights, @plan.order[..depth]), answer)
    }
}

// All that may have changed is what's written in the circles that count as empty.
spec fn Search.is_back_at(self, before: Search, depth: Int) -> Bool {
  identical(self, Search { ..before, arrangement: @arrangement })
    and @arrangement.size == before.arrangement.size
    and every at, circle in @plan.order {
      at >= depth or @arrangement.get(circle) == before.arrangement.get(circle)
    }
}

proof fn starts_on_course(search: Search, answer: List<Int>) {
  require is_answer(search.plan.rules, answer, search.total), is_kept_by(search.plan.steps, answer)
  require search.arrangement.size == answer.size, search.unused == search.plan.rules.numbers
  require search.lacking.size == search.plan.equations.size
  require every index, equation in search.plan.equations {
    search.lacking[index] == equation.target(search.plan.rules, search.total)
  }

  claim search.leads_to(0, answer)

  prove every equation in search.plan.equations {
    weighted_sum(still_unfilled(equation.weights, search.plan.order[..0]), answer)
      == equation.target(search.plan.rules, search.total)
  } by {
    prove still_unfilled(equation.weights, search.plan.order[..0]) == equation.weights
    prove equation.holds_in(search.plan.rules)
  }
}

proof fn ends_at_answer(search: Search, depth: Int, answer: [Int]) {
  require search.leads_to(depth, answer), depth >= search.plan.steps.size
  claim search.arrangement == answer

  pigeonhole_in_range(search.plan.order, circle => circle, 0, answer.size)
}

proof fn fill_one(plan: Plan, equation: Equation, depth: Int, answer: [Int]) {
  require 0 <= depth < plan.order.size, plan.equations.has(equation), answer.size == plan.order.size
  claim equation.weights.size == answer.size
    and weighted_sum(still_unfilled(equation.weights, plan.order[..depth + 1]), answer)
      == weighted_sum(still_unfilled(equation.weights, plan.order[..depth]), answer)
        - equation.weights[plan.order[depth]] * answer[plan.order[depth]]

  prove equation.holds_in(plan.rules) and equation.weights.size == answer.size

  weight_changed(
    still_unfilled(equation.weights, plan.order[..depth]),
    still_unfilled(equation.weights, plan.order[..depth + 1]),
    plan.order[depth],
    answer,
  )
}

// What a check's later circles still have to add up to, once the step's circle has this number.
spec fn Search.left_after(self, check: Check, number: Int) -> Int {
  (@lacking.get(check.equation) else 0) - check.weight * number
}

spec fn Search.is_in_reach(self, check: Check, number: Int) -> Bool {
  check.later.least(@unused) <= @left_after(check, number) <= check.later.most(@unused)
}

// Nothing that the step tests rules this number out.
spec fn Search.passes(self, step: Step, number: Int) -> Bool {
  (every earlier in step.above { (@arrangement.get(earlier) else 0) < number })
    and every check in step.checks {
      @is_in_reach(check, number)
        and is_multiple(@left_after(check, number), check.later.common_factor)
    }
}

proof fn own_number_passes(search: Search, depth: Int, answer: List<Int>) {
  require search.leads_to(depth, answer), 0 <= depth < search.plan.steps.size
  claim search.plan.order[depth] < answer.size
    and search.unused.has(answer[search.plan.order[depth]])
    and search.passes(search.plan.steps[depth], answer[search.plan.order[depth]])

  (plan, step) = (search.plan, search.plan.steps[depth])
  prove is_answer(plan.rules, answer, search.total) and is_kept_by(plan.steps, answer)
  prove not plan.order[..depth].has(plan.order[depth])
  number = answer[plan.order[depth]]
  prove are_checks_for(step.checks, plan.equations, plan.order, depth)
  prove every check in step.checks {
    search.is_in_reach(check, number)
      and is_multiple(search.left_after(check, number), check.later.common_factor)
  } by {
    prove is_check_for(check, plan.equations, plan.order, depth)
    fill_one(plan, plan.equations[check.equation], depth, answer)
    later = still_unfilled(plan.equations[check.equation].weights, plan.order[..depth + 1])
    prove search.left_after(check, number) == weighted_sum(later, answer)
    prove rises(search.unused) and is_drawn_from(search.unused, later, answer)
    prove check.later.covers(later)
  }
}

proof fn stays_on_course(before: Search, after: Search, depth: Int, at: Int, answer: [Int]) {
  require before.leads_to(depth, answer), 0 <= depth < before.plan.steps.size
  require 0 <= at < before.unused.size, answer.get(before.plan.order[depth]) == before.unused[at]
  require identical(after.plan, before.plan), after.total == before.total
  require after.unused == before.unused.without(at)
  require after.arrangement.size == before.arrangement.size
  require after.arrangement.get(before.plan.order[depth]) == before.unused[at]
  require every k in 0..depth {
    after.arrangement.get(before.plan.order[k]) == before.arrangement.get(before.plan.order[k])
  }

  require after.lacking.size == before.lacking.size
  require every index, amount in before.lacking {
    after.lacking[index]
      == amount - weight_in(before.plan.steps[depth].checks, index) * before.unused[at]
  }

  claim after.leads_to(depth + 1, answer)

  plan = before.plan
  prove every circle, number in answer {
    if plan.order[..depth + 1].has(circle) {
      after.arrangement[circle] == number
    } else {
      after.unused.has(number)
    }
  }

  prove every index, equation in plan.equations {
    after.lacking[index]
      == weighted_sum(still_unfilled(equation.weights, plan.order[..depth + 1]), answer)
  } by {
    fill_one(plan, equation, depth, answer)
    prove equation.weights[plan.order[depth]] == weight_in(plan.steps[depth].checks, index)
  }
}

// How many numbers are tried before the one at this offset, going round from `start`.
spec fn tries_before(offset: Int, start: Int, count: Int) -> Int {
  if offset >= start { offset - start } else { offset - start + count }
}

spec fn Search.keeps_all(self, step: Step, first: Int, end: Int) -> Bool {
  0 <= first <= end <= @unused.size and every at, number in @unused {
    if @passes(step, number) { first <= at < end }
  }
}

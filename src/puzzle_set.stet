// Gathers puzzles whose answers are all different, however they're turned or reflected.
import random
import ./plan { Plan }
import ./puzzle { Demand, Level, Puzzle, leaves_blank }
import ./rules { Rules, has_answer, is_answer }
import ./search { Answers }
import ./symmetry { Symmetry, are_symmetries_of }

spec fn matches_under(move: [Size], a: [Int], b: [Int]) -> Bool {
  every circle in 0..move.size { a.get(circle) == b.get(move[circle]) }
}

pub spec fn is_copy(a: [Int], b: [Int], symmetries: [Symmetry]) -> Bool {
  any move in symmetries { matches_under(move, a, b) }
}

spec fn is_used_up(rules: Rules, total: Int, used: Answers) -> Bool {
  every answer: List<Int> {
    if is_answer(rules, answer, total) { used.has(answer) }
  }
}

pub spec fn is_among(few: Answers, all: Answers) -> Bool {
  every each: List<Int> {
    if few.has(each) { all.has(each) }
  }
}

proof fn none_is_new(before: Answers, after: Answers) {
  require is_among(before, after), after.size <= before.size
  claim is_among(after, before)

  pigeonhole(before.keys(), each => each, after.keys())
}

pub type PuzzleSet {
  pub readonly rules: Rules,
  pub readonly symmetries: List<Symmetry>,
  pub readonly puzzles: List<Puzzle> = [],
}
  claim are_symmetries_of(@rules, @symmetries)
  claim every each in @puzzles { each.rules == @rules }
  claim every i in 0..@puzzles.size, j in 0..@puzzles.size {
    i == j or not is_copy(@puzzles[i].answer, @puzzles[j].answer, @symmetries)
  }

pub fn PuzzleSet.new(rules: Rules, symmetries: [Symmetry]) -> PuzzleSet {
  proved require are_symmetries_of(rules, symmetries)
  claim result.rules == rules and result.symmetries == symmetries and result.puzzles.is_empty()

  PuzzleSet { rules, symmetries }
}

// Returns false, and adds nothing, if the puzzle's answer is a copy of one that's in the set.
pub fn PuzzleSet.add(edit self, take new: Puzzle) -> Bool {
  require new.rules == @rules
  claim @rules == old @rules and @symmetries == old @symmetries
  claim @puzzles == if result { old @puzzles + [old new] } else { old @puzzles }

  for earlier in @puzzles {
    if turns_into(earlier.answer, new.answer, @symmetries) { return false }
    if turns_into(new.answer, earlier.answer, @symmetries) { return false }
  }

  @puzzles.push(new)
  true
}

fn turns_into(a: [Int], b: [Int], symmetries: [Symmetry]) -> Bool {
  claim result == is_copy(a, b, symmetries)

  symmetries.any(move => is_moved_by(move, a, b))
}

fn is_moved_by(move: [Size], a: [Int], b: [Int]) -> Bool {
  claim result == matches_under(move, a, b)

  for circle, landing in move {
    if a[circle] != b[landing] { return false }
  }

  true
}

// The number and the level are at the foot of a set's pages, and head its rows in a record.
pub data NumberedSet { number: Int, level: Level, set: PuzzleSet }

// `effort` is how long to look for each new answer.
pub data Request { totals: List<Int>, count: Size, demand: Demand, seed: Int, effort: Int }

// If it's certain, there are no more different answers than were found, besides any that are used,
// and any that were passed over since they make no fair puzzle with the request's blanks.
pub data TooFew { found: Size, is_certain: Bool, some_are_used: Bool, some_are_unfair: Bool }

// The totals take turns, so that a set has as many of them as it can. `used` has the answers to
// leave out, with all of their turns and reflections.
pub fn make(
  rules: Rules,
  symmetries: [Symmetry],
  request: Request,
  take used: Answers = Set(),
) -> PuzzleSet {
  proved require are_symmetries_of(rules, symmetries)
  claim if succeeds { result.puzzles.size == request.count }
  claim if succeeds { result.rules == rules and result.symmetries == symmetries }
  claim if succeeds {
    every each in result.puzzles { not (old used).has(each.answer) }
  }

  claim if succeeds {
    every each in result.puzzles { leaves_blank(each.clues, request.demand.blank) }
  }

  claim if fails TooFew { some_are_unfair: true, .. } { not request.demand.blank.is_empty() }
  claim if fails TooFew {
    found: 0,
    is_certain: true,
    some_are_used: false,
    some_are_unfair: false,
  } {
    every total in request.totals { not has_answer(rules, total) }
  }

  claim if fails TooFew { found: 0, is_certain: true, some_are_unfair: false, .. } {
    every total in request.totals { is_used_up(rules, total, old used) }
  }

  some_are_used =
    used.any(answer => rules.total_of(answer) is some(total) and request.totals.has(total))

  // So if none is used, a total that's used up has no answer at all.
  prove every answer: List<Int>, total: Int {
    if used.has(answer) and is_answer(rules, answer, total) and request.totals.has(total) {
      some_are_used
    }
  }

  // With the symmetries, the plan would always put the small numbers in the same places.
  plan = Plan.new(rules, [])
  demand = request.demand
  var set = PuzzleSet.new(rules, symmetries), taken = used
  var rng = random.new(request.seed), open = request.totals
  rng.shuffle(edit open)

  var left = request.effort, turn = search.first_turn, next = 0, size_last_round = 0
  var some_are_unfair = false
  while set.puzzles.size < request.count {
    invariant is_among(old used, taken)
    invariant if set.puzzles.is_empty() and not some_are_unfair {
      is_among(taken, old used)
        and every total in request.totals { open.has(total) or is_used_up(rules, total, old used) }
    }

    if open.is_empty() or left <= 0 {
      fail TooFew {
        found: set.puzzles.size,
        is_certain: open.is_empty(),
        some_are_used,
        some_are_unfair,
      }
    }

    if next >= open.size {
      if set.puzzles.size == size_last_round { turn = search.next_turn(turn) }
      size_last_round = set.puzzles.size
      next = 0
    }

    one_more = taken.size + 1
    spec before = taken
    ending =
      search.take_turn(plan, open[next], turn, edit rng, edit left, edit taken, one_more, demand)
    if ending is :sifted { some_are_unfair = true }
    prove if ending is not :satisfied(_) { is_among(taken, before) } by {
      none_is_new(before, taken)
    }

    if ending is :satisfied(answer) {
      for move in symmetries { taken.add(symmetry.apply(move, answer)) }
      if not set.add(Puzzle.new(rules, answer, open[next], demand, edit rng)) {
        panic("the search found a copy of an answer that's taken")
      }

      left = request.effort
    }

    if ending is :exhausted | :sifted { _ = open.remove(next) } else { next += 1 }
  }

  set
}

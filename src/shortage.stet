// Says why a set can't have as many puzzles as were asked for, and what to try instead.
import ./puzzle { Demand, Level }
import ./puzzle_set { TooFew }

pub data Shortage { message: Text }

// `chosen_total` is the --total, as the teacher wrote it.
pub fn explain(too_few: TooFew, demand: Demand, chosen_total: Text?) -> Shortage {
  scope = if chosen_total is some(total) { " with a total of {total}" } else { "" }
  if not demand.blank.is_empty() and (too_few.some_are_unfair or not too_few.is_certain) {
    return Shortage { message: blame_blanks(too_few, scope, demand.level) }
  }

  Shortage { message: blame_figure(too_few, scope) }
}

fn blame_figure(too_few: TooFew, scope: Str) -> Text {
  answers = too_few.found.with_noun("answer", "answers")
  match (too_few.is_certain, too_few.found) {
    (true, 0) if too_few.some_are_used =>
      "the figure has no answers left{scope}, so try other numbers or see `magic totals`"
    (true, _) if too_few.some_are_used =>
      "the figure has only {answers} left{scope}, so lower --count"
    (true, 0) => "there's no answer{scope}, so try other numbers or see `magic totals`"
    (true, _) =>
      "the figure has only {answers}{scope}, not counting turns and reflections, so lower --count"
    (false, _) => "the search gave up after finding {answers}{scope}, so try a higher --effort"
  }
}

fn blame_blanks(too_few: TooFew, scope: Str, level: Level) -> Text {
  among = if too_few.some_are_used { " left{scope}" } else { "{scope}" }
  answers = too_few.found.with_noun("answer", "answers")
  flaw = "would be too hard for the level or have several completions"
  advice = if level is :hard { "name fewer circles" } else { "name fewer circles or raise --level" }
  match (too_few.is_certain, too_few.found) {
    (true, 0) => "with --blank, every puzzle{among} {flaw}, so {advice}"
    (true, _) => "with --blank, the figure has only {answers}{among}, as other puzzles {flaw}, so lower --count, or {advice}"
    (false, _) => "with --blank, the search gave up after finding {answers}{scope}, so try a higher --effort, or {advice}"
  }
}

// A figure and its numbers, read and checked. Its claims tie what's solved to what was described.
import ./description { Description }
import ./figure { Figure }
import ./numbers { Notation }
import ./outline { Outline }
import ./plan { Plan }
import ./rules { Rules, has_answer }
import ./search { Answers }
import ./symmetry { Symmetry, are_symmetries_of }
import ./totals { Tally }

pub type Subject {
  pub readonly title: Text,
  pub readonly figure: Figure,
  pub readonly outline: Outline,  // It may hide a line. A Printable has one that's drawn apart.
  pub readonly rules: Rules,
  pub readonly notation: Notation,
  pub readonly symmetries: List<Symmetry>,
}
  claim @rules.numbers.size == @figure.circles.size and @rules.lines.size == @figure.lines.size
  claim every index, line in @figure.lines { @rules.lines[index] == line.circles }
  claim @outline.shows(@rules.lines) and @outline.centers.size == @rules.numbers.size
  claim are_symmetries_of(@rules, @symmetries)

pub fn Subject.new(described: Description, chosen_numbers: Text?) -> Subject {
  claim if succeeds { identical(result.figure, described.figure) }
  claim if succeeds and symmetry.find_all(described.figure) returns all { result.symmetries == all }

  figure = described.figure
  outline = Outline.of(figure)
  set = numbers.parse(chosen_numbers else described.numbers, figure.circles.size)
  Subject {
    title: described.title,
    figure,
    outline,
    rules: figure.rules(set.units),
    notation: set.notation,
    symmetries: symmetry.find_all(figure),
  }
}

// The chosen total, or else all that could have an answer.
pub fn Subject.totals_to_try(self, plan: Plan, chosen: Text?) -> List<Int> {
  proved require plan.rules == @rules
  claim if succeeds and chosen is none {
    every total: Int {
      if has_answer(@rules, total) { result.has(total) }
    }
  }

  word = chosen else return totals.candidates(plan)
  if @notation.read_total(word) is some(total) { [total] } else { [] }
}

pub fn Subject.survey(
  self,
  chosen: Text?,
  enough: Size,
  effort: Int,
  used: Answers,
) -> List<Tally> {
  claim if succeeds {
    every tally in result { tally.is_true_of(@rules) }
  }

  // No other total is possible.
  claim if succeeds and chosen is none {
    every total: Int {
      if has_answer(@rules, total) {
        any tally in result {
          tally.total == total and (tally.found > 0 or not tally.is_complete)
        }
      }
    }
  }

  plan = Plan.new(@rules, @symmetries)
  totals.survey(plan, @totals_to_try(plan, chosen), enough, effort, used)
}

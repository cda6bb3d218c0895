// A figure and its numbers, read and checked. Its claims tie what's solved to what was described.
import ./description { Description }
import ./figure { Figure }
import ./numbers { Notation }
import ./outline { Outline }
import ./rules { Rules }
import ./symmetry { Symmetry, are_symmetries_of }

pub type Subject {
  pub readonly title: Text,
  pub readonly figure: Figure,
  pub readonly outline: Outline,
  pub readonly rules: Rules,
  pub readonly notation: Notation,
  pub readonly symmetries: List<Symmetry>,
}
  claim @rules.numbers.size == @figure.circles.size and @rules.lines.size == @figure.lines.size
  claim every index, line in @figure.lines { @rules.lines[index] == line.circles }
  claim are_symmetries_of(@rules, @symmetries)

pub fn Subject.new(described: Description, chosen_numbers: Text?) -> Subject {
  claim if succeeds { identical(result.figure, described.figure) }

  figure = described.figure
  outline = Outline.of(figure)
  set = numbers.parse(chosen_numbers else described.numbers, figure.circles.size)
  Subject {
    title: described.title,
    figure,
    outline,
    rules: figure.rules(set.units),
    notation: set.notation,
    symmetries: symmetry.find_all(figure),
  }
}

import cli
import io
import system
import ./description { Description }
import ./mistake { Mistake, mistake }
import ./numbers { Notation }
import ./outline { Outline }
import ./plan { Plan }
import ./presets
import ./rules { Rules }
import ./symmetry { Symmetry }
import ./totals

// What the search spends for each point of --effort, which is about a second's work.
const effort_unit = 50_000_000

// Makes equal-sum puzzles on stars, wheels and any other figure of circles and lines. FIGURE is a
// file that describes one, or a ready-made one such as star-6, wheel-8 or triangle-4.
type Command =
  | totals(figure: cli.File, TotalsOptions)  // list the possible line totals
  | describe(figure: Text)  // print a ready-made figure's description, to start your own from

data TotalsOptions {
  numbers: Text?,             // the numbers to place, such as 1-12 or "2-8 by 2, 11"
  count_to: Positive = 1000,  // stop counting a total's answers here
  effort: Positive = 10,      // how long to search, roughly in seconds
}

type Positive = Int where 1 <= it <= 1_000_000

Command is cli.Cli
TotalsOptions is cli.Cli { numbers as "--numbers LIST" }

// A figure and its numbers, read and checked.
type Subject {
  title: Text,
  outline: Outline,
  rules: Rules,
  notation: Notation,
  symmetries: List<Symmetry>,
}

fn read_description(figure: cli.File) -> Description {
  text = presets.describe(figure.text())
    else (io.read_text(figure.path()) catch e { fail mistake(e.unquoted()) })
  description.parse(text) catch e { fail mistake("{figure.text()}: {e.message}") }
}

fn read_subject(figure: cli.File, chosen_numbers: Text?) -> Subject {
  described = read_description(figure)
  outline = Outline.of(described.figure)
  set = numbers.parse(chosen_numbers else described.numbers, described.figure.circles.size)
  Subject {
    title: described.title,
    outline,
    rules: described.figure.rules(set.units),
    notation: set.notation,
    symmetries: symmetry.find_all(described.figure),
  }
}

fn list_totals(figure: cli.File, options: TotalsOptions) {
  subject = read_subject(figure, options.numbers)
  plan = Plan.new(subject.rules, subject.symmetries)
  tallies =
    totals.survey(plan, totals.candidates(plan), options.count_to, options.effort * effort_unit)
  circles = subject.rules.numbers.size.with_noun("circle", "circles")
  lines = subject.rules.lines.size.with_noun("line", "lines")
  symmetries = subject.symmetries.size.with_noun("symmetry", "symmetries")
  io.write_stdout("{circles}, {lines}, {symmetries}\n{totals.report(tallies, subject.notation)}")
}

fn describe(name: Str) {
  text = presets.describe(name)
    else fail mistake("the ready-made figures have names such as star-6, wheel-8 and triangle-4")
  io.write_stdout(text)
}

fn run(command: Command) {
  match command {
    :totals(figure, options) => list_totals(figure, options)
    :describe(name) => describe(name)
  }
}

fn report(exit_code: u8, message: Str) -> u8 {
  io.report(exit_code, "magic: {system.unquoted_line(message)}")
}

fn main() -> u8 {
  command = cli.read<Command>("magic") catch e { return cli.report(e) }
  run(command) catch e {
    return match e {
      Mistake(found) => report(2, found.message)
      io.Error(failure) => report(3, failure.unquoted())
    }
  }

  0
}

import cli
import io
import system
import ./description { Description }
import ./kept_blank
import ./mistake { Mistake, mistake }
import ./pages { Paper, PerPage }
import ./plan { Plan }
import ./presets
import ./printable { Printable }
import ./puzzle { Demand, Level }
import ./puzzle_set { NumberedSet, Request }
import ./record { Record }
import ./record_file { Addition, Outdated }
import ./saving
import ./shortage { Shortage }
import ./sketch
import ./subject { Subject }
import ./totals

// What the search spends for each point of --effort, which is about a second's work.
const effort_unit = 50_000_000

// Makes equal-sum puzzles on stars, wheels and any other figure of circles and lines. FIGURE is a
// file that describes one, or a ready-made one such as star-6, wheel-8 or triangle-4.
type Command =
  | make(figure: cli.File, MakeOptions)  // save puzzles and their keys as SVG pages
  | totals(figure: cli.File, TotalsOptions)  // list the possible line totals
  | describe(figure: Text)  // print a ready-made figure's description, to start your own from

data MakeOptions {
  out: cli.File,       // the folder for the pages
  numbers: Text?,      // the numbers to place, such as 1-12 or "2-8 by 2, 11"
  count: Positive?,    // how many puzzles to make (4 by default)
  total: Text?,        // use this line total alone, and not a mix of the possible ones
  level: Level?,       // an easy puzzle needs no guessing (medium by default)
  blank: List<Text>,   // keep these circles blank in every puzzle, such as hub or "A B C"
  per_page: PerPage?,  // 1, 2, 4 or 6, in place of as many as leave room to write
  paper: Paper = :a4,
  seed: Size?,  // the set's number, which makes the same set again if there's no record
  record: cli.File?,  // leave out the answers that are in this file, and add the new set to it
  again: Size?,  // print this set of the record again, by the number at the foot of its pages
  replace: Bool,  // remove an earlier set's pages from the folder
  effort: Positive = 10,  // how long to search for each answer, roughly in seconds
}
  where again is none or blank.is_empty(), "--again can't be used with --blank",
    again is none or record is not none, "--again needs --record",
    again is none or (seed is none and count is none and total is none and level is none),
    "--again can't be used with --seed, --count, --total or --level",
    blank.is_empty() or blank.any(names => not names.is_blank()), "--blank needs a circle's name"

// Every --blank counts, since a circle that only an earlier one names mustn't be given away.
fn MakeOptions.blank_names(self) -> List<Text> {
  @blank.flat_map(names => names.words().map(name => "{name}"))
}

data TotalsOptions {
  numbers: Text?,             // the numbers to place, such as 1-12 or "2-8 by 2, 11"
  total: Text?,               // try this line total alone
  record: cli.File?,          // count only the answers that this record hasn't used
  count_to: Positive = 1000,  // stop counting a total's answers here
  effort: Positive = 10,      // how long to search, roughly in seconds
}

type Positive = Int where 1 <= it <= 1_000_000

Command is cli.Cli

MakeOptions is cli.Cli {
  out as "-o --out FOLDER",
  numbers as "--numbers LIST",
  count as "-n --count",
  total as "--total NUMBER",
  level as "--level",
  blank as "--blank NAMES",
  paper as "--paper",
  record as "--record FILE"
}

TotalsOptions is cli.Cli {
  numbers as "--numbers LIST", total as "--total NUMBER", record as "--record FILE"
}

fn read_description(figure: cli.File) -> Description {
  text = presets.describe(figure.text())
    else (io.read_text(figure.path()) catch e { fail mistake(e.unquoted()) })
  description.parse(text) catch e { fail mistake("{figure.text()}: {e.message}") }
}

fn read_subject(figure: cli.File, numbers: Text?) -> Subject {
  described = read_description(figure)
  subject = Subject.new(described, numbers)
  if sketch.warning(described, subject.symmetries.size) is some(warning) {
    io.print_error("magic: warning: {warning}")
  }

  subject
}

fn make(figure: cli.File, options: MakeOptions) {
  printable = Printable.new(read_subject(figure, options.numbers), options.effort * effort_unit)
  loop {
    {
      match (options.record, options.again) {
        (some(named), some(number)) => make_again(printable, named, number, options)
        else => make_new(printable, options)
      }
    } catch Outdated(_) {
      // The record has changed, so a new set might repeat an answer, and is made afresh.
      continue
    }

    return
  }
}

fn make_again(printable: Printable, named: cli.File, number: Size, options: MakeOptions) {
  claim Addition.commit never called

  earlier = record_file.read(named.path(), named.text())
  numbered = earlier.earlier_set(number, printable.subject, options.effort * effort_unit) catch e {
    fail mistake("{named.text()}: {e.message}")
  }

  io.write_stdout(save_set(printable, numbered, options, none))
}

fn make_new(printable: Printable, options: MakeOptions) {
  // No page is moved into place until the set is in the record.
  claim before io.Folder.rename(_, _, _, _, _) {
    options.record is none or Addition.commit returned _
  }

  // A circle that's named with --blank never has a starting number.
  claim before pages.render(_, puzzles, _) {
    every each in puzzles {
      every at, circle in printable.subject.figure.circles {
        if options.blank_names().has(circle.name) { each.clues[at] is none }
      }
    }
  }

  subject = printable.subject
  blank = kept_blank.circles_named(subject.figure, options.blank_names())
  file = match options.record {
    some(named) => some(record_file.read_to_add(named.path(), named.text()))
    none => none
  }

  earlier = file?.record else record.empty()
  request = Request {
    seed: choose_seed(options.seed, earlier),
    totals: subject.totals_to_try(Plan.new(subject.rules, []), options.total),
    count: options.count else 4,
    demand: Demand { level: options.level else Level.medium, blank },
    effort: options.effort * effort_unit,
  }

  kept_blank.refuse_if_hopeless(subject.figure, request.demand)
  set = earlier.new_set(subject, request) catch too_few {
    fail shortage.explain(too_few, request.demand, options.total)
  }

  numbered = NumberedSet { number: request.seed, level: request.demand.level, set }
  addition = file.map(found => Addition { file: found, rows: record.write_set(subject, numbered) })
  var said = save_set(printable, numbered, options, addition)
  if options.record is some(named) {
    answers =
      (earlier.used_count(subject) + numbered.set.puzzles.size).with_noun("answer", "answers")
    said.add("{named.text()} now has {answers} for this figure\n")
  }

  io.write_stdout(said)
}

fn choose_seed(chosen: Size?, earlier: Record) -> Size {
  claim if succeeds { not earlier.has_set(result) }

  seed = chosen else return earlier.free_number(Random.below(1_000_000))
  if earlier.has_set(seed) {
    fail mistake(
      "the record already has set {seed}, so print it with --again {seed}, or choose another --seed"
    )
  }

  seed
}

// Returns the line that says what was saved.
fn save_set(
  printable: Printable,
  numbered: NumberedSet,
  options: MakeOptions,
  addition: Addition?,
) -> Text {
  proved require numbered.set.rules == printable.subject.rules

  rendered = printable.pages_of(numbered, options.paper, options.per_page)
  if options.record is some(named)
      and saving.is_in_the_way(named.path(), options.out.path(), rendered.size) {
    fail mistake("saving the pages could remove {named.text()}, so keep the record somewhere else")
  }

  saving.save(options.out.path(), rendered, options.replace, addition)

  puzzles = numbered.set.puzzles.size.with_noun("puzzle", "puzzles")
  sheets = rendered.size.with_noun("page", "pages")
  "Saved set {numbered.number} in {options.out.text()}: {puzzles} on {sheets}, with keys\n"
}

fn list_totals(figure: cli.File, options: TotalsOptions) {
  claim never uses files except [files.read]

  subject = read_subject(figure, options.numbers)
  used = match options.record {
    some(file) => record_file.read(file.path(), file.text()).used(subject)
    none => Set<List<Int>>()
  }

  tallies = subject.survey(options.total, options.count_to, options.effort * effort_unit, used)
  circles = subject.rules.numbers.size.with_noun("circle", "circles")
  lines = subject.rules.lines.size.with_noun("line", "lines")
  symmetries = subject.symmetries.size.with_noun("symmetry", "symmetries")
  findings = totals.report(
    tallies,
    subject.notation,
    tried_all: options.total is none,
    has_record: options.record is not none,
  )
  io.write_stdout("{circles}, {lines}, {symmetries}\n{findings}")
}

fn describe(name: Str) {
  text = presets.describe(name)
    else fail mistake("the ready-made figures have names such as star-6, wheel-8 and triangle-4")
  io.write_stdout(text)
}

fn run(command: Command) {
  match command {
    :make(figure, options) => make(figure, options)
    :totals(figure, options) => list_totals(figure, options)
    :describe(name) => describe(name)
  }
}

fn report(exit_code: u8, message: Str) -> u8 {
  io.report(exit_code, "magic: {system.unquoted_line(message)}")
}

fn main() -> u8 {
  command = cli.read<Command>("magic") catch e { return cli.report(e) }
  run(command) catch e {
    return match e {
      Shortage(found) => report(1, found.message)
      Mistake(found) => report(2, found.message)
      io.Error(failure) => report(3, failure.unquoted())
    }
  }

  0
}

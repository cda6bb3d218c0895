// The text in which a teacher keeps the sets that her class has had. README.md has the format.
import ./mistake { mistake }
import ./numbers { Fraction }
import ./puzzle { Level, Puzzle, leaves_blank }
import ./puzzle_set { NumberedSet, PuzzleSet, Request, is_among, is_copy }
import ./rows
import ./search { Answers }
import ./subject { Subject }
import ./symmetry { Symmetry, is_symmetry }

type Entry { number: Fraction, is_starting: Bool }

// A puzzle of any figure, with an entry for each circle's name. `number` is its place in the text.
type Row { number: Int, set: Size, entries: Map<Text, Entry> }

pub type Record {
  levels: Map<Size, Level> = Map(),  // Each set's level, by its number.
  last_set: Size? = none,
  rows: List<Row> = [],
}

pub fn empty() -> Record { Record {} }

pub fn parse(text: Str) -> Record {
  var record = empty()
  rows.read_each(text, (number, keyword, rest) => match keyword {
    "set" => record.read_set(rest)
    "puzzle" => record.read_puzzle(number, rest)
    else => fail mistake("expected set or puzzle, but found {keyword}")
  })

  record
}

fn Record.read_set(edit self, words: [Str]) {
  misshapen = mistake("write it as: set 7 easy, with a level of easy, medium or hard")
  [digits, name] = words else fail misshapen
  written = digits.to_int() else fail misshapen
  (some(number), some(level)) = (Size.of(written), Level.from_name(name)) else fail misshapen
  if @has_set(number) { fail mistake("there's already a set {number}") }
  @levels[number] = level
  @last_set = number
}

fn Record.read_puzzle(edit self, number: Int, words: [Str]) {
  set = @last_set else fail mistake("a puzzle needs a row such as \"set 7 easy\" above it")
  misshapen = mistake("write it as: puzzle A=1* B=2 C=3")
  if words.is_empty() { fail misshapen }
  var entries = Map<Text, Entry>()
  for word in words {
    // A circle's name may have an = in it, but a number can't.
    (name, some(value)) = word.cut_last('=') else fail misshapen
    if name.is_empty() { fail misshapen }
    if entries.has(name) { fail mistake("{name} is named twice") }
    entries[name] = Entry {
      number: numbers.parse_fraction(value.strip_suffix("*") else value),
      is_starting: value.ends_with("*"),
    }
  }

  @rows.push(Row { number, set, entries })
}

pub fn write_set(subject: Subject, numbered: NumberedSet) -> Text {
  var text = "set {numbered.number} {numbered.level.name}\n"
  for each in numbered.set.puzzles {
    text.add("puzzle")
    for at, circle in subject.figure.circles {
      star = if each.clues[at] is none { "" } else { "*" }
      text.add(" {circle.name}={subject.notation.write(each.answer[at])}{star}")
    }

    text.add("\n")
  }

  text
}

pub fn Record.has_set(self, number: Size) -> Bool { @levels.has(number) }

// The first number, from this one on, that no set has.
pub fn Record.free_number(self, from: Size) -> Size {
  claim not @has_set(result)

  var number = from
  while @has_set(number) { number += 1 }
  number
}

// Returns none unless the row fits: it names just the figure's circles, and is an answer.
fn Row.answer_for(self, subject: Subject) -> List<Int>? {
  claim if result is some(found) { found.size == subject.rules.numbers.size }

  if @entries.size != subject.figure.circles.size { return none }
  var answer = List<Int>()
  for circle in subject.figure.circles {
    entry = try @entries.get(circle.name)
    answer.push(try subject.notation.whole_units(entry.number))
  }

  if subject.rules.total_of(answer) is none { none } else { answer }
}

// The answers of the rows that fit, with all of their turns and reflections.
pub fn Record.used(self, subject: Subject) -> Answers {
  claim every row in @rows {
    if row.answer_for(subject) is some(answer) { has_copies(result, answer, subject.symmetries) }
  }

  var used = Set<List<Int>>()
  for row in @rows {
    if row.answer_for(subject) is some(answer) { add_copies(edit used, answer, subject) }
  }

  used
}

spec fn has_copies(used: Answers, answer: [Int], symmetries: [Symmetry]) -> Bool {
  every other: List<Int> {
    if other.size == answer.size and is_copy(other, answer, symmetries) { used.has(other) }
  }
}

fn add_copies(edit used: Answers, answer: [Int], subject: Subject) {
  require answer.size == subject.rules.numbers.size
  claim is_among(old used, used) and has_copies(used, answer, subject.symmetries)

  for move in subject.symmetries {
    moved = symmetry.apply(move, answer)
    prove is_symmetry(move, subject.rules.lines, answer.size) and moved.size == answer.size

    used.add(moved)
  }
}

// How many different answers are used. Each is known by the least of its turns and reflections.
pub fn Record.used_count(self, subject: Subject) -> Int {
  least = @rows.filter_map(row => {
    answer = try row.answer_for(subject)
    subject.symmetries.map(move => symmetry.apply(move, answer)).min()
  })

  Set.of(least).size
}

pub fn Record.new_set(self, subject: Subject, request: Request) -> PuzzleSet {
  claim if succeeds { result.rules == subject.rules }
  claim if succeeds {
    every each in result.puzzles { leaves_blank(each.clues, request.demand.blank) }
  }

  // No new answer is that of a row that fits, however it's turned or reflected.
  claim if succeeds {
    every each in result.puzzles, row in @rows {
      if row.answer_for(subject) is some(answer) {
        not is_copy(each.answer, answer, subject.symmetries)
      }
    }
  }

  puzzle_set.make(subject.rules, subject.symmetries, request, @used(subject))
}

// A set as its rows give it. They may have been typed in, so each is checked, with all of `effort`.
pub fn Record.earlier_set(self, number: Size, subject: Subject, effort: Int) -> NumberedSet {
  claim if succeeds {
    result.set.rules == subject.rules and result.set.symmetries == subject.symmetries
  }

  claim if succeeds {
    result.set.puzzles.size == @rows.count(row => row.set == number)
  }

  level = @levels.get(number) else fail mistake("there's no set {number}")
  var set = PuzzleSet.new(subject.rules, subject.symmetries)
  for row in @rows {
    if row.set != number { continue }
    row.add_to(edit set, subject, effort) catch e { fail mistake("row {row.number}: {e.message}") }
  }

  if set.puzzles.is_empty() { fail mistake("set {number} has no puzzles") }
  NumberedSet { number, level, set }
}

fn Row.add_to(self, edit set: PuzzleSet, subject: Subject, effort: Int) {
  answer =
    @answer_for(subject) else fail mistake("the puzzle doesn't fit this figure and these numbers")
  is_starting = subject.figure.circles.map(circle => @entries.get(circle.name)?.is_starting == true)
  if not set.add(Puzzle.checked(subject.rules, answer, is_starting, effort)) {
    fail mistake("the puzzle repeats an earlier answer of its set, perhaps turned or reflected")
  }
}

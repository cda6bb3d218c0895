// The numbers to place. Decimals and fractions are kept as whole counts of a common unit, so the
// rest of the program adds only integers.
import ./mistake { mistake }

// This keeps every sum that the search forms far inside an Int.
const max_units = 1_000_000_000

type Denominator = Int where 1 <= it <= max_units

// How counts of units are written: `per_one` of them make 1.
pub type Notation { per_one: Denominator, uses_fractions: Bool }

// The counts of units, in rising order.
pub data NumberSet { units: List<Int>, notation: Notation }

pub type Fraction { top: Int, bottom: Denominator }
type Run { first: Fraction, last: Fraction, step: Fraction }

// Reads a list such as "1-6, 8, 10-20 by 2", which must give one number for each circle.
pub fn parse(text: Str, circle_count: Size) -> NumberSet {
  runs = parse_runs(text)
  var per_one: Denominator = 1
  for run in runs {
    for part in [run.first, run.last, run.step] {
      per_one = Denominator.of(per_one / per_one.gcd(part.bottom) * part.bottom)
        else fail mistake("the numbers have no common denominator of a billion or less")
    }
  }

  notation = Notation { per_one, uses_fractions: text.has('/') }
  var units = List<Int>(), count = 0
  for run in runs {
    first = notation.units_in(run.first)
    last = notation.units_in(run.last)
    step = notation.units_in(run.step)
    if step <= 0 or last < first or (last - first) % step != 0 {
      fail mistake(
        "can't count up from {notation.write(first)} to {notation.write(last)} by {notation.write(step)}"
      )
    }

    // A run that's too long is only counted, for the message below.
    count += (last - first) / step + 1
    if count <= circle_count {
      for number in first..=last by step { units.push(number) }
    }
  }

  if count != circle_count {
    fail mistake(
      "the figure has {circle_count} circles, so it needs {circle_count} numbers and not {count}"
    )
  }

  units.sort()
  for at in 1..units.size {
    if units[at - 1] == units[at] { fail mistake("{notation.write(units[at])} is given twice") }
  }

  NumberSet { units, notation }
}

fn parse_runs(text: Str) -> List<Run> {
  spaced = text.replace(",", " ")
  words = spaced.words().list()
  var runs = List<Run>(), at = 0
  while at < words.size {
    (first, last) = ends_of(words[at])
    has_step = at + 2 < words.size and words[at + 1] == "by"
    step = parse_fraction(if has_step { words[at + 2] } else { "1" })
    runs.push(Run { first: parse_fraction(first), last: parse_fraction(last), step })
    at += if has_step { 3 } else { 1 }
  }

  runs
}

// Splits "1-9" or "-4..4". A lone number is both ends of its run.
fn ends_of(word: Str) -> (Str, Str) {
  if word.cut_text("..") is (first, some(last)) { return (first, last) }
  for at in 1..word.size - 1 {
    if word[at] == '-' { return (word[..at], word[at + 1..]) }
  }

  (word, word)
}

pub fn parse_fraction(word: Str) -> Fraction {
  fraction_of(word) else fail mistake("can't read \"{word}\" as a number such as 7, -2, 0.5 or 3/4")
}

fn fraction_of(word: Str) -> Fraction? {
  if word.cut('/') is (top, some(bottom)) {
    return Fraction { top: try top.to_int(), bottom: try Denominator.of(try bottom.to_int()) }
  }

  if word.cut('.') is (whole, some(places)) {
    _ = try places.parse_digits(10)
    bottom = try Denominator.of(try Int(10).checked_pow(places.size))
    return Fraction { top: try "{whole}{places}".to_int(), bottom }
  }

  Fraction { top: try word.to_int(), bottom: 1 }
}

fn Notation.units_in(self, fraction: Fraction) -> Int {
  units = i128(fraction.top) * (@per_one / fraction.bottom)
  if not (-max_units <= units <= max_units) {
    fail mistake("numbers must be between -{@write(max_units)} and {@write(max_units)}")
  }

  Int(units)
}

// Reads a line total. Returns none if it isn't a whole count of units, so no line could have it.
pub fn Notation.read_total(self, word: Str) -> Int? { @whole_units(parse_fraction(word)) }

// Returns none if the number isn't a whole count of units.
pub fn Notation.whole_units(self, number: Fraction) -> Int? {
  scaled = i128(number.top) * @per_one
  if scaled % number.bottom != 0 { return none }
  Int.of(scaled / number.bottom)
}

pub fn Notation.write(self, units: Int) -> Text {
  if units % @per_one == 0 { return "{units / @per_one}" }
  if @uses_fractions {
    common = units.gcd(@per_one)
    return "{units / common}/{@per_one / common}"
  }

  // With decimals alone, `per_one` is a power of ten.
  sign = if units < 0 { "-" } else { "" }
  places = (units.abs() % @per_one).zero_pad("{@per_one}".size - 1)
  "{sign}{units.abs() / @per_one}.{places}".without_trailing_zeros()
}

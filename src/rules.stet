// What it means to solve a figure, with no thought for how it's drawn. Circles are numbered from 0,
// and an arrangement lists the number that's in each one.

// There's a circle for each number, and the numbers rise. Each line lists its circles once.
pub data Rules { lines: List<List<Size>>, numbers: List<Int> }
  where lines.size > 0,
    numbers.size >= 2,
    every i in 0..numbers.size {
      every j in 0..i { numbers[j] < numbers[i] }
    },
    every line in lines {
      every i in 0..line.size {
        every j in 0..i { line[j] != line[i] }
      }
    },
    every line in lines {
      every circle in line { circle < numbers.size }
    }

pub spec fn are_on_figure(lines: [List<Size>], circle_count: Int) -> Bool {
  every line in lines {
    every circle in line { circle < circle_count }
  }
}

pub spec fn uses_each_once(numbers: [Int], arrangement: [Int]) -> Bool {
  arrangement.size == numbers.size
    and every number in numbers { arrangement.has(number) }
    and every number in arrangement { numbers.has(number) }
    and every i in 0..arrangement.size {
      every j in 0..i { arrangement[i] != arrangement[j] }
    }
}

pub spec fn line_total(line: [Size], arrangement: [Int]) -> Int {
  line.sum(circle => arrangement.get(circle) else 0)
}

pub spec fn is_answer(rules: Rules, arrangement: [Int], total: Int) -> Bool {
  uses_each_once(rules.numbers, arrangement)
    and every line in rules.lines { line_total(line, arrangement) == total }
}

pub spec fn has_answer(rules: Rules, total: Int) -> Bool {
  any arrangement: List<Int> { is_answer(rules, arrangement, total) }
}

pub proof fn is_a_reordering(rules: Rules, arrangement: [Int]) {
  require uses_each_once(rules.numbers, arrangement)
  claim is_permutation(arrangement, rules.numbers) and arrangement.sum() == rules.numbers.sum()

  same_members(arrangement, rules.numbers)
}

pub proof fn same_members(a: [Int], b: [Int]) {
  require a.all_distinct(x => x), b.all_distinct(x => x)
  require every x in a { b.has(x) }, every x in b { a.has(x) }
  claim is_permutation(a, b) and a.size == b.size and a.sum() == b.sum()

  prove every x in a + b { a.count_of(x) == b.count_of(x) }
}

// Whether the arrangement uses each number once, and gives every line this total.
pub fn Rules.accepts(self, arrangement: [Int], total: Int) -> Bool {
  claim result == is_answer(self, arrangement, total)

  arrangement.size == @numbers.size
    and @numbers.all(number => arrangement.has(number))
    and arrangement.all(number => @numbers.has(number))
    and not has_repeat(arrangement)
    and @lines.all(line => add_up(line, arrangement) == total)
}

// The total that every line has, or none if the arrangement isn't an answer.
pub fn Rules.total_of(self, arrangement: [Int]) -> Int? {
  claim every total: Int { is_answer(self, arrangement, total) == (result == total) }

  // Other numbers could be too large to add up.
  if arrangement.size != @numbers.size or not arrangement.all(number => @numbers.has(number)) {
    return none
  }

  total = add_up(@lines[0], arrangement)
  if @accepts(arrangement, total) { total } else { none }
}

fn add_up(line: [Size], arrangement: [Int]) -> Int {
  claim result == line_total(line, arrangement)

  line.sum(circle => arrangement[circle])
}

fn has_repeat(numbers: [Int]) -> Bool {
  claim result != every i in 0..numbers.size {
    every j in 0..i { numbers[i] != numbers[j] }
  }

  for i in 0..numbers.size {
    for j in 0..i {
      if numbers[i] == numbers[j] { return true }
    }
  }

  false
}

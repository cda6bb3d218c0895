// Reads the saved pages back as a pupil would see them, and checks the spec's rules from the
// picture alone, by trying every order of the numbers.
import random
import server/scenarios { read_file, run_command, write_file }
import ./brute_force { all_answers, total_of }
import ./main
import ./rules { Rules }

type Spot { x: F64, y: F64, radius: F64, number: Int? = none }
type Card { total: Int, spots: List<Spot>, lines: List<List<Size>>, bank: List<Int> }

fn between(text: Str, start: Str, end: Str) -> Str {
  (_, some(rest)) = text.cut_text(start) else panic("there's no {start}")
  rest.cut_text(end).0
}

fn measure(text: Str) -> F64 { text.to_float() else panic("it isn't a length") }
fn attribute(row: Str, name: Str) -> F64 { measure(between(row, " {name}=\"", "\"")) }

fn whole(text: Str) -> Int {
  text.replace("−", "-").to_int() else panic("it isn't a number")
}

fn passes_through(polyline: Str, spot: Spot) -> Bool {
  points = between(polyline, "points=\"", "\"").words().map(pair => {
    (x, y) = pair.cut(',')
    (measure(x) - spot.x, measure(y else "") - spot.y)
  })

  for at in 1..points.size {
    ((x0, y0), (x1, y1)) = (points[at - 1], points[at])
    for step in 0..=100 {
      along = F64(step) / 100.0
      if (x0 + along * (x1 - x0)).hypot(y0 + along * (y1 - y0)) < spot.radius { return true }
    }
  }

  false
}

fn read_card(svg: Str) -> Card {
  rows = svg.lines()
  var spots = List<Spot>(), bank = List<Int>()
  for at, row in rows {
    if row.starts_with("<circle") and row.contains("stroke=") {
      var spot = Spot {
        x: attribute(row, "cx"),
        y: attribute(row, "cy"),
        radius: attribute(row, "r"),
      }

      if rows[at + 1].starts_with("<text") { spot.number = whole(between(rows[at + 1], ">", "<")) }
      spots.push(spot)
    } else if row.starts_with("<rect") and row.contains(`rx="1.5"`) {
      bank.push(whole(between(rows[at + 1], ">", "<")))
    }
  }

  circles: List<Size> = List.filled_by(spots.size, circle => circle)
  lines = rows
    .filter(row => row.starts_with("<polyline"))
    .map(row => circles.filter(circle => passes_through(row, spots[circle])))
  Card { total: whole(between(svg, "adds up to ", "<")), spots, lines, bank }
}

fn read_cards(name: Str) -> List<Card> {
  svg = read_file("out/{name}-1.svg") else panic("the page wasn't saved")
  svg.split_text("<g>").list()[1..].map(card => read_card(card))
}

fn Card.gap(self, a: Int, b: Int) -> F64 {
  from = @spots.first_where(spot => spot.number == a) else panic("a number is missing")
  to = @spots.first_where(spot => spot.number == b) else panic("a number is missing")
  (from.x - to.x).hypot(from.y - to.y)
}

fn Card.sets_of_numbers(self) -> Set<List<Int>> {
  Set.of(@lines.map(line => line.filter_map(circle => @spots[circle].number).sorted()))
}

// Two keys are turns or reflections of each other if any two numbers are as far apart in both, and
// the lines join the same numbers.
fn is_congruent(a: Card, b: Card, numbers: [Int]) -> Bool {
  numbers.all(x => numbers.all(y => (a.gap(x, y) - b.gap(x, y)).abs() < 0.1))
    and a.sets_of_numbers() == b.sets_of_numbers()
}

fn expect_fair_pages(numbers: [Int], count: Int) -> List<Card> {
  (puzzles, keys) = (read_cards("puzzles"), read_cards("key"))
  expect puzzles.size == count and keys.size == count
  answers = all_answers(Rules { lines: puzzles[0].lines, numbers })
  for index, puzzle in puzzles {
    key = keys[index]
    expect puzzle.lines == puzzles[0].lines and key.lines == puzzle.lines
    expect (puzzle.spots.filter_map(spot => spot.number) + puzzle.bank).sorted() == numbers

    completions = answers.filter(answer => {
      List.filled_by(answer.size, at => puzzle.spots[at].number else answer[at]) == answer
    })

    expect completions == [key.spots.filter_map(spot => spot.number)]
    expect total_of(Rules { lines: key.lines, numbers }, completions[0]) == puzzle.total
    expect key.total == puzzle.total
    expect keys[..index].all(earlier => not is_congruent(earlier, key, numbers))
  }

  puzzles
}

test "the printed pages of ready-made figures keep every rule" with scenarios {
  (figure, numbers, count) = each(("wheel-6", "-3..3", 6), ("triangle-3", "-3..2", 4))
  level = each("easy", "medium", "hard")
  scenarios.run(main.main, autostart: false, () => {
    command = "make {figure} --numbers {numbers} -n {count} --level {level} --per-page 6 -o out"
    expect run_command(command).exit_code == 0
    _ = expect_fair_pages(List.filled_by(if count == 6 { 7 } else { 6 }, at => at - 3), count)
  })
}

test "a figure of any shape is printed fairly, or refused with a reason" (seed: Int)
    with scenarios {
  var rng = random.new(seed), text = ""
  count = 4 + rng.below(3)
  circles: List<Size> = List.filled_by(count, circle => circle)
  for circle, cell in rng.sample(List.filled_by(16, cell => cell), count) {
    text.add("circle {circle} at {cell % 4} {cell / 4}\n")
  }

  // The first two lines take in every circle.
  joint = 1 + rng.below(count - 2)
  var lines: List<List<Size>> = [copy circles[..joint + 1], copy circles[joint..]]
  for _ in 0..rng.below(3) { lines.push(rng.sample(circles, 2 + rng.below(3))) }
  for line in lines {
    keyword = if line.size > 2 and rng.chance(0.3) { "ring" } else { "line" }
    text.add("{keyword} {line.map(circle => "{circle}").join(" ")}\n")
  }

  numbers = List.filled_by(count, at => at + 1)
  scenarios.run(main.main, autostart: false, () => {
    write_file("figure", text)
    ran = run_command("make figure -n 2 --level hard --per-page 2 -o out")
    answers = all_answers(Rules { lines, numbers })
    if ran.stderr.contains(" runs through ") {
      expect ran.exit_code == 2
    } else if ran.stderr.contains("there's no answer") {
      expect ran.exit_code == 1 and answers.is_empty()
    } else if ran.stderr.contains("only 1 answer") {
      // A figure that small has at most 12 symmetries.
      expect ran.exit_code == 1 and 1 <= answers.size <= 12
    } else {
      expect ran.exit_code == 0
      expect expect_fair_pages(numbers, 2)[0].lines == lines.map(line => line.sorted())
    }
  })
}

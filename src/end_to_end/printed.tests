// Reads the saved pages back as a pupil would see them, and checks the spec's rules from the
// picture alone, by the slow model.
import random
import vectors { vec2 }
import server/scenarios { CommandResult, run_command, write_file }
import ../geometry { Point, distance }
import ../rules { Rules }
import ../testing/brute_force { all_answers, all_completions, total_of }
import ../testing/samples { figure_of, magic_rings }
import ../testing/shapes { Circle, Label, Polyline, Shapes, cards_on }
import ../testing/tool { read_saved, with_tool }

// Numbers are read as counts of 600ths, which is exact for every fraction and decimal used here.
const one = 600

type Spot { center: Point, is_shaded: Bool, number: Int? }
type Card { label: Int, total: Int, spots: List<Spot>, lines: List<List<Size>>, bank: List<Int> }

fn whole(text: Str) -> Int {
  text.replace("−", "-").to_int() else panic("it isn't a number")
}

fn amount(text: Str) -> Int {
  (top, bottom) = match (text.cut('/'), text.cut('.')) {
    ((above, some(below)), _) => (whole(above), whole(below))
    (_, (units, some(places))) => (whole("{units}{places}"), Int(10).pow(places.size))
    else => (whole(text), 1)
  }

  expect top * one % bottom == 0
  top * one / bottom
}

fn run_of(first: Int, count: Size, step: Int = one) -> List<Int> {
  List.filled_by(count, at => first + at * step)
}

// The label's number, which has to be written at this place.
fn amount_near(label: Label, place: Point, reach: F64) -> Int {
  expect distance(label.at, place) < reach
  amount(label.text)
}

fn passes_through(polyline: Polyline, circle: Circle) -> Bool {
  for at in 1..polyline.points.size {
    for step in 0..=100 {
      dot = polyline.points[at - 1].mix(polyline.points[at], F64(step) / 100.0)
      if distance(dot, circle.center) < circle.radius { return true }
    }
  }

  false
}

fn read_card(card: Shapes) -> Card {
  spots = card.circles.map(circle => Spot {
    center: circle.center,
    is_shaded: circle.fill != "#ffffff",
    number: circle.label.map(label => amount_near(label, circle.center, circle.radius / 2.0)),
  })

  bank = card.tiles.map(tile => {
    amount_near(tile.label, tile.corner + vec2(tile.size.x / 2.0, 0.0), tile.size.y)
  })

  circles: List<Size> = List.filled_by(spots.size, circle => circle)
  lines = card.polylines.map(line => circles.filter(at => passes_through(line, card.circles[at])))
  totals = card.labels.filter_map(label => label.text.strip_prefix("Every line adds up to "))
  Card { label: whole(card.labels[0].text), total: amount(totals[0]), spots, lines, bank }
}

fn read_cards(side: Str, count: Int, per_page: Int) -> List<Card> {
  pages = count.ceil_div(per_page)
  var cards = List<Card>()
  for page in 1..=pages {
    svg = read_saved("out/{side}-{page.zero_pad(if pages < 10 { 1 } else { 2 })}.svg")
    cards.append(cards_on(svg).map(card => read_card(card)))
    expect svg.contains(" page {page} of {pages}<") and cards.size == min(page * per_page, count)
  }

  cards
}

fn Card.gap(self, a: Int, b: Int) -> F64 {
  from = @spots.first_where(spot => spot.number == a) else panic("a number is missing")
  to = @spots.first_where(spot => spot.number == b) else panic("a number is missing")
  distance(from.center, to.center)
}

fn Card.sets_of_numbers(self) -> Set<List<Int>> {
  Set.of(@lines.map(line => line.filter_map(circle => @spots[circle].number).sorted()))
}

// Two keys are turns or reflections of each other if any two numbers are as far apart in both, and
// the lines join the same numbers.
fn is_congruent(a: Card, b: Card, numbers: [Int]) -> Bool {
  numbers.all(x => numbers.all(y => (a.gap(x, y) - b.gap(x, y)).abs() < 0.1))
    and a.sets_of_numbers() == b.sets_of_numbers()
}

fn expect_fair_pages(numbers: [Int], count: Int, per_page: Int) -> List<Card> {
  (puzzles, keys) = (read_cards("puzzles", count, per_page), read_cards("key", count, per_page))
  rules = Rules { lines: puzzles[0].lines, numbers }
  for index, puzzle in puzzles {
    key = keys[index]
    expect puzzle.label == index + 1 and key.label == index + 1
    expect puzzle.lines == rules.lines and key.lines == rules.lines

    clues = puzzle.spots.map(spot => spot.number)
    expect (clues.filter_map(clue => clue) + puzzle.bank).sorted() == numbers
    expect 1 <= puzzle.bank.size < numbers.size
    expect key.spots.map(spot => spot.is_shaded) == clues.map(clue => clue is not none)

    completions = all_completions(rules, clues)
    expect completions == [key.spots.filter_map(spot => spot.number)]
    expect total_of(rules, completions[0]) == puzzle.total and key.total == puzzle.total
    expect keys[..index].all(earlier => not is_congruent(earlier, key, numbers))
  }

  puzzles
}

test "the printed pages of ready-made figures keep every rule" with scenarios {
  (figure, numbers, count) = each(("wheel-6", "-3..3", 6), ("triangle-3", "-3..2", 4))
  level = each("easy", "medium", "hard")
  with_tool(() => {
    command = "make {figure} --numbers {numbers} -n {count} --level {level} --per-page 6 -o out"
    expect run_command(command).exit_code == 0
    _ = expect_fair_pages(run_of(-3 * one, if count == 6 { 7 } else { 6 }), count, 6)
  })
}

// Each of these has more than one page. The first star and the wheel use up all of their answers.
test "every page keeps every rule, for stars, fractions and decimals too" with scenarios {
  (figure, written, numbers, count, per_page) = each(
    ("star-5", "1-6,8-10,12", run_of(one, 6) + run_of(8 * one, 3) + [12 * one], 12, 1),
    ("star-6", "1/12-1 by 1/12", run_of(one / 12, 12, one / 12), 9, 4),
    ("star-7", "-0.3..0.35 by 0.05", run_of(-3 * one / 10, 14, one / 20), 3, 2),
    ("wheel-6", "-1..1 by 1/3", run_of(-one, 7, one / 3), 12, 6),
    ("triangle-4", "9.5-11.5 by 0.25", run_of(19 * one / 2, 9, one / 4), 7, 6),
  )
  level = each("easy", "medium", "hard")
  with_tool(() => {
    options = "-n {count} --level {level} --per-page {per_page} -o out"
    expect run_command("make {figure} --numbers '{written}' {options}").exit_code == 0
    drawn = expect_fair_pages(numbers, count, per_page)[0].lines
    expect drawn == figure_of(figure).lines.map(line => line.circles.sorted())
  })
}

test "round rings are printed through their own circles, and no others" with scenarios {
  with_tool(() => {
    write_file("rings", magic_rings)
    expect run_command("make rings -n 2 --per-page 1 -o out").exit_code == 0
    expect expect_fair_pages(run_of(one, 18), 2, 1)[0].lines.map(line => line.size) == [6; 6]
  })
}

test "a figure of any shape is printed fairly, or refused with a reason" (seed: Int)
    with scenarios {
  var rng = random.new(seed), text = ""
  count = 4 + rng.below(3)
  circles: List<Size> = List.filled_by(count, circle => circle)
  for circle, cell in rng.sample(List.filled_by(16, cell => cell), count) {
    text.add("circle {circle} at {cell % 4} {cell / 4}\n")
  }

  // The first two lines take in every circle.
  joint = 1 + rng.below(count - 2)
  var lines: List<List<Size>> = [copy circles[..joint + 1], copy circles[joint..]]
  for _ in 0..rng.below(3) { lines.push(rng.sample(circles, 2 + rng.below(3))) }
  for line in lines {
    keyword = if line.size > 2 and rng.chance(0.3) { "ring" } else { "line" }
    text.add("{keyword} {line.map(circle => "{circle}").join(" ")}\n")
  }

  numbers = run_of(one, count)
  with_tool(() => {
    write_file("figure", text)
    make = "make figure -n 2 --level hard -o out --per-page"
    var per_page = 2, ran = run_command("{make} 2")
    if ran.stderr.contains("too small to read, so lower --per-page") {
      expect ran.exit_code == 2
      (per_page, ran) = (1, run_command("{make} 1"))
    }

    answers = all_answers(Rules { lines, numbers })
    if ran.stderr.contains(" runs through ") {
      expect ran.exit_code == 2
    } else if ran.stderr.contains("there's no answer") {
      expect ran.exit_code == 1 and answers.is_empty()
    } else if ran.stderr.contains("only 1 answer") {
      // A figure that small has at most 12 symmetries.
      expect ran.exit_code == 1 and 1 <= answers.size <= 12
    } else {
      expect ran.exit_code == 0
      expect expect_fair_pages(numbers, 2, per_page)[0].lines == lines.map(line => line.sorted())
    }
  })
}

const hooks = """
  title Three Hooks
  around A B C D E F radius 4
  circle hub at 0 0
  line A hub B
  line C hub D
  line E hub F
  """

test "three lines that bend at a hub have letters, so a copy doesn't look like a wheel"
    with scenarios {
  with_tool(() => {
    write_file("hooks.txt", hooks)
    expect run_command("make hooks.txt --seed 1 -n 1 -o out")
      == CommandResult { stdout: "Saved set 1 in out: 1 puzzle on 1 page, with keys\n" }
    for side in ["puzzles", "key"] {
      svg = read_saved("out/{side}-1.svg")
      expect ["A", "C", "E"].all(mark => svg.count(">{mark}</text>") == 2)
      expect svg.contains("Follow the marks")
    }
  })
}

test "ten weeks of stars repeat no answer, and the record has each puzzle as it was printed"
    with scenarios {
  set_time_limit(120s)
  numbers = run_of(one, 12)
  with_tool(() => {
    var keys = List<Card>()
    for week in 1..=10 {
      said = run_command("make star-6 --level easy --record class.txt -o out --replace").stdout
      expect said.ends_with("class.txt now has {4 * week} answers for this figure\n")
      keys.append(read_cards("key", 4, 4))
    }

    text = read_saved("class.txt")
    rows = text.lines().filter_map(row => row.strip_prefix("puzzle "))
    expect rows.size == 40
    for index, key in keys {
      expect keys[..index].all(earlier => not is_congruent(earlier, key, numbers))
      values = rows[index].words().filter_map(word => word.cut('=').1)
      written = values.map(value => (some(amount(value.trim_suffix("*"))), value.has('*')))
      expect written == key.spots.map(spot => (spot.number, spot.is_shaded))
    }
  })
}

test "the circles that --blank names are empty in every puzzle, and the pages keep every rule"
    with scenarios {
  (figure, names, level) = each(
    ("triangle-4", "A B C", "medium"),
    ("triangle-4", "C b1 B A", "hard"),
    ("wheel-8", "hub", "easy"),
    ("star-6", "dip3 tip1 dip3", "hard"),
  )
  circles = figure_of(figure).circles
  with_tool(() => {
    options = "-n 7 --level {level} --per-page 6 -o out"
    expect run_command("make {figure} --blank '{names}' {options}").exit_code == 0
    for puzzle in expect_fair_pages(run_of(one, circles.size), 7, 6) {
      for at, circle in circles {
        if names.words().has(circle.name) { expect puzzle.spots[at].number is none }
      }
    }
  })
}

import random
import ./samples { figure_of }

fn drawn(description: Str, entries: [Entry]) -> Text {
  area = Bounds { low: vec2(10.0, 10.0), high: vec2(110.0, 132.0) }
  figure(Outline.of(figure_of(description)), entries, area).xml()
}

test "the figure fills its area, the right way up, with each number in its own circle" {
  svg = drawn("around A C radius 5\nline A B C", [:given("7"), :found("<2"), :blank])
  rows = svg.lines()
  expect rows.size == 6
  expect rows[0].starts_with(`<polyline points="60,21 60,71 60,121"`)
  expect rows[1].starts_with(`<circle cx="60" cy="21" r="11" fill="#ffe9a8"`)
  expect rows[2].starts_with(`<text x="60" y="25.16"`) and rows[2].ends_with(">7</text>")
  expect rows[3].starts_with(`<circle cx="60" cy="121" r="11" fill="#ffffff"`)
  expect rows[4].starts_with(`<text x="60" y="125.16"`) and rows[4].ends_with(">&lt;2</text>")
  expect rows[5].starts_with(`<circle cx="60" cy="71"`)
}

test "a wheel stands on a disc, and a triangle doesn't" {
  expect drawn("wheel-6", List.filled(7, Entry.blank)).count("<circle") == 8
  expect drawn("triangle-3", List.filled(6, Entry.blank)).count("<circle") == 6
}

test "a long number shrinks to fit" {
  expect label("1234567890", vec2(0.0, 0.0), 5.0, 12.0, ink).text().contains(`font-size="2"`)
}

test "two lines that meet end to end in a row have different colors, so they don't look like one" {
  rays = 2 * each(2..=20)
  names = List.filled_by(rays, ray => "r{ray}")
  lines = names.map(name => "line hub {name}").join("\n")
  strokes = strokes_of("circle hub at 0 0\naround {names.join(" ")} radius 9\n{lines}")
  for ray in 0..rays / 2 { expect strokes[ray] != strokes[ray + rays / 2] }
}

fn strokes_of(description: Str) -> List<Text> {
  svg = drawn(description, figure_of(description).circles.map(_ => Entry.blank))
  svg.lines()
    .filter(row => row.starts_with("<polyline"))
    .map(row => row.cut_text("stroke=").1 else "")
}

test "two V's that meet at their points have different colors, so they don't look like an X" {
  strokes = strokes_of("""
    around NE SE SW NW radius 2 turned 45
    circle o at 0 0
    line NW o NE
    line NW N NE
    line W o E
    line SW S SE
    line NW W SW
    line N o S
    line NE E SE
    line NW o SW
    line SW o SE
    line NE o SE
    """)
  expect strokes[0] != strokes[8]
}

// Where two lines of one color both end or bend, a pupil can't tell which arm belongs to which.
test "lines that end or bend at the same circle differ in color, while there are colors left" (
  seed: Int,
) {
  // Each line steps from circle to circle on a grid of five by five.
  var rng = random.new(seed), text = "", used = Set<(Int, Int)>(), corners = List<Set<(Int, Int)>>()
  for _ in 0..9 + rng.below(12) {
    var cells: List<(Int, Int)> = [(rng.below(5), rng.below(5))]
    var loose = Set.of(cells)
    var way = (0, 0)
    for _ in 0..=rng.below(3) {
      here = cells[cells.size - 1]
      near = List.filled_by(9, at => (here.0 + at % 3 - 1, here.1 + at / 3 - 1))
      next = rng.choice(
        near.filter(cell => 0 <= cell.0 < 5 and 0 <= cell.1 < 5 and not cells.has(cell))
      ) else panic("a circle has three neighbors or more")
      if way != (next.0 - here.0, next.1 - here.1) { loose.add(here) }
      way = (next.0 - here.0, next.1 - here.1)
      cells.push(next)
    }

    loose.add(cells[cells.size - 1])
    corners.push(loose)
    used.extend(cells)
    text.add("line {cells.map(((x, y)) => "{x},{y}").join(" ")}\n")
  }

  for (x, y) in used { text.add("circle {x},{y} at {x} {y}\n") }
  strokes = strokes_of(text)
  for index, stroke in strokes {
    met = List.filled_by(index, at => at).filter(at => corners[at].has_any(corners[index]))
    expect met.size >= line_colors.size or met.all(at => strokes[at] != stroke)
  }
}

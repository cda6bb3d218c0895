import random
import ./testing/samples { Cell, describe_walks, ends_and_bends, figure_of, random_walk }
import ./testing/shapes { shapes_in }

fn drawn(description: Str, entries: [Entry]) -> Text {
  area = Bounds { low: vec2(10.0, 10.0), high: vec2(110.0, 132.0) }
  figure(Outline.of(figure_of(description)), entries, area).xml()
}

test "the figure fills its area, the right way up, with each number in its own circle" {
  svg = drawn("around A C radius 5\nline A B C", [:given("7"), :found("<2"), :blank])
  rows = svg.lines()
  expect rows.size == 6
  expect rows[0].starts_with(`<polyline points="60,21 60,71 60,121"`)
  expect rows[1].starts_with(`<circle cx="60" cy="21" r="11" fill="#ffe9a8"`)
  expect rows[2].starts_with(`<text x="60" y="25.16"`) and rows[2].ends_with(">7</text>")
  expect rows[3].starts_with(`<circle cx="60" cy="121" r="11" fill="#ffffff"`)
  expect rows[4].starts_with(`<text x="60" y="125.16"`) and rows[4].ends_with(">&lt;2</text>")
  expect rows[5].starts_with(`<circle cx="60" cy="71"`)
}

test "a wheel stands on a disc, and a triangle doesn't" {
  expect drawn("wheel-6", List.filled(7, Entry.blank)).count("<circle") == 8
  expect drawn("triangle-3", List.filled(6, Entry.blank)).count("<circle") == 6
}

test "a long number shrinks to fit" {
  expect label("1234567890", vec2(0.0, 0.0), 5.0, 12.0, ink).text().contains(`font-size="2"`)
}

// The widths of Helvetica Bold's characters from the space to the tilde, in thousandths of its
// size.
const bold_widths: List<Int> = [
  278, 333, 474, 556, 556, 889, 722, 238, 333, 333, 389, 584, 278, 333, 278, 278, 556, 556, 556,
  556, 556, 556, 556, 556, 556, 556, 333, 333, 584, 584, 584, 611, 975, 722, 722, 722, 722, 667,
  611, 778, 722, 278, 556, 722, 611, 833, 722, 778, 667, 778, 722, 667, 611, 722, 667, 944, 667,
  667, 611, 333, 278, 333, 584, 556, 333, 556, 611, 556, 611, 556, 333, 611, 611, 278, 278, 556,
  278, 889, 611, 611, 611, 611, 389, 556, 333, 611, 556, 778, 556, 556, 500, 389, 280, 389, 584,
]

// How wide a title is printed in a room of 186 mm. Any other character is taken to be square, as
// Chinese and Japanese ones are.
fn printed_width(title: Str) -> F64 {
  svg = label(title, vec2(0.0, 0.0), 9.0, 186.0, ink, "bold").text()
  size = shapes_in(svg).labels[0].size
  thousandths = title.char_list().sum(char => bold_widths.get(Int(char) - 32) else 1000)

  // The size is rounded to a hundredth.
  (size - 0.005) * F64(thousandths) / 1000.0
}

test "a long title in capitals stays on the page" {
  expect printed_width("MONDAY MORNING HOMEWORK FOR ROOM TWO") <= 186.0
}

test "a title of any characters fits its room" {
  codes = List.filled_by(bold_widths.size, at => u32(32 + at)) + [0xc6, 0x416, 0x9b54]
  char = Char.of(each(codes)) else panic("it's a character")
  expect printed_width("{char}".repeat(each(1, 25, 60))) <= 186.0
}

test "two lines that meet end to end in a row have different colors, so they don't look like one" {
  rays = 2 * each(2..=20)
  names = List.filled_by(rays, ray => "r{ray}")
  lines = names.map(name => "line hub {name}").join("\n")
  strokes = strokes_of("circle hub at 0 0\naround {names.join(" ")} radius 9\n{lines}")
  for ray in 0..rays / 2 { expect strokes[ray] != strokes[ray + rays / 2] }
}

fn strokes_of(description: Str) -> List<Text> {
  svg = drawn(description, figure_of(description).circles.map(_ => Entry.blank))
  shapes_in(svg).polylines.map(line => line.color)
}

test "two V's that meet at their points have different colors, so they don't look like an X" {
  strokes = strokes_of("""
    around NE SE SW NW radius 2 turned 45
    circle o at 0 0
    line NW o NE
    line NW N NE
    line W o E
    line SW S SE
    line NW W SW
    line N o S
    line NE E SE
    line NW o SW
    line SW o SE
    line NE o SE
    """)
  expect strokes[0] != strokes[8]
}

// Where two lines of one color both end or bend, a pupil can't tell which arm belongs to which.
test "lines that end or bend at the same circle differ in color, while there are colors left" (
  seed: Int,
) {
  var rng = random.new(seed), lines = List<List<Cell>>()
  for _ in 0..9 + rng.below(12) { lines.push(random_walk(edit rng)) }

  // A line that bows aside bends on paper too, and that uses up colors.
  corners = lines.map(line => ends_and_bends(line))
  var on_paper = copy corners, steps = Set<List<Cell>>()
  for index, line in lines {
    for at in 1..line.size {
      step = line[at - 1..at + 1].sorted()
      if steps.has(step) { on_paper[index].extend(step) } else { steps.add(step) }
    }
  }

  strokes = strokes_of(describe_walks(lines))
  for index, stroke in strokes {
    if on_paper[..index].count(other => other.has_any(on_paper[index])) >= 8 { continue }
    for earlier in 0..index {
      expect strokes[earlier] != stroke or not corners[earlier].has_any(corners[index])
    }
  }
}

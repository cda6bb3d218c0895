import random
import ./mistake { Mistake }
import ./testing/samples { figure_of, square }

test "circles don't touch each other, or the lines that they aren't on" {
  figure = figure_of(each("star-5", "star-16", "wheel-4", "wheel-32", "triangle-12", square(4)))
  outline = Outline.of(figure)
  for index, center in outline.centers {
    expect outline.centers[..index].all(other => distance(center, other) > 2.0 * outline.radius)
    for line in figure.lines {
      ends = line.circles.map(circle => outline.centers[circle])
      whole = Segment { from: ends[0], to: ends[ends.size - 1] }
      expect (whole.distance_to(center) <= outline.radius) == line.circles.has(index)
    }
  }
}

test "a figure that would mislead is refused" {
  expect Outline.of(figure_of("around A C radius 1\nline A B C\nline A C")) fails Mistake {
    message: "the line A C runs through B, so add B to it or move it away",
  }

  expect Outline.of(figure_of("around A B radius 0\nline A B")) fails Mistake {
    message: "A and B are in the same place",
  }
}

test "a ring is round, unless that would take in other circles" {
  round = Outline.of(figure_of("circle A at 8 1\ncircle B at 3 6\ncircle C at 0 -3\nring A B C"))
  expect round.courses[0].points.size > 100
  expect round.courses[0].points.all(
    point => (distance(point, Point { x: 3.0, y: 1.0 }) - 5.0).abs() < 1e-9
  )

  cornered = Outline.of(figure_of("around A B C D E F radius 1\nring A C E\nring B D F"))
  expect cornered.courses.map(course => course.points.size) == [4, 4]
}

test "lines between the same two circles don't hide each other" {
  outline = Outline.of(figure_of("around A B radius 1\nline A B\nline B A\nline A B"))
  expect outline.courses[0].points.size == 2
  expect outline.courses[1].points[8].x * outline.courses[2].points[8].x < -0.01
}

// Whether two courses run along each other for a stretch, so that the later one hides the earlier.
fn overlap(a: [Point], b: [Point]) -> Bool {
  for i in 1..a.size {
    for j in 1..b.size {
      under = Segment { from: a[i - 1], to: a[i] }
      over = Segment { from: b[j - 1], to: b[j] }
      shared = [under.from, under.to, over.from, over.to].filter(end => {
        under.distance_to(end) < 1e-9 and over.distance_to(end) < 1e-9
      })

      if shared.any(end => distance(end, shared[0]) > 1e-6) { return true }
    }
  }

  false
}

test "a line that doubles back through its own circle doesn't hide another line" {
  row = "circle A at 0 0\ncircle B at 2 0\ncircle C at 4 0\n"
  outline = Outline.of(figure_of(row + "line A B\nline A C B"))
  expect not overlap(outline.courses[0].points, outline.courses[1].points)
}

test "no line runs along another, whatever order they take their circles in" (seed: Int) {
  // On so narrow a grid, many circles are in a row.
  var rng = random.new(seed), text = ""
  cells = rng.sample(List.filled_by(10, cell => cell), 3 + rng.below(4))
  for cell in cells { text.add("circle {cell} at {cell % 5} {cell / 5}\n") }
  var lines: List<List<Int>> = [copy cells]
  for _ in 0..=rng.below(3) { lines.push(rng.sample(cells, 2 + rng.below(cells.size - 2))) }
  rng.shuffle(edit lines)
  for line in lines {
    keyword = if line.size > 2 and rng.chance(0.3) { "ring" } else { "line" }
    text.add("{keyword} {line.map(cell => "{cell}").join(" ")}\n")
  }

  outline = Outline.of(figure_of(text)) catch e {
    expect e.message.contains(" runs through ")
    return
  }

  // A line that's described twice sets no new rule, so it may be drawn once.
  for a, over in outline.courses {
    for b, under in outline.courses[..a] {
      expect lines[a].sorted() == lines[b].sorted() or not overlap(under.points, over.points)
    }
  }
}

test "an outline that's not the figure's is noticed" {
  figure = figure_of("triangle-3")
  (outline, lines) = (Outline.of(figure), figure.line_circles())
  expect outline.is_faithful_to(lines)
  expect not outline.is_faithful_to(lines.reversed()) and not outline.is_faithful_to(lines[1..])
  expect not Outline { ..outline, radius: each(0.0, 9.0) }.is_faithful_to(lines)
}

test "a round ring that would slip past a tiny circle is refused" {
  ring = "around A B C radius 1000 turned 1.5\nring A B C\n"
  expect Outline.of(
    figure_of(ring + "circle D at 0 0\ncircle E at 0 0.1\nline D E")
  ) fails Mistake {
    message: "the circles would be too small for their lines to meet them, so spread them out",
  }
}

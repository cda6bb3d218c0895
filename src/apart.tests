import ./mistake { Mistake }
import ./testing/samples { figure_of, magic_rings, square }

const close = "circle A at 0 0\ncircle B at 1 0\ncircle C at 0 12\nring A B C\n"

fn drawn_apart(description: Str) -> Outline {
  figure = figure_of(description)
  draw(figure, Outline.of(figure))
}

test "an outline whose lines all show isn't changed, even if they're close" {
  descriptions: List<Text> = [
    "star-16",
    "wheel-32",
    "triangle-12",
    square(4),
    magic_rings,
    "around A B radius 1\nline A B\nline B A\nline A B",
    "around A B C D E F G H radius 1\nring A B C D E F G H\nline A B",
  ]
  description = each(descriptions)
  expect drawn_apart(description) == Outline.of(figure_of(description))
}

fn which_are_round(description: Str) -> List<Bool> {
  drawn_apart(description).courses.map(course => course.is_round)
}

test "a ring stays round if a line can bow instead, and of two rings just one bows" {
  expect which_are_round(close + "line A B") == [true, false]
  expect which_are_round(close + "circle D at 0 -9\nring A B D") == [false, true]
}

test "a line that doubles back retraces its bow" {
  course = drawn_apart(close + "circle D at 3 0\nline B A D").courses[1].points
  there_and_back = course[..course.size - 1]
  expect there_and_back.size > 3 and there_and_back.reversed() == there_and_back
}

test "a figure with no room for its bows is refused" {
  var text = copy close
  for y in 13..30 { text.add("circle {y} at 0 {y}\nring A B {y}\n") }
  expect drawn_apart(text) fails Mistake {
    message: "the lines are too crowded to draw apart, so spread the figure out more evenly",
  }
}

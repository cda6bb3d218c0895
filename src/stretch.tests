import ./testing/samples { figure_of }

test "a round ring is walked just once, whether its course starts in a circle or between two" {
  figure = figure_of("around A B C D radius 2 turned {each(0, 1, -1, 14, -14, 45)}\nring A B C D")
  outline = Outline.of(figure)
  for found in [walk_along(0, figure, outline), stretches_of(figure, outline)] {
    expect found.map(stretch => stretch.ends()).sorted() == [(0, 1), (0, 3), (1, 2), (2, 3)]
  }
}

test "a line that doubles back is walked there and back, but has each stretch once" {
  figure = figure_of("circle A at 0 0\ncircle B at 1 0\ncircle C at 2 0\nline A C B")
  outline = Outline.of(figure)
  expect walk_along(0, figure, outline).map(stretch => stretch.to) == [1, 2, 1]
  expect stretches_of(figure, outline).map(stretch => stretch.ends()) == [(0, 1), (1, 2)]
}

import ./testing/samples { figure_of }

test "a round ring is walked just once, whether its course starts in a circle or between two" {
  figure = figure_of("around A B C D radius 2 turned {each(0, 1, -1, 14, -14, 45)}\nring A B C D")
  walk = walk_along(0, figure, Outline.of(figure))
  expect walk.map(stretch => stretch.ends()).sorted() == [(0, 1), (0, 3), (1, 2), (2, 3)]
}

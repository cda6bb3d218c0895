import ./geometry { on_dial }
import ./samples { figure_of, square }

fn count_of(text: Str) -> Int { find_all(figure_of(text)).size }

test "a regular figure has a turn and a reflection for each of its points" {
  points = each(5..=16)
  expect count_of("star-{points}") == 2 * points
  expect count_of("wheel-{2 * points}") == 4 * points
}

test "other figures have the symmetries that they're known to have" {
  expect count_of("triangle-{each(3..=12)}") == 6
  expect count_of(square(each(3, 4))) == 8
  expect count_of("around A B radius 1\nline A middle B") == 2
  expect count_of("around A B C D radius 1\nline A B\nline C D") == 4
  expect count_of("around A B C radius 2\naround D E F radius 1\nring A B C\nring D E F") == 6
}

test "a symmetry has to take lines to lines" {
  expect count_of("around A B C D radius 1\nline A B\nline B C\nline C D") == 2
  expect count_of("around A B C D radius 1\nline A B C\nline C D") == 1
}

test "the symmetries of a triangle move its circles as expected" {
  // The circles are A, B and C, and then the middles of AB, BC and CA.
  found = find_all(figure_of("triangle-3"))
  expect found[0] == [0, 1, 2, 3, 4, 5]
  expect found.has([1, 2, 0, 4, 5, 3]) and found.has([0, 2, 1, 5, 4, 3])
  expect apply([1, 2, 0, 4, 5, 3], [1, 2, 3, 6, 4, 5]) == [2, 3, 1, 4, 5, 6]
}

test "a star that's sketched on graph paper keeps its symmetries" {
  var text = ""
  for index, (x, y) in [(0, 5), (5, 2), (3, -4), (-3, -4), (-5, 1)] {
    text.add("circle T{index} at {x} {y}\n")
    text.add("line T{index} d{index} d{(index + 1) % 5} T{(index + 2) % 5}\n")
  }

  expect count_of(text) == 10
}

test "symmetries survive a move, a turn, a stretch and a slant" (
  shift: i8,
  degrees: u8,
  stretch: u8,
  slant: i8,
) {
  (name, count) = each(("star-7", 14), ("wheel-6", 12), ("triangle-4", 6))
  var figure = figure_of(name)
  for edit circle in figure.circles {
    turned = circle.center.rotate(on_dial(1.0, F64(degrees)))
    x = turned.x * (1.0 + F64(stretch) / 64.0) + turned.y * F64(slant) / 64.0
    circle.center = vec2(x + F64(shift), turned.y)
  }

  expect find_all(figure).size == count
}

import ./description
import ./mistake { Mistake }
import ./numbers

test "every ready-made figure can be read, and has a number for each circle" {
  shape = each(Shape.all)
  for size in shape.smallest..=shape.largest by shape.step {
    described = description.parse(describe("{shape.name}-{size}") else panic("it's ready-made"))
    (circles, lines) = match shape {
      :star => (2 * size, size)
      :wheel => (size + 1, size / 2)
      :triangle => (3 * size - 3, 3)
    }

    expect described.figure.circles.size == circles and described.figure.lines.size == lines
    expect numbers.parse(described.numbers, circles).units.size == circles
  }
}

test "other names are left for files, and other sizes are refused" {
  expect describe(each("star", "star-6.txt", "./star-6", "moon-3", "")) is none
  expect describe(each("star-4", "star-17", "wheel-7", "triangle--3")) fails Mistake { .. }
}

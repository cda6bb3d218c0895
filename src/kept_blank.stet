// The circles that a teacher names with --blank.
import ./figure { Figure }
import ./mistake { mistake }

// They come in the figure's order, however they were named.
pub fn circles_named(figure: Figure, names: [Text]) -> List<Size> {
  claim succeeds == every name in names { figure.circles.any(circle => circle.name == name) }
  claim if succeeds {
    every at, circle in figure.circles { result.has(at) == names.has(circle.name) }
  }

  for name in names {
    if not figure.circles.any(circle => circle.name == name) {
      fail mistake("--blank names {name}, but the figure has no such circle")
    }
  }

  var circles = List<Size>()
  for at, circle in figure.circles {
    if names.has(circle.name) { circles.push(at) }
  }

  circles
}

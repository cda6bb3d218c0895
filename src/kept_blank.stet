// The circles that a teacher names with --blank.
import ./figure { Figure }
import ./mistake { mistake }
import ./puzzle { Demand }
import ./shortage { Shortage }

// They come in the figure's order, however they were named.
pub fn circles_named(figure: Figure, names: [Text]) -> List<Size> {
  claim succeeds == every name in names { figure.circles.any(circle => circle.name == name) }
  claim if succeeds {
    every at, circle in figure.circles { result.has(at) == names.has(circle.name) }
  }

  for name in names {
    if not figure.circles.any(circle => circle.name == name) {
      fail mistake("--blank names {name}, but the figure has no such circle")
    }
  }

  var circles = List<Size>()
  for at, circle in figure.circles {
    if names.has(circle.name) { circles.push(at) }
  }

  circles
}

// The search would pass over every answer in these cases. But it couldn't say why, and on a large
// figure it would spend all of its effort and then ask for more.
pub fn refuse_if_hopeless(figure: Figure, demand: Demand) {
  claim if demand.blank.is_empty() { succeeds }

  Demand { level, blank } = demand
  if blank.is_empty() { return }
  if blank.size == figure.circles.size {
    fail Shortage { message: "a puzzle needs a starting number, so leave a circle out of --blank" }
  }

  var by_lines = Map<List<Bool>, Text>()
  for circle in blank {
    name = figure.circles[circle].name
    is_on = figure.lines.map(line => line.circles.has(circle))
    if by_lines.get(is_on) is some(twin) {
      fail Shortage {
        message: "{twin} and {name} are on just the same lines and could swap numbers, so leave one out of --blank",
      }
    }

    by_lines[is_on] = name
  }

  if level is :easy and not yields_to_subtraction(figure, blank) {
    fail Shortage {
      message: "an easy puzzle is done by subtraction, which can't fill the --blank circles, so name fewer circles or raise --level",
    }
  }
}

// The last blank needs no line, since one number is left for it.
fn yields_to_subtraction(figure: Figure, blank: [Size]) -> Bool {
  var left = copy blank
  while figure.lines.first_where(line => line.circles.count(circle => left.has(circle)) == 1)
      is some(line) {
    left.retain(circle => not line.circles.has(circle))
  }

  left.size <= 1
}

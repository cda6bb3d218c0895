// Figures that several modules' tests use.
import ./description
import ./figure { Figure }
import ./presets
import ./rules { Rules }

// Takes a ready-made figure's name, or a description.
pub fn figure_of(text: Str) -> Figure { description.parse(presets.describe(text) else text).figure }

// The usual magic square, whose answers are well known.
pub fn square(side: Int) -> Text {
  var text = ""
  for x in 0..side {
    for y in 0..side { text.add("circle {x},{y} at {x} {y}\n") }
    text.add("line {List.filled_by(side, y => "{x},{y}").join(" ")}\n")
    text.add("line {List.filled_by(side, y => "{y},{x}").join(" ")}\n")
  }

  text.add("line {List.filled_by(side, x => "{x},{x}").join(" ")}\n")
  text + "line {List.filled_by(side, x => "{x},{side - 1 - x}").join(" ")}\n"
}

// The figure's rules, with the numbers from 1 up.
pub fn rules_of(text: Str) -> Rules {
  figure = figure_of(text)
  figure.rules(List.filled_by(figure.circles.size, index => index + 1))
}

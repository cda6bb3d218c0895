// Figures that several modules' tests use.
import ./description
import ./figure { Figure }
import ./presets

// Takes a ready-made figure's name, or a description.
pub fn figure_of(text: Str) -> Figure { description.parse(presets.describe(text) else text).figure }

// The usual magic square, whose answers are well known.
pub fn square(side: Int) -> Text {
  var text = ""
  for x in 0..side {
    for y in 0..side { text.add("circle {x},{y} at {x} {y}\n") }
    text.add("line {List.filled_by(side, y => "{x},{y}").join(" ")}\n")
    text.add("line {List.filled_by(side, y => "{y},{x}").join(" ")}\n")
  }

  text.add("line {List.filled_by(side, x => "{x},{x}").join(" ")}\n")
  text + "line {List.filled_by(side, x => "{x},{side - 1 - x}").join(" ")}\n"
}

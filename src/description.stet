// Reads the text in which a teacher describes a figure. README.md has the format.
import vectors { vec2 }
import ./figure { Circle, Figure, Line }
import ./geometry { Point, on_dial }
import ./mistake { mistake }
import ./placement
import ./rows

const max_coordinate = 1_000_000.0

// `numbers` is left as text, since the command line may replace it. A figure with a `circle` row
// may be a rough sketch.
pub data Description { title: Text, numbers: Text, figure: Figure, has_circle_row: Bool }

// The circles are in the order in which they're first named. Some may have no place yet.
type Draft {
  title: Text? = none,
  numbers: Text? = none,
  indexes: Map<Text, Size> = Map(),
  places: List<Point?> = [],
  lines: List<Line> = [],
  has_circle_row: Bool = false,
}

pub fn parse(text: Str) -> Description {
  var draft = Draft {}
  rows.read_each(text, (_, keyword, rest) => draft.add_statement(keyword, rest))
  draft.finish()
}

fn Draft.add_statement(edit self, keyword: Str, rest: [Str]) {
  match keyword {
    "title" => set_once(edit @title, keyword, rest)
    "numbers" => set_once(edit @numbers, keyword, rest)
    "circle" => @add_circle(rest)
    "around" => @add_around(rest)
    "line" => @add_line(rest, is_ring: false)
    "ring" => @add_line(rest, is_ring: true)
    else =>
      fail mistake("expected title, numbers, circle, around, line or ring, but found {keyword}")
  }
}

fn set_once(edit setting: Text?, keyword: Str, words: [Str]) {
  if setting is not none { fail mistake("there's already a row for the {keyword}") }
  setting = words.join(" ")
}

fn Draft.add_circle(edit self, words: [Str]) {
  [name, "at", x, y] = words else fail mistake("write it as: circle A at 3 4")
  @place(name, vec2(parse_measure(x), parse_measure(y)))
  @has_circle_row = true
}

fn Draft.add_around(edit self, words: [Str]) {
  name_count = words.find("radius") else 0
  (radius, turn) = match words[name_count..] {
    ["radius", length] if name_count > 0 => (parse_measure(length), 0.0)
    ["radius", length, "turned", degrees] if name_count > 0 =>
      (parse_measure(length), parse_measure(degrees))
    else => fail mistake("write it as: around A B C radius 5, or around A B C radius 5 turned 60")
  }

  for index, name in words[..name_count] {
    @place(name, on_dial(radius, turn + 360.0 * F64(index) / F64(name_count)))
  }
}

fn parse_measure(word: Str) -> F64 {
  if word.to_float() is some(measure) and measure.abs() <= max_coordinate { return measure }
  fail mistake("expected a number from -{max_coordinate} to {max_coordinate}, but found {word}")
}

fn Draft.add_line(edit self, names: [Str], is_ring: Bool) {
  if is_ring and names.size < 3 { fail mistake("a ring needs at least three circles") }
  if names.size < 2 { fail mistake("a line needs at least two circles") }
  var circles = List<Size>()
  for name in names {
    circle = @index_of(name)
    if circles.has(circle) { fail mistake("{name} is named twice") }
    circles.push(circle)
  }

  @lines.push(Line { circles, is_ring })
}

fn Draft.place(edit self, name: Str, center: Point) {
  circle = @index_of(name)
  if @places[circle] is not none { fail mistake("{name} already has a place") }
  @places[circle] = center
}

fn Draft.index_of(edit self, name: Str) -> Size {
  if @indexes.get(name) is some(known) { return known }
  index = @places.size
  @indexes[name] = index
  @places.push(none)
  index
}

fn Draft.finish(self) -> Description {
  if @lines.is_empty() { fail mistake("the figure has no lines") }
  var places = copy @places, circles = List<Circle>()
  placement.fill_in(@lines, edit places)
  for name, index in @indexes {
    if not @lines.any(line => line.circles.has(index)) { fail mistake("{name} isn't on any line") }
    center = places[index]
      else fail mistake("can't tell where {name} goes, so add a row such as: circle {name} at 3 4")
    circles.push(Circle { name, center, is_inferred: @places[index] is none })
  }

  Description {
    title: @title else "Magic Figure",
    numbers: @numbers else "1-{circles.size}",
    figure: Figure { circles, lines: @lines },
    has_circle_row: @has_circle_row,
  }
}

// Ready-made figures. Each is written as a description, so a teacher can start her own from it.
import ./mistake { mistake }

// The largest sizes are about the most that leave room to write in the circles on one page.
table Shape | smallest: Int | largest: Int | step: Int | counts: Str {
  star      | 5             | 16           | 1         | "points"
  wheel     | 4             | 32           | 2         | "circles on its rim"
  triangle  | 3             | 12           | 1         | "circles on each side"
}

// Describes a figure such as star-6. Returns none if the name isn't of that form.
pub fn describe(name: Str) -> Text? {
  (word, digits) = name.cut('-')
  shape = try Shape.from_name(word)
  size = try (try digits).to_int()
  if not (shape.smallest <= size <= shape.largest) or size % shape.step != 0 {
    parity = if shape.step == 2 { ", and an even number of them" } else { "" }
    fail mistake(
      "a ready-made {word} has {shape.smallest} to {shape.largest} {shape.counts}{parity}"
    )
  }

  match shape {
    :star => star(size)
    :wheel => wheel(size)
    :triangle => triangle(size)
  }
}

fn star(points: Int) -> Text {
  // A five-pointed star has no answer with 1 to 10.
  numbers = if points == 5 { "1-6, 8-10, 12" } else { "1-{2 * points}" }
  var text = "title Magic Star\nnumbers {numbers}\naround {names("tip", points)} radius 10\n"
  for tip in 1..=points {
    text.add("line tip{tip} dip{tip} dip{tip % points + 1} tip{(tip + 1) % points + 1}\n")
  }

  text
}

fn wheel(rim: Int) -> Text {
  var text = "title Magic Wheel\nnumbers 1-{rim + 1}\naround {names("rim", rim)} radius 10\n"
  for end in 1..=rim / 2 { text.add("line rim{end} hub rim{end + rim / 2}\n") }
  text
}

fn triangle(side: Int) -> Text {
  var text = "title Magic Triangle\nnumbers 1-{3 * side - 3}\naround A B C radius 10\n"
  for (from, between, to) in [("A", "a", "B"), ("B", "b", "C"), ("C", "c", "A")] {
    text.add("line {from} {names(between, side - 2)} {to}\n")
  }

  text
}

fn names(prefix: Str, count: Int) -> Text {
  List.filled_by(count, index => "{prefix}{index + 1}").join(" ")
}

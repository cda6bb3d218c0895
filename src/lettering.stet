// Finds a place for each line's letter between each two of its circles. Lengths are in the figure's
// own units, so that a puzzle and its key have their letters in the same places.
import vectors { vec2 }
import ./figure { Figure }
import ./geometry { Point, distance }
import ./legibility
import ./marks { Mark }
import ./outline { Outline, line_width }
import ./stretch { Stretch, stretches_of }

// A letter is on its line at `anchor`, or else beside it in the direction of `side`.
pub data Letter { mark: Mark, anchor: Point, side: Point? }

// Each letter fits in a disc whose diameter is `size`, or in any smaller one.
pub data Lettering { letters: List<Letter>, size: F64 }

pub fn Letter.center(self, size: F64, outline: Outline) -> Point {
  side = @side else return @anchor
  @anchor + side.scale((size + line_width * outline.radius) / 2.0)
}

// The letters are as large as they can all be, up to about the size of the numbers.
pub fn Lettering.of(figure: Figure, outline: Outline, marks: [Mark]) -> Lettering {
  stretches = stretches_of(figure, outline)
  var size = outline.radius

  // No paper is large enough for a letter under a twentieth of a circle's radius to be read.
  while size > 0.05 * outline.radius {
    if place_all(stretches, marks, size, outline) is some(letters) {
      return Lettering { letters, size }
    }

    size *= 0.9
  }

  fail legibility.too_small_to_print([:marks])
}

// From the best to the worst: on the line and then beside it, from the middle outward.
fn places_for(stretch: Stretch, mark: Mark) -> List<Letter> {
  var on_line = List<Letter>(), beside = List<Letter>()
  for step in 1..64 {
    (anchor, across) =
      stretch.point_at(0.5 + F64(if step % 2 == 0 { step / 2 } else { -step / 2 }) / 64.0)
    on_line.push(Letter { mark, anchor, side: none })
    for side in [across, vec2(-across.x, -across.y)] { beside.push(Letter { mark, anchor, side }) }
  }

  on_line + beside
}

fn place_all(stretches: [Stretch], marks: [Mark], size: F64, outline: Outline) -> List<Letter>? {
  var letters = List<Letter>()
  for index, stretch in stretches {
    places = places_for(stretch, marks[stretch.line])
    letter =
      try places.first_where(place => place.is_clear(size, outline, stretches, index, letters))
    letters.push(letter)
  }

  letters
}

// A letter on its line leaves some of the line showing before a circle. One that's beside its line
// keeps well away from the others, so that it's plain which it belongs to.
fn Letter.is_clear(
  self,
  size: F64,
  outline: Outline,
  stretches: [Stretch],
  own: Size,
  placed: [Letter],
) -> Bool {
  (center, radius) = (@center(size, outline), outline.radius)
  from_circles = size / 2.0 + if @side is none { 1.15 * radius } else { 1.05 * radius }
  if outline.centers.any(circle => distance(circle, center) < from_circles) { return false }
  if placed.any(other => distance(other.center(size, outline), center) < 1.1 * size) {
    return false
  }

  from_lines = line_width * radius / 2.0 + if @side is none { size / 2.0 } else { size }
  for index, stretch in stretches {
    if index != own and stretch.distance_to(center) < from_lines { return false }
  }

  true
}

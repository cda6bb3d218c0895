// Cuts the lines' courses at their circles.
import ./figure { Figure }
import ./geometry { Point, Segment, distance }
import ./outline { Outline }

// The part of a line's course from one circle to the next.
pub data Stretch { line: Size, from: Size, to: Size, segments: List<Segment> }

// This is the same whichever way the stretch is followed.
pub fn Stretch.ends(self) -> (Size, Size) { (min(@from, @to), max(@from, @to)) }

// Each stretch of each line once, as its last pass has it.
pub fn stretches_of(figure: Figure, outline: Outline) -> List<Stretch> {
  Map.of(passes_of(figure, outline), each => ((each.line, each.ends()), each)).values()
}

// A line's stretches in the order that it's drawn: once round a ring, or there and back again if
// the line doubles back.
pub fn walk_along(line: Size, figure: Figure, outline: Outline) -> List<Stretch> {
  passes = passes_along(line, figure, outline)
  if outline.courses[line].is_round { return passes.first_items(figure.lines[line].circles.size) }
  passes
}

// All that's drawn, for measuring. A stretch may be listed more than once.
pub fn passes_of(figure: Figure, outline: Outline) -> List<Stretch> {
  var passes = List<Stretch>(), rings = Set<List<Size>>()
  for line, course in outline.courses {
    circles = figure.lines[line].circles
    if course.is_round {
      // A round ring that's described twice is seen once.
      if rings.has(circles.sorted()) { continue }
      rings.add(circles.sorted())
    }

    passes.append(passes_along(line, figure, outline))
  }

  passes
}

// A round course may start partway along a stretch, so it's followed round twice. The two laps
// differ by rounding, which is enough to move a letter, so stopping sooner would change some pages.
fn passes_along(line: Size, figure: Figure, outline: Outline) -> List<Stretch> {
  (course, circles) = (outline.courses[line], figure.lines[line].circles)
  followed = if course.is_round { course.points + course.points[1..] } else { copy course.points }
  var passes = List<Stretch>(), segments = List<Segment>(), last: Size? = none
  for at in 1..followed.size {
    var rest = Segment { from: followed[at - 1], to: followed[at] }
    met = circles.filter(circle => rest.distance_to(outline.centers[circle]) < outline.radius)
    for circle in met.sorted_by(circle => distance(followed[at - 1], outline.centers[circle])) {
      cut = rest.nearest_to(outline.centers[circle])
      if last is some(from) and from != circle {
        segments.push(Segment { from: rest.from, to: cut })
        passes.push(Stretch { line, from, to: circle, segments })
      }

      segments = []
      last = circle
      rest.from = cut
    }

    if rest.from != rest.to { segments.push(rest) }
  }

  passes
}

pub fn Stretch.points(self) -> List<Point> {
  [@segments[0].from] + @segments.map(segment => segment.to)
}

// The same stretch of the same line, on another course.
pub fn Stretch.through(self, points: [Point]) -> Stretch {
  segments = List.filled_by(points.size - 1, at => Segment { from: points[at], to: points[at + 1] })
  Stretch { ..self, segments }
}

pub fn Stretch.distance_to(self, point: Point) -> F64 {
  var nearest = F64.infinity()
  for segment in @segments { nearest = min(nearest, segment.distance_to(point)) }
  nearest
}

// The point that's this share of the way along, and the direction across the line there.
pub fn Stretch.point_at(self, share: F64) -> (Point, Point) {
  var left = share * @segments.sum(segment => distance(segment.from, segment.to))
  for segment in @segments {
    length = distance(segment.from, segment.to)
    if left < length {
      across = (segment.to - segment.from).perpendicular().scale(1.0 / length)
      return (segment.from.mix(segment.to, left / length), across)
    }

    left -= length
  }

  panic("the share is under 1")
}

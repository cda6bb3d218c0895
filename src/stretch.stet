// Cuts the lines' courses at their circles.
import ./figure { Figure }
import ./geometry { Point, Segment, distance }
import ./outline { Outline }

// The part of a line's course from one circle to the next.
pub data Stretch { line: Size, from: Size, to: Size, segments: List<Segment> }

// This is the same whichever way the stretch is followed.
pub fn Stretch.ends(self) -> (Size, Size) { (min(@from, @to), max(@from, @to)) }

// A stretch is listed each time that its line's walk passes it.
pub fn stretches_of(figure: Figure, outline: Outline) -> List<Stretch> {
  var stretches = List<Stretch>(), rings = Set<List<Size>>()
  for line, course in outline.courses {
    circles = figure.lines[line].circles
    if course.is_round {
      // A round ring that's described twice is seen once.
      if rings.has(circles.sorted()) { continue }
      rings.add(circles.sorted())
    }

    stretches.append(walk_along(line, figure, outline))
  }

  stretches
}

// A line's stretches, in the order that its course takes them. A round ring has one for each of
// its circles, and a line that doubles back has a stretch each time that it passes.
pub fn walk_along(line: Size, figure: Figure, outline: Outline) -> List<Stretch> {
  (course, circles) = (outline.courses[line], figure.lines[line].circles)

  // A round course may start partway along a stretch, so it's followed past its end to finish that.
  followed = if course.is_round { course.points + course.points[1..] } else { copy course.points }
  var walk = List<Stretch>(), segments = List<Segment>(), last: Size? = none
  for at in 1..followed.size {
    var rest = Segment { from: followed[at - 1], to: followed[at] }
    met = circles.filter(circle => rest.distance_to(outline.centers[circle]) < outline.radius)
    for circle in met.sorted_by(circle => distance(followed[at - 1], outline.centers[circle])) {
      cut = rest.nearest_to(outline.centers[circle])
      if last is some(from) and from != circle {
        segments.push(Segment { from: rest.from, to: cut })
        walk.push(Stretch { line, from, to: circle, segments })
        if course.is_round and walk.size == circles.size { return walk }
      }

      segments = []
      last = circle
      rest.from = cut
    }

    if rest.from != rest.to { segments.push(rest) }
  }

  walk
}

pub fn Stretch.points(self) -> List<Point> {
  [@segments[0].from] + @segments.map(segment => segment.to)
}

// The same stretch of the same line, on another course.
pub fn Stretch.through(self, points: [Point]) -> Stretch {
  segments = List.filled_by(points.size - 1, at => Segment { from: points[at], to: points[at + 1] })
  Stretch { ..self, segments }
}

pub fn Stretch.distance_to(self, point: Point) -> F64 {
  var nearest = F64.infinity()
  for segment in @segments { nearest = min(nearest, segment.distance_to(point)) }
  nearest
}

// The point that's this share of the way along, and the direction across the line there.
pub fn Stretch.point_at(self, share: F64) -> (Point, Point) {
  var left = share * @segments.sum(segment => distance(segment.from, segment.to))
  for segment in @segments {
    length = distance(segment.from, segment.to)
    if left < length {
      across = (segment.to - segment.from).perpendicular().scale(1.0 / length)
      return (segment.from.mix(segment.to, left / length), across)
    }

    left -= length
  }

  panic("the share is under 1")
}

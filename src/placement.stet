// Finds places for the circles that a description only names on a line, so that a teacher needn't
// work out where the lines of a star cross.
import ./figure { Line }
import ./geometry { Point, Segment }

// The stretch of a line between the nearest placed circles on either side of one that has no place,
// how far along it that one would be if they were evenly spaced, and all the circles that it holds.
type Gap { segment: Segment, fraction: F64, circles: List<Size> }

// Leaves out any circle whose place doesn't follow from the lines.
pub fn fill_in(lines: [Line], edit places: List<Point?>) {
  while next_place(lines, places) is some((circle, center)) { places[circle] = center }
}

// Crossings go first, since they leave no choice. A gap that another line may cross is never
// spaced, since that would bend the other line, and let the order of the rows shape the figure.
fn next_place(lines: [Line], places: [Point?]) -> (Size, Point)? {
  var spaceable = List<(Size, Gap)>()
  for circle, place in places {
    if place is not none { continue }
    gaps = lines.filter_map(line => gap_around(circle, line, places))
    for index, gap in gaps {
      for other in gaps[..index] {
        if gap.segment.crossing(other.segment) is some(center) { return (circle, center) }
      }
    }

    if gaps.first() is some(gap) and not gap.may_be_crossed(lines) { spaceable.push((circle, gap)) }
  }

  (circle, gap) = try spaceable.first()
  (circle, gap.segment.from.mix(gap.segment.to, gap.fraction))
}

fn Gap.may_be_crossed(self, lines: [Line]) -> Bool {
  @circles.any(circle => lines.count(line => is_inside(circle, line)) > 1)
}

fn is_inside(circle: Size, line: Line) -> Bool {
  not line.is_ring and line.circles[1..line.circles.size - 1].has(circle)
}

fn gap_around(circle: Size, line: Line, places: [Point?]) -> Gap? {
  if line.is_ring { return none }
  at = try line.circles.find(circle)
  before = try line.circles[..at].find_last_where(other => places[other] is not none)
  after = at + try line.circles[at..].find_where(other => places[other] is not none)
  Gap {
    segment: Segment {
      from: try places[line.circles[before]],
      to: try places[line.circles[after]],
    },
    fraction: F64(at - before) / F64(after - before),
    circles: line.circles[before + 1..after],
  }
}

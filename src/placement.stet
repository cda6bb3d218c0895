// Finds places for the circles that a description only names on a line, so that a teacher needn't
// work out where the lines of a star cross.
import ./figure { Line }
import ./geometry { Point, Segment }

// The stretch of a line between the nearest placed circles on either side of one that has no place,
// and how far along it that one would be if they were evenly spaced.
type Gap { segment: Segment, fraction: F64 }

// Leaves out any circle that isn't between two placed ones on a line.
pub fn fill_in(lines: [Line], edit places: List<Point?>) {
  while next_place(lines, places) is some((circle, center)) { places[circle] = center }
}

// Crossings go first, since they leave no choice.
fn next_place(lines: [Line], places: [Point?]) -> (Size, Point)? {
  var evenly_spaced: (Size, Point)? = none
  for circle, place in places {
    if place is not none { continue }
    gaps = lines.filter_map(line => gap_around(circle, line, places))
    for index, gap in gaps {
      for other in gaps[..index] {
        if gap.segment.crossing(other.segment) is some(center) { return (circle, center) }
      }
    }

    if evenly_spaced is none and gaps.first() is some(gap) {
      evenly_spaced = (circle, gap.segment.from.mix(gap.segment.to, gap.fraction))
    }
  }

  evenly_spaced
}

fn gap_around(circle: Size, line: Line, places: [Point?]) -> Gap? {
  if line.is_ring { return none }
  at = try line.circles.find(circle)
  before = try line.circles[..at].find_last_where(other => places[other] is not none)
  after = at + try line.circles[at..].find_where(other => places[other] is not none)
  Gap {
    segment: Segment {
      from: try places[line.circles[before]],
      to: try places[line.circles[after]],
    },
    fraction: F64(at - before) / F64(after - before),
  }
}

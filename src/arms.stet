// Finds where a line ends or bends, since a pupil may lose track of it there.
import ./geometry { Point }

// A circle's center, and a direction in which a course leaves it.
pub data Arm { center: Point, direction: Point }

// This is 0 unless two arms meet, and rises to 2 as they come into a row.
pub fn continuation(a: [Arm], b: [Arm]) -> F64 {
  var most = 0.0
  for arm in a {
    for other in b {
      if arm.center == other.center { most = max(most, 1.0 - arm.direction.dot(other.direction)) }
    }
  }

  most
}

// The arms at each circle where a course ends or bends. The eye can follow one that goes straight
// on, which it may do to within `slack` radians.
pub fn loose_arms(course: [Point], centers: [Point], slack: F64) -> List<Arm> {
  var arms = List<Arm>()
  for at, center in course {
    if not centers.any(each => each == center) { continue }
    directions = [at - 1, at + 1].filter_map(
      beside => course.get(beside).map(point => (point - center).normalize_or_zero())
    )
    if directions is [back, on] and (back + on).length() < slack { continue }
    for direction in directions { arms.push(Arm { center, direction }) }
  }

  arms
}

import vectors { Vec2, vec2 }

// As on graph paper, y grows upward.
pub type Point = Vec2<F64>

// The point at this distance from (0, 0), and this many degrees clockwise from straight up.
pub fn on_dial(radius: F64, degrees: F64) -> Point {
  vec2(degrees.to_radians().sin(), degrees.to_radians().cos()).scale(radius)
}

pub fn distance(a: Point, b: Point) -> F64 { (a - b).length() }

pub data Segment { from: Point, to: Point }

// Where two segments cross, if they do so between their ends.
pub fn Segment.crossing(self, other: Segment) -> Point? {
  along = @to - @from
  across = other.to - other.from
  slant = along.cross(across)
  if slant.abs() <= 1e-9 * along.length() * across.length() { return none }
  here = (other.from - @from).cross(across) / slant
  there = (other.from - @from).cross(along) / slant
  if 0.0 < here < 1.0 and 0.0 < there < 1.0 { @from.mix(@to, here) } else { none }
}

pub fn Segment.nearest_to(self, point: Point) -> Point {
  along = @to - @from
  if along.length_squared() == 0.0 { return @from }
  @from.mix(@to, ((point - @from).dot(along) / along.length_squared()).clamp(0.0, 1.0))
}

pub fn Segment.distance_to(self, point: Point) -> F64 { distance(@nearest_to(point), point) }

// The center of the circle through three points, unless they're in a row.
pub fn circumcenter(a: Point, b: Point, c: Point) -> Point? {
  ab = b - a
  ac = c - a
  slant = ab.cross(ac)
  if slant.abs() <= 1e-9 * ab.length() * ac.length() { return none }
  offset = ab.scale(ac.length_squared()) - ac.scale(ab.length_squared())
  a + offset.perpendicular().scale(0.5 / slant)
}

pub data Bounds { low: Point, high: Point }

pub fn Bounds.around(points: [Point]) -> Bounds {
  require points.size > 0

  var low = points[0], high = points[0]
  for point in points {
    low = low.min(point)
    high = high.max(point)
  }

  Bounds { low, high }
}

pub fn Bounds.longer_side(self) -> F64 { (@high - @low).max_abs_component() }

pub fn Bounds.middle(self) -> Point { @low.mix(@high, 0.5) }

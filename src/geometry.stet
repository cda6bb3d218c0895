import vectors { Vec2, vec2 }

// As on graph paper, y grows upward.
pub type Point = Vec2<F64>

// The point at this distance from (0, 0), and this many degrees clockwise from straight up.
pub fn on_dial(radius: F64, degrees: F64) -> Point {
  vec2(degrees.to_radians().sin(), degrees.to_radians().cos()).scale(radius)
}

pub fn distance(a: Point, b: Point) -> F64 { (a - b).length() }

pub data Segment { from: Point, to: Point }

// Where two segments cross, if they do so between their ends.
pub fn Segment.crossing(self, other: Segment) -> Point? {
  along = @to - @from
  across = other.to - other.from
  slant = along.cross(across)
  if slant.abs() <= 1e-9 * along.length() * across.length() { return none }
  here = (other.from - @from).cross(across) / slant
  there = (other.from - @from).cross(along) / slant
  if 0.0 < here < 1.0 and 0.0 < there < 1.0 { @from.mix(@to, here) } else { none }
}

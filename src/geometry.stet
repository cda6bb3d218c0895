import vectors { Vec2, vec2 }

// As on graph paper, y grows upward.
pub type Point = Vec2<F64>

// The point at this distance from (0, 0), and this many degrees clockwise from straight up.
pub fn on_dial(radius: F64, degrees: F64) -> Point {
  vec2(degrees.to_radians().sin(), degrees.to_radians().cos()).scale(radius)
}

pub fn distance(a: Point, b: Point) -> F64 { (a - b).length() }

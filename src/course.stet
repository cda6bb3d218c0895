// The way that a line takes on the page: straight from circle to circle, round, or with bows.
//
// Lines bow for two reasons. If several join the same two circles, the figure alone shows that they
// need lanes, so outline.stet bows them before it sizes the circles to keep clear of them. A line
// that's merely close to another is hidden or not by how wide the lines are drawn, which follows
// from the circles' size. So apart.stet bows those afterward, by trying heights and measuring.
import ./geometry { Point, on_dial }

// A curve is many short segments. A round course starts and ends at its top, which may be between
// two circles, and any other goes from center to center.
pub data Course { points: List<Point>, is_round: Bool = false }

const round_steps = 120

pub fn Course.round(middle: Point, radius: F64) -> Course {
  degrees = 360.0 / F64(round_steps)
  points = List.filled_by(round_steps + 1, step => middle + on_dial(radius, degrees * F64(step)))
  Course { points, is_round: true }
}

// The points of a bow, without its ends. For each share of the way along, `base` gives the point to
// bow from and a step to the side. The middle of the bow is `height` of those steps aside.
pub fn bow_points(height: F64, segments: Int, base: fn(F64) -> (Point, Point)) -> List<Point> {
  var points = List<Point>()
  for step in 1..segments {
    along = F64(step) / F64(segments)
    (point, aside) = base(along)
    points.push(point + aside.scale(height * 4.0 * along * (1.0 - along)))
  }

  points
}

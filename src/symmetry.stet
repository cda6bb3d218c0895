// Finds the turns and reflections that take a figure's circles to circles, and its lines to lines.
// A symmetry that's missed would let a repeat into a set, so a rough or stretched drawing is given
// the symmetries of the figure that it was meant to be.
import vectors { vec2 }
import ./figure { Figure }
import ./geometry { Point, distance }

// Lists the circle on which each circle lands.
pub type Symmetry = List<Size>

// The first symmetry leaves every circle where it is, and any two in a row make another in the
// list.
pub fn find_all(figure: Figure) -> List<Symmetry> {
  lines = Set.of(figure.lines.map(line => line.circles.sorted()))
  drawn = centered(figure.centers())
  var moves = moves_of(drawn)
  if unstretched(drawn) is some(even) { moves.append(moves_of(even)) }
  moves.retain(move => lines.all(line => lines.has(line.map(circle => move[circle]).sorted())))
  combinations_of(moves, drawn.size)
}

// Returns the arrangement that the symmetry carries onto this one.
pub fn apply(symmetry: [Size], arrangement: [Int]) -> List<Int> {
  symmetry.map(circle => arrangement[circle])
}

fn centered(points: [Point]) -> List<Point> {
  var sum = vec2(0.0, 0.0)
  for point in points { sum = sum + point }
  points.map(point => point - sum.scale(1.0 / F64(points.size)))
}

// Undoes any stretch or slant, by spreading centered points equally in all directions. That makes
// any triangle equilateral. Returns none if the points are in a row.
fn unstretched(points: [Point]) -> List<Point>? {
  var xx = 0.0, xy = 0.0, yy = 0.0
  for point in points {
    xx += point.x * point.x
    xy += point.x * point.y
    yy += point.y * point.y
  }

  spread = xx * yy - xy * xy
  if spread <= 1e-9 * (xx + yy) * (xx + yy) { return none }
  points.map(
    point => vec2(point.x / xx.sqrt(), (point.y - point.x * xy / xx) * (xx / spread).sqrt())
  )
}

// The turns about (0, 0) and the reflections that take each point near another. Each is fixed by
// where it takes the outermost point.
fn moves_of(points: [Point]) -> List<Symmetry> {
  // Under half of the least gap, so that no two points can land on the same one.
  var tolerance = F64.infinity()
  for index, point in points {
    for other in points[..index] { tolerance = min(tolerance, 0.45 * distance(point, other)) }
  }

  var moves = List<Symmetry>()
  for start in [points.map(point => point), points.map(point => vec2(-point.x, point.y))] {
    outermost = start.max_by(point => point.length()) else panic("a figure has circles")
    for target in points {
      if (target.length() - outermost.length()).abs() > tolerance { continue }
      turn = vec2(outermost.dot(target), outermost.cross(target)).normalize() else continue
      if landings(start.map(point => point.rotate(turn)), points, tolerance) is some(move) {
        moves.push_unique(move)
      }
    }
  }

  moves
}

fn landings(moved: [Point], points: [Point], tolerance: F64) -> Symmetry? {
  var move = List<Size>()
  for point in moved {
    move.push(try points.find_where(other => distance(point, other) < tolerance))
  }

  move
}

// In a rough drawing, a turn may be recognized though two of it in a row aren't.
fn combinations_of(moves: [Symmetry], circle_count: Size) -> List<Symmetry> {
  var found: List<Symmetry> = [List.filled_by(circle_count, circle => circle)]
  var seen = Set.of(found), next = 0
  while next < found.size {
    for move in moves {
      combined: Symmetry = found[next].map(circle => move[circle])
      if not seen.has(combined) {
        seen.add(combined)
        found.push(combined)
      }
    }

    next += 1
  }

  found
}

// Guesses a drawing's turns and reflections from where its circles are. A move lists the circle on
// which each circle lands. Nothing here is proved, so symmetry.stet checks every guess.
import vectors { vec2 }
import ./figure { Figure }
import ./geometry { Point, distance }

// A move of a sketch may change the distance between two circles by this share of the figure's
// width.
const roughness = 0.25

// The moves that take each circle near another, as drawn or with any stretch undone. They may not
// take lines to lines.
pub fn guess_moves(figure: Figure) -> List<List<Size>> {
  drawn = centered(figure.centers())
  var moves = moves_of(drawn)
  if unstretched(drawn) is some(even) { moves.append(moves_of(even)) }
  moves
}

fn centered(points: [Point]) -> List<Point> {
  var sum = vec2(0.0, 0.0)
  for point in points { sum = sum + point }
  points.map(point => point - sum.scale(1.0 / F64(points.size)))
}

// Undoes any stretch or slant, by spreading centered points equally in all directions. That makes
// any triangle equilateral. Returns none if the points are in a row.
fn unstretched(points: [Point]) -> List<Point>? {
  var xx = 0.0, xy = 0.0, yy = 0.0
  for point in points {
    xx += point.x * point.x
    xy += point.x * point.y
    yy += point.y * point.y
  }

  spread = xx * yy - xy * xy
  if spread <= 1e-9 * (xx + yy) * (xx + yy) { return none }
  points.map(
    point => vec2(point.x / xx.sqrt(), (point.y - point.x * xy / xx) * (xx / spread).sqrt())
  )
}

// The turns about (0, 0) and the reflections that take each point near another. Each is fixed by
// where it takes the outermost point.
fn moves_of(points: [Point]) -> List<List<Size>> {
  // Under half of the least gap, so that no two points can land on the same one.
  var tolerance = F64.infinity()
  for index, point in points {
    for other in points[..index] { tolerance = min(tolerance, 0.45 * distance(point, other)) }
  }

  var moves = List<List<Size>>()
  for start in [points.map(point => point), points.map(point => vec2(-point.x, point.y))] {
    outermost = start.max_by(point => point.length()) else panic("a figure has circles")
    for target in points {
      if (target.length() - outermost.length()).abs() > tolerance { continue }
      turn = vec2(outermost.dot(target), outermost.cross(target)).normalize() else continue
      if landings(start.map(point => point.rotate(turn)), points, tolerance) is some(move) {
        moves.push_unique(move)
      }
    }
  }

  moves
}

fn landings(moved: [Point], points: [Point], tolerance: F64) -> List<Size>? {
  var move = List<Size>()
  for point in moved {
    move.push(try points.find_where(other => distance(point, other) < tolerance))
  }

  move
}

// Measuring allows for slips, so it can turn an outer ring a step and leave a small inner one where
// it was. The moves that fit best go first, and one is kept only if it could be a turn or a
// reflection, both alone and with each of those.
pub fn without_clashes(moves: [List<Size>], figure: Figure) -> List<List<Size>> {
  drawn = centered(figure.centers())
  points = unstretched(drawn) else drawn
  ranked = moves.sorted_by(move => {
    landed = move.map(circle => points[circle])
    min(misfit(points, landed, false), misfit(points, landed, true))
  })

  var kept = List<List<Size>>()
  for move in ranked {
    if moves_in_step(move) and kept.all(other => moves_in_step(other.map(circle => move[circle]))) {
      kept.push_unique(move)
    }
  }

  kept
}

// When it's repeated, a reflection brings every circle home in two goes, and a turn brings them all
// home at once, apart from one that stays in the middle.
fn moves_in_step(move: [Size]) -> Bool {
  goes = List.filled_by(move.size, circle => goes_to_return(move, circle))
  most = goes.max() else panic("a figure has circles")
  most <= 2 or goes.count(count => count < most) <= 1
}

fn goes_to_return(move: [Size], circle: Size) -> Int {
  var goes = 1, at = move[circle]
  while at != circle {
    goes += 1
    at = move[at]
  }

  goes
}

// This tells a sketch from a figure that's lopsided on purpose. Swapping an inner ring with an
// outer one reverses the layout and may change no distance much, but it doesn't flip the figure
// over.
pub fn is_nearly_rigid(figure: Figure, move: [Size], is_reflection: Bool) -> Bool {
  // A small slip can send a crossing a long way, so inferred circles aren't measured.
  var from = List<Point>(), to = List<Point>()
  for index, circle in figure.circles {
    landing = figure.circles[move[index]]
    if circle.is_inferred or landing.is_inferred { continue }
    from.push(circle.center)
    to.push(landing.center)
  }

  // The slips in a thin figure can make a flip look more like a turn, so either will do if it's as
  // near as two slips could leave it.
  allowance = roughness * greatest_distance(figure.centers())
  near = F64(from.size) * (allowance / 2.0).powi(2)
  misfit(from, to, is_reflection) <= max(near, misfit(from, to, not is_reflection))
    and keeps_distances(from, to, allowance)
}

// The sum of the squared distances by which the best turn, or the best reflection, misses.
fn misfit(from: [Point], to: [Point], is_reflection: Bool) -> F64 {
  var squares = 0.0, turn = vec2(0.0, 0.0)
  targets = centered(to)
  for index, point in centered(from) {
    (start, target) = (if is_reflection { vec2(-point.x, point.y) } else { point }, targets[index])
    squares += start.length_squared() + target.length_squared()
    turn = turn + vec2(start.dot(target), start.cross(target))
  }

  squares - 2.0 * turn.length()
}

fn keeps_distances(from: [Point], to: [Point], allowance: F64) -> Bool {
  for a in 0..from.size {
    for b in 0..a {
      if (distance(to[a], to[b]) - distance(from[a], from[b])).abs() > allowance { return false }
    }
  }

  true
}

fn greatest_distance(points: [Point]) -> F64 {
  var most = 0.0
  for index, point in points {
    for other in points[..index] { most = max(most, distance(point, other)) }
  }

  most
}

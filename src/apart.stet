// Redraws an outline in which a line would be hidden, as by a large ring between two close circles.
// The constants, heights and clearances here are shares of a circle's radius.
import ./course { Course, bow_points }
import ./figure { Figure }
import ./geometry { Point, Segment, distance }
import ./mistake { mistake }
import ./outline { Outline, line_width }
import ./stretch { Stretch, passes_of, walk_along }

// A line shows where it's the first of these from all others, which leaves a sliver of paper. At
// the second, there's room for its letter too.
const showing = 1.1 * line_width
const roomy = 0.6

// How far a stretch may bow to either side, from the best to the worst.
const heights: List<F64> = [0.75, -0.75, 1.0, -1.0, 0.5, -0.5, 1.5, -1.5, 2.0, -2.0]

// A circle covers lines out to the first of these, with its edge. No bow comes within the second.
const covered = 1.04
const berth = 1.25

// An outline whose lines all show stays as it is.
pub fn draw(figure: Figure, outline: Outline) -> Outline {
  proved require outline.shows(figure.line_circles())
  claim if succeeds {
    result.shows(figure.line_circles()) and result.centers.size == outline.centers.size
  }

  claim if succeeds { hides_no_line(figure, result) }

  if hides_no_line(figure, outline) { return outline }
  var drawn = copy outline
  bow_cramped_lines(figure, edit drawn)
  if hides_no_line(figure, drawn) and drawn.is_faithful_to(figure.line_circles()) { return drawn }
  fail mistake("the lines are too crowded to draw apart, so spread the figure out more evenly")
}

pub fn hides_no_line(figure: Figure, outline: Outline) -> Bool {
  stretches = passes_of(figure, outline)
  stretches.all(stretch => clearance(stretch, stretches, outline, enough: showing) >= showing)
}

// The farthest that a stretch gets from all other lines, outside the circles, up to `enough`.
fn clearance(stretch: Stretch, stretches: [Stretch], outline: Outline, enough: F64) -> F64 {
  ends = [outline.centers[stretch.from], outline.centers[stretch.to]]
  var farthest = 0.0
  for step in 1..128 {
    (point, _) = stretch.point_at(F64(step) / 128.0)
    if ends.any(center => distance(center, point) < covered * outline.radius) { continue }
    var nearest = enough
    for other in stretches {
      if other.line != stretch.line {
        nearest = min(nearest, other.distance_to(point) / outline.radius)
      }
    }

    farthest = max(farthest, nearest)
    if farthest >= enough { break }
  }

  farthest
}

// Round rings go last, so that they stay round unless they run along each other.
fn bow_cramped_lines(figure: Figure, edit outline: Outline) {
  lines: List<Size> = List.filled_by(figure.lines.size, line => line)
  var stretches = passes_of(figure, outline)
  for line in lines.sorted_by(each => outline.courses[each].is_round) {
    var bows = Map<(Size, Size), Stretch>()
    for stretch in stretches {
      if stretch.line == line and clearance(stretch, stretches, outline, enough: roomy) < roomy {
        bows[stretch.ends()] = best_bow(stretch, stretches, outline)
      }
    }

    if bows.size == 0 { continue }
    outline.courses[line] = course_with(bows, line, figure, outline)
    stretches = passes_of(figure, outline)
  }
}

// This is the stretch itself if no bow gives it more room.
fn best_bow(stretch: Stretch, stretches: [Stretch], outline: Outline) -> Stretch {
  var best = copy stretch, most = clearance(stretch, stretches, outline, enough: roomy)
  for height in heights {
    bow = bowed(stretch, height, outline)
    if nears_a_circle(bow, outline) { continue }
    room = clearance(bow, stretches, outline, enough: roomy)
    if room >= roomy { return bow }
    if room > most { (best, most) = (bow, room) }
  }

  best
}

fn bowed(stretch: Stretch, height: F64, outline: Outline) -> Stretch {
  // A ring's stretch may end at the edges of its circles, and a bow between those would be pinched.
  var base = stretch.points()
  last = base.size - 1
  base[0] = outline.centers[stretch.from]
  base[last] = outline.centers[stretch.to]
  whole = stretch.through(base)
  between = bow_points(height * outline.radius, 32, along => whole.point_at(along))
  stretch.through([base[0]] + between + [base[last]])
}

fn nears_a_circle(bow: Stretch, outline: Outline) -> Bool {
  for circle, center in outline.centers {
    is_end = circle == bow.from or circle == bow.to
    if not is_end and bow.distance_to(center) < berth * outline.radius { return true }
  }

  false
}

// The line's course from center to center, with the bows in place of the stretches between their
// ends. A line that doubles back retraces its bow.
fn course_with(
  bows: Map<(Size, Size), Stretch>,
  line: Size,
  figure: Figure,
  outline: Outline,
) -> Course {
  walk = walk_along(line, figure, outline)
  var points: List<Point> = [outline.centers[walk[0].from]]
  for step in walk {
    drawn = bows.get(step.ends()) else step
    (from, to) = (outline.centers[step.from], outline.centers[step.to])

    // A stretch may end a little off center, and then it's joined up under the circle.
    between = drawn.points().filter(point => {
      min(distance(point, from), distance(point, to)) > 1e-6 * outline.radius
    })

    points.append(if drawn.from == step.from { between } else { between.reversed() })
    points.push(to)
  }

  Course { points }
}

// Decides the course of each line and the size of the circles, so that the picture can't mislead.
import ./course { Course, bow_points }
import ./figure { Figure, Line }
import ./geometry { Bounds, Point, Segment, circumcenter, distance }
import ./mistake { mistake }

// There's a course for each line.
pub data Outline { centers: List<Point>, radius: F64, courses: List<Course> }

// How wide a line is drawn, as a share of a circle's radius.
pub const line_width = 0.2

// A line that comes within this share of the least gap between circles counts as touching one.
const touching = 0.15

// A circle's radius is at most this share of the least gap between circles, which leaves about a
// third of the way between any two for their line.
const radius_per_gap = 0.34

// It's at most this share of the figure's longer side, so that a few circles don't swamp their
// lines.
const radius_per_side = 0.11

// And it's at most this share of the way to a line that the circle isn't on, so that paper shows
// between the two.
const radius_per_clearance = 0.8

// Lines that join the same two circles are this share of their length apart, at the middle. That's
// more than a line's width, even where the circles are closest.
const lane_width = 0.12

// Each line has a course, which runs through the line's own circles and no others.
pub spec fn Outline.shows(self, lines: [List<Size>]) -> Bool {
  opaque
  @courses.size == lines.size and every index, line in lines {
    every circle, center in @centers {
      line.has(circle) == any at in 1..@courses[index].points.size {
        cuts(@courses[index].points[at - 1], @courses[index].points[at], center, @radius)
      }
    }
  }
}

fn cuts(from: Point, to: Point, center: Point, radius: F64) -> Bool {
  Segment { from, to }.distance_to(center) < radius
}

pub fn Outline.of(figure: Figure) -> Outline {
  claim if succeeds {
    result.shows(figure.line_circles()) and identical(result.centers, figure.centers())
  }

  centers = figure.centers()
  gap = least_gap(figure)
  var radius = min(radius_per_gap * gap, radius_per_side * Bounds.around(centers).longer_side())
  var courses = List<Course>(), uses = Map<(Size, Size), Int>()
  for line in figure.lines {
    course = round_course(line, centers, gap)
      else straight_course(circles_passed(line, centers, gap), centers, edit uses)
    if nearest_stranger(line, course.points, centers) is some((stranger, clearance)) {
      if clearance < touching * gap {
        names = line.circles.map(circle => figure.circles[circle].name).join(" ")
        name = figure.circles[stranger].name
        fail mistake("the line {names} runs through {name}, so add {name} to it or move it away")
      }

      radius = min(radius, radius_per_clearance * clearance)
    }

    courses.push(course)
  }

  outline = Outline { centers, radius, courses }
  if not outline.is_faithful_to(figure.line_circles()) {
    fail mistake("the circles would be too small for their lines to meet them, so spread them out")
  }

  outline
}

pub fn Outline.is_faithful_to(self, lines: [List<Size>]) -> Bool {
  claim result == @shows(lines)

  if @courses.size != lines.size { return false }
  for index, line in lines {
    for circle, center in @centers {
      if runs_through(@courses[index].points, center, @radius) != line.has(circle) { return false }
    }
  }

  true
}

fn runs_through(course: [Point], center: Point, radius: F64) -> Bool {
  claim result == any at in 1..course.size { cuts(course[at - 1], course[at], center, radius) }

  for at in 1..course.size {
    if cuts(course[at - 1], course[at], center, radius) { return true }
  }

  false
}

fn least_gap(figure: Figure) -> F64 {
  size = Bounds.around(figure.centers()).longer_side()
  var least = size
  for index, circle in figure.circles {
    for other in figure.circles[..index] {
      gap = distance(circle.center, other.center)
      if gap <= 1e-6 * size {
        fail mistake("{other.name} and {circle.name} are in the same place")
      }

      least = min(least, gap)
    }
  }

  least
}

// The circle that's nearest to a line without being on it, and how near its center is.
fn nearest_stranger(line: Line, course: [Point], centers: [Point]) -> (Size, F64)? {
  var nearest: (Size, F64)? = none
  for circle, center in centers {
    if line.circles.has(circle) { continue }
    for at in 1..course.size {
      clearance = Segment { from: course[at - 1], to: course[at] }.distance_to(center)
      if clearance < (nearest?.1 else F64.infinity()) { nearest = (circle, clearance) }
    }
  }

  nearest
}

// A ring is drawn round if a round course passes through all of its circles, and through no other.
fn round_course(line: Line, centers: [Point], gap: F64) -> Course? {
  if not line.is_ring { return none }
  own = line.circles.map(circle => centers[circle])
  middle = try circumcenter(own[0], own[own.size / 3], own[2 * own.size / 3])
  radius = distance(middle, own[0])
  if radius > Bounds.around(centers).longer_side() { return none }
  for circle, center in centers {
    miss = (distance(middle, center) - radius).abs() / gap
    fits = if line.circles.has(circle) { miss < touching / 2.0 } else { miss > 2.0 * touching }
    if not fits { return none }
  }

  Course.round(middle, radius)
}

// The line's stops, along with any of its own circles that it runs through between two of them.
fn circles_passed(line: Line, centers: [Point], gap: F64) -> List<Size> {
  stops = line.stops()
  var passed: List<Size> = [stops[0]]
  for at in 1..stops.size {
    way = Segment { from: centers[stops[at - 1]], to: centers[stops[at]] }
    met = line.circles.filter(circle => {
      circle != stops[at - 1] and way.distance_to(centers[circle]) < touching * gap
    })

    passed.append(met.sorted_by(circle => distance(way.from, centers[circle])))
  }

  passed
}

// Where earlier lines already join two circles, this one bows aside so that it hides none of them.
// If it doubles back, it retraces its own course.
fn straight_course(stops: [Size], centers: [Point], edit uses: Map<(Size, Size), Int>) -> Course {
  var points: List<Point> = [centers[stops[0]]], joined = Set<(Size, Size)>()
  for at in 1..stops.size {
    (from, to) = (stops[at - 1], stops[at])
    pair = (min(from, to), max(from, to))
    joined.add(pair)
    earlier = uses.get(pair) else 0
    if earlier > 0 {
      lane = if earlier % 2 == 1 { (earlier + 1) / 2 } else { -earlier / 2 }
      aside = (centers[pair.1] - centers[pair.0]).perpendicular().scale(lane_width * F64(lane))
      points.append(bow_points(1.0, 16, along => (centers[from].mix(centers[to], along), aside)))
    }

    points.push(centers[to])
  }

  for pair in joined { uses.increment(pair) }
  Course { points }
}

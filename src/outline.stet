// Decides the course of each line and the size of the circles, so that the picture can't mislead.
import ./figure { Figure, Line }
import ./geometry { Bounds, Point, Segment, circumcenter, distance, on_dial }
import ./mistake { mistake }

// There's a course for each line, and a curve is a course of many short segments.
pub data Outline {
  centers: List<Point>,
  radius: F64,
  courses: List<List<Point>>,
  is_round: List<Bool>,  // Whether each line is drawn as a round ring.
}

// How wide a line is drawn, as a share of a circle's radius.
pub const line_width = 0.2

// A line that comes within this share of the least gap between circles counts as touching one.
const touching = 0.15

// Each line has a course, which runs through the line's own circles and no others.
pub spec fn Outline.shows(self, lines: [List<Size>]) -> Bool {
  opaque
  @courses.size == lines.size and every index, line in lines {
    every circle, center in @centers {
      line.has(circle) == any at in 1..@courses[index].size {
        cuts(@courses[index][at - 1], @courses[index][at], center, @radius)
      }
    }
  }
}

fn cuts(from: Point, to: Point, center: Point, radius: F64) -> Bool {
  Segment { from, to }.distance_to(center) < radius
}

pub fn Outline.of(figure: Figure) -> Outline {
  claim if succeeds {
    result.shows(figure.line_circles()) and identical(result.centers, figure.centers())
  }

  centers = figure.centers()
  gap = least_gap(figure)
  var radius = min(0.34 * gap, 0.11 * Bounds.around(centers).longer_side())
  var courses = List<List<Point>>(), is_round = List<Bool>(), uses = Map<(Size, Size), Int>()
  for line in figure.lines {
    round = round_course(line, centers, gap)
    is_round.push(round is not none)
    course = round else straight_course(circles_passed(line, centers, gap), centers, edit uses)
    if nearest_stranger(line, course, centers) is some((stranger, clearance)) {
      if clearance < touching * gap {
        names = line.circles.map(circle => figure.circles[circle].name).join(" ")
        name = figure.circles[stranger].name
        fail mistake("the line {names} runs through {name}, so add {name} to it or move it away")
      }

      radius = min(radius, 0.8 * clearance)
    }

    courses.push(course)
  }

  outline = Outline { centers, radius, courses, is_round }
  if not outline.is_faithful_to(figure.line_circles()) {
    fail mistake("the circles would be too small for their lines to meet them, so spread them out")
  }

  outline
}

pub fn Outline.is_faithful_to(self, lines: [List<Size>]) -> Bool {
  claim result == @shows(lines)

  if @courses.size != lines.size { return false }
  for index, line in lines {
    for circle, center in @centers {
      if runs_through(@courses[index], center, @radius) != line.has(circle) { return false }
    }
  }

  true
}

fn runs_through(course: [Point], center: Point, radius: F64) -> Bool {
  claim result == any at in 1..course.size { cuts(course[at - 1], course[at], center, radius) }

  for at in 1..course.size {
    if cuts(course[at - 1], course[at], center, radius) { return true }
  }

  false
}

fn least_gap(figure: Figure) -> F64 {
  size = Bounds.around(figure.centers()).longer_side()
  var least = size
  for index, circle in figure.circles {
    for other in figure.circles[..index] {
      gap = distance(circle.center, other.center)
      if gap <= 1e-6 * size {
        fail mistake("{other.name} and {circle.name} are in the same place")
      }

      least = min(least, gap)
    }
  }

  least
}

// The circle that's nearest to a line without being on it, and how near its center is.
fn nearest_stranger(line: Line, course: [Point], centers: [Point]) -> (Size, F64)? {
  var nearest: (Size, F64)? = none
  for circle, center in centers {
    if line.circles.has(circle) { continue }
    for at in 1..course.size {
      clearance = Segment { from: course[at - 1], to: course[at] }.distance_to(center)
      if clearance < (nearest?.1 else F64.infinity()) { nearest = (circle, clearance) }
    }
  }

  nearest
}

// A ring is drawn round if a round course passes through all of its circles, and through no other.
fn round_course(line: Line, centers: [Point], gap: F64) -> List<Point>? {
  if not line.is_ring { return none }
  own = line.circles.map(circle => centers[circle])
  middle = try circumcenter(own[0], own[own.size / 3], own[2 * own.size / 3])
  radius = distance(middle, own[0])
  if radius > Bounds.around(centers).longer_side() { return none }
  for circle, center in centers {
    miss = (distance(middle, center) - radius).abs() / gap
    fits = if line.circles.has(circle) { miss < touching / 2.0 } else { miss > 2.0 * touching }
    if not fits { return none }
  }

  List.filled_by(121, step => middle + on_dial(radius, 3.0 * F64(step)))
}

// The line's stops, along with any of its own circles that it runs through between two of them.
fn circles_passed(line: Line, centers: [Point], gap: F64) -> List<Size> {
  stops = line.stops()
  var passed: List<Size> = [stops[0]]
  for at in 1..stops.size {
    way = Segment { from: centers[stops[at - 1]], to: centers[stops[at]] }
    met = line.circles.filter(circle => {
      circle != stops[at - 1] and way.distance_to(centers[circle]) < touching * gap
    })

    passed.append(met.sorted_by(circle => distance(way.from, centers[circle])))
  }

  passed
}

// Where earlier lines already join two circles, this one bows aside so that it hides none of them.
// If it doubles back, it retraces its own course.
fn straight_course(
  stops: [Size],
  centers: [Point],
  edit uses: Map<(Size, Size), Int>,
) -> List<Point> {
  var course: List<Point> = [centers[stops[0]]], joined = Set<(Size, Size)>()
  for at in 1..stops.size {
    (from, to) = (stops[at - 1], stops[at])
    pair = (min(from, to), max(from, to))
    joined.add(pair)
    earlier = uses.get(pair) else 0
    if earlier > 0 {
      lane = if earlier % 2 == 1 { (earlier + 1) / 2 } else { -earlier / 2 }
      aside = (centers[pair.1] - centers[pair.0]).perpendicular().scale(0.12 * F64(lane))
      for step in 1..16 {
        along = F64(step) / 16.0
        course.push(
          centers[from].mix(centers[to], along) + aside.scale(4.0 * along * (1.0 - along))
        )
      }
    }

    course.push(centers[to])
  }

  for pair in joined { uses.increment(pair) }
  course
}

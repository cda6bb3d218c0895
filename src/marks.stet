// Chooses a mark for each line, so that a pupil can follow it on a black-and-white copy.
import ./arms { Arm, continuation, loose_arms }
import ./figure { Figure }
import ./geometry { Point }
import ./mistake { mistake }
import ./outline { Outline }

// None of these letters looks like a digit, or like another of them, on a poor copy.
pub table Mark | letter: Str {
  a            | "A"
  c            | "C"
  e            | "E"
  h            | "H"
  l            | "L"
  p            | "P"
  t            | "T"
  x            | "X"
}

// A line is straight if it turns by less than the first, which allows for rounded coordinates. Two
// that meet end to end look like one if they turn by less than the second.
const least_bend_degrees = 1.0
const least_corner_degrees = 5.0

// Returns each line's mark, or none if the figure is plain and so needs no marks.
pub fn choose(figure: Figure, outline: Outline, effort: Int) -> List<Mark>? {
  slack = least_bend_degrees.to_radians()
  arms = outline.courses.map(course => {
    if course.is_round { return List<Arm>() }
    loose_arms(course.points, outline.centers, slack)
  })

  if is_plain(outline, arms) { return none }

  // For each line, the circles where it ends or bends.
  corners = List.filled_by(figure.lines.size, line => figure.lines[line].circles.filter(circle => {
    arms[line].any(arm => arm.center == outline.centers[circle])
  }))

  assign(figure.line_circles(), corners, effort) catch shortage {
    name = figure.circles[shortage.circle].name
    advice = if shortage.is_certain { "straighten or remove one" } else { "try a higher --effort" }
    fail mistake(
      "the {Mark.all.size} marks run out for the lines that end or bend at {name}, so {advice}"
    )
  }
}

fn is_plain(outline: Outline, arms: [List<Arm>]) -> Bool {
  in_a_row = 1.0 + least_corner_degrees.to_radians().cos()
  for line, course in outline.courses {
    if not course.is_round and not is_straight(course.points) { return false }
    if arms[..line].any(other => continuation(arms[line], other) > in_a_row) { return false }
  }

  true
}

// A course that doubles back along itself is still drawn straight.
fn is_straight(course: [Point]) -> Bool {
  ways = List.filled_by(course.size - 1, at => (course[at + 1] - course[at]).normalize_or_zero())
  ways.all(way => way.cross(ways[0]).abs() < least_bend_degrees.to_radians().sin())
}

// If it's certain, the marks can't be shared out in any way.
data RanOut { circle: Size, is_certain: Bool }

// A line's rivals have a corner in common with it, and must differ from it. Its neighbors have any
// circle in common, and differ from it if they can.
type Search {
  rivals: List<List<Size>>,
  neighbors: List<List<Size>>,
  marks: List<Mark?>,
  effort: Int,
  last_stuck: Size = 0,
}

fn assign(lines: [List<Size>], corners: [List<Size>], effort: Int) -> List<Mark> {
  all_corners = corners.flat_map(circles => circles)
  if busiest(all_corners, corners) is some(circle) and lines_at(circle, corners) > Mark.all.size {
    fail RanOut { circle, is_certain: true }
  }

  var search = Search {
    rivals: overlaps(corners),
    neighbors: overlaps(lines),
    marks: List.filled(lines.size, none),
    effort,
  }

  (hard, easy) = split_by_ease(search.rivals)
  if not search.mark_all(hard) {
    circle = busiest(corners[search.last_stuck], corners) else panic("it has rivals")
    fail RanOut { circle, is_certain: search.effort > 0 }
  }

  for line in easy { search.marks[line] = search.choices(line)[0] }
  search.marks.map(mark => mark else panic("a line is either hard or easy"))
}

fn lines_at(circle: Size, corners: [List<Size>]) -> Int { corners.count(own => own.has(circle)) }

fn busiest(circles: [Size], corners: [List<Size>]) -> Size? {
  circles.max_by(circle => lines_at(circle, corners))
}

// For each group of circles, the other groups that have one of them.
fn overlaps(groups: [List<Size>]) -> List<List<Size>> {
  all: List<Size> = List.filled_by(groups.size, index => index)
  all.map(own => all.filter(other => {
    other != own and groups[other].any(circle => groups[own].has(circle))
  }))
}

// A line with fewer rivals than there are marks can always be marked after them, so it's set aside.
// Returns the lines that are left, and then the others in an order that leaves each one a mark.
fn split_by_ease(rivals: [List<Size>]) -> (List<Size>, List<Size>) {
  var hard: List<Size> = List.filled_by(rivals.size, line => line), easy = List<Size>()
  var counts = rivals.map(others => others.size)
  while hard.find_last_where(line => counts[line] < Mark.all.size) is some(at) {
    line = hard.remove(at)
    easy.push(line)
    for rival in rivals[line] { counts[rival] -= 1 }
  }

  (hard, easy.reversed())
}

// Marks the line with the fewest choices first, and takes a choice back if it leads nowhere.
fn Search.mark_all(edit self, lines: [Size]) -> Bool {
  waiting = lines.filter(each => @marks[each] is none)
  line = waiting.min_by(each => @free_marks(each).size) else return true
  @effort -= waiting.sum(each => Mark.all.size * @rivals[each].size)
  choices = @choices(line)
  if choices.is_empty() { @last_stuck = line }
  for mark in choices {
    @marks[line] = mark
    if @mark_all(waiting) { return true }
    @marks[line] = none
    if @effort <= 0 { break }
  }

  false
}

fn Search.free_marks(self, line: Size) -> List<Mark> {
  Mark.all.filter(mark => not @rivals[line].any(rival => @marks[rival] == mark))
}

// The best come first. One unused mark is as good as another, so only the first is a choice.
fn Search.choices(self, line: Size) -> List<Mark> {
  unused = Mark.all.first_where(mark => not @marks.has(mark))
  @free_marks(line)
    .filter(mark => @marks.has(mark) or unused == mark)
    .sorted_by(
      mark => (
        @neighbors[line].count(other => @marks[other] == mark),
        @marks.count(each => each == mark),
      )
    )
}

// Draws a figure with numbers in its circles, as SVG. Lengths on paper are in millimeters, and
// there y grows downward.
import markup
import vectors { vec2 }
import ./arms { continuation, loose_arms }
import ./geometry { Bounds, Point, distance }
import ./lettering { Lettering }
import ./outline { Outline, line_width }

pub const ink = "#22303c"
const answer_ink = "#c0262d"

// Colors tell apart lines that bend or meet end to end. All of them print clearly in gray.
const line_colors: List<Text> = [
  "#2f7fc1", "#e08a1e", "#3a9b5c", "#9460b8", "#d9566b", "#1f9fa8", "#9a7446", "#66758a",
]

// A larger letter on a line would compete with the numbers.
const largest_letter = 5.0

pub type Entry = blank | given(Text) | found(Text)

pub fn mm(length: F64) -> Text { length.to_fixed(2).without_trailing_zeros() }

// About how wide a text is, for each millimeter of font size. It errs on the wide side.
pub fn width_of(text: Str) -> F64 {
  F64(text.char_list().sum(char => percent_wide(char))) / 100.0
}

fn percent_wide(char: Char) -> Int {
  match char {
    ' ' => 30
    'M' | 'W' | 'm' | 'w' | '%' | '@' => 100
    'A'..='Z' | '&' => 80
    'a'..='z' | '?' => 62
    '!'..='~' | '−' => 60
    else => 100
  }
}

// Text that's centered on a point, and made smaller if it would be wider than `room`.
pub fn label(
  text: Str,
  at: Point,
  size: F64,
  room: F64,
  color: Str,
  weight: Str = "normal",
) -> Html {
  text_at(text, at, min(size, room / width_of(text)), color, weight)
}

fn text_at(text: Str, at: Point, size: F64, color: Str, weight: Str = "normal") -> Html {
  """
    <text x="{mm(at.x)}" y="{mm(at.y + 0.36 * size)}" font-size="{mm(size)}" text-anchor="middle" font-weight="{weight}" fill="{color}">{text}</text>

    """
}

// A round figure, such as a star or a wheel, stands on a pale disc through its outermost circles.
type Disc { center: Point, radius: F64 }

fn disc_behind(outline: Outline) -> Disc? {
  var center = vec2(0.0, 0.0)
  for point in outline.centers {
    center = center + point.scale(1.0 / F64(outline.centers.size))
  }

  distances = outline.centers.map(point => distance(point, center))
  radius = try distances.max_by(each => each)
  if distances.count(each => each > 0.99 * radius) >= 5 { Disc { center, radius } } else { none }
}

// All that the picture covers, in the figure's own units.
fn extent(outline: Outline) -> Bounds {
  var points = outline.centers + outline.courses.flat_map(course => course.points)
  if disc_behind(outline) is some(disc) {
    corner = vec2(disc.radius, disc.radius)
    points.extend([disc.center - corner, disc.center + corner])
  }

  inner = Bounds.around(points)
  margin = vec2(outline.radius, outline.radius)
  Bounds { low: inner.low - margin, high: inner.high + margin }
}

// How many millimeters each of the figure's units gets, in a space of this size.
pub fn scale_for(outline: Outline, space: Point) -> F64 {
  covered = extent(outline)
  size = covered.high - covered.low
  min(space.x / size.x, space.y / size.y)
}

// The lines take the colors in turn, but a line skips the color of one that it would seem to
// continue.
fn colors_of(outline: Outline) -> List<Int> {
  arms = outline.courses.map(course => loose_arms(course.points, outline.centers, slack: 1e-6))
  var colors = List<Int>()
  for index, own in arms {
    var likeness = List.filled(line_colors.size, 0.0)
    for earlier, color in colors {
      likeness[color] = max(likeness[color], continuation(own, arms[earlier]))
    }

    in_turn = List.filled_by(line_colors.size, step => (index + step) % line_colors.size)
    colors.push(in_turn.min_by(color => likeness[color]) else panic("there are colors"))
  }

  colors
}

// Draws the figure as large as it fits, in the middle of the area.
pub fn figure(
  outline: Outline,
  entries: [Entry],
  area: Bounds,
  lettering: Lettering? = none,
) -> Html {
  scale = scale_for(outline, area.high - area.low)
  covered = extent(outline)
  stretch = vec2(scale, -scale)
  origin = area.middle() - covered.middle().times(stretch)
  radius = outline.radius * scale

  var parts = List<Html>()
  if disc_behind(outline) is some(disc) {
    center = origin + disc.center.times(stretch)
    parts.push("""
      <circle cx="{mm(center.x)}" cy="{mm(center.y)}" r="{mm(disc.radius * scale)}" fill="#eef3f8"/>

      """)
  }

  colors = colors_of(outline)
  for index, course in outline.courses {
    on_paper = course.points.map(point => origin + point.times(stretch))
    points = on_paper.map(point => "{mm(point.x)},{mm(point.y)}").join(" ")
    parts.push("""
      <polyline points="{points}" fill="none" stroke="{line_colors[colors[index]]}" stroke-width="{mm(line_width * radius)}" stroke-linejoin="round"/>

      """)
  }

  if lettering is some(marked) {
    size = min(marked.size * scale, largest_letter)
    for letter in marked.letters {
      center = origin + letter.center(size / scale, outline).times(stretch)
      if letter.side is none { parts.push(clearing(center, size)) }
      parts.push(label(letter.mark.letter, center, size, size, ink, "bold"))
    }
  }

  for index, center in outline.centers {
    parts.push(circle(origin + center.times(stretch), radius, entries[index]))
  }

  "{parts}"
}

// A gap in a line, for its letter.
fn clearing(center: Point, size: F64) -> Html {
  """
    <rect x="{mm(center.x - size / 2.0)}" y="{mm(center.y - size / 2.0)}" width="{mm(size)}" height="{mm(size)}" rx="{mm(size / 2.0)}" fill="#ffffff"/>

    """
}

// A long number shrinks to fit its circle.
pub fn number_size(text: Str, radius: F64) -> F64 {
  min(1.05 * radius, 1.7 * radius / width_of(text))
}

fn circle(center: Point, radius: F64, entry: Entry) -> Html {
  number: Html = match entry {
    :blank => ""
    :given(text) => text_at(text, center, number_size(text, radius), ink, "bold")
    :found(text) => text_at(text, center, number_size(text, radius), answer_ink)
  }

  fill = if entry is :given(_) { "#ffe9a8" } else { "#ffffff" }
  """
    <circle cx="{mm(center.x)}" cy="{mm(center.y)}" r="{mm(radius)}" fill="{fill}" stroke="{ink}" stroke-width="{mm(0.075 * radius)}"/>
    {number}
    """
}

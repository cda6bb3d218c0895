// Reads the shapes back out of our SVG, which has a row for each. It shares no code with the
// drawing.
import vectors { vec2 }
import ../geometry { Point }

// `at` is the middle of the text's baseline.
pub data Label { text: Text, at: Point, size: F64 }

// A circle of the figure, and so not the disc behind it.
pub data Circle { center: Point, radius: F64, fill: Text, label: Label? }

pub data Polyline { points: List<Point>, color: Text, width: F64 }

// A tile of the bank. `corner` is at its top left.
pub data Tile { corner: Point, size: Point, label: Label }

// Each list is in the order of drawing. `labels` has all the text, even that of circles and tiles.
pub data Shapes {
  circles: List<Circle> = [],
  polylines: List<Polyline> = [],
  tiles: List<Tile> = [],
  labels: List<Label> = [],
}

// Each puzzle or key on a page is a card.
pub fn cards_on(page: Str) -> List<Shapes> {
  page.split_text("<g>").list()[1..].map(card => shapes_in(card))
}

pub fn shapes_in(svg: Str) -> Shapes {
  rows = svg.lines()
  var shapes = Shapes {}
  for at, row in rows {
    has_edge = row.contains("stroke=")
    if label_in(row) is some(label) {
      shapes.labels.push(label)
    } else if row.starts_with("<polyline") {
      shapes.polylines.push(polyline_in(row))
    } else if row.starts_with("<circle") and has_edge {
      shapes.circles.push(Circle {
        center: point(row, "cx", "cy"),
        radius: length(attribute(row, "r")),
        fill: attribute(row, "fill"),
        label: if rows.get(at + 1) is some(next) { label_in(next) } else { none },
      })
    } else if row.starts_with("<rect") and has_edge and attribute(row, "rx") == "1.5" {
      shapes.tiles.push(Tile {
        corner: point(row, "x", "y"),
        size: point(row, "width", "height"),
        label: label_in(rows[at + 1]) else panic("a tile has no number"),
      })
    }
  }

  shapes
}

fn label_in(row: Str) -> Label? {
  if not row.starts_with("<text") { return none }
  size = length(attribute(row, "font-size"))
  Label { text: between(row, ">", "<"), at: point(row, "x", "y"), size }
}

fn polyline_in(row: Str) -> Polyline {
  points = attribute(row, "points").words().map(pair => {
    (x, some(y)) = pair.cut(',') else panic("it isn't a point")
    vec2(length(x), length(y))
  })

  Polyline {
    points,
    color: attribute(row, "stroke"),
    width: length(attribute(row, "stroke-width")),
  }
}

fn point(row: Str, x: Str, y: Str) -> Point {
  vec2(length(attribute(row, x)), length(attribute(row, y)))
}

fn length(text: Str) -> F64 { text.to_float() else panic("it isn't a length") }

fn attribute(row: Str, name: Str) -> Text { between(row, " {name}=\"", "\"") }

fn between(text: Str, start: Str, end: Str) -> Text {
  (_, some(rest)) = text.cut_text(start) else panic("there's no {start}")
  rest.cut_text(end).0
}

import ./geometry { Point }
import ./rules { Rules }

// A center is inferred if the description left it to follow from the lines.
pub data Circle { name: Text, center: Point, is_inferred: Bool = false }

// Lists its circles in the order that it passes through them. A ring goes on back to the first.
pub data Line { circles: List<Size>, is_ring: Bool }

// The circles in the order that the line reaches them, with a ring's first one again at the end.
pub fn Line.stops(self) -> List<Size> {
  if @is_ring { @circles + [@circles[0]] } else { @circles }
}

pub data Figure { circles: List<Circle>, lines: List<Line> }
  where every line in lines {
    every circle in line.circles { circle < circles.size }
  }

pub fn Figure.centers(self) -> List<Point> { @circles.map(circle => circle.center) }

pub fn Figure.line_circles(self) -> List<List<Size>> { @lines.map(line => line.circles) }

// Two circles are in the same piece if you can get from one to the other along the lines.
pub fn Figure.piece_count(self) -> Int {
  var piece_of = List.filled_by(@circles.size, circle => circle)
  for line in @lines {
    joined = line.circles.map(circle => piece_of[circle])
    for edit piece in piece_of {
      if joined.has(piece) { piece = joined[0] }
    }
  }

  Set.of(piece_of).size
}

pub fn Figure.rules(self, numbers: [Int]) -> Rules {
  require numbers.size == @circles.size

  Rules { lines: @line_circles(), numbers }
}

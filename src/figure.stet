import ./geometry { Point }
import ./rules { Rules }

// A center is inferred if the description left it to follow from the lines.
pub data Circle { name: Text, center: Point, is_inferred: Bool = false }

// Lists its circles in the order that it passes through them. A ring goes on back to the first.
pub data Line { circles: List<Size>, is_ring: Bool }

// The circles in the order that the line reaches them, with a ring's first one again at the end.
pub fn Line.stops(self) -> List<Size> {
  if @is_ring { @circles + [@circles[0]] } else { @circles }
}

pub data Figure { circles: List<Circle>, lines: List<Line> }
  where every line in lines {
    every circle in line.circles { circle < circles.size }
  }

pub fn Figure.centers(self) -> List<Point> { @circles.map(circle => circle.center) }

pub fn Figure.line_circles(self) -> List<List<Size>> { @lines.map(line => line.circles) }

pub fn Figure.rules(self, numbers: [Int]) -> Rules {
  require numbers.size == @circles.size

  Rules { lines: @line_circles(), numbers }
}

import ./geometry { Point }
import ./rules { Rules }

pub data Circle { name: Text, center: Point }

// Lists its circles in the order that it passes through them. A ring goes on back to the first.
pub data Line { circles: List<Size>, is_ring: Bool }

pub data Figure { circles: List<Circle>, lines: List<Line> }

pub fn Figure.centers(self) -> List<Point> { @circles.map(circle => circle.center) }

pub fn Figure.rules(self, numbers: [Int]) -> Rules {
  require numbers.size == @circles.size

  Rules { lines: @lines.map(line => line.circles), numbers }
}

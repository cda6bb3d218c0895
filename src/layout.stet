// The order in which lines leave each circle. A rough sketch has the same layout as a neat drawing,
// so the layout shows which circle is meant to land on which, where measuring can't.
import ./figure { Figure }

// For each circle, the circles that come next to it along a line, in counterclockwise order.
pub type Layout { pub readonly around: List<List<Size>> }

pub fn Layout.of(figure: Figure) -> Layout {
  var around = List.filled(figure.circles.size, List<Size>())
  for line in figure.lines {
    stops = line.stops()
    for at in 1..stops.size {
      around[stops[at - 1]].push_unique(stops[at])
      around[stops[at]].push_unique(stops[at - 1])
    }
  }

  centers = figure.centers()
  for circle, edit neighbors in around {
    neighbors.sort_by(other => {
      way = centers[other] - centers[circle]
      way.y.atan2(way.x)
    })
  }

  Layout { around }
}

pub fn Layout.mirrored(self) -> Layout {
  Layout { around: @around.map(neighbors => neighbors.reversed()) }
}

// The moves that could lay this layout on the other. If the figure is in one piece, a move is fixed
// by where it takes the first circle and one of its neighbors.
pub fn Layout.moves_onto(self, other: Layout) -> List<List<Size>> {
  var moves = List<List<Size>>()
  for landing, neighbors in other.around {
    for beside in neighbors {
      if @follow(other, landing, beside) is some(move) and @lies_on(other, move) {
        moves.push(move)
      }
    }
  }

  moves
}

// Spreads out from the first circle, and pairs the neighbors of each circle with those of its
// landing.
fn Layout.follow(self, other: Layout, landing: Size, beside: Size) -> List<Size>? {
  neighbor = try @around[0].first()
  var move = List.filled(@around.size, Size(0)), is_reached = List.filled(@around.size, false)
  move[0] = landing
  is_reached[0] = true
  var pending: List<(Size, Size, Size)> = [(0, neighbor, beside)]
  while pending.pop() is some((circle, from, from_landing)) {
    here = starting_at(@around[circle], from)
    there = starting_at(other.around[move[circle]], from_landing)
    if here.size != there.size { return none }
    for at, next in here {
      if is_reached[next] { continue }
      is_reached[next] = true
      move[next] = there[at]
      pending.push((next, circle, move[circle]))
    }
  }

  if is_reached.has(false) { none } else { move }
}

fn Layout.lies_on(self, other: Layout, move: [Size]) -> Bool {
  for circle, neighbors in @around {
    from = neighbors.first() else continue
    landed = starting_at(neighbors, from).map(next => move[next])
    if landed != starting_at(other.around[move[circle]], move[from]) { return false }
  }

  true
}

fn starting_at(neighbors: [Size], first: Size) -> List<Size> {
  at = neighbors.find(first) else return []
  neighbors[at..] + neighbors[..at]
}

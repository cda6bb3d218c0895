// The order in which lines leave each circle. A rough sketch has the same layout as a neat drawing,
// so the layout shows which circle is meant to land on which, where measuring can't.
part proofs/layout

import ./figure { Figure }
import ./symmetry { carried }

// For each circle, the circles that come next to it along a line, in counterclockwise order.
pub type Layout { pub readonly around: List<List<Size>> }
  claim is_mutual(@around)

spec fn is_mutual(around: [List<Size>]) -> Bool {
  every circle, neighbors in around {
    every other in neighbors { other < around.size and around[other].has(circle) }
  }
}

// Every circle has a line, and any part that has the first circle and no line out of it is the
// whole.
pub spec fn Layout.is_one_piece(self) -> Bool {
  @around.size > 0
    and every neighbors in @around { neighbors.size > 0 }
    and every part: List<Bool> {
      if part.size == @around.size and part[0] and has_no_way_out(part, @around) {
        not part.has(false)
      }
    }
}

spec fn has_no_way_out(part: [Bool], around: [List<Size>]) -> Bool {
  every circle, neighbors in around {
    every other in neighbors {
      if part.get(circle) == true { part.get(other) == true }
    }
  }
}

spec fn round_from(neighbors: [Size], first: Size) -> [Size] {
  claim result.size == if neighbors.has(first) { neighbors.size } else { 0 }

  at = neighbors.find(first) else return []
  neighbors[at..] + neighbors[..at]
}

// Each circle's neighbors land on the neighbors of its landing, in the same order.
pub spec fn Layout.is_laid_on(self, other: Layout, move: [Size]) -> Bool {
  opaque
  move.size == @around.size and every circle, neighbors in @around {
    move[circle] < other.around.size and every from in neighbors {
      carried(round_from(neighbors, from), move)
        == round_from(other.around[move[circle]], move.get(from) else 0)
    }
  }
}

pub fn Layout.of(figure: Figure) -> Layout {
  var around = List.filled(figure.circles.size, List<Size>())
  for line in figure.lines {
    invariant is_mutual(around)

    stops = line.stops()
    for at in 1..stops.size {
      around[stops[at - 1]].push_unique(stops[at])
      around[stops[at]].push_unique(stops[at - 1])
    }
  }

  centers = figure.centers()
  for circle in 0..around.size {
    spec before = around
    around[circle].sort_by(other => {
      way = centers[other] - centers[circle]
      way.y.atan2(way.x)
    })

    prove every other: Size { around[circle].has(other) == before[circle].has(other) }
  }

  Layout { around }
}

pub fn Layout.mirrored(self) -> Layout {
  Layout { around: @around.map(neighbors => neighbors.reversed()) }
}

// The moves that could lay this layout on the other. If the figure is in one piece, a move is fixed
// by where it takes the first circle and one of its neighbors.
pub fn Layout.moves_onto(self, other: Layout) -> List<List<Size>> {
  claim every move: List<Size> {
    if @is_one_piece() and @is_laid_on(other, move) { result.has(move) }
  }

  var moves = List<List<Size>>()
  for landing, neighbors in other.around {
    for at, beside in neighbors {
      invariant every move: List<Size> {
        if @is_one_piece()
            and @is_laid_on(other, move)
            and move.get(0) is some(first)
            and first < landing {
          moves.has(move)
        }
      }

      invariant every move: List<Size> {
        every k in 0..at {
          if @is_sought(other, move, landing, neighbors[k]) { moves.has(move) }
        }
      }

      if @follow(other, landing, beside) is some(move) and @lies_on(other, move) {
        moves.push(move)
      }
    }
  }

  moves
}

// Spreads out from the first circle, and pairs the neighbors of each circle with those of its
// landing.
fn Layout.follow(self, other: Layout, landing: Size, beside: Size) -> List<Size>? {
  claim every sought: List<Size> {
    if @is_sought(other, sought, landing, beside) { result == sought }
  }

  neighbor = try @around[0].first()
  var move = List.filled(@around.size, Size(0)), is_reached = List.filled(@around.size, false)
  move[0] = landing
  is_reached[0] = true
  var pending: List<Visit> = [Visit { circle: 0, from: neighbor, from_landing: beside }]
  while pending.pop() is some(visit) {
    invariant move.size == @around.size and is_reached.size == move.size and is_reached[0]
    invariant every each in pending { @is_due(each, is_reached) }
    invariant @is_spreading(is_reached, pending, none)
    invariant every sought: List<Size> {
      if @is_sought(other, sought, landing, beside) { agrees(sought, move, is_reached, pending) }
    }

    here = starting_at(@around[visit.circle], visit.from)
    there = starting_at(other.around[move[visit.circle]], visit.from_landing)
    proof same_neighbors(@around[visit.circle], visit.from)
    prove every sought: List<Size> {
      if @is_sought(other, sought, landing, beside) {
        there == carried(here, sought) and sought.size == move.size
      }
    } by {
      laid_at(self, other, sought, visit.circle, visit.from)
    }

    if here.size != there.size { return none }
    for at, next in here {
      invariant move.size == @around.size and is_reached.size == move.size and is_reached[0]
      invariant is_reached[visit.circle] and every k in 0..at { is_reached[here[k]] }
      invariant every each in pending { @is_due(each, is_reached) }
      invariant @is_spreading(is_reached, pending, visit.circle)
      invariant every sought: List<Size> {
        if @is_sought(other, sought, landing, beside) { agrees(sought, move, is_reached, pending) }
      }

      if is_reached[next] { continue }
      is_reached[next] = true
      move[next] = there[at]
      pending.push(Visit { circle: next, from: visit.circle, from_landing: move[visit.circle] })
      prove pending[pending.size - 1].circle == next
    }
  }

  prove has_no_way_out(is_reached, @around)
  if is_reached.has(false) { none } else { move }
}

// A circle whose neighbors are still to be paired, and the neighbor from which to go round it.
type Visit { circle: Size, from: Size, from_landing: Size }

fn Layout.lies_on(self, other: Layout, move: [Size]) -> Bool {
  claim if @is_laid_on(other, move) { result }

  for circle, neighbors in @around {
    from = neighbors.first() else continue
    landed = starting_at(neighbors, from).map(next => move[next])
    if landed != starting_at(other.around[move[circle]], move[from]) { return false }
  }

  true
}

fn starting_at(neighbors: [Size], first: Size) -> List<Size> {
  claim result == round_from(neighbors, first)

  at = neighbors.find(first) else return []
  neighbors[at..] + neighbors[..at]
}

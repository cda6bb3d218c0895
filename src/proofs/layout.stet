part of layout

// The move that `follow` has to find from this start.
spec fn Layout.is_sought(self, other: Layout, move: [Size], landing: Int, beside: Int) -> Bool {
  @is_one_piece()
    and @is_laid_on(other, move)
    and move.get(0) == landing
    and move.get(@around[0][0]) == beside
}

spec fn Layout.is_due(self, visit: Visit, is_reached: [Bool]) -> Bool {
  visit.circle < @around.size
    and is_reached.get(visit.circle) == true
    and @around[visit.circle].has(visit.from)
}

// Any circle that's been reached and has a neighbor that hasn't is pending, or is the current one.
spec fn Layout.is_spreading(self, is_reached: [Bool], pending: [Visit], current: Size?) -> Bool {
  every circle, neighbors in @around {
    is_reached.get(circle) != true
      or current == circle
      or (any visit in pending { visit.circle == circle })
      or every other in neighbors { is_reached.get(other) == true }
  }
}

spec fn agrees(sought: [Size], move: [Size], is_reached: [Bool], pending: [Visit]) -> Bool {
  sought.size == move.size
    and (every circle in 0..move.size {
      is_reached.get(circle) != true or move[circle] == sought[circle]
    })
    and every visit in pending { sought.get(visit.from) == visit.from_landing }
}

proof fn laid_at(layout: Layout, other: Layout, move: [Size], circle: Size, from: Size) {
  require layout.is_laid_on(other, move),
    circle < layout.around.size,
    layout.around[circle].has(from)
  claim move.size == layout.around.size and from < move.size and move[circle] < other.around.size
  claim carried(round_from(layout.around[circle], from), move)
    == round_from(other.around[move[circle]], move[from])
  claim other.around[move[circle]].has(move[from])
}

proof fn same_neighbors(neighbors: [Size], first: Size) {
  require neighbors.has(first)
  claim every other in neighbors { round_from(neighbors, first).has(other) }
  claim every other in round_from(neighbors, first) { neighbors.has(other) }
}

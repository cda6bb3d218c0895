import ./mistake { Mistake }
import ./numbers
import ./plan { Plan }
import ./puzzle { Demand }
import ./puzzle_set { Request }
import ./symmetry
import ./testing/samples { figure_of, rules_of }
import ./testing/shapes { cards_on }
import ./totals

fn rendered(name: Str, count: Size, per_page: PerPage? = none, paper: Paper = :a4) -> List<Page> {
  (figure, rules) = (figure_of(name), rules_of(name))
  choices = totals.candidates(Plan.new(rules, []))
  demand = Demand { level: :easy }
  request = Request { totals: choices, count, demand, seed: 1, effort: 100_000_000 }
  set = puzzle_set.make(rules, symmetry.find_all(figure), request)
  notation = numbers.parse("1", 1).notation
  design = Design {
    title: "Tom & Jo",
    footer: "Set 1",
    outline: Outline.of(figure),
    notation,
    paper,
  }

  render(design, set.puzzles, per_page)
}

fn card_counts(pages: [Page]) -> List<Int> { pages.map(page => cards_on(page.puzzles).size) }

test "a page has as many puzzles as leave room to write" {
  expect card_counts(rendered("star-6", 6)) == [4, 2]
  expect card_counts(rendered("star-6", 7, 6)) == [6, 1]
  expect card_counts(rendered("wheel-32", 2)) == [1, 1]
}

test "a key page has the same puzzles, and both say which set and page they are" {
  page = rendered("star-6", 6, paper: :letter)[1]
  for svg in [page.puzzles, page.key] {
    expect cards_on(svg).size == 2 and svg.contains(">Set 1 · page 2 of 2<")
    expect svg.contains(`width="215.9mm" height="279.4mm"`) and svg.contains(">Tom &amp; Jo")
  }
}

test "circles that are too small to write in are refused" {
  expect rendered("wheel-32", 1, 6) fails Mistake {
    message: "the numbers would be too small to read, and the circles would be too small to write in, so lower --per-page",
  }
}

test "cards stay inside the margins, and don't overlap" (paper: Paper, per_page: PerPage) {
  frames = List.filled_by(per_page, slot => paper.frame(per_page, slot))
  for index, frame in frames {
    expect frame.low.x >= margin and frame.high.x < paper.width - margin + 0.01
    expect frame.low.y >= margin and frame.high.y < paper.height - margin
    expect frames[..index].all(other => other.high.x < frame.low.x or other.high.y < frame.low.y)
  }
}

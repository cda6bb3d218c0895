// Lays a set out on printable pages. Each page of puzzles has a key page with the same layout.
import markup
import vectors { vec2 }
import ./drawing { Entry, ink, label, mm, width_of }
import ./geometry { Bounds, Point }
import ./legibility { Detail }
import ./lettering { Lettering }
import ./numbers { Notation }
import ./outline { Outline }
import ./puzzle { Puzzle }

pub table Paper | width: F64 | height: F64 {
  a4            | 210.0      | 297.0
  letter        | 215.9      | 279.4
}

pub type PerPage = Int where it is 1 | 2 | 4 | 6, "must be 1, 2, 4 or 6"

// The footer tells one set from another, so that its keys can't be mixed up. A plain figure has no
// lettering.
pub data Design {
  title: Text,
  footer: Text,
  outline: Outline,
  lettering: Lettering? = none,
  notation: Notation,
  paper: Paper,
}

// The SVG for a page of puzzles, and for its key.
pub data Page { puzzles: Text, key: Text }

type Side = puzzles | key

const margin = 12.0
const header_height = 24.0
const footer_height = 6.0
const gutter = 4.0
const padding = 4.0
const caption_height = 10.0
const tile_height = 7.5
const tile_gap = 1.5
const faint = "#6b7785"

pub fn render(design: Design, puzzles: [Puzzle], chosen: PerPage?) -> List<Page> {
  // The lines that are drawn are the lines that were solved.
  proved require every puzzle in puzzles {
    design.outline.shows(puzzle.rules.lines) and design.outline.centers.size == puzzle.clues.size
  }

  per_page = chosen else design.best_per_page(puzzles)
  design.refuse_if_too_small(puzzles, per_page)

  page_count = puzzles.size.ceil_div(per_page)
  List.filled_by(page_count, index => {
    first = index * per_page
    var fronts = List<Html>(), keys = List<Html>()
    for slot, puzzle in puzzles[first..].first_items(per_page) {
      frame = design.paper.frame(per_page, slot)
      fronts.push(design.card(:puzzles, puzzle, first + slot + 1, frame))
      keys.push(design.card(:key, puzzle, first + slot + 1, frame))
    }

    footer = "{design.footer} · page {index + 1} of {page_count}"
    Page { puzzles: design.page(:puzzles, fronts, footer), key: design.page(:key, keys, footer) }
  })
}

// As many as leave room to write, up to four.
fn Design.best_per_page(self, puzzles: [Puzzle]) -> PerPage {
  if puzzles.size > 2 and @is_roomy(puzzles, 4) { return 4 }
  if puzzles.size > 1 and @is_roomy(puzzles, 2) { 2 } else { 1 }
}

fn Design.is_roomy(self, puzzles: [Puzzle], per_page: PerPage) -> Bool {
  Detail.all.all(detail => @is_at_least(detail, detail.roomy, puzzles, per_page))
}

fn Design.refuse_if_too_small(self, puzzles: [Puzzle], per_page: PerPage) {
  too_small = @too_small(puzzles, per_page)
  if too_small.is_empty() { return }
  even_alone = @too_small(puzzles, 1)
  if even_alone.is_empty() { fail legibility.too_small_to_share(too_small) }
  fail legibility.too_small_to_print(even_alone)
}

fn Design.too_small(self, puzzles: [Puzzle], per_page: PerPage) -> List<Detail> {
  Detail.all.filter(detail => not @is_at_least(detail, detail.least, puzzles, per_page))
}

// Whether the detail has this size or more, on every card that has it.
fn Design.is_at_least(
  self,
  detail: Detail,
  size: F64,
  puzzles: [Puzzle],
  per_page: PerPage,
) -> Bool {
  match detail {
    :circles => @outline.radius * @smallest_scale(puzzles, per_page) >= size
    :marks => {
      marked = @lettering else return true
      marked.size * @smallest_scale(puzzles, per_page) >= size
    }
    :numbers => @has_numbers_of(size, puzzles, per_page)
  }
}

// A number shrinks to fit its circle, but not in the bank, whose tiles widen instead.
fn Design.has_numbers_of(self, size: F64, puzzles: [Puzzle], per_page: PerPage) -> Bool {
  frame = @paper.frame(per_page, 0)
  puzzles.all(puzzle => Side.all.all(side => {
    area = @area_on(side, puzzle, frame)
    radius = @outline.radius * drawing.scale_for(@outline, area.high - area.low)
    @entries(side, puzzle).all(entry => match entry {
      :blank => true
      :given(text) | :found(text) => drawing.number_size(text, radius) >= size
    })
  }))
}

fn Design.smallest_scale(self, puzzles: [Puzzle], per_page: PerPage) -> F64 {
  fullest = puzzles.max_by(puzzle => puzzle.bank().size) else panic("a set has a puzzle")
  area = @area_on(:puzzles, fullest, @paper.frame(per_page, 0))
  drawing.scale_for(@outline, area.high - area.low)
}

fn Paper.frame(self, per_page: PerPage, slot: Int) -> Bounds {
  columns = if per_page > 2 { 2 } else { 1 }
  usable = vec2(@width - 2.0 * margin, @height - 2.0 * margin - header_height - footer_height)
  gutters = vec2(gutter, gutter)
  pitch = (usable + gutters).over(vec2(F64(columns), F64(per_page / columns)))
  low = vec2(margin, margin + header_height)
    + pitch.times(vec2(F64(slot % columns), F64(slot / columns)))
  Bounds { low, high: low + pitch - gutters }
}

// The part of a card that's left for the figure. A key has no bank.
fn Design.area_on(self, side: Side, puzzle: Puzzle, frame: Bounds) -> Bounds {
  bank_height = if side is :puzzles { @bank_of(puzzle, frame).height() } else { 0.0 }
  Bounds {
    low: frame.low + vec2(padding, padding + caption_height),
    high: frame.high - vec2(padding, padding + bank_height),
  }
}

fn Design.page(self, side: Side, cards: [Html], footer: Str) -> Text {
  (width, height) = (@paper.width, @paper.height)
  (title, instruction) = match side {
    :puzzles => (
      @title,
      "Put each number from the bank in an empty circle, so that every line has the same total.",
    )
    :key => ("{@title}: Key", "The starting numbers are shaded.")
  }

  room = width - 2.0 * margin
  var texts: List<Html> = [
    label(title, vec2(width / 2.0, margin + 6.0), 9.0, room, ink, "bold"),
    label(instruction, vec2(width / 2.0, margin + 16.5), 3.8, room, ink),
    label(footer, vec2(width / 2.0, height - margin - 1.0), 2.8, room, faint),
  ]
  if @lettering is not none {
    reminder = "Follow the marks: each line has the same letter all along, even where it bends."
    texts.push(label(reminder, vec2(width / 2.0, margin + 21.0), 3.8, room, ink, "bold"))
  }

  svg: Html = """
    <svg xmlns="http://www.w3.org/2000/svg" width="{mm(width)}mm" height="{mm(height)}mm" viewBox="0 0 {mm(width)} {mm(height)}" font-family="Helvetica, Arial, sans-serif">
    <rect width="{mm(width)}" height="{mm(height)}" fill="#ffffff"/>
    {texts}{cards}</svg>

    """
  svg.xml()
}

fn Design.card(self, side: Side, puzzle: Puzzle, number: Int, frame: Bounds) -> Html {
  size = frame.high - frame.low
  caption = vec2(frame.middle().x, frame.low.y + padding + 3.0)
  var parts: List<Html> = [
    box(frame.low, size, 3.0, "none", "#b9c3cd"),
    box(frame.low + vec2(3.0, 3.0), vec2(9.0, 8.0), 2.0, ink, ink),
    label("{number}", frame.low + vec2(7.5, 7.0), 4.8, 8.0, "#ffffff", "bold"),
    label("Every line adds up to {@written(puzzle.total)}", caption, 4.4, size.x - 26.0, ink),
  ]

  if side is :puzzles { parts.push(@bank_of(puzzle, frame).draw(frame)) }
  area = @area_on(side, puzzle, frame)
  parts.push(drawing.figure(@outline, @entries(side, puzzle), area, @lettering))
  "<g>\n{parts}</g>\n"
}

fn Design.entries(self, side: Side, puzzle: Puzzle) -> List<Entry> {
  // A puzzle shows just the starting numbers, and its key shows the whole answer.
  claim result.size == puzzle.answer.size
  claim every circle, number in puzzle.answer {
    match result[circle] {
      :blank => side is :puzzles and puzzle.clues[circle] is none
      :given(text) => puzzle.clues[circle] is not none and text == @written(number)
      :found(text) => side is :key and puzzle.clues[circle] is none and text == @written(number)
    }
  }

  List.filled_by(puzzle.clues.size, circle => match (puzzle.clues[circle], side) {
    (some(clue), _) => Entry.given(@written(clue))
    (none, :key) => Entry.found(@written(puzzle.answer[circle]))
    (none, :puzzles) => Entry.blank
  })
}

// On paper, a minus sign is longer than a hyphen.
fn Design.written(self, units: Int) -> Text { @notation.write(units).replace("-", "−") }

fn box(corner: Point, size: Point, rounding: F64, fill: Str, edge: Str) -> Html {
  """
    <rect x="{mm(corner.x)}" y="{mm(corner.y)}" width="{mm(size.x)}" height="{mm(size.y)}" rx="{mm(rounding)}" fill="{fill}" stroke="{edge}" stroke-width="0.3"/>

    """
}

// The numbers that are left to place, as rows of tiles along the foot of a card.
type Bank { labels: List<Text>, tile_width: F64, per_row: Int }

fn Design.bank_of(self, puzzle: Puzzle, frame: Bounds) -> Bank {
  var tile_width = tile_height
  for number in puzzle.rules.numbers {
    tile_width = max(tile_width, 4.2 * width_of(@written(number)) + 2.0)
  }

  room = frame.high.x - frame.low.x - 2.0 * padding + tile_gap
  most_per_row = (room / (tile_width + tile_gap)).floor().to_int() else panic("a tile has a width")
  labels = puzzle.bank().map(number => @written(number))
  Bank { labels, tile_width, per_row: labels.size.ceil_div(labels.size.ceil_div(most_per_row)) }
}

// This includes the space between the bank and the figure.
fn Bank.height(self) -> F64 {
  F64(@labels.size.ceil_div(@per_row)) * (tile_height + tile_gap) + 2.5
}

fn Bank.draw(self, frame: Bounds) -> Html {
  tile = vec2(@tile_width, tile_height)
  pitch = tile + vec2(tile_gap, tile_gap)
  top = frame.high.y - padding + tile_gap - F64(@labels.size.ceil_div(@per_row)) * pitch.y
  var parts = List<Html>()
  for row, labels in @labels.chunks(@per_row) {
    left = frame.middle().x - (F64(labels.size) * pitch.x - tile_gap) / 2.0
    for column, text in labels {
      corner = vec2(left, top) + pitch.times(vec2(F64(column), F64(row)))
      parts.push(box(corner, tile, 1.5, "#eef3f8", faint))
      parts.push(label(text, corner + tile.scale(0.5), 4.2, @tile_width, ink))
    }
  }

  "{parts}"
}

// Readies a figure for print. Only `make` needs this, so a figure that's too crowded for it still
// has its totals listed.
import ./apart
import ./lettering { Lettering }
import ./marks { Mark }
import ./outline { Outline }
import ./pages { Design, Page, Paper, PerPage }
import ./puzzle_set { NumberedSet }
import ./subject { Subject }

// A subject whose lines have been drawn apart, and given marks unless the figure is plain.
pub type Printable { pub readonly subject: Subject, outline: Outline, line_marks: List<Mark>? }
  claim @outline.shows(@subject.rules.lines)
    and @outline.centers.size == @subject.rules.numbers.size
  claim apart.hides_no_line(@subject.figure, @outline)

pub fn Printable.new(take subject: Subject, effort: Int) -> Printable {
  outline = apart.draw(subject.figure, subject.outline)
  line_marks = marks.choose(subject.figure, outline, effort)
  Printable { subject, outline, line_marks }
}

// The letters get their places only now, so a shortage of answers is reported before a lack of
// room.
pub fn Printable.pages_of(
  self,
  numbered: NumberedSet,
  paper: Paper,
  per_page: PerPage?,
) -> List<Page> {
  proved require numbered.set.rules == @subject.rules

  design = Design {
    title: @subject.title,
    footer: "Set {numbered.number} · {numbered.level.name}",
    outline: @outline,
    lettering: @line_marks.map(chosen => Lettering.of(@subject.figure, @outline, chosen)),
    notation: @subject.notation,
    paper,
  }

  pages.render(design, numbered.set.puzzles, per_page)
}

# Notes

## Rules that must always hold

### Puzzles
1. Every number that I supply is used exactly once: it's either filled in or in the bank.
2. In every key, all the lines have the same total, and it's the one printed with the puzzle.
3. The starting numbers leave one completion among all totals, and it's the one in the key.
4. Every puzzle has at least one starting number, and at least one blank.
5. A circle that I name with `--blank` never has a starting number.
6. A total is called possible only if it has an answer, and impossible only if it has none.

### Repeats
7. No two puzzles in a set have answers that are turns or reflections of each other.
8. A new set never has an answer that's used in its record, however the answer is turned or
   reflected, and however the record's rows end.
9. A figure that README.md calls safe gets all its symmetries.

### Pages
10. The picture shows the figure that I described, even on a black-and-white copy. Each line runs
    through its own circles and no others, and a pupil can follow it to its end. Between each two
    neighboring circles, some of it has paper between it and every other line.
11. No number in a circle or a bank, in a puzzle or its key, has a size under 2 mm.

### Saving
12. `--replace` takes away none of my old set until all of the new one is written.
13. However a run ends, it never leaves a page of puzzles without its own key, or pages of two sets.
14. However a run ends, every puzzle that it saved with a record is in that record.
15. A record only ever gains whole sets, at its end. Runs at the same time share no answer and lose
    no row.

## Other rules that a user would notice
Neither SPEC.md nor README.md gives these.

### Figures
- A ready-made name wins over a file of that name, which can be given as `./star-6`.
- A comment at the end of a row needs a space after its `#`, so that a title can have `#2` in it.
- A circle that's only on rings needs a place of its own.
- Coordinates are at most a million in size.
- A figure is refused if a circle is on no line, two circles are in one place, a line runs through a
  circle that isn't on it, or its circles are so small that a round ring slips past one.

### Numbers
- A number that's supplied twice is refused.
- Numbers, counted in their common denominator, are at most a billion in size, and so is that
  denominator.
- If any supplied number is a fraction, all are printed as fractions in lowest terms, such as 7/6.
- If a line's numbers have millions of different sums, the total has to be given by `--total`.

### Symmetries
- A symmetry has to take lines to lines, as well as circles to circles. A line is matched by the
  circles that it joins, and not by how it bends.
- Answers that only swap two circles of a line, or two spokes of a wheel, are different answers.
- Two rules find a drawing's symmetries, and either will do:
  - The move keeps the order in which lines leave each circle, or reverses it for a reflection, and
    changes no distance between placed circles by more than a quarter of the drawing's width. It also
    has to look more like a flip than a turn, or the other way round, unless it's within an eighth of
    the width of one. This only applies to a figure in one piece.
  - Turned or reflected about its middle, as drawn or with any stretch undone, each circle lands
    within 0.45 of the least gap between circles. So any triangle with evenly spaced circles has six.
    Such a move is left out if, alone or with one that fits better, it turns some circles and not
    others, or turns them by different amounts.
- Those rules err toward too many symmetries, which lowers the counts but lets in no repeat and hides
  no total. A figure that would get more than 100 for each circle is refused.
- Lines that cross without sharing a circle don't join two pieces.
- A warning about rings or pieces is written even if the `circle` rows are exact, and even if the run
  then fails. A figure with both gets just the one about pieces.

### Choosing a set
- A set takes the possible totals in turn, in a random order.
- Without `--seed`, each run makes a new set. The same seed and options make the same pages, if the
  same answers are used.

### Keeping circles blank
- If `--blank` is given more than once, all of its names count.
- `--blank` has no comments, so a `#` by itself is a name that the figure doesn't have.
- An answer is judged with all the other circles filled in. It's passed over if that puzzle is too
  hard for the level, or isn't shown to have one completion. Each of its turns and reflections is
  judged for itself. That work counts toward the `--effort` for the next answer.
- A shortage is blamed on `--blank` only if an answer was passed over, or the search gave up.
- A `--blank` that no numbers could suit is refused with no search.

### Drawing lines
- A tenth of a line's width is enough paper between two lines. That's about 0.1 mm where circles are
  9 mm across.
- Lines that run between the same two circles bow apart, even if one is only doubling back.
- If any line would be hidden, all that are too close for their letters bow apart as well. A round
  ring bows only if it's still too close once the other lines have, and only between those circles.
- A round ring that's described twice is drawn once, unless it has to bow.
- Lines take eight colors in turn, but two that end or bend at the same circle differ where they can,
  and most of all if one would seem to go on into the other.

### Letters on the lines
- A line counts as straight if it turns by less than 1°, or only doubles back along itself. One that
  bows aside doesn't. Two lines meet in a row if one goes on within 5° of the other's direction.
- The letters are A, C, E, H, L, P, T and X. Lines that share any circle get different ones while
  there are letters to spare.
- The letters also run out if there's no way to share them out, though no circle has more than eight
  lines, or if none is found within `--effort`. That's decided before any answer is looked for.

### Fitting a page
- Without `--per-page`, a page has the most of 4, 2 or 1 puzzles that keeps circles 9 mm across,
  numbers at a size of 2 mm and any letters at 2.8 mm.
- Circles under 4 mm across are refused.
- A refusal advises lowering `--per-page` only if one puzzle to a page would do.
- Each number is measured on its own card. A key has no bank, so its figure may be larger, and whether
  a set fits can depend on which numbers are the starting ones.

### The folder of pages
- A folder that has pages named puzzles-N.svg or key-N.svg is refused without `--replace`, which
  removes all such pages.
- New pages wait in the subfolder .magic-drafts, so the disk needs room for both sets. A run that's
  killed may leave that subfolder, and the next one that writes pages there removes it.
- A run that made the `--out` folder removes it again if it doesn't save its pages. Any folders that
  it made above that one stay, since the program may remove nothing outside `--out`.

### Records
- A `set` row's level is easy, medium or hard, and any other word is refused. Its number is any that
  `--seed` takes, and `set 07` repeats `set 7`.
- A `puzzle` row that names no circle, or has a number that can't be read, is refused, whichever
  figure it's for. A name may have `=` in it, since the number follows the last one.
- New rows end with a line feed, and one is added before them if the record didn't end with one.
- `make` says "answers left" only if a used answer has one of the totals that it tried, and the search
  didn't give up.
- If the record changes while `make` runs, as by another run or an editor, it starts its set afresh.
- A record's folder isn't made for it, so `make` exits with 3 if that's missing.
- A record that's one of the `--out` folder's pages, or is in its .magic-drafts, is refused with 2,
  since saving pages could remove it.
- `--again` has all of `--effort` for each row. Any effort will do for a row that `make` wrote.

# Reviews

## 2027-01-07, at bbc0a33

One bug was found, and it isn't in `--blank`.

### Bug: a safe sketch with round rings loses its symmetries, so a set has turned copies

Save this as target.txt. It's three rings with three spokes, rounded to graph paper.

    circle A at 1 2
    circle B at -1 -1
    circle C at 2 -1
    circle D at 1 4
    circle E at -2 -1
    circle F at 4 -1
    circle G at 1 8
    circle H at -6 -3
    circle I at 7 -3
    ring A B C
    ring D E F
    ring G H I
    line A D G
    line B E H
    line C F I

**The right answer** is 6 symmetries and 12 answers, as the program gives for the neat figure, whose
rings have radii of 1.9, 3.7 and 7.5. The sketch meets all three of README.md's conditions for a safe
one. It's in one piece. On the printed page the rings are round, and the lines leave each circle in
the neat figure's order. It's 13 squares wide, and with the neat figure's middle at 0.8 0.4, no circle
is more than 0.64 from its place, where 0.81 is allowed. NOTES.md does say that a line is taken to
head straight for its next circle, but it leaves it to README.md to say which sketches are safe.

**What the program did,** each time with exit code 0 and no warning:
- `magic totals target.txt` says `1 symmetry`, and counts 72 answers.
- `magic make target.txt --seed 1 -o out` saves a set whose puzzle 4 is puzzle 3, turned by a third.
  From A to I, their answers are 7 2 6 3 4 8 5 9 1 and 6 7 2 8 3 4 1 5 9. SPEC.md rules that out. Of
  seeds 1 to 40, 15 gave a set of four with a turned or reflected copy.
- With a record that already had all 12 answers, `make` saved four more.

It's rare. Of 2,000 random safe roundings of such figures, 12 to 20 squares wide, 15 lost symmetries.

### Known gaps, for the owner to decide
README.md or NOTES.md names the first three. Each was tried.
- **A record's row that has lost a circle is ignored without a word.** Record all three answers of
  `wheel-4`, and delete the last `hub=…`, as a slip or a file cut short would. The next `make -n 1`
  gives the class that answer again. Renaming a circle of the figure frees all its answers, just as
  quietly. Would you like a warning about rows that nearly fit?
- **A sketch in several pieces can lose symmetries.** Two nested triangles on graph paper get 2 of
  their 6, and 36 answers in place of 12. There's a warning, but nothing is refused.
- **Swapping spokes makes a different answer.** All four keys of `make wheel-6 --total 12 --seed 1`
  have 4 in the hub and the same three pairs, so a pupil who has done one has nearly done them all.
- **Numbers have no least size,** though letters under 2 mm are refused. `triangle-12` with
  `--numbers "1001/1000-1033/1000 by 1/1000"` prints some starting numbers at 1.6 mm.

### Tried, with nothing wrong
- About 3,400 random exact figures of 5 to 9 circles, against a separate brute force: symmetries,
  totals and counts. With random `--blank` names and records, at `easy` and `hard`, that covered 6,700
  shortages and 3,900 sets: their blanks, one completion, what's left, and `--again`.
- Sketches of polygons, webs and overlapping rings on graph paper. Eleven lost symmetries, all with
  rings, and weren't checked for being safe. Exact rings that are very close gained none.
- Squares up to 12 by 12, magic hexagons, the largest ready-made figures with blanks, 5,000 puzzles
  (10 s), and the largest seed, total and effort. A 16 by 16 square gives up after 44 s, and says so.
- Markup and control characters in a title, names with `=`, `#` and `*`, and a figure from a pipe.
- A record behind a symbolic link, cut off after an `=`, or in the `--out` folder. Twelve runs at once
  with one record and one folder, and 35 runs of `--replace` that were killed partway.

# Reviews

## 2027-01-07, at bbc0a33

One bug was found, and it isn't in `--blank`.

### Bug: a safe sketch with round rings loses its symmetries, so a set has turned copies

Save this as target.txt. It's three rings with three spokes, rounded to graph paper.

    circle A at 1 2
    circle B at -1 -1
    circle C at 2 -1
    circle D at 1 4
    circle E at -2 -1
    circle F at 4 -1
    circle G at 1 8
    circle H at -6 -3
    circle I at 7 -3
    ring A B C
    ring D E F
    ring G H I
    line A D G
    line B E H
    line C F I

**The right answer** is 6 symmetries and 12 answers, as the program gives for the neat figure, whose
rings have radii of 1.9, 3.7 and 7.5. The sketch meets all three of README.md's conditions for a safe
one. It's in one piece. On the printed page the rings are round, and the lines leave each circle in
the neat figure's order. It's 13 squares wide, and with the neat figure's middle at 0.8 0.4, no circle
is more than 0.64 from its place, where 0.81 is allowed. NOTES.md does say that a line is taken to
head straight for its next circle, but it leaves it to README.md to say which sketches are safe.

**What the program did,** each time with exit code 0 and no warning:
- `magic totals target.txt` says `1 symmetry`, and counts 72 answers.
- `magic make target.txt --seed 1 -o out` saves a set whose puzzle 4 is puzzle 3, turned by a third.
  From A to I, their answers are 7 2 6 3 4 8 5 9 1 and 6 7 2 8 3 4 1 5 9. SPEC.md rules that out. Of
  seeds 1 to 40, 15 gave a set of four with a turned or reflected copy.
- With a record that already had all 12 answers, `make` saved four more.

It's rare. Of 2,000 random safe roundings of such figures, 12 to 20 squares wide, 15 lost symmetries.

### Known gaps, for the owner to decide
README.md or NOTES.md names the first three. Each was tried.
- **A record's row that has lost a circle is ignored without a word.** Record all three answers of
  `wheel-4`, and delete the last `hub=…`, as a slip or a file cut short would. The next `make -n 1`
  gives the class that answer again. Renaming a circle of the figure frees all its answers, just as
  quietly. Would you like a warning about rows that nearly fit?
- **A sketch in several pieces can lose symmetries.** Two nested triangles on graph paper get 2 of
  their 6, and 36 answers in place of 12. There's a warning, but nothing is refused.
- **Swapping spokes makes a different answer.** All four keys of `make wheel-6 --total 12 --seed 1`
  have 4 in the hub and the same three pairs, so a pupil who has done one has nearly done them all.
- **Numbers have no least size,** though letters under 2 mm are refused. `triangle-12` with
  `--numbers "1001/1000-1033/1000 by 1/1000"` prints some starting numbers at 1.6 mm.

### Tried, with nothing wrong
- About 3,400 random exact figures of 5 to 9 circles, against a separate brute force: symmetries,
  totals and counts. With random `--blank` names and records, at `easy` and `hard`, that covered 6,700
  shortages and 3,900 sets: their blanks, one completion, what's left, and `--again`.
- Sketches of polygons, webs and overlapping rings on graph paper. Eleven lost symmetries, all with
  rings, and weren't checked for being safe. Exact rings that are very close gained none.
- Squares up to 12 by 12, magic hexagons, the largest ready-made figures with blanks, 5,000 puzzles
  (10 s), and the largest seed, total and effort. A 16 by 16 square gives up after 44 s, and says so.
- Markup and control characters in a title, names with `=`, `#` and `*`, and a figure from a pipe.
- A record behind a symbolic link, cut off after an `=`, or in the `--out` folder. Twelve runs at once
  with one record and one folder, and 35 runs of `--replace` that were killed partway.

## 2027-01-07, at 4efe7f9

This review looked where the one above didn't, mostly at the pictures, and at circles that have no
place of their own. It found two bugs. Neither touches a ready-made figure.

### Bug: a round ring hides the end of a line, so a pupil solves a different puzzle

Save this as hoop.txt, and run `magic make hoop.txt -n 1 --seed 1 -o out`.

    circle A at 0 0
    circle B at 1 0
    circle C at 0 12
    circle D at 7 0
    line D E B A
    ring A B C

**The right answer** is a page that shows the line going on from B to A, or else a refusal. NOTES.md's
rule 6 says that no line is hidden under another, and rule 10 that a pupil can tell which circles are
on each line from a black-and-white copy.

**What the program did:** it exited with 0, and saved a page with no letters. Between A and B the ring
is drawn over the line. Both are 0.92 mm wide, and under 0.3 mm of the line shows. In gray, the figure
looks like the one for `line D E B`. The puzzle gives A=3, D=1 and a total of 10. A pupil who takes the
line to end at B gets B=5, C=2 and E=4, and it all adds up. But the key has B=2 and C=5.

It takes two circles that are close together on a large ring. Of 3,874 random figures with a ring, 27
had a line that overlapped another all the way between two circles, though by less than this.

### Bug: an exact figure is drawn lopsided and loses its symmetries, if its inner circles have no places

Save this as star.txt. It's a five-pointed star, with a line from each point to one of the star's
lines. A fifth of a turn takes the description to itself.

    around A B C D E radius 10
    line E f a B
    line A g b C
    line B h c D
    line C i d E
    line D j e A
    line A f k o d
    line B g l k e
    line C h m l a
    line D i n m b
    line E j o n c

**The right answer** is straight lines, 5 symmetries and 1,807 answers, as the program gives when the
row `around a b c d e radius 3.09` is added. Failing that, it should ask for a place. README.md says
that a circle between two placed ones needs none, and goes where two of its lines cross. It also says
that an exact drawing gets all of its symmetries.

**What the program did,** each time with exit code 0 and no warning:
- `magic make star.txt -n 1 --seed 1 -o out` draws a lopsided tangle of bent lines inside the star.
- `magic totals star.txt --count-to 1000000 --effort 100` says `1 symmetry`, and counts 9,035 answers.
- With `make -n 300 --seed 1`, 43 answers are turns of earlier ones, as 33 is of 27.

Of 300 random orders of the `line` rows, 131 got 1 symmetry, and the rest were refused. It's rare: of
about 50,000 random regular figures with only their corners placed, 121 lost symmetries, and 187 were
refused though they're accepted with every circle placed.

A simpler figure is refused for a mistake that the teacher didn't make. It's a triangle with its three
medians, and a smaller triangle whose corners are on them. Its rows are `around A B C radius 10`, and
the lines `A c B`, `B a C`, `C b A`, `A D d a`, `B E e b`, `C F f c`, `D f E`, `E d F` and `F e D`. It
exits with 2 and says "the line B E e b runs through d, so add d to it or move it away", though it was
the program that put d there. With `around D E F radius 5` it's accepted, and has 6 symmetries.

### Gaps, for the owner to decide
NOTES.md names the first. Each was tried.
- **A ring can have the same letter as a line that ends on it.** In a web of four rings and eight
  spokes from a hub, the outer ring and one spoke are both H. The page says that a line keeps its
  letter "even where it bends", so a pupil may add the two up as one line.
- **A high `--count-to` can take more memory than a laptop has.** With `--count-to 1000000`, `totals`
  took 1.9 GB for `triangle-6`, and 10 GB and 35 s for `triangle-12`.
- **A record's second name, if it's a hard link, is left behind.** It doesn't get the new set, so those
  answers still count as unused under that name.
- **A record whose rows end in a lone carriage return,** as on old Macs, is read as empty if its first
  row is a comment. There's no warning.

### Tried, with nothing wrong
- Pages seen in Chromium: a square with round rings in it, three overlapping rings, a hexagon with
  spokes, and rings with corners. A `--paper letter` page prints on one letter sheet.
- Numbers and totals that are negative, or have no digit before the point, and mistyped ranges.
  Squares, cubes and powers of two as numbers. An empty title, and radii from 1e-100 to a million.
- Sets of every answer of `star-8` and `star-9`, and one too many of `star-7` and `star-8`. Sets of 30
  hard puzzles on the largest ready-made figures, which took under 3 s each.
- `--replace` where a page or .magic-drafts is a link to my own files, or one set's folder is inside
  another's. A record with Windows line ends, in UTF-16, doubled, or behind a dangling link. One name
  given for any two of the figure, the record and `--out`.

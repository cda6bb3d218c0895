#!/bin/sh
# Runs the built program, $PROGRAM, on the largest ready-made figures, sets and numbers.
set -eu

for figure in star-16 wheel-32 triangle-12; do
  "$PROGRAM" totals $figure > totals
  grep -q '1,000 or more' totals
  if grep Undecided totals; then exit 1; fi

  "$PROGRAM" make $figure --level hard --paper letter --seed 1 -o $figure
  test "$(cat $figure/puzzles-*.svg | grep -c 'adds up to')" = 4
  test "$(cat $figure/key-*.svg | grep -c 'adds up to')" = 4
done

# These are the published counts for stars of eight and nine points.
"$PROGRAM" totals star-9 --count-to 1000000 | grep -qx '   38  3,014'
"$PROGRAM" make star-8 -n 112 --per-page 4 --seed 1 -o all
test -s all/puzzles-01.svg
test -s all/key-28.svg

code=0
"$PROGRAM" make star-8 -n 113 --seed 1 -o more 2> err || code=$?
test $code = 1
grep -q 'only 112 answers' err
test ! -e more

"$PROGRAM" make triangle-4 --numbers '-1000000000..1000000000 by 250000000' --seed 1 -o wide
grep -q '>−1000000000<' wide/key-1.svg

# Powers of two make every sum different.
powers=1
for exponent in $(seq 29); do powers="$powers $((1 << exponent))"; done
code=0
"$PROGRAM" totals triangle-11 --numbers "$powers" 2> err || code=$?
test $code = 2
grep -q 'too many different sums' err

# Seven U's of 28 circles fill a page, and each has a letter on all of its 27 stretches.
for row in $(seq 0 2 12); do
  for x in $(seq 14); do
    echo "circle $x,$row at $x $row"
    echo "circle $x,$((row + 1)) at $x $((row + 1))"
  done
  echo line $(seq -f "%g,$row" 14) $(seq -f "%g,$((row + 1))" 14 -1 1)
done > bends.txt
"$PROGRAM" make bends.txt -n 1 --level easy --seed 1 -o bends 2> err
grep -q '7 pieces' err
test "$(grep -c '>[A-Z]</text>' bends/puzzles-1.svg)" = 189

# A line follows a ring through 80 circles, so it bows aside 79 times, and both get their letters.
names=$(seq -s ' ' -f c%g 80)
printf 'around %s radius 9\nring %s\nline %s\n' "$names" "$names" "$names" > hoop.txt
"$PROGRAM" make hoop.txt -n 1 --level easy --seed 1 -o hoop
test "$(grep -c '>[A-Z]</text>' hoop/puzzles-1.svg)" = 159

# A large set stays as it was if no file may be as long as a page.
cp -R all before
code=0
(ulimit -f 2; "$PROGRAM" make star-8 -n 112 --seed 2 -o all --replace 2> err) || code=$?
test $code = 3
diff -r before all

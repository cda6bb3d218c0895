#!/bin/sh
# Runs the built program, $PROGRAM, with a record: many runs at once, a long one, and a hard puzzle.
set -eu

# The command has to exit with $1, and say $2.
refused() {
  expected=$1 words=$2 code=0
  shift 2
  "$PROGRAM" "$@" 2> err || code=$?
  test $code = "$expected"
  grep -q -e "$words" err
}

# A six-pointed star has 80 answers, so just 20 of these 22 runs can have four of their own.
for run in $(seq 22); do
  "$PROGRAM" make star-6 --record class.txt -o week-$run > said-$run 2>&1 &
done
wait
test "$(ls -d week-* | wc -l)" -eq 20
test "$(cat said-* | grep -c 'no answers left')" = 2
test "$(grep -c '^puzzle' class.txt)" = 80
"$PROGRAM" totals star-6 --record class.txt | grep -qx '   26  0'
cat said-* | grep '^Saved' | while read -r _ _ number _ folder _; do
  "$PROGRAM" make star-6 --record class.txt --again "$number" -o again --replace
  diff -r again "${folder%:}"
done

# A nine-pointed star has 3,014.
"$PROGRAM" make star-9 -n 3012 --level easy --seed 1000100 --record class.txt -o most
"$PROGRAM" totals star-9 --record class.txt | grep -qx '   38  2'
"$PROGRAM" make star-9 --again 1000100 --record class.txt -o again --replace
diff -r again most

# A page fits under this limit on a file's size, and the record doesn't.
cp class.txt before.txt
(ulimit -f 200; refused 3 class.txt make wheel-6 --record class.txt -o most --replace)
cmp before.txt class.txt
diff -r again most

# Without most of its starting numbers, this puzzle uses up the effort.
"$PROGRAM" make star-16 -n 1 --seed 1 --record star.txt -o star
sed 's/\*//g; s/ tip2=/* tip2=/' star.txt > own.txt
refused 2 'row 2: .*--effort' make star-16 --record own.txt --again 1 --effort 1 -o own
test ! -e own

# An old page that's a link to somewhere else is replaced, even with the record beside it.
ln -sf ../before.txt star/key-1.svg
"$PROGRAM" make star-6 --record star/class.txt -o star --replace 2> err
test ! -L star/key-1.svg
cmp before.txt class.txt

#!/bin/sh
# Runs the built program, $PROGRAM, with --blank: large sets, and the largest ready-made figures.
set -eu

# The circles that $1 names have to be blank in every row, and --again has to give the same pages.
keeps_blank() {
  names=$1 figure=$2
  shift 2
  rm -f class.txt
  "$PROGRAM" make "$figure" --blank "$names" --record class.txt --seed 1 -o out --replace "$@"
  for name in $names; do
    test "$(grep -cE " $name=[0-9]+( |\$)" class.txt)" = "$(grep -c '^puzzle' class.txt)"
  done
  "$PROGRAM" make "$figure" --record class.txt --again 1 --effort 1 -o again --replace
  diff -r out again
}

keeps_blank 'A B C' triangle-4 -n 144
keeps_blank hub wheel-8 -n 60 --level easy
keeps_blank 'A B C' triangle-12
keeps_blank "hub $(seq -s ' ' -f rim%g 16)" wheel-32 --level hard
keeps_blank "$(seq -s ' ' -f tip%g 16)" star-16 --level hard

# This figure has far too many answers to pass over them all, so the effort has to end the search.
code=0
"$PROGRAM" make triangle-12 --blank 'A B C a1 b1 c1' --effort 1 --seed 1 -o none 2> err || code=$?
test $code = 1
grep -q 'with --blank, the search gave up after finding 0 answers' err
test ! -e none

# Notes

## Open questions
- Does "one completion" count on the pupil being told the total? We take the stricter reading: the
  starting numbers leave one completion even among all totals.
- Is an answer a repeat if it only swaps two circles of a line, or two spokes of a wheel? The spec
  names turns and reflections alone, so we count it as a different answer.
- May a number be supplied twice? The spec says "a set", so we refuse that.

## Rules that must always hold
1. Every number that I supply is used exactly once: it's either filled in or in the bank.
2. In every key, all the lines have the same total, and it's the one printed with the puzzle.
3. The starting numbers leave one completion, and it's the one in the key.
4. No two puzzles in a set have answers that are turns or reflections of each other.
5. A total is called possible only if it has an answer, and impossible only if it has none.
6. The picture shows the figure that I described: no line runs through a circle that isn't on it.

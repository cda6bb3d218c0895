// Runs the real main with long numbers, which have to shrink to fit their circles.
import server/scenarios { read_file, run_command }
import ./recorded { expect_refusal, with_tool }

const twelfths = "make triangle-8 --numbers '1/12-21/12 by 1/12' --record class.txt"
const too_many = "magic: the numbers would be too small to read, so lower --per-page\n"

const too_long =
  "magic: the numbers would be too small to read, so use shorter ones or a less crowded figure\n"

test "a --per-page that would make the numbers too small is refused, even with --again"
    with scenarios {
  with_tool(() => {
    expect_refusal("{twelfths} --per-page 6 --seed 1 -o out", 2, too_many)
    expect run_command("{twelfths} --seed 1 -o out").exit_code == 0
    expect_refusal("{twelfths} --per-page 6 --again 1 -o out --replace", 2, too_many)
  })
}

test "lowering --per-page isn't advised if the numbers are too small even one to a page"
    with scenarios {
  make = "make triangle-12 --numbers '1001/1000-1033/1000 by 1/1000' --level easy --seed 1"
  option = each("", "--per-page 1", "--per-page 2", "--per-page 6")
  with_tool(() => expect_refusal("{make} {option} --record class.txt -o out", 2, too_long))
}

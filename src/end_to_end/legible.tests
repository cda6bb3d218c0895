// Runs the real main with long numbers, which have to shrink to fit their circles.
import random
import server/scenarios { read_file, run_command }
import ../testing/shapes { cards_on }
import ../testing/tool { expect_refusal, with_tool }

const twelfths = "make triangle-8 --numbers '1/12-21/12 by 1/12' --record class.txt"
const too_many = "magic: the numbers would be too small to read, so lower --per-page\n"

const too_long =
  "magic: the numbers would be too small to read, so use shorter ones or a less crowded figure\n"

test "a page has fewer puzzles if that's what the numbers need" with scenarios {
  with_tool(() => {
    said = run_command("{twelfths} --seed 1 -o out").stdout
    expect said.starts_with("Saved set 1 in out: 4 puzzles on 2 pages, with keys\n")
  })
}

test "a --per-page that would make the numbers too small is refused, even with --again"
    with scenarios {
  with_tool(() => {
    expect_refusal("{twelfths} --per-page 6 --seed 1 -o out", 2, too_many)
    expect run_command("{twelfths} --seed 1 -o out").exit_code == 0
    expect_refusal("{twelfths} --per-page 6 --again 1 -o out --replace", 2, too_many)
  })
}

test "lowering --per-page isn't advised if the numbers are too small even one to a page"
    with scenarios {
  make = "make triangle-12 --numbers '1001/1000-1033/1000 by 1/1000' --level easy --seed 1"
  option = each("", "--per-page 1", "--per-page 2", "--per-page 6")
  with_tool(() => expect_refusal("{make} {option} --record class.txt -o out", 2, too_long))
}

// The size of the smallest text on any card in the folder, whether of a puzzle or a key.
fn smallest_print(folder: Str) -> F64 {
  var sizes = List<F64>()
  for side in ["puzzles", "key"] {
    for page in 1..10 {
      svg = read_file("{folder}/{side}-{page}.svg") else break
      for card in cards_on(svg) { sizes.append(card.labels.map(label => label.size)) }
    }
  }

  sizes.min_by(size => size) else panic("no page was saved")
}

test "no number is printed under 2 mm, and a refusal's advice is right" (seed: Int) with scenarios {
  var rng = random.new(seed)
  size = 4 + rng.below(7)
  (figure, circles) = if rng.chance(0.5) {
    ("triangle-{size}", 3 * size - 3)
  } else {
    ("wheel-{2 * size}", 2 * size + 1)
  }

  (first, bottom) = (Int(10).pow(rng.below(7)) - 5, Int(12).pow(rng.below(6)))
  numbers = "{first}/{bottom}..{first + circles - 1}/{bottom} by 1/{bottom}"
  paper = if rng.chance(0.5) { "a4" } else { "letter" }
  make = "make {figure} --numbers '{numbers}' --paper {paper} -n 3 --level easy --seed 1"
  chosen = if rng.chance(0.5) { "" } else { "--per-page {[1, 2, 4, 6][rng.below(4)]}" }
  with_tool(() => {
    ran = run_command("{make} {chosen} -o out")
    if ran.exit_code == 0 {
      expect smallest_print("out") >= 2.0
      return
    }

    expect ran.exit_code == 2 and ran.stderr.contains("too small")
    one_would_do = run_command("{make} --per-page 1 -o out").exit_code == 0
    expect ran.stderr.contains("--per-page") == one_would_do
    expect not (one_would_do and chosen.is_empty())
  })
}

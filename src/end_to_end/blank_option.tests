// Runs the real main with --blank, on a simulated machine.
import server/scenarios { CommandResult, read_file, run_command, write_file }
import ../testing/tool { expect_refusal, with_tool }

test "make prints its usual line" with scenarios {
  with_tool(() => {
    expect run_command("make triangle-4 --blank 'A B C' --seed 1 -o corners")
      == CommandResult { stdout: "Saved set 1 in corners: 4 puzzles on 1 page, with keys\n" }
  })
}

test "the names' order makes no difference, nor a repeat, nor a second --blank" with scenarios {
  make = "make star-6 --level hard -n 2 --per-page 1 --seed 2"
  with_tool(() => {
    expect run_command("{make} --blank 'dip3 tip1 dip3' -o out")
      == CommandResult { stdout: "Saved set 2 in out: 2 puzzles on 2 pages, with keys\n" }
    for names in ["' tip1 \t dip3 '", "tip1 --blank dip3"] {
      expect run_command("{make} --blank {names} -o same --replace").exit_code == 0
      for name in ["puzzles-1", "puzzles-2", "key-1", "key-2"] {
        expect read_file("out/{name}.svg") is some(svg) and read_file("same/{name}.svg") == svg
      }
    }
  })
}

test "the first name that the figure doesn't have is refused, and so is no name" with scenarios {
  with_tool(() => {
    expect_refusal("make wheel-8 --blank 'hub z Hub' -o out", 2, "names z, but")
    expect_refusal("make wheel-8 --blank 'hub # rim1' -o out", 2, "names #, but")
    expect_refusal("make wheel-8 --blank ' ' --seed 1 -o out", 2, "--blank needs")
    expect_refusal("make wheel-8 --blank '' -o out", 2, "--blank needs")
    expect_refusal("totals wheel-8 --blank hub", 2, "--blank")
  })
}

test "a record gets its usual rows, and --again prints them without --blank" with scenarios {
  make = "make wheel-4 --record class.txt"
  with_tool(() => {
    write_file("class.txt", "set 7 easy\npuzzle rim1=2* rim2=3* rim3=5 rim4=4 hub=1*\n")
    expect_refusal("{make} --blank 'hub rim9' -n 2 --seed 8 -o out", 2, "rim9")
    expect run_command("{make} --blank hub --level easy -n 2 --seed 8 -o out") == CommandResult {
      stdout: "Saved set 8 in out: 2 puzzles on 1 page, with keys\nclass.txt now has 3 answers for this figure\n",
    }

    expect_refusal("{make} --again 8 --blank hub -o copy", 2, "--again can't be used with --blank")
    expect run_command("{make} --again 8 -o copy")
      == CommandResult { stdout: "Saved set 8 in copy: 2 puzzles on 1 page, with keys\n" }
    for name in ["puzzles-1.svg", "key-1.svg"] {
      expect read_file("out/{name}") is some(svg) and read_file("copy/{name}") == svg
    }
  })
}

test "a shortage isn't blamed on blanks that suit every answer" with scenarios {
  with_tool(() => {
    expect_refusal(
      "make wheel-4 --blank hub -n 4 --seed 1 -o out",
      1,
      "only 3 answers, not counting",
    )
    expect_refusal("make triangle-4 --blank A --total 18 -o out", 1, "there's no answer with a")
  })
}

test "a shortage that the blanks cause says so" with scenarios {
  make = "make triangle-4 -o out --blank"
  with_tool(() => {
    expect_refusal(
      "{make} 'A B C a1 b1 c1'",
      1,
      "magic: with --blank, every puzzle would be too hard for the level or have several completions, so name fewer circles or raise --level\n",
    )

    hard = "{make} 'A B C a1 b1 c1' --level hard --record class.txt --replace"
    expect_refusal("{hard} -n 13", 1, "with --blank, the figure has only 12 answers, as other")
    expect_refusal(
      "{hard} --total 20 -n 5 --seed 1",
      1,
      "magic: with --blank, the figure has only 4 answers with a total of 20, as other puzzles would be too hard for the level or have several completions, so lower --count, or name fewer circles\n",
    )
    expect run_command("{hard} -n 11").exit_code == 0
    expect_refusal("{hard} -n 2", 1, "with --blank, the figure has only 1 answer left, as other")
  })
}

test "blanks that no answer could suit are refused with the reason, even on a large figure"
    with scenarios {
  with_tool(() => {
    write_file("class.txt", "# mine\n")
    make = "make --record class.txt -o out"
    expect_refusal("{make} triangle-3 --blank 'A B C a1 b1 c1'", 1, "needs a starting number")
    expect_refusal("{make} triangle-12 --blank 'a7 B a2'", 1, "a2 and a7 are on just the same")
    expect_refusal(
      "{make} wheel-8 --blank rim5 --blank rim1",
      1,
      "rim1 and rim5 are on just the same lines",
    )
    expect_refusal("{make} wheel-32 --blank 'rim1 rim17'", 1, "rim1 and rim17 are on just the same")
    expect_refusal("{make} triangle-12 --blank 'A B C' --level easy", 1, "done by subtraction")
  })
}

test "--again with --blank mentions --blank, whatever else is wrong" with scenarios {
  others = each("", "--record class.txt --seed 8")
  with_tool(
    () => expect_refusal("make wheel-4 --again 8 --blank hub -o out {others}", 2, "with --blank")
  )
}

test "without --blank, a seed makes the puzzles that it always has" with scenarios {
  make = "make -n 2 --record class.txt -o out --replace"
  with_tool(() => {
    expect run_command("{make} triangle-4 --seed 1").exit_code == 0
    expect run_command("{make} wheel-8 --level easy --seed 2").exit_code == 0
    expect read_file("class.txt") == """
      set 1 medium
      puzzle A=1 B=2 C=3* a1=8* a2=6* b1=5 b2=7* c1=9* c2=4
      puzzle A=9* B=8* C=7 a1=5* a2=1 b1=6* b2=2 c1=3* c2=4
      set 2 easy
      puzzle rim1=2 rim2=6* rim3=5 rim4=1* rim5=7* rim6=3* rim7=4* rim8=8 hub=9
      puzzle rim1=4* rim2=1 rim3=3 rim4=2* rim5=6 rim6=9* rim7=7* rim8=8 hub=5*

      """
  })
}

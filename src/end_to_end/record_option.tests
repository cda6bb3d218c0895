// Runs the real main with --record, on a simulated machine.
import server/scenarios {
  CommandResult, check_concurrent, main_host, read_file, run_command, write_file,
}
import ../testing/tool { expect_refusal, with_tool }

const tuesday_club = """
  # Tuesday club
  set 7 easy
  puzzle rim1=2* rim2=3* rim3=5 rim4=4 hub=1*

  set 8 hard # from a book
  puzzle hub=1 rim4=2 rim3=3 rim2=5 rim1=4
  puzzle A=1* B=2* C=3 a1=6 b1=4 c1=5
  puzzle rim1=2 rim2=3 rim3=6 rim4=5 hub=4
  puzzle rim1=1 rim2=5 rim3=2 rim4=4 hub=3
  """

test "totals counts what's left, and still lists a total that's used up" with scenarios {
  with_tool(() => {
    write_file("class.txt", tuesday_club)
    expect run_command("totals wheel-4 --record class.txt") == CommandResult {
      stdout: """
        5 circles, 2 lines, 8 symmetries
        Total  Answers left, not counting turns and reflections
            8  0
            9  1
           10  1
        No other total is possible.

        """,
    }

    expect run_command("totals wheel-4 --record class.txt --total 8").stdout.ends_with("  8  0\n")
    expect read_file("class.txt") == tuesday_club
  })
}

test "--count-to counts only unused answers, and fractions match decimals" with scenarios {
  with_tool(() => {
    write_file(
      "mine.txt",
      """
        title Halves
        numbers 0.5, 1, 1.5, 2, 2.5, 3, 3.5
        line rim6 hub rim3
        line rim2 hub rim5
        line rim4 hub rim1
        around rim1 rim2 rim3 rim4 rim5 rim6 radius 3 turned 30
        """,
    )
    write_file(
      "halves.txt",
      """
        set 1 medium
        puzzle rim1=1 rim2=3/2 rim3=2 rim4=7/2 rim5=3 rim6=5/2 hub=1/2
        puzzle rim1=1 rim2=2 rim3=1.5 rim4=3.5 rim5=2.5 rim6=3 hub=0.5
        set 2 medium
        puzzle rim1=1.5 rim2=2 rim3=3.5 rim4=3 rim5=2.5 rim6=1 hub=0.5
        puzzle rim1=1 rim2=3 rim3=2 rim4=3.5 rim5=1.5 rim6=2.5 hub=0.5
        puzzle rim1=0.5 rim2=1 rim3=1.5 rim4=3.5 rim5=3 rim6=2.5 hub=2
        """,
    )
    expect run_command("totals mine.txt --record halves.txt --count-to 2").stdout == """
      7 circles, 3 lines, 12 symmetries
      Total  Answers left, not counting turns and reflections
          5  1
          6  2 or more
          7  2 or more
      No other total is possible.

      """
  })
}

test "a record that can't be read is refused" with scenarios {
  command = each("totals wheel-4", "make wheel-4 -n 1 -o out", "make wheel-4 --again 7 -o out")
  with_tool(() => {
    write_file("wrong.txt", "set 1 easy\n\nset 1 hard\n")
    write_file("latin.txt", [u8('#'), 0xe9])
    write_file("folder/note.txt", "")
    write_file("private.txt", tuesday_club)
    main_host().edit_disk(disk => { disk.denied = ["private.txt"] })
    expect_refusal("{command} --record wrong.txt", 2, "wrong.txt: row 3: ")
    for name in ["latin.txt", "folder", "private.txt"] {
      expect_refusal("{command} --record {name}", 2, "{name}: ")
    }
  })
}

test "totals and --again refuse a missing record" with scenarios {
  command = each("totals wheel-4", "make wheel-4 --again 7 -o out")
  with_tool(() => expect_refusal("{command} --record class.txt", 2, "class.txt: no such file"))
}

test "make takes what's left, and adds its set after all the earlier text" with scenarios {
  make = "make wheel-4 --record class.txt"
  with_tool(() => {
    write_file("class.txt", tuesday_club)
    expect_refusal("{make} -n 3 --seed 9 -o out", 1, "only 2 answers left")
    expect_refusal("{make} -n 2 --total 9 -o out", 1, "has only 1 answer with a total of 9")
    expect_refusal("{make} -n 1 --total 8 -o out", 1, "no answers left with a total of 8")
    expect_refusal("{make} -n 1 --total 7 -o out", 1, "there's no answer with a total of 7")
    expect run_command("{make} -n 2 --seed 9 -o out") == CommandResult {
      stdout: "Saved set 9 in out: 2 puzzles on 1 page, with keys\nclass.txt now has 3 answers for this figure\n",
    }

    added = read_file("class.txt")?.strip_prefix("{tuesday_club}\nset 9 medium\n") else ""
    expect added.lines().map(row => row.starts_with("puzzle rim1=")) == [true, true]
    expect_refusal("{make} -n 1 -o other", 1, "no answers left")
    expect_refusal("make triangle-3 --record class.txt -n 1 --seed 9 -o other", 2, "--again")
    expect_refusal("make triangle-3 --record class.txt -n 1 -o out", 2, "--replace")
  })
}

test "a shortage of one total says how many of its answers are left" with scenarios {
  with_tool(() => {
    write_file(
      "class.txt",
      "set 1 easy\npuzzle rim1=2* rim2=3* rim3=4* rim4=7 rim5=6 rim6=5 hub=1*\n",
    )
    expect_refusal(
      "make wheel-6 --record class.txt --total 10 -n 4 --seed 2 -o out",
      1,
      "magic: the figure has only 3 answers left with a total of 10, so lower --count\n",
    )
  })
}

test "a record whose rows end in a lone carriage return is read, and kept as it is" with scenarios {
  text = "# Tuesday club\rset 1 medium\rpuzzle rim1=2* rim2=4 rim3=5 rim4=3* hub=1\r"
    + "puzzle rim1=4* rim2=1* rim3=2 rim4=5 hub=3\r"
  with_tool(() => {
    write_file("class.txt", text)
    expect run_command("totals wheel-4 --record class.txt").stdout == """
      5 circles, 2 lines, 8 symmetries
      Total  Answers left, not counting turns and reflections
          8  0
          9  0
         10  1
      No other total is possible.

      """
    expect run_command("make wheel-4 --record class.txt -n 1 --seed 2 -o out") == CommandResult {
      stdout: "Saved set 2 in out: 1 puzzle on 1 page, with keys\nclass.txt now has 3 answers for this figure\n",
    }

    expect read_file("class.txt")?.starts_with(text) == true
    expect_refusal("make wheel-4 --record class.txt -n 1 -o more", 1, "no answers left")
  })
}

test "a missing record is created, but only by a run that saves its set" with scenarios {
  make = "make wheel-4 --record class.txt --seed 1 -o out"
  with_tool(() => {
    expect_refusal("{make} -n 4", 1, "the figure has only 3 answers, not counting")
    expect_refusal("make wheel-32 -n 1 --per-page 6 --record class.txt -o out", 2, "--per-page")
    expect run_command("{make} -n 1").stdout
      .ends_with("\nclass.txt now has 1 answer for this figure\n")
    expect read_file("class.txt")?.starts_with("set 1 medium\npuzzle ") == true
    expect run_command("make wheel-4 --record class.txt -n 1 -o next").exit_code == 0
    expect_refusal("make wheel-4 --record class.txt -o last", 1, "only 1 answer left")
  })
}

test "two runs at once end as if one had followed the other" with scenarios {
  make = "make wheel-4 --record class.txt"
  second = each(
    "-n 1 --seed 2 -o b",
    "-n 2 --seed 2 -o b",
    "-n 1 --seed 1 -o b",
    "-n 1 --seed 2 -o a --replace",
  )
  is_new = each(true, false)
  with_tool(() => {
    if not is_new { write_file("class.txt", "# mine\n") }
    check_concurrent("{make} -n 2 --seed 1 -o a", "{make} {second}")
  })
}

test "a record that can't be written exits with 3, and no page is saved" with scenarios {
  with_tool(() => expect_refusal("make wheel-6 --record nowhere/class.txt -o out", 3, "class.txt"))
}

test "a record may be kept with the pages, but not as one of them or among their drafts"
    with scenarios {
  make = "make wheel-6 -o out --replace --record"
  with_tool(() => {
    for name in ["out/key-1.svg", "./out/puzzles-1.svg", "out/.magic-drafts/class.txt"] {
      expect_refusal("{make} {name}", 2, "could remove {name}")
    }

    for count in [4, 8] {
      expect run_command("{make} out/class.txt").stdout.contains("now has {count} answers")
    }

    for name in ["out/key-7.svg", "out/.magic-drafts"] {
      write_file(name, tuesday_club)
      expect_refusal("{make} {name}", 2, "could remove {name}")
    }
  })
}

test "--again saves the same pages, whatever was recorded since" with scenarios {
  figure = each("wheel-4", "hooks.txt --paper letter --per-page 2", "triangle-4 --numbers -4..4")
  make = "make {figure} --record class.txt"
  with_tool(() => {
    write_file(
      "hooks.txt",
      "around A B C D E F radius 4\ncircle o at 0 0\nline A o B\nline C o D\nline E o F",
    )
    write_file("class.txt", tuesday_club)
    expect run_command("{make} -n 2 --seed 9 --level hard -o out").exit_code == 0
    expect run_command("make triangle-4 --numbers -4..4 --record class.txt -o later").exit_code == 0
    before = read_file("class.txt")
    expect run_command("{make} --again 9 -o copy")
      == CommandResult { stdout: "Saved set 9 in copy: 2 puzzles on 1 page, with keys\n" }
    for name in ["puzzles-1.svg", "key-1.svg"] {
      expect read_file("out/{name}") is some(svg) and read_file("copy/{name}") == svg
    }

    expect read_file("class.txt") == before
  })
}

test "--again prints a puzzle of my own, but not one with two completions" with scenarios {
  fair = "set 1 easy\npuzzle rim1=2* rim2=3* rim3=5 rim4=4 hub=1*\n"
  again = "make wheel-4 --record own.txt --again 1 -o out"
  with_tool(() => {
    write_file("own.txt", "{fair}puzzle rim1=1* rim2=2* rim3=5 rim4=4 hub=3\n")
    expect_refusal(again, 2, "own.txt: row 3: ")
    write_file("own.txt", fair.replace("easy", "hard"))
    expect run_command(again).exit_code == 0
    expect read_file("out/puzzles-1.svg")?.contains(">Set 1 · hard · page 1 of 1<") == true
  })
}

test "--again needs a record with that set in it, and no option that chooses puzzles"
    with scenarios {
  again = "make wheel-4 -o out --record class.txt --again"
  with_tool(() => {
    write_file("class.txt", "set 5 easy\n{tuesday_club}")
    expect_refusal("make wheel-4 -o out --again 7", 2, "--again needs --record")
    expect_refusal("{again} 5", 2, "set 5 has no puzzles")
    expect_refusal("{again} 6", 2, "there's no set 6")
    for option in ["--seed 7", "--count 4", "-n 1", "--total 8", "--level medium"] {
      expect_refusal("{again} 7 {option}", 2, "--again can't be used with")
    }
  })
}

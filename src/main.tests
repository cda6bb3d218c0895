// These tests run the real main on a simulated machine.
import random
import server/scenarios {
  CommandResult, check_concurrent, main_host, read_file, run_command, write_file,
}

import ./geometry { on_dial }
import ./testing/tool { with_tool }

test "--help prints the usage" with scenarios {
  with_tool(() => { expect run_command("--help").stdout.contains("usage") })
}

fn refusal(exit_code: u8, message: Str) -> CommandResult {
  CommandResult { exit_code, stderr: "magic: {message}\n" }
}

test "describe prints a ready-made figure" with scenarios {
  with_tool(() => {
    expect run_command("describe triangle-3").stdout == """
      title Magic Triangle
      numbers 1-6
      around A B C radius 10
      line A a1 B
      line B b1 C
      line C c1 A

      """
    expect run_command("describe wheel-4").stdout == """
      title Magic Wheel
      numbers 1-5
      around rim1 rim2 rim3 rim4 radius 10
      line rim1 hub rim3
      line rim2 hub rim4

      """
    expect run_command("describe star-4") == refusal(2, "a ready-made star has 5 to 16 points")
  })
}

test "totals lists the possible totals, with their counts" with scenarios {
  with_tool(() => {
    expect run_command("totals triangle-4").stdout == """
      9 circles, 3 lines, 6 symmetries
      Total  Answers, not counting turns and reflections
         17  16
         19  32
         20  48
         21  32
         23  16
      No other total is possible.

      """
    expect run_command("totals star-5 --numbers 1-10")
      == CommandResult { stdout: "10 circles, 5 lines, 10 symmetries\nNo total is possible.\n" }
  })
}

test "totals reads a figure and its numbers from a file" with scenarios {
  with_tool(() => {
    write_file("cross", "numbers 0.1-0.5 by 0.1\naround N E S W radius 1\nline N o S\nline E o W")
    expect run_command("totals cross").stdout.contains("\n  0.8  1\n  0.9  1\n    1  1\nNo other")
    expect run_command("totals cross --numbers -2..2").stdout.contains("\n   -1  1\n")

    write_file("bad", "line A")
    expect run_command("totals bad") == refusal(2, "bad: row 1: a line needs at least two circles")
    expect run_command("totals nowhere") == refusal(2, "nowhere: no such file or folder")
  })
}

test "a star that's rounded to graph paper has the answers of a neat one" with scenarios {
  var text = ""
  for tip, place in ["0 5", "4 4", "5 0", "4 -4", "0 -5", "-4 -4", "-5 0", "-4 4"] {
    text.add("circle T{tip} at {place}\n")
    text.add("line T{tip} d{tip} d{(tip + 1) % 8} T{(tip + 2) % 8}\n")
  }

  with_tool(() => {
    write_file("sketch", text)
    said = run_command("totals sketch").stdout
    expect said.starts_with("16 circles, 8 lines, 16 symmetries\n") and said.contains("  34  112\n")
  })
}

test "a long, thin cross that's sketched with a bow has the answers of a neat one" with scenarios {
  // No circle is more than 1 from its place on a cross whose long line is at a height of 1.
  var text = "line A B C D E\nline U C V\ncircle U at 8 3\ncircle V at 8 1\n"
  for place in ["A at 0 0", "B at 4 1", "C at 8 2", "D at 12 1", "E at 16 0"] {
    text.add("circle {place}\n")
  }

  with_tool(() => {
    write_file("sketch", text)
    expect run_command("totals sketch").stdout.starts_with("7 circles, 2 lines, 4 symmetries\n")
    expect run_command("make sketch -n 37 -o a").stderr.contains("only 36 answers")
  })
}

test "totals says nothing of other totals when it's asked about one" with scenarios {
  with_tool(() => {
    expect run_command("totals triangle-4 --total 20").stdout.ends_with("reflections\n   20  48\n")
    expect run_command("totals triangle-4 --total {each("18", "20.5")}").stdout
      == "9 circles, 3 lines, 6 symmetries\nThat total isn't possible.\n"
  })
}

test "make saves puzzles and keys, and the set's number makes them again" with scenarios {
  with_tool(() => {
    said = run_command("make triangle-4 -n 5 --total 20 -o a").stdout
    seed = said.words().get(2) else panic("it names the set")
    expect said == "Saved set {seed} in a: 5 puzzles on 2 pages, with keys\n"
    expect read_file("a/puzzles-1.svg")?.count("Every line adds up to 20<") == 4

    expect run_command("make triangle-4 -n 5 --total 20 -o b --seed {seed}").exit_code == 0
    for name in ["puzzles-1", "puzzles-2", "key-1", "key-2"] {
      expect read_file("a/{name}.svg") is some(svg) and read_file("b/{name}.svg") == svg
    }
  })
}

test "make saves nothing if there are too few answers" with scenarios {
  with_tool(() => {
    expect run_command("make triangle-3 -n 5 -o a") == refusal(
      1,
      "the figure has only 4 answers, not counting turns and reflections, so lower --count",
    )
    expect run_command("make triangle-4 --total 18 -o a") == refusal(
      1,
      "there's no answer with a total of 18, so try other numbers or see `magic totals`",
    )
    expect read_file("a/key-1.svg") is none
  })
}

test "a shortage of one total isn't blamed on the figure" with scenarios {
  with_tool(() => {
    expect run_command("make triangle-4 --total 17 -n 20 -o a") == refusal(
      1,
      "the figure has only 16 answers with a total of 17, not counting turns and reflections, so lower --count",
    )
  })
}

test "what make says of a shortage is what totals lists, for the total that it names"
    with scenarios {
  option = each("", "--total 8", "--total 9", "--total 10.5", "--total 12")
  with_tool(() => {
    said = run_command("make triangle-3 {option} -n 9 -o a").stderr
    named = said.cut_text("total of ").1.map(rest => "--total {rest.cut(',').0}")
    rows = run_command("totals triangle-3 {named else ""}").stdout.lines()[1..]
    listed = rows.sum(row => row.words().get(1)?.to_int() else 0)
    expect said.contains(if listed == 0 { "no answer" } else { "only {listed} answer" })
  })
}

test "an earlier set is replaced only on request, and then none of it is left" with scenarios {
  with_tool(() => {
    expect run_command("make triangle-3 --per-page 2 -o a").exit_code == 0
    write_file("a/key-notes.svg", "mine")
    before = read_file("a/key-1.svg")
    expect run_command("make wheel-6 -o a")
      == refusal(2, "the folder already has key-1.svg, so choose another --out or add --replace")
    expect read_file("a/key-1.svg") == before

    expect run_command("make wheel-6 -o a --replace").exit_code == 0
    expect read_file("a/key-1.svg")?.contains("Magic Wheel") == true
    expect read_file("a/puzzles-2.svg") is none and read_file("a/key-2.svg") is none
    expect read_file("a/key-notes.svg") == "mine"
  })
}

test "two runs at once don't mix their sets" with scenarios {
  command = "make triangle-3 -n 2 --per-page 1 -o a {each("", "--replace ")}--seed"
  with_tool(() => check_concurrent("{command} 1", "{command} 2"))
}

test "a folder that can't be made is reported" with scenarios {
  with_tool(() => {
    write_file("a", "")
    expect run_command("make triangle-3 -o a").exit_code == 3
  })
}

test "a folder with a page's name stops --replace, and the old set stays" with scenarios {
  with_tool(() => {
    write_file("s/key-1.svg", "old key\n")
    write_file("s/puzzles-1.svg", "old puzzles\n")
    write_file("s/key-9.svg/note.txt", "mine\n")
    ran = run_command("make star-6 --seed 1 -o s --replace")
    expect ran.exit_code == 3 and ran.stdout == "" and ran.stderr.contains("key-9.svg")
    expect read_file("s/key-1.svg") == "old key\n"
    expect read_file("s/puzzles-1.svg") == "old puzzles\n"
    expect read_file("s/key-9.svg/note.txt") == "mine\n"
    expect run_command("make star-6 --seed 1 -o s")
      == refusal(2, "the folder already has key-1.svg, so choose another --out or add --replace")
  })
}

test "the old set stays if --replace can't write a page" with scenarios {
  with_tool(() => {
    expect run_command("make star-6 -n 12 --seed 1 -o s").exit_code == 0
    before = main_host().edit_disk(disk => {
      disk.max_file_size = 1000
      copy disk.files
    })

    expect run_command("make star-6 -n 12 --seed 2 -o s --replace").exit_code == 3
    expect main_host().edit_disk(disk => disk.files == before)
  })
}

const two_triangles = """
  title Two Triangles
  numbers 1-2, 4-13
  line A B C
  line C D E
  line E F A
  line G H I
  line I J K
  line K L G

  """

fn two_triangles_sketched() -> Text {
  places = ["A at 0 10", "C at 9 -5", "E at -9 -5", "G at 4 2", "I at 0 -4", "K at -4 2"]
  places.map(place => "circle {place}\n").join("") + two_triangles
}

test "a sketch in two pieces gets a warning, and the neat figure doesn't" with scenarios {
  warning = "magic: warning: the figure is in 2 pieces, and 2 symmetries were found, so place it exactly if you meant more\n"
  heading = "Total  Answers, not counting turns and reflections"
  with_tool(() => {
    write_file("sketch.txt", two_triangles_sketched())
    expect run_command("totals sketch.txt") == CommandResult {
      stdout: "12 circles, 6 lines, 2 symmetries\n{heading}\n   22  36\nNo other total is possible.\n",
      stderr: warning,
    }

    expect run_command("make sketch.txt --seed 2 --per-page 1 -o out") == CommandResult {
      stdout: "Saved set 2 in out: 4 puzzles on 4 pages, with keys\n",
      stderr: warning,
    }

    write_file(
      "neat.txt",
      "around A C E radius 10\naround G I K radius 4 turned 60\n{two_triangles}",
    )
    expect run_command("totals neat.txt") == CommandResult {
      stdout: "12 circles, 6 lines, 6 symmetries\n{heading}\n   22  12\nNo other total is possible.\n",
    }
  })
}

const target_lines = "ring A B C\nring D E F\nring G H I\nline A D G\nline B E H\nline C F I\n"

test "a sketch with rings gets a warning, and the neat figure doesn't" with scenarios {
  places = [
    "A at 1 2", "B at -1 -1", "C at 2 -1", "D at 1 4", "E at -2 -1", "F at 4 -1", "G at 1 8",
    "H at -6 -3", "I at 7 -3",
  ]
  warning = "magic: warning: the figure has rings, and 1 symmetry was found, so place it exactly if you meant more\n"
  with_tool(() => {
    write_file("target.txt", places.map(place => "circle {place}\n").join("") + target_lines)
    expect run_command("totals target.txt").stderr == warning
    expect run_command("make target.txt --seed 1 --per-page 1 -o out") == CommandResult {
      stdout: "Saved set 1 in out: 4 puzzles on 4 pages, with keys\n",
      stderr: warning,
    }

    neat = "around A B C radius 1.9\naround D E F radius 3.7\naround G H I radius 7.5\n"
    write_file("neat.txt", neat + target_lines)
    listed = run_command("totals neat.txt")
    expect listed.stdout.starts_with("9 circles, 6 lines, 6 symmetries\n") and listed.stderr == ""
  })
}

// Merges groups of circles for as long as two of them share one.
fn count_pieces(lines: [List<Int>]) -> Int {
  var pieces = List<Set<Int>>()
  for line in lines {
    var joined = Set.of(line)
    for piece in pieces.filter(piece => piece.has_any(joined)) { joined.add_all(piece) }
    pieces.retain(piece => not piece.has_any(joined))
    pieces.push(joined)
  }

  pieces.size
}

test "just the figures with a circle row, and several pieces or a ring, get a warning" (seed: Int)
    with scenarios {
  // The circles are on a dial, where lines may cross without joining.
  var rng = random.new(seed), lines = List<List<Int>>(), text = ""
  for _ in 0..=rng.below(4) {
    lines.push(rng.sample(List.filled_by(8, at => at), 2 + rng.below(2)))
  }

  by_hand = rng.below(3)
  for index, circle in Set.of(lines.flat_map(line => line)).keys() {
    if index < by_hand {
      place = on_dial(10.0, 45.0 * F64(circle))
      text.add("circle {circle} at {place.x.to_fixed(6)} {place.y.to_fixed(6)}\n")
    } else {
      text.add("around {circle} radius 10 turned {45 * circle}\n")
    }
  }

  for line in lines {
    keyword = if line.size > 2 and rng.chance(0.5) { "ring" } else { "line" }
    text.add("{keyword} {line.map(circle => "{circle}").join(" ")}\n")
  }

  pieces = count_pieces(lines)
  is_unsafe = by_hand > 0 and (pieces > 1 or text.contains("ring"))
  reason = if pieces > 1 { "{pieces} pieces" } else { "rings" }
  with_tool(() => {
    write_file("figure", text)
    listed = run_command("totals figure --count-to 1")
    made = run_command("make figure -n 1 --level easy -o out")
    expect listed.exit_code == 0
    symmetries = listed.stdout.lines()[0].cut_last(',').1 else ""
    for said in [listed.stderr, made.stderr] {
      warnings = said.lines().filter(row => row.contains("warning"))
      expect warnings.size == if is_unsafe { 1 } else { 0 }
      expect warnings.all(row => row.contains(" {reason}, and{symmetries} "))
    }
  })
}

test "nine lines that bend at one circle aren't printed, but their totals are listed"
    with scenarios {
  var text = "around {List.filled_by(18, at => "P{at}").join(" ")} radius 9\ncircle hub at 0 0\n"
  for at in 0..9 { text.add("line P{2 * at} hub P{2 * at + 1}\n") }
  with_tool(() => {
    write_file("nine.txt", text)
    ran = run_command("make nine.txt --seed 1 -n 1 -o out")
    expect ran.exit_code == 2 and ran.stdout == "" and ran.stderr.contains(" hub")
    expect not main_host().edit_disk(disk => disk.is_folder("out"))

    listed = run_command("totals nine.txt --count-to 10")
    expect listed.exit_code == 0 and listed.stdout == """
      19 circles, 9 lines, 18 symmetries
      Total  Answers, not counting turns and reflections
         22  10 or more
         30  10 or more
         38  10 or more
      No other total is possible.

      """
  })
}

const spoked_star = """
  around A B C D E radius 10
  line E f a B
  line A g b C
  line B h c D
  line C i d E
  line D j e A
  line A f k o d
  line B g l k e
  line C h m l a
  line D i n m b
  line E j o n c
  """

const medians = """
  around A B C radius 10
  line A c B
  line B a C
  line C b A
  line A D d a
  line B E e b
  line C F f c
  line D f E
  line E d F
  line F e D
  """

test "a circle whose place would be a guess is asked for" with scenarios {
  with_tool(() => {
    write_file("star.txt", spoked_star)
    expect run_command("make star.txt -n 1 --seed 1 -o out")
      == refusal(2, "star.txt: can't tell where f goes, so add a row such as: circle f at 3 4")

    write_file("medians.txt", medians)
    expect run_command("totals medians.txt")
      == refusal(2, "medians.txt: can't tell where D goes, so add a row such as: circle D at 3 4")
  })
}

test "with the places that were asked for, a figure has its symmetries" with scenarios {
  with_tool(() => {
    write_file("placed.txt", "around a b c d e radius 3.09\n{spoked_star}")
    expect run_command("totals placed.txt --count-to 2").stdout == """
      20 circles, 10 lines, 5 symmetries
      Total  Answers, not counting turns and reflections
         46  2 or more
         47  2 or more
         48  2 or more
         49  2 or more
         50  2 or more
         51  2 or more
      No other total is possible.

      """

    write_file("medians.txt", "around D E F radius 5\n{medians}")
    expect run_command("totals medians.txt").stdout.starts_with("12 circles, 9 lines, 6 symmetries")
  })
}

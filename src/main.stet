import cli
import io
import system
import ./mistake { Mistake, mistake }
import ./presets

// Makes equal-sum puzzles on stars, wheels and any other figure of circles and lines. FIGURE is a
// file that describes one, or a ready-made one such as star-6, wheel-8 or triangle-4.
type Command =
  | describe(figure: Text)  // print a ready-made figure's description, to start your own from

Command is cli.Cli

fn describe(name: Str) {
  text = presets.describe(name)
    else fail mistake("the ready-made figures have names such as star-6, wheel-8 and triangle-4")
  io.write_stdout(text)
}

fn run(command: Command) {
  match command {
    :describe(name) => describe(name)
  }
}

fn report(exit_code: u8, message: Str) -> u8 {
  io.report(exit_code, "magic: {system.unquoted_line(message)}")
}

fn main() -> u8 {
  command = cli.read<Command>("magic") catch e { return cli.report(e) }
  run(command) catch e {
    return match e {
      Mistake(found) => report(2, found.message)
      io.Error(failure) => report(3, failure.unquoted())
    }
  }

  0
}

import cli

// Makes equal-sum puzzles on stars, wheels and any other figure of circles and lines.
data Options {}

Options is cli.Cli

fn main() -> u8 {
  _ = cli.read<Options>("magic") catch e { return cli.report(e) }
  0
}

// Reads a record's file.
import io
import ./mistake { mistake }
import ./record { Record }

pub fn read(path: Path, name: Str) -> Record {
  parse(io.read(path) catch e { fail mistake(e.unquoted()) }, name)
}

fn parse(bytes: [u8], name: Str) -> Record {
  text = bytes.utf8() else fail mistake("{name}: it isn't UTF-8 text")
  record.parse(text) catch e { fail mistake("{name}: {e.message}") }
}

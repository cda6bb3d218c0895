// Reads a record's file, and adds to it. No lock is held while a set is made. Instead, rows are
// added only if the file is still as it was read.
import file_changes { Snapshot }
import io
import ./mistake { mistake }
import ./record { Record }

pub data RecordFile { path: Path, seen: Snapshot, record: Record }

// Rows that are waiting to go at the end of a file.
pub data Addition { file: read RecordFile, rows: Text }

// Another run, or an editor, has changed the file since it was read.
pub data Outdated {}

// A missing file is read as an empty record, and isn't created yet.
pub fn read_to_add(path: Path, name: Str) -> RecordFile {
  seen = file_changes.snapshot(path) catch e { fail mistake(e.unquoted()) }
  RecordFile { path, record: parse(seen.bytes else [], name), seen }
}

pub fn read(path: Path, name: Str) -> Record {
  parse(io.read(path) catch e { fail mistake(e.unquoted()) }, name)
}

fn parse(bytes: [u8], name: Str) -> Record {
  text = bytes.utf8() else fail mistake("{name}: it isn't UTF-8 text")
  record.parse(text) catch e { fail mistake("{name}: {e.message}") }
}

// Adds all of the rows or none, even if the run is killed or the power fails.
pub fn Addition.commit(self) {
  claim if succeeds { Snapshot.replace_if_unchanged returned _ }
  claim never uses files except [Snapshot.replace_if_unchanged]
  claim before Snapshot.replace_if_unchanged(seen, _, saved, _) {
    seen.bytes == @file.seen.bytes
      and saved.starts_with(seen.bytes else [])
      and saved.ends_with(@rows)
  }

  var bytes = copy @file.seen.bytes else []
  if bytes.last() is some(last) and last != '\n' { bytes.push('\n') }
  bytes.extend(@rows)
  @file.seen.replace_if_unchanged(@file.path, bytes) catch io.Error { reason: :changed, .. } {
    fail Outdated {}
  }
}

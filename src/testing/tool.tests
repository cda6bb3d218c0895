// Runs the real main on a simulated machine.
import server/scenarios { main_host, read_file, run_command }
import ../main

pub fn with_tool(scene: fn()) { scenarios.run(main.main, autostart: false, scene) }

// The command has to fail with these words, and change no file or folder.
pub fn expect_refusal(command: Str, exit_code: u8, words: Str) {
  before = main_host().edit_disk(disk => (copy disk.files, copy disk.folders))
  ran = run_command(command)
  expect ran.stderr.contains(words) and ran.exit_code == exit_code and ran.stdout == ""
  expect main_host().edit_disk(disk => disk.files == before.0 and disk.folders == before.1)
}

pub fn read_saved(path: Str) -> Text { read_file(path) else panic("{path} wasn't saved") }

// Helpers for the tests that run the real main on a simulated machine. Its one disk stands for both
// the card and the computer.
import server/scenarios { CommandResult, main_host, read_file_bytes, run_command, write_file }
import ./block { block_size }
import ./main
import ./record

// A test of four blocks. Two steps write its passes, and the third reports.
pub const command = "16K --file a.bin --record a.rec --seed 7"

pub const healthy = """
  Tested 4 blocks (16.0 KiB) in 2 passes, with seed 7.
  HEALTHY: every block read back as it was written.

  Largest sound stretch: 0-3, which is 4 blocks (16.0 KiB) from byte 0.
  Blocks and bytes count from the start of the file.

  """

pub const saved_line =
  "Saved report: this run tested no card. To test another, use a new --record.\n"

pub const saved_healthy = "{saved_line}{healthy}"
pub const deleted_line = "Deleted the test's file.\n"

pub fn with_tool(scene: fn()) { scenarios.run(main.main, autostart: false, scene) }

pub fn wrote(what: Str) -> CommandResult {
  stdout = "Wrote {what}. Unplug the card, plug it in again, and repeat this command.\n"
  CommandResult { exit_code: 4, stdout }
}

pub fn is_refusal(ran: CommandResult, words: Str) -> Bool {
  ran.exit_code == 2 and ran.stdout == "" and ran.stderr.contains(words)
}

pub fn take_steps(count: Int) {
  for _ in 0..count { expect run_command(command).exit_code == 4 }
}

pub fn expect_refusal(arguments: Str, words: Str) {
  before = files()
  ran = run_command(arguments)
  expect (arguments, ran.exit_code, ran.stdout) == (arguments, 2, "")
  expect ran.stderr.contains(words)
  expect files() == before
}

// The fake disk lists a file that has lost its name under a NUL, until it gets round to freeing it.
pub fn files() -> Map<Text, List<u8>> {
  var named = main_host().edit_disk(disk => copy disk.files)
  named.retain((name, _) => not name.has(0))
  named
}

pub fn contents_of(path: Str) -> List<u8> { read_file_bytes(path) else panic("no such file") }

// Inverts a bit of the block, as it's stored.
pub fn damage(address: Int) {
  var file = contents_of("a.bin")
  file[address * block_size + 100] ^= 1
  write_file("a.bin", file)
}

// What the next report begins with, going by the record.
pub fn notice() -> Text {
  saved = read_file_bytes("a.rec") else return ""
  if record.decoded(saved).survey.is_finished() { saved_line } else { "" }
}

// These run the real main on a simulated machine, whose disk stands for both the card and the
// computer.
import server/scenarios { CommandResult, read_file, read_file_bytes, run_command, write_file }
import ./main as tool

fn with_tool(scene: fn()) { scenarios.run(tool.main, autostart: false, scene) }

fn wrote(what: Str) -> CommandResult {
  stdout = "Wrote {what}. Unplug the card, plug it in again, and repeat this command.\n"
  CommandResult { exit_code: 4, stdout }
}

fn is_refusal(ran: CommandResult, words: Str) -> Bool {
  ran.exit_code == 2 and ran.stdout == "" and ran.stderr.contains(words)
}

const healthy = """
  Tested 4 blocks (16.0 KiB) in 2 passes, with seed 7.
  HEALTHY: every block read back as it was written.

  Largest sound stretch: 0-3, which is 4 blocks (16.0 KiB) from byte 0.
  Blocks and bytes count from the start of the file.

  """

test "two tests, a photo and a mix-up" with scenarios {
  stale = """
    Tested 4 blocks (16.0 KiB) in 2 passes, with seed 7.
    FAULTY: 4 blocks (16.0 KiB) failed.
    Pattern: every block from 0 on failed.

    Failed blocks:
      0-3  stale      still holds the data of pass 1

    Largest sound stretch: none.
    Blocks and bytes count from the start of the file.

    """
  with_tool(() => {
    write_file("photo.jpg", "the only copy of a wedding photo\n")
    expect is_refusal(run_command("16K --file photo.jpg --record a.rec --seed 7"), "exists")
    expect run_command("16K --file a.bin --record a.rec --seed 7") == wrote("pass 1 of 2")
    expect is_refusal(run_command("16K --file photo.jpg --record a.rec --seed 7"), "wrong card")
    expect run_command("16K --file a.bin --record a.rec --seed 7") == wrote("pass 2 of 2")
    expect run_command("16K --file b.bin --record b.rec --seed 7") == wrote("pass 1 of 2")
    expect run_command("16K --file b.bin --record a.rec --seed 7")
      == CommandResult { exit_code: 1, stdout: stale }
    expect run_command("16K --file b.bin --record b.rec") == wrote("pass 2 of 2")
    expect run_command("16K --file b.bin --record b.rec") == CommandResult { stdout: healthy }
    expect read_file("photo.jpg") == "the only copy of a wedding photo\n"
  })
}

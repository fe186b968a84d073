// What --clean deletes, what it spares, and what it says.
import sim
import server/scenarios {
  CommandResult, check_concurrent, main_host, power_loss, read_file, remove_file, run_command,
  write_file,
}
import ./tool {
  command, contents_of, deleted_line, expect_refusal, files, healthy, is_refusal, notice,
  saved_healthy, saved_line, take_steps, with_tool, wrote,
}

const clean_command = "{command} --clean"
const cleaned = "{healthy}{deleted_line}"
const saved_cleaned = "{saved_line}{cleaned}"

// Expects a healthy card's report, with no file changed and these words on standard error.
fn expect_kept(arguments: Str, words: Str) {
  before = files()
  ran = run_command(arguments)
  expect (arguments, ran.exit_code, ran.stdout) == (arguments, 0, saved_healthy)
  expect ran.stderr.contains("couldn't delete the test's file: ") and ran.stderr.contains(words)
  expect files() == before
}

test "--clean may be given at every step, and only the last one deletes" with scenarios {
  with_tool(() => {
    expect run_command(clean_command) == wrote("pass 1 of 2")
    expect run_command(clean_command) == wrote("pass 2 of 2")
    expect run_command(clean_command) == CommandResult { stdout: cleaned }
    expect files().keys() == ["a.rec"]
    expect run_command(clean_command) == CommandResult { stdout: saved_healthy }
  })
}

test "the next test can reuse the file's name, and be cleaned after its report" with scenarios {
  larger = """
    Tested 8 blocks (32.0 KiB) in 2 passes, with seed 8.
    HEALTHY: every block read back as it was written.

    Largest sound stretch: 0-7, which is 8 blocks (32.0 KiB) from byte 0.
    Blocks and bytes count from the start of the file.

    """
  with_tool(() => {
    take_steps(2)
    expect run_command(clean_command) == CommandResult { stdout: cleaned }

    next = "32K --file a.bin --record b.rec --seed 8"
    expect run_command("{next} --clean") == wrote("pass 1 of 2")
    expect run_command(next) == wrote("pass 2 of 2")
    expect run_command(next) == CommandResult { stdout: larger }
    expect run_command("{next} --clean")
      == CommandResult { stdout: "{saved_line}{larger}{deleted_line}" }
    expect not files().has("a.bin")
  })
}

test "the next card isn't called healthy without being tested" with scenarios {
  with_tool(() => {
    take_steps(2)
    expect run_command(clean_command) == CommandResult { stdout: cleaned }
    if each(false, true) { write_file("a.bin", "the next card's photo") }
    expect run_command(clean_command).stdout == saved_healthy
  })
}

test "a step that's refused deletes nothing" with scenarios {
  with_tool(() => {
    expect_refusal("16K --clean", "--clean needs --file and --record")
    take_steps(2)
    if each(false, true) { expect run_command(command).exit_code == 0 }
    expect_refusal("16K --file a.bin --clean", "together")
    expect_refusal("16K --record a.rec --clean", "together")
    expect_refusal("{clean_command} --passes 3", "doesn't match")
    expect_refusal("{clean_command} --dead 1", "simulated")
    expect_refusal("16K --file a.rec --record a.rec --clean", "same")
    expect_refusal("16K --file a.bin --record new.rec --clean", "exists")
  })
}

test "--clean deletes no file that has nothing of the test" with scenarios {
  with_tool(() => {
    take_steps(2)
    expect run_command(clean_command) == CommandResult { stdout: cleaned }

    // A later test has taken the name. Another has the same seed, but is at a later pass.
    expect run_command("16K --file a.bin --record b.rec --seed 8").exit_code == 4
    for _ in 0..3 {
      expect run_command("16K --file c.bin --record c.rec --seed 7 --passes 3").exit_code == 4
    }

    write_file("folder/photo.jpg", "the only copy of a wedding photo\n")
    write_file("empty", "")
    write_file("zeros", [u8(0); 16_384])
    for foreign in ["a.bin", "c.bin", "b.rec", "folder/photo.jpg", "empty", "zeros"] {
      expect_kept("16K --file {foreign} --record a.rec --clean", "has nothing of this test")
    }

    expect_kept("16K --file folder --record a.rec --clean", "ordinary")
  })
}

test "a file that can't be deleted doesn't hold up the report" with scenarios {
  with_tool(() => {
    take_steps(2)
    expect run_command(command).exit_code == 0
    main_host().edit_disk(disk => { disk.denied = ["a.bin"] })
    expect_kept(clean_command, "denied")
    main_host().edit_disk(disk => { disk.denied = [] })
    main_host().edit_disk(disk => { disk.failing_changes = [1] })  // The first is RECORD's flush.
    expect_kept(clean_command, "a.bin")
    expect run_command(clean_command) == CommandResult { stdout: saved_cleaned }
  })
}

test "after an error at any file operation, --clean says what became of the file" with scenarios {
  with_tool(() => {
    take_steps(2)
    expect run_command(command).exit_code == 0
    failing_call = each(0..50)
    main_host().edit_disk(disk => { disk.failing_calls = [failing_call] })
    ran = run_command(clean_command)
    was_reached = main_host().edit_disk(disk => disk.failing_calls.pop() is none)
    if failing_call == 49 { expect not was_reached }

    if ran.stdout == saved_cleaned {
      power_loss()
      expect ran == CommandResult { stdout: saved_cleaned } and not files().has("a.bin")
    } else if ran.stdout == saved_healthy {
      expect was_reached and ran.exit_code == 0 and ran.stderr.contains("couldn't delete")
    } else {
      expect was_reached and is_refusal(ran, "a.rec") and files().has("a.bin")
    }
  })
}

test "however the last step is interrupted, --clean never costs the report" with scenarios {
  with_tool(() => {
    take_steps(2)
    first = simulate(() => run_command(clean_command))
    if first.stdout.contains(deleted_line) { expect not files().has("a.bin") }

    stdout = notice() + (if files().has("a.bin") { cleaned } else { healthy })
    expect run_command(clean_command) == CommandResult { stdout }
    power_loss()
    expect run_command(command) == CommandResult { stdout: saved_healthy }
  })
}

test "--clean makes the record durable before it deletes the file on another disk" with scenarios {
  with_tool(() => {
    write_file("/card/photo.jpg", "a photo")
    main_host().edit_disk(disk => disk.mount("/card"))
    step = "16K --file /card/a.bin --record a.rec --seed 7"
    for _ in 0..2 { expect run_command(step).exit_code == 4 }

    _ = simulate(() => run_command(step))
    stdout = notice() + cleaned
    expect run_command("{step} --clean") == CommandResult { stdout }
    power_loss()
    expect run_command(step) == CommandResult { stdout: saved_healthy }
  })
}

test "of two runs with --clean at once, only one says that it deleted the file" with scenarios {
  with_tool(() => {
    take_steps(2)
    if each(false, true) { expect run_command(command).exit_code == 0 }
    check_concurrent(clean_command, clean_command, busy: ["another step is running"])
  })
}

test "--clean spares a photo that takes the file's name before the removal begins" with scenarios {
  with_tool(() => {
    take_steps(2)
    expect run_command(command).exit_code == 0
    own = contents_of("a.bin")
    var losses = 0
    for operation in 1..=50 {
      write_file("a.bin", own)
      (ran, swapped) = sim.pause_at_file_operation(
        operation,
        1m,
        () => run_command(clean_command),
        _ => {
          remove_file("a.bin")
          write_file("a.bin", "a photo")
        },
      )

      if operation == 50 { expect swapped is none }  // So no operation was left out.
      if swapped is not none and read_file("a.bin") != "a photo" { losses += 1 }
      expect ran.exit_code == 0 and (ran.stdout == saved_healthy) == (ran.stderr != "")
    }

    // No system can check a name and remove it at once. These are the last look at the open file,
    // and the removal's own three operations.
    expect losses <= 4
  })
}

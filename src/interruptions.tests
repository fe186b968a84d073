// Steps that are killed, meet an error, or overlap another.
import sim
import server/scenarios {
  CommandResult, check_concurrent, main_host, power_loss, read_file_bytes, remove_file, run_command,
  write_file,
}
import ./block { block_size }
import ./tool {
  command, contents_of, damage, expect_refusal, files, healthy, is_refusal, notice, take_steps,
  with_tool, wrote,
}

// How many file operations a later step takes before it reads block 0.
const operations_before_reading = 20

// A save flushes the file and then its folder. A step that writes saves the record twice, and
// flushes its four blocks in three batches. The first step also saves the test's file.
const syncs_per_save = 2
const syncs_in_second_step = 2 * syncs_per_save + 3
const syncs_in_first_step = syncs_in_second_step + syncs_per_save

// Returns the report without its notice. Only what has been flushed survives from one step to the
// next.
fn finish_test() -> CommandResult {
  for _ in 0..5 {
    first_line = notice()
    ran = run_command(command)
    stdout = ran.stdout.strip_prefix(first_line) else panic("a saved report has no notice")
    if ran.exit_code != 4 { return CommandResult { ..ran, stdout } }
    power_loss()
  }

  panic("too many steps")
}

// Runs a step in which these bytes read as zeros, until the file operation with this number. That
// one fails if `has_error`, and from then on every read is right. Returns none if it wasn't
// reached.
fn misread_until(step: Str, at: Int, size: Int, operation: Int, has_error: Bool) -> CommandResult? {
  (own, zeros) = (contents_of("a.bin"), List.filled(size, u8(0)))
  write_file("a.bin", concat([own[..at], zeros, own[at + size..]]))
  (ran, reached) = sim.pause_at_file_operation(
    operation,
    1m,
    () => run_command(step),
    _ => main_host().edit_disk(disk => {
      edit stored = disk.files.get("a.bin") else panic("no such file")
      if stored[at..at + size] == zeros { stored[at..at + size].copy_from(own[at..at + size]) }
      if has_error { disk.failing_calls = [0] }
    }),
  )

  if reached is none { none } else { ran }
}

// Kills, power cuts and failing disks.

test "however a step is interrupted, a healthy card is never faulted" with scenarios {
  with_tool(() => {
    take_steps(each(0..3))
    expect simulate(() => run_command(command)).exit_code != 1
    expect finish_test() == CommandResult { stdout: healthy }
  })
}

test "a healthy card isn't faulted if a flush fails, and the next try is interrupted"
    with scenarios {
  set_time_limit(120s)
  with_tool(() => {
    (steps, syncs) = each((0, syncs_in_first_step), (1, syncs_in_second_step))
    take_steps(steps)
    good_syncs = each(0..=syncs)
    main_host().edit_disk(disk => { disk.syncs_before_failure = good_syncs })
    expect run_command(command).exit_code == if good_syncs < syncs { 2 } else { 4 }
    main_host().edit_disk(disk => { disk.syncs_before_failure = none })

    expect simulate(() => run_command(command)).exit_code != 1
    expect finish_test() == CommandResult { stdout: healthy }
  })
}

test "however a step is interrupted, the damage that it was due to read is reported"
    with scenarios {
  with_tool(() => {
    // A wrong bit in pass 1 brings on the retests, so that each kind of step gets its turn.
    take_steps(1)
    damage(1)
    take_steps(each(0..4))
    file = contents_of("a.bin")
    write_file("a.bin", concat([file[..4096 + 512], [u8(0); 3584], file[8192..]]))

    _ = simulate(() => run_command(command))
    ran = finish_test()
    expect ran.exit_code == 1 and ran.stdout.contains("FAULTY: 1 block ")
    expect ran.stdout.contains("  1  torn       has 1 of 8 sectors from the latest write")
  })
}

test "however a step is interrupted, no other file is overwritten next" with scenarios {
  with_tool(() => {
    write_file("photo.jpg", "a photo")
    write_file("zeros", [u8(0); 16_384])
    take_steps(each(0, 1))
    _ = simulate(() => run_command(command))
    for other in ["photo.jpg", "zeros"] {
      before = contents_of(other)
      expect is_refusal(run_command("16K --file {other} --record a.rec"), "exists")
      expect contents_of(other) == before
    }
  })
}

// Errors.

test "an error at any file operation exits with 2, and isn't a finding" with scenarios {
  with_tool(() => {
    take_steps(each(0..3))
    failing_call = each(0..80)
    main_host().edit_disk(disk => { disk.failing_calls = [failing_call] })
    ran = run_command(command)
    was_reached = main_host().edit_disk(disk => disk.failing_calls.pop() is none)
    if failing_call == 79 { expect not was_reached }

    // The lookups that compare the two paths are allowed to fail.
    expect ran.exit_code is 0 | 4 or (was_reached and is_refusal(ran, "repeat this command"))
    expect finish_test() == CommandResult { stdout: healthy }
  })
}

test "a full card stops a step until there's room" with scenarios {
  with_tool(() => {
    main_host().edit_disk(disk => { disk.max_file_size = 8192 })
    for _ in 0..2 {
      expect is_refusal(run_command(command), "repeat this command")
    }

    main_host().edit_disk(disk => { disk.max_file_size = 16_384 })
    expect run_command(command) == wrote("pass 1 of 2")
    expect finish_test() == CommandResult { stdout: healthy }
  })
}

test "a first step that's carried on leaves bytes past its size alone" with scenarios {
  with_tool(() => {
    main_host().edit_disk(disk => { disk.max_file_size = 8192 })
    expect run_command(command).exit_code == 2
    main_host().edit_disk(disk => { disk.max_file_size = 20_000 })
    write_file("a.bin", concat([contents_of("a.bin")[..4096], [u8(0); 12_288], "and more"]))
    expect finish_test() == CommandResult { stdout: healthy }
    expect contents_of("a.bin")[16_384..] == "and more".bytes
  })
}

// Errors that follow a wrong read.

test "a block that read wrong before an error has failed" with scenarios {
  with_tool(() => {
    step = "1M --file a.bin --record a.rec"
    expect run_command(step) == wrote("pass 1 of 2")
    stopped =
      misread_until(step, block_size, block_size, operations_before_reading + 50, has_error: true)
    expect stopped is some(ran) and is_refusal(ran, "a.bin")
    expect run_command(step) == wrote("pass 2 of 2")
    last = run_command(step)
    expect last.exit_code == 1
      and last.stdout.lines()[5..7] == ["  1  lost       reads as blank", ""]
  })
}

test "an error after a wrong read changes nothing in the report, wherever it comes" with scenarios {
  with_tool(() => {
    steps = each(1..=4)
    size = each(block_size, 512, 8)  // Block 1 reads as lost, as torn, or with wrong bits.
    operation = each(operations_before_reading..=40)
    reports = [false, true].map(has_error => {
      remove_file("a.bin")
      remove_file("a.rec")
      take_steps(1)
      if steps > 2 {
        for address in 0..2 { damage(address) }  // This brings on the retests.
      }

      take_steps(steps - 1)
      _ = misread_until(command, block_size, size, operation, has_error)
      main_host().edit_disk(disk => { disk.failing_calls = [] })
      finish_test()
    })

    expect reports[1] == reports[0]
  })
}

test "a step warns of wrong reads that it can't save" with scenarios {
  with_tool(() => {
    take_steps(1)
    is_damaged = each(false, true)
    if is_damaged { damage(1) }
    main_host().edit_disk(disk => { disk.syncs_before_failure = 0 })
    ran = run_command(command)
    expect is_refusal(ran, "repeat this command")
    expect ran.stderr.contains("the card has read wrong") == is_damaged
  })
}

test "wrong reads don't count if an error comes before the file is traced" with scenarios {
  with_tool(() => {
    take_steps(each(1, 2))
    write_file("other.bin", List.filled(16_384, u8(9)))
    before = files()
    main_host().edit_disk(disk => { disk.failing_calls = [each(0..30)] })
    expect run_command("16K --file other.bin --record a.rec").exit_code == 2 and files() == before
  })
}

// Other steps that run at the same time.

test "two steps at once end as if they had taken turns" with scenarios {
  with_tool(() => {
    take_steps(each(0..3))
    check_concurrent(command, command, busy: ["another step is running", "already exists"])
  })
}

test "once a step has changed anything, no other gets in until it's done" with scenarios {
  with_tool(() => {
    take_steps(each(0, 1))
    start = files()
    operation = each(1..=80)
    (first, second) = sim.pause_at_file_operation(
      operation,
      1m,
      () => run_command(command),
      _ => if read_file_bytes("a.rec") != start.get("a.rec")
          or files().get("a.bin") != start.get("a.bin") {
        expect_refusal(command, "another step is running")
      },
    )

    if operation == 80 { expect second is none }  // So no operation was left out.
    expect first.exit_code == 4 and finish_test() == CommandResult { stdout: healthy }
  })
}

test "two cards can be tested at once, but not through one file" with scenarios {
  with_tool(() => {
    check_concurrent(command, "16K --file {each("a.bin", "b.bin")} --record b.rec --seed 8")
  })
}

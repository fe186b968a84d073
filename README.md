# cardtruth

Fills a memory card with 4 KiB blocks that identify themselves, reads them back, and says how the
card is faulty and which stretch of it is sound. The card is either one that's plugged in, or a
simulated one. A block follows from its address, pass and seed, and is sealed with a CRC-64, so no
reference copy is kept. Every second pass inverts every bit. The format is at the top of
src/block.stet.

    $ stet build -o tmp/cardtruth

## Testing a card that's plugged in
    cardtruth SIZE --file FILE --record RECORD [--clean]

The test goes through FILE, an ordinary file that it creates on the card. RECORD is a small file that
holds the progress and the findings, so keep it off the card. The computer's cache would answer for
the card, so the test goes in steps, and you unplug the card between them. A step can wait overnight.

1. Plug in the card, and see how much space is free on it. An empty card gets the fullest test. Choose
   a SIZE that's a little less, such as `29G` or `29500M`.
2. Make a folder on the card for FILE. Then if the card isn't mounted, the command fails, and doesn't
   test the computer's own disk.
3. Run the command. Neither file may exist yet. With `--clean`, the last step deletes FILE, so that
   the card has room for photos again.

       $ tmp/cardtruth 29G --file /media/card/test/blocks --record card.rec --clean
       Wrote pass 1 of 2. Unplug the card, plug it in again, and repeat this command.

4. Eject the card, unplug it, plug it in again, and repeat the command. If the card turns up at
   another path, change FILE to match.
5. Do that until you get a report, like the one in the next section. That takes three runs, or five
   if blocks with wrong bits need their two retests. Repeating the command then gives the report
   again, even without the card, under this line:

       Saved report: this run tested no card. To test another, use a new --record.

6. See that the report ends with `Deleted the test's file.` If you left `--clean` out of the last
   step, the card is still full, so repeat the command with it. RECORD and FILE's folder are kept, for
   you to delete when you're done with them.

`--passes N` adds passes. Each test draws its own seed, so that two cards can't be confused, unless
you give `--seed N`. Later steps take both from RECORD, and are refused if SIZE or either option
doesn't match it.

| Exit code | Meaning |
|-|-|
| 4 | A pass was written. Unplug the card, plug it in again, and repeat the command. |
| 0, 1 | The test is over, and the card is healthy (0) or faulty (1). |
| 2 | The step was refused and changed nothing, or it met an error. Standard error says why. |
| 3 | The step was taken, but its line or report couldn't be printed. |

An error, as from a full or pulled card, isn't a finding. After one, or if the program is killed, put
the cause right, unplug the card and plug it in again, and repeat the command. To start over, as with
a smaller SIZE, delete both files.

Blocks that read wrong before an error still count, even if they read right the next time. There are
two exceptions: nothing in FILE had been traced to this test yet, or RECORD can't be saved even at a
second try. Standard error warns of the second, and then you shouldn't trust a `HEALTHY`.

A step that's killed, as by Ctrl-C or a power cut, may forget every wrong read that it made, since it
only saves them once it has finished reading. The next step reads those blocks again, so lasting
damage is still found, but a block that only read wrong that once may be called sound.

If nothing in FILE can be traced to this test, the step is refused and FILE isn't touched. Either
it's the wrong card, or it's the right one and keeps nothing.

`--clean` deletes FILE whether the card is healthy or faulty, and if FILE is a link, it deletes the
file that it leads to. It does nothing on a step that writes, and isn't remembered. It never changes
the verdict or the exit code. If FILE can't be deleted, as on a locked card, or has nothing of this
test, the report comes without that last line, and standard error says why. If FILE is already gone,
or the card isn't plugged in, the line is just left out.

### Limits
- The program can't tell whether the card was unplugged. If it wasn't, a bad card may pass.
- Only the space that FILE takes is tested. A file system may limit that, as FAT32 does to just under
  4G.
- The file system chooses where that space lies. Blocks and bytes count from the start of FILE, so
  the stretch isn't a place on the card, and can't be used to partition it.
- A pass is written from the top down and flushed in batches, of 64M at most and ever smaller toward
  block 0. So a card that wraps keeps its first lap, and gets its real size as the stretch, however
  small that is. That takes a card that obeys a flush, and a FILE that lies on it in one piece and in
  order. ext4 placed the batches in reverse, which can cost the stretch part of one. A card that
  repeats one block may get one block less.
- A card that always gives an error at some block gets no report.
- `--clean` checks FILE just before it deletes it, but a file that takes its name in that instant
  would be deleted in its place.
- It has only been tried on ordinary files, and not on a real card. Devices are refused.

For a healthy card, memory and RECORD don't grow with SIZE. On a server's own disk, the three steps of
a 16G test took 21, 25 and 8 seconds, with 2 MB of memory and a RECORD of under 100 bytes.

Nor do they grow if every block has the same stuck bits. With one stuck in every byte, a 256M test
took 3 MB of memory and a RECORD of 33 KB, and up to 7 seconds a step. But findings that differ from
block to block have to fit in memory and in RECORD, and that isn't checked beforehand. With 512 stuck
bits at different places in each block, a 16M test took 130 MB and a RECORD of 17 MB, so a whole card
like that gets no verdict. A sector with over an eighth of its bits wrong is garbled, even if they're
stuck. So two stuck bits in every byte make findings of that kind too, since each block is then garbled
or not by chance.

A RECORD in an earlier version's format is refused, so that test has to start over.

## Testing a simulated card
    $ tmp/cardtruth 1G --real 64M --stuck-low 700=12
    Tested 262144 blocks (1.0 GiB) in 2 passes, with seed 1.
    FAULTY: 245761 blocks (960.0 MiB) failed.
    Pattern: addresses wrap around every 16384 blocks (64.0 MiB).

    Failed blocks:
      700           stuck      bit 12 stuck at 0
      16384-262143  misplaced  holds the data meant for 0-16383, over and over

    Largest sound stretch: 701-16383, which is 15683 blocks (61.3 MiB) from byte 2871296.
    Write nothing outside it, since that may overwrite what's inside.

The operand is the size that the card claims. The card is healthy unless options give it faults.
BLOCKS is a block or a range, such as `5` or `5-9`, and an option that takes it can be repeated.

| Option | The card | Reported as |
|-|-|-|
| `--real SIZE` | holds only this much, and wraps around | misplaced |
| with `--beyond repeat` | uses its last real block for the rest | misplaced |
| with `--beyond discard` | drops the rest | lost |
| `--alias BLOCKS=TO` | keeps these in the storage of the blocks from TO on | misplaced |
| `--dead BLOCKS` | ignores every write to these | lost |
| `--stale BLOCKS` | ignores every write but the first | stale |
| `--torn BLOCKS=N` | takes only N of 8 sectors, after the first write | torn |
| `--stuck-low BLOCKS=BIT`, `--stuck-high BLOCKS=BIT` | always reads this bit (0 to 32767) as 0, or as 1 | stuck |
| `--flip BLOCKS=BIT` | misreads this bit once | flipped |
| `--noise BLOCKS` | reads these as random bytes | garbled |

`--passes N` and `--seed N` change the test. The exit code is 0 for a healthy card, 1 for a faulty
one, 2 if the test couldn't start, and 3 if the report couldn't be written.

The card's real size has to fit in memory, but its claimed size needn't. On one core of a server, a
healthy 8G card took 9 seconds, and a 64G card that holds 4G took 27. The findings have to fit too,
and that isn't checked beforehand. They're usually small, but a report of 3 million lines took
500 MB, and wrong bits that differ from block to block cost as they do on a plugged-in card.

## What's proved
Of a whole simulated test, for any card that the simulator can be, and any passes and seed:
- In each pass, every address is read while that pass's block is the last one written to every
  address.
- A block has failed if any read of it differed from what was last written there, and only then.
  That includes a block with wrong bits, whatever its retest shows.
- A healthy card is never faulted, and all of it is recommended.
- An intact block that's read at the wrong address is on record, with the address it was meant for.
- The recommended stretch is on the card, had no wrong read, and has no two addresses recorded as
  sharing storage. No longer stretch was free of wrong reads.
- The report is made from the passes and seed that were run, and from what they found.
- Once a card is tested, the exit code is 3 if the report couldn't be written. Otherwise it's 1 if a
  block failed, and 0 if none did.

Of one step on a card that's plugged in, where a *round* is a pass or a retest:
- No block is written until the step has created FILE, or has read something that it traced to this
  test.
- A round is read back only if RECORD says that it was written, and RECORD only comes to say so after
  the writing and a flush have succeeded.
- Reading a round back covers all of its blocks, unless an error cuts it short. Either way, it marks
  those that read wrong, keeps the earlier marks, and adds no others. When the marks are turned into
  findings, just the marked blocks fail.
- A round that's waiting to be read is read before RECORD is saved, or else it stays waiting. RECORD
  is saved before any block is written. No save drops a mark that RECORD already had.
- If an error cuts short the reading of a traced FILE, its marks are saved, unless something else has
  replaced RECORD, or the step logs that it couldn't save them.
- Turning a record into bytes and back gives the same record.
- The exit code is 2 for a refusal or an error, with nothing printed on standard output. Otherwise
  it's 3 if the output was lost, 4 after writing, 1 for a report with findings, and 0 for one with
  none. Whether `--clean` manages to delete FILE makes no difference.
- If a run has neither read a round back nor written one, any report that it prints begins with
  `Saved report:`.
- `--clean` only deletes if you gave it on this run and the test is finished. First it reads
  something that it traces to this test, and flushes a folder.
- The deletion counts as done if this run's removal succeeded, and only then.

So a real card's verdict isn't proved from end to end, as a simulated card's is. These links are only
tested:
- That a whole round's new marks are saved in RECORD, and that the report is made from RECORD's marks.
- That each block goes to its own place in FILE and is read from there, that RECORD reaches the disk
  as given, and that a damaged RECORD is refused.
- That your other files are safe: what counts as traced, that the traced file is the one that's
  written or deleted, and that nothing but `--clean` deletes FILE.
- That the folder which `--clean` flushes is RECORD's, and that `Deleted the test's file.` is printed
  just when the deletion counts as done.
- That the steps add up to a whole test, whatever interrupts them.

Of the parts:
- A block that reads back unchanged is never diagnosed as faulty, and any other always is.
- Every block that's written passes its own seal and gives back its own label.
- Packing faults into ranges loses none, changes none and makes none up.
- The count of failed blocks has each of them once.
- The pattern is true of the findings. For a wrap, no two sound blocks are a whole number of laps
  apart, and most blocks past the first lap had the same data as their place in it. For a discard, no
  block past the last sound one was seen to share storage. The findings don't say which passes saw a
  blank, or whether misplaced data is this test's, so those two things are only tested.

The proofs start from the card's design, and stop at the findings, the count, the pattern and the
stretch. They cover runs that finish, and don't rule out a panic or running out of memory. That no
finding lies past the end of the card is checked on every run.

## What's only tested
On generated cards, which claim up to 240 blocks and have ranges of flaws that overlap, and on every
pair of kinds of flaw:
- What each fault is called, which bits are listed, and the retest that tells stuck from flipped.
  They're compared with a model that predicts them from the card's design (src/model.tests).
- The command line, the simulator's flaws and the printed report. The report is read back, and its
  count, ranges, sources, pattern, stretch and byte offset are compared with that model's. That a
  valid card is tested at all, and not refused, is part of this.
- That the pattern is true of the card itself, and that a repeat is named wherever the findings show
  it. So is a wrap or a discard, on a card with no alias. A card that wraps and has no flaws is named
  with its real size, in whatever order the blocks reach it.

On generated cards alone, a discard is named just where every read was blank, an earlier test's
leftovers aren't called a wrap, and random data is stored in the recommended stretch and read back.
Other tests check that a pair of passes sets every bit both ways, that a wrong bit breaks the seal,
and that a damaged label doesn't change a diagnosis, within the limit in NOTES.md. Packing neighbors'
wrong bits together gives the same findings as keeping each block's own. A few fixed cards are larger,
up to 8G.

For a card that's plugged in, on a simulated disk (src/step.tests):
- A file that reads as a generated card does gets that card's report, byte for byte. Both take their
  rounds by the same code.
- With a kill, a power cut or an error at the file operations of a step, a healthy card is never
  faulted, damage that was due to be read is reported, and no other file is overwritten.
- A block that reads wrong just once gets the same report, with or without an error at any later file
  operation.
- A card that wraps gets the simulator's findings and stretch, however the writes between two flushes
  are shuffled (src/file_card.tests).
- RECORD stays small, whichever bits are stuck in every block.
- Each refusal changes nothing, and two steps at once end as if they had taken turns.
- `--clean` deletes a healthy or faulty card's file, and adds its line to the same report. It spares
  other files, an interruption never costs the report, and of two runs at once only one has the line.

test/file.sh takes the built program through its steps on real files, up to 256M, and has
`--clean` follow links. test/stuck.sh gives it a stuck data line.

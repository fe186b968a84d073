# cardtruth

Some cheap memory cards hold far less than they claim, and silently lose the photos that don't fit.
cardtruth fills a card with 4 KiB blocks that it can recognize, reads them back, and says whether the
card is healthy. If it isn't, the report says which blocks failed and how, and gives the largest
stretch that tested sound.

## Before you test a card
- **Copy your photos off the card first.** Testing a fake may destroy them.
- **On FAT32, a fake that holds 4G or more can pass.** The test only covers the space that one file
  takes, and FAT32 keeps a file under 4G. Most cards of up to 32 GB come formatted that way.

## Try it on a folder
A test goes in steps, and you repeat one command until it prints a report. Here an ordinary folder
stands in for the card. `--seed 7` is only there so that your report matches this one.

    $ stet build -o tmp/cardtruth
    $ mkdir tmp/card
    $ tmp/cardtruth 1M --file tmp/card/blocks --record tmp/card.rec --seed 7 --clean
    Wrote pass 1 of 2. Unplug the card, plug it in again, and repeat this command.
    $ tmp/cardtruth 1M --file tmp/card/blocks --record tmp/card.rec --seed 7 --clean
    Wrote pass 2 of 2. Unplug the card, plug it in again, and repeat this command.
    $ tmp/cardtruth 1M --file tmp/card/blocks --record tmp/card.rec --seed 7 --clean
    Tested 256 blocks (1.0 MiB) in 2 passes, with seed 7.
    HEALTHY: every block read back as it was written.

    Largest sound stretch: 0-255, which is 256 blocks (1.0 MiB) from byte 0.
    Blocks and bytes count from the start of the file.
    Deleted the test's file.

## Test a real card
    cardtruth SIZE --file FILE --record RECORD [--clean]

The program creates FILE on the card, and each *pass* fills it with new blocks. RECORD is a small file
that keeps the test's progress, so put it on your computer. Neither may exist yet.

1. Plug in the card, and choose a SIZE a little under its free space, such as `29G` or `29500M`.
2. Make a folder on the card for FILE. Then if the card isn't mounted, the command fails, and doesn't
   test your computer's disk.
3. Run the command.
4. Eject the card, unplug it, plug it in again, and repeat the command. If you don't unplug it, the
   computer may answer from its own memory, and a bad card may pass. If the card turns up at another
   path, change FILE to match.
5. Go on until you get a report. That takes three runs, or five if some blocks need a retest.

With `--clean`, the last step deletes FILE and says so. If that line is missing, the card may still
be full, so repeat the command with `--clean`. Use a new RECORD for each card, since a finished one
only gives its old report again, under the words `Saved report`.

| Exit code | Meaning |
|-|-|
| 0 | The card is healthy. |
| 1 | The card is faulty. |
| 2 | The command was refused, or it met an error. Standard error says why. |
| 3 | The work was done, but its output couldn't be printed. |
| 4 | A pass was written. Unplug the card, plug it in again, and repeat the command. |

If a step meets an error or is killed, put the cause right, unplug the card, plug it in again, and
repeat the command. To start over, delete both files. If FILE has nothing of this test, the step is
refused: either it's the wrong card, or the card keeps nothing.

## See what a fake looks like
Without `--file`, the program tests a simulated card, which has the faults that you give it. This one
claims 1G, holds 64M, and has one stuck bit. `cardtruth --help` lists the other faults and options.

    $ tmp/cardtruth 1G --real 64M --stuck-low 700=12
    Tested 262144 blocks (1.0 GiB) in 2 passes, with seed 1.
    FAULTY: 245761 blocks (960.0 MiB) failed.
    Pattern: addresses wrap around every 16384 blocks (64.0 MiB).

    Failed blocks:
      700           stuck      bit 12 stuck at 0
      16384-262143  misplaced  holds the data meant for 0-16383, over and over

    Largest sound stretch: 701-16383, which is 15683 blocks (61.3 MiB) from byte 2871296.
    Write nothing outside it, since that may overwrite what's inside.

## Limits
- The program has only been tried on ordinary files, and never on a real card.
- Blocks count from the start of FILE, so you can't use the stretch to partition a card.
- Two tests with one `--seed` can damage each other, and fault a healthy card. Leave it out, and each
  test of a real card draws its own.
- An earlier test's leftovers may be reported as misplaced.
- A card that always gives an error at some block gets no report.
- A block that reads wrong only once can be forgotten if the step is killed, if an error comes before
  FILE has been recognized, or if RECORD can't be saved. Standard error warns of the last, and then
  you shouldn't trust a `HEALTHY`. Lasting damage is found when the step is repeated.
- The findings have to fit in memory and in RECORD. They're usually small, but a large card whose
  blocks all fail differently may get no verdict. A simulated card's real size has to fit in memory.
- A 512-byte sector with over an eighth of its bits wrong is called garbled, even if they're stuck. So
  with two stuck data lines, each block is garbled or not by chance, and the findings grow with SIZE.
  They also grow on a card that both wraps and has a stuck data line: a 64M card that holds 16M gets
  3,000 lines.
- With very many findings, the report's time can grow as their square.
- An absurd SIZE, such as `8388607T` with `--file`, panics.

NOTES.md has the finer rules.

## What's proved
The compiler proves these for every run that finishes. They don't rule out a panic or running out of
memory. That no finding lies past the end of the card isn't proved, but is checked on every run.

For a simulated card:
- A healthy card is never faulted, and all of it is recommended.
- Each pass writes every block before it reads them all back. A block fails if any read of it differed
  from what was written there, and only then.
- An intact block at the wrong address is among the findings, with the address it was meant for.
- The recommended stretch had no wrong read, and has no two addresses that were found to share
  storage. No longer stretch was free of wrong reads.
- The count of failed blocks and the pattern agree with the findings. So does the exit code, unless
  the report couldn't be printed.

For a real card, the count, the pattern and the stretch are worked out by the same proved code. The
rest is proved one step at a time, and not from the first step to the verdict:
- A step writes no block until it has created FILE, or recognized this test's data in it.
- A pass is only read back once RECORD says that it was written, and RECORD only comes to say so after
  the writing has been flushed.
- Unless an error stops it, a step reads every block that's due. It notes those that read wrong and no
  others, and no save of RECORD drops one that was there. In the end, just the noted blocks fail.
- If an error stops the reading after FILE was recognized, the step saves what it noted, unless
  something else has replaced RECORD, or it warns that it couldn't.
- `--clean` deletes nothing unless you gave it on this run, the test is finished, and it has
  recognized this test's data.
- A step that's refused or meets an error exits with 2, and prints no report. Any other's exit code
  follows the table, going by its findings, whether or not `--clean` manages to delete FILE.
- A report from a run that neither checked nor wrote a pass begins with `Saved report:`.

## What's only tested
- The name of each fault, the bits that it lists and the printed report are compared with a separate
  model, on generated cards of up to 240 blocks. A few fixed cards go up to 8G. The command line and
  the simulator's faults are tested along with them.
- Tests check that the pattern is true of the card itself, that a wrap is named in whatever order the
  blocks reach the card, and that an earlier test's leftovers aren't called a wrap. They also check
  that a card is only said to lose all that's written where every read was blank.
- A file that reads as a simulated card does is tested to get the same report. That covers putting
  each block in its place, saving a step's wrong reads, and making the report from RECORD.
- On a simulated disk, steps meet kills, power cuts, errors and each other. A healthy card is never
  faulted there, and damage that was due to be read is reported.
- The safety of your other files rests on tests. They cover how this test's data is recognized, that
  the recognized file is the one that's written or deleted, and what `--clean` says that it did.
- Tests check that a damaged RECORD is refused, that the previous version's can be carried on, and
  that RECORD stays small when every block has the same stuck bits.

To check all of this, run `stet prove --thorough` and `stet test --thorough --scripts`.

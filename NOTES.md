# Notes

## Rules that must always hold
1. A healthy card is never faulted, and a block that comes back different, even by one bit, is never
   called sound. No error or interruption changes that. An error alone isn't a fault, and damage that
   a step was due to read is never written over or deleted before it's on record. README.md gives the
   only cases in which a step can't keep what it read.
2. An intact block found at the wrong address is reported with the address it was meant for.
3. The recommended stretch has no failed block, and no two addresses seen to share storage, so what's
   stored there comes back. No stretch that tested sound is longer.
4. Stale data, wrapped addresses, torn blocks and stuck bits are each called by their own name, within
   the limits below, and the pattern that's named is true of the card.
5. The same reads from a file give the same findings and stretch as they would on a simulated card.
6. A file that holds nothing of this test is never overwritten or deleted, and a refused step leaves
   no file changed or created.
7. `--clean` never changes a test's findings, stretch or verdict, and `Deleted the test's file.` is
   printed only by a run that deleted the file.
8. An old report never passes for a new one.

## Other rules
### The test
- K, M, G and T are powers of 1,024, with or without a B, and a size is a whole number of blocks.
- There are at least two passes, since one can't show stale data or try each bit both ways.
  Every second pass inverts every bit, and `--passes` adds more.
- Blocks are written from the top down, so of addresses that share storage, the lowest tests sound.
  The rule on flushes, below, says how far that holds through a file.
- Blocks with wrong bits get two extra passes. A bit is stuck if it's wrong the same way there too,
  and flipped if not.

### The report
- A block that fails in any pass has failed. The report lists every finding, however long that makes
  it, so a block that fails in several ways has a line for each.
- A read gets one diagnosis, and where the data came from outranks wrong bits. So in a block that's
  also misplaced, stale, torn or lost, a stuck bit may be called flipped, or not be listed.
- A block is garbled if a sector can't be traced to a write. Wrong bits in a label only prevent that
  for another address's block, and only if the address has two or more wrong at each end that holds it.
- The pattern is a wrap only if most addresses past the first lap were seen, in any pass, to share
  storage with their place in that lap: both had the data of one address, of whichever lap. And no
  two sound blocks may be a whole number of laps apart, nor may a sound block's place have kept
  another lap's data. Each address that held another test's misplaced block takes one from the count.
- The pattern is a discard only from where every read was blank, in every pass, and only if no address
  past the last sound block was seen to share storage.
- A fake that has other flaws too may only be said to fail from some block on, as when half its real
  blocks are dead or garbled, or it has a large alias.
- The stretch may hold one of two addresses that share storage: the one that kept its own data in
  every pass. It's then only safe while nothing is written outside it, and the report says so. Of two
  equally long sound stretches, the lower is recommended.

### A simulated card
- `--beyond repeat` uses the last real block for the rest, and `--beyond discard` drops the rest.
  Neither does anything unless `--real` is less than the claimed size.
- A wrap, a repeat and `--alias` are reported as misplaced, a discard and `--dead` as lost, `--flip` as
  flipped and `--noise` as garbled. The other flaws keep their names. A BIT is from 0 to 32767.
- A flaw belongs to a block's storage, and an alias is followed once. So with `--alias 5=7 --dead 5`,
  block 5 works.
- Where flaws overlap, the first `--alias` and the fewest `--torn` sectors win, and `--stuck-high`
  outranks `--stuck-low`.

### A card that's plugged in
- FILE can be *traced* to this test if one sector in its first SIZE bytes is a copy, with at most an
  eighth of its bits wrong, of a block with this test's seed, an address within SIZE, and a pass that
  the test has reached. That goes for a retest too, though it only checks the blocks with wrong bits.
- FILE is created with block 0 in it, so that even an interrupted first step can trace it. If its
  folder is missing then, or its name is invalid, no RECORD is left behind.
- A step that was stopped while it read is carried on by reading all of that round again, and wrong
  reads that are on record stay there. One that was stopped while it wrote is carried on by writing all
  of that pass again, with nothing read back. FILE still has to be traceable, but until pass 1 has been
  written, a missing FILE is created again.
- A pass is flushed in batches, of 64M at most and ever smaller toward block 0, so a card that wraps
  gets its real size as the stretch. That takes a card that obeys a flush, and a FILE that lies on it
  in one piece and in order. ext4 placed the batches in reverse, which can cost the stretch part of
  one. Other addresses that share storage may be flushed together, and then any one of them may test
  sound, or none. So a card that repeats one block may get one block less.
- Later steps take the passes and the seed from RECORD, and are refused if SIZE, `--passes` or `--seed`
  doesn't match it. A RECORD that's damaged or in the first format is refused too.
- After an error, a step tries once more to save its wrong reads, and only warns if that fails.
- Memory and RECORD don't grow with SIZE for a healthy card, or if every block has the same stuck bits,
  within README.md's limits.
- Either path may be a link to an ordinary file. Devices are refused.
- A report counts as saved once RECORD says that the test is over, even if the last step was stopped
  before it printed it. It's then given even without the card, and asks nothing of FILE but that it
  isn't RECORD. A refused run prints no report, and so no `Saved report` line.
- `--clean` does nothing on a step that writes, and isn't remembered. Once the test is over, it deletes
  all of FILE, even bytes past SIZE, whatever the verdict and even if the report can't be printed. For
  a link, it deletes the file that the link leads to. It keeps the link, RECORD and FILE's folder.
  - FILE has to be an ordinary file that can be traced as it could at the last step, so one that has
    lost every trace has to be deleted by hand. It's checked just before it's deleted, but a file that
    takes its name in that instant would go in its place.
  - If FILE is spared, can't be deleted, or its deletion can't be flushed, the report comes without the
    last line, and standard error says why. If FILE is already gone, the link leads nowhere or the card
    isn't plugged in, the line is just left out. The exit code is the same in every case.

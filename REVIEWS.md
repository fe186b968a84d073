# Reviews

## 2027-01-08, of commit 1619f0d
Tried on the built program, with ordinary files standing in for a card:
- 4,000 random simulated cards against a separate model. Failed blocks, stretch and exit code agreed.
- 150 tests with `--clean`, with steps killed at random and up to three at once. Each got the right
  verdict, left only RECORD, and printed the deletion line at most once.
- Odd sizes and names, links of each kind, a FILE or RECORD that's cut short or swapped for an older
  copy, closed output, a stuck bit in every block, and faulty files of up to 16G.

No real card or locked card was tried. Nothing below makes the stretch wrong.

### Bugs
**1. The report on a fake card with many findings takes minutes, and grows as the square of its size.**
Run `cardtruth 16G --file f --record r` three times. After each of the first two, make `f` read as a
4G card that repeats its last block, and returns a blank for a tenth of the addresses past it:

    import os, random
    f, real, rnd = os.open("f", os.O_RDWR), 4 * 262144, random.Random(1)
    last = os.pread(f, 4096, (real - 1) * 4096)
    for a in range(real, os.fstat(f).st_size // 4096):
        os.pwrite(f, bytes(4096) if rnd.random() < 0.1 else last, a * 4096)

The report should come in seconds, as it does for a card that wraps: at 4G, with the same blanks and
as many lines, that report took 0.1 s and this one 10.5 s. At 16G the last step took 401 s, with
nothing printed meanwhile, and asking for the report again, with `f` gone, took another 365 s.

It's worse if each address past the real size holds a random real block, as with
`os.pread(f, 4096, rnd.randrange(real) * 4096)`. With a quarter of the card real, the last step took
8 s at 512M, 32 s at 1G and 1,007 s at 4G. At that rate README.md's 29G card would take many hours.
(Other jobs shared the machine, so the times are rough.)

**2. An earlier test's leftovers are called a wrap.** A card that has been tested before still holds
those blocks, and shows them wherever it now ignores writes.

    cardtruth 4M --file old --record old.rec        # twice
    cardtruth 1M --file f --record r                # three times, and after each of the first two:
    dd if=old of=f bs=4096 count=128 seek=128 conv=notrunc

Blocks 128-255 hold data with another seed, and no two addresses share storage. So by rule 7 in
NOTES.md the pattern can't be a wrap, and "every block from 128 on failed" would be true. The program
says `Pattern: addresses wrap around every 128 blocks (512.0 KiB).`, and never mentions another test.
With `skip=600` added, it says `holds the data meant for 600-727` of a test that has 256 blocks.

**3. An absurd SIZE panics (minor).** `cardtruth 8388607T --file f --record r` should exit with 2, as
`8388608T` does. It prints a stack trace (`stopped: Requires at src/file_card.stet:35`), and exits
with 101.

### For the owner to decide
These are as README.md or NOTES.md describes them, but could hurt an operator.
- **The next card is called healthy without being tested.** Finish a healthy card with `--clean`, plug
  in another, and run the same command. RECORD was kept, so it prints `HEALTHY` and exits with 0,
  with nothing on standard error. Only the missing last line differs, and nothing says that the report
  is an old one. An operator with a stack of cards is likely to do this. Should a repeated report say
  that no card was read?
- **Two tests with one `--seed` damage each other.** With two cards at pass 1 and `--seed 7`, one step
  on the wrong card was accepted. That card's own test was then refused, and the other, healthy card
  was reported `FAULTY` in every block. A finished 64K test's `--clean` also deleted the FILE of a
  running 1M test with that seed and name. Should `--seed` be refused with `--file`, or warn?
- **The worst card gets no verdict.** If FILE comes back empty, the step exits with 2, as for the wrong
  card, and never says `FAULTY`.
- **A card that's never unplugged may pass,** since the cache answers for it, and the report doesn't
  warn of that. Three runs in a row are accepted.

## 2027-01-08, second review, of commit 83ef8f3
The code is as it was for the review above, so those findings stand. Tried on the built program, with
ordinary files standing in for a card:
- 4,092 tests with `--clean` in which `strace` gave one system call an I/O error, a full disk, a kill
  or a Ctrl-C, through every step of a healthy and a faulty card. Each ended with the right report,
  and left only RECORD.
- 5,000 files damaged at random between steps, with 2 to 5 passes. In the 4,240 that got a report, the
  failed blocks, their sources, the stretch and the exit code agreed with a separate model. The rest
  were refused as the wrong card, as happens when nothing of the test is left.
- The order in which blocks reach the disk, ten kinds of content past a fake's real size, a flush
  that takes 70 s, a slow reader of the report, a deletion that fails, and more ways to write SIZE.

No real card or FAT file system was tried. Nothing below puts a failed block in the stretch.

### Bugs
**1. A plugged-in card that wraps isn't said to wrap, and may get no stretch.** NOTES.md says that
blocks are written from the top down, so that the lowest address tests sound. They don't reach the
disk that way. Watching with `FIEMAP` and `cachestat` on ext4, a 1G pass arrived from the bottom up,
and a 16G pass in rising batches whose bounds differed between the passes. So on a 1G card that holds
256M, the last lap is the one that's kept:

    cardtruth 1G --file f --record r        # three times, and after each of the first two:
    for i in 0 1 2; do dd if=f of=f bs=256M count=1 skip=3 seek=$i conv=notrunc; done

The pattern should be `addresses wrap around every 65536 blocks`, as it is for `1G --real 256M`
(rules 6 and 7). The program says `Pattern: scattered faults.`, above a single finding that covers
three quarters of the card. Replaying each pass's measured order on larger wrapping cards gave these,
which vary from run to run:

| Claims | Holds | Pattern | Stretch |
|-|-|-|-|
| 8G | 2G | every block from 921600 on failed | 2.0 GiB |
| 16G | 4G | every block from 1048576 on failed | 3.1 GiB |
| 16G | 256M | every block from 0 on failed | none |

**2. A plugged-in card with a stuck data line takes about 100 times its size in memory.** Run
`cardtruth 64M --file f --record r` five times. After each of the first four, set bit 0 of every byte:

    f = open("f", "r+b"); d = f.read().translate(bytes(b | 1 for b in range(256))); f.seek(0); f.write(d)

The report is right, and has one finding, so it should need little memory. The last step took 6.8 GB,
and RECORD was 1.2 GB. At 16M they were a quarter of that. At that rate a 256M card would exhaust this
24 GB machine before its verdict, and a 29G card's second step would need nearly 1 TB. (Those weren't
run.) README.md warns that findings have to fit in memory, but only under the simulated card.

**3. Blocks that were blank in just one pass are said to lose everything (minor).**

    cardtruth 1M --file f --record r
    truncate -s 512K f                      # as if the file was cut short when the card was pulled
    cardtruth 1M --file f --record r        # twice

Blocks 128-255 read back intact in pass 2, so by rule 7 the pattern can't be a discard, and "every
block from 128 on failed" would be true. The program says `Pattern: all that's written from block 128
on is lost.`, just as it does for a fake that holds 512K.

### For the owner to decide
These are as README.md or NOTES.md describes them, but could hurt an operator.
- **A card that gave an error can still be called healthy.** At the second step of a 1M test, block 1
  read wrong, and a later read gave an I/O error. When the step was repeated, every read was right.
  The test ended with `HEALTHY: every block read back as it was written.` and exit code 0, though rule
  2 says that a block that came back different is never called sound. Should the report mention
  errors, and keep what was seen before one?
- **A card that's known to be faulty may never be called so.** The second step read three quarters of
  a card as lost and saved that in RECORD, and then every write gave an I/O error. Each repeat exits
  with 2 and says `Put that right, and repeat this command`. Nothing shows the findings, and `--clean`
  leaves FILE. Should there be a report of what's known so far?
- **FAT32 limits the test to under 4G, and the report doesn't say that the rest is untested.** Cards of
  up to 32 GB usually come with FAT32, so README.md's `29G` can't be run on them. A 32G fake that holds
  8G would pass the largest test that can, as `HEALTHY`. (This and the next weren't tried.)
- **Testing a fake may destroy the photos that are already on it,** since writes past its real size
  land on other storage. README.md only says that an empty card gets the fullest test. Should it tell
  the operator to copy everything off first?

# Reviews

## 2027-01-08, of commit 1619f0d
Tried on the built program, with ordinary files standing in for a card:
- 4,000 random simulated cards against a separate model. Failed blocks, stretch and exit code agreed.
- 150 tests with `--clean`, with steps killed at random and up to three at once. Each got the right
  verdict, left only RECORD, and printed the deletion line at most once.
- Odd sizes and names, links of each kind, a FILE or RECORD that's cut short or swapped for an older
  copy, closed output, a stuck bit in every block, and faulty files of up to 16G.

No real card or locked card was tried. Nothing below makes the stretch wrong.

### Bugs
**1. The report on a fake card with many findings takes minutes, and grows as the square of its size.**
Run `cardtruth 16G --file f --record r` three times. After each of the first two, make `f` read as a
4G card that repeats its last block, and returns a blank for a tenth of the addresses past it:

    import os, random
    f, real, rnd = os.open("f", os.O_RDWR), 4 * 262144, random.Random(1)
    last = os.pread(f, 4096, (real - 1) * 4096)
    for a in range(real, os.fstat(f).st_size // 4096):
        os.pwrite(f, bytes(4096) if rnd.random() < 0.1 else last, a * 4096)

The report should come in seconds, as it does for a card that wraps: at 4G, with the same blanks and
as many lines, that report took 0.1 s and this one 10.5 s. At 16G the last step took 401 s, with
nothing printed meanwhile, and asking for the report again, with `f` gone, took another 365 s.

It's worse if each address past the real size holds a random real block, as with
`os.pread(f, 4096, rnd.randrange(real) * 4096)`. With a quarter of the card real, the last step took
8 s at 512M, 32 s at 1G and 1,007 s at 4G. At that rate README.md's 29G card would take many hours.
(Other jobs shared the machine, so the times are rough.)

**2. An earlier test's leftovers are called a wrap.** A card that has been tested before still holds
those blocks, and shows them wherever it now ignores writes.

    cardtruth 4M --file old --record old.rec        # twice
    cardtruth 1M --file f --record r                # three times, and after each of the first two:
    dd if=old of=f bs=4096 count=128 seek=128 conv=notrunc

Blocks 128-255 hold data with another seed, and no two addresses share storage. So by rule 7 in
NOTES.md the pattern can't be a wrap, and "every block from 128 on failed" would be true. The program
says `Pattern: addresses wrap around every 128 blocks (512.0 KiB).`, and never mentions another test.
With `skip=600` added, it says `holds the data meant for 600-727` of a test that has 256 blocks.

**3. An absurd SIZE panics (minor).** `cardtruth 8388607T --file f --record r` should exit with 2, as
`8388608T` does. It prints a stack trace (`stopped: Requires at src/file_card.stet:35`), and exits
with 101.

### For the owner to decide
These are as README.md or NOTES.md describes them, but could hurt an operator.
- **The next card is called healthy without being tested.** Finish a healthy card with `--clean`, plug
  in another, and run the same command. RECORD was kept, so it prints `HEALTHY` and exits with 0,
  with nothing on standard error. Only the missing last line differs, and nothing says that the report
  is an old one. An operator with a stack of cards is likely to do this. Should a repeated report say
  that no card was read?
- **Two tests with one `--seed` damage each other.** With two cards at pass 1 and `--seed 7`, one step
  on the wrong card was accepted. That card's own test was then refused, and the other, healthy card
  was reported `FAULTY` in every block. A finished 64K test's `--clean` also deleted the FILE of a
  running 1M test with that seed and name. Should `--seed` be refused with `--file`, or warn?
- **The worst card gets no verdict.** If FILE comes back empty, the step exits with 2, as for the wrong
  card, and never says `FAULTY`.
- **A card that's never unplugged may pass,** since the cache answers for it, and the report doesn't
  warn of that. Three runs in a row are accepted.

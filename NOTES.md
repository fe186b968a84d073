# Notes

## Open questions
- **May the recommended stretch hold one of two addresses that share storage?** SPEC.md rules out
  two, so one is allowed: the one that kept its own data in every pass. Otherwise a card that wraps
  would have no stretch at all. The stretch is then only safe while nothing is written outside it,
  and the report says so.
- **Where does the simulated card come from?** SPEC.md doesn't say. The command line describes it,
  and it lives in memory for one run. No file or real device is touched.
- **Should a stuck bit be named in a block that's also torn, stale, misplaced or lost?** Today the
  block fails for its other fault, and the bit is called flipped (`64K --torn 5=3 --stuck-high
  5=100`) or isn't listed (with `--stuck-low`). Naming it would take several diagnoses of one read.
- **Should a badly damaged fake still be said to wrap?** Today it's only said to fail from some block
  on if half its real blocks are dead or garbled (`1G --real 64M --dead 0-9000`), or are stale. A
  large alias can do the same even though most addresses wrap (`1G --real 64M --alias
  10000-16383=0`). The alternative is to guess a wrap from less evidence.
- **Should a long report be cut short?** Today it lists every finding, and holds them all in memory.
  A dead block on a card that wraps adds lines for each lap, so `16G --real 16K --dead 1` prints 3
  million. A limit would have to leave out some misplaced blocks, which SPEC.md says are reported.

## Rules that must always hold
1. A healthy card is never faulted.
2. A block that comes back different from what was written, even by one bit, is never called sound.
3. An intact block found at the wrong address is reported with the address it was meant for.
4. The recommended stretch has no failed block, and no two addresses seen to share storage. What I
   store there, I get back.
5. No stretch that tested sound is longer than the recommended one.
6. Stale data, wrapped addresses, torn blocks and stuck bits are each called by their own name,
   within the limits below for a block with several faults.
7. The pattern that's named is true of the card.

## Other rules
- K, M, G and T are powers of 1,024, with or without a B, and a size is a whole number of blocks.
- There are at least two passes, since one can't show stale data or try each bit both ways.
- Blocks are written from the top down, so of addresses that share storage, the lowest tests sound.
- A block that fails in any pass has failed. One that fails in several ways has a line for each.
- Of two equally long sound stretches, the lower is recommended.
- Blocks with wrong bits get two extra passes. A bit is stuck if it's wrong the same way there too,
  and flipped if not.
- A read gets one diagnosis, and where the data came from outranks wrong bits. So in a block that's
  also misplaced, stale, torn or lost, a stuck bit may be called flipped, or not be listed.
- A block is garbled if a sector has over an eighth of its bits wrong, or can't be traced to a write.
  Wrong bits in a label only prevent that for another address's block, and only if the address has
  two or more wrong at each end that holds it.
- The pattern is a wrap only if most addresses past the wrap hold the data meant for their place in
  the first lap. That lap has every sound block, and every one whose data was found further on.
- The pattern is a discard only if no address past the last sound block was seen to share storage.
- A fake that has other flaws too may only be said to fail from some block on.
- A flaw belongs to a block's storage, and an alias is followed once. So with `--alias 5=7 --dead 5`,
  block 5 works.
- `--beyond` does nothing unless `--real` is less than the claimed size.
- Where flaws overlap, the first `--alias` and the fewest `--torn` sectors win, and `--stuck-high`
  outranks `--stuck-low`.

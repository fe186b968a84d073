# Notes

## Open questions
- Should a sector with over an eighth of its bits stuck still be called stuck? With two stuck data
  lines, each block is garbled or not by chance, so the findings grow with SIZE though every block has
  the same stuck bits. The ticket wants no growth there, but also the same report, and the report wins.

## Rules that must always hold
1. A healthy card is never faulted.
2. A block that comes back different from what was written, even by one bit, is never called sound.
3. An intact block found at the wrong address is reported with the address it was meant for.
4. The recommended stretch has no failed block, and no two addresses seen to share storage. What I
   store there, I get back.
5. No stretch that tested sound is longer than the recommended one.
6. Stale data, wrapped addresses, torn blocks and stuck bits are each called by their own name,
   within the limits below for a block with several faults.
7. The pattern that's named is true of the card.
8. A file that holds nothing of this test is never overwritten or deleted.
9. However the steps are interrupted, a healthy card is never faulted, and damage that a step was due
   to read is never written over or deleted before it's on record.
10. The same reads from a file give the same findings and stretch as they would on a simulated card.
11. A refused step leaves no file changed or created.
12. A test's findings, stretch and verdict are the same with `--clean` as without it.
13. `Deleted the test's file.` is printed only by a run that deleted the file.
14. An old report never passes for a new one.
15. A block of this test that read wrong is never called sound because of an error, and an error
    alone never faults a card. README.md gives the two cases in which a step can't keep its reads.

## Other rules
- K, M, G and T are powers of 1,024, with or without a B, and a size is a whole number of blocks.
- There are at least two passes, since one can't show stale data or try each bit both ways.
- Blocks are written from the top down, so of addresses that share storage, the lowest tests sound.
  Through a file, that holds for a card that wraps. Other addresses that share storage may be flushed
  together, and then any one of them may test sound, or none.
- A block that fails in any pass has failed. One that fails in several ways has a line for each.
- The stretch may hold one of two addresses that share storage: the one that kept its own data in
  every pass. It's then only safe while nothing is written outside it, and the report says so.
- Of two equally long sound stretches, the lower is recommended.
- Blocks with wrong bits get two extra passes. A bit is stuck if it's wrong the same way there too,
  and flipped if not.
- A read gets one diagnosis, and where the data came from outranks wrong bits. So in a block that's
  also misplaced, stale, torn or lost, a stuck bit may be called flipped, or not be listed.
- A block is garbled if a sector has over an eighth of its bits wrong, or can't be traced to a write.
  Wrong bits in a label only prevent that for another address's block, and only if the address has
  two or more wrong at each end that holds it.
- The pattern is a wrap only if most addresses past the first lap were seen, in any pass, to share
  storage with their place in that lap: both had the data of one address, of whichever lap. And no
  two sound blocks may be a whole number of laps apart, nor may a sound block's place have kept
  another lap's data. Each address that held another test's misplaced block takes one from the count.
- The pattern is a discard only from where every read was blank, in every pass, and only if no address
  past the last sound block was seen to share storage.
- A fake that has other flaws too may only be said to fail from some block on, as when half its real
  blocks are dead or garbled, or it has a large alias.
- A report lists every finding, however long that makes it.
- A flaw belongs to a block's storage, and an alias is followed once. So with `--alias 5=7 --dead 5`,
  block 5 works.
- `--beyond` does nothing unless `--real` is less than the claimed size.
- Where flaws overlap, the first `--alias` and the fewest `--torn` sectors win, and `--stuck-high`
  outranks `--stuck-low`.

## Other rules for a card that's plugged in
- FILE can be traced to this test if one sector in its first SIZE bytes is a copy, with at most an
  eighth of its bits wrong, of a block with this test's seed, an address within SIZE, and a pass that
  the test has reached. So two tests that are given the same `--seed` can be confused.
- A retest only reads the blocks with wrong bits, but any part of FILE can show that it's the right
  card.
- A step that was stopped while it read is carried on by reading all of that round again. Wrong reads
  that are on record stay there, however the block reads then.
- A step that was stopped while it wrote is carried on by writing all of that pass again, with
  nothing read back. FILE still has to be traceable. Until pass 1 has been written, a missing FILE is
  created again.
- FILE is created with block 0 in it, so that even an interrupted first step can trace it.
- If FILE's folder is missing at the first step, or its name is invalid, no RECORD is left behind.
- Either path may be a link to an ordinary file.
- Once the test is finished, the report asks nothing of FILE but that it isn't RECORD. `--clean` only
  deletes an ordinary file that can be traced as it could at the last step. It deletes all of it, even
  bytes past SIZE. If a card loses every trace of the test, FILE has to be deleted by hand.
- A report counts as saved once RECORD says that the test is over, even if the last step was stopped
  before it printed it. A refused run prints no report, and so no `Saved report` line.
- A link that FILE names is left in place by `--clean`. One that leads nowhere counts as a FILE that's
  already gone, and so does a card that isn't plugged in. Standard error says nothing of those.
- If FILE was deleted but that couldn't be flushed to the card, it counts as not deleted.
- A step whose line or report can't be printed exits with 3. The step still counts, and `--clean`
  still deletes FILE.

# Notes

## Open questions
- **May the recommended stretch hold one of two addresses that share storage?** SPEC.md rules out
  two, so one is allowed: the one that kept its own data in every pass. Otherwise a card that wraps
  would have no stretch at all. The stretch is then only safe while nothing is written outside it,
  and the report says so.
- **Where does the simulated card come from?** SPEC.md doesn't say. The command line describes it,
  and it lives in memory for one run. No file or real device is touched.

## Rules that must always hold
1. A healthy card is never faulted.
2. A block that comes back different from what was written, even by one bit, is never called sound.
3. An intact block found at the wrong address is reported with the address it was meant for.
4. The recommended stretch has no failed block, and no two addresses seen to share storage. What I
   store there, I get back.
5. No stretch that tested sound is longer than the recommended one.
6. Stale data, wrapped addresses, torn blocks and stuck bits are each called by their own name.

// Sums up a card's findings as one pattern. It's only a summary: the recommended stretch doesn't
// depend on it.
import ./findings { Run }
import ./span { Address, BlockCount, Span, count_covered }

// Each number is an address from which every block failed, and so a limit on what the card holds.
pub type Pattern =
  | wraps(BlockCount)    // Addresses start again from block 0.
  | repeats(Address)     // Addresses lead to the block just before.
  | discards(Address)    // Blocks read as blank.
  | fails_from(Address)  // They fail in some other way, or in several.
  | scattered            // The failures don't run on to the end of the card.

// Returns none for a healthy card.
pub fn recognize(runs: [Run], claimed: BlockCount) -> Pattern? {
  claim (result is none) == runs.is_empty()

  if runs.is_empty() { return none }
  failed_from = start_of_failed_tail(runs, claimed)
  if wrap_length(runs, failed_from, claimed) is some(length) { return :wraps(length) }

  // A bad block that happens to be the last is no sign of a false size.
  if claimed - failed_from < 2 { return :scattered }
  for run in runs {
    if run.span.end < claimed or run.span.count() < 2 { continue }
    if run.fault is :lost { return :discards(run.span.first) }
    if run.fault is :misplaced(source) and source + 1 == run.span.first and run.period == 1 {
      return :repeats(run.span.first)
    }
  }

  :fails_from(failed_from)
}

// Returns the address after the last sound block, or 0 if there's none.
fn start_of_failed_tail(runs: [Run], claimed: BlockCount) -> Int {
  var start = Int(claimed)
  for span in runs.map(run => run.span).sorted_by(span => -span.end) {
    if span.end >= start { start = min(start, span.first) }
  }

  start
}

// Takes the shortest distance that a block moved and that explains most addresses from there on. It
// needn't explain all, since a bad cell hides the wrap at each address that leads to it.
fn wrap_length(runs: [Run], failed_from: Int, claimed: BlockCount) -> BlockCount? {
  // The first lap has every block that was sound, and every one whose data turned up further on.
  var least = failed_from
  for run in runs {
    if distance_moved(run) is some(distance) {
      least = max(least, run.span.first - distance + run.period)
    }
  }

  distances = runs.filter_map(run => distance_moved(run)).filter(distance => distance >= least)
  shortest = try distances.min()

  // An alias can make the shortest misleading. But twice that may be the second of a million laps.
  var lengths = distances.filter(distance => distance < 2 * shortest).sorted()
  lengths.dedup()
  for length in lengths {
    explained = count_covered(runs.filter_map(run => wrapped_part(run, length)))
    if 2 * explained > claimed - length { return length }
  }

  none
}

// How far the run is above where its blocks were meant to be, or none if it isn't above.
fn distance_moved(run: Run) -> BlockCount? {
  :misplaced(source) = run.fault else return none
  BlockCount.of(run.span.first - source)
}

// The blocks at the start of the run that hold what they would if addresses wrapped at `length`.
fn wrapped_part(run: Run, length: BlockCount) -> Span? {
  :misplaced(source) = run.fault else return none
  first = run.span.first
  if first < length or source != first % length or source + run.period > length { return none }
  if run.period == length { run.span } else { Span { first, end: first + run.period } }
}

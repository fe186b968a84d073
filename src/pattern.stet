// Sums up a card's findings as one pattern. It's only a summary: the recommended stretch doesn't
// depend on it.
import ./findings { Run }
import ./span { Address, BlockCount }

// Each number is an address from which every block failed, and so a limit on what the card holds.
pub type Pattern =
  | wraps(BlockCount)    // Addresses start again from block 0.
  | repeats(Address)     // Addresses lead to the block just before.
  | discards(Address)    // Blocks read as blank.
  | fails_from(Address)  // They fail in some other way, or in several.
  | scattered            // The failures don't run on to the end of the card.

// Returns none for a healthy card.
pub fn recognize(runs: [Run], claimed: BlockCount) -> Pattern? {
  claim (result is none) == runs.is_empty()

  if runs.is_empty() { return none }
  failed_from = start_of_failed_tail(runs, claimed)
  if wrap_length(runs, failed_from, claimed) is some(length) { return :wraps(length) }

  // A bad block that happens to be the last is no sign of a false size.
  if claimed - failed_from < 2 { return :scattered }
  for run in runs {
    if run.span.end < claimed or run.span.count() < 2 { continue }
    if run.fault is :lost { return :discards(run.span.first) }
    if run.fault is :misplaced(source) and source + 1 == run.span.first and run.period == 1 {
      return :repeats(run.span.first)
    }
  }

  :fails_from(failed_from)
}

// Returns the address after the last sound block, or 0 if there's none.
fn start_of_failed_tail(runs: [Run], claimed: BlockCount) -> Int {
  var start = Int(claimed)
  for span in runs.map(run => run.span).sorted_by(span => -span.end) {
    if span.end >= start { start = min(start, span.first) }
  }

  start
}

// Takes the shortest distance that a block moved and that spans all of the sound ones, and accepts
// it if it explains most addresses from there on. It needn't explain all, since a bad cell hides
// the wrap at each address that leads to it.
fn wrap_length(runs: [Run], failed_from: Int, claimed: BlockCount) -> BlockCount? {
  distances = runs.filter_map(run => distance_moved(run))
  length = try distances.filter(distance => distance > 0 and distance >= failed_from).min()
  explained = runs.sum(run => if fits_wrap(run, length) { run.span.count() } else { 0 })
  if 2 * explained > claimed - length { length } else { none }
}

fn distance_moved(run: Run) -> Int? {
  if run.fault is :misplaced(source) { run.span.first - source } else { none }
}

// Whether every block of the run is a whole number of laps above where it was meant to be.
fn fits_wrap(run: Run, length: BlockCount) -> Bool {
  distance = distance_moved(run) else return false
  keeps_step = run.period == run.span.count() or run.period % length == 0
  distance > 0 and distance % length == 0 and keeps_step
}

// Sums up a card's findings as one pattern. It's only a summary: the recommended stretch doesn't
// depend on it.
import ./diagnosis { Fault }
import ./findings { Findings, Run }
import ./span { Address, BlockCount }
import ./survey { Outcome }
import ./wrap { fits_one_lap, mostly_wraps }

// Each number is a limit on what the card holds. Unless it wraps, every block from there on failed.
pub type Pattern =
  | wraps(BlockCount)    // Addresses start again from block 0.
  | repeats(Address)     // Addresses lead to the block just before.
  | discards(Address)    // Blocks read as blank, in every pass.
  | fails_from(Address)  // They fail in some other way, or in several.
  | scattered            // The failures don't run on to the end of the card.

// Returns none for a healthy card.
pub fn recognize(outcome: Outcome) -> Pattern? {
  claim (result is none) == outcome.findings.runs.is_empty()
  claim if result is some(found)
      and every run in outcome.findings.runs { run.span.end <= outcome.claimed } {
    is_true(found, outcome.findings, outcome.claimed)
  }

  claim if result is some(:discards(first)) { first >= outcome.clues.lost_from }

  (runs, claimed) = (outcome.findings.runs[..], outcome.claimed)
  if runs.is_empty() { return none }
  failed_from = start_of_failed_tail(runs, claimed)
  if wrap.lap_length(outcome, failed_from) is some(length) { return :wraps(length) }

  // A bad block that happens to be the last is no sign of a false size.
  if claimed - failed_from < 2 { return :scattered }

  // A card that wraps ends in blank blocks too, if its last lap ends among dead ones.
  may_discard = not runs.any(run => shares_from(run, failed_from))
  lost = runs.filter(run => run.fault is :lost)
  lost_from = max(start_of_failed_tail(lost, claimed), outcome.clues.lost_from)
  if may_discard and claimed - lost_from >= 2 { return :discards(lost_from) }

  for run in runs {
    if run.span.end < claimed { continue }
    if run.fault is :misplaced(source) and repeats_after(runs, source, claimed) {
      return :repeats(source + 1)
    }
  }

  :fails_from(failed_from)
}

// What each pattern tells the card's owner.
spec fn is_true(found: Pattern, findings: Findings, claimed: BlockCount) -> Bool {
  runs = findings.runs
  match found {
    :wraps(length) =>
      fits_one_lap(findings, length, claimed) and mostly_wraps(runs, length, claimed)
    :repeats(first) => first > 0 and all_show(runs, first, claimed, :misplaced(first - 1))
    :discards(first) => all_show(runs, first, claimed, :lost) and not tail_is_shared(runs, claimed)
    :fails_from(first) =>
      first + 2 <= claimed and all_failed(runs, first, claimed) and not has_failed(runs, first - 1)
    :scattered => not all_failed(runs, claimed - 2, claimed)
  }
}

spec fn has_failed(runs: [Run], address: Int) -> Bool {
  any run in runs { run.span.has(address) }
}

spec fn all_failed(runs: [Run], first: Int, end: Int) -> Bool {
  every address in first..end { has_failed(runs, address) }
}

spec fn all_show(runs: [Run], first: Address, end: BlockCount, fault: Fault) -> Bool {
  first < end and every address in first..end {
    any run in runs { run.shows(address, fault) }
  }
}

// Whether an address past the last sound block was seen to share storage. A card that drops what
// it can't hold has no storage there to share.
spec fn tail_is_shared(runs: [Run], claimed: BlockCount) -> Bool {
  any found_at: Address, meant_for: Address {
    (any run in runs { run.shows(found_at, :misplaced(meant_for)) })
      and all_failed(runs, max(found_at, meant_for), claimed)
  }
}

// Returns the address after the last sound block, or 0 if there's none.
fn start_of_failed_tail(runs: [Run], claimed: BlockCount) -> Int {
  claim 0 <= result <= claimed
    and all_failed(runs, result, claimed)
    and not has_failed(runs, result - 1)

  var start = Int(claimed)
  spans = runs.map(run => run.span).sorted_by(span => -span.end)
  for done, span in spans {
    invariant every earlier in spans[..done] { earlier.first >= start or earlier.end < start }

    if span.end >= start { start = min(start, span.first) }
  }

  start
}

// Whether the addresses after `source`, two or more, all held its data. That may take several runs,
// if some only showed it in a later pass.
fn repeats_after(runs: [Run], source: Address, claimed: BlockCount) -> Bool {
  claim if result {
    source + 1 < claimed and all_show(runs, source + 1, claimed, :misplaced(source))
  }

  repeats = runs.filter(run => run.fault == :misplaced(source) and run.period == 1)
  source + 2 < claimed and start_of_failed_tail(repeats, claimed) == source + 1
}

// Whether the run shows that an address from `first` on shares storage with another.
fn shares_from(run: Run, first: Int) -> Bool {
  run.fault is :misplaced(source) and max(run.span.end, source + run.period) > first
}

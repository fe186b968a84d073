// Sums up a card's findings as one pattern. It's only a summary: the recommended stretch doesn't
// depend on it.
import bitset { BitSet }
import ./diagnosis { Fault }
import ./findings { Findings, Run }
import ./span { Address, BlockCount, Span, count_covered, covers, max_blocks }
import ./survey { Outcome }

// Each number is a limit on what the card holds. Unless it wraps, every block from there on failed.
pub type Pattern =
  | wraps(BlockCount)    // Addresses start again from block 0.
  | repeats(Address)     // Addresses lead to the block just before.
  | discards(Address)    // Blocks read as blank, in every pass.
  | fails_from(Address)  // They fail in some other way, or in several.
  | scattered            // The failures don't run on to the end of the card.

// Returns none for a healthy card.
pub fn recognize(outcome: Outcome) -> Pattern? {
  claim (result is none) == outcome.findings.runs.is_empty()
  claim if result is some(found)
      and every run in outcome.findings.runs { run.span.end <= outcome.claimed } {
    is_true(found, outcome.findings.runs, outcome.claimed)
  }

  claim if result is some(:discards(first)) { first >= outcome.clues.lost_from }

  (runs, claimed) = (outcome.findings.runs[..], outcome.claimed)
  if runs.is_empty() { return none }
  failed_from = start_of_failed_tail(runs, claimed)
  first_lap = first_lap_length(runs, failed_from, claimed, outcome.clues.count_leftovers())
  if later_lap_length(outcome, first_lap else claimed) is some(length) { return :wraps(length) }
  if first_lap is some(length) { return :wraps(length) }

  // A bad block that happens to be the last is no sign of a false size.
  if claimed - failed_from < 2 { return :scattered }

  // A card that wraps ends in blank blocks too, if its last lap ends among dead ones.
  may_discard = not runs.any(run => shares_from(run, failed_from))
  lost = runs.filter(run => run.fault is :lost)
  lost_from = max(start_of_failed_tail(lost, claimed), outcome.clues.lost_from)
  if may_discard and claimed - lost_from >= 2 { return :discards(lost_from) }

  for run in runs {
    if run.span.end < claimed { continue }
    if run.fault is :misplaced(source) and repeats_after(runs, source, claimed) {
      return :repeats(source + 1)
    }
  }

  :fails_from(failed_from)
}

// What each pattern tells the card's owner.
spec fn is_true(found: Pattern, runs: [Run], claimed: BlockCount) -> Bool {
  match found {
    :wraps(length) => fits_one_lap(runs, length, claimed) and mostly_wraps(runs, length, claimed)
    :repeats(first) => first > 0 and all_show(runs, first, claimed, :misplaced(first - 1))
    :discards(first) => all_show(runs, first, claimed, :lost) and not tail_is_shared(runs, claimed)
    :fails_from(first) =>
      first + 2 <= claimed and all_failed(runs, first, claimed) and not has_failed(runs, first - 1)
    :scattered => not all_failed(runs, claimed - 2, claimed)
  }
}

spec fn has_failed(runs: [Run], address: Int) -> Bool {
  any run in runs { run.span.has(address) }
}

spec fn all_failed(runs: [Run], first: Int, end: Int) -> Bool {
  every address in first..end { has_failed(runs, address) }
}

spec fn all_show(runs: [Run], first: Address, end: BlockCount, fault: Fault) -> Bool {
  first < end and every address in first..end {
    any run in runs { run.shows(address, fault) }
  }
}

// Whether an address past the last sound block was seen to share storage. A card that drops what
// it can't hold has no storage there to share.
spec fn tail_is_shared(runs: [Run], claimed: BlockCount) -> Bool {
  any found_at: Address, meant_for: Address {
    (any run in runs { run.shows(found_at, :misplaced(meant_for)) })
      and all_failed(runs, max(found_at, meant_for), claimed)
  }
}

// Whether no two sound blocks are a whole number of laps apart.
spec fn fits_one_lap(runs: [Run], length: BlockCount, end: Int) -> Bool {
  every high in 0..end {
    every low in 0..high {
      if low % length == high % length { has_failed(runs, low) or has_failed(runs, high) }
    }
  }
}

// Whether the address is past the first lap, and it and its place in that lap both had the data of
// one address a whole number of laps away, which may be either of them.
spec fn has_wrapped(runs: [Run], address: Int, length: BlockCount) -> Bool {
  length <= address < max_blocks and any kept: Address {
    kept % length == address % length
      and had_data_of(runs, address, kept)
      and had_data_of(runs, address % length, kept)
  }
}

spec fn had_data_of(runs: [Run], address: Address, kept: Address) -> Bool {
  address == kept or any run in runs { run.shows(address, :misplaced(kept)) }
}

spec fn mostly_wraps(runs: [Run], length: BlockCount, claimed: BlockCount) -> Bool {
  length < claimed
    and 2 * range_list(0, max_blocks).count(address => has_wrapped(runs, address, length))
      > claimed - length
}

// Returns the address after the last sound block, or 0 if there's none.
fn start_of_failed_tail(runs: [Run], claimed: BlockCount) -> Int {
  claim 0 <= result <= claimed
    and all_failed(runs, result, claimed)
    and not has_failed(runs, result - 1)

  var start = Int(claimed)
  spans = runs.map(run => run.span).sorted_by(span => -span.end)
  for done, span in spans {
    invariant every earlier in spans[..done] { earlier.first >= start or earlier.end < start }

    if span.end >= start { start = min(start, span.first) }
  }

  start
}

// Whether the addresses after `source`, two or more, all held its data. That may take several runs,
// if some only showed it in a later pass.
fn repeats_after(runs: [Run], source: Address, claimed: BlockCount) -> Bool {
  claim if result {
    source + 1 < claimed and all_show(runs, source + 1, claimed, :misplaced(source))
  }

  repeats = runs.filter(run => run.fault == :misplaced(source) and run.period == 1)
  source + 2 < claimed and start_of_failed_tail(repeats, claimed) == source + 1
}

// Whether the run shows that an address from `first` on shares storage with another.
fn shares_from(run: Run, first: Int) -> Bool {
  run.fault is :misplaced(source) and max(run.span.end, source + run.period) > first
}

// Finds the wrap of a card that kept its first lap. It takes the shortest distance that a block
// moved and that explains most addresses from there on. It needn't explain all, since a bad cell
// hides the wrap at each address that leads to it.
fn first_lap_length(
  runs: [Run],
  failed_from: Int,
  claimed: BlockCount,
  leftovers: Size,
) -> BlockCount? {
  claim if result is some(length) and every run in runs { run.span.end <= claimed } {
    length >= failed_from and mostly_wraps(runs, length, claimed)
  }

  // The first lap has every block that was sound, and every one whose data turned up further on.
  var least = failed_from
  for run in runs {
    invariant least >= failed_from

    if distance_moved(run) is some(distance) {
      least = max(least, run.span.first - distance + run.period)
    }
  }

  distances = runs.filter_map(run => distance_moved(run)).filter(distance => distance >= least)
  spec is_on_card = every run in runs { run.span.end <= claimed }
  prove if is_on_card {
    every distance in distances { distance < claimed }
  }

  shortest = try distances.min()

  // An alias can make the shortest misleading. But twice that may be the second of a million laps.
  var lengths = distances.filter(distance => distance < 2 * shortest).sorted()
  lengths.dedup()
  prove every length in lengths { distances.has(length) }
  for length in lengths {
    if 2 * (count_wrapped(runs, length) - leftovers) > claimed - length { return length }
  }

  none
}

fn count_wrapped(runs: [Run], length: BlockCount) -> Int {
  claim result <= range_list(0, max_blocks).count(address => has_wrapped(runs, address, length))

  parts = runs.filter_map(run => wrapped_part(run, length))
  prove every address in 0..max_blocks {
    if covers(parts, address) {
      had_data_of(runs, address, address % length) and has_wrapped(runs, address, length)
    }
  }

  count_covered(parts)
}

// How far the run is above where its blocks were meant to be, or none if it isn't above.
fn distance_moved(run: Run) -> BlockCount? {
  :misplaced(source) = run.fault else return none
  BlockCount.of(run.span.first - source)
}

// The blocks at the start of the run that hold what they would if addresses wrapped at `length`.
fn wrapped_part(run: Run, length: BlockCount) -> Span? {
  claim if result is some(start) {
    every address in start.first..start.end {
      address >= length and run.shows(address, :misplaced(address % length))
    }
  }

  :misplaced(source) = run.fault else return none
  first = run.span.first
  if first < length or source != first % length or source + run.period > length { return none }
  if run.period == length { run.span } else { Span { first, end: first + run.period } }
}

// Finds a wrap that's shorter than `limit`, on a card that kept some blocks of a later lap. The
// addresses one lap below those then hold their data.
fn later_lap_length(outcome: Outcome, limit: BlockCount) -> BlockCount? {
  claim if result is some(length) {
    is_true(:wraps(length), outcome.findings.runs, outcome.claimed)
  }

  // An alias can make the shortest distance misleading, but it seldom moves as many blocks.
  least = outcome.stretch?.count() else 1
  drops =
    outcome.findings.runs.filter_map(run => drop_of(run)).filter(drop => drop.distance >= least)
  shortest = try drops.map(drop => drop.distance).min()
  near = drops.filter(drop => drop.distance < 2 * shortest)
  length = (try near.max_by(drop => drop.blocks)).distance
  if length < limit and wraps_at(outcome, length) { length } else { none }
}

// This many blocks in a row were found this far below where they were meant to be.
data Drop { blocks: BlockCount, distance: BlockCount }

// Goes by the run's last address, which is the nearest to the blocks that it holds.
fn drop_of(run: Run) -> Drop? {
  last = run.span.end - 1
  Drop { blocks: run.period, distance: try BlockCount.of((try run.meant_for(last)) - last) }
}

fn wraps_at(outcome: Outcome, length: BlockCount) -> Bool {
  claim if result {
    is_true(:wraps(length), outcome.findings.runs, outcome.claimed)
  }

  findings = outcome.findings
  claimed = outcome.claimed
  var sound_places = BitSet(), wrapped = 0
  for address in 0..claimed {
    invariant fits_one_lap(findings.runs, length, address)
    invariant every done in 0..address {
      has_failed(findings.runs, done) or sound_places.has(done % length)
    }

    invariant wrapped
      <= range_list(0, address).count(done => has_wrapped(findings.runs, done, length))

    is_sound = not findings.any_at(address, _ => true)
    if is_sound and not sound_places.add(address % length) { return false }
    if is_sound and address >= length and has_rival(findings, address, length) { return false }
    if address >= length and shares_with_place(findings, address, length) { wrapped += 1 }
  }

  length < claimed and 2 * (wrapped - outcome.clues.count_leftovers()) > claimed - length
}

// Whether the address's place in the first lap kept another lap's data, or its own. A sound block
// can't share storage with a place like that.
fn has_rival(findings: Findings, address: Address, length: BlockCount) -> Bool {
  place = address % length
  findings.any_at(place, run => match run.meant_for(place) {
    some(kept) => kept % length == place and kept != address
    none => run.fault is not :lost | :garbled
  })
}

fn shares_with_place(findings: Findings, address: Address, length: BlockCount) -> Bool {
  require address >= length
  claim if result { has_wrapped(findings.runs, address, length) }

  place = address % length
  findings.is_known(address, :misplaced(place)) or findings.any_at(place, run => {
    kept = run.meant_for(place) else return false
    kept % length == place and (kept == address or findings.is_known(address, :misplaced(kept)))
  })
}

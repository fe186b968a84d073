// Finds a wrap from the findings alone. A *lap* is as many addresses as the card really holds, and
// an address's *place* is the address in the first lap that leads to the same storage.
//
// Of the addresses that share storage, the last to be written keeps its data. A pass is written
// from the top down, so that's usually the one in the first lap, but a cache can reorder the
// writes. The two cases leave different findings, so each has its own way to guess a length and to
// count the addresses that bear it out.
import bitset { BitSet }
import ./findings { Findings, Run }
import ./span { Address, BlockCount, Span, count_covered, covers, max_blocks }
import ./survey { Outcome }

// Which lap's data the card kept.
type Kept =
  | first_lap  // Every later lap failed, and holds data that was meant for lower addresses.
  | later_lap  // Some addresses hold data that was meant for higher ones, and any lap may be sound.

data Guess { length: BlockCount, kept: Kept }

// Returns the shortest guess that explains most addresses past its first lap, or none if there's no
// such guess. It needn't explain all, since a bad cell hides the wrap at each address that leads to
// it. `failed_from` is the address after the last sound block.
pub fn lap_length(outcome: Outcome, failed_from: Int) -> BlockCount? {
  proved require every address in failed_from..outcome.claimed {
    outcome.findings.has_failed(address)
  }

  claim if result is some(length) {
    fits_one_lap(outcome.findings, length, outcome.claimed)
      and mostly_wraps(outcome.findings.runs, length, outcome.claimed)
  }

  (findings, claimed) = (outcome.findings, outcome.claimed)
  var guesses = first_lap_guesses(findings.runs, failed_from)
  if later_lap_guess(outcome) is some(guess) { guesses.push(guess) }
  guesses.sort_by_int(guess => guess.length)
  guesses.dedup()

  // Another test's blocks can look wrapped, though they show no shared storage.
  leftovers = outcome.clues.count_leftovers()
  for Guess { length, kept } in guesses {
    if length >= claimed { break }
    wrapped = match kept {
      :first_lap => count_by_runs(findings.runs, length)
      :later_lap => count_by_addresses(findings, length, claimed) else continue
    }

    if 2 * (wrapped - leftovers) > claimed - length { return length }
  }

  none
}

// This many blocks in a row were found this far from where they were meant to be. On a card that
// wraps, that's a whole number of laps.
data Shift { blocks: BlockCount, distance: BlockCount }

// Returns the shifts that may be of just one lap, if a lap has at least this many blocks. An alias
// can make the shortest misleading. But twice that may be the second of a million laps.
fn nearest(shifts: [Shift], least: Int) -> List<Shift> {
  claim every shift in result { shift.distance >= least }

  far_enough = shifts.filter(shift => shift.distance >= least)
  shortest = far_enough.map(shift => shift.distance).min() else return []
  far_enough.filter(shift => shift.distance < 2 * shortest)
}

// Counting by runs is quick, so each of the nearest distances is tried.
fn first_lap_guesses(runs: [Run], failed_from: Int) -> List<Guess> {
  claim every guess in result { guess.length >= failed_from }

  // The first lap has every block that was sound, and every one whose data turned up further on.
  var least = failed_from
  for run in runs {
    invariant least >= failed_from

    if run.fault is :misplaced(source) and source < run.span.first {
      least = max(least, source + run.period)
    }
  }

  shifts = nearest(runs.filter_map(run => shift_up(run)), least)
  shifts.map(shift => Guess { length: shift.distance, kept: :first_lap })
}

// Counting by addresses is slow, so just one distance is tried. It's the one that moved the most
// blocks, since an alias seldom moves as many as a wrap does.
fn later_lap_guess(outcome: Outcome) -> Guess? {
  claim if result is some(guess) { guess.kept is :later_lap }

  // The stretch's blocks each have their own storage, so a lap is at least that long.
  least = outcome.stretch?.count() else 1
  shifts = nearest(outcome.findings.runs.filter_map(run => shift_down(run)), least)
  Guess { length: (try shifts.max_by(shift => shift.blocks)).distance, kept: :later_lap }
}

// These two go by the end of the run that's nearest to the addresses whose data it holds.
fn shift_up(run: Run) -> Shift? {
  :misplaced(source) = run.fault else return none
  Shift { blocks: run.period, distance: try BlockCount.of(run.span.first - source) }
}

fn shift_down(run: Run) -> Shift? {
  last = run.span.end - 1
  Shift { blocks: run.period, distance: try BlockCount.of((try run.meant_for(last)) - last) }
}

// Counts addresses that hold their place's data. One run can show that of a whole card.
fn count_by_runs(runs: [Run], length: BlockCount) -> Int {
  claim result <= range_list(0, max_blocks).count(address => has_wrapped(runs, address, length))

  parts = runs.filter_map(run => wrapped_part(run, length))
  prove every address in 0..max_blocks {
    if covers(parts, address) {
      had_data_of(runs, address, address % length) and has_wrapped(runs, address, length)
    }
  }

  count_covered(parts)
}

// The blocks at the start of the run that hold what they would if addresses wrapped at `length`.
fn wrapped_part(run: Run, length: BlockCount) -> Span? {
  claim if result is some(start) {
    every address in start.first..start.end {
      address >= length and run.shows(address, :misplaced(address % length))
    }
  }

  :misplaced(source) = run.fault else return none
  first = run.span.first
  if first < length or source != first % length or source + run.period > length { return none }
  if run.period == length { run.span } else { Span { first, end: first + run.period } }
}

// Counts addresses that were seen to share storage with their place, whichever lap's data they both
// had. That can take two runs to show. Returns none if a sound block rules this length out.
fn count_by_addresses(findings: Findings, length: BlockCount, claimed: BlockCount) -> Int? {
  claim if result is some(count) {
    fits_one_lap(findings, length, claimed)
      and count
        <= range_list(0, max_blocks).count(address => has_wrapped(findings.runs, address, length))
  }

  var sound_places = BitSet(), wrapped = 0
  for address in 0..claimed {
    invariant fits_one_lap(findings, length, address)
    invariant every done in 0..address {
      findings.has_failed(done) or sound_places.has(done % length)
    }

    invariant wrapped
      <= range_list(0, address).count(done => has_wrapped(findings.runs, done, length))

    is_sound = not findings.any_at(address, _ => true)
    if is_sound and not sound_places.add(address % length) { return none }
    if is_sound and address >= length and has_rival(findings, address, length) { return none }
    if address >= length and shares_with_place(findings, address, length) { wrapped += 1 }
  }

  wrapped
}

// Whether the address's place in the first lap kept another lap's data, or its own. A sound block
// can't share storage with a place like that.
fn has_rival(findings: Findings, address: Address, length: BlockCount) -> Bool {
  place = address % length
  findings.any_at(place, run => match run.meant_for(place) {
    some(kept) => kept % length == place and kept != address
    none => run.fault is not :lost | :garbled
  })
}

fn shares_with_place(findings: Findings, address: Address, length: BlockCount) -> Bool {
  require address >= length
  claim if result { has_wrapped(findings.runs, address, length) }

  place = address % length
  findings.is_known(address, :misplaced(place)) or findings.any_at(place, run => {
    kept = run.meant_for(place) else return false
    kept % length == place and (kept == address or findings.is_known(address, :misplaced(kept)))
  })
}

// These are the terms of the claims above.

// Whether no two sound blocks are a whole number of laps apart.
pub spec fn fits_one_lap(findings: Findings, length: BlockCount, end: Int) -> Bool {
  every high in 0..end {
    every low in 0..high {
      if low % length == high % length { findings.has_failed(low) or findings.has_failed(high) }
    }
  }
}

// Whether the address is past the first lap, and it and its place in that lap both had the data of
// one address a whole number of laps away, which may be either of them.
spec fn has_wrapped(runs: [Run], address: Int, length: BlockCount) -> Bool {
  length <= address < max_blocks and any kept: Address {
    kept % length == address % length
      and had_data_of(runs, address, kept)
      and had_data_of(runs, address % length, kept)
  }
}

spec fn had_data_of(runs: [Run], address: Address, kept: Address) -> Bool {
  address == kept or any run in runs { run.shows(address, :misplaced(kept)) }
}

pub spec fn mostly_wraps(runs: [Run], length: BlockCount, claimed: BlockCount) -> Bool {
  length < claimed
    and 2 * range_list(0, max_blocks).count(address => has_wrapped(runs, address, length))
      > claimed - length
}

// Predicts what a test of a card should find, from the card's design and the rules in README.md and
// NOTES.md. It runs no card and diagnoses no bytes, so that it shares no mistakes with that code.
import ./block { Block, Label, Pass, Position, build }
import ./diagnosis { Fault, WrongBit }
import ./pattern { Pattern }
import ./simulator { Design, Flaw }
import ./span { Address, Span }
import ./survey { Plan }

// The cell that an address leads to, or none if it leads nowhere.
pub fn cell_of(design: Design, address: Address) -> Int? {
  if address >= design.real and design.beyond is :discard { return none }
  cell = if design.beyond is :wrap { address % design.real } else { min(address, design.real - 1) }
  moves = design.defects.filter_map(defect => match defect.flaw {
    :alias(target) if defect.cells.has(cell) => target - defect.cells.first
    else => none
  })

  cell + (moves.first() else 0)
}

pub fn flaws_of(design: Design, cell: Int) -> List<Flaw> {
  design.defects.filter(defect => defect.cells.has(cell)).map(defect => defect.flaw)
}

// Lists each address's faults.
pub fn predicted_faults(design: Design, plan: Plan) -> List<Set<Fault>> {
  var faults = List.filled(design.claimed, Set<Fault>())
  var sharers = List.filled(design.real, List<Address>())
  for address in 0..design.claimed {
    if cell_of(design, address) is some(cell) {
      sharers[cell].push(address)
    } else {
      faults[address].add(:lost)
    }
  }

  for cell, addresses in sharers {
    if addresses.is_empty() { continue }
    test_cell(Cell { flaws: flaws_of(design, cell), addresses }, plan, edit faults)
  }

  faults
}

// The longest stretch without a fault, and the lowest of those.
pub fn predicted_stretch(faults: [Set<Fault>]) -> Span? {
  var longest: Span? = none, first = 0
  for address, found in faults {
    if not found.is_empty() {
      first = address + 1
    } else if address + 1 - first > (longest?.count() else 0) {
      longest = Span { first, end: address + 1 }
    }
  }

  longest
}

// Whether the pattern's sentence in the report is true of a card with these faults.
pub fn is_true_pattern(pattern: Pattern, design: Design, faults: [Set<Fault>]) -> Bool {
  claimed = design.claimed
  failed_from = (faults.find_last_where(found => found.is_empty()) else -1) + 1
  match pattern {
    :wraps(length) =>
      length < claimed and fits_one_lap(faults, length) and mostly_wraps(design, faults, length)
    :repeats(first) => first < claimed and every address in first..claimed {
      faults[address].has(:misplaced(first - 1))
        and cell_of(design, address) == cell_of(design, first - 1)
    }
    :discards(first) => first < claimed
      and faults[first..].all(found => found.keys() == [:lost])
      and not was_seen_to_fold(design, faults)
    :fails_from(first) => first == failed_from and claimed - first >= 2
    :scattered => claimed - failed_from < 2
  }
}

// Whether an address past the real size showed that it leads back to a cell.
fn was_seen_to_fold(design: Design, faults: [Set<Fault>]) -> Bool {
  any address in 0..design.claimed {
    faults[address].any(fault => fault is :misplaced(other) and max(address, other) >= design.real)
  }
}

// Whether most addresses from `length` on share a cell with one in the first lap, and showed it.
pub fn mostly_wraps(design: Design, faults: [Set<Fault>], length: Int) -> Bool {
  var wrapped = 0
  for address in length..design.claimed {
    place = address % length
    is_shared = cell_of(design, address) == cell_of(design, place)
    was_shown = data_at(faults, address)
      .any(kept => kept % length == place and data_at(faults, place).has(kept))
    if is_shared and was_shown { wrapped += 1 }
  }

  2 * wrapped > design.claimed - length
}

// The address, and each one whose data it was seen to hold.
fn data_at(faults: [Set<Fault>], address: Int) -> List<Int> {
  var sources: List<Int> = [address]
  for fault in faults[address] {
    if fault is :misplaced(source) { sources.push(source) }
  }

  sources
}

// Whether each sound block has its own place in the lap.
fn fits_one_lap(faults: [Set<Fault>], length: Int) -> Bool {
  sound = List.filled_by(faults.size, address => address).filter(at => faults[at].is_empty())
  Set.of(sound.map(address => address % length)).size == sound.size
}

// The addresses are those that lead to it, in rising order.
data Cell { flaws: List<Flaw>, addresses: List<Address> }

fn test_cell(cell: Cell, plan: Plan, edit faults: List<Set<Fault>>) {
  passes = List.filled_by(plan.passes, i => i + 1)
  wrong = test_addresses(cell, cell.addresses, passes, plan.seed, edit faults)
  retest = plan.passes + plan.passes % 2 + 1
  again = test_addresses(cell, wrong.keys().sorted(), [retest, retest + 1], plan.seed, edit faults)
  for address, before in wrong {
    after = again.get(address) else []
    var bits = before + after
    bits.sort_by(bit => (bit.position, bit.reads_one))
    bits.dedup()
    stuck = bits.filter(bit => before.has(bit) and after.has(bit))
    flipped = bits.filter(bit => not stuck.has(bit))
    if not stuck.is_empty() { faults[address].add(:stuck(stuck)) }
    if not flipped.is_empty() { faults[address].add(:flipped(flipped)) }
  }
}

// Returns the wrong bits of the blocks that had nothing else wrong.
fn test_addresses(
  cell: Cell,
  addresses: [Address],
  passes: [Int],
  seed: u64,
  edit faults: List<Set<Fault>>,
) -> Map<Address, List<WrongBit>> {
  var wrong = Map<Address, List<WrongBit>>()
  for pass in passes {
    for address in addresses {
      // Writing goes from the top down, and reading from the bottom up.
      first = Label { address: cell.addresses[cell.addresses.size - 1], pass: 1, seed }
      latest = Label { address: addresses[0], pass, seed }
      sectors = List.filled_by(8, sector => if cell.takes(sector) { latest } else { first })
      is_first_read = pass == 1 and address == addresses[0]
      match cell.fault(sectors, Label { address, pass, seed }, is_first_read) {
        some(:flipped(bits)) => wrong.get_or_insert(address, []).append(bits)
        some(fault) => faults[address].add(fault)
        none => {}
      }
    }
  }

  wrong
}

// Whether this sector takes the writes after the cell's first.
fn Cell.takes(self, sector: Int) -> Bool {
  not @flaws.any(flaw => flaw is :stale or (flaw is :torn(taken) and sector >= taken))
}

// `sectors` has the write that each sector holds.
fn Cell.fault(self, sectors: [Label], expected: Label, is_first_read: Bool) -> Fault? {
  if @flaws.has(:noise) { return :garbled }
  if @flaws.has(:dead) { return :lost }

  bits = @wrong_bits(sectors, is_first_read)
  if not sectors.all(
    label => label.address == expected.address or is_legible(label, sectors, bits)
  ) {
    return :garbled
  }

  fresh = sectors.count(label => label == expected)
  if fresh == 8 {
    return if bits.is_empty() { none } else { :flipped(bits) }
  }

  if fresh > 0 { return :torn(fresh) }
  if sectors[0].address == expected.address {
    :stale(sectors[0].pass)
  } else {
    :misplaced(sectors[0].address)
  }
}

fn Cell.wrong_bits(self, sectors: [Label], is_first_read: Bool) -> List<WrongBit> {
  var reads = Map<Position, Bool>()
  for flaw in @flaws {
    if flaw is :flip(position) and is_first_read { reads[position] = not held(sectors, position) }
  }

  for flaw in @flaws {
    if flaw is :stuck(position, is_one) { reads[position] = is_one }
  }

  bits = reads.map((position, reads_one) => WrongBit { position, reads_one })
  bits.filter(bit => bit.reads_one != held(sectors, bit.position))
}

fn held(sectors: [Label], position: Position) -> Bool {
  (build(sectors[position / 4096])[position / 8] >> (position % 8)) & 1 == 1
}

// Another address's block can only be traced if one end has that address, give or take a bit.
fn is_legible(label: Label, sectors: [Label], bits: [WrongBit]) -> Bool {
  if bits.is_empty() { return true }
  [(0, 8), (7, 4064)].any(((sector, at)) => {
    var found: Block = build(sectors[sector])
    for bit in bits { found[bit.position / 8] ^= u8(1) << (bit.position % 8) }
    (found.load_le64(at) ^ build(label).load_le64(at)).count_ones() <= 1
  })
}

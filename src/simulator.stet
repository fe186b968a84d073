// A card in memory, with whatever faults it's given. It knows nothing of the test block's format.
//
// An address leads to a *cell*, which is one block of real storage. Defects belong to cells, so
// they show at every address that leads there.
import bitset { BitSet }
import splitmix
import ./block { Block, Position, block_size, sector_size, sectors_per_block }
import ./card { Card, History }
import ./span { Address, BlockCount, Span }

// What a card does with an address past its real storage.
pub type Beyond =
  | wrap     // It starts again from the first cell.
  | repeat   // It uses the last cell.
  | discard  // It drops writes, and reads as zeros.

pub type TornSectors = Int where 1 <= it < sectors_per_block

pub type Flaw =
  | alias(Address)         // Its addresses lead to the cells from this one on instead.
  | dead                   // It ignores every write.
  | stale                  // It ignores every write but its first.
  | torn(TornSectors)      // After its first write, it takes only this many sectors of each.
  | stuck(Position, Bool)  // This bit always reads as this value.
  | flip(Position)         // This bit is wrong in its first read only.
  | noise                  // It reads as random bytes.

pub data Defect { cells: Span, flaw: Flaw }

// Whether every cell that the defect names exists.
pub fn Defect.fits(self, real: BlockCount) -> Bool {
  if @flaw is :alias(target) and target + @cells.count() > real { return false }
  @cells.end <= real
}

pub data Design {
  claimed: BlockCount,
  real: BlockCount,
  beyond: Beyond = :wrap,
  defects: List<Defect> = [],
} where real <= claimed and defects.all(defect => defect.fits(real))

pub spec fn Design.is_healthy(self) -> Bool { @real == @claimed and @defects.is_empty() }

pub type SimulatedCard {
  pub readonly design: Design,
  cells: List<Block>,
  defective: BitSet,           // This spares the other cells a search of the defects.
  written: BitSet = BitSet(),  // This and `was_read` only track defective cells.
  was_read: BitSet = BitSet(),
  noise_state: u64 = 0,
  past: ProofOnly<History> = proof_only(History()),
}
  // A healthy card holds what was last written to each address, and has never read wrong.
  claim if @design.is_healthy() {
    every address: Address {
      if @past.written.get(address) is some(contents) { @cells.get(address) == contents }
    }
  }

  claim if @design.is_healthy() {
    every reading in @past.readings { not reading.is_wrong() }
  }

// The card starts erased, as flash does, with every bit set.
pub fn SimulatedCard.new(take design: Design) -> SimulatedCard {
  claim result.design == design and result.history().readings.is_empty()

  var defective = BitSet()
  for defect in design.defects {
    _ = defective.add_range(defect.cells.first, defect.cells.end)
  }

  SimulatedCard { cells: List.filled(design.real, [u8(0xff); block_size]), defective, design }
}

pub SimulatedCard is Card {
  fn claimed_blocks(self) -> BlockCount { @design.claimed }
  spec fn history(self) -> History { @past }

  fn write(edit self, address: Address, contents: Block) {
    if @cell_of(address) is some(cell) {
      size = if @defective.has(cell) { @begin_flawed_write(cell) } else { block_size }
      @cells[cell][..size].copy_from(contents[..size])
    }

    @past = proof_only(@past.after_write(address, contents))
  }

  fn read(edit self, address: Address, edit contents: Block) {
    if @cell_of(address) is some(cell) {
      contents.copy_from(@cells[cell])
      if @defective.has(cell) { @spoil_read(cell, edit contents) }
    } else {
      contents.fill(0)
    }

    @past = proof_only(@past.after_read(address, contents))
  }
}

fn SimulatedCard.cell_of(self, address: Address) -> Address? {
  require address < @design.claimed

  cell = if address < @design.real {
    address
  } else {
    match @design.beyond {
      :wrap => address % @design.real
      :repeat => @design.real - 1
      :discard => return none
    }
  }

  if not @defective.has(cell) { return cell }
  for defect in @design.defects {
    if defect.flaw is :alias(target) and defect.cells.has(cell) {
      return target + (cell - defect.cells.first)
    }
  }

  cell
}

// Returns how many bytes of this write the cell takes.
fn SimulatedCard.begin_flawed_write(edit self, cell: Address) -> Size {
  is_first_write = @written.add(cell)
  var size: Size = block_size
  for defect in @design.defects {
    if not defect.cells.has(cell) { continue }
    match defect.flaw {
      :dead => size = 0
      :stale => if not is_first_write { size = 0 }
      :torn(sectors) => if not is_first_write { size = min(size, sectors * sector_size) }
      :alias(_) | :stuck(_, _) | :flip(_) | :noise => {}
    }
  }

  size
}

fn SimulatedCard.spoil_read(edit self, cell: Address, edit contents: Block) {
  is_first_read = @was_read.add(cell)
  for defect in @design.defects {
    if not defect.cells.has(cell) { continue }
    match defect.flaw {
      :flip(position) => if is_first_read {
        set_bit(edit contents, position, not has_bit(@cells[cell], position))
      }
      :noise => for at in 0..block_size by 8 {
        contents.store_le64(at, splitmix.next(edit @noise_state))
      }
      :alias(_) | :dead | :stale | :torn(_) | :stuck(_, _) => {}
    }
  }

  // Stuck bits go last, so that no other flaw can move one.
  for defect in @design.defects {
    if defect.flaw is :stuck(position, is_one) and defect.cells.has(cell) {
      set_bit(edit contents, position, is_one)
    }
  }
}

fn has_bit(contents: Block, position: Position) -> Bool {
  (contents[position / 8] >> (position % 8)) & 1 == 1
}

fn set_bit(edit contents: Block, position: Position, is_one: Bool) {
  if has_bit(contents, position) != is_one { contents[position / 8] ^= u8(1) << (position % 8) }
}

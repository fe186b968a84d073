import ./block { Block }
import ./span { Address, BlockCount }

// All that the test knows of a card. A failure means that it couldn't be reached, and isn't a
// fault.
pub trait Card {
  type Failure

  claimed_blocks(self) -> BlockCount

  write(edit self, address: Address, contents: Block) fails Self.Failure
    claim @claimed_blocks() == (old self).claimed_blocks()
    claim if succeeds {
      identical(@history(), (old self).history().after_write(address, contents))
    }

  read(edit self, address: Address, edit contents: Block) fails Self.Failure
    claim @claimed_blocks() == (old self).claimed_blocks()
    claim if succeeds {
      identical(@history(), (old self).history().after_read(address, contents))
    }
    claim if fails { identical(@history(), (old self).history()) }

  spec history(self) -> History
}

// The reference copies that the test does without. Only proofs keep them.
pub spec data History {
  written: SpecMap<Address, Block>,  // The last block that was written to each address.
  readings: List<Reading>,
}

// One read, and what had been written by then.
pub spec data Reading { address: Address, found: Block, written: SpecMap<Address, Block> }

pub spec fn History.new() -> History { History { written: SpecMap(), readings: [] } }

pub spec fn History.after_write(self, address: Address, contents: Block) -> History {
  History { ..self, written: @written.with_entry(address, contents) }
}

pub spec fn History.after_read(self, address: Address, found: Block) -> History {
  History { ..self, readings: @readings + [Reading { address, found, written: @written }] }
}

// Whether it differs from the last block that was written to its address.
pub spec fn Reading.is_wrong(self) -> Bool {
  @written.get(@address) is some(contents) and contents != @found
}

pub spec fn History.was_wrong_at(self, address: Address) -> Bool {
  any reading in @readings { reading.address == address and reading.is_wrong() }
}

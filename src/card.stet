import ./block { Block }
import ./span { Address, BlockCount }

// All that the test knows of a card. Like a real fake, it never admits to an error.
pub trait Card {
  claimed_blocks(self) -> BlockCount
  write(edit self, address: Address, contents: Block)
  read(edit self, address: Address, edit contents: Block)
}

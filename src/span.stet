// Addresses count blocks from 0.

// The most blocks whose size in bytes still fits in an Int.
pub const max_blocks = (1 << 51) - 1

pub type Address = Int where 0 <= it < max_blocks
pub type BlockCount = Int where 1 <= it <= max_blocks

// The addresses from `first` up to `end`, which is left out.
pub data Span { first: Address, end: BlockCount } where first < end

pub fn Span.single(address: Address) -> Span { Span { first: address, end: address + 1 } }
pub fn Span.count(self) -> BlockCount { @end - @first }
pub fn Span.has(self, address: Int) -> Bool { @first <= address < @end }
pub fn Span.overlaps(self, other: Span) -> Bool { @first < other.end and other.first < @end }

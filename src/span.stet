// Addresses count blocks from 0.

// The most blocks whose size in bytes still fits in an Int.
pub const max_blocks = (1 << 51) - 1

pub type Address = Int where 0 <= it < max_blocks

// Addresses count blocks from 0.

// The most blocks whose size in bytes still fits in an Int.
pub const max_blocks = (1 << 51) - 1

pub type Address = Int where 0 <= it < max_blocks
pub type BlockCount = Int where 1 <= it <= max_blocks

// The addresses from `first` up to `end`, which is left out.
pub data Span { first: Address, end: BlockCount } where first < end

pub fn Span.single(address: Address) -> Span { Span { first: address, end: address + 1 } }
pub fn Span.count(self) -> BlockCount { @end - @first }
pub fn Span.has(self, address: Int) -> Bool { @first <= address < @end }
pub fn Span.overlaps(self, other: Span) -> Bool { @first < other.end and other.first < @end }

// People read and write a span with its last address, as "5-9", or as "5" if it has only one.
pub Span is Shown, FromText {
  misfit = "has to be a block or a rising range of blocks, such as 5 or 5-9"

  fn text(self) -> Text {
    if @count() == 1 { "{@first}" } else { "{@first}-{@end - 1}" }
  }

  fn read(text: Str) -> Span? {
    (start, rest) = text.cut('-')
    first = try parse_address(start)
    last = try parse_address(rest else start)
    if first <= last { Span { first, end: last + 1 } } else { none }
  }
}

fn parse_address(text: Str) -> Address? { Address.of(try text.parse_digits(10)) }

pub spec fn covers(spans: [Span], address: Int) -> Bool {
  any span in spans { span.has(address) }
}

// How many of the addresses from `first` up to `end` are in a span.
pub spec fn covered_in(spans: [Span], first: Int, end: Int) -> Int {
  range_list(first, end).count(address => covers(spans, address))
}

// Returns the same addresses, with spans that touch or overlap joined.
pub fn merged(spans: [Span]) -> List<Span> {
  claim every address: Address { covers(result, address) == covers(spans, address) }

  var joined = List<Span>()
  in_order = spans.sorted_by(span => span.first)
  for done, span in in_order {
    invariant every address: Address {
      covers(joined, address) == covers(in_order[..done], address)
    }

    if edit joined.last() is some(last) and last.first <= span.first <= last.end {
      last.end = max(last.end, span.end)
    } else {
      joined.push(span)
    }
  }

  joined
}

// Counts an address once, however many of the spans have it.
pub fn count_covered(spans: [Span]) -> Int {
  claim result == covered_in(spans, 0, max_blocks)

  var count = 0, counted_to = 0
  in_order = spans.sorted_by(span => span.first)
  for done, span in in_order {
    invariant 0 <= counted_to <= max_blocks and count == covered_in(spans, 0, counted_to)
    invariant every earlier in in_order[..done] { earlier.end <= counted_to }

    if span.end <= counted_to { continue }
    from = max(span.first, counted_to)
    proof count_on(spans, counted_to, from, span.end)
    count += span.end - from
    counted_to = span.end
  }

  proof count_on(spans, counted_to, max_blocks, max_blocks)
  count
}

// A gap adds nothing to the count, and the covered addresses after it add one each.
proof fn count_on(spans: [Span], gap: Int, first: Int, end: Int) {
  require 0 <= gap <= first <= end
  require every address in gap..first { not covers(spans, address) }
  require every address in first..end { covers(spans, address) }
  claim covered_in(spans, 0, end) == covered_in(spans, 0, gap) + end - first
}

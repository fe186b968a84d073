type Near = Int where 0 <= it < 20

test "overlapping spans count each address once" (ends: List<(Near, Near)>) {
  spans = ends.map(((a, b)) => Span { first: min(a, b), end: max(a, b) + 1 })
  is_covered = List.filled_by(20, address => spans.any(span => span.has(address)))
  expect count_covered(spans) == is_covered.count(is_in => is_in)
}

test "a span reads back as it's printed" (span: Span) { expect Span.read(span.text()) == span }

test "what isn't a span" {
  expect Span.read(each("", "-", "5-", "-5", "9-5", "1-2-3", "+1", "2251799813685247")) is none
}

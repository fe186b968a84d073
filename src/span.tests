type Near = Int where 0 <= it < 20

test "overlapping spans count each address once" (ends: List<(Near, Near)>) {
  spans = ends.map(((a, b)) => Span { first: min(a, b), end: max(a, b) + 1 })
  is_covered = List.filled_by(20, address => spans.any(span => span.has(address)))
  expect count_covered(spans) == is_covered.count(is_in => is_in)
}

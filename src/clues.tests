import ./block { Label, build }

type Near = Int where 0 <= it < 12

// In each pass, these addresses hold a block that another test meant for address 99.
fn clues_after(passes: [Set<Near>]) -> Clues {
  var clues = Clues()
  leftover = build(Label { address: 99, pass: 1, seed: 8 })
  for done, addresses in passes {
    for address in addresses.keys().sorted() {
      clues.note(Label { address, pass: done + 1, seed: 7 }, leftover, :misplaced(99))
    }
  }

  clues
}

test "an address with leftovers counts once, in however many passes" (passes: List<Set<Near>>) {
  expect clues_after(passes).count_leftovers() == Set.of(passes.flat_map(pass => pass.keys())).size
}

test "leftovers that every pass sees take no more room with more passes" (addresses: Set<Near>) {
  (few, many) = (clues_after(List.filled(2, addresses)), clues_after(List.filled(20, addresses)))
  expect many.leftovers.size == few.leftovers.size
}

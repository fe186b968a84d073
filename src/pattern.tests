import ./simulator { Beyond, Defect, Design, Flaw, SimulatedCard }
import ./span { Span }
import ./survey

type Several = Int where 2 <= it <= 12

fn pattern_of(take design: Design) -> Pattern? {
  var card = SimulatedCard(design)
  outcome = survey.run(edit card, survey.Plan {})
  recognize(outcome.findings.runs, outcome.claimed)
}

fn defect(first: Int, end: Int, flaw: Flaw) -> Defect {
  Defect { cells: Span { first, end }, flaw }
}

const flaws: List<Flaw> = [:alias(2), :dead, :stale, :torn(4), :stuck(70, true), :flip(0), :noise]

test "each kind of fake is recognized, with its real size" (real: Several, extra: Several) {
  claimed = real + extra
  expect pattern_of(Design { claimed, real: claimed }) is none
  expect pattern_of(Design { claimed, real, beyond: :wrap }) == :wraps(real)
  expect pattern_of(Design { claimed, real, beyond: :repeat }) == :repeats(real)
  expect pattern_of(Design { claimed, real, beyond: :discard }) == :discards(real)
}

test "one flaw doesn't hide a wrap, or look like one" {
  for flaw in flaws {
    for cell in [0, 3, 7] {
      defects: List<Defect> = [defect(cell, cell + 1, flaw)]
      expect pattern_of(Design { claimed: 29, real: 8, defects }) == :wraps(8)
      expect pattern_of(Design { claimed: 8, real: 8, defects }) == :scattered
    }
  }
}

test "an end that fails in mixed ways isn't given a cause" {
  defects: List<Defect> = [defect(6, 9, :dead), defect(9, 10, :alias(2)), defect(10, 12, :noise)]
  expect pattern_of(Design { claimed: 12, real: 12, defects }) == :fails_from(6)
  expect pattern_of(Design { claimed: 4, real: 4, defects: [defect(0, 4, :stale)] })
    == :fails_from(0)
}

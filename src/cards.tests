// Generated cards, for the tests of several modules.
import ./simulator { Beyond, Defect, Design, Flaw }
import ./span { Span }
import ./survey { Plan }

type RealBlocks = Int where 1 <= it <= 40
type ExtraBlocks = Int where 0 <= it <= 200
type FewPasses = Int where 2 <= it <= 5

// Any value of this is a card that can be built, and a way to test it.
pub data Sample {
  real: RealBlocks,
  extra: ExtraBlocks?,
  beyond: Beyond,
  flaws: List<(u8, u8, Flaw)>,
  passes: FewPasses,
  seed: u64,
}

pub fn Sample.plan(self) -> Plan { Plan { passes: @passes, seed: @seed } }

// Folds each flaw's start, length and target onto the card's cells.
pub fn Sample.design(self) -> Design {
  defects = @flaws.map(((start, length, flaw)) => {
    first = Int(start) % @real
    count = 1 + Int(length) % (@real - first)
    Defect {
      cells: Span { first, end: first + count },
      flaw: if flaw is :alias(target) { :alias(target % (@real - count + 1)) } else { flaw },
    }
  })

  Design { claimed: @real + (@extra else 0), real: @real, beyond: @beyond, defects }
}

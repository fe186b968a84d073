// Generated cards, for the tests of several modules.
import ./block { Position }
import ./simulator { Beyond, Defect, Design, Flaw }
import ./span { Span }
import ./survey { Plan }

type RealBlocks = Int where 1 <= it <= 40
type ExtraBlocks = Int where 0 <= it <= 200
pub type FewPasses = Int where 2 <= it <= 5

// A flaw in the cells from `first` up to `end`, which is left out.
pub fn defect(first: Int, end: Int, flaw: Flaw) -> Defect {
  Defect { cells: Span { first, end }, flaw }
}

// Any value of this is a card that can be built, and a way to test it.
pub data Sample {
  real: RealBlocks,
  extra: ExtraBlocks?,
  beyond: Beyond,
  flaws: List<(u8, u8, Flaw)>,
  passes: FewPasses,
  seed: u64,
}

pub fn Sample.plan(self) -> Plan { Plan { passes: @passes, seed: @seed } }

// Folds each flaw's start, length and target onto the card's cells.
pub fn Sample.design(self) -> Design {
  defects = @flaws.map(((start, length, flaw)) => {
    first = Int(start) % @real
    count = 1 + Int(length) % (@real - first)
    folded: Flaw = if flaw is :alias(target) { :alias(target % (@real - count + 1)) } else { flaw }
    defect(first, first + count, folded)
  })

  Design { claimed: @real + (@extra else 0), real: @real, beyond: @beyond, defects }
}

// Moves every wrong bit into one of the two labels, where few would fall by chance.
pub fn Sample.aimed_at_labels(self) -> Sample {
  flaws = @flaws.map(((start, length, flaw)) => {
    aimed: Flaw = match flaw {
      :stuck(position, is_one) => :stuck(label_bit(position), is_one)
      :flip(position) => :flip(label_bit(position))
      else => flaw
    }

    (start, length, aimed)
  })

  Sample { ..self, flaws }
}

fn label_bit(position: Position) -> Position {
  (if position % 2 == 0 { 0 } else { 4056 * 8 }) + position / 2 % 256
}

// The wrong bits are in the first label, the pattern, the second label and the seal.
const kinds: List<Flaw> = [
  :alias(0),
  :alias(3),
  :dead,
  :stale,
  :torn(2),
  :torn(7),
  :stuck(64, true),
  :stuck(9000, false),
  :stuck(32512, true),
  :stuck(32512, false),
  :flip(64),
  :flip(32767),
  :noise,
]

// Every pair of kinds of flaw, on ranges that overlap, on an honest card and on each kind of fake.
pub fn paired_flaws() -> List<Design> {
  var designs = List<Design>()
  for (claimed, beyond) in [(6, Beyond.wrap), (20, :wrap), (9, :repeat), (9, :discard)] {
    for low in kinds {
      for high in kinds {
        defects: List<Defect> = [defect(1, 4, low), defect(3, 6, high)]
        designs.push(Design { claimed, real: 6, beyond, defects })
      }
    }
  }

  designs
}

// The card that `arguments_for` asks for. On a command line, --stuck-high outranks --stuck-low,
// whichever comes first.
pub fn as_on_command_line(design: Design) -> Design {
  Design { ..design, defects: design.defects.sorted_by(flawed => flawed.flaw is :stuck(_, true)) }
}

pub fn arguments_for(design: Design, plan: Plan) -> Text {
  var words = "{4 * design.claimed}K --real {4 * design.real}K --beyond {design.beyond.name}"
  words.add(" --passes {plan.passes} --seed {plan.seed}")
  for flawed in design.defects {
    cells = "{flawed.cells.first}-{flawed.cells.end - 1}"
    words.add(match flawed.flaw {
      :alias(target) => " --alias {cells}={target}"
      :dead => " --dead {cells}"
      :stale => " --stale {cells}"
      :torn(sectors) => " --torn {cells}={sectors}"
      :stuck(bit, is_one) => " --stuck-{if is_one { "high" } else { "low" }} {cells}={bit}"
      :flip(bit) => " --flip {cells}={bit}"
      :noise => " --noise {cells}"
    })
  }

  words
}

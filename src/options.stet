// The command line, which describes the simulated card and how to test it.
import cli
import settings { SizeBase }
import ./block { Position, block_size }
import ./simulator { Beyond, Defect, Design, TornSectors }
import ./span { Address, BlockCount, Span }
import ./survey { PassCount, Plan }

// Fills a simulated memory card with checked 4 KiB blocks, reads them back, and reports its faults
// and its largest sound stretch. Exits with 0 if the card is healthy, and 1 if it's faulty.
// BLOCKS is a block or a range, such as 5 or 5-9. Blocks and bits count from 0.
pub type Options {
  size: Capacity,                      // what the card claims to hold, such as 64M or 32G
  real: Capacity?,                     // what it really holds, if that's less
  beyond: Beyond = :wrap,              // what it does past that
  alias: List<(Span, Address)>,        // these share the storage of the blocks from TO on
  dead: List<Span>,                    // these ignore every write
  stale: List<Span>,                   // these ignore every write but their first
  torn: List<(Span, TornSectors)>,     // after their first write, these take only N of 8 sectors
  stuck_low: List<(Span, Position)>,   // this bit of each always reads as 0
  stuck_high: List<(Span, Position)>,  // this bit of each always reads as 1
  flip: List<(Span, Position)>,        // this bit of each is misread once
  noise: List<Span>,                   // these read as random bytes
  passes: PassCount = 2,               // how often to fill and read it
  seed: u64 = 1,                       // chooses the blocks' contents
} where (real else size).blocks <= size.blocks, "--real is more than the card claims"

pub Options is cli.Cli {
  size as "SIZE"
  real as "--real SIZE"
  beyond as "--beyond"
  alias as "--alias BLOCKS=TO"
  dead as "--dead BLOCKS"
  stale as "--stale BLOCKS"
  torn as "--torn BLOCKS=N"
  stuck_low as "--stuck-low BLOCKS=BIT"
  stuck_high as "--stuck-high BLOCKS=BIT"
  flip as "--flip BLOCKS=BIT"
  noise as "--noise BLOCKS"
}

pub data DefectOutside { cells: Span, last_cell: Address }

pub fn Options.plan(self) -> Plan { Plan { passes: @passes, seed: @seed } }

pub fn Options.design(self) -> Design {
  real = (@real else @size).blocks
  defects = @defects()
  if defects.first_where(defect => not defect.fits(real)) is some(outside) {
    fail DefectOutside { cells: outside.cells, last_cell: real - 1 }
  }

  Design { claimed: @size.blocks, real, beyond: @beyond, defects }
}

fn Options.defects(self) -> List<Defect> {
  var defects = List<Defect>()
  for (cells, target) in @alias { defects.push(Defect { cells, flaw: :alias(target) }) }
  for cells in @dead { defects.push(Defect { cells, flaw: :dead }) }
  for cells in @stale { defects.push(Defect { cells, flaw: :stale }) }
  for (cells, sectors) in @torn { defects.push(Defect { cells, flaw: :torn(sectors) }) }
  for (cells, bit) in @stuck_low { defects.push(Defect { cells, flaw: :stuck(bit, false) }) }
  for (cells, bit) in @stuck_high { defects.push(Defect { cells, flaw: :stuck(bit, true) }) }
  for (cells, bit) in @flip { defects.push(Defect { cells, flaw: :flip(bit) }) }
  for cells in @noise { defects.push(Defect { cells, flaw: :noise }) }
  defects
}

data Capacity { blocks: BlockCount }

Capacity is Shown, FromText {
  misfit = "has to be one or more whole 4K blocks, such as 64M or 32G"

  fn text(self) -> Text { "{@blocks * block_size}" }

  fn read(text: Str) -> Capacity? {
    bytes = try SizeBase.binary.parse_size(text)
    if bytes % block_size != 0 { return none }
    Capacity { blocks: try BlockCount.of(bytes / block_size) }
  }
}

// The command line, which describes a simulated card or names a file on a real one, and says how to
// test it.
import cli
import settings { SizeBase }
import ./block { Position, block_size }
import ./simulator { Beyond, Defect, Design, TornSectors }
import ./span { Address, BlockCount, Span }
import ./step { Request }
import ./survey { PassCount, Plan }

// Fills a memory card with checked 4 KiB blocks, reads them back, and reports its faults and its
// largest sound stretch. Exits with 0 if the card is healthy, and 1 if it's faulty.
// With --file and --record, it tests a card that's plugged in, a step at a time. After a step that
// exits with 4, unplug the card, plug it in again, and repeat the command.
// Without them, it tests a simulated card, which has the faults that the options give it.
// BLOCKS is a block or a range, such as 5 or 5-9. Blocks and bits count from 0.
pub type Options {
  size: Capacity,                      // what the card claims to hold, such as 64M or 32G
  real: Capacity?,                     // what it really holds, if that's less
  beyond: Beyond?,                     // what it does past that (wrap by default)
  alias: List<(Span, Address)>,        // these share the storage of the blocks from TO on
  dead: List<Span>,                    // these ignore every write
  stale: List<Span>,                   // these ignore every write but their first
  torn: List<(Span, TornSectors)>,     // after their first write, these take only N of 8 sectors
  stuck_low: List<(Span, Position)>,   // this bit of each always reads as 0
  stuck_high: List<(Span, Position)>,  // this bit of each always reads as 1
  flip: List<(Span, Position)>,        // this bit of each is misread once
  noise: List<Span>,                   // these read as random bytes
  passes: PassCount?,                  // how often to fill and read it (2 by default)
  seed: u64?,                          // chooses the blocks' contents (1, or random with --file)
  pub file: cli.File?,                 // the file to create and test, on the card
  pub record: cli.File?,               // where to keep that test's progress, off the card
  pub clean: Bool,                     // delete FILE once the test is over
}
  where (real else size).blocks <= size.blocks, "--real is more than the card claims",
    (file is none) == (record is none), "--file and --record have to be given together",
    not clean or file is not none or record is not none, "--clean needs --file and --record"

pub Options is cli.Cli {
  size as "SIZE"
  real as "--real SIZE"
  beyond as "--beyond"
  alias as "--alias BLOCKS=TO"
  dead as "--dead BLOCKS"
  stale as "--stale BLOCKS"
  torn as "--torn BLOCKS=N"
  stuck_low as "--stuck-low BLOCKS=BIT"
  stuck_high as "--stuck-high BLOCKS=BIT"
  flip as "--flip BLOCKS=BIT"
  noise as "--noise BLOCKS"
  file as "--file FILE"
  record as "--record RECORD"
}

pub data DefectOutside { cells: Span, last_cell: Address }

pub fn Options.plan(self) -> Plan {
  usual = Plan {}
  Plan { passes: @passes else usual.passes, seed: @seed else usual.seed }
}

pub fn Options.request(self) -> Request {
  Request { claimed: @size.blocks, passes: @passes, seed: @seed }
}

pub fn Options.describes_card(self) -> Bool {
  @real is not none or @beyond is not none or not @defects().is_empty()
}

pub fn Options.design(self) -> Design {
  real = (@real else @size).blocks
  defects = @defects()
  if defects.first_where(defect => not defect.fits(real)) is some(outside) {
    fail DefectOutside { cells: outside.cells, last_cell: real - 1 }
  }

  Design { claimed: @size.blocks, real, beyond: @beyond else :wrap, defects }
}

fn Options.defects(self) -> List<Defect> {
  var defects = List<Defect>()
  for (cells, target) in @alias { defects.push(Defect { cells, flaw: :alias(target) }) }
  for cells in @dead { defects.push(Defect { cells, flaw: :dead }) }
  for cells in @stale { defects.push(Defect { cells, flaw: :stale }) }
  for (cells, sectors) in @torn { defects.push(Defect { cells, flaw: :torn(sectors) }) }
  for (cells, bit) in @stuck_low { defects.push(Defect { cells, flaw: :stuck(bit, false) }) }
  for (cells, bit) in @stuck_high { defects.push(Defect { cells, flaw: :stuck(bit, true) }) }
  for (cells, bit) in @flip { defects.push(Defect { cells, flaw: :flip(bit) }) }
  for cells in @noise { defects.push(Defect { cells, flaw: :noise }) }
  defects
}

data Capacity { blocks: BlockCount }

Capacity is Shown, FromText {
  misfit = "has to be one or more whole 4K blocks, such as 64M or 32G"

  fn text(self) -> Text { "{@blocks * block_size}" }

  fn read(text: Str) -> Capacity? {
    bytes = try SizeBase.binary.parse_size(text)
    if bytes % block_size != 0 { return none }
    Capacity { blocks: try BlockCount.of(bytes / block_size) }
  }
}

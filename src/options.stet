// The command line, which describes the simulated card and how to test it.
import cli
import settings { SizeBase }
import ./block { block_size }
import ./simulator { Beyond, Design }
import ./span { BlockCount }
import ./survey { PassCount, Plan }

// Fills a simulated memory card with checked 4 KiB blocks, reads them back, and reports its faults
// and its largest sound stretch. Exits with 0 if the card is healthy, and 1 if it's faulty.
pub type Options {
  size: Capacity,          // what the card claims to hold, such as 64M or 32G
  real: Capacity?,         // what it really holds, if that's less
  beyond: Beyond = :wrap,  // what it does with addresses past its real size
  passes: PassCount = 2,   // how many times to fill it and read it back
  seed: u64 = 1,           // chooses the blocks' contents
} where (real else size).blocks <= size.blocks, "--real is more than the card claims"

pub Options is cli.Cli { size as "SIZE", real as "--real SIZE", beyond as "--beyond" }

pub fn Options.plan(self) -> Plan { Plan { passes: @passes, seed: @seed } }

pub fn Options.design(self) -> Design {
  Design { claimed: @size.blocks, real: (@real else @size).blocks, beyond: @beyond }
}

data Capacity { blocks: BlockCount }

Capacity is Shown, FromText {
  misfit = "has to be one or more whole 4K blocks, such as 64M or 32G"

  fn text(self) -> Text { "{@blocks * block_size}" }

  fn read(text: Str) -> Capacity? {
    bytes = try SizeBase.binary.parse_size(text)
    if bytes % block_size != 0 { return none }
    Capacity { blocks: try BlockCount.of(bytes / block_size) }
  }
}

import cli
import io
import printf
import system
import unix { Machine }
import ./block { block_size }
import ./options { Options }
import ./report
import ./simulator { SimulatedCard }
import ./survey

fn main() -> u8 {
  options = cli.read<Options>("cardtruth") catch e { return cli.report(e) }
  design = options.design() catch e {
    return cli.report(
      cli.invalid(
        "cardtruth",
        "the fault at block {e.cells.first} reaches past the last real block, {e.last_cell}",
      )
    )
  }

  // Without this, the system may grant the memory and then kill whatever it likes to find it.
  if Machine.memory() is :ok(memory) and design.real * block_size > memory.available {
    free = system.unquoted_line(printf.format_size(memory.available, :binary))
    return io.report(2, "cardtruth: the card's real size has to fit in memory, and {free} is free")
  }

  var card = SimulatedCard(design)
  outcome = survey.run(edit card, options.plan())
  io.write_stdout(report.render(options.plan(), outcome)) catch e {
    return io.report(3, "cardtruth: the report was lost: {e}")
  }

  if outcome.findings.runs.is_empty() { 0 } else { 1 }
}

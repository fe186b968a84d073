import cli
import io
import printf
import system
import unix { Machine }
import ./block { block_size }
import ./clean
import ./options { Options }
import ./refusal { Refusal }
import ./report
import ./signature { Signature }
import ./simulator { Design, SimulatedCard }
import ./span { Address, Span }
import ./step { FinishedTest, Request }
import ./survey { Outcome, Plan, Survey }

fn main() -> u8 {
  // Unless the report is lost, a card that was tested exits with 1 if it has findings, or else 0.
  claim every test_card(_, _) returned outcome {
    result
      == if io.write_stdout failed _ { 3 } else if outcome.findings.runs.is_empty() { 0 } else { 1 }
  }

  // The report gives the plan that was run, and its outcome.
  claim before report.render(plan, outcome) {
    test_card(_, plan) returned outcome or any step.run(_, _, _) returned progress {
      progress is :finished(ended) and ended.plan == plan and ended.outcome == outcome
    }
  }

  // It only skips the test if it exits with 2, or reading the command line ended the run.
  claim test_card called or step.run called or result == 2 or cli.read<Options> failed _

  options = cli.read<Options>("cardtruth") catch e { return cli.report(e) }
  if options.file is some(file) and options.record is some(record) {
    if options.describes_card() {
      return cli.report(cli.invalid("cardtruth", "--file can't go with a simulated card's options"))
    }

    return take_step(options.request(), file.path(), record.path(), options.clean)
  }

  design = options.design() catch e {
    return cli.report(
      cli.invalid(
        "cardtruth",
        "the fault at block {e.cells.first} reaches past the last real block, {e.last_cell}",
      )
    )
  }

  // Without this, the system may grant the memory and then kill whatever it likes to find it.
  if Machine.memory() is :ok(memory) and design.real * block_size > memory.available {
    free = system.unquoted_line(printf.format_size(memory.available, :binary))
    return io.report(2, "cardtruth: the card's real size has to fit in memory, and {free} is free")
  }

  outcome = test_card(design, options.plan())
  print(report.render(options.plan(), outcome), verdict(outcome))
}

fn take_step(request: Request, file: Path, record: Path, should_clean: Bool) -> u8 {
  // A refusal or an error exits with 2, and prints nothing that could pass for a verdict.
  claim if step.run failed _ { result == 2 and io.write_stdout never called }
  claim every step.run(_, _, _) returned progress {
    result
      == if io.write_stdout failed _ {
        3
      } else {
        match progress {
          :wrote(_, _) => 4
          :finished(ended) => if ended.outcome.findings.runs.is_empty() { 0 } else { 1 }
        }
      }
  }

  // A run that has neither read a round back nor written one says so before anything else.
  claim before io.write_stdout(text) {
    Survey.read_back returned _ or Survey.write returned _ or text.starts_with("Saved report: ")
  }

  // The file is only deleted if that was asked for, once the step has found the test finished.
  claim before clean.delete_file(sought, _, _) {
    should_clean and any step.run(_, _, _) returned progress {
      progress is :finished(ended) and ended.signature == sought
    }
  }

  // The report says so if this run deleted it, and only then.
  claim before report.file_notes(is_deleted) { is_deleted == (clean.delete_file returned true) }

  progress = step.run(request, file, record) catch e {
    return match e {
      Refusal(why) => io.report(2, "cardtruth: {why}")
      io.Error(why) => io.report(2, "cardtruth: {why}. Put that right, and repeat this command")
    }
  }

  match progress {
    :wrote(plan, round) => print(report.next_step(plan, round), 4)
    :finished(FinishedTest { plan, outcome, signature, is_saved }) => {
      is_deleted = should_clean and try_to_clean(signature, file, record)
      text = report.render(plan, outcome) + report.file_notes(is_deleted)
      print(if is_saved { report.saved_notice + text } else { text }, verdict(outcome))
    }
  }
}

// Returns whether this run deleted the file. A failure is logged, and doesn't hold up the report.
fn try_to_clean(signature: Signature, file: Path, record: Path) -> Bool {
  clean.delete_file(signature, file, record) catch e {
    Log.line("cardtruth: couldn't delete the test's file: {e}")
    false
  }
}

fn verdict(outcome: Outcome) -> u8 {
  if outcome.findings.runs.is_empty() { 0 } else { 1 }
}

// Returns the exit code, which is `code` unless the text is lost.
fn print(text: Str, code: u8) -> u8 {
  io.write_stdout(text) catch e { return io.report(3, "cardtruth: the report was lost: {e}") }
  code
}

fn test_card(design: Design, plan: Plan) -> Outcome {
  // A healthy card is never faulted, and all of it is recommended.
  claim if design.is_healthy() {
    result.findings.runs.is_empty() and result.stretch == Span { first: 0, end: design.claimed }
  }

  // So that survey.run's claims are about this card, this plan and this result.
  claim before survey.run<SimulatedCard>(tested, _) { tested.design == design }
  claim survey.run(_, plan) returned result

  var card = SimulatedCard(design)
  survey.run(edit card, plan)
}

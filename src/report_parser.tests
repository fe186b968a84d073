// Parses a printed report, as its owner would. Any word that's out of place fails the test.
import printf
import ./diagnosis { Fault, WrongBit }
import ./pattern { Pattern }
import ./span { Span }
import ./survey { Plan }

pub data Report {
  claimed: Int,
  plan: Plan,
  failed_count: Int = 0,
  pattern: Pattern? = none,
  faults: List<List<Fault>>,  // Each address has a fault for each line that covers it.
  stretch: Span? = none,
  first_byte: Int? = none,
  has_warning: Bool = false,
}

pub fn parse_report(text: Str) -> Report {
  lines = text.lines()
  [size, passes, seed] = blanks(lines[0], "Tested * in * passes, with seed *.") else {
    unexpected(lines[0])
  }

  claimed = blocks(size)
  plan = Plan { passes: number(passes), seed: seed.to_u64() else unexpected(seed) }
  var report = Report { claimed, plan, faults: List.filled(claimed, List<Fault>()) }
  var at = 2
  if lines[1] != "HEALTHY: every block read back as it was written." {
    report.failed_count = blocks(blank(lines[1], "FAULTY: * failed."))
    report.pattern = parse_pattern(blank(lines[2], "Pattern: *."))
    expect lines[3] == "" and lines[4] == "Failed blocks:"
    rows = lines[5..].find("") else unexpected(text)
    firsts = lines[5..5 + rows].map(row => parse_span(row.trim().cut(' ').0).first)
    expect firsts.is_sorted()
    for row in lines[5..5 + rows] { report.parse_row(row) }
    at = 5 + rows
  }

  expect lines[at] == ""
  report.parse_stretch(blank(lines[at + 1], "Largest sound stretch: *."))
  report.has_warning = lines.size > at + 2
  if report.has_warning {
    expect lines[at + 2..] == ["Write nothing outside it, since that may overwrite what's inside."]
  }

  report
}

fn Report.parse_stretch(edit self, text: Str) {
  if text == "none" { return }
  [range, size, byte] = blanks(text, "*, which is * from byte *") else unexpected(text)
  stretch = parse_span(range)
  expect blocks(size) == stretch.end - stretch.first
  @stretch = stretch
  @first_byte = number(byte)
}

fn Report.parse_row(edit self, row: Str) {
  words = row.words().list()
  span = parse_span(words[0])
  detail = words[2..].join(" ")
  if words[1] != "misplaced" {
    fault = parse_fault(words[1], detail)
    for address in span.first..span.end { @faults[address].push(fault) }
    return
  }

  sources = blank(detail, "holds the data meant for *")
  meant_for = parse_span(sources.trim_suffix(", over and over"))
  expect meant_for.count() <= span.count()
  expect sources.ends_with(", over and over") == (meant_for.count() < span.count())
  var source = meant_for.first
  for address in span.first..span.end {
    @faults[address].push(:misplaced(source))
    source = if source + 1 == meant_for.end { meant_for.first } else { source + 1 }
  }
}

fn parse_fault(name: Str, detail: Str) -> Fault {
  match name {
    "lost" if detail == "reads as blank" => :lost
    "garbled" if detail == "holds data that was never written" => :garbled
    "stale" => :stale(number(blank(detail, "still holds the data of pass *")))
    "torn" => :torn(number(blank(detail, "has * of 8 sectors from the latest write")))
    "stuck" => :stuck(parse_bits(detail, "bit * stuck at *"))
    "flipped" =>
      :flipped(parse_bits(blank(detail, "*, not confirmed as stuck"), "bit * misread as *"))
    else => unexpected("{name} {detail}")
  }
}

fn parse_bits(text: Str, form: Str) -> List<WrongBit> {
  text.split_text(", ").map(item => {
    [position, value] = blanks(item, form) else unexpected(item)
    expect value is "0" | "1"
    WrongBit { position: number(position), reads_one: value == "1" }
  })
}

fn parse_pattern(text: Str) -> Pattern {
  if blanks(text, "addresses wrap around every *") is some([size]) { return :wraps(blocks(size)) }
  if blanks(text, "every address from * on repeats block *") is some([first, repeated]) {
    expect number(repeated) == number(first) - 1
    return :repeats(number(first))
  }

  if blanks(text, "all that's written from block * on is lost") is some([first]) {
    return :discards(number(first))
  }

  if text == "scattered faults" { return :scattered }
  :fails_from(number(blank(text, "every block from * on failed")))
}

fn parse_span(text: Str) -> Span {
  (first, last) = text.cut('-')
  Span { first: number(first), end: number(last else first) + 1 }
}

// Parses an amount such as "16 blocks (64.0 KiB)", whose parts have to agree.
fn blocks(text: Str) -> Int {
  [digits, noun, size] = blanks(text, "* * (*)") else unexpected(text)
  count = number(digits)
  expect noun == if count == 1 { "block" } else { "blocks" }
  expect size == printf.format_size(count * 4096, :binary)
  count
}

fn number(text: Str) -> Int { text.parse_digits(10) else unexpected(text) }

fn blank(text: Str, form: Str) -> Text {
  [only] = blanks(text, form) else unexpected(text)
  only
}

// Returns what the text has in place of each star, or none if it isn't of that form.
fn blanks(text: Str, form: Str) -> List<Text>? {
  fixed = form.split('*').list()
  var rest = try (try text.strip_prefix(fixed[0])).strip_suffix(fixed[fixed.size - 1])
  var found = List<Text>()
  for between in fixed[1..fixed.size - 1] {
    (before, after) = rest.cut_text(between)
    found.push(before)
    rest = try after
  }

  found.push(rest)
  found
}

fn unexpected(text: Str) -> never { panic("the report can't be parsed at: {text}") }

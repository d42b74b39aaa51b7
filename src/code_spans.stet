// Follows Markdown's code spans from left to right. A span runs from some backticks to the next run
// of just as many, and if there's no such run, the backticks are only text.

// Until it has looked ahead, it takes every run to begin a span.
pub type CodeSpans {
  backticks: Size = 0,               // how many began the span that's open
  last_runs: Map<Int, Int>? = none,  // where the last run of each length starts
}

pub fn CodeSpans.new() -> CodeSpans { CodeSpans {} }

// Notes the runs from `start` to the end of `source`, so that one with no match needs no search.
pub fn CodeSpans.look_ahead(edit self, source: [u8], start: Size) {
  var runs = Map<Int, Int>(), at = start
  while source[at..].find('`') is some(offset) {
    run = at + offset
    at = source.skip(run, "`")
    runs[at - run] = run
  }

  @last_runs = runs
}

pub fn CodeSpans.is_open(self) -> Bool { @backticks > 0 }

// No span runs on into another block.
pub fn CodeSpans.begin_block(edit self) { @backticks = 0 }

// Passes a run of backticks or one byte of code. Returns none if there's neither at `at`.
pub inline fn CodeSpans.pass(edit self, source: [u8], at: Size) -> Size? {
  if source[at] == '`' { return @pass_backticks(source, at) }
  if @is_open() { at + 1 } else { none }
}

// Passes the backticks at `start`, and all of any span that they begin. It has to have looked
// ahead.
pub fn CodeSpans.pass_span(edit self, source: [u8], start: Size) -> Size {
  var at = @pass_backticks(source, start)
  while @is_open() {
    run = at + (source[at..].find('`') else panic("a later run has this length"))
    at = @pass_backticks(source, run)
  }

  at
}

inline fn CodeSpans.pass_backticks(edit self, source: [u8], start: Size) -> Size {
  end = source.skip(start, "`")
  if @backticks == end - start {
    @backticks = 0
  } else if not @is_open() and @may_be_matched(start, end - start) {
    @backticks = end - start
  }

  end
}

fn CodeSpans.may_be_matched(self, start: Size, length: Int) -> Bool {
  @last_runs is not some(runs) or (runs.get(length) is some(last) and last > start)
}

// Finds the formulas in Markdown, by README.md's rule. One may run over several blocks, as when a
// line of it begins with "+ ".
import ./closers { Closers }
import ./html_tags
import ./link { Span }
import ./markdown_syntax as syntax
import ./source_text { Stretch }

// Marks each link whose address begins in a formula. `code` has the code blocks and code spans.
pub fn mark(edit spans: List<Span>, take source: List<u8>, code: [Stretch]) {
  if spans.is_empty() or not source.has('$') { return }
  for Stretch { start, end } in code { source_text.mask(edit source[start..end]) }
  mask_html_code(edit source)

  formulas = find(source)
  for edit span in spans {
    next = formulas.partition_point(formula => formula.end <= span.start)
    span.is_in_formula = formulas.get(next) is some(formula) and formula.start < span.start
  }
}

fn mask_html_code(edit source: List<u8>) {
  var at = 0, closers = Closers()
  while syntax.find_unescaped(source, at, "<") is some(start) {
    at = html_code_end(source, start, edit closers) else start + 1
    source_text.mask(edit source[start..at])
  }
}

fn html_code_end(source: [u8], start: Size, edit closers: Closers) -> Size? {
  if closers.comment_end(source, start) is some(end) { return end }
  tag = try html_tags.start_tag(source[..try syntax.tag_end(source, start)], start)
  if tag.name is "code" | "pre" | "script" | "style" { closers.end_tag(source, tag) } else { none }
}

fn find(source: [u8]) -> List<Stretch> {
  var formulas = List<Stretch>(), at = 0, blank_line = 0
  while syntax.find_unescaped(source, at, "$") is some(start) {
    if start >= blank_line { blank_line = source_text.next_blank_line(source, start) }
    is_double = source[start..].starts_with("$$")
    at = start + if is_double { 2 } else { 1 }
    text = source[..blank_line]
    at = (if is_double { double_end(text, at) } else { single_end(text, at) }) else continue
    formulas.push(Stretch { start, end: at })
  }

  formulas
}

fn double_end(source: [u8], from: Size) -> Size? {
  var at = from
  loop {
    at = 1 + try syntax.find_unescaped(source, at, "$")
    if source.get(at) == '$' { return at + 1 }
  }
}

fn single_end(source: [u8], from: Size) -> Size? {
  close = try syntax.find_unescaped(source, from, "$")
  if source[from].is_space() or source[close - 1].is_space() { none } else { close + 1 }
}

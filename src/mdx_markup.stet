// Goes through the text of an MDX document a line at a time, before that's read as Markdown. It
// adds the links in tags, and masks the tags' attributes, JavaScript, comments, scripts and styles.
import html/scan
import ./closers { Closers }
import ./code_spans { CodeSpans }
import ./findings { Findings }
import ./html_links
import ./html_tags { StartTag }
import ./javascript { Braces }
import ./markdown_syntax as syntax
import ./source_text

pub type Scanner {
  braces: Braces = Braces(),
  closers: Closers = Closers(),
  code_spans: CodeSpans = CodeSpans(),
  quotes: Size = 0,         // how many quotes the line is in
  open_brackets: Size = 0,  // in the paragraph so far
  blank_line: Size = 0,     // as far as `code_spans` has looked ahead
}

pub fn Scanner.new() -> Scanner { Scanner {} }

pub fn Scanner.begin_block(edit self, quotes: Size) {
  @quotes = quotes
  @code_spans.begin_block()
  @open_brackets = 0
}

// Reads an import or an export, and returns where its last line ends.
pub fn Scanner.read_module(
  edit self,
  edit findings: Findings,
  edit source: [u8],
  start: Size,
) -> Size {
  end = source[..javascript.module_end(source, start, edit @braces)].trim_end().size
  @add_script(edit findings, source[..end], start)
  source_text.mask(edit source[start..end])
  source_text.line_end(source, end)
}

// Returns where the line ends, which is on a later one if its markup runs on. Also returns whether
// it's part of a text. A line that has only markup isn't, unless it's in a link's brackets.
pub fn Scanner.read_line(
  edit self,
  edit findings: Findings,
  edit source: [u8],
  start: Size,
) -> (Size, Bool) {
  var at = start, is_text = @open_brackets > 0
  while source.get(at) is some(byte) and byte is not '\r' | '\n' {
    if not @code_spans.is_open() and @read_markup(edit findings, edit source, at) is some(end) {
      at = end
    } else {
      is_text = is_text or not byte.is_space()
      at = @pass_text(source, at)
    }
  }

  (at, is_text)
}

inline fn Scanner.pass_text(edit self, source: [u8], at: Size) -> Size {
  // Where the block ends isn't known yet, but it can't run past a blank line.
  if source[at] == '`' and at >= @blank_line {
    @blank_line = source_text.next_blank_line(source, at)
    @code_spans.look_ahead(source[..@blank_line], at)
  }

  if @code_spans.pass(source, at) is some(next) { return next }
  if source[at] == '[' { @open_brackets += 1 }
  if source[at] == ']' and @open_brackets > 0 { @open_brackets -= 1 }
  at + syntax.character_size(source, at)
}

// What's masked keeps its braces or angle brackets, since it may be a link's address instead.
fn Scanner.read_markup(
  edit self,
  edit findings: Findings,
  edit source: [u8],
  start: Size,
) -> Size? {
  if source[start] == '{' {
    end = try @braces.end(source, start)
    @add_script(edit findings, source[..end], start)
    source_text.mask(edit source[start + 1..end - 1])
    return end
  }

  if source[start] != '<' { return none }
  if @closers.comment_end(source, start) is some(end) {
    source_text.mask(edit source[start..end])
    return end
  }

  tag = try @tag(source, start)
  add_addresses(edit findings, source, tag)
  for attribute in tag.attributes {
    if is_script(attribute, source) {
      @add_script(edit findings, source[..attribute.value_end], attribute.value_start)
    }
  }

  // A <Title> is a component like any other, so the Markdown reader mustn't see that name.
  text_end = if tag.name is "script" | "style" { @closers.text_end(source, tag) } else { none }
  from = start + 1 + if tag.holds_text() { 0 } else { tag.name.size }
  source_text.mask(edit source[from..text_end else (tag.end - if tag.is_empty { 2 } else { 1 })])
  text_end else tag.end
}

// The tags in JavaScript have links like any others, unless they're in a comment or in backticks.
fn Scanner.add_script(edit self, edit findings: Findings, source: [u8], start: Size) {
  var at = start
  while at < source.size {
    end = javascript.token_end(source, at)
    for inner in at..end {
      if source[at] is not '/' | '`' and source[inner] == '<' and @tag(source, inner) is some(tag) {
        add_addresses(edit findings, source, tag)
      }
    }

    at = end
  }
}

// A value such as {url} is a placeholder, but one that may hold tags is only searched for theirs.
fn add_addresses(edit findings: Findings, source: [u8], tag: StartTag) {
  attributes = tag.attributes.filter(each => {
    not (is_script(each, source) and source[each.value_start..each.value_end].has('<'))
  })

  html_links.add_addresses(edit findings, source, StartTag { ..tag, attributes })
}

fn is_script(attribute: scan.Attribute, source: [u8]) -> Bool {
  source[attribute.value_start] == '{' and source[attribute.value_start - 1] is not '"' | '\''
}

const name_bytes =
  ascii_set_where(c => c is 'a'..='z' | 'A'..='Z' | '0'..='9' | '-' | '_' | '.' | ':' | '$')

// Unlike HTML's, a tag may have JavaScript in it, or no name. An end tag's name begins with its /.
fn Scanner.tag(edit self, source: [u8], start: Size) -> StartTag? {
  name_start = start + if source[start..].starts_with("</") { 2 } else { 1 }
  if (try source.get(name_start)) is not 'a'..='z' | 'A'..='Z' | '>' { return none }

  name_end = source.skip(name_start, name_bytes)
  var attributes = List<scan.Attribute>(), at = @skip_blanks(source, name_end)
  while source[at..] is not ['>', ..] | ['/', '>', ..] {
    at = @skip_blanks(source, try @add_attribute(edit attributes, source, at))
  }

  (name, is_empty) = (html_tags.lower(source[start + 1..name_end]), source[at] == '/')
  StartTag { name, attributes, is_empty, end: at + if is_empty { 2 } else { 1 } }
}

// Returns where the attribute ends. One that has no value isn't added, and {...props} has no name.
fn Scanner.add_attribute(
  edit self,
  edit attributes: List<scan.Attribute>,
  source: [u8],
  start: Size,
) -> Size? {
  name_end = source.skip(start, name_bytes)
  var value = start
  if name_end > start {
    equals = @skip_blanks(source, name_end)
    if source.get(equals) != '=' { return name_end }
    value = @skip_blanks(source, equals + 1)
  } else if source.get(start) != '{' {
    return none
  }

  first = try source.get(value)
  end = try if first == '{' { @script_end(source, value) } else { syntax.value_end(source, value) }
  quote_size = if first is '"' | '\'' { 1 } else { 0 }
  attributes.push(scan.Attribute {
    name_start: start,
    name_end,
    value_start: value + quote_size,
    value_end: end - quote_size,
    is_name_verbatim: false,
    is_value_verbatim: false,
  })

  end
}

// A tag in a script's string can't have braces that outlast that script.
fn Scanner.script_end(edit self, source: [u8], start: Size) -> Size? {
  end = try @braces.end(source, start)
  if end <= source.size { end } else { none }
}

// A tag's later lines still have their quotes' marks, which aren't its end.
fn Scanner.skip_blanks(self, source: [u8], start: Size) -> Size {
  var at = start, marks = 0
  loop {
    match source.get(at) {
      some('\r' | '\n') => marks = @quotes
      some('>') if marks > 0 => marks -= 1
      some(' ' | '\t') => {}
      else => return at
    }

    at += 1
  }
}

// Finds where a piece of JavaScript ends in MDX. A brace in a string or a comment doesn't count.
import ./markdown_syntax as syntax
import ./source_text

// A quote or a slash after anything else is an element's text, as in <p>Don't</p>.
const before_operand = ascii_set(" \t\r\n\{([,;:=+?&|!")

const single_quote_stops = ascii_set("'\r\n")
const double_quote_stops = ascii_set("\"\r\n")

// Passes a string, a comment or one character.
pub fn token_end(source: [u8], start: Size) -> Size {
  may_be_operand = start == 0 or before_operand.has(source[start - 1])
  end: Size? = match source[start..] {
    ['`', ..] => string_end(source, start, "`")
    _ if not may_be_operand => none
    ['\'', ..] => string_end(source, start, single_quote_stops)
    ['"', ..] => string_end(source, start, double_quote_stops)
    ['/', '/', ..] if not source[..start].ends_with(":") => source_text.line_end(source, start)
    ['/', '*', ..] => match source[start + 2..].find_bytes("*/") {
      some(size) => start + size + "/**/".size
      none => source.size
    }
    else => none
  }

  end else (start + syntax.character_size(source, start))
}

fn string_end(source: [u8], start: Size, stops: AsciiSet) -> Size? {
  close = try syntax.find_unescaped(source, start + 1, stops)
  if source[close] == source[start] { close + 1 } else { none }
}

// Matches the braces of one text. No part of it is read twice, so that a run of them doesn't take
// quadratic time.
pub type Braces { ends: Map<Size, Size> = Map(), read_to: Size = 0 }

pub fn Braces.new() -> Braces { Braces {} }

// Returns none if the brace at `start` is never closed.
pub fn Braces.end(edit self, source: [u8], start: Size) -> Size? {
  if start >= @read_to {
    var open: List<Size> = [start]
    @read_to = start + 1
    while @read_to < source.size and open.last() is some(innermost) {
      at = @read_to
      @read_to = token_end(source, at)
      if source[at] == '{' { open.push(at) }
      if source[at] == '}' {
        @ends[innermost] = at + 1
        _ = open.pop()
      }
    }
  }

  @ends.get(start)
}

pub fn begins_module(line: [u8]) -> Bool {
  line.starts_with("import ") or line.starts_with("export ")
}

// An import or an export runs to the next blank line that isn't between braces.
pub fn module_end(source: [u8], start: Size, edit braces: Braces) -> Size {
  var at = start, end = source_text.next_blank_line(source, start)
  while at < end {
    closed = if source[at] == '{' { braces.end(source, at) } else { none }
    at = closed else token_end(source[..end], at)
    if at > end { end = source_text.next_blank_line(source, at) }
  }

  end
}

// Finds the addresses in the attributes that hold more than an address.
import html
import ./closers { Closers }
import ./link { Span }
import ./source_text { blanks }

// A value as a browser reads it, with its escapes undone. `starts` has where each of its bytes is
// written, and then where it ends.
type Value { text: List<u8> = [], starts: List<Size> = [] }

// A placeholder is read as one letter, and so is an escape that isn't of ASCII.
fn Value.new(source: [u8], span: Span, placeholders: Map<Size, Size>) -> Value {
  var value = Value {}, at = span.start
  while at < span.end {
    value.starts.push(at)
    if placeholders.get(at) is some(end) {
      value.text.push('x')
      at = end
    } else if source[at] == '&'
        and html.parse_reference(source[at + 1..span.end], in_attribute: true)
          is some((text, size)) {
      value.text.push(if text.size == 1 { text[0] } else { 'x' })
      at += 1 + size
    } else {
      value.text.push(source[at])
      at += 1
    }
  }

  value.starts.push(span.end)
  value
}

// Returns a whole value for comparing with a keyword, which is why it needs only ASCII's escapes.
pub fn read_value(source: [u8], span: Span) -> List<u8> { Value(source, span, Map()).text }

fn Value.span(self, start: Size, end: Size) -> Span {
  Span { start: @starts[start], end: @starts[end], syntax: :html }
}

const separators = ascii_set(" \t\r\n,")

// A srcset lists pictures, as in "small.png 1x, large.png 2x". Nothing in a placeholder divides it.
pub fn add_source_set(edit spans: List<Span>, source: [u8], span: Span) {
  value = Value(source, span, placeholder_ends(source, span.start))
  text = value.text
  var start = text.skip(0, separators)
  while start < text.size {
    var end = start + (text[start..].find_in(blanks) else text.size - start)
    while text[end - 1] == ',' { end -= 1 }
    link.add_address(edit spans, source, value.span(start, end))
    start = text.skip(end + text[end..].find_or_end(','), separators)
  }
}

// Returns where each placeholder ends, by where it starts. One that isn't closed is only text.
fn placeholder_ends(source: [u8], from: Size) -> Map<Size, Size> {
  var ends = Map<Size, Size>(), braces = List<Size>(), closers = Closers(), at = from
  while at < source.size {
    start = at
    at += 1
    match source[start..] {
      ['{', ..] => braces.push(start)
      ['}', ..] => if braces.pop() is some(open) { ends[open] = at }
      ['<', mark, ..] if mark is '?' | '%' => {
        closer: Str = if mark == '?' { "?>" } else { "%>" }
        at = closers.end_of(closer, source, start + 2) else continue
        ends[start] = at
      }
      else => {}
    }
  }

  ends
}

const delay_bytes = ascii_set("0123456789.")

// The content of a <meta http-equiv="refresh"> has a delay and then perhaps an address, as in
// "0; url=new.html".
pub fn add_refresh(edit spans: List<Span>, source: [u8], span: Span) {
  value = Value(source, span, Map())
  text = value.text
  delay = text.skip(0, blanks)
  delay_end = text.skip(delay, delay_bytes)
  var start = text.skip(delay_end, blanks), end = text.size
  if text.get(start) is some(';' | ',') { start = text.skip(start + 1, blanks) }
  if delay_end == delay or start == delay_end { return }

  if text[start..].first_items(3).equals_no_case_ascii("url") {
    equals = text.skip(start + 3, blanks)
    if text.get(equals) == '=' { start = text.skip(equals + 1, blanks) }
  }

  if text.get(start) is some(quote) and quote is '"' | '\'' {
    start += 1
    end = start + text[start..].find_or_end(quote)
  }

  link.add_address(edit spans, source, value.span(start, end))
}

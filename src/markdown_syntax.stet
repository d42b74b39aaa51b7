// The small pieces of CommonMark, such as escapes, labels and titles. A function whose name ends in
// `_end` returns where its piece ends, or none if there isn't one at that place.
import ./link { Span }
import ./source_text { blanks }

// Returns the first of `stops` that has no backslash before it.
pub fn find_unescaped(source: [u8], start: Size, stops: AsciiSet) -> Size? {
  var at = start
  while at < source.size {
    if stops.has(source[at]) { return at }
    at += character_size(source, at)
  }

  none
}

// A backslash and the punctuation that it escapes count as one character.
pub fn character_size(source: [u8], at: Size) -> Size {
  if source[at] == '\\' and source.get(at + 1) is some(next) and link.is_punctuation(next) {
    2
  } else {
    1
  }
}

const square_brackets = ascii_set("[]")
const angle_stops = ascii_set("<>\r\n")
const parentheses = ascii_set("()")

// A label is in square brackets, as in [setup].
pub fn label_end(source: [u8], start: Size) -> Size? {
  if source.get(start) != '[' { return none }
  close = try find_unescaped(source, start + 1, square_brackets)
  if source[close] == ']' { close + 1 } else { none }
}

// CommonMark lets a reader limit this, which keeps a run of "[](" from taking quadratic time.
const max_open_parentheses = 32

// Reads a link's destination, and returns its address too.
pub fn destination(source: [u8], start: Size) -> (Span, Size)? {
  if source.get(start) == '<' {
    close = try find_unescaped(source, start + 1, angle_stops)
    if source[close] != '>' { return none }
    return (Span { start: start + 1, end: close, syntax: :markdown }, close + 1)
  }

  var end = start, open = 0
  while end < source.size and source[end] > ' ' and (source[end] != ')' or open > 0) {
    if source[end] == '(' { open += 1 }
    if source[end] == ')' { open -= 1 }
    if open > max_open_parentheses { return none }
    end += character_size(source, end)
  }

  if open == 0 { (Span { start, end, syntax: :markdown }, end) } else { none }
}

// A title follows a destination and a blank, in quotes or parentheses.
pub fn title_end(source: [u8], start: Size) -> Size? {
  open = source.skip(start, blanks)
  if open == start { return none }
  close = try match try source.get(open) {
    '"' => find_unescaped(source, open + 1, "\"")
    '\'' => find_unescaped(source, open + 1, "'")
    '(' => find_unescaped(source, open + 1, parentheses)
    else => none
  }

  if source[close] == '(' { none } else { close + 1 }
}

pub const tag_name_bytes = ascii_set_where(c => c is 'a'..='z' | 'A'..='Z' | '0'..='9' | '-')

const attribute_bytes =
  ascii_set_where(c => c is 'a'..='z' | 'A'..='Z' | '0'..='9' | '-' | '_' | '.' | ':')

const unquoted_value_stops = ascii_set(" \t\r\n\"'=<>`")

// An HTML start tag or end tag. Markdown is stricter than a browser about what counts as one.
pub fn tag_end(source: [u8], start: Size) -> Size? {
  is_closing = source.get(start + 1) == '/'
  name = start + if is_closing { 2 } else { 1 }
  if not (try source.get(name)).is_letter() { return none }

  var at = source.skip(name, tag_name_bytes)
  while not is_closing and attribute_end(source, at) is some(end) { at = end }
  at = source.skip(at, blanks)
  if not is_closing and source.get(at) == '/' { at += 1 }
  if source.get(at) == '>' { at + 1 } else { none }
}

fn attribute_end(source: [u8], start: Size) -> Size? {
  name = source.skip(start, blanks)
  if name == start or (try source.get(name)) is not 'a'..='z' | 'A'..='Z' | '_' | ':' {
    return none
  }

  name_end = source.skip(name, attribute_bytes)
  equals = source.skip(name_end, blanks)
  if source.get(equals) != '=' { return name_end }

  value_end(source, source.skip(equals + 1, blanks))
}

pub fn value_end(source: [u8], value: Size) -> Size? {
  first = try source.get(value)
  if first is '"' | '\'' { return value + 2 + try source[value + 1..].find(first) }
  size = try source[value..].find_in(unquoted_value_stops)
  if size > 0 { value + size } else { none }
}

const autolink_stops = ascii_set(" \t\r\n<>")

// An autolink, such as <https://example.com>, always leads out of the tree.
pub fn autolink_end(source: [u8], start: Size) -> Size? {
  close = start + 1 + try source[start + 1..].find_in(autolink_stops)
  if source[close] == '>' and link.has_scheme(source[start + 1..close]) { close + 1 } else { none }
}

// The spaces and lines of a document's bytes, whatever its format.

pub const blanks = ascii_set(" \t\r\n")
pub const spaces = ascii_set(" \t")
const line_breaks = ascii_set("\r\n")

pub data Stretch { start: Size, end: Size }

// Writes letters over all but the blanks, so that what's read later finds no markup there.
pub fn mask(edit text: [u8]) {
  for edit byte in text {
    if not blanks.has(byte) { byte = 'x' }
  }
}

const byte_order_mark = "\u{feff}"

// Returns where the first line begins.
pub fn first_line(source: [u8]) -> Size {
  if source.starts_with(byte_order_mark) { byte_order_mark.size } else { 0 }
}

pub fn line_end(source: [u8], at: Size) -> Size {
  at + (source[at..].find_in(line_breaks) else source.size - at)
}

pub fn next_line(source: [u8], at: Size) -> Size {
  end = line_end(source, at)
  if source[end..].starts_with("\r\n") { end + 2 } else { min(end + 1, source.size) }
}

// Whether the rest of the line is blank.
pub fn ends_line(source: [u8], at: Size) -> Bool {
  source.get(source.skip(at, spaces)) is none | some('\r' | '\n')
}

// Returns where a blank line next begins, or else where the text ends.
pub fn next_blank_line(source: [u8], at: Size) -> Size {
  var start = next_line(source, at)
  while not ends_line(source, start) { start = next_line(source, start) }
  start
}

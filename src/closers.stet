// Finds where the comments, scripts and other enclosed parts of one text end.
import html/scan
import ./html_tags { StartTag }

// It remembers each closer that's missing from the rest of the text, so that a run of openers
// doesn't take quadratic time.
pub type Closers { missing: List<Text> = [] }

pub fn Closers.new() -> Closers { Closers {} }

// Returns where the next `closer` ends.
pub inline fn Closers.end_of(edit self, closer: Str, source: [u8], from: Size) -> Size? {
  if @missing.has(closer) { return none }
  if source[from..].find_bytes(closer) is some(size) { return from + size + closer.size }
  @missing.push(closer)
  none
}

// Returns none unless a comment or a CDATA section begins at `start`, and is closed. As in a
// browser, --!> closes a comment too.
pub fn Closers.comment_end(edit self, source: [u8], start: Size) -> Size? {
  rest = source[start..]
  if rest.starts_with("<![CDATA[") { return @end_of("]]>", source, start) }
  if not rest.starts_with("<!--") or @missing.has("-->") { return none }

  end = scan.comment(source, start).end
  if end < source.size or source.ends_with("-->") { return end }
  @missing.push("-->")
  none
}

// Returns where the element's end tag begins, if it holds text and has one.
pub fn Closers.text_end(edit self, source: [u8], tag: StartTag) -> Size? {
  if tag.holds_text() { @end_tag(source, tag) } else { none }
}

pub fn Closers.end_tag(edit self, source: [u8], tag: StartTag) -> Size? {
  if tag.is_empty or @missing.has(tag.name) { return none }
  end = scan.raw_text_end(source, tag.end, tag.name)
  if end < source.size { return end }
  @missing.push(tag.name)
  none
}

// Goes through the HTML in a Markdown document a line at a time, since its tags and comments affect
// where a block ends.
import html/scan
import ./closers { Closers }
import ./code_spans { CodeSpans }
import ./html_tags { StartTag }
import ./markdown_lines as lines
import ./markdown_syntax as syntax

// How an element's content is read. A span is Markdown too, but can't begin with indented code.
pub type Holds = markdown | span | html | as_around_it
pub data Element { name: Text, holds: Holds }

pub fn Element.holds_markdown(self) -> Bool { @holds is :markdown | :span }

fn element_of(tag: StartTag, source: [u8]) -> Element? {
  if tag.is_empty or void_tags.has(tag.name) { return none }
  asked = tag.value(source, "markdown").map(value => source[value.start..value.end].utf8_lossy())
  holds: Holds = match asked {
    _ if tag.holds_text() or tag.name == "pre" => :html
    none | some("0") => if lines.block_tags.has(tag.name) { :html } else { :as_around_it }
    some("block") => :markdown
    some("span") => :span
    some(_) => if span_tags.has(tag.name) { :span } else { :markdown }
  }

  Element { name: tag.name, holds }
}

const void_tags: List<Text> = [
  "area", "base", "br", "col", "embed", "hr", "img", "input", "link", "meta", "param", "source",
  "track", "wbr",
]

const span_tags: List<Text> = [
  "address", "dd", "dt", "h1", "h2", "h3", "h4", "h5", "h6", "legend", "li", "p", "summary", "td",
  "th",
]

// The last of these is a comment or an empty element.
pub type Markup = opens(Element) | closes(name: Text) | other

pub type Scanner {
  pub readonly at: Size = 0,
  tag_start: Size? = none,  // of a tag that isn't finished yet
  hidden_end: Size = 0,     // of the last comment, or the text of the last script or the like
  code_spans: CodeSpans = CodeSpans(),
  closers: Closers = Closers(),
}

pub fn Scanner.new() -> Scanner { Scanner {} }

pub fn Scanner.start_at(edit self, start: Size) {
  @at = start
  @tag_start = none
  @hidden_end = 0
  @code_spans.begin_block()
}

pub fn Scanner.is_in_tag(self) -> Bool { @tag_start is not none }

// Whether a comment or a script that has begun goes on as far as this.
pub fn Scanner.hides(self, position: Size) -> Bool { position <= @hidden_end }

const name_bytes = ascii_set_where(c => c > ' ' and c is not '/' | '>')

// Returns the next markup in a line of HTML. `source` is the whole document, but only its lines up
// to `end` have had their quotes' marks blanked, so a tag doesn't look ahead for its >.
pub fn Scanner.next(edit self, source: [u8], end: Size) -> Markup? {
  while @at < end {
    if @tag_start is some(start) {
      byte = source[@at]
      @at = if byte is '>' | '/' or byte.is_space() {
        @at + 1
      } else {
        scan.attribute(source, @at).1
      }

      if byte == '>' { return @finish_tag(source, start) }
    } else if scan.markup_at(source, @at) is :start_tag | :end_tag {
      @tag_start = @at
      @at = source.skip(@at + 2, name_bytes)
    } else if @closers.comment_end(source, @at) is some(comment_end) {
      @hide_to(comment_end)
      return :other
    } else {
      @at = scan.text_end(source[..end], @at)
    }
  }

  none
}

// Returns the next markup in a line of Markdown, and where it starts. One in code doesn't count.
// This can't look ahead for a span's last backticks, since the tags that it finds decide where the
// block ends. So backticks that are never matched hide the tags in the rest of their block.
pub fn Scanner.next_in_text(edit self, source: [u8], end: Size) -> (Markup, Size)? {
  line = source[..end]
  while @at < end {
    start = @at
    if @code_spans.pass(line, start) is some(next) {
      @at = next
    } else if @closers.comment_end(source, start) is some(comment_end) {
      @hide_to(comment_end)
      return (:other, start)
    } else if line[start] == '<' and syntax.tag_end(line, start) is some(tag_end) {
      @at = tag_end
      return (@finish_tag(source, start), start)
    } else {
      @at += syntax.character_size(line, start)
    }
  }

  none
}

fn Scanner.finish_tag(edit self, source: [u8], start: Size) -> Markup {
  @tag_start = none
  if source[start..].strip_prefix("</") is some(rest) {
    return :closes(html_tags.lower(rest[..rest.skip(0, name_bytes)]))
  }

  tag = html_tags.start_tag(source[..@at], start) else return :other
  if @closers.text_end(source, tag) is some(end) { @hide_to(end) }
  if element_of(tag, source) is some(element) { :opens(element) } else { :other }
}

fn Scanner.hide_to(edit self, end: Size) {
  @at = end
  @hidden_end = end
}

// Goes through the HTML in a Markdown document a line at a time, since its tags and comments affect
// where a block ends.
import html/scan
import ./html_links { Closers }
import ./markdown_syntax as syntax

pub type Scanner {
  at: Size = 0,
  tag_start: Size? = none,  // of a tag that isn't finished yet
  hidden_end: Size = 0,     // of the last comment, or the text of the last script or the like
  closers: Closers = Closers(),
}

pub fn Scanner.new() -> Scanner { Scanner {} }

pub fn Scanner.start_at(edit self, start: Size) {
  @at = start
  @tag_start = none
  @hidden_end = 0
}

pub fn Scanner.is_in_tag(self) -> Bool { @tag_start is not none }

// Whether a comment or a script that has begun goes on as far as this.
pub fn Scanner.hides(self, position: Size) -> Bool { position <= @hidden_end }

// `source` is the whole document, but only its lines up to `end` have had their quotes' marks
// blanked. So a tag is read an attribute at a time, and doesn't look ahead for its >.
pub fn Scanner.read_to(edit self, source: [u8], end: Size) {
  while @at < end {
    start = @tag_start else {
      @pass_text(source, end)
      continue
    }

    byte = source[@at]
    @at = if byte is '>' | '/' or byte.is_space() { @at + 1 } else { scan.attribute(source, @at).1 }
    if byte == '>' { @finish_tag(source, start) }
  }
}

// Passes some text, a comment, or a tag's name.
fn Scanner.pass_text(edit self, source: [u8], end: Size) {
  match scan.markup_at(source, @at) {
    :start_tag | :end_tag => {
      @tag_start = @at
      @at = source.skip(@at + 2, syntax.tag_name_bytes)
    }
    :comment if @closers.comment_end(source, @at) is some(comment_end) => @hide_to(comment_end)
    :comment | :empty_end_tag | :text => @at = scan.text_end(source[..end], @at)
  }
}

fn Scanner.finish_tag(edit self, source: [u8], start: Size) {
  @tag_start = none
  tag = html_links.start_tag(source[..@at], start) else return
  if @closers.text_end(source, tag) is some(end) { @hide_to(end) }
}

fn Scanner.hide_to(edit self, end: Size) {
  @at = end
  @hidden_end = end
}

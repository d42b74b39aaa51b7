// Finds the links in an MDX document. It has Markdown's blocks, but an indent never makes code, and
// there are no blocks of HTML, since every element holds Markdown. So where markdown.stet has to
// follow the elements, this only masks a line's markup before the line is read as Markdown.
import ./findings { Findings }
import ./javascript
import ./link { Span }
import ./markdown_blocks { Blocks, Line }
import ./markdown_lines as lines
import ./mdx_markup { Scanner }
import ./source_text

// Returns the links in the order that they're written.
pub fn find_links(text: Str) -> List<Span> {
  var reader = Reader { blocks: Blocks(text, has_indented_code: false) }
  var start = source_text.first_line(text)
  while start < text.size {
    start = source_text.next_line(text, reader.read_line(text, start))
  }

  Reader { blocks, findings, .. } = take reader
  blocks.links(findings)
}

// `findings` has the links in the markup.
type Reader { blocks: Blocks, markup: Scanner = Scanner(), findings: Findings = Findings {} }

// Returns where the line ends, after any markup that runs on from it.
fn Reader.read_line(edit self, text: [u8], start: Size) -> Size {
  var line = Line(text, start)
  continued = @blocks.continue_containers(edit line)
  if @blocks.read_fenced(line, continued) { return line.source.size }

  depth = @blocks.open_containers(edit line, continued)
  if not @blocks.is_in_paragraph() or lines.is_heading(line.rest()) {
    @markup.begin_block(quotes: @blocks.containers[..depth].count(each => each is :quote))
  }

  is_in_text = @blocks.is_in_paragraph() or @blocks.is_in_table()
  if not is_in_text and line.column == 0 and javascript.begins_module(line.rest()) {
    @blocks.close_to(depth)
    return @markup.read_module(edit @findings, edit @blocks.source, line.at)
  }

  if lines.opening_fence(line.rest()) is none {
    (end, is_text) = @markup.read_line(edit @findings, edit @blocks.source, line.at)
    line.source = text[..end]
    if not is_text { line.resume_at(end) }  // Like a blank line, it ends a paragraph.
  }

  @blocks.read_text(line, depth)
  line.source.size
}

// Finds the links in a Markdown document, by dividing it into blocks as CommonMark does. That tells
// an indented paragraph of a list from indented code, whose text has to be left alone.
import ./findings { Findings }
import ./formulas
import ./html_links
import ./javascript
import ./link { Span }
import ./markdown_html { Element, Markup, Scanner }
import ./markdown_inlines as inlines
import ./markdown_lines as lines
import ./markdown_lines { Fence, HtmlEnd }
import ./markdown_syntax as syntax
import ./source_text { Stretch }
import ./mdx

const byte_order_mark = "\u{feff}"

// Returns the links in the order that they're written.
pub fn find_links(text: Str, is_mdx: Bool = false) -> List<Span> {
  var reader = Reader { source: copy text.bytes }
  var start = if text.starts_with(byte_order_mark) { byte_order_mark.size } else { 0 }
  while start < text.size {
    var end = source_text.line_end(text, start)
    line = Line.new(text.bytes[..end], start, is_mdx)
    if is_mdx { end = reader.read_mdx_line(line, text) } else { reader.read_line(line) }
    start = source_text.next_line(text, end)
  }

  var Reader { source, blocks, code, findings, .. } = take reader
  add_links_in_blocks(edit findings, edit code, source, blocks)
  var spans = findings.finish()
  formulas.mark(edit spans, source, code)
  spans
}

fn add_links_in_blocks(
  edit findings: Findings,
  edit code: List<Stretch>,
  source: [u8],
  take blocks: List<Block>,
) {
  // A label may be defined after it's used, so the definitions are read first.
  var labels = Set<Text>()
  for edit block in blocks {
    while block.kind is :paragraph
        and inlines.definition(source[..block.end], block.start) is some(found) {
      labels.add(found.label)
      link.add_address(edit findings.spans, source, found.address)
      block.start = found.end
    }
  }

  for Block { kind, start, end } in blocks {
    match kind {
      :paragraph | :phrase =>
        inlines.add_links(edit findings, edit code, source[..end], start, labels)
      :html => html_links.add_links(edit findings, source[..end], start)
    }
  }
}

// A phrase is a heading, an aside's first line or a table's cell.
type BlockKind = paragraph | phrase | html
data Block { kind: BlockKind, start: Size, end: Size }

// The part of a line that's still to be read. `source` ends where the line does, and `at` is its
// next byte that isn't a space. The containers so far have taken up the columns before `margin`.
type Line { source: [u8], at: Size, is_mdx: Bool, column: Int = 0, margin: Int = 0 }

const tab_size = 4
const code_indent = 4

fn Line.new(source: [u8], start: Size, is_mdx: Bool) -> Line {
  var line = Line { source, at: start, is_mdx }
  line.advance(0)
  line
}

fn Line.rest(self) -> [u8] { @source[@at..] }

fn Line.is_blank(self) -> Bool { @at == @source.size }

fn Line.is_indented(self) -> Bool { not @is_mdx and @column - @margin >= code_indent }

// Passes a marker and the spaces after it.
fn Line.advance(edit self, marker_size: Size) {
  @at += marker_size
  @column += marker_size
  while @source.get(@at) is some(byte) and byte is ' ' | '\t' {
    @column += if byte == '\t' { tab_size - @column % tab_size } else { 1 }
    @at += 1
  }
}

// Has the rest be read as if a line began at `start`.
fn Line.resume_at(edit self, start: Size) {
  @advance(start - @at)
  @margin = @column
}

// An indented container is a list's item, an aside or a term's meaning, with the indent that its
// text needs. An item that's still empty is different only in that a blank line ends it. An element
// is one that holds Markdown, or is inside such a one, with the indent that all its lines so far
// have.
type Container = quote | indented(Int) | empty_item(Int) | element(Element, indent: Int)

// Each line is tried against every open container, so a deeper marker is read as text.
const max_containers = 100

// The block that the next line may continue. An open paragraph or HTML is the last of `blocks`.
type Open = nothing | paragraph(last_line: Size) | rows | code(Fence) | html(HtmlEnd)

// A quote's > is blanked out in `source`, so that a link can run over several of its lines.
type Reader {
  source: List<u8>,
  blocks: List<Block> = [],
  code: List<Stretch> = [],
  findings: Findings = Findings {},  // what `mdx` has found
  mdx: mdx.Scanner = mdx.Scanner(),
  containers: List<Container> = [],
  open: Open = :nothing,
  html: Scanner = Scanner(),
  tag_indent: Int = 0,                // of the line where the last tag began
  is_html_interrupted: Bool = false,  // by an element's Markdown, with no blank line since
}

fn Reader.read_line(edit self, take line: Line) {
  var depth = @continue_containers(edit line)
  if depth == @containers.size { @begin_markdown(edit line) }
  while @read_part(edit line, depth) is some(end) {
    line.resume_at(end)
    depth = @containers.size
  }
}

// A line under a tag is Markdown if its element holds that. One that's indented as code stays HTML,
// so that the links in its tags are still found.
fn Reader.begin_markdown(edit self, edit line: Line) {
  if @open is not :html(:blank_line) or line.is_blank() { return }
  element = @markdown_element(line.at) else return
  if element.holds is :span { line.margin = line.column }
  if not line.is_indented() { @interrupt_html() }
}

// Returns where it stopped, if the line changes between HTML and Markdown.
fn Reader.read_part(edit self, edit line: Line, continued: Size) -> Size? {
  if @read_fenced(line, continued) { return none }
  if @open is :html(ending) and (continued == @containers.size or @html.hides(line.at)) {
    return @read_html(line, ending)
  }

  depth = @open_containers(edit line, continued)
  if line.is_blank() { @is_html_interrupted = false }
  @read_text(line, depth)
  if @open is :html(ending) { @read_html(line, ending) } else { @read_tags_in_text(line) }
}

// MDX has no blocks of HTML. Returns where the line ends, after any markup that runs on from it.
fn Reader.read_mdx_line(edit self, take line: Line, text: [u8]) -> Size {
  continued = @continue_containers(edit line)
  if @read_fenced(line, continued) { return line.source.size }

  depth = @open_containers(edit line, continued)
  if @open is not :paragraph(_) or lines.is_heading(line.rest()) {
    @mdx.begin_block(quotes: @containers[..depth].count(each => each is :quote))
  }

  if @open is :nothing | :code(_) and line.column == 0 and javascript.begins_module(line.rest()) {
    @close_to(depth)
    return @mdx.read_module(edit @findings, edit @source, line.at)
  }

  if lines.opening_fence(line.rest()) is none {
    (end, is_text) = @mdx.read_line(edit @findings, edit @source, line.at)
    line.source = text[..end]
    if not is_text { line.at = end }  // Like a blank line, it ends a paragraph.
  }

  @read_text(line, depth)
  line.source.size
}

// Returns whether the line is inside a fence.
fn Reader.read_fenced(edit self, line: Line, depth: Size) -> Bool {
  :code(fence) = @open else return false
  if depth < @containers.size { return false }
  if not line.is_indented() and fence.is_closed_by(line.rest()) { @open = :nothing }
  @add_code(line)
  true
}

// Returns how many containers the line is in, with the ones that it opens.
fn Reader.open_containers(edit self, edit line: Line, continued: Size) -> Size {
  var depth = continued
  while depth < max_containers and @open_container(edit line, depth) is some(container) {
    @close_to(depth)
    @containers.push(container)
    depth += 1
  }

  depth
}

fn Reader.close_to(edit self, depth: Size) {
  @containers.truncate(depth)
  @open = :nothing
}

// Returns how many of the open containers the line is in.
fn Reader.continue_containers(edit self, edit line: Line) -> Size {
  for depth in 0..@containers.size {
    match @containers[depth] {
      :quote => if not @pass_quote_mark(edit line) { return depth }
      :empty_item(_) if line.is_blank() => return depth
      :indented(width) | :empty_item(width) => {
        if not line.is_blank() and line.column - line.margin < width { return depth }
        line.margin += width
        @containers[depth] = :indented(width)
      }
      :element(_, _) => if edit @containers[depth] is :element(_, indent) {
        if not line.is_blank() { indent = min(indent, line.column - line.margin) }
        line.margin += indent
      }
    }
  }

  @containers.size
}

fn Reader.pass_quote_mark(edit self, edit line: Line) -> Bool {
  if line.is_indented() or not line.rest().starts_with(">") { return false }
  @source[line.at] = ' '
  after_mark = line.column + 1
  line.advance(1)
  line.margin = min(line.column, after_mark + 1)
  true
}

fn Reader.open_container(edit self, edit line: Line, depth: Size) -> Container? {
  if line.is_indented() { return none }
  if @pass_quote_mark(edit line) { return :quote }
  if lines.opens_aside(line.rest()) {
    @blocks.push(Block { kind: :phrase, start: line.at, end: line.source.size })
    line.advance(line.rest().size)
    return :indented(code_indent)
  }

  if lines.note_marker_size(line.rest(), may_follow_term: not @blocks.is_empty()) is some(size) {
    line.advance(size)
    line.margin = line.column
    return :indented(code_indent)
  }

  size =
    try lines.list_marker_size(line.rest(), @open is :paragraph(_) and depth == @containers.size)
  outer_margin = line.margin
  line.margin = line.column + size + 1
  line.advance(size)
  if line.is_blank() { return :empty_item(line.margin - outer_margin) }
  if not line.is_indented() { line.margin = line.column }
  :indented(line.margin - outer_margin)
}

// Unlike in CommonMark, a block doesn't end inside a comment or a script, since a browser would
// still hide the rest of that.
fn Reader.read_html(edit self, line: Line, take ending: HtmlEnd) -> Size? {
  end = line.source.size
  if not @html.is_in_tag() { @tag_indent = line.column - line.margin }
  while @html.next(@source, end) is some(markup) {
    @follow(markup)
    if @markdown_element(end + 1) is none { continue }

    ending = :blank_line
    if line.source.skip(@html.at, source_text.blanks) < end {
      @blocks[@blocks.size - 1].end = @html.at
      @interrupt_html()
      return @html.at
    }
  }

  @blocks[@blocks.size - 1].end = end
  is_last_line = match ending {
    :blank_line => line.is_blank() and not @html.hides(end + 1)
    :line_with(closer) => line.rest().lower_ascii().contains(closer)
  }

  @open = if not is_last_line {
    :html(ending)
  } else if @html.hides(end + 1) {
    :html(:line_with(""))  // It ends as soon as it can.
  } else if @html.is_in_tag() and not line.is_blank() {
    :html(:blank_line)
  } else {
    :nothing
  }

  none
}

// Returns the element that makes the text at `position` Markdown, though it's in a block of HTML.
fn Reader.markdown_element(self, position: Size) -> Element? {
  if @html.is_in_tag() or @html.hides(position) { return none }
  for container in reverse @containers {
    if container is :element(element, _) and element.holds is not :as_around_it {
      return if element.holds_markdown() { element } else { none }
    }
  }

  none
}

fn Reader.interrupt_html(edit self) {
  @open = :nothing
  @is_html_interrupted = true
}

fn Reader.is_in_element(self) -> Bool { @containers.any(each => each is :element(_, _)) }

fn Reader.depth_of(self, name: Str) -> Size? {
  @containers.find_last_where(each => each is :element(element, _) and element.name == name)
}

// An element that changes nothing is only kept so that its end tag doesn't close another.
fn Reader.follow(edit self, take markup: Markup) {
  match take markup {
    :opens(element) if @containers.size < max_containers => match element.holds {
      :markdown | :span => @containers.push(:element(element, @tag_indent))
      :html => if @is_in_element() { @containers.push(:element(element, 0)) }
      :as_around_it => if @depth_of(element.name) is not none {
        @containers.push(:element(element, 0))
      }
    }
    :closes(name) => if @depth_of(name) is some(depth) { @containers.truncate(depth) }
    :opens(_) | :other => {}
  }
}

// Follows the tags in a line that was just read as Markdown. If HTML was interrupted, it resumes at
// the element's end tag, or at a comment or a script that outlasts the line. This returns where.
fn Reader.read_tags_in_text(edit self, line: Line) -> Size? {
  if not @is_in_element() { return none }
  (block, end) = (@blocks[@blocks.size - 1], line.source.size)
  if block.end <= line.at { return none }  // The line has no text.
  if block.start >= line.at { @html.start_at(line.at) }

  while @html.next_in_text(@source, end) is some((markup, start)) {
    ends_markdown = markup is :closes(name)
      and @depth_of(name) is some(depth)
      and @containers[depth..].any(each => each is :element(inner, _) and inner.holds_markdown())

    if @is_html_interrupted and (ends_markdown or @html.hides(end + 1)) {
      @resume_html(start)
      return start
    }

    // An element that begins in the middle of some text doesn't change how that's read.
    @follow(match markup {
      :opens(element) => :opens(Element { ..element, holds: :as_around_it })
      :closes(_) | :other => markup
    })
  }

  none
}

fn Reader.resume_html(edit self, start: Size) {
  while @blocks[@blocks.size - 1].start >= start { _ = @blocks.pop() }
  edit text = @blocks[@blocks.size - 1]
  text.end = min(text.end, start)
  @open_html(start, :blank_line)
}

fn Reader.open_html(edit self, start: Size, take ending: HtmlEnd) {
  @blocks.push(Block { kind: :html, start, end: start })
  @open = :html(ending)
  @html.start_at(start)
  @is_html_interrupted = false
}

// Reads what's left of a line that's inside `depth` containers.
fn Reader.read_text(edit self, line: Line, depth: Size) {
  if line.is_blank() { return @close_to(depth) }
  if not line.is_indented() and @open_special_block(line, depth) { return }

  end = line.source.size
  if @open is :paragraph(_) {
    // A paragraph goes on even in a line that leaves out its containers' marks.
    @blocks[@blocks.size - 1].end = end
    @open = :paragraph(line.at)
  } else if line.is_indented() {
    @close_to(depth)
    @add_code(line)
  } else if @open is :rows and depth == @containers.size {
    @add_cells(line.at, end)
  } else {
    @close_to(depth)
    @blocks.push(Block { kind: :paragraph, start: line.at, end })
    @open = :paragraph(line.at)
  }
}

// Returns whether the line begins something other than a paragraph.
fn Reader.open_special_block(edit self, line: Line, depth: Size) -> Bool {
  (text, start, end) = (line.rest(), line.at, line.source.size)
  is_under_text = @open is :paragraph(_) and depth == @containers.size
  if lines.is_rule(text) or (is_under_text and lines.is_underline(text)) {
    @close_to(depth)
  } else if lines.is_heading(text) {
    @close_to(depth)
    @blocks.push(Block { kind: :phrase, start, end })
  } else if lines.opening_fence(text) is some(fence) {
    @close_to(depth)
    @add_code(line)
    @open = :code(fence)
  } else if not line.is_mdx and lines.opening_html(text, @open is :paragraph(_)) is some(ending) {
    @close_to(depth)
    @open_html(start, ending)
  } else if is_under_text
      and @open is :paragraph(header)
      and lines.is_delimiter_row(text, @source[header..@blocks[@blocks.size - 1].end]) {
    header_end = replace(edit @blocks[@blocks.size - 1].end, header)
    @add_cells(header, header_end)
    @open = :rows
  } else {
    return false
  }

  true
}

fn Reader.add_code(edit self, line: Line) {
  @code.push(Stretch { start: line.at, end: line.source.size })
}

fn Reader.add_cells(edit self, row_start: Size, row_end: Size) {
  var start = row_start
  while start < row_end {
    end = syntax.find_unescaped(@source[..row_end], start, "|") else row_end
    @blocks.push(Block { kind: :phrase, start, end })
    start = end + 1
  }
}

// Divides a document into blocks as CommonMark does, and then finds the links in them. That tells
// an indented paragraph of a list from indented code, whose text has to be left alone.
//
// markdown.stet and mdx.stet take each line through `continue_containers`, `read_fenced`,
// `open_containers` and `read_text`, and look for their own markup between those steps.
import ./findings { Findings }
import ./formulas
import ./html_links
import ./link { Span }
import ./markdown_html { Element }
import ./markdown_inlines as inlines
import ./markdown_lines as lines
import ./markdown_lines { Fence }
import ./markdown_syntax as syntax
import ./source_text { Stretch }

// The part of a line that's still to be read. `source` ends where the line does, and `at` is its
// next byte that isn't a space. The containers so far have taken up the columns before `margin`.
pub type Line {
  pub source: [u8],
  pub readonly at: Size,
  pub readonly column: Int = 0,
  margin: Int = 0,
}

const tab_size = 4
const code_indent = 4

// The line of `text` that begins at `start`.
pub fn Line.new(text: [u8], start: Size) -> Line {
  var line = Line { source: text[..source_text.line_end(text, start)], at: start }
  line.advance(0)
  line
}

pub fn Line.rest(self) -> [u8] { @source[@at..] }

pub fn Line.is_blank(self) -> Bool { @at == @source.size }

pub fn Line.indent(self) -> Int { @column - @margin }

pub fn Line.drop_indent(edit self) { @margin = @column }

// Passes a marker and the spaces after it.
pub fn Line.advance(edit self, marker_size: Size) {
  @at += marker_size
  @column += marker_size
  while @source.get(@at) is some(byte) and byte is ' ' | '\t' {
    @column += if byte == '\t' { tab_size - @column % tab_size } else { 1 }
    @at += 1
  }
}

// Has the rest be read as if a line began at `start`.
pub fn Line.resume_at(edit self, start: Size) {
  @advance(start - @at)
  @drop_indent()
}

// A phrase is a heading, an aside's first line or a table's cell.
pub type BlockKind = paragraph | phrase | html
pub data Block { kind: BlockKind, start: Size, end: Size }

// An indented container is a list's item, an aside or a term's meaning, with the indent that its
// text needs. An item that's still empty is different only in that a blank line ends it. An element
// is one that holds Markdown, or is inside such a one, with the indent that all its lines so far
// have.
pub type Container = quote | indented(Int) | empty_item(Int) | element(Element, indent: Int)

// Each line is tried against every open container, so a deeper marker is read as text.
const max_containers = 100

// The block that the next line may continue. An open paragraph is the last that was found.
type Open = nothing | paragraph(last_line: Size) | rows | code(Fence)

// A quote's > is blanked out in `source`, so that a link can run over several of its lines.
pub type Blocks {
  pub source: List<u8>,
  has_indented_code: Bool,
  pub readonly containers: List<Container> = [],
  open: Open = :nothing,
  found: List<Block> = [],
  code: List<Stretch> = [],
}

pub fn Blocks.new(text: Str, has_indented_code: Bool) -> Blocks {
  Blocks { source: copy text.bytes, has_indented_code }
}

// Whether the line is indented as far as code is.
pub fn Blocks.is_indented(self, line: Line) -> Bool {
  @has_indented_code and line.indent() >= code_indent
}

pub fn Blocks.is_in_paragraph(self) -> Bool { @open is :paragraph(_) }

pub fn Blocks.is_in_table(self) -> Bool { @open is :rows }

pub fn Blocks.last(self) -> Block { @found[@found.size - 1] }

pub fn Blocks.end_last_at(edit self, end: Size) { @found[@found.size - 1].end = end }

// Returns how many of the open containers the line is in.
pub fn Blocks.continue_containers(edit self, edit line: Line) -> Size {
  for depth in 0..@containers.size {
    match @containers[depth] {
      :quote => if not @pass_quote_mark(edit line) { return depth }
      :empty_item(_) if line.is_blank() => return depth
      :indented(width) | :empty_item(width) => {
        if not line.is_blank() and line.indent() < width { return depth }
        line.margin += width
        @containers[depth] = :indented(width)
      }
      :element(_, _) => if edit @containers[depth] is :element(_, indent) {
        if not line.is_blank() { indent = min(indent, line.indent()) }
        line.margin += indent
      }
    }
  }

  @containers.size
}

// Returns whether the line is inside a fence.
pub fn Blocks.read_fenced(edit self, line: Line, depth: Size) -> Bool {
  :code(fence) = @open else return false
  if depth < @containers.size { return false }
  if not @is_indented(line) and fence.is_closed_by(line.rest()) { @open = :nothing }
  @add_code(line)
  true
}

// Returns how many containers the line is in, with the ones that it opens.
pub fn Blocks.open_containers(edit self, edit line: Line, continued: Size) -> Size {
  var depth = continued
  while depth < max_containers and @open_container(edit line, depth) is some(container) {
    @close_to(depth)
    @containers.push(container)
    depth += 1
  }

  depth
}

pub fn Blocks.close_to(edit self, depth: Size) {
  @containers.truncate(depth)
  @open = :nothing
}

fn Blocks.pass_quote_mark(edit self, edit line: Line) -> Bool {
  if @is_indented(line) or not line.rest().starts_with(">") { return false }
  @source[line.at] = ' '
  after_mark = line.column + 1
  line.advance(1)
  line.margin = min(line.column, after_mark + 1)
  true
}

fn Blocks.open_container(edit self, edit line: Line, depth: Size) -> Container? {
  if line.is_blank() or @is_indented(line) { return none }
  if @pass_quote_mark(edit line) { return :quote }
  if lines.opens_aside(line.rest()) {
    @found.push(Block { kind: :phrase, start: line.at, end: line.source.size })
    line.advance(line.rest().size)
    return :indented(code_indent)
  }

  if lines.note_marker_size(line.rest(), may_follow_term: not @found.is_empty()) is some(size) {
    line.advance(size)
    line.drop_indent()
    return :indented(code_indent)
  }

  size = try lines.list_marker_size(line.rest(), @is_in_paragraph() and depth == @containers.size)
  outer_margin = line.margin
  line.margin = line.column + size + 1
  line.advance(size)
  if line.is_blank() { return :empty_item(line.margin - outer_margin) }
  if not @is_indented(line) { line.drop_indent() }
  :indented(line.margin - outer_margin)
}

// Reads what's left of a line that's inside `depth` containers.
pub fn Blocks.read_text(edit self, line: Line, depth: Size) {
  if line.is_blank() { return @close_to(depth) }
  if not @is_indented(line) and @open_special_block(line, depth) { return }

  end = line.source.size
  if @is_in_paragraph() {
    // A paragraph goes on even in a line that leaves out its containers' marks.
    @end_last_at(end)
    @open = :paragraph(line.at)
  } else if @is_indented(line) {
    @close_to(depth)
    @add_code(line)
  } else if @open is :rows and depth == @containers.size {
    @add_cells(line.at, end)
  } else {
    @close_to(depth)
    @found.push(Block { kind: :paragraph, start: line.at, end })
    @open = :paragraph(line.at)
  }
}

// Returns whether the line begins something other than a paragraph.
fn Blocks.open_special_block(edit self, line: Line, depth: Size) -> Bool {
  (text, start, end) = (line.rest(), line.at, line.source.size)
  is_under_text = @is_in_paragraph() and depth == @containers.size
  if lines.is_rule(text) or (is_under_text and lines.is_underline(text)) {
    @close_to(depth)
  } else if lines.is_heading(text) {
    @close_to(depth)
    @found.push(Block { kind: :phrase, start, end })
  } else if lines.opening_fence(text) is some(fence) {
    @close_to(depth)
    @add_code(line)
    @open = :code(fence)
  } else if is_under_text
      and @open is :paragraph(header)
      and lines.is_delimiter_row(text, @source[header..@last().end]) {
    header_end = @last().end
    @end_last_at(header)
    @add_cells(header, header_end)
    @open = :rows
  } else {
    return false
  }

  true
}

fn Blocks.add_code(edit self, line: Line) {
  @code.push(Stretch { start: line.at, end: line.source.size })
}

fn Blocks.add_cells(edit self, row_start: Size, row_end: Size) {
  var start = row_start
  while start < row_end {
    end = syntax.find_unescaped(@source[..row_end], start, "|") else row_end
    @found.push(Block { kind: :phrase, start, end })
    start = end + 1
  }
}

// The caller reads the lines of HTML, and says where the block ends.
pub fn Blocks.begin_html(edit self, start: Size) {
  @found.push(Block { kind: :html, start, end: start })
  @open = :nothing
}

// Takes back what was read as Markdown from `start` on.
pub fn Blocks.cut_off_at(edit self, start: Size) {
  while @last().start >= start { _ = @found.pop() }
  @end_last_at(min(@last().end, start))
}

pub fn Blocks.enter_element(edit self, take element: Element, indent: Int) {
  if @containers.size < max_containers { @containers.push(:element(element, indent)) }
}

// Unlike `close_to`, this lets the open block go on, since an end tag may be in the middle of one.
pub fn Blocks.leave_element(edit self, depth: Size) { @containers.truncate(depth) }

// Returns the blocks' links, and any that are in `findings` already, in the order that they're
// written.
pub fn Blocks.links(take self, take findings: Findings = Findings {}) -> List<Span> {
  var Blocks { source, found, code, .. } = take self
  add_links(edit findings, edit code, source, found)
  var spans = findings.finish()
  formulas.mark(edit spans, source, code)
  spans
}

fn add_links(
  edit findings: Findings,
  edit code: List<Stretch>,
  source: [u8],
  take blocks: List<Block>,
) {
  // A label may be defined after it's used, so the definitions are read first.
  var labels = Set<Text>()
  for edit block in blocks {
    while block.kind is :paragraph
        and inlines.definition(source[..block.end], block.start) is some(found) {
      labels.add(found.label)
      link.add_address(edit findings.spans, source, found.address)
      block.start = found.end
    }
  }

  for Block { kind, start, end } in blocks {
    match kind {
      :paragraph | :phrase =>
        inlines.add_links(edit findings, edit code, source[..end], start, labels)
      :html => html_links.add_links(edit findings, source[..end], start)
    }
  }
}

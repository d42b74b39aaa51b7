// Finds the links in a Markdown document. markdown_blocks.stet reads CommonMark's own blocks, and
// this reads the HTML among them, whose elements may hold Markdown again.
import ./link { Span }
import ./markdown_blocks { Blocks, Line }
import ./markdown_html { Element, Markup, Scanner }
import ./markdown_lines as lines
import ./markdown_lines { HtmlEnd }
import ./source_text

// Returns the links in the order that they're written.
pub fn find_links(text: Str) -> List<Span> {
  var reader = Reader { blocks: Blocks(text, has_indented_code: true) }
  var start = source_text.first_line(text)
  while start < text.size {
    line = Line(text, start)
    start = source_text.next_line(text, line.source.size)
    reader.read_line(line)
  }

  (take reader.blocks).links()
}

type Reader {
  blocks: Blocks,
  html: Scanner = Scanner(),
  html_end: HtmlEnd? = none,          // what ends the block of HTML, if one is open
  tag_indent: Int = 0,                // of the line where the last tag began
  is_html_interrupted: Bool = false,  // by an element's Markdown, with no blank line since
}

fn Reader.read_line(edit self, take line: Line) {
  var depth = @blocks.continue_containers(edit line)
  if depth == @blocks.containers.size { @begin_markdown(edit line) }
  while @read_part(edit line, depth) is some(end) {
    line.resume_at(end)
    depth = @blocks.containers.size
  }
}

// A line under a tag is Markdown if its element holds that. One that's indented as code stays HTML,
// so that the links in its tags are still found.
fn Reader.begin_markdown(edit self, edit line: Line) {
  if @html_end is not some(:blank_line) or line.is_blank() { return }
  element = @markdown_element(line.at) else return
  if element.holds is :span { line.drop_indent() }
  if not @blocks.is_indented(line) { @interrupt_html() }
}

// Returns where it stopped, if the line changes between HTML and Markdown.
fn Reader.read_part(edit self, edit line: Line, continued: Size) -> Size? {
  if @blocks.read_fenced(line, continued) { return none }
  if @html_end is some(ending) and (continued == @blocks.containers.size or @html.hides(line.at)) {
    return @read_html(line, ending)
  }

  @html_end = none
  depth = @blocks.open_containers(edit line, continued)
  if line.is_blank() { @is_html_interrupted = false }
  if not @blocks.is_indented(line)
      and lines.opening_html(line.rest(), @blocks.is_in_paragraph()) is some(ending) {
    @blocks.close_to(depth)
    @open_html(line.at, ending)
    return @read_html(line, ending)
  }

  @blocks.read_text(line, depth)
  @read_tags_in_text(line)
}

fn Reader.open_html(edit self, start: Size, take ending: HtmlEnd) {
  @blocks.begin_html(start)
  @html_end = ending
  @html.start_at(start)
  @is_html_interrupted = false
}

// Unlike in CommonMark, a block doesn't end inside a comment or a script, since a browser would
// still hide the rest of that.
fn Reader.read_html(edit self, line: Line, take ending: HtmlEnd) -> Size? {
  end = line.source.size
  if not @html.is_in_tag() { @tag_indent = line.indent() }
  while @html.next(@blocks.source, end) is some(markup) {
    @follow(markup)
    if @markdown_element(end + 1) is none { continue }

    ending = :blank_line
    if line.source.skip(@html.at, source_text.blanks) < end {
      @blocks.end_last_at(@html.at)
      @interrupt_html()
      return @html.at
    }
  }

  @blocks.end_last_at(end)
  is_last_line = match ending {
    :blank_line => line.is_blank() and not @html.hides(end + 1)
    :line_with(closer) => line.rest().lower_ascii().contains(closer)
  }

  @html_end = if not is_last_line {
    ending
  } else if @html.hides(end + 1) {
    HtmlEnd.line_with("")  // It ends as soon as it can.
  } else if @html.is_in_tag() and not line.is_blank() {
    HtmlEnd.blank_line
  } else {
    none
  }

  none
}

// Returns the element that makes the text at `position` Markdown, though it's in a block of HTML.
fn Reader.markdown_element(self, position: Size) -> Element? {
  if @html.is_in_tag() or @html.hides(position) { return none }
  for container in reverse @blocks.containers {
    if container is :element(element, _) and element.holds is not :as_around_it {
      return if element.holds_markdown() { element } else { none }
    }
  }

  none
}

fn Reader.interrupt_html(edit self) {
  @html_end = none
  @is_html_interrupted = true
}

fn Reader.is_in_element(self) -> Bool { @blocks.containers.any(each => each is :element(_, _)) }

fn Reader.depth_of(self, name: Str) -> Size? {
  @blocks.containers.find_last_where(each => each is :element(element, _) and element.name == name)
}

// An element that changes nothing is only kept so that its end tag doesn't close another.
fn Reader.follow(edit self, take markup: Markup) {
  match take markup {
    :opens(element) => match element.holds {
      :markdown | :span => @blocks.enter_element(element, @tag_indent)
      :html => if @is_in_element() { @blocks.enter_element(element, 0) }
      :as_around_it => if @depth_of(element.name) is not none { @blocks.enter_element(element, 0) }
    }
    :closes(name) => if @depth_of(name) is some(depth) { @blocks.leave_element(depth) }
    :other => {}
  }
}

// Follows the tags in a line that was just read as Markdown. If HTML was interrupted, it resumes at
// the element's end tag, or at a comment or a script that outlasts the line. This returns where.
fn Reader.read_tags_in_text(edit self, line: Line) -> Size? {
  if not @is_in_element() { return none }
  (block, end) = (@blocks.last(), line.source.size)
  if block.end <= line.at { return none }  // The line has no text.
  if block.start >= line.at { @html.start_at(line.at) }

  while @html.next_in_text(@blocks.source, end) is some((markup, start)) {
    ends_markdown = markup is :closes(name)
      and @depth_of(name) is some(depth)
      and @blocks.containers[depth..].any(
        each => each is :element(inner, _) and inner.holds_markdown()
      )

    if @is_html_interrupted and (ends_markdown or @html.hides(end + 1)) {
      @blocks.cut_off_at(start)
      @open_html(start, :blank_line)
      return start
    }

    // An element that begins in the middle of some text doesn't change how that's read.
    @follow(match markup {
      :opens(element) => :opens(Element { ..element, holds: :as_around_it })
      :closes(_) | :other => markup
    })
  }

  none
}

// Finds the links in one paragraph, heading or table cell of Markdown. In each function, `source`
// ends where that block does.
import unicode
import ./closers { Closers }
import ./code_spans { CodeSpans }
import ./findings { Findings }
import ./html_links
import ./html_tags
import ./link { Span }
import ./markdown_syntax as syntax
import ./source_text { Stretch, blanks, ends_line }

// A line such as `[setup]: guides/setup.md "Setting up"`.
pub data Definition { label: Text, address: Span, end: Size }

pub fn definition(source: [u8], start: Size) -> Definition? {
  open = source.skip(start, blanks)
  colon = try syntax.label_end(source, open)
  if source.get(colon) != ':' { return none }

  label = label_key(source[open + 1..colon - 1])
  from = source.skip(colon + 1, blanks)
  (address, end) = try syntax.destination(source, from)
  if label == "" or end == from { return none }
  if syntax.title_end(source, end) is some(title_end) and ends_line(source, title_end) {
    return Definition { label, address, end: title_end }
  }

  if ends_line(source, end) { Definition { label, address, end } } else { none }
}

const max_label_size = 4 * 999  // CommonMark allows 999 characters.

// Labels match whatever their case and spacing. One that's blank or too long gets "".
fn label_key(label: [u8]) -> Text {
  if label.size > max_label_size { return "" }
  unicode.fold_full(label.utf8_lossy()).words().list().join(" ")
}

// `labels` are the ones that the document defines. The code spans are added to `code`.
pub fn add_links(
  edit findings: Findings,
  edit code: List<Stretch>,
  source: [u8],
  start: Size,
  labels: Set<Text>,
) {
  var at = start, brackets = Brackets {}, closers = Closers(), code_spans = CodeSpans()
  code_spans.look_ahead(source, start)
  while at < source.size {
    match source[at..] {
      ['`', ..] => {
        end = code_spans.pass_span(source, at)
        code.push(Stretch { start: at, end })
        at = end
      }
      // This isn't `comment_end`, which reads HTML as a browser does. In a paragraph only --> ends
      // a comment, as CommonMark says, and a CDATA section hides no link.
      ['<', '!', '-', '-', ..] if closers.end_of("-->", source, at + 2) is some(end) => at = end
      ['<', ..] => if syntax.tag_end(source, at) is some(end) {
        at = if html_tags.start_tag(source[..end], at) is some(tag) {
          html_links.add_addresses(edit findings, source, tag)
          closers.text_end(source, tag) else end
        } else {
          end
        }
      } else {
        at = syntax.autolink_end(source, at) else at + 1
      }
      ['!', '[', ..] => {
        brackets.open.push(Bracket { at: at + 1, is_image: true })
        at += 2
      }
      ['[', ..] => {
        brackets.open.push(Bracket { at, is_image: false })
        at += 1
      }
      [']', ..] => at = brackets.close(edit findings, source, at, labels)
      else => at += syntax.character_size(source, at)
    }
  }
}

data Bracket { at: Size, is_image: Bool }

// A link can't be inside another, so a bracket that opened before `last_link` can only be an
// image's.
type Brackets { open: List<Bracket> = [], last_link: Size = 0 }

// Handles the ] at `at`, and returns where the text resumes.
fn Brackets.close(
  edit self,
  edit findings: Findings,
  source: [u8],
  at: Size,
  labels: Set<Text>,
) -> Size {
  opener = @open.pop() else return at + 1
  if not opener.is_image and opener.at < @last_link { return at + 1 }

  end = if inline_target(source, at + 1) is some((address, target_end)) {
    link.add_address(edit findings.spans, source, address)
    target_end
  } else {
    reference_end(source, opener.at, at + 1, labels) else return at + 1
  }

  if not opener.is_image { @last_link = opener.at }
  end
}

// Reads `(address "title")`.
fn inline_target(source: [u8], start: Size) -> (Span, Size)? {
  if source.get(start) != '(' { return none }
  (address, end) = try syntax.destination(source, source.skip(start + 1, blanks))
  close = source.skip(syntax.title_end(source, end) else end, blanks)
  if source.get(close) == ')' { (address, close + 1) } else { none }
}

// Reads the rest of `[text][label]`, `[label][]` or `[label]`, if the label is defined.
fn reference_end(source: [u8], text_start: Size, text_end: Size, labels: Set<Text>) -> Size? {
  if labels.is_empty() { return none }
  end = syntax.label_end(source, text_end) else text_end
  start = if end > text_end + 2 { text_end } else { text_start }
  label_end = try syntax.label_end(source, start)
  if labels.has(label_key(source[start + 1..label_end - 1])) { end } else { none }
}

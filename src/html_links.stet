// Finds the links in HTML, whether it's a whole page or a part of a Markdown document. Any of it
// may be SVG or XHTML, where <title/> is empty and a CDATA section is text.
import html/scan
import ./link { Span }

// Adds the links from `start` to the end of `source`.
pub fn add_links(edit spans: List<Span>, source: [u8], start: Size) {
  var at = start, may_have_cdata = true
  while at < source.size {
    at = match scan.markup_at(source, at) {
      :start_tag => add_element(edit spans, source, at)
      :comment if may_have_cdata and source[at..].starts_with("<![CDATA[") => {
        size = source[at..].find_bytes("]]>")
        may_have_cdata = size is not none
        at + (size else 0)
      }
      :comment => scan.comment(source, at).end
      :end_tag | :empty_end_tag | :text => scan.text_end(source, at)
    }
  }
}

// These hold text, even where it looks like a tag.
const raw_text_elements: List<Text> = ["script", "style", "textarea", "title", "xmp"]

// Adds the links in the start tag at `start`, and returns where markup resumes.
fn add_element(edit spans: List<Span>, source: [u8], start: Size) -> Size {
  var attributes = List<scan.Attribute>()
  tag = scan.tag(source, start + 1, edit attributes) else return source.size
  for attribute in attributes {
    value = Span { start: attribute.value_start, end: attribute.value_end, syntax: :html }
    match source[attribute.name_start..attribute.name_end].utf8_lossy().lower_ascii() {
      "href" | "src" | "poster" | "data" | "xlink:href" =>
        link.add_address(edit spans, source, value)
      "srcset" => add_source_set(edit spans, source[..value.end], value.start)
      else => {}
    }
  }

  name = source[start + 1..tag.name_end].utf8_lossy().lower_ascii()
  if tag.is_self_closing or not raw_text_elements.has(name) { return tag.end }
  scan.raw_text_end(source, tag.end, name)
}

const blanks = ascii_set(" \t\r\n")
const separators = ascii_set(" \t\r\n,")

// A srcset lists pictures, as in "small.png 1x, large.png 2x".
fn add_source_set(edit spans: List<Span>, source: [u8], from: Size) {
  var start = source.skip(from, separators)
  while start < source.size {
    var end = start + (source[start..].find_in(blanks) else source.size - start)
    while source[end - 1] == ',' { end -= 1 }
    link.add_address(edit spans, source, Span { start, end, syntax: :html })
    start = source.skip(end + source[end..].find_or_end(','), separators)
  }
}

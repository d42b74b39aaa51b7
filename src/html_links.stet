// Finds the links in HTML, whether it's a whole page or a part of a Markdown document. Any of it
// may be SVG or XHTML, where <title/> is empty and a CDATA section is text.
import html/scan
import ./link { Span }

// Adds the links from `start` to the end of `source`.
pub fn add_links(edit spans: List<Span>, source: [u8], start: Size) {
  var at = start, may_have_cdata = true
  while at < source.size {
    at = match scan.markup_at(source, at) {
      :start_tag => add_element(edit spans, source, at)
      :comment if may_have_cdata and source[at..].starts_with("<![CDATA[") => {
        size = source[at..].find_bytes("]]>")
        may_have_cdata = size is not none
        at + (size else 0)  // One that never ends is read again, as a comment.
      }
      :comment => scan.comment(source, at).end
      :end_tag | :empty_end_tag | :text => scan.text_end(source, at)
    }
  }
}

// These hold text, even where it looks like a tag.
const raw_text_elements: List<Text> = ["script", "style", "textarea", "title", "xmp"]

// Adds the links in the start tag at `start`, and returns where markup resumes.
fn add_element(edit spans: List<Span>, source: [u8], start: Size) -> Size {
  var attributes = List<scan.Attribute>()
  tag = scan.tag(source, start + 1, edit attributes) else return source.size
  name = lower(source[start + 1..tag.name_end])
  is_refresh = name == "meta" and attributes.any(attribute => {
    lower(source[attribute.name_start..attribute.name_end]) == "http-equiv"
      and lower(source[attribute.value_start..attribute.value_end]) == "refresh"
  })

  for attribute in attributes {
    value = Span { start: attribute.value_start, end: attribute.value_end, syntax: :html }
    match lower(source[attribute.name_start..attribute.name_end]) {
      "srcset" | "imagesrcset" => add_source_set(edit spans, source[..value.end], value.start)
      "content" if is_refresh => add_redirect(edit spans, source[..value.end], value.start)
      other => if is_address(other, name) { link.add_address(edit spans, source, value) }
    }
  }

  if tag.is_self_closing or not raw_text_elements.has(name) { return tag.end }
  scan.raw_text_end(source, tag.end, name)
}

fn lower(word: [u8]) -> Text { word.utf8_lossy().lower_ascii() }

// A name that's also an everyday word only counts on the elements that HTML gives it to.
fn is_address(attribute: Str, element: Str) -> Bool {
  match attribute {
    "href" | "xlink:href" | "src" | "poster" | "longdesc" | "formaction" => true
    "data" => element == "object"
    "action" => element == "form"
    "cite" => element is "blockquote" | "q" | "ins" | "del"
    "background" => element is "body" | "table" | "thead" | "tbody" | "tfoot" | "tr" | "th" | "td"
    else => false
  }
}

const blanks = ascii_set(" \t\r\n")
const separators = ascii_set(" \t\r\n,")

// A srcset lists pictures, as in "small.png 1x, large.png 2x".
fn add_source_set(edit spans: List<Span>, source: [u8], from: Size) {
  var start = source.skip(from, separators)
  while start < source.size {
    var end = start + (source[start..].find_in(blanks) else source.size - start)
    while source[end - 1] == ',' { end -= 1 }
    link.add_address(edit spans, source, Span { start, end, syntax: :html })
    start = source.skip(end + source[end..].find_or_end(','), separators)
  }
}

const delay_bytes = ascii_set("0123456789.")

// A refresh has a delay and then perhaps an address, as in "0; url=new.html".
fn add_redirect(edit spans: List<Span>, source: [u8], from: Size) {
  delay = source.skip(from, blanks)
  delay_end = source.skip(delay, delay_bytes)
  var start = source.skip(delay_end, blanks), end = source.size
  if source.get(start) is some(';' | ',') { start = source.skip(start + 1, blanks) }
  if delay_end == delay or start == delay_end { return }

  if source[start..].first_items(3).equals_no_case_ascii("url") {
    equals = source.skip(start + 3, blanks)
    if source.get(equals) == '=' { start = source.skip(equals + 1, blanks) }
  }

  if source.get(start) is some(quote) and quote is '"' | '\'' {
    start += 1
    end = start + source[start..].find_or_end(quote)
  }

  link.add_address(edit spans, source, Span { start, end, syntax: :html })
}

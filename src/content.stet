// A document's text is kept in two parts: its links, and the prose around them. A move replaces
// links, and has no need to write the prose at all.
import ./html_links
import ./link { Link, Span }
import ./markdown
import ./mdx

// There's a piece of prose before each link, and one at the end.
pub data Content { prose: List<Text>, links: List<Link> } where prose.size == links.size + 1

// Any other file, such as source code, has no links.
pub type Format = markdown | mdx | html | other

pub fn format_of(path: Str) -> Format {
  match ending_of(path) {
    ".md" | ".markdown" | ".qmd" | ".rmd" | ".txt" | "" => :markdown
    ".mdx" => :mdx
    ".html" | ".htm" | ".xhtml" | ".svg" => :html
    else => :other
  }
}

// Such a document is read as Markdown, though it may be any text, in which h[0](event) is no link.
pub fn may_be_plain_text(path: Str) -> Bool { ending_of(path) is ".txt" | "" }

pub fn has_markdown_ending(path: Str) -> Bool {
  format_of(path) is :markdown | :mdx and not may_be_plain_text(path)
}

// This is in lower case, and is empty if the document's own name has no dot.
fn ending_of(path: Str) -> Text {
  name = path.cut_last('/').1 else path
  if name.cut_last('.').1 is some(ending) { ".{ending.lower_ascii()}" } else { "" }
}

pub fn read(path: Str, text: Str) -> Content {
  claim result.bytes() == text.bytes
  claim is_reading(format_of(path), result.prose, result.links)

  read_as(format_of(path), text)
}

// Whether these are just the links that reading the document would find, and the prose around them.
pub spec fn is_reading(format: Format, prose: [Text], links: [Link]) -> Bool {
  any text: Text {
    read_as(format, text).prose == prose and read_as(format, text).links == links
  }
}

fn read_as(format: Format, text: Str) -> Content {
  claim result.bytes() == text.bytes

  spans = match format {
    :markdown => markdown.find_links(text)
    :mdx => mdx.find_links(text)
    :html => html_links.find_links(text)
    :other => List<Span>()
  }

  cut(text, spans)
}

fn cut(text: Str, spans: [Span]) -> Content {
  claim result.bytes() == text.bytes

  var prose = List<Text>(), links = List<Link>(), at = 0
  for span in spans {
    invariant woven(prose, links) == text.bytes[..at]

    prose.push(text[at..span.start])
    links.push(Link {
      written: text[span.start..span.end],
      syntax: span.syntax,
      is_base: span.is_base,
      is_in_formula: span.is_in_formula,
    })

    at = span.end
  }

  prose.push(text[at..])
  Content { prose, links }
}

pub fn Content.text(self) -> Text {
  claim result.bytes == @bytes()

  var text = ""
  for i, each in @links {
    text.add(@prose[i])
    text.add(each.written)
  }

  text + @prose[@links.size]
}

pub spec fn Content.bytes(self) -> [u8] {
  woven(@prose[..@links.size], @links) + @prose[@links.size].bytes
}

// Each piece of prose, followed by its link.
spec fn woven(prose: [Text], links: [Link]) -> [u8] {
  if prose.is_empty() or links.is_empty() { return [] }
  earlier = woven(prose[..prose.size - 1], links[..links.size - 1])
  earlier + prose[prose.size - 1].bytes + links[links.size - 1].written.bytes
}

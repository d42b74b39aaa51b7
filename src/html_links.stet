// Finds the links in HTML, whether it's a whole page or a part of a Markdown document. Any of it
// may be SVG or XHTML, where <title/> is empty and a CDATA section is text.
import html/scan
import ./closers { Closers }
import ./findings { Findings }
import ./html_tags { StartTag, lower, start_tag }
import ./html_values
import ./link { Span }

// Returns the links of a whole page. If its base names another site, they all lead there.
pub fn find_links(page: Str) -> List<Span> {
  var findings = Findings {}
  base = read_markup(edit findings, page, 0)
  var spans = findings.finish()
  href = base else return spans
  address = link.unescaped_path(page[href.start..href.end].trim(), :html)
  scheme = lower(address[..address.find(':') else 0])
  if scheme is "data" | "javascript" { return spans }  // A browser ignores such a base.
  if link.is_external(address) { return [] }

  for edit span in spans { span.is_base = href.start <= span.start < href.end }
  spans
}

// Adds the links from `start` to the end of `source`, in which a base is only another link.
pub fn add_links(edit findings: Findings, source: [u8], start: Size) {
  _ = read_markup(edit findings, source, start)
}

// Returns the href of the first base that has one, and that isn't in a template.
fn read_markup(edit findings: Findings, source: [u8], start: Size) -> Span? {
  var at = start, closers = Closers(), base: Span? = none, open_templates = 0
  while at < source.size {
    at = match scan.markup_at(source, at) {
      :start_tag => {
        tag = start_tag(source, at) else break
        add_addresses(edit findings, source, tag)
        if tag.name == "template" and not tag.is_empty { open_templates += 1 }
        if tag.name == "base" and base is none and open_templates == 0 {
          base = tag.value(source, "href")
        }

        if tag.holds_text() { scan.raw_text_end(source, tag.end, tag.name) } else { tag.end }
      }
      :end_tag if open_templates > 0 and scan.is_end_tag(source, at, "template") => {
        open_templates -= 1
        scan.text_end(source, at)
      }
      :comment if style_sheet(source, at) is some(tag) => {
        if tag.value(source, "href") is some(href) {
          link.add_address(edit findings.spans, source, href)
        }

        tag.end
      }
      :comment => closers.comment_end(source, at) else scan.comment(source, at).end
      :end_tag | :empty_end_tag | :text => scan.text_end(source, at)
    }
  }

  base
}

// Reads <?xml-stylesheet href="a.css"?> as if it were a tag. XML allows no other < in it.
fn style_sheet(source: [u8], start: Size) -> StartTag? {
  rest = try source[start..].strip_prefix("<?xml-stylesheet")
  if rest.first()?.is_space() != true { return none }
  start_tag(source[..source.size - rest.size + rest.find_or_end('<')], start)
}

pub fn add_addresses(edit findings: Findings, source: [u8], tag: StartTag) {
  is_refresh = tag.name == "meta"
    and tag.value(source, "http-equiv") is some(kind)
    and lower(html_values.read_value(source, kind)) == "refresh"

  for i, attribute in tag.attributes {
    value = Span { start: attribute.value_start, end: attribute.value_end, syntax: :html }
    name = source[attribute.name_start..attribute.name_end]
    match lower(name) {
      _ if is_source_set(attribute, source) =>
        html_values.add_source_set(edit findings.spans, source[..set_limit(source, tag, i)], value)
      "content" if is_refresh => html_values.add_refresh(edit findings.spans, source, value)
      known if is_address(known, tag.name) => link.add_address(edit findings.spans, source, value)
      else => add_prefixed(edit findings, source, name, value)
    }
  }
}

const xlink_namespace = "http://www.w3.org/1999/xlink"

// As in XML, a prefix's case matters.
fn add_prefixed(edit findings: Findings, source: [u8], name: [u8], value: Span) {
  (prefix, some(local)) = name.cut(':') else return
  if prefix.equals_no_case_ascii("xmlns") {
    if html_values.read_value(source, value) == xlink_namespace {
      findings.xlink_prefixes.add(local)
    }
  } else if local.equals_no_case_ascii("href") {
    edit hrefs = findings.prefixed.get_or_insert(prefix, [])
    link.add_address(edit hrefs, source, value)
  }
}

fn is_source_set(attribute: scan.Attribute, source: [u8]) -> Bool {
  name = source[attribute.name_start..attribute.name_end]
  name.equals_no_case_ascii("srcset") or name.equals_no_case_ascii("imagesrcset")
}

// How far a placeholder in that attribute may run. A quote in one, as in f(a, b, "c"), ends the
// value but not the tag. Stopping at the next set or < keeps a run of them from taking quadratic
// time.
fn set_limit(source: [u8], tag: StartTag, position: Size) -> Size {
  next_set = tag.attributes[position + 1..].first_where(each => is_source_set(each, source))
  from = tag.attributes[position].value_end
  from + source[from..next_set?.name_start else tag.end].find_or_end('<')
}

// A name that's also an everyday word only counts on the elements that HTML gives it to.
fn is_address(attribute: Str, element: Str) -> Bool {
  match attribute {
    "href" | "xlink:href" | "src" | "poster" | "longdesc" | "formaction" => true
    "data" => element == "object"
    "action" => element == "form"
    "cite" => element is "blockquote" | "q" | "ins" | "del"
    "background" => element is "body" | "table" | "thead" | "tbody" | "tfoot" | "tr" | "th" | "td"
    else => false
  }
}

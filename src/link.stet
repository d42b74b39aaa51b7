// A link's address, as it's written and as a browser reads it.
import html

pub type Syntax = markdown | html

// The path in a link's address, exactly as the document has it. An HTML document may have one base.
pub data Link { written: Text, syntax: Syntax, is_base: Bool = false, is_in_formula: Bool = false }

// Whether two links have the same address, read in the same way. Ask this of a link before and
// after a repair, and keep `==` for whether a stored link is up to date. That also compares
// `is_in_formula`, which depends on the text around the link. Repairing another link that has a
// dollar sign can change it, and so can a new ending, though this link stays as it's written.
pub fn Link.is_written_like(self, other: Link) -> Bool {
  @written == other.written and @syntax == other.syntax and @is_base == other.is_base
}

pub fn are_written_alike(links: [Link], others: [Link]) -> Bool {
  links.size == others.size and every i in 0..links.size { links[i].is_written_like(others[i]) }
}

// Where the address of a link is in a document's bytes.
pub data Span {
  start: Size,
  end: Size,
  syntax: Syntax,
  is_base: Bool = false,
  is_in_formula: Bool = false,
}

// Returns what the escape at the start of `written` stands for, and how many bytes it takes.
fn read_escape(written: [u8], syntax: Syntax) -> (Text, Int)? {
  match written {
    ['\\', next, ..] if syntax is :markdown and is_punctuation(next) => ("{Char(next)}", 2)
    ['\\', ..] if syntax is :html => ("/", 1)
    ['&', ..] => {
      (text, size) = try html.parse_reference(written[1..], in_attribute: true)
      if syntax is :markdown and written[size] != ';' { return none }
      (text, size + 1)
    }
    else => none
  }
}

pub fn is_punctuation(byte: u8) -> Bool { byte is '!'..='/' | ':'..='@' | '['..='`' | '{'..='~' }

// Undoes the escapes of an address as far as its ?query or #fragment. Returns that part, and how
// many bytes it takes in `written`.
fn read_path(written: [u8], syntax: Syntax) -> (List<u8>, Size) {
  var path = List<u8>(), at = 0
  while at < written.size and written[at] is not '?' | '#' {
    if read_escape(written[at..], syntax) is some((text, size)) {
      if text == "?" or text == "#" { break }
      path.extend(text)
      at += size
    } else {
      path.push(written[at])
      at += 1
    }
  }

  (path, at)
}

const scheme_bytes = ascii_set_where(c => c is 'a'..='z' | 'A'..='Z' | '0'..='9' | '+' | '-' | '.')

pub fn has_scheme(address: [u8]) -> Bool {
  address.first()?.is_letter() == true and address.get(address.skip(0, scheme_bytes)) == ':'
}

// Whether the address names a scheme or a host, and so leads out of the tree.
pub fn is_external(address: [u8]) -> Bool { has_scheme(address) or address.starts_with("//") }

// Adds the path of the address at `span`, unless it can't name a file in the tree. The query and
// the fragment are left out, so that they stay as they are like any other text.
pub fn add_address(edit spans: List<Span>, source: [u8], span: Span) {
  written = source[span.start..span.end].trim_start()
  start = span.end - written.size
  (path, size) = read_path(written.trim_end(), span.syntax)
  if not path.is_empty() and not is_external(path) {
    spans.push(Span { start, end: start + size, syntax: span.syntax })
  }
}

// A site's generator may replace such a link, as it does {{site.url}}/a.png or @site/a.png.
pub fn Link.may_be_placeholder(self) -> Bool {
  @written.bytes.first() is some('@' | '~' | '$')
    or @written.bytes.any(byte => byte is '{' | '<' | '\r' | '\n')
}

// A placeholder, or a part of a formula such as $L[f](s)$, may not be an address at all. So unless
// it reaches a document, it stays as it's written.
pub fn Link.is_left_if_broken(self) -> Bool { @is_in_formula or @may_be_placeholder() }

// Returns the path with all its escapes undone, which needn't be text.
pub fn Link.decoded(self) -> List<u8> {
  claim result == @address()

  if @written.bytes.any(byte => byte is '\\' | '&' | '?' | '#') {
    unescaped_path(@written, @syntax).percent_decode_lenient()
  } else {
    @written.percent_decode_lenient()
  }
}

// This leaves percent signs as they are.
pub fn unescaped_path(written: Str, syntax: Syntax) -> List<u8> { read_path(written, syntax).0 }

// The path that a browser would ask for.
pub spec fn Link.address(self) -> List<u8> {
  path = if is_plain(@written) { @written.bytes } else { unescaped_path(@written, @syntax) }
  path.percent_decoded_leniently(false)
}

// Neither Markdown nor HTML reads an escape in it, and it has no query or fragment.
pub spec fn is_plain(written: [u8]) -> Bool {
  every byte in written { byte is not '\\' | '&' | '?' | '#' }
}

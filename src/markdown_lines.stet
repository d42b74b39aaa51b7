// What a line of Markdown begins. Each function is given the line without its indent.
import ./markdown_syntax as syntax

const spaces = ascii_set(" \t")
const digits = ascii_set("0123456789")

fn ends_word(line: [u8], at: Size) -> Bool { line.get(at) is none | some(' ' | '\t') }

// A bullet, or a number such as "1.". Only some items can interrupt a paragraph.
pub fn list_marker_size(line: [u8], in_paragraph: Bool) -> Size? {
  number = line[..line.skip(0, digits)]
  is_marker = match try line.get(number.size) {
    '-' | '+' | '*' => number.is_empty() and not is_rule(line)
    '.' | ')' => 1 <= number.size <= 9 and (not in_paragraph or number.to_int() == 1)
    else => false
  }

  size = number.size + 1
  if not is_marker or not ends_word(line, size) { return none }
  if in_paragraph and line[size..].trim().is_empty() { none } else { size }
}

// GitHub's "[^1]:", or the line that opens a MkDocs admonition or tab. Their text is indented like
// code, but isn't code.
pub fn aside_marker_size(line: [u8]) -> Size? {
  if line.starts_with("[^") and syntax.label_end(line, 0) is some(end) and line.get(end) == ':' {
    return end + 1
  }

  if ["!!! ", "??? ", "???+ ", `=== "`].any(marker => line.starts_with(marker)) { 3 } else { none }
}

pub fn is_rule(line: [u8]) -> Bool {
  [mark, ..] = line else return false
  mark is '-' | '*' | '_'
    and line.all(byte => byte == mark or spaces.has(byte))
    and line.count(byte => byte == mark) >= 3
}

pub fn is_underline(line: [u8]) -> Bool {
  line.first() is some('=' | '-') and line.trim_end().all(byte => byte == line[0])
}

pub fn is_heading(line: [u8]) -> Bool {
  level = line.skip(0, "#")
  1 <= level <= 6 and ends_word(line, level)
}

const delimiter_bytes = ascii_set(" \t|:-")

// The row under a table's header, as in "|---|:-:|".
pub fn is_delimiter_row(line: [u8]) -> Bool {
  line.skip(0, delimiter_bytes) == line.size and line.has('|') and line.has('-')
}

pub data Fence { mark: u8, size: Size }

pub fn opening_fence(line: [u8]) -> Fence? {
  mark = try line.first()
  size = line.find_where(byte => byte != mark) else line.size
  if size >= 3 and (mark == '~' or (mark == '`' and not line[size..].has('`'))) {
    return Fence { mark, size }
  }

  none
}

pub fn Fence.is_closed_by(self, line: [u8]) -> Bool {
  marks = line.trim_end()
  marks.size >= @size and marks.all(byte => byte == @mark)
}

// What ends a block of HTML, inside which Markdown's own links don't work.
pub type HtmlEnd = blank_line | line_with(Text)

const verbatim_tags: List<Text> = ["pre", "script", "style", "textarea"]

const block_tags = Set.of(
  """
    address article aside base basefont blockquote body caption center col colgroup dd details dialog
    dir div dl dt fieldset figcaption figure footer form frame frameset h1 h2 h3 h4 h5 h6 head header
    hr html iframe legend li link main menu menuitem nav noframes ol optgroup option p param search
    section summary table tbody td tfoot th thead title tr track ul
    """.words()
    .map(word => "{word}")
)

pub fn opening_html(line: [u8], in_paragraph: Bool) -> HtmlEnd? {
  rest = try line.strip_prefix("<")
  if rest.starts_with("!--") { return :line_with("-->") }
  if rest.starts_with("?") { return :line_with("?>") }
  if rest.starts_with("![CDATA[") { return :line_with("]]>") }
  if rest is ['!', letter, ..] and letter.is_letter() { return :line_with(">") }

  tag = rest.strip_prefix("/") else rest
  size = tag.skip(0, syntax.tag_name_bytes)
  name = tag[..size].utf8_lossy().lower_ascii()
  is_named = ends_word(tag, size) or tag[size] == '>' or tag[size..].starts_with("/>")
  if is_named and tag.size == rest.size and verbatim_tags.has(name) {
    return :line_with("</{name}>")
  }

  if is_named and block_tags.has(name) { return :blank_line }
  if not in_paragraph and syntax.tag_end(line, 0) == line.trim_end().size {
    :blank_line
  } else {
    none
  }
}

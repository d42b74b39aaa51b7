// What a line of Markdown begins. Each function is given the line without its indent.
import ./html_tags
import ./markdown_syntax as syntax
import ./source_text { spaces }

const digits = ascii_set("0123456789")

fn ends_word(line: [u8], at: Size) -> Bool { line.get(at) is none | some(' ' | '\t') }

// A bullet, or a number such as "1.". Only some items can interrupt a paragraph.
pub fn list_marker_size(line: [u8], in_paragraph: Bool) -> Size? {
  number = line[..line.skip(0, digits)]
  is_marker = match try line.get(number.size) {
    '-' | '+' | '*' => number.is_empty() and not is_rule(line)
    '.' | ')' => 1 <= number.size <= 9 and (not in_paragraph or number.to_int() == 1)
    else => false
  }

  size = number.size + 1
  if not is_marker or not ends_word(line, size) { return none }
  if in_paragraph and line[size..].trim().is_empty() { none } else { size }
}

// GitHub's "[^1]:", or the ":" before a term's meaning in a definition list.
pub fn note_marker_size(line: [u8], may_follow_term: Bool) -> Size? {
  if may_follow_term and line is [':', ' ' | '\t', ..] { return 1 }
  if not line.starts_with("[^") { return none }
  end = try syntax.label_end(line, 0)
  if line.get(end) == ':' { end + 1 } else { none }
}

// The line that opens a MkDocs admonition or tab, as in `!!! note "Title"` or `=== "Linux"`.
pub fn opens_aside(line: [u8]) -> Bool {
  if line is not ['!' | '?' | '=', ..] { return false }
  opener = line.trim_end()
  head = opener[..opener.find_or_end('"')]
  has_title = opener.size >= head.size + 2 and opener.ends_with("\"")
  if head.size < opener.size and not has_title { return false }

  if head.strip_prefix("===") is some(flags) {
    return has_title and flags.utf8_lossy().trim_end() is "" | "!" | "+" | "!+" | "+!"
  }

  kinds = head.strip_prefix("!!!")
    else head.strip_prefix("???+")
    else head.strip_prefix("???")
    else return false

  (has_title or not kinds.is_empty()) and kinds.all(byte => is_in_kind(byte))
}

// An admonition's kinds are words in any script, such as "tip inline".
fn is_in_kind(byte: u8) -> Bool {
  byte.is_letter() or byte.is_digit() or byte is ' ' | '-' | '_' or byte > 0x7f
}

pub fn is_rule(line: [u8]) -> Bool {
  [mark, ..] = line else return false
  mark is '-' | '*' | '_'
    and line.all(byte => byte == mark or spaces.has(byte))
    and line.count(byte => byte == mark) >= 3
}

pub fn is_underline(line: [u8]) -> Bool {
  line.first() is some('=' | '-') and line.trim_end().all(byte => byte == line[0])
}

pub fn is_heading(line: [u8]) -> Bool {
  level = line.skip(0, "#")
  1 <= level <= 6 and ends_word(line, level)
}

const delimiter_bytes = ascii_set(" \t|:-")

// The row under a table's header, as in "|---|:-:|". It has a cell for each of the header's.
pub fn is_delimiter_row(line: [u8], header: [u8]) -> Bool {
  if line.skip(0, delimiter_bytes) < line.size or not line.has('|') { return false }
  cells = cells_of(line)
  cells.size == cells_of(header).size and cells.all(cell => is_delimiter(cell.utf8_lossy().trim()))
}

fn is_delimiter(cell: Str) -> Bool {
  dashes = cell.trim_prefix(":").trim_suffix(":")
  not dashes.is_empty() and dashes.bytes.all(byte => byte == '-')
}

// A row may begin and end with a |, which makes no cell.
fn cells_of(line: [u8]) -> List<[u8]> {
  row = line.trim_end()
  var cells = List<[u8]>(), start = if row.starts_with("|") { 1 } else { 0 }
  while start < row.size {
    end = syntax.find_unescaped(row, start, "|") else row.size
    cells.push(row[start..end])
    start = end + 1
  }

  cells
}

pub data Fence { mark: u8, size: Size }

pub fn opening_fence(line: [u8]) -> Fence? {
  mark = try line.first()
  size = line.find_where(byte => byte != mark) else line.size
  if size >= 3 and (mark == '~' or (mark == '`' and not line[size..].has('`'))) {
    return Fence { mark, size }
  }

  none
}

pub fn Fence.is_closed_by(self, line: [u8]) -> Bool {
  marks = line.trim_end()
  marks.size >= @size and marks.all(byte => byte == @mark)
}

// What ends a block of HTML, inside which Markdown's own links don't work.
pub type HtmlEnd = blank_line | line_with(Text)

const verbatim_tags: List<Text> = ["pre", "script", "style", "textarea"]

pub const block_tags = Set.of(
  """
    address article aside base basefont blockquote body caption center col colgroup dd details dialog
    dir div dl dt fieldset figcaption figure footer form frame frameset h1 h2 h3 h4 h5 h6 head header
    hr html iframe legend li link main menu menuitem nav noframes ol optgroup option p param search
    section summary table tbody td tfoot th thead title tr track ul
    """.words()
    .map(word => "{word}")
)

pub fn opening_html(line: [u8], in_paragraph: Bool) -> HtmlEnd? {
  rest = try line.strip_prefix("<")
  if rest.starts_with("!--") { return :line_with("-->") }
  if rest.starts_with("?") { return :line_with("?>") }
  if rest.starts_with("![CDATA[") { return :line_with("]]>") }
  if rest is ['!', letter, ..] and letter.is_letter() { return :line_with(">") }

  tag = rest.strip_prefix("/") else rest
  size = tag.skip(0, syntax.tag_name_bytes)
  name = html_tags.lower(tag[..size])
  is_named = ends_word(tag, size) or tag[size] == '>' or tag[size..].starts_with("/>")
  if is_named and tag.size == rest.size and verbatim_tags.has(name) {
    return :line_with("</{name}>")
  }

  if is_named and block_tags.has(name) { return :blank_line }
  if not in_paragraph and syntax.tag_end(line, 0) == line.trim_end().size {
    :blank_line
  } else {
    none
  }
}

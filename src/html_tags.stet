// A start tag, as the readers of HTML, Markdown and MDX all hand it on.
import html/scan
import ./link { Span }

pub data StartTag { name: Text, attributes: List<scan.Attribute>, is_empty: Bool, end: Size }

// Returns none if the tag at `start` is an end tag, or if `source` ends inside it.
pub fn start_tag(source: [u8], start: Size) -> StartTag? {
  if source[start + 1] == '/' { return none }
  var attributes = List<scan.Attribute>()
  tag = try scan.tag(source, start + 1, edit attributes)
  name = lower(source[start + 1..tag.name_end])
  StartTag { name, attributes, is_empty: tag.is_self_closing, end: tag.end }
}

pub fn StartTag.value(self, source: [u8], name: Str) -> Span? {
  found = try @attributes.first_where(attribute => {
    source[attribute.name_start..attribute.name_end].equals_no_case_ascii(name)
  })

  Span { start: found.value_start, end: found.value_end, syntax: :html }
}

// These hold text, even where it looks like a tag.
pub fn StartTag.holds_text(self) -> Bool {
  not @is_empty and @name is "script" | "style" | "textarea" | "title" | "xmp"
}

// HTML ignores the case of names and keywords, so they're compared in lower case.
pub fn lower(word: [u8]) -> Text { word.utf8_lossy().lower_ascii() }

// Gathers one document's links while it's read, in any order.
import ./link { Span }

// Whether an ns1:href is a link isn't known until the end, since its prefix may be bound later.
pub type Findings {
  pub spans: List<Span> = [],
  pub prefixed: Map<List<u8>, List<Span>> = Map(),
  pub xlink_prefixes: Set<List<u8>> = Set(),
}

// Returns the links in the order that they're written.
pub fn Findings.finish(take self) -> List<Span> {
  var spans = take @spans
  for prefix, hrefs in @prefixed {
    if @xlink_prefixes.has(prefix) { spans.extend(hrefs) }
  }

  // In MDX an address may hold what looks like a tag, whose own address is then no link.
  spans.sort_by_int(span => span.start)
  var end = 0
  spans.retain(span => {
    is_apart = span.start >= end
    if is_apart { end = span.end }
    is_apart
  })

  spans
}

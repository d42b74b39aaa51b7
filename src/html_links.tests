fn links_in(page: Str) -> List<Text> {
  var spans = List<Span>()
  add_links(edit spans, page, 0)
  spans.map(span => "{page[span.start..span.end]}")
}

expect links_in(`<a HREF="a.md">x</a><img alt=">" src='b.png'><a href=c>`) == ["a.md", "b.png", "c"]
expect links_in(`<a href=" a b.md ">`) == ["a b.md"]
expect links_in(`<img srcset="a.png 1x, b,c.png 2x,d, e">`) == ["a.png", "b,c.png", "d", "e"]

test "a link ends before its query or fragment, however that's spelled" {
  expect links_in("<a href='a.md{each("#top", "?x=1&amp;y#z", "&#35;top", "&quest;")}'>")
    == ["a.md"]
  expect links_in("<a href='a&#38;b.md'>") == ["a&#38;b.md"]
}

test "an address that can't name another file is left out" {
  address = each("", "#top", "?page=2", "https://example.com/a.md", "//host/a", "mailto:a@b")
  expect links_in("<a href='{address}'>") == []
}

test "what only looks like a link is left out" {
  page = each(
    `href="a.md"`,
    `<!-- <a href="a.md"> -->`,
    `<script>write('<a href="a.md">')</script>`,
    `<p title='<a href="a.md">' data-href="a.md">`,
    `<a href="a.md"`,
  )

  expect links_in("<a href=first.md>{page}") == ["first.md"]
}

test "an element that closes itself doesn't hide the links after it" {
  empty = each(`<svg><title/></svg>`, `<script src="//host/a.js"/>`)
  expect links_in("{empty}<a href='a.md'>") == ["a.md"]
}

test "a sample in a CDATA section isn't a link" {
  expect links_in(`<pre><![CDATA[<p><a href="a.md">]]></pre>`) == []
}

// What an element may hold: more markup, or text that isn't read as markup.
table Element | tag: Str   | holds_text: Bool {
  paragraph   | "p"        | false
  picture     | "svg"      | false
  code        | "code"     | false
  no_script   | "noscript" | false
  script      | "script"   | true
  style       | "STYLE"    | true
  title       | "title"    | true
  text_area   | "textarea" | true
  example     | "xmp"      | true
}

type Piece = link | comment | cdata | stray_cdata | empty(Element) | full(Element)

test "a page's links are those of its pieces, whatever comes before them" (pieces: List<Piece>) {
  var page = "", wanted = List<Text>()
  for i, piece in pieces {
    inner = "<b><a href='{i}'>x</a></b>"
    (markup, is_link) = match piece {
      :link => (inner, true)
      :comment => ("<!--{inner}-->", false)
      :cdata => ("<![CDATA[{inner}]]>", false)
      :stray_cdata if not pieces[i..].has(:cdata) => ("<![CDATA[>{inner}", true)
      :stray_cdata => continue
      :empty(element) => ("<{element.tag} id='{i}'/>", false)
      :full(element) => ("<{element.tag} id=/>{inner}</{element.tag}>", not element.holds_text)
    }

    page.add(markup)
    if is_link { wanted.push("{i}") }
  }

  expect links_in(page) == wanted
}

test "a page that redirects has a link to where it leads" {
  expect links_in(`<meta http-equiv="refresh" content="0; URL=a.html">`) == ["a.html"]
}

test "only an object's data is a link" {
  expect links_in(`<div data="a.md"><object data="b.md">`) == ["b.md"]
}

fn links_in(page: Str) -> List<Text> {
  var findings = Findings {}
  add_links(edit findings, page, 0)
  findings.finish().map(span => "{page[span.start..span.end]}")
}

expect links_in(`<a HREF="a.md">x</a><img alt=">" src='b.png'><a href=c>`) == ["a.md", "b.png", "c"]
expect links_in(`<a href=" a b.md ">`) == ["a b.md"]
expect links_in(`<img srcset="a.png 1x, b,c.png 2x,d, e">`) == ["a.png", "b,c.png", "d", "e"]

test "what isn't closed in a srcset is no placeholder, unless the rest of its tag closes it" {
  opener = each(`{`, "<%", `{{a}`)
  expect links_in("<img srcset='a{opener} 1x, b 2x'>}%>") == ["a{opener}", "b"]
  expect links_in(`<img srcset="a, {{ f(b, c, "d") }}">`) == ["a", `{{ f(b, c,`]
}

test "a link ends before its query or fragment, however that's spelled" {
  expect links_in("<a href='a.md{each("#top", "?x=1&amp;y#z", "&#35;top", "&quest;")}'>")
    == ["a.md"]
  expect links_in("<a href='a&#38;b.md'>") == ["a&#38;b.md"]
}

test "an address that can't name another file is left out" {
  address = each("", "#top", "?page=2", "https://example.com/a.md", "//host/a", "mailto:a@b")
  expect links_in("<a href='{address}'>") == []
}

test "what only looks like a link is left out" {
  page = each(
    `href="a.md"`,
    `<!-- <a href="a.md"> -->`,
    `<script>write('<a href="a.md">')</script>`,
    `<p title='<a href="a.md">' data-href="a.md">`,
    `<a href="a.md"`,
  )

  expect links_in("<a href=first.md>{page}") == ["first.md"]
}

test "an element that closes itself doesn't hide the links after it" {
  empty = each(`<svg><title/></svg>`, `<script src="//host/a.js"/>`)
  expect links_in("{empty}<a href='a.md'>") == ["a.md"]
}

test "a sample in a CDATA section isn't a link" {
  expect links_in(`<pre><![CDATA[<p><a href="a.md">]]></pre>`) == []
}

test "a page's base is the first that a browser would follow" {
  (page, wanted) = each(
    ("<a href=a><BASE HREF=' g/?x '><base href=h/>", "a base:g/ h/"),
    ("<base target=_top><base src=a href=g/>", "a base:g/"),
    ("<!-- <base href=a> --><title><base href=b></title><base href=g/>", "base:g/"),
    ("<template><template></template><base href=a></template><base href=g/>", "a base:g/"),
    ("<base href><base href=g/>", "g/"),
    ("<base href='#top'><a href=a>", "a"),
    ("<base href='JavaScript:x'><a href=a>", "a"),
    ("<base href=g/><base href=//host/><a href=a>", "base:g/ a"),
    ("<a href=a><base href=' https&colon;//host/'><a href=/b>", ""),
    ("<base href=//host><a href=a>", ""),
  )

  found = find_links(page).map(span => {
    "{if span.is_base { "base:" } else { "" }}{page[span.start..span.end]}"
  })

  expect found.join(" ") == wanted
}

// What an element may hold: more markup, or text that isn't read as markup.
table Element | tag: Str   | holds_text: Bool {
  paragraph   | "p"        | false
  picture     | "svg"      | false
  code        | "code"     | false
  no_script   | "noscript" | false
  script      | "script"   | true
  style       | "STYLE"    | true
  title       | "title"    | true
  text_area   | "textarea" | true
  example     | "xmp"      | true
}

type Piece = link | comment | cdata | stray_cdata | empty(Element) | full(Element)

test "a page's links are those of its pieces, whatever comes before them" (pieces: List<Piece>) {
  var page = "", wanted = List<Text>()
  for i, piece in pieces {
    inner = "<b><a href='{i}'>x</a></b>"
    (markup, is_link) = match piece {
      :link => (inner, true)
      :comment => ("<!--{inner}-->", false)
      :cdata => ("<![CDATA[{inner}]]>", false)
      :stray_cdata if not pieces[i..].has(:cdata) => ("<![CDATA[>{inner}", true)
      :stray_cdata => continue
      :empty(element) => ("<{element.tag} id='{i}'/>", false)
      :full(element) => ("<{element.tag} id=/>{inner}</{element.tag}>", not element.holds_text)
    }

    page.add(markup)
    if is_link { wanted.push("{i}") }
  }

  expect links_in(page) == wanted
}

test "a page with a meta refresh has a link to where it leads" {
  expect links_in(`<meta http-equiv="refresh" content="0; URL=a.html">`) == ["a.html"]
}

test "only an object's data is a link" {
  expect links_in(`<div data="a.md"><object data="b.md">`) == ["b.md"]
}

// These are written from HTML's index of attributes, and its steps for a refresh. The ~ stands for
// an address.
const tags_with_address: List<Text> = [
  `<a href="~">`,
  `<area href="~">`,
  `<link href="~">`,
  `<use xlink:href="~">`,
  `<img src="~">`,
  `<iframe src="~">`,
  `<track src="~">`,
  `<video poster="~">`,
  `<object data="~">`,
  `<source srcset="~ 2x">`,
  `<link imagesrcset="//host/a 1x, ~ 2x">`,
  `<form action="~">`,
  `<button formaction="~">`,
  `<input formaction="~">`,
  `<blockquote cite="~">`,
  `<q cite="~">`,
  `<ins cite="~">`,
  `<del cite="~">`,
  `<img longdesc="~">`,
  `<body background="~">`,
  `<td background="~">`,
  `<meta http-equiv="refresh" content="0;url=~">`,
  `<meta content=" 1.5 , url = '~' x" http-equiv=refresh>`,
  `<meta http-equiv=refresh content="5 ~">`,
  `<meta http-equiv=refresh content=".5;'~">`,
]

const tags_with_text: List<Text> = [
  `<a title="~" name="~" download="~">`,
  `<img alt="~">`,
  `<input value="~">`,
  `<div data="~">`,
  `<div action="~" cite="~" background="~">`,
  `<meta name="refresh" content="0;url=~">`,
  `<meta http-equiv="expires" content="0;url=~">`,
  `<p http-equiv="refresh" content="0;url=~">`,
  `<meta http-equiv="refresh" content="~">`,
  `<meta http-equiv="refresh" content="5~">`,
  `<meta http-equiv="refresh" content=";url=~">`,
  `<meta http-equiv="refresh" content="30">`,
]

fn with_quotes_swapped(tag: Str) -> Text {
  tag.split('"').map(part => part.replace("'", "\"")).join("'")
}

test "an attribute is a link just where a browser takes it for an address" {
  for tag in tags_with_address + tags_with_text {
    for spelled in [tag, tag.upper_ascii(), with_quotes_swapped(tag)] {
      for (address, path) in [("url.md", "url.md"), ("../a;b.md?c=d#e", "../a;b.md")] {
        wanted: List<Text> = if tags_with_address.has(tag) { [path] } else { [] }
        expect (spelled, links_in(spelled.replace("~", address))) == (spelled, wanted)
      }
    }
  }
}

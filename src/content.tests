test "a document is read as HTML or as Markdown, by its name" {
  text = "é [x](a.md#top)\n\n    <a href='b.md'>"
  expect read("notes.txt", text).prose == ["é [x](", "#top)\n\n    <a href='b.md'>"]
  expect read("page.HTML", text).links == [Link { written: "b.md", syntax: :html }]
}

// Markdown, HTML and any other file each have their own links in this.
const mixed_text = "[x](markdown) `<a href=html>`"

test "only the ending of a document's own name says how it's read, whatever its case" {
  (names, wanted) = each(
    ("a.md a.markdown a.mdx a.qmd a.Rmd a.txt a.py.md .md README html", "markdown"),
    ("a.html a.htm a.xhtml a.svg a.md.html", "html"),
    ("a.py a.css a.js a.rst a.adoc a.xml a.cmd a.mdown a.md.bak a.md. .gitignore", ""),
  )

  for name in names.words() {
    for path in ["{name}", name.upper_ascii(), "v1.0/{name}", "a.md/{name}", "a.html/{name}"] {
      found = read(path, mixed_text).links.map(each => each.written).join(" ")
      expect (path, found) == (path, wanted)
    }
  }
}

const fragments: List<Text> = [
  "[",
  "]",
  "](",
  ")",
  "(",
  "![",
  "]:",
  "a.md",
  "é",
  "#",
  "&",
  "&#35;",
  "\\",
  "`",
  "```",
  "<",
  ">",
  "<a href=",
  "<img srcset=",
  "<div>",
  "<div markdown>",
  "</div>",
  ": ",
  "<script>",
  "<!--",
  "-->",
  "\"",
  "'",
  ",",
  " ",
  "    ",
  "\t",
  "\n",
  "\n",
  "\r",
  "- ",
  "1. ",
  "> ",
  "|",
  "|-|",
  "===",
  "[^1]:",
  "!!! ",
  "[x](b)",
  "<![CDATA[",
  "]]>",
  "/>",
  "<meta ",
  "content=",
  "http-equiv=refresh ",
  "0;",
  "url=",
  "\{",
  "}",
  "$",
  "export ",
]

test "any jumble of markup reads back exactly" (picks: List<u8>) {
  text = picks.map(pick => fragments[pick % fragments.size]).join("")
  for path in ["a.html", "a.md", "a.mdx"] { expect read(path, text).text() == text }
}

test "so does every short one" {
  for a in fragments {
    for b in fragments {
      for c in fragments {
        text = "[x]({a}{b}{c})"
        expect read("a.md", text).text() == text and read("a.html", text[4..]).text() == text[4..]
        expect read("a.mdx", text).text() == text
      }
    }
  }
}

test "tags that are nested as deep as they can be are read in good time" {
  start = each(`<a href={`, `<a srcset={`, `<a srcset='#' b={`)
  expect read("a.mdx", start.repeat(50_000) + "a" + "}>".repeat(50_000)).links.size <= 1
}

const paths = Set.of<Text>(["a/from.md", "a/b.md", "c/README.md", "c/other.md"])

// Repairs a link in a/from.md.
fn repaired(written: Str, moves: List<(Text, Text)>) -> Text {
  Relocation(paths, Map.of_pairs(moves))
    .repair_all([Link { written, syntax: :markdown }], "a/from.md")[0].written
}

expect repaired("b.md", [("a/b.md", "x/y/b.md")]) == "../x/y/b.md"
expect repaired("b.md", [("a/from.md", "from.md")]) == "a/b.md"
expect repaired("from.md", [("a/from.md", "x/to.md")]) == "to.md"
expect repaired("b.md", [("a/b.md", "a/from.md"), ("a/from.md", "a/b.md")]) == "from.md"
expect repaired("b.md", [("a/b.md", "a/B.md")]) == "B.md"
expect repaired("b.md", [("a/b.md", "a/é: (1)#50%.md")]) == "é%3A%20%281%29%2350%25.md"

test "a link keeps its style" {
  expect repaired("./b.md", [("a/b.md", "a/x/b.md")]) == "./x/b.md"
  expect repaired("/a/b.md", [("a/b.md", "x/b.md")]) == "/x/b.md"
  expect repaired("../c/", [("c/README.md", "d/index.md")]) == "../d/"
  expect repaired("../c", [("c/README.md", "a/README.md")]) == "."
  expect repaired("/c/", [("c/README.md", "README.md")]) == "/"
}

test "a link to a folder names the file once that isn't the folder's index page" {
  expect repaired("../c/", [("c/README.md", "c/intro.md")]) == "../c/intro.md"
  expect repaired("../c/", [("c/other.md", "c/index.md")]) == "../c/README.md"
}

test "a short link stays short if that reaches its document, and otherwise names the file" {
  expect repaired("./b", [("a/b.md", "a/x/y.md")]) == "./x/y"
  expect repaired("/a/b.html", [("a/b.md", "x.md")]) == "/x.html"
  expect repaired("b", [("a/from.md", "a/b/from.md")]) == "../b"
  expect repaired("b", [("a/b.md", "a/b/index.md")]) == "b"
  expect repaired("b", [("a/b.md", "c.md")]) == "../c.md"
  expect repaired("b", [("a/b.md", "a/b.markdown")]) == "b.markdown"
  expect repaired("b", [("c/other.md", each("a/b", "a/b/index.md"))]) == "b.md"
  expect repaired("b", [("a/b.md", "a/.md")]) == ".md"
}

test "a link to what isn't stored takes the shortest way to the same place, in its own style" {
  (written, to, wanted) = each(
    ("x/../p.png", "from.md", "a/p.png"),
    ("./p.png", "from.md", "./a/p.png"),
    ("./p.png", "a/x/from.md", "../p.png"),
    ("./../../p.png", "from.md", "../p.png"),
    ("../../a/b.md", "from.md", "../a/b.md"),
    ("x/", "a/x/from.md", "./"),
    ("../", "from.md", "./"),
    (".", "x/from.md", "../a"),
    ("p (1).png", "from.md", "a/p%20%281%29.png"),
    ("caf%E9.png", "from.md", "a/caf%E9.png"),
    ("p@2x~$.png", "from.md", "a/p@2x~%24.png"),
    ("../@2x/p.png", "from.md", "./@2x/p.png"),
  )

  expect repaired(written, [("a/from.md", to)]) == wanted
}

test "what may be a placeholder stays as written, unless it reaches a document" {
  written = each(`{{url}}/p.png`, `x/{p}`, "x/<name>", "p\n.png", "p\r.png", "@site/p", "~/p", "$p")
  expect repaired(written, [("a/from.md", "from.md")]) == written
  expect repaired("@x/../b.md", [("a/from.md", "from.md")]) == "a/b.md"
}

test "what may be plain text before the move keeps the links that reach no document" {
  (from, to, wanted) = each(
    ("a/n.TXT", "n.md", "event"),
    ("a.b/NOTES", "n.md", "event"),
    ("a/n.md", "n.txt", "a/event"),
  )

  relocation = Relocation(Set.of<Text>([from]), Map.of_pairs<Text, Text>([(from, to)]))
  links = relocation.repair_all([Link { written: "event", syntax: :markdown }], from)
  expect links[0].written == wanted
}

test "a link that still leads where it did keeps its spelling" {
  expect repaired("x/../../%70.png", [("a/from.md", "d/from.md")]) == "x/../../%70.png"
  expect repaired("x/../%62.md", [("a/from.md", "d/from.md"), ("a/b.md", "d/b.md")])
    == "x/../%62.md"
}

// Repairs the links of a/p.html, the first of which is its base.
fn repaired_with_base(written: Str, from: Str, to: Str) -> Text {
  addresses = written.words().list()
  links = List.filled_by(addresses.size, i => {
    Link { written: addresses[i], syntax: :html, is_base: i == 0 }
  })

  site = Set.of<Text>(["a/p.html", "a/b.md", "c/index.md", "c/d.md", "@e/f.md", "a/@g/index.md"])
  relocation = Relocation(site, Map.of_pairs<Text, Text>([(from, to)]))
  relocation.repair_all(links, "a/p.html").map(each => each.written).join(" ")
}

test "links are written from where the repaired base leads" {
  expect repaired_with_base("../c/ d p.png /c/d.md", "c/index.md", "x/index.md")
    == "../x/ ../c/d ../c/p.png /c/d.md"
  expect repaired_with_base("../c/d.md index.md", "c/d.md", "d.md") == "../d.md c/index.md"
  expect repaired_with_base("../c a/b.md", "a/b.md", "x.md") == "../c x.md"
  expect repaired_with_base(". b.md p.png", "a/p.html", "x/p.html") == "../a/ b.md p.png"
  expect repaired_with_base("../.. a/b.md", "a/p.html", "p.html") == ".. a/b.md"
}

test "under a base that may be a placeholder, only links that reach a document are rewritten" {
  expect repaired_with_base(`{{url}}/ b.md p.png`, "a/p.html", "p.html") == `{{url}}/ b.md p.png`
  expect repaired_with_base("@x/../../@e/ f.md", "a/p.html", "p.html") == "@x/../../@e/ /@e/f.md"
  expect repaired_with_base("@g/ p.png", "a/@g/index.md", "a/index.md") == "./ ./@g/p.png"
}

test "a link can be written to any name" (name: Text, is_html: Bool) {
  target = DocPath.of("a/{name}x") else return
  working = Link { written: "b.md", syntax: if is_html { :html } else { :markdown } }
  relocation = Relocation(paths, Map.of_pairs<Text, Text>([("a/b.md", target)]))
  links = relocation.repair_all([working], "a/from.md")
  expect reach(links[0], folder_of("a/from.md"), relocation.after) == target
}

const paths = Set.of<Text>(["a/from.md", "a/b.md", "c/README.md", "c/other.md"])

// Repairs a link in a/from.md.
fn repaired(written: Str, moves: List<(Text, Text)>) -> Text {
  Relocation(paths, Map.of_pairs(moves))
    .repair(Link { written, syntax: :markdown }, "a/from.md").written
}

expect repaired("b.md", [("a/b.md", "x/y/b.md")]) == "../x/y/b.md"
expect repaired("b.md", [("a/from.md", "from.md")]) == "a/b.md"
expect repaired("from.md", [("a/from.md", "x/to.md")]) == "to.md"
expect repaired("b.md", [("a/b.md", "a/from.md"), ("a/from.md", "a/b.md")]) == "from.md"
expect repaired("b.md", [("a/b.md", "a/B.md")]) == "B.md"
expect repaired("b.md", [("a/b.md", "a/é: (1)#50%.md")]) == "é%3A%20%281%29%2350%25.md"

test "a link keeps its style" {
  expect repaired("./b.md", [("a/b.md", "a/x/b.md")]) == "./x/b.md"
  expect repaired("/a/b.md", [("a/b.md", "x/b.md")]) == "/x/b.md"
  expect repaired("../c/", [("c/README.md", "d/index.md")]) == "../d/"
  expect repaired("../c", [("c/README.md", "a/README.md")]) == "."
  expect repaired("/c/", [("c/README.md", "README.md")]) == "/"
}

test "a link to a folder names the file once that isn't the folder's index page" {
  expect repaired("../c/", [("c/README.md", "c/intro.md")]) == "../c/intro.md"
  expect repaired("../c/", [("c/other.md", "c/index.md")]) == "../c/README.md"
}

test "a link that's broken, or that still works, keeps its spelling" {
  expect repaired("gone.md", [("a/from.md", "from.md")]) == "gone.md"
  expect repaired("x/../%62.md", [("a/from.md", "d/from.md"), ("a/b.md", "d/b.md")])
    == "x/../%62.md"
}

test "a link can be written to any name" (name: Text, is_html: Bool) {
  target = DocPath.of("a/{name}x") else return
  working = Link { written: "b.md", syntax: if is_html { :html } else { :markdown } }
  relocation = Relocation(paths, Map.of_pairs<Text, Text>([("a/b.md", target)]))
  expect reach(relocation.repair(working, "a/from.md"), "a/from.md", relocation.after) == target
}

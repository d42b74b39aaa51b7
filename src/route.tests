const paths = Set.of<Text>([
  "README.md", "a/from.md", "a/b.md", "a/b (1)&é.md", "a/100%", "c/index.md", "c/README.md",
  "d/e.md",
])

fn reached(written: Str) -> Text? {
  reach(Link { written, syntax: :markdown }, folder_of("a/from.md"), paths)
}

expect reached(each("b.md", "./b.md", "../a/b.md", "/a/b.md", "x/..//b.md", "%62.md")) == "a/b.md"
expect reached(each("b%20(1)%26%C3%A9.md", `b \(1\)&amp;&eacute;.md`)) == "a/b (1)&é.md"
expect reached(each("100%", "100%25")) == "a/100%"

expect reach(Link { written: `..\d\e.md`, syntax: :html }, folder_of("a/from.md"), paths)
  == "d/e.md"

test "a link to a folder reaches its index page" {
  expect reached(each("../c", "../c/", "/c/.")) == "c/index.md"
  expect reached(each("..", "/")) == "README.md"
}

test "a short link reaches a Markdown file, if it reaches nothing else" {
  expect reached(each("b", "b.html", "/a/b", "./b%2Ehtml")) == "a/b.md"
  expect reached(each("b/.", "b.html/", "b.htm", "b.HTML", "B")) is none

  rivals: List<Text> = ["x.html", "x.html/index.html", "x.md", "x.html.md"]
  first = each(0..4)
  expect reach(Link { written: "x.html", syntax: :html }, [], Set.of(rivals[first..]))
    == rivals[first]
}

test "a link can climb back from a folder that's longer than any path" {
  folder = each("a/".repeat(600), "{"a".repeat(600)}/a/a/")
  (from, back) = (folder_of(folder), "../".repeat(folder.count("/")))
  expect reach(Link { written: "e.md", syntax: :html }, from, paths) is none
  expect reach(Link { written: "{each(back, "/")}d/e", syntax: :html }, from, paths) == "d/e.md"
}

test "a broken link reaches nothing" {
  expect reached(each("B.md", "b/", "b.md/", "../d/", "../../a/b.md", "/../a/b.md", "%ff")) is none
}

fn links_in(paragraph: Str) -> List<Text> {
  var findings = Findings {}, code = List<Stretch>()
  add_links(edit findings, edit code, paragraph, 0, Set.of(["known label"]))
  findings.finish().map(span => "{paragraph[span.start..span.end]}")
}

expect links_in("[![logo](a.png)](b.md) <img src='c.png'>") == ["a.png", "b.md", "c.png"]
expect links_in(`[x](<a b.md>) [x](a(1).md) [x](a\).md)`) == ["a b.md", "a(1).md", `a\).md`]

test "a link is found however it's dressed" {
  paragraph = each(
    `[x](a.md#top "a ) title")`,
    `[x](a.md 'it\'s [not](b.md)')`,
    "[two\nlines](\n  a.md\n  (title)\n)",
    "[x [y] `]` \\]](a.md)",
    "`unclosed [x](a.md) ``",
    `\\[x](a.md)`,
    "[outer [inner](a.md)](b.md)",
    "[x][unknown](a.md)",
    "1 < 2 <!-- [x](a.md)",
    "<https://example.com/`> [x](a.md) `",
    "[x](b.md oops) [y](a.md)",
  )

  expect links_in(paragraph) == ["a.md"]
}

test "what only looks like a link is left out" {
  paragraph = each(
    "`[x](a.md)`",
    "`` ` [x](a.md) ``",
    "`<a href='a.md'>`",
    `\[x](a.md)`,
    `\<a href="a.md">`,
    "x](a.md)",
    "[x] (a.md)",
    "[x](a.md",
    "[x](a b.md)",
    "[x](a(.md)",
    "[x][Known\n Label](a.md)",
    "<!-- [x](a.md) -->",
    "<b title='[x](a.md)'>",
    "[x](https://example.com/a.md) [x](#a.md) [x]()",
  )

  expect links_in(paragraph) == []
}

test "in a paragraph only --> ends a comment, and a CDATA section hides nothing" {
  expect links_in("<!-- --!> [x](b.md) --> <!--> [x](a.md) -->") == ["a.md"]
  expect links_in("<![CDATA[ [x](a.md) ]]>") == ["a.md"]
}

test "a definition takes up whole lines" {
  line = each("[A  b]: a.md", "[a b]:\n  a.md\n  'title'", "[a b]: <a.md> (title) ")
  found = definition("{line}\nmore", 0) else panic("it's a definition")
  expect found.label == "a b" and line[found.address.start..found.address.end] == "a.md"
  expect found.end == line.trim_end().size
  expect definition(each("[a]: a.md and more", "[a]:", "[ ]: a.md", "[a] : a.md"), 0) is none
}

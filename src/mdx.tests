fn links_in(text: Str) -> List<Text> {
  find_links(text).map(span => "{text[span.start..span.end]}")
}

test "in MDX, what isn't closed or only resembles markup hides no link" {
  text = each(
    "a \{ b\n\n[x](a.md) \{f[0](s)}",
    "a < b <c [x](a.md) > d <!--",
    "$a<b$ [x](a.md) $c>d$",
    "<script>\n\n[x](a.md)",
    "import a\n\n[x](a.md)",
    "<Note>\n  export [x](a.md)\n</Note>",
    "a | b\n-|-\nexport it | [x](a.md)",
    "[x](<a.md>) [x](<mailto:a>) <https://example.com>",
  )

  expect links_in(text) == ["a.md"]
}

expect links_in(`[x](<a b.md>) [x]({url}/a) <img src={b}>`) == ["a b.md", `{url}/a`, `{b}`]
expect links_in(`[x](<img src=a>) <A src={<img src=b />} />`) == ["img src=a", "b"]

test "a backtick that's never matched hides no markup" {
  expect links_in("a ` \{f[0](s)} [x](a.md)\n\n`") == ["a.md"]
}

fn links_in(text: Str) -> List<Text> {
  find_links(text).map(span => "{text[span.start..span.end]}")
}

expect links_in("[1](a)\n\n[two]: b\n[three]: <c> 'title'\n# [4](d)") == ["a", "b", "c", "d"]

test "a link is found in any kind of block, with any line ending" {
  text = each(
    "\u{feff}[x]: a.md",
    "text\n    [x](a.md)",
    "- item\n\n    [x](a.md)",
    "1. one\n   - two\n\n\t\t[x](a.md)",
    "> quote\n    [x](a.md)",
    "> [two\n> lines](\n> a.md)",
    "> - [x]:\n>   a.md",
    "> ```\n[x](a.md)",
    "- ```\n  code\n\n[x](a.md)",
    "````\n```\n````\n[x](a.md)",
    "``` `\n[x](a.md)",
    "a `\n\n[x](a.md) `",
    "- a `\n- [x](a.md) `",
    "title `\n===\n[x](a.md) `",
    "| ` | b |\n|---|---|\n| ` | [x](a.md) ` |",
    "| [x](a.md) |\n|:-:|",
    "<div>\n    <a\n href='a.md'>\n</div>",
    "<details>\n\n[x](a.md)",
    "<!-- note -->\n[x](a.md)",
    "<b>bold</b>\n[x](a.md)",
    "[^1]: note\n\n    [x](a.md)",
    "!!! note\n\n    [x](a.md)",
  )

  expect links_in(text.replace("\n", each("\n", "\r\n", "\r"))) == ["a.md"]
}

test "code, comments and plain text have no links" {
  text = each(
    "    [x](a.md)",
    "text\n\n\t[x](a.md)",
    "# title\n    [x](a.md)",
    "* * *\n    [x](a.md)",
    "- item\n\n      [x](a.md)",
    "-     [x](a.md)",
    ">     [x](a.md)",
    "```md\n[x](a.md)\n\n[x]: a.md",
    "~~~\n```\n    ~~~\n[x](a.md)\n~~~",
    "1. item\n\n    ```\n    <a href='a.md'>\n    ```",
    "> ```\n> [x](a.md)\n> ```",
    "<!--\n\n[x](a.md) <a href='a.md'>\n\n-->",
    "<pre>\n\n[x](a.md)\n</pre>",
    "<div>\n[x](a.md)\n</div>",
    "text\n[x]: a.md",
    "[^1]: a.md",
    "[x\n\ny](a.md)",
    "[x][later](a.md)\n\n[later]: https://example.com",
  )

  expect links_in(text.replace("\n", each("\n", "\r\n"))) == []
}

test "a link is found in an admonition or a tab, however that's opened" {
  text =
    each("!!!note\n\n    [x](a.md)", "===+ \"Linux\"\n\n    [x](a.md)", "!!! note\n    [x]: a.md")

  expect links_in(text) == ["a.md"]
}

test "what only resembles a block doesn't change how the next lines are read" {
  expect links_in("!!! Never do this:\n\n    [x](a.md)") == []
  expect links_in("-\n\n    [x](a.md)") == []
  expect links_in("one\n-|-\n    [x](a.md)") == ["a.md"]
}

// The first line of each kind of container, and what begins the lines inside it.
const containers: List<(Text, Text)> = [
  ("", ""),
  (">", "> "),
  ("-", "  "),
  ("10.", "    "),
  ("- item\n", "  "),
  ("[^1]: note\n", "    "),
  ("Term\n:   meaning\n", "    "),
  ("Term\n\n: one\n:\ttwo\n", "    "),
  ("!!! note", "    "),
  ("!!!note", "    "),
  ("!!! tip inline end \"A ` and a [\"  \n", "    "),
  ("!!! remarque-générale \"\"", "    "),
  ("???faq\n", "    "),
  ("???+ note \"A `\"", "    "),
  ("??? \"Title\"\n", "    "),
  ("=== \"A `\"", "    "),
  ("===! \"Tab\"\n", "    "),
  ("===+ \"Tab\"\n", "    "),
  ("===!+ \"Tab\"", "    "),
]

// Each of these blocks has the link a.md, and b.md is only ever text.
const blocks: List<Text> = [
  "[x](a.md) `[x](b.md)`",
  "[x]: a.md",
  "# [x](a.md)",
  "2. [x]: a.md",
  "    [x](b.md)\n\n[x](a.md)",
  "```\n[x](b.md)\n```\n[x](a.md)",
  "<img src=a.md>\n[x](b.md)",
  "` | [x](a.md) `\n-|-",
  "| ` | [x](a.md) ` | \\| |\n:-: | - | -:",
  "!!! note \"[x](a.md)\"\n\n        [x](b.md)",
  // The rest begin with something that only resembles a container or a table.
  "!!! Never do this:\n\n    [x](b.md)\n\n[x](a.md)",
  "??? why ???\n\n    [x](b.md)\n\n[x](a.md)",
  "=== \"Tab\" ===\n\n    [x](b.md)\n\n[x](a.md)",
  "*\n\n    [x](b.md)\n\n[x](a.md)",
  "` | [x](b.md) | `\n|-|-|\n    [x](a.md)",
  "` | [x](b.md) `\n|-|- -|\n    [x](a.md)",
  "` | [x](b.md) `\n|-||\n    [x](a.md)",
]

fn inside(container: (Text, Text), text: Str) -> Text {
  (opener, indent) = container
  opener + text.lines().map(line => "\n{indent}{line}").join("")
}

test "a block has the same links whatever it's inside" {
  for outer in containers {
    for inner in containers[1..] {
      for block in blocks {
        text = inside(outer, inside(inner, block))
        expect (text, links_in(text)) == (text, ["a.md"])
      }
    }
  }
}

// A browser reads no markup between each of these pairs.
const hiders: List<(Text, Text)> = [
  ("<!--", "-->"),
  ("<![CDATA[", "]]>"),
  ("<script>", "</script>"),
  ("<SCRIPT\n  defer\n  title='>'>", "</SCRIPT >"),
  ("<style>", "</style>"),
  ("<textarea>", "</textarea>"),
]

const link_like = "<a href=b.md> [x](b.md)"

test "what a browser hides has no links, whatever it holds, and hides nothing after it" {
  (opener, closer) = hiders[each(0..hiders.size)]
  for start in ["<div>\n", "<p>text ", "<!-- note -->", "<img alt='<!--'>\n    "] {
    for held in ["", "\n\n", "\n\n</pre></div>\n\n", "\n\n[x]: b.md\n\n- ", "\n\n```\n"] {
      for container in containers[..6] {
        block = "{start}{opener}{held}{link_like}\n{closer}<a href=a.md>\n\n[x](c.md)"
        text = inside(container, block)
        expect (text, links_in(text)) == (text, ["a.md", "c.md"])
      }
    }
  }
}

test "a script in a paragraph has no links either" {
  expect links_in("text <script>{link_like}</script> [x](a.md)") == ["a.md"]
}

test "a comment or a script that's never closed hides nothing past its block" {
  opener = hiders[each(0..hiders.size)].0
  expect links_in("<div>{opener}\n\n[x](a.md) {opener} [x](c.md)") == ["a.md", "c.md"]
}

test "nor does one that's only shown as code" {
  (opener, closer) = hiders[each(0..hiders.size)]
  expect links_in("`{opener}`\n\n<div>\n\n[x](a.md) `{closer}`") == ["a.md"]
}

test "a colon only begins a definition under something, and before a space" {
  expect links_in("{each(": text", "Term\n:text", "Term\n::: text")}\n\n    [x](b.md)") == []
}

// What's before and after some Markdown in an element.
const elements: List<(Text, Text)> = [
  ("<figure markdown>\n", "\n</figure>"),
  ("<DIV class='a > b' MARKDOWN=\"1\">\n\n", "\n\n</Div>"),
  ("<section\n  id=x\n  markdown=block>\n", "\n</section>"),
  ("<my-card markdown=''>\n", "\n\n</my-card>"),
  ("<details markdown>\n<summary>[x](b.md)</summary>\n", "\n</details>"),
  ("<div markdown><div>\n[x](b.md)\n</div><hr>\n<!--\n\n</div> [x](b.md)-->\n", "\n</div>"),
  ("<div markdown>\n<div markdown>`</div>`</div>\n```\n</div>\n<script>\n```\n", "\n</div>"),
  ("<div markdown>\n<pre>\n\n[x](b.md)\n</pre>\n<script>'</div>'</script>\n", "\n</div>"),
  ("<div>[x](b.md)\n<div markdown>\n", "\n</div>\n[x](b.md)</div>"),
]

test "a block has the same links in an element that holds Markdown, and HTML resumes after that" {
  (before, after) = elements[each(0..elements.size)]
  for container in containers {
    // There an <img> is part of a paragraph, and doesn't begin a block of HTML.
    for block in blocks.filter(each => not each.starts_with("<img")) {
      text = inside(container, "{before}{block}{after}\n<br>\n[x](b.md)\n\n[x](c.md)")
      expect (text, links_in(text)) == (text, ["a.md", "c.md"])
    }
  }
}

test "an element's Markdown begins and ends at its tags, wherever they are in a line" {
  text = each(
    "<p>[x](b.md)<span markdown>[x](a.md)</span>[x](b.md)</p>",
    "<tr><td markdown>[x](a.md)</td><td>[x](b.md)</td><td markdown=0>[x](b.md)</td>",
    "<div markdown>[x]: a.md</div>[x](b.md)",
    "<div markdown># [x](a.md)</div>[x](b.md)",
    "<div markdown>\n- a\n- [x](a.md)</div>[x](b.md)",
    "<div markdown>\na | b\n-|-\n[x](a.md)</div> | [x](b.md)",
    "<div markdown><p markdown>[x](a.md)</div>[x](b.md)",
    "<div markdown>a <div>b</div> \\</div> <!--</div>--> `c\nd </div>` [x](a.md)</div>[x](b.md)",
    "<div markdown>[a <span markdown>b</span>](a.md)</div>",
    "<div markdown>\n<a name=x>\n![x](a.md)\n</a>\n</div>",
    "<div markdown>a <script>\n\n{link_like}</script> [x](a.md)</div>",
    "<div markdown>\n<script/>\n[x](a.md)\n</div>",
    "<div markdown>\n\ntext</div> [x](a.md)",
    "<div data-markdown><hr markdown><div markdown/>[x](b.md)<a href=a.md>",
    "<pre markdown>[x](b.md)<a href=a.md></pre>",
    "> <div markdown>[x](a.md)\n\n<br>\n[x](b.md)",
  )

  expect links_in(text.replace("\n", each("\n", "\r\n"))) == ["a.md"]
}

test "a backtick that's never matched hides an element's end tag" {
  expect links_in("<div markdown>a ` </div>[x](a.md)") == ["a.md"]
  expect links_in("<div markdown>a </div>[x](a.md)") == []
}

test "code in an element is indented further than its tag, and a span doesn't begin with code" {
  text = each(
    "<div>\n    <div markdown>\n      [x](a.md)\n\n        [x](b.md)\n    </div>\n[x](b.md)",
    "  <div markdown>\n[x](a.md)\n\n    [x](b.md)",
    "<figure markdown>\n    [x](b.md)\n    <img src=a.md>\n</figure>",
    "<figure markdown=span>\n    ![x](a.md)\n</figure>",
    "<td markdown>\n      [x](a.md)\n\n      [x](b.md)\n</td>",
  )

  expect links_in(text) == ["a.md"]
}

test "MDX's rules are for it alone" {
  expect links_in("export [x](a.md)\n\n\{[x](b.md)}") == ["a.md", "b.md"]
}

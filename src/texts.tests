// Puts a document together from generated pieces, moves it, and says what its whole text has to be.
// That covers the finding of links, which the proofs take for granted.
import ./preview
import ./samples { proposal_of, tree_of }

// Moves the document from g/ to h/, and returns its text. Only g/b.md and g/$.md are stored too.
fn moved(name: Str, text: Str) -> Text {
  var tree = tree_of([("g/{name}", text), ("g/b.md", ""), ("g/$.md", "")])
  proposal = proposal_of(tree, [("g/{name}", "h/{name}")])
  found = preview.of(tree, proposal)
  expect found.conflicts == []
  tree.reorganize(proposal.moves, found.relinked)
  expect tree.misread() == []
  tree.text(1)
}

// `counts` says whether a piece's dollar sign can be a formula's.
table Sign     | text: Str            | counts: Bool {
  dollar       | "$"                  | true
  two_dollars  | "$$"                 | true
  letter       | "a"                  | false
  space        | " "                  | false
  line         | "\r\n$"              | true
  item         | "\n+ a"              | false
  heading      | "\n# a"              | false
  blank_line   | "\n \r\n$"           | true
  escaped      | "\\$"                | false
  after_escape | "\\\\$"              | true
  code         | "`$`a"               | false
  fence        | "\n~~~ $\n$\n~~~\na" | false
  indented     | "\n***\n    $\na"    | false
  code_element | "<code>$</code>"     | false
  script       | "<script>$</script>" | false
  comment      | "<!--$-->"           | false
  broken       | "[f](s)"             | false
  broken_tag   | "<img src=s>"        | false
  working      | "[x](b.md)"          | false
  dollar_in_it | "[x](./$.md)"        | true
}

// README.md's rule, for a text that has no dollar sign but those that count.
fn is_in_formula(text: Str, position: Size) -> Bool {
  start = text[..position].split_text("\n \r\n").last() else ""
  var rest = text[position - start.size..].cut_text("\n \r\n").0, at = position - start.size
  while rest.cut('$') is (before, some(after)) and at + before.size < position {
    size = if after.strip_prefix("$") is some(inner) {
      if inner.cut_text("$$") is (formula, some(_)) { formula.size + 4 } else { 2 }
    } else if after.cut('$') is (formula, some(_)) and formula.trim() == formula {
      formula.size + 2
    } else {
      1
    }

    at += before.size + size
    rest = rest[before.size + size..]
  }

  position < at
}

test "a move repairs every link but the broken ones in a formula" (signs: List<Sign>) {
  counted =
    "a" + signs.map(sign => sign.text.replace("$", if sign.counts { "$" } else { "a" })).join("")

  var text = "a", wanted = "a"
  for sign in signs {
    wanted.add(match sign {
      :broken | :broken_tag if is_in_formula(counted, text.size) => sign.text
      :broken => "[f](../g/s)"
      :broken_tag => "<img src=../g/s>"
      :working => "[x](../g/b.md)"
      :dollar_in_it => "[x](../g/%24.md)"
      else => sign.text
    })

    text.add(sign.text)
  }

  expect moved("a.md", text) == wanted
  if not signs.has(:indented) { expect moved("a.mdx", text) == wanted }
}

// In the pieces below, a ~ stands for a link's address, and an @ for some JavaScript.
const scripts: List<Text> = [
  "f[0](s)",
  "[\n  f[0](s),\n\n+ f[1](s) ||\n# f[2](s)]",
  "(\{\n\n[s]: s\n\n}, f[0](s))",
  "'}' + f[0](s) + \"\\\"\{\"",
  "`}\n<img src=s>$\{f[0](s)}`",
  "/* } <img src=s>\n\n*/ f[0](s) // it's }\n",
  "a < b && <p>Don't <img src='~' /> f[0](s)</p>",
  "<A onClick=\{() => f[0](s)} icon=\{<img src=\"~\"/>} href=\"~\" />",
]

const mdx_blocks: List<Text> = [
  "[x](~)",
  "        ![x](~)",
  "[x]: ~",
  "# [x](~) \{@}",
  "\{@}",
  "\{@} [a \{@} b](~)",
  "a | b\n-|-\n\{@} | [x](~)",
  "<b>[x](~)</b><A \{...[@]} b=\{@} title='[x](s) `' href='~' /> [x](~) `a`",
  "[\n<img src='~' />\n](~)",
  "    ```\n    \{ [x](s) <a href=s>\n\n      ```\n[x](~)",
  "`\{` [x](~) `}` \\\{ [x](~) \\} `[x](s)\n<a href=s>` \{@}",
  "a `` \{@} [x](~)",
  "\{'\{'} [x](~) \{'}'}",
  "a <!-- \{ [x](s)\n\n<a href=s> --> [x](~)",
  "<script src='~'>\n\nf[0](s) }\n</script><style>a[b](s) \{</style>\n[x]: ~",
  "a\nimport [x](~)\n- export [x](~)",
]

// What's before some blocks, at the start of each of their lines, and after them.
const mdx_wrappers: List<(Text, Text, Text)> = [
  ("<Note>\n", "", "\n</Note>"),
  ("<div>\n", "    ", "\n</div>"),
  ("<Tabs.Item\n  a=\{@}\n\n  b='\{'\n>\n\n", "\t\t", "\n\n</Tabs.Item>"),
  ("<><Title>\n", " ", "\n</Title></>"),
  ("- item\n\n", "  ", ""),
  ("", "> ", ""),
]

data MdxPart { block: u8, wrappers: List<u8>, script: u8, follows_module: Bool }

fn MdxPart.text(self) -> Text {
  var text = mdx_blocks[@block % mdx_blocks.size].replace("@", scripts[@script % scripts.size])
  for choice in @wrappers.first_items(4) {
    (before, indent, after) = mdx_wrappers[choice % mdx_wrappers.size]
    text = before + text.lines().map(line => "{indent}{line}").join("\n") + after
    text = text.replace("@", scripts[@script % scripts.size])
  }

  module = "import a from '\{'\nexport const b = () => \{@}\n- f[0](s) + <a href='~' />\n\n"
  if @follows_module { module.replace("@", scripts[@script % scripts.size]) + text } else { text }
}

test "a move repairs MDX's links wherever they are, and changes nothing else" (
  parts: List<MdxPart>,
  has_returns: Bool,
) {
  text = parts
    .map(part => part.text())
    .join("\n\n")
    .replace("\n", if has_returns { "\r\n" } else { "\n" })
  expect moved("a.mdx", text.replace("~", "b.md")) == text.replace("~", "../g/b.md")
}

const placeholders: List<(Text, Text)> = [
  (`{`, `}`),
  (`{{`, `}}`),
  (`{%`, `%}`),
  ("<?php", "?>"),
  ("<%=", "%>"),
]

const fillings: List<Text> = [" ", ",", ", s", "\ns", "f(s", "'s')", `{s, s}`, "s?", "#", "&amp;"]

// One picture of a set. Its placeholder may be in any part of it, or there may be none.
type Slot = nowhere | whole | name | query | width
data Picture { slot: Slot, kind: u8, filling: List<u8>, has_width: Bool }

fn Picture.text(self) -> Text {
  (opener, closer) = placeholders[@kind % placeholders.size]
  inner = @filling.map(choice => fillings[choice % fillings.size]).join("")
  width = if @has_width { " 2x" } else { "" }
  match @slot {
    :nowhere => "~{width}"
    :whole => "{opener}{inner}{closer}{width}"
    :name => "a,b/{opener}{inner}{closer}.png{width}"
    :query => "~?v={opener}{inner}{closer}{width}"
    :width => "~ {opener}{inner}{closer}w"
  }
}

test "a move repairs a set's pictures, and changes none of its placeholders" (
  pictures: List<Picture>,
) {
  text = "<img srcset=\"{pictures.map(picture => picture.text()).join(", ")}\">"
  for name in ["a.html", "a.md", "a.mdx"] {
    expect moved(name, text.replace("~", "p.png")) == text.replace("~", "../g/p.png")
  }
}

// A browser undoes a value's escapes before it looks for the addresses in it.
const values: List<(Text, Text)> = [
  ("meta http-equiv=refresh content", "0; url='~' x"),
  ("meta http-equiv=refresh content", ` 1.5 , URL = "~#it's"`),
  ("meta http-equiv=refresh content", "5;'~"),
  ("meta http-equiv=refresh content", "0;url=~"),
  ("meta http-equiv=refresh content", `0;url="//host/a"`),
  ("img srcset", " ~ 1x,~,, //host/a 2x, ~"),
]

const named_escapes =
  Map.of_pairs<Char, Text>([('\'', "&apos;"), (',', "&comma;"), ('=', "&equals;")])

type Spelling = plain | decimal | hex | named

fn spelled(char: Char, spelling: Spelling) -> Text {
  match spelling {
    _ if char == '~' => "~"
    :decimal => "&#{Int(char)};"
    :hex => "&#x{Int(char).hex(4)};"
    _ if char == '"' => "&quot;"
    :named => named_escapes.get(char) else "{char}"
    :plain => "{char}"
  }
}

test "a move repairs the addresses in a value, however the rest is escaped" (
  choice: u8,
  spellings: [Spelling; 32],
) {
  (start, value) = values[choice % values.size]
  escaped = List.filled_by(value.size, i => spelled(Char(value[i]), spellings[i])).join("")
  text = "<{start}=\"{escaped}\">"
  expect moved("a.html", text.replace("~", "b.md")) == text.replace("~", "../g/b.md")
}

table Prefix | spelling: Str {
  usual      | "xlink"
  numbered   | "ns1"
  capital    | "NS1"
  template   | "v-bind"
}

table Namespace | address: Str                           | is_xlink: Bool {
  xlink         | "http://www.w3.org/1999/xlink"         | true
  escaped       | "http:&#47;&#47;www.w3.org/1999/xlink" | true
  longer        | "http://www.w3.org/1999/xlink#2"       | false
  svg           | "http://www.w3.org/2000/svg"           | false
}

type Xml =
  | binding(Prefix, Namespace)
  | binding_in_comment(Prefix)
  | href(Prefix)
  | title(Prefix)
  | style_sheet
  | other_instruction

fn Xml.text(self) -> Text {
  match self {
    :binding(prefix, namespace) => "<g xmlns:{prefix.spelling}='{namespace.address}'/>"
    :binding_in_comment(prefix) => "<!--{Xml.binding(prefix, :xlink).text()}-->"
    :href(prefix) => "<use {prefix.spelling}:href='~#x'/>"
    :title(prefix) => "<use {prefix.spelling}:title='~'/>"
    :style_sheet => "<?xml-stylesheet\nmedia='(width > 5em)' src='s' href='~'?>"
    :other_instruction => "<?xml-stylesheets href='~'?>"
  }
}

fn Xml.is_link(self, whole: [Xml]) -> Bool {
  :href(prefix) = self else return self is :style_sheet
  prefix is :usual
    or whole.any(
      each => each is :binding(bound, namespace) and bound == prefix and namespace.is_xlink
    )
}

test "a move repairs what XML takes for a link, and nothing else" (pieces: List<Xml>) {
  text = "<div>" + pieces.map(piece => piece.text().replace("~", "b.md")).join("")
  wanted = "<div>"
    + pieces
      .map(piece => {
        piece.text().replace("~", if piece.is_link(pieces) { "../g/b.md" } else { "b.md" })
      })
      .join("")

  expect moved("a.svg", text) == wanted and moved("a.md", text) == wanted
  if not pieces.has(:style_sheet) {
    for name in ["a.md", "a.mdx"] { expect moved(name, "a {text}") == "a {wanted}" }
  }
}

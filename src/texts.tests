// Puts a document together from generated pieces, moves it, and says what its whole text has to be.
// That covers the finding of links, which the proofs take for granted.
import ./preview
import ./renames { Rename }
import ./samples { tree_of }

// Moves the document from g/ to h/, and returns its text. Only g/b.md and g/$.md are stored too.
fn moved(name: Str, text: Str) -> Text {
  var tree = tree_of([("g/{name}", text), ("g/b.md", ""), ("g/$.md", "")])
  proposal = renames.propose([Rename { from: "g/{name}", to: "h/{name}" }], tree.layout)
  found = preview.of(tree, proposal)
  expect found.conflicts == []
  tree.reorganize(proposal.moves, found.relinked)
  expect tree.misread() == []
  tree.text(1)
}

// `counts` says whether a piece's dollar sign can be a formula's.
table Sign     | text: Str            | counts: Bool {
  dollar       | "$"                  | true
  two_dollars  | "$$"                 | true
  letter       | "a"                  | false
  space        | " "                  | false
  line         | "\r\n$"              | true
  item         | "\n+ a"              | false
  heading      | "\n# a"              | false
  blank_line   | "\n \r\n$"           | true
  escaped      | "\\$"                | false
  after_escape | "\\\\$"              | true
  code         | "`$`a"               | false
  fence        | "\n~~~ $\n$\n~~~\na" | false
  indented     | "\n***\n    $\na"    | false
  code_element | "<code>$</code>"     | false
  script       | "<script>$</script>" | false
  comment      | "<!--$-->"           | false
  broken       | "[f](s)"             | false
  broken_tag   | "<img src=s>"        | false
  working      | "[x](b.md)"          | false
  dollar_in_it | "[x](./$.md)"        | true
}

// README.md's rule, for a text that has no dollar sign but those that count.
fn is_in_formula(text: Str, position: Size) -> Bool {
  start = text[..position].split_text("\n \r\n").last() else ""
  var rest = text[position - start.size..].cut_text("\n \r\n").0, at = position - start.size
  while rest.cut('$') is (before, some(after)) and at + before.size < position {
    size = if after.strip_prefix("$") is some(inner) {
      if inner.cut_text("$$") is (formula, some(_)) { formula.size + 4 } else { 2 }
    } else if after.cut('$') is (formula, some(_)) and formula.trim() == formula {
      formula.size + 2
    } else {
      1
    }

    at += before.size + size
    rest = rest[before.size + size..]
  }

  position < at
}

test "a move repairs every link but the broken ones in a formula" (signs: List<Sign>) {
  counted =
    "a" + signs.map(sign => sign.text.replace("$", if sign.counts { "$" } else { "a" })).join("")

  var text = "a", wanted = "a"
  for sign in signs {
    wanted.add(match sign {
      :broken | :broken_tag if is_in_formula(counted, text.size) => sign.text
      :broken => "[f](../g/s)"
      :broken_tag => "<img src=../g/s>"
      :working => "[x](../g/b.md)"
      :dollar_in_it => "[x](../g/%24.md)"
      else => sign.text
    })

    text.add(sign.text)
  }

  expect moved("a.md", text) == wanted
}

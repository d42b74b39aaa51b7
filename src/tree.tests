import ./conflict { Conflict }
import ./preview
import ./samples { proposal_of, tree_of }

fn Tree.write(edit self, path: Str, text: Str) { _ = @add(path, content.read(path, text)) }

test "usage follows every kind of change" {
  var sample = tree_of([("a", "[x](b)"), ("b", "text")])
  expect sample.usage == Usage { documents: 2, prose_bytes: 9, links: 1, link_bytes: 1 }
  sample.reorganize(
    [],
    [Relinked { id: 1, links: [Link { written: "./b", syntax: :markdown }], repaired: [0] }],
  )
  _ = sample.replace_text("b", sample.version(2), content.read("b", "[](aa)"))
  expect sample.usage == Usage { documents: 2, prose_bytes: 9, links: 2, link_bytes: 5 }
  sample.remove("a", sample.version(1))
  expect sample.usage == Usage { documents: 1, prose_bytes: 4, links: 1, link_bytes: 2 }
}

test "a document may have 1 MiB of text and 20,000 links" {
  (piece, most) = each(("x", 1 << 20), ("[](a)", 20_000))
  var sample = Tree()
  sample.write("a", piece.repeat(most))
  expect sample.write("b", piece.repeat(most + 1)) fails error.Error { status: 413, .. }
}

test "the tree takes a document that just fits, and then no more" {
  limit = quota.tree_limit
  usage = each(
    Usage { documents: limit.documents - 1 },
    Usage { prose_bytes: limit.prose_bytes - 4 },
    Usage { links: limit.links - 1 },
    Usage { link_bytes: limit.link_bytes - 1 },
  )

  var sample = Tree { usage }
  sample.write("a", "[](a)")
  expect sample.write("b", "[](a)") fails error.Error { status: 409, .. }
}

test "a misread document is read again, with the same text and version, even in a full tree" {
  text = "[x](b) `[x](c)` [x](d)"
  var sample = Tree { usage: Usage { links: quota.tree_limit.links - 1 } }
  sample.write("b", "")
  wrong = Link { written: "c", syntax: :markdown }
  id = sample.add("a", Content { prose: ["[x](b) `[x](", ")` [x](d)"], links: [wrong] })
  version = sample.version(id)
  expect sample.misread() == [id]

  sample.read_again(id)
  expect sample.misread() == [] and sample.links_of(id).map(found => found.written) == ["b", "d"]
  expect sample.text(id) == text and sample.version(id) == version
  expect sample.usage
    == Usage { documents: 2, prose_bytes: 20, links: quota.tree_limit.links + 1, link_bytes: 2 }
}

test "a plan's pages may fill the tree, along with its longer links, but not take it over a limit" {
  (limit, room) = (quota.tree_limit, each(0, -1))
  usage = each(
    Usage { documents: limit.documents - 2 - room },
    Usage { prose_bytes: limit.prose_bytes - "[]()This page has [moved]().\n".size - room },
    Usage { links: limit.links - 2 - room },
    Usage { link_bytes: limit.link_bytes - 2 * "bb.md".size - room },
  )

  var sample = Tree { usage }
  sample.write("a.md", "[](a.md)")
  proposal = proposal_of(sample, [("a.md", "bb.md")], leaves_pages: true)
  found = preview.of(sample, proposal)
  if room == 0 {
    expect found.conflicts == []
    sample.carry_out("plan", proposal.moves, found.relinked, found.new_pages, [])
    expect sample.usage
      == usage.plus(Usage { documents: 2, prose_bytes: 29, links: 2, link_bytes: 10 })
  } else {
    expect found.conflicts == [Conflict { reason: :too_large, path: "a.md", to: "bb.md" }]
  }
}

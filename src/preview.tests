import ./samples { SamplePath, cannot_coexist, proposal_of, tree_of, without_clashes }

fn preview_of(documents: [(Str, Str)], from: Str, to: Str) -> Preview {
  sample = tree_of(documents)
  of(sample, proposal_of(sample, [(from, to)]))
}

test "links are repaired in documents that move and in those that stay" {
  documents = [("a.md", "[b](b.md) [gone](gone.md)"), ("b.md", "[a](a.md)"), ("c.md", "[b](b.md)")]
  found = preview_of(documents, "a.md", "x/a.md")
  expect found.conflicts == [] and found.schedule.steps.size == 1
  expect found.relinked.map(each => (each.id, each.repaired.size)) == [(1, 2), (2, 1)]
  expect found.relinked.flat_map(each => each.links.map(one => one.written))
    == ["../b.md", "../gone.md", "x/a.md"]
}

test "every conflict over names is listed at once" {
  found = preview_of([("..md", ""), ("a", ""), ("a.md", "")], `{name}.md`, `{name}`)
  expect found.conflicts.map(each => each.reason) == [:invalid_path, :same_path]
}

test "a document can become HTML only if that leaves it the same links" {
  expect preview_of([("a.md", "<a href='a.md'>")], "a.md", "a.html").conflicts == []
  expect preview_of([("a.md", "[b](b.md)"), ("b.md", "")], "a.md", "a.html").conflicts
    == [Conflict { reason: :links_would_change, path: "a.md", to: "a.html" }]
}

test "only HTML has a base, so a document with one can't change between that and Markdown" {
  (from, to) = each(("a.html", "a.md"), ("a.md", "a.html"))
  expect preview_of([(from, "<base href='g/'><a href='b.md'>")], from, to).conflicts
    == [Conflict { reason: :links_would_change, path: from, to }]
}

test "a repair that would change how the text around it is read is refused" {
  // Only the quote in the address keeps this from being a tag, which would hide the link.
  found = preview_of([("a.md", `x <i title="[b](b"c)">`), (`b"c`, "")], `b"c`, "b")
  expect found.conflicts == [Conflict { reason: :links_would_change, path: "a.md", to: "a.md" }]
}

test "a link that only goes in or out of a formula isn't repaired, and blocks nothing" {
  (text, from, to, repaired) =
    each(("[](a$) [](s)$", "a$", "b", 1), ("$<a href=s>$", "n.md", "n.html", 0))

  found = preview_of([("n.md", text), ("a$", "")], from, to)
  expect found.conflicts == [] and found.relinked.map(each => each.repaired.size) == [repaired]
  expect found.relinked[0].links.last() is some(Link { written: "s", is_in_formula: false, .. })
}

test "a move can't take a document over its limit" {
  text = "[b](b)".pad_end((1 << 20) - 1)
  expect preview_of([("a", text), ("b", "")], "b", "bb").conflicts == []
  expect preview_of([("a", text), ("b", "")], "b", "bbb").conflicts
    == [Conflict { reason: :too_large, path: "a", to: "a" }]
}

test "nor can it take the tree's links over theirs" {
  set_time_limit(120s)
  (paths, text) = (List.filled_by(28, i => "{i}"), "[](0)".repeat(600))
  found = preview_of(paths.map(path => (path[..], text[..])), "0", "!".repeat(512))
  expect found.conflicts == [Conflict { reason: :too_large, path: "27", to: "27" }]
}

fn preview_with_pages(sample: Tree, asked: [(Str, Str)]) -> Preview {
  of(sample, proposal_of(sample, asked, leaves_pages: true))
}

test "an old path gets no page if that would collide with a new one" {
  sample = tree_of([("g/a.md", ""), ("z.md", "")])
  to = each("g/a.md", "g/A.md", "G/z.md", "g/a.md/z.md", "g")
  found = preview_with_pages(sample, [("g/a.md", "b.md"), ("z.md", to)])
  expect found.conflicts == [] and found.new_pages.map(page => page.move.from) == ["z.md"]
}

test "blocked or not, a plan shows a page just where that collides with no document's new path" (
  samples: List<(SamplePath, SamplePath?)>,
) {
  kept = without_clashes(samples, ((from, _)) => ["{from.path()}.md"])
  sources = kept.map(((from, _)) => "{from.path()}.md")
  targets = kept.map(((from, to)) => "{(to else from).path()}.md")

  sample = tree_of(sources.map(path => (path[..], "")))
  asked = List.filled_by(sources.size, i => (sources[i][..], targets[i][..]))
  proposal = proposal_of(sample, asked, leaves_pages: true)
  pages = tree_after(sample, proposal).filter(placed => placed.id is none)
  expect pages.map(page => page.path).sorted()
    == sources.filter(path => not targets.any(other => cannot_coexist(path, other))).sorted()
}

test "a link that would reach a page instead of its document is repaired" {
  (address, from, to) = each(("g/", "g/index.md", "g/README.md"), ("x", "x/index.md", "x.md"))
  found = preview_with_pages(tree_of([("n.md", "[]({address})"), (from, "")]), [(from, to)])
  expect found.relinked.map(each => each.links[0].written) == [to]
}

import ./samples { layout_of }

fn moves(paths: [Str], renames: [Rename]) -> List<Text> {
  proposal = propose(renames, layout_of(paths))
  expect proposal.conflicts == []
  proposal.moves.map(move => "{move.from} > {move.to}")
}

fn conflicts(paths: [Str], from: Str, to: Str) -> List<Conflict> {
  proposal = propose([Rename { from, to }], layout_of(paths))
  expect proposal.moves == []
  proposal.conflicts
}

test "a counter numbers documents in reading order" {
  rename = Rename { from: `{name}.md`, to: `{#:3}.md`, start: 10, step: 5 }
  expect moves(["p10.md", "p2.md", "Q.md", "p003.md"], [rename])
    == ["p2.md > 010.md", "p003.md > 015.md", "p10.md > 020.md", "Q.md > 025.md"]
}

test "a counter finishes one folder before the next, even if they have the same number" {
  expect moves(["1/b", "01/c", "01/a"], [Rename { from: `{folder}/{name}`, to: `{#}` }])
    == ["01/a > 1", "01/c > 2", "1/b > 3"]
}

test "a counter can start again in each folder" {
  rename = Rename { from: `{folder:path}/{name}`, to: `{folder}/{#}`, count_per_folder: true }
  expect moves(["a/x", "a/y/x", "a/z", "b/x"], [rename])
    == ["a/x > a/1", "a/y/x > a/y/1", "a/z > a/2", "b/x > b/1"]
}

test "a document follows only the first rename that matches, even one that leaves it in place" {
  renames = [
    Rename { from: "keep", to: "keep" },
    Rename { from: "a", to: "b" },
    Rename { from: `{name}`, to: `old/{name}` },
    Rename { from: "b", to: "c" },
  ]

  expect moves(["a", "b", "keep"], renames) == ["a > b", "b > old/b"]
  expect propose(renames, layout_of(["a", "b", "keep"])).matches == [1, 1, 1, 0]
}

test "a folder moves with all that's in it, and is counted once" {
  expect moves(["a/x", "a/y/z", "b/x", "c"], [Rename { from: `{name}/`, to: `{#}-{name}/` }])
    == ["a/x > 1-a/x", "a/y/z > 1-a/y/z", "b/x > 2-b/x"]
  expect moves(["a/b/x", "ab/x"], [Rename { from: "a/", to: "/" }]) == ["a/b/x > b/x"]
}

test "a folder can't move inside itself, in any case" {
  to = each("a/b/", "A/b/", "a/new/deep/")
  expect conflicts(["a/x", "a/b/y"], "a/", to)
    == [Conflict { reason: :inside_itself, path: "a/", to }]
}

test "a folder can move up, change its case or take a longer name" {
  to = each("a/", "a/B/", "a/b2/")
  expect moves(["a/b/x"], [Rename { from: "a/b/", to }]) == ["a/b/x > {to}x"]
}

test "a new path has to be valid" {
  to = each("../a", "/a", "a//b", `{name}{name}`)
  expect conflicts([".".repeat(300)], `{name}`, to).map(found => found.reason) == [:invalid_path]
  expect conflicts(["..md"], `{name}.md`, `{name}/a`).map(found => found.to) == ["./a"]
}

test "a rename that can't be read is refused by its position" {
  renames = [Rename { from: "a", to: "b" }, Rename { from: "a/", to: "b" }]
  expect propose(renames, Layout {}) fails BadRename { index: 1, mistake: :folder_and_file }
  expect conflicts([], "/a", "b") fails BadRename { index: 0, mistake: :leading_slash }
}

test "a folder that a pattern puts inside itself blocks the plan, though the others could move" {
  rename = Rename { from: `{name}/`, to: each(`a/{name}/`, `A/{#}/`) }
  expect propose([rename], layout_of(["a/x", "b/x"])).conflicts
      .map(found => (found.reason, found.path))
    == [(:inside_itself, "a/")]
}

test "a document may go deeper in its folder, unless that's by the folder's own rename" {
  expect moves(["a/x"], [Rename { from: `a/{rest:path}`, to: `a/b/{rest}` }]) == ["a/x > a/b/x"]
  expect moves(["a/c/x"], [Rename { from: "a/c/", to: "a/b/c/" }]) == ["a/c/x > a/b/c/x"]
  expect moves(
    ["a/x", "b/y"],
    [Rename { from: "a/", to: "b/a/" }, Rename { from: "b/", to: "a/b/" }],
  ) == ["a/x > b/a/x", "b/y > a/b/y"]
}

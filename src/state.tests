// These tests break each rule in `State.rules` on purpose. The routes never do, so nothing else
// would notice if a rule were weakened or removed.
import ./content
import ./link { Link }
import ./renames { Rename }
import ./samples { tree_of }
import ./staging { accept, as_maintainer, carry_out, stage }
import ./tree { Relinked }

// Starts with a staged plan to swap a and b, and returns the rule that a change by this role
// breaks.
fn broken_rule(role: Int, change: fn(edit State, Str)) -> Text? {
  var before = State {
    tree: tree_of([
      ("a", "A"),
      ("b", "B"),
      ("c", "[a](a) [gone](z)"),
      ("d/e", ""),
      ("f.md", "![](p.png) [](@x)"),
    ]),
  }

  var tx = saved_state.fake_tx("ann", Moment.epoch(), role)
  swap = [Rename { from: "a", to: "b" }, Rename { from: "b", to: "a" }]
  id = stage(edit before, edit tx, swap)

  var after = copy before
  change(edit after, id)
  saved_state.run_rules(before, after, edit tx)
  tx.broken_rule.map(broken => "{broken.text()}")
}

fn broken_by_accepting_and(change: fn(edit Tree)) -> Text? {
  broken_rule(1, (state, id) => {
    accept(edit state, id)
    change(edit state.tree)
  })
}

test "only a maintainer accepts a plan" {
  expect broken_rule(1, (state, id) => accept(edit state, id)) is none
  expect broken_rule(0, (state, id) => accept(edit state, id)) == "only a maintainer accepts a plan"
}

test "nothing moves until a plan is accepted" {
  expect broken_rule(
    1,
    (state, _) => state.tree.reorganize([Move { id: 1, from: "a", to: "x" }], []),
  ) == "nothing moves until a plan is accepted"
}

test "no two names collide" {
  move = Move { id: 1, from: "a", to: each("D/f", "d", "b/f") }
  expect broken_rule(1, (state, _) => state.tree.reorganize([move], [])) == "no two names collide"
}

test "just what was previewed moves" {
  rule = "just what was previewed moves"
  move = each(Move { id: 4, from: "d/e", to: "x" }, Move { id: 2, from: "a", to: "x" })
  expect broken_by_accepting_and(edited => edited.reorganize([move], [])) == rule
  expect broken_by_accepting_and(edited => edited.remove("d/e", edited.version(4))) == rule
}

test "a move leaves the prose alone" {
  rule = broken_by_accepting_and(edited => {
    _ = edited.replace_text("b", edited.version(1), content.read("b", "changed"))
  })

  expect rule == "a move leaves the prose alone"
}

test "every link reaches the same document" {
  addresses: List<Text> = each(["a", "z"], ["nowhere", "z"], ["b", "y"], ["b"])
  links = addresses.map(written => Link { written, syntax: :markdown })
  expect broken_by_accepting_and(
    edited => edited.reorganize([], [Relinked { id: 3, links, repaired: [0] }])
  ) == "every link reaches the same document"
}

test "a link to what isn't stored names the same place, and a placeholder is as it was" {
  addresses: List<Text> = each(["q.png", "@x"], ["../p.png", "@x"], ["p.png", "./@x"])
  links = addresses.map(written => Link { written, syntax: :markdown })
  expect broken_by_accepting_and(
    edited => edited.reorganize([], [Relinked { id: 5, links, repaired: [0] }])
  ) == "every link reaches the same document"
}

test "an accepted plan is final" {
  var before = State {}, tx = as_maintainer()
  id = stage(edit before, edit tx, [])
  accept(edit before, id)
  saved_state.run_rules(before, State {}, edit tx)
  expect tx.broken_rule?.text() == "an accepted plan is final"
}

test "a plan adds no document but a page that it asked for, which leads to the new path" {
  var before = State { tree: tree_of([("a.md", "")]) }
  var tx = as_maintainer()
  leaves_pages = each(true, false)
  id = stage(edit before, edit tx, [Rename { from: "a.md", to: "b.md" }], leaves_pages)

  var after = copy before
  accept(edit after, id)
  if leaves_pages { after.tree.remove("a.md", after.tree.version(2)) }
  (path, address) = (each("a.md", "c.md"), each("b.md", "a.md", "gone.md"))
  _ = after.tree.add(path, content.read(path, "This page has [moved]({address}).\n"))
  saved_state.run_rules(before, after, edit tx)
  if leaves_pages and path == "a.md" and address == "b.md" {
    expect tx.broken_rule is none
  } else {
    expect tx.broken_rule?.text() == "just what was previewed moves"
  }
}

test "an undo takes away no page that's edited, another plan's, or a skipped document's" {
  var before = State { tree: tree_of([("a.md", ""), ("g/b.md", "")]) }
  var tx = as_maintainer()
  _ = carry_out(edit before, edit tx, "a.md", "g/c.md", leaves_pages: true)
  plan = carry_out(edit before, edit tx, "g/", "m/", leaves_pages: true)
  _ = carry_out(edit before, edit tx, "m/b.md", "z.md")
  _ = carry_out(edit before, edit tx, "g/c.md", "edited.md")
  _ = before.tree.replace_text("edited.md", before.tree.version(5), content.read("edited.md", "Hi"))
  back = before.plans.stage(edit tx, staging.undo_of(before, plan))

  var after = copy before
  accept(edit after, back)
  saved_state.run_rules(before, after, edit tx)
  expect tx.broken_rule is none

  (path, id) = each(("edited.md", 5), ("a.md", 3), ("g/b.md", 4))
  after.tree.remove(path, after.tree.version(id))
  saved_state.run_rules(before, after, edit tx)
  expect tx.broken_rule?.text() == "just what was previewed moves"
}

// Taking an accepted plan back. moved_pages.tests has what that does to a plan's pages.
import tasks
import server/scenarios
import ../main { with_server }
import ./plans { before_swap, stage_swap, upload_pair }
import ./requests {
  accept, carry_out, delete, everything, log_in, redirects, redirects_in, save, show, show_links,
  show_tree, stage, team, undo, upload,
}

with scenarios

test "an undo puts a document back, keeps its edits, and repairs newer links too" {
  with_server(() => {
    (writer, maintainer) = team()
    readme = "[s](guides/setup.md#linux)"
    documents = [("README.md", readme), ("guides/setup.md", "[h](../README.md) ![p](img/p.png)")]
    expect upload(writer, documents).status() == 201
    plan = carry_out(maintainer, [(`guides/{n}.md`, `manual/en/{#:2}-{n}.md`)])
    expect upload(writer, [("manual/en/new.md", "[s](01-setup.md)")]).status() == 201
    setup = writer.get("/document?path=manual/en/01-setup.md")
    edited = "{setup.text_at("text")} [n](new.md)"
    expect save(writer, "manual/en/01-setup.md", setup.text_at("version"), edited).status() == 200

    before = everything(writer)
    back = undo(writer, plan)
    expect back.status() == 201 and back.text_at("status") == "ready"
    expect back.int_at("moves.size") == 1 and back.int_at("links_to_repair") == 5
    for field in ["skipped", "renames", "matches"] { expect back.json_at(field) == "[]" }
    expect show(writer, back).body == back.body and everything(writer) == before
    expect show_tree(writer, back).text_at("documents.0.was") == "manual/en/01-setup.md"
    expect show_links(writer, back).int_at("documents.size") == 3

    expect accept(writer, back).status() == 403
    expect accept(maintainer, back).body == `{"map":{"manual/en/01-setup.md":"guides/setup.md"}}`
    expect everything(writer) == [
      "guides/setup.md: [h](../README.md) ![p](img/p.png) [n](../manual/en/new.md)",
      "manual/en/new.md: [s](../../guides/setup.md)",
      "README.md: {readme}",
    ]

    expect redirects(writer) == ["manual/en/01-setup.md > guides/setup.md"]
  })
}

test "an undo swaps back, goes deeper into a folder, and can be undone in its turn" {
  with_server(() => {
    admin = log_in("admin")
    expect upload(admin, [("a.md", "A"), ("b.md", "B"), (`g/h/{x}.md`, "")]).status() == 201
    at_first = everything(admin)
    plan = stage(admin, [("a.md", "b.md"), ("b.md", "a.md"), ("g/h/", "g/")])
    too_early = undo(admin, plan)
    expect too_early.status() == 409 and too_early.text_at("error") == "not_accepted"
    expect redirects(admin) == []
    expect accept(admin, plan).status() == 200
    expect redirects(admin) == [`g/h/{x}.md > g/{x}.md`]

    back = undo(admin, plan)
    expect back.text_at("status") == "ready"
    expect back.int_at("moves.size") == 3 and back.int_at("swaps.size") == 1
    expect accept(admin, back).status() == 200 and everything(admin) == at_first

    too_late = undo(admin, plan)
    expect too_late.status() == 409 and too_late.text_at("error") == "nothing_to_undo"
    expect admin.post("/plans/unknown/undo", "").status() == 404
    expect admin.get("/plans").int_at("plans.size") == 2
    expect undo(admin, back).json_at("moves") == plan.json_at("moves")
  })
}

test "an undo skips what has moved or been deleted, and leaves a newcomer where it is" {
  with_server(() => {
    admin = log_in("admin")
    expect upload(admin, [("g/a.md", "A"), ("g/b.md", "B"), ("g/c.md", "C")]).status() == 201
    plan = carry_out(admin, [("g/", "m/")])
    _ = carry_out(admin, [("m/b.md", "z.md")])
    delete(admin, "m/c.md")
    expect upload(admin, [("m/c.md", "new")]).status() == 201

    listed = redirects(admin)
    expect listed == ["g/a.md > m/a.md", "g/b.md > z.md", "m/b.md > z.md"]
    first = admin.get("/redirects?limit=2")
    second = admin.get("/redirects?limit=2&from={first.text_at("next")}")
    expect redirects_in(first) == listed[..2] and redirects_in(second) == listed[2..]
    expect second.json_at("next") == "null"

    back = undo(admin, plan)
    expect back.json_at("moves") == `[{"id":1,"from":"m/a.md","to":"g/a.md"}]`
    expect back.json_at("skipped")
      == `[{"path":"m/b.md","reason":"moved"},{"path":"m/c.md","reason":"deleted"}]`

    delete(admin, "z.md")
    expect show(admin, back).text_at("skipped.0.reason") == "deleted"
    expect accept(admin, back).status() == 200
    expect everything(admin) == ["g/a.md: A", "m/c.md: new"]
  })
}

test "an undo follows the tree as it changes, and names its plan in every status" {
  with_server(() => {
    admin = log_in("admin")
    expect upload(admin, [("a.md", "")]).status() == 201
    plan = carry_out(admin, [("a.md", "b.md")])
    expect not plan.contains("undoes") and not plan.contains("skipped")
    expect not admin.get("/plans").contains("undoes")
    expect upload(admin, [("A.md", "")]).status() == 201
    expect redirects(admin) == ["a.md > b.md"]

    back = undo(admin, plan)
    expect back.text_at("conflicts.0.reason") == "letter_case" and back.json_at("skipped") == "[]"
    expect accept(admin, back).status() == 409
    delete(admin, "A.md")
    ready = show(admin, back)
    _ = carry_out(admin, [("b.md", "c.md")])
    stale = show(admin, back)
    expect accept(admin, back).text_at("error") == "stale"
    _ = carry_out(admin, [("c.md", "b.md")])
    expect accept(admin, back).status() == 200

    views = [back, ready, stale, show(admin, back)]
    expect views.map(view => view.text_at("status")) == ["blocked", "ready", "stale", "accepted"]
    for view in views { expect view.text_at("undoes") == plan.text_at("id") }
    expect admin.get("/plans").text_at("plans.2.undoes") == plan.text_at("id")
  })
}

test "an undo is stale once a document that it skipped comes back" {
  with_server(() => {
    admin = log_in("admin")
    expect upload(admin, [("g/a", ""), ("g/b", "")]).status() == 201
    plan = carry_out(admin, [("g/", "m/")])
    _ = carry_out(admin, [("m/b", "m/B")])
    back = undo(admin, plan)
    expect back.json_at("skipped") == `[{"path":"m/b","reason":"moved"}]`
    _ = carry_out(admin, [("m/B", "m/b")])
    expect show(admin, back).text_at("status") == "stale"
  })
}

test "an undo counts among its author's open plans, and can be withdrawn" {
  with_server(() => {
    (writer, maintainer) = team()
    upload_pair(writer)
    plan = carry_out(maintainer, [("a", "c")])
    ids = List.filled_by(20, _ => undo(writer, plan).text_at("id"))
    expect undo(writer, plan).text_at("error") == "too_many_plans"
    expect stage_swap(writer).text_at("error") == "too_many_plans"
    expect writer.delete("/plans/{ids[0]}").status() == 204
    expect undo(writer, plan).status() == 201
  })
}

test "a retried undo gets its first reply, even when there's nothing left to undo" {
  with_server(() => {
    admin = log_in("admin")
    upload_pair(admin)
    plan = carry_out(admin, [("a", "c")])
    retrying = admin.with_header("idempotency-key", "undo")
    back = undo(retrying, plan)
    expect accept(admin, back).status() == 200
    expect undo(retrying, plan).body == back.body
  })
}

test "of two undos of one swap, accepted at once, just one swaps it back" {
  with_server(() => {
    admin = log_in("admin")
    upload_pair(admin)
    plan = carry_out(admin, [("a", "b"), ("b", "a")])
    undos = [undo(admin, plan), undo(admin, plan)]
    statuses = simulate(only: [], () => tasks.map_index(2, i => accept(admin, undos[i]).status()))
    expect statuses.sorted() == [200, 409] and everything(admin) == before_swap
  })
}

test "whatever fails, an undo and its redirects are saved together or not at all" {
  with_server(() => {
    admin = log_in("admin")
    expect upload(admin, [("a", "A")]).status() == 201
    back = undo(admin, carry_out(admin, [("a", "b")]))
    reply = simulate(() => accept(admin, back))

    is_accepted = show(admin, back).text_at("status") == "accepted"
    if reply.end is :status(200) { expect is_accepted }
    expect everything(admin) == [if is_accepted { "a: A" } else { "b: A" }]
    expect redirects(admin) == [if is_accepted { "b > a" } else { "a > b" }]
  })
}

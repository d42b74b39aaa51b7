// Staging, previewing, withdrawing and accepting plans.
import tasks
import server/scenarios { Reply, TestClient, kill, start }
import ../main { with_server }
import ./requests {
  accept, everything, log_in, paths_of, show, show_links, show_tree, stage, team, text_of, upload,
}

with scenarios

pub const before_swap: List<Text> = ["a: first [x](b)", "b: second [x](a)"]
const after_swap: List<Text> = ["a: second [x](b)", "b: first [x](a)"]

pub fn stage_swap(client: TestClient) -> Reply { stage(client, [("a", "b"), ("b", "a")]) }

pub fn upload_pair(client: TestClient) {
  expect upload(client, [("a", "first [x](b)"), ("b", "second [x](a)")]).status() == 201
}

test "a staged swap is previewed, and moves nothing" {
  with_server(() => {
    (writer, _) = team()
    expect upload(writer, [("a.md", "[b](b.md)"), ("b.md", "B")]).status() == 201
    plan = stage(writer, [("a.md", "b.md"), ("b.md", "a.md"), ("typo.md", "c.md")])
    expect plan.status() == 201 and plan.text_at("status") == "ready"
    expect plan.json_at("matches") == "[1,1,0]" and plan.int_at("links_to_repair") == 1
    expect plan.json_at("swaps") == `[{"from":"a.md","via":".moving-1","to":"b.md"}]`
    expect plan.int_at("steps.size") == 3

    kill()
    start([])
    expect show(writer, plan).body == plan.body
    expect text_of(writer, "b.md") == "B"
  })
}

test "a preview follows the tree as it changes" {
  with_server(() => {
    (writer, _) = team()
    expect upload(writer, [("old/a.md", "")]).status() == 201
    plan = stage(writer, [("old/", "new/")])

    expect upload(writer, [("other.md", "")]).status() == 201
    expect show(writer, plan).text_at("status") == "ready"
    expect upload(writer, [("new/A.md", "")]).status() == 201
    expect show(writer, plan).text_at("status") == "blocked"
    expect show(writer, plan).json_at("conflicts")
      == `[{"reason":"letter_case","path":"old/a.md","to":"new/a.md","other":"new/A.md"}]`
    expect upload(writer, [("old/b.md", "")]).status() == 201
    expect show(writer, plan).text_at("status") == "stale"
  })
}

test "a preview shows the resulting tree, and each link that's repaired or already broken" {
  with_server(() => {
    admin = log_in("admin")
    documents = [("a", "[x](b) [x](c) [x](gone)"), ("b", ""), ("c", "[x](c)")]
    expect upload(admin, documents).status() == 201
    plan = stage(admin, [("b", "z/b")])
    expect show_tree(admin, plan).json_at("documents")
      == `[{"id":1,"path":"a"},{"id":3,"path":"c"},{"id":2,"path":"z/b","was":"b"}]`
    expect show_links(admin, plan).json_at("documents")
      == `[{"path":"a","repairs":[{"from":"b","to":"z/b"}],"broken":["gone"]}]`

    blocked = stage(admin, [("b", "a")])
    expect paths_of(show_tree(admin, blocked)) == ["a", "a", "c"]
    expect show_links(admin, blocked).text_at("error") == "blocked"

    expect accept(admin, plan).status() == 200
    expect show_tree(admin, plan).text_at("error") == "accepted"
    expect show_tree(admin, blocked).text_at("error") == "stale"
  })
}

test "a pattern that can't be read is refused with advice" {
  with_server(() => {
    refusal = stage(log_in("admin"), [("a", "b"), (`{a}`, `{b}`)])
    expect refusal.status() == 400 and refusal.text_at("error") == "bad_pattern"
    expect refusal.text_at("message") == "renames[1]: `to` uses a name that `from` doesn't capture"
  })
}

test "a plan is withdrawn by its author or a maintainer, which makes room for another" {
  with_server(() => {
    (writer, maintainer) = team()
    ids = List.filled_by(20, _ => stage(writer, [("a", "b")]).text_at("id"))
    expect stage(writer, [("a", "b")]).text_at("error") == "too_many_plans"
    newest = stage(maintainer, [("a", "b")]).text_at("id")
    expect writer.get("/plans").text_at("plans.0.id") == newest

    expect writer.delete("/plans/{newest}").status() == 403
    expect writer.delete("/plans/{ids[0]}").status() == 204
    expect maintainer.delete("/plans/{ids[1]}").status() == 204
    expect writer.get("/plans/{ids[1]}").status() == 404
    expect stage(writer, [("a", "b")]).status() == 201
  })
}

test "a maintainer accepts a plan once, which moves the files and repairs their links" {
  with_server(() => {
    (writer, maintainer) = team()
    documents = [
      ("README.md", "See [setup](guides/setup.md#mac \"Setup\"), not `guides/setup.md`.\r\n"),
      ("guides/setup.md", "[Home](../README.md), [use]\n\n[use]: ./use.html"),
      ("guides/use.html", "<a href='setup.md?print'>setup.md</a>"),
    ]

    expect upload(writer, documents).status() == 201
    plan = stage(writer, [(`guides/{name}`, `manual/en/{#:2}-{name}`)])
    expect accept(writer, plan).status() == 403
    expect accept(maintainer, plan).json_at("map")
      == `{"guides/setup.md":"manual/en/01-setup.md","guides/use.html":"manual/en/02-use.html"}`
    expect everything(writer) == [
      "manual/en/01-setup.md: [Home](../../README.md), [use]\n\n[use]: ./02-use.html",
      "manual/en/02-use.html: <a href='01-setup.md?print'>setup.md</a>",
      "README.md: See [setup](manual/en/01-setup.md#mac \"Setup\"), not `guides/setup.md`.\r\n",
    ]

    expect accept(maintainer, plan).text_at("error") == "accepted"
    expect maintainer.delete("/plans/{plan.text_at("id")}").text_at("error") == "accepted"
    record = show(writer, plan)
    expect record.text_at("status") == "accepted"
      and record.json_at("moves") == plan.json_at("moves")
    expect writer.get("/plans").text_at("plans.0.accepted.by")
      == writer.get("/members").text_at("members.2.id")
  })
}

test "a plan that's blocked or stale can't be accepted" {
  with_server(() => {
    admin = log_in("admin")
    expect upload(admin, [("a/1", "one")]).status() == 201
    expect accept(admin, stage(admin, [("a/", "a/b/")])).text_at("error") == "blocked"

    plan = stage(admin, [("a/", "b/")])
    expect upload(admin, [("B/2", "two")]).status() == 201
    expect accept(admin, plan).text_at("error") == "blocked"
    expect upload(admin, [("a/3", "three")]).status() == 201
    expect accept(admin, plan).text_at("error") == "stale"
    expect everything(admin) == ["a/1: one", "a/3: three", "B/2: two"]
  })
}

test "of two plans for one swap, each accepted twice at once, just one swap happens" {
  with_server(() => {
    admin = log_in("admin")
    upload_pair(admin)
    plans = [stage_swap(admin), stage_swap(admin)]
    statuses =
      simulate(only: [], () => tasks.map_index(4, i => accept(admin, plans[i % 2]).status()))
    expect statuses.sorted() == [200, 409, 409, 409]
    expect everything(admin) == after_swap
  })
}

test "when an upload races a move for one name, the loser is refused" {
  with_server(() => {
    admin = log_in("admin")
    expect upload(admin, [("a", "old")]).status() == 201
    plan = stage(admin, [("a", "b")])
    statuses = simulate(only: [], () => tasks.map_index(2, i => {
      if i == 0 { accept(admin, plan).status() } else { upload(admin, [("b", "new")]).status() }
    }))

    outcome = (statuses, everything(admin))
    expect outcome == ([200, 409], ["b: old"]) or outcome == ([409, 201], ["a: old", "b: new"])
  })
}

test "whatever fails, a swap is made whole or not at all, and a retry doesn't swap it back" {
  with_server(() => {
    admin = log_in("admin")
    upload_pair(admin)
    plan = stage_swap(admin)
    retrying = admin.with_header("idempotency-key", "swap")
    reply = simulate(() => accept(retrying, plan))

    is_accepted = show(admin, plan).text_at("status") == "accepted"
    if reply.end is :status(200) { expect is_accepted }
    expect everything(admin) == if is_accepted { after_swap } else { before_swap }

    expect accept(retrying, plan).json_at("map") == `{"a":"b","b":"a"}`
    expect everything(admin) == after_swap
  })
}

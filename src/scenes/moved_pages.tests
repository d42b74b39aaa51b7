// The "moved" pages that a plan leaves, and that its undo takes away.
import tasks
import server/scenarios { Reply, TestClient, kill, start }
import ../main { with_server }
import ./requests {
  accept, carry_out, delete, everything, links_of, log_in, paths_of, redirects, rewrite, save, show,
  show_tree, stage, team, text_of, undo, upload, version_of,
}

with scenarios

fn page_to(address: Str) -> Text { "This page has [moved]({address}).\n" }

fn upload_guide(client: TestClient) {
  documents = [
    ("README.md", "[s](guides/setup.md#linux)"),
    ("guides/setup.md", "[h](../README.md)"),
  ]
  expect upload(client, documents).status() == 201
}

// Stores a.md, and moves it to b.md with a page.
fn leave_one_page(client: TestClient) -> Reply {
  expect upload(client, [("a.md", "A")]).status() == 201
  carry_out(client, [("a.md", "b.md")], leave_pages: true)
}

test "leave_pages is true or false, and false leaves none" {
  with_server(() => {
    admin = log_in("admin")
    expect upload(admin, [("a.md", "A")]).status() == 201
    for option in [`"yes"`, `"true"`, "1", "null"] {
      sent = `{"renames":[{"from":"a.md","to":"b.md"}],"leave_pages":` + option + `}`
      expect admin.post("/plans", sent).status() == 400
    }

    expect admin.get("/plans").int_at("plans.size") == 0
    plan = stage(admin, [("a.md", "b.md")], leave_pages: false)
    expect accept(admin, plan).status() == 200
    expect everything(admin) == ["b.md: A"] and redirects(admin) == ["a.md > b.md"]
    expect not plan.contains("pages") and not undo(admin, plan).contains("pages")
  })
}

test "a plan previews a page at the old path, and leaves it when it's accepted" {
  with_server(() => {
    (writer, maintainer) = team()
    upload_guide(writer)
    plan = stage(writer, [(`guides/{n}.md`, `manual/en/{#:2}-{n}.md`)], leave_pages: true)
    expect plan.text_at("status") == "ready" and plan.json_at("new_pages") == `["guides/setup.md"]`
    expect plan.int_at("moves.size") == 1 and plan.int_at("steps.size") == 1
    expect plan.int_at("links_to_repair") == 2 and show(writer, plan).body == plan.body
    expect show_tree(writer, plan).json_at("documents")
      == `[{"path":"guides/setup.md"},`
        + `{"id":2,"path":"manual/en/01-setup.md","was":"guides/setup.md"},`
        + `{"id":1,"path":"README.md"}]`

    expect accept(maintainer, plan).body == `{"map":{"guides/setup.md":"manual/en/01-setup.md"}}`
    expect redirects(writer) == []
      and everything(writer) == [
        "guides/setup.md: This page has [moved](../manual/en/01-setup.md).\n",
        "manual/en/01-setup.md: [h](../../README.md)",
        "README.md: [s](manual/en/01-setup.md#linux)",
      ]
  })
}

test "only Markdown documents get pages, whose links are encoded" {
  with_server(() => {
    admin = log_in("admin")
    documents = [("g/a.md", ""), ("g/b.MDX", ""), ("g/c.html", ""), ("g/d.txt", "")]
    expect upload(admin, documents).status() == 201
    plan = carry_out(admin, [("g/", "new docs/")], leave_pages: true)
    expect plan.json_at("new_pages") == `["g/a.md","g/b.MDX"]` and everything(admin).size == 6
    expect text_of(admin, "g/a.md") == page_to("../new%20docs/a.md")
    expect links_of(admin, "g/a.md") == `[{"link":"../new%20docs/a.md","reaches":"new docs/a.md"}]`
    expect upload(admin, [("next", "")]).int_at("documents.0.id") == 7
  })
}

test "a page goes by the old name's ending, and links to the full new name" {
  with_server(() => {
    admin = log_in("admin")
    asked = [("2.qmd", "x/index.md"), ("10.Rmd", "c: (é).py"), ("a.markdown", "@a"), ("md", "d.md")]
    expect upload(admin, asked.map(((from, _)) => (from, ""))).status() == 201
    expect carry_out(admin, asked, leave_pages: true).json_at("new_pages")
      == `["2.qmd","10.Rmd","a.markdown"]`
    expect text_of(admin, "2.qmd") == page_to("x/index.md")
    expect text_of(admin, "10.Rmd") == page_to("c%3A%20%28é%29.py")
    expect text_of(admin, "a.markdown") == page_to("@a")
  })
}

test "a page in MDX reaches a name that would otherwise be JavaScript or a formula" {
  with_server(() => {
    admin = log_in("admin")
    expect upload(admin, [("a.mdx", "")]).status() == 201
    _ = carry_out(admin, [("a.mdx", `{{$x$}}.mdx`)], leave_pages: true)
    expect text_of(admin, "a.mdx") == "This page has [moved](%7B%24x%24%7D.mdx).\n"
    expect links_of(admin, "a.mdx") == `[{"link":"%7B%24x%24%7D.mdx","reaches":"{$x$}.mdx"}]`
  })
}

test "a change of case shows no page, even in a plan that's blocked" {
  with_server(() => {
    admin = log_in("admin")
    expect upload(admin, [("d/a.md", ""), ("d/b.md", "")]).status() == 201
    plan = stage(admin, [("d/a.md", "D/a.md")], leave_pages: true)
    expect plan.text_at("status") == "blocked"
    expect paths_of(show_tree(admin, plan)) == ["D/a.md", "d/b.md"]
  })
}

test "a later plan repairs a page's link, and its path has no redirect until it's deleted" {
  with_server(() => {
    admin = log_in("admin")
    expect upload(admin, [("a.md", "")]).status() == 201
    _ = carry_out(admin, [("a.md", "b.md")], leave_pages: true)
    _ = carry_out(admin, [("b.md", "x/c.md")])
    expect text_of(admin, "a.md") == page_to("x/c.md") and redirects(admin) == ["b.md > x/c.md"]
    delete(admin, "a.md")
    expect redirects(admin) == ["a.md > x/c.md", "b.md > x/c.md"]
  })
}

test "a staged plan leaves no page yet, and still asks for one after a restart" {
  with_server(() => {
    admin = log_in("admin")
    expect upload(admin, [("a.md", "A")]).status() == 201
    plan = stage(admin, [("a.md", "b.md")], leave_pages: true)
    expect everything(admin) == ["a.md: A"]
    kill()
    start([])
    expect accept(admin, plan).status() == 200 and text_of(admin, "a.md") == page_to("b.md")
  })
}

test "an undo takes away its plan's page, even after a restart, and leaves none of its own" {
  with_server(() => {
    admin = log_in("admin")
    upload_guide(admin)
    at_first = everything(admin)
    plan = carry_out(admin, [(`guides/{n}.md`, `manual/en/{#:2}-{n}.md`)], leave_pages: true)
    kill()
    start([])

    back = undo(admin, plan)
    expect back.text_at("status") == "ready" and back.int_at("moves.size") == 1
    expect back.json_at("removed_pages") == `["guides/setup.md"]` and not back.contains("new_pages")
    expect back.int_at("steps.size") == 1 and back.int_at("links_to_repair") == 2
    expect paths_of(show_tree(admin, back)) == ["guides/setup.md", "README.md"]
    expect accept(admin, back).status() == 200 and everything(admin) == at_first
    expect redirects(admin) == ["manual/en/01-setup.md > guides/setup.md"]

    expect accept(admin, undo(admin, back)).status() == 200
    expect paths_of(admin.get("/documents")) == ["manual/en/01-setup.md", "README.md"]
  })
}

test "an edited page blocks an undo, even one that's staged, until the edit is taken back" {
  with_server(() => {
    admin = log_in("admin")
    back = undo(admin, leave_one_page(admin))
    for text in [page_to("b.md") + "Ask Ann.", page_to("c.md"), page_to("./b.md")] {
      rewrite(admin, "a.md", text)
      expect show(admin, back).text_at("conflicts.0.reason") == "same_path"
      expect accept(admin, back).text_at("error") == "blocked" and text_of(admin, "a.md") == text
    }

    rewrite(admin, "a.md", page_to("b.md"))
    expect accept(admin, back).status() == 200 and everything(admin) == ["a.md: A"]
  })
}

test "a blocked undo lists no pages to remove, and its tree has just the page that was edited" {
  with_server(() => {
    admin = log_in("admin")
    expect upload(admin, [("a.md", ""), ("b.md", "")]).status() == 201
    plan = carry_out(admin, [(`{n}.md`, `m/{n}.md`)], leave_pages: true)
    rewrite(admin, "b.md", "Mine")

    back = undo(admin, plan)
    expect back.text_at("status") == "blocked" and not back.contains("removed_pages")
    expect back.json_at("conflicts")
      == `[{"reason":"same_path","path":"m/b.md","to":"b.md","other":"b.md"}]`
    expect show_tree(admin, back).json_at("documents")
      == `[{"id":1,"path":"a.md","was":"m/a.md"},{"id":2,"path":"b.md","was":"m/b.md"},`
        + `{"id":4,"path":"b.md"}]`
  })
}

test "an upload isn't taken for the page that it replaced" {
  with_server(() => {
    admin = log_in("admin")
    back = undo(admin, leave_one_page(admin))
    delete(admin, "a.md")
    expect show(admin, back).json_at("removed_pages") == "[]"
    expect upload(admin, [("a.md", page_to("b.md"))]).status() == 201
    expect accept(admin, back).text_at("error") == "blocked"
  })
}

test "a link to a page that's taken away reaches the document that's back in its place" {
  with_server(() => {
    admin = log_in("admin")
    expect upload(admin, [("g/index.md", "I"), ("g/README.md", "R"), ("n.txt", "")]).status() == 201
    plan = carry_out(admin, [("g/index.md", "i.md"), ("n.txt", "x/n.txt")], leave_pages: true)
    rewrite(admin, "x/n.txt", "[](../g/) [](../g/index.md)")
    expect accept(admin, undo(admin, plan)).status() == 200
    expect everything(admin) == ["g/index.md: I", "g/README.md: R", "n.txt: [](g/) [](g/index.md)"]
  })
}

test "a page that has been moved and repaired is taken away too, unless a link reaches it" {
  with_server(() => {
    admin = log_in("admin")
    back = undo(admin, leave_one_page(admin))
    _ = carry_out(admin, [("a.md", "old/a.md")])
    expect show(admin, back).json_at("removed_pages") == `["old/a.md"]`
    if each(false, true) {
      rewrite(admin, "b.md", "[](old/a.md)")
      expect show(admin, back).json_at("removed_pages") == "[]"
      expect accept(admin, back).status() == 200
      expect everything(admin) == ["a.md: [](old/a.md)", "old/a.md: {page_to("../a.md")}"]
    } else {
      expect accept(admin, back).status() == 200 and everything(admin) == ["a.md: A"]
    }
  })
}

test "whatever fails, a page comes or goes together with its document's move" {
  with_server(() => {
    admin = log_in("admin")
    expect upload(admin, [("a.md", "A")]).status() == 201
    var plan = stage(admin, [("a.md", "b.md")], leave_pages: true)
    is_undo = each(false, true)
    if is_undo {
      expect accept(admin, plan).status() == 200
      plan = undo(admin, plan)
    }

    reply = simulate(() => accept(admin, plan))
    is_accepted = show(admin, plan).text_at("status") == "accepted"
    if reply.end is :status(200) { expect is_accepted }
    if is_accepted == is_undo {
      expect everything(admin) == ["a.md: A"]
    } else {
      expect everything(admin) == ["a.md: {page_to("b.md")}", "b.md: A"]
    }
  })
}

test "when an edit to a page races the undo that takes it away, the loser is refused" {
  with_server(() => {
    admin = log_in("admin")
    back = undo(admin, leave_one_page(admin))
    version = version_of(admin, "a.md")
    statuses = simulate(only: [], () => tasks.map_index(2, i => {
      if i == 0 {
        accept(admin, back).status()
      } else {
        save(admin, "a.md", version, "new").status()
      }
    }))

    outcome = (statuses, everything(admin))
    expect outcome == ([200, 409], ["a.md: A"]) or outcome == ([409, 200], ["a.md: new", "b.md: A"])
  })
}

// Where a path leads once its document has moved away.
import server/scenarios { kill, start }
import ../main { with_server }
import ./requests {
  accept, carry_out, delete, everything, links_of, log_in, redirects, save, stage, text_of, upload,
  version_of,
}

with scenarios

test "an old path leads in one step to the document that last left it, or else nowhere" {
  with_server(() => {
    admin = log_in("admin")
    expect upload(admin, [("a.md", "")]).status() == 201
    _ = carry_out(admin, [("a.md", "b.md")])
    _ = carry_out(admin, [("b.md", "c.md")])
    kill()
    start([])
    expect redirects(admin) == ["a.md > c.md", "b.md > c.md"]
    moved = admin.get("/document?path=a.md")
    expect moved.status() == 404
    expect moved.text_at("error") == "moved" and moved.text_at("to") == "c.md"

    expect upload(admin, [("a.md", "new")]).status() == 201
    expect redirects(admin) == ["b.md > c.md"] and text_of(admin, "a.md") == "new"
    _ = carry_out(admin, [("a.md", "d.md")])
    expect redirects(admin) == ["a.md > d.md", "b.md > c.md"]
    delete(admin, "d.md")
    expect upload(admin, [("d.md", "another")]).status() == 201
    expect redirects(admin) == ["b.md > c.md"]
    gone = admin.get("/document?path=a.md")
    expect gone.status() == 404 and gone.text_at("error") == "not_found"
  })
}

test "redirects go by the order in which plans were accepted, not staged" {
  with_server(() => {
    admin = log_in("admin")
    expect upload(admin, [("a.md", ""), ("b.md", "")]).status() == 201
    first = stage(admin, [("a.md", "p.md")])
    for _ in 0..2 { _ = carry_out(admin, [("a.md", "b.md"), ("b.md", "a.md")]) }
    expect accept(admin, first).status() == 200
    expect redirects(admin) == ["a.md > p.md"]
  })
}

test "no edit, deletion or link follows a redirect" {
  with_server(() => {
    admin = log_in("admin")
    expect upload(admin, [("a.md", "A")]).status() == 201
    _ = carry_out(admin, [("a.md", "b.md")])
    version = version_of(admin, "b.md")
    expect save(admin, "a.md", version, "edited").text_at("error") == "not_found"
    expect admin.delete("/document?path=a.md&version={version}").text_at("error") == "not_found"
    expect admin.get("/document/links?path=a.md").text_at("error") == "not_found"

    expect upload(admin, [("n.md", "[a](a.md)")]).status() == 201
    expect links_of(admin, "n.md") == `[{"link":"a.md","reaches":null}]`
    _ = carry_out(admin, [("b.md", "c.md")])
    expect everything(admin) == ["c.md: A", "n.md: [a](a.md)"]
  })
}

// Uploading, reading, editing and deleting documents.
import tasks
import server/scenarios { anonymous, kill, start }
import ../main { with_server }
import ./requests { carry_out, log_in, paths_of, save, text_of, upload, version_of }

with scenarios

test "an upload survives a crash, and another can't overwrite it" {
  with_server(() => {
    admin = log_in("admin")
    expect upload(admin, [("a.md", "first")]).status() == 201

    kill()
    start([])
    expect upload(admin, [("b.md", ""), ("a.md", "second")]).status() == 409
    expect upload(admin, [("b.md", "")]).status() == 201
  })
}

test "an upload needs a login and a valid path" {
  with_server(() => {
    expect upload(anonymous(), [("a.md", "")]).status() == 401
    expect upload(log_in("admin"), [("../a.md", "")]).status() == 400
  })
}

test "an upload that collides is refused, and is told with what" {
  with_server(() => {
    admin = log_in("admin")
    expect upload(admin, [("Docs/a.md", "")]).status() == 201
    for path in ["Docs/A.md", "docs/b.md", "Docs", "Docs/a.md/\{other}"] {
      refusal = upload(admin, [(path, "")])
      expect refusal.status() == 409 and refusal.text_at("error") == "collision"
      expect refusal.text_at("message") == "{path} collides with Docs/a.md"
    }
  })
}

test "documents are listed, read, edited and deleted" {
  with_server(() => {
    admin = log_in("admin")
    expect upload(admin, [("b.md", "one\r\n"), ("C.md", ""), ("a/z.md", "")]).status() == 201
    expect paths_of(admin.get("/documents")) == ["a/z.md", "b.md", "C.md"]
    expect admin.get("/document?path=B.md").status() == 404

    first = admin.get("/document?path=b.md")
    expect first.text_at("text") == "one\r\n"
    version = save(admin, "b.md", first.text_at("version"), "two").text_at("version")
    expect text_of(admin, "b.md") == "two"

    expect admin.delete("/document?path=b.md&version={first.text_at("version")}").status() == 409
    expect admin.delete("/document?path=b.md&version={version}").status() == 204
    expect paths_of(admin.get("/documents")) == ["a/z.md", "C.md"]
  })
}

test "a document with an odd name can be read" {
  with_server(() => {
    admin = log_in("admin")
    for path in ["a b/é#?.md", "100%.md", "%2e%2e/%2F", "a;b:c", "...", " x ", "a./b.", "..;/a"] {
      expect upload(admin, [(path, path)]).status() == 201
      expect text_of(admin, path) == path
    }
  })
}

test "of two edits to one version, just one is saved" {
  with_server(() => {
    admin = log_in("admin")
    expect upload(admin, [("a.md", "")]).status() == 201
    version = version_of(admin, "a.md")
    statuses = simulate(only: [], () => {
      tasks.map_index(2, i => save(admin, "a.md", version, "{i}").status())
    })

    expect statuses.sorted() == [200, 409]
    expect text_of(admin, "a.md") == "{statuses.find(200) else -1}"
  })
}

test "an edit begun before a swap can't land on the other document, even one with the same text" {
  with_server(() => {
    admin = log_in("admin")
    expect upload(admin, [("a", "same"), ("b", "same")]).status() == 201
    version = version_of(admin, "a")
    _ = carry_out(admin, [("a", "b"), ("b", "a")])
    expect save(admin, "a", version, "edited").text_at("error") == "outdated"
  })
}

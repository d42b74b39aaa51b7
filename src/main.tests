// These tests run the real server on a simulated network, disk and clock.
import json
import server/scenarios { Reply, TestClient, anonymous, as_user, kill, start }

with scenarios

fn with_server(scene: fn()) {
  scenarios.run(main, settings: ["ADMIN_NAME=admin", "ADMIN_PASSWORD=admin password"], scene)
}

fn log_in(name: Str) -> TestClient {
  as_user(name)
    .with_login(anonymous().post("/login", "name={name}&password={name}+password", :form))
}

data TestDocument is json.Json { path: Text, text: Text }

fn upload(client: TestClient, documents: [(Str, Str)]) -> Reply {
  listed = documents.map(((path, text)) => TestDocument { path, text })
  client.post("/documents", json.object().put("documents", listed).finish())
}

test "an upload survives a crash, and another can't overwrite it" {
  with_server(() => {
    admin = log_in("admin")
    expect upload(admin, [("a.md", "first")]).status() == 201

    kill()
    start([])
    expect upload(admin, [("b.md", ""), ("a.md", "second")]).status() == 409
    expect upload(admin, [("b.md", "")]).status() == 201
  })
}

test "an upload needs a login and a valid path" {
  with_server(() => {
    expect upload(anonymous(), [("a.md", "")]).status() == 401
    expect upload(log_in("admin"), [("../a.md", "")]).status() == 400
  })
}

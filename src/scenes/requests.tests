// The requests that this folder's tests send, and helpers that read the replies. Each of those
// tests is a scene: it runs the real server on a simulated network, disk and clock.
import json
import server/scenarios { Reply, TestClient, anonymous, as_user }

// Members

pub fn log_in(name: Str) -> TestClient {
  as_user(name)
    .with_login(anonymous().post("/login", "name={name}&password={name}+password", :form))
}

pub fn add_member(by: TestClient, name: Str, role: Str) -> Reply {
  member = json.object().put("name", name).put("password", "{name} password").put("role", role)
  by.post("/members", member.finish())
}

// Returns a writer and a maintainer.
pub fn team() -> (TestClient, TestClient) {
  admin = log_in("admin")
  expect add_member(admin, "wendy", "writer").status() == 201
  expect add_member(admin, "max", "maintainer").status() == 201
  (log_in("wendy"), log_in("max"))
}

// Documents

data TestDocument is json.Json { path: Text, text: Text }

pub fn upload(client: TestClient, documents: [(Str, Str)]) -> Reply {
  listed = documents.map(((path, text)) => TestDocument { path, text })
  client.post("/documents", json.object().put("documents", listed).finish())
}

pub fn text_of(client: TestClient, path: Str) -> Text {
  client.get("/document?path={path.percent_encode()}").text_at("text")
}

pub fn version_of(client: TestClient, path: Str) -> Text {
  client.get("/document?path={path}").text_at("version")
}

pub fn links_of(client: TestClient, path: Str) -> Text {
  client.get("/document/links?path={path}").json_at("links")
}

pub fn save(client: TestClient, path: Str, version: Str, text: Str) -> Reply {
  client.put(
    "/document?path={path}",
    json.object().put("version", version).put("text", text).finish(),
  )
}

pub fn rewrite(client: TestClient, path: Str, text: Str) {
  expect save(client, path, version_of(client, path), text).status() == 200
}

pub fn delete(client: TestClient, path: Str) {
  expect client.delete("/document?path={path}&version={version_of(client, path)}").status() == 204
}

pub fn paths_of(listing: Reply) -> List<Text> {
  List.filled_by(listing.int_at("documents.size"), i => listing.text_at("documents.{i}.path"))
}

// Returns every document as "path: text".
pub fn everything(client: TestClient) -> List<Text> {
  paths_of(client.get("/documents")).map(path => "{path}: {text_of(client, path)}")
}

// Plans. A `plan` is the reply that staged it.

data TestRename is json.Json { from: Text, to: Text }
data TestPlan is json.Json { renames: List<TestRename>, leave_pages: Bool? }

// `leave_pages` is only sent if it's given.
pub fn stage(client: TestClient, renames: [(Str, Str)], leave_pages: Bool? = none) -> Reply {
  listed = renames.map(((from, to)) => TestRename { from, to })
  client.post("/plans", json.encode(TestPlan { renames: listed, leave_pages }))
}

pub fn accept(client: TestClient, plan: Reply) -> Reply {
  client.post("{address_of(plan)}/accept", "")
}

// Stages a plan, accepts it, and returns its preview.
pub fn carry_out(client: TestClient, renames: [(Str, Str)], leave_pages: Bool? = none) -> Reply {
  plan = stage(client, renames, leave_pages)
  expect accept(client, plan).status() == 200
  plan
}

pub fn undo(client: TestClient, plan: Reply) -> Reply { client.post("{address_of(plan)}/undo", "") }

pub fn show(client: TestClient, plan: Reply) -> Reply { client.get(address_of(plan)) }

pub fn show_tree(client: TestClient, plan: Reply) -> Reply { client.get("{address_of(plan)}/tree") }

pub fn show_links(client: TestClient, plan: Reply) -> Reply {
  client.get("{address_of(plan)}/links")
}

fn address_of(plan: Reply) -> Text { "/plans/{plan.text_at("id")}" }

// Redirects

pub fn redirects(client: TestClient) -> List<Text> { redirects_in(client.get("/redirects")) }

// Returns the redirects in one reply, each as "from > to".
pub fn redirects_in(listing: Reply) -> List<Text> {
  List.filled_by(listing.int_at("redirects.size"), i => {
    "{listing.text_at("redirects.{i}.from")} > {listing.text_at("redirects.{i}.to")}"
  })
}

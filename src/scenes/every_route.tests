// The library's own searches, which call every route as every kind of caller.
import server/access_test { Customer }
import server/request_search
import server/scenarios
import ../main { with_server }
import ./requests {
  accept, add_member, log_in, save, show_links, show_tree, stage, undo, upload, version_of,
}

with scenarios

// Everyone shares the one tree, so a "customer" is just some members and a folder that they use.
// This sends each route a request that works, for the next two tests to vary.
fn set_up_customer(name: Str) -> Customer {
  admin = log_in("admin")
  expect add_member(admin, "{name}-a", "admin").status() == 201
  expect add_member(admin, "{name}-m", "maintainer").status() == 201
  maintainer = log_in("{name}-m")
  expect add_member(maintainer, "{name}-w", "writer").status() == 201
  writer = log_in("{name}-w")

  (a, b, c) = ("{name}/a", "{name}/b", "{name}/c")
  expect upload(writer, [(a, "{name} [x](b)"), (b, name), (c, name)]).status() == 201
  version = version_of(writer, c)
  edited = save(writer, c, version, "by {name}").text_at("version")
  expect writer.delete("/document?path={c}&version={edited}").status() == 204
  swapped = stage(writer, [(a, b), (b, a)])
  expect accept(maintainer, swapped).status() == 200
  expect undo(writer, swapped).status() == 201
  expect writer.get("/document/links?path={b}").status() == 200
  expect upload(writer, [("{name}/d.md", name)]).status() == 201
  plan = stage(writer, [("{name}/", "{name}2/")], leave_pages: true)
  expect show_tree(writer, plan).status() == 200
  expect show_links(writer, plan).status() == 200

  Customer {
    people: [maintainer, writer],
    refused: [(writer, "POST /plans/:id/accept"), (writer, "POST DELETE /members/*")],
  }
}

test "a guest is shown nothing, and a writer can't do a maintainer's work" {
  set_time_limit(5m)
  access_test.run(with_server, set_up_customer, [:shared("/*")])
}

test "no sequence of requests breaks a rule or causes a panic" (seed: request_search.Seed) {
  set_time_limit(5m)
  request_search.run(with_server, seed, set_up_customer)
}

// Going through the lists of plans and of redirects, some rows at a time.
import server/scenarios { Reply, kill, start }
import ../main { with_server }
import ./requests { carry_out, delete, log_in, redirects_in, stage, upload }

with scenarios

fn plan_ids_in(listing: Reply) -> List<Text> {
  List.filled_by(listing.int_at("plans.size"), i => listing.text_at("plans.{i}.id"))
}

test "plans are listed newest first, up to 200 at a time, and a `next` outlasts a restart" {
  with_server(() => {
    admin = log_in("admin")
    ids = List.filled_by(3, _ => stage(admin, [("a", "b")]).text_at("id"))
    first = admin.get("/plans?limit=2")
    expect plan_ids_in(first) == [ids[2], ids[1]]

    kill()
    start([])
    second = admin.get("/plans?limit=2&from={first.text_at("next")}")
    expect plan_ids_in(second) == [ids[0]] and second.json_at("next") == "null"

    expect admin.get("/plans?limit=200").status() == 200
    for limit in [0, 201] { expect admin.get("/plans?limit={limit}").status() == 400 }
  })
}

test "redirects are in the order of documents and then of bytes, up to 10,000 to a page" {
  with_server(() => {
    admin = log_in("admin")
    paths: List<Text> = ["b", "a-", "B", "a/z", "a", "C", "end"]
    expect upload(admin, [("b", "")]).status() == 201
    for i in 1..paths.size { _ = carry_out(admin, [(paths[i - 1], paths[i])]) }

    var cursor = ""
    for path in ["a", "a/z", "a-", "B", "b"] {
      page = admin.get("/redirects?limit=1&from={cursor}")
      expect redirects_in(page) == ["{path} > end"]
      cursor = page.text_at("next")
    }

    expect redirects_in(admin.get("/redirects?limit=10000&from={cursor}")) == ["C > end"]
    for limit in [0, 10_001] { expect admin.get("/redirects?limit={limit}").status() == 400 }
  })
}

test "a list's `from` is a page's `next`, or is empty" {
  with_server(() => {
    admin = log_in("admin")
    expect upload(admin, [("d/a.md", ""), ("d/b.md", "")]).status() == 201
    _ = carry_out(admin, [("d/", "e/")])
    expect admin.get("/redirects?from=d/b.md").status() == 400
    expect admin.get("/plans?from=zzz").status() == 400

    first = admin.get("/redirects?limit=1&from=")
    second = admin.get("/redirects?limit=1&from={first.text_at("next")}")
    expect redirects_in(first) == ["d/a.md > e/a.md"]
      and redirects_in(second) == ["d/b.md > e/b.md"]
  })
}

test "a list goes on from its own `next`, even once its rows are gone, and from nothing else" (
  words: [Text; 4],
) {
  set_time_limit(120s)
  with_server(() => {
    admin = log_in("admin")
    strays = words.map(word => "{word}a") + ["README", "Makefile", "a".repeat(48)]
    for list in ["plans", "redirects"] {
      expect admin.get("/{list}?from=").status() == 200
      for stray in strays {
        expect admin.get("/{list}?from={stray.percent_encode()}").status() == 400
      }
    }

    expect upload(admin, [("d/a", ""), ("d/b", "")]).status() == 201
    _ = carry_out(admin, [("d/", "e/")])
    newest = stage(admin, [("a", "b")]).text_at("id")
    nexts = ["plans", "redirects"].map(list => admin.get("/{list}?limit=1").text_at("next"))
    expect admin.delete("/plans/{newest}").status() == 204
    delete(admin, "e/a")
    for i, list in ["plans", "redirects"] {
      expect admin.get("/{list}?from={nexts[i]}").int_at("{list}.size") == 1
      for stray in strays + [nexts[1 - i], nexts[i][1..], "{nexts[i]}AAAA", newest] {
        expect admin.get("/{list}?from={stray.percent_encode()}").status() == 400
      }
    }
  })
}

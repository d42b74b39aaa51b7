// What a link reaches, and how it's repaired. formats.tests has what counts as a link.
import server/scenarios
import ../main { with_server }
import ./requests {
  accept, carry_out, everything, links_of, log_in, show_links, stage, text_of, upload,
}

with scenarios

test "a document's links are listed with what they reach" {
  with_server(() => {
    admin = log_in("admin")
    expect upload(admin, [("a/b.md", "[c](../c.md#top) [d](d.md)"), ("c.md", "")]).status() == 201
    expect links_of(admin, "a/b.md")
      == `[{"link":"../c.md","reaches":"c.md"},{"link":"d.md","reaches":null}]`
  })
}

test "a link that's written after the preview is repaired too" {
  with_server(() => {
    admin = log_in("admin")
    expect upload(admin, [("a", "")]).status() == 201
    plan = stage(admin, [("a", "b")])
    expect upload(admin, [("c", "[x](a)")]).status() == 201
    expect accept(admin, plan).status() == 200
    expect everything(admin) == ["b: ", "c: [x](b)"]
  })
}

test "a short link follows its document, and stays short while that reaches it" {
  with_server(() => {
    admin = log_in("admin")
    documents = [("a.md", "[b](b) [h](b.html#x)"), ("b.md", ""), ("d.html", "")]
    expect upload(admin, documents).status() == 201
    expect links_of(admin, "a.md")
      == `[{"link":"b","reaches":"b.md"},{"link":"b.html","reaches":"b.md"}]`

    _ = carry_out(admin, [("b.md", "c.md")])
    expect text_of(admin, "a.md") == "[b](c) [h](c.html#x)"
    _ = carry_out(admin, [("c.md", "d.md")])
    expect text_of(admin, "a.md") == "[b](d) [h](d.md#x)"
  })
}

test "a page's links are followed from its base, which is repaired like any link" {
  with_server(() => {
    admin = log_in("admin")
    page = `<base href="g/"><a href="q.html">`
    elsewhere = `<base href="https://example.com/"><a href="q.html">`
    documents = [("p.html", page), ("e.html", elsewhere), ("g/q.html", ""), ("q.html", "")]
    expect upload(admin, documents).status() == 201

    _ = carry_out(admin, [("q.html", "z.html")])
    expect text_of(admin, "p.html") == page and text_of(admin, "e.html") == elsewhere
    _ = carry_out(admin, [("g/q.html", "h/q.html")])
    expect text_of(admin, "p.html") == `<base href="g/"><a href="../h/q.html">`

    plan = stage(admin, [("p.html", "k/p.html")])
    expect show_links(admin, plan).json_at("documents")
      == `[{"path":"p.html","repairs":[{"from":"g/","to":"../g/"}],"broken":["g/"]}]`
    expect accept(admin, plan).status() == 200
    expect text_of(admin, "k/p.html") == `<base href="../g/"><a href="../h/q.html">`
    expect links_of(admin, "k/p.html")
      == `[{"link":"../g/","reaches":null},{"link":"../h/q.html","reaches":"h/q.html"}]`
  })
}

test "links to what isn't stored lead to the same places after their page moves" {
  with_server(() => {
    admin = log_in("admin")
    fixed = `[r](/img/x.png) [t]({{site.url}}/x)`
    text = "![x](../img/x.png) [d](../d/) [s](../../src/m.c#L3) {fixed}"
    expect upload(admin, [("g/a.md", text)]).status() == 201
    plan = stage(admin, [("g/a.md", "m/n/a.md")])
    expect plan.int_at("links_to_repair") == 3

    listed = show_links(admin, plan)
    expect listed.json_at("documents.0.repairs")
      == `[{"from":"../img/x.png","to":"../../img/x.png"},{"from":"../d/","to":"../../d/"},`
        + `{"from":"../../src/m.c","to":"../../../src/m.c"}]`
    expect listed.json_at("documents.0.broken")
      == `["../img/x.png","../d/","../../src/m.c","/img/x.png","{{site.url}}/x"]`

    expect accept(admin, plan).status() == 200
    expect text_of(admin, "m/n/a.md")
      == "![x](../../img/x.png) [d](../../d/) [s](../../../src/m.c#L3) {fixed}"
  })
}

test "a folder's rename doesn't move what isn't stored" {
  with_server(() => {
    admin = log_in("admin")
    fixed = "![q](../img/q.png) [b](b) [h](b.html)"
    expect upload(admin, [("g/a.md", "![p](img/p.png) {fixed}"), ("g/b.md", "")]).status() == 201
    _ = carry_out(admin, [("g/", "m/")])
    expect text_of(admin, "m/a.md") == "![p](../g/img/p.png) {fixed}"
  })
}

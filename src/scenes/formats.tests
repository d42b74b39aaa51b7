// What counts as a link in each kind of document, and what has to stay as it's written.
import server/scenarios
import ../main { with_server }
import ./requests {
  accept, carry_out, everything, links_of, log_in, rewrite, show_links, stage, text_of, undo,
  upload,
}

with scenarios

test "an edited document's links are found again, as HTML or as Markdown by its name" {
  with_server(() => {
    admin = log_in("admin")
    expect upload(admin, [("a", ""), ("c.html", "<a href=c.md>"), ("c.md", "[x](c.md)")]).status()
      == 201
    for path in ["c.html", "c.md"] { rewrite(admin, path, "[x](a) `<a href=a>`") }

    _ = carry_out(admin, [("a", "b")])
    expect everything(admin) == ["b: ", "c.html: [x](a) `<a href=b>`", "c.md: [x](b) `<a href=a>`"]
  })
}

pub const code_sample = "t[k](README) h[0](event)"

test "source code has no links, and a text file can't lose its own by becoming code" {
  with_server(() => {
    admin = log_in("admin")
    documents = [("g/x.py", code_sample), ("g/n.txt", code_sample), ("g/README", "")]
    expect upload(admin, documents).status() == 201
    _ = carry_out(admin, [("g/x.py", "x.py"), ("g/n.txt", "n.txt")])
    expect text_of(admin, "x.py") == code_sample and links_of(admin, "x.py") == "[]"
    expect text_of(admin, "n.txt") == "t[k](g/README) h[0](event)"

    expect stage(admin, [("n.txt", "n.py")]).text_at("conflicts.0.reason") == "links_would_change"
    expect stage(admin, [("n.txt", "n.md")]).text_at("status") == "ready"
  })
}

test "a comment or a script with a blank line in it isn't rewritten" {
  with_server(() => {
    admin = log_in("admin")
    block = """
      <div>
      <!-- old

      <a href="b.md">b</a>
      -->
      <script>
      let s;

      s = '<a href="b.md">';
      </script>
      </div>
      """

    expect upload(admin, [("a.md", "{block}\n\n[b](b.md)"), ("b.md", "")]).status() == 201
    _ = carry_out(admin, [("b.md", "c.md")])
    expect text_of(admin, "a.md") == "{block}\n\n[b](c.md)"
  })
}

// The ~ stands for the address of each real link.
pub const mkdocs_page = """
  <figure markdown>
    ![1](~)
  </figure>

  <div markdown="1">
  [2](~) `[3](b.md)`
  </div>

  <div>
  [4](b.md)
  </div>

  Term
  :   One [5](~)

      Two [6](~)

          [7](b.md)
  """

test "links are repaired in MkDocs' Markdown elements and definitions, but not in their code" {
  with_server(() => {
    admin = log_in("admin")
    expect upload(admin, [("a.md", mkdocs_page.replace("~", "b.md")), ("b.md", "")]).status() == 201
    _ = carry_out(admin, [("b.md", "c.md")])
    expect text_of(admin, "a.md") == mkdocs_page.replace("~", "c.md")
  })
}

test "a formula stays as it's written, and a picture beside it is repaired" {
  with_server(() => {
    admin = log_in("admin")
    (inline, display) = (`$$\mathcal{L}[f](s)$$`, "$$\na\n+ L[f](s)\n$$")
    documents = [("g/a.qmd", inline), ("g/b.md", "$E[X](t)$ and ![p](p.png)"), ("g/c.md", display)]
    expect upload(admin, documents).status() == 201
    expect carry_out(admin, [("g/", "h/")]).int_at("links_to_repair") == 1
    expect everything(admin)
      == ["h/a.qmd: {inline}", "h/b.md: $E[X](t)$ and ![p](../g/p.png)", "h/c.md: {display}"]
  })
}

test "a formula's broken link is listed but not repaired, by a plan with pages or by its undo" {
  with_server(() => {
    admin = log_in("admin")
    expect upload(admin, [("g/b.md", ""), ("g/a.md", "$L[f](s)$ and $[b](b.md)$")]).status() == 201
    plan = stage(admin, [("g/a.md", "h/a.md")], leave_pages: true)
    expect show_links(admin, plan).json_at("documents")
      == `[{"path":"g/a.md","repairs":[{"from":"b.md","to":"../g/b.md"}],"broken":["s"]}]`

    expect accept(admin, plan).status() == 200
    expect accept(admin, undo(admin, plan)).status() == 200
    expect everything(admin) == ["g/a.md: $L[f](s)$ and $[b](../g/b.md)$", "g/b.md: "]
  })
}

test "a link between dollar signs follows its document, and prices make no formula" {
  with_server(() => {
    admin = log_in("admin")
    documents = [
      ("g/get.md", ""),
      ("g/post.md", ""),
      ("g/q.md", "[$.get](get.md) and [$.post](post.md)"),
      ("g/p.md", "From $5 ![p](p.png) to $10."),
    ]

    expect upload(admin, documents).status() == 201
    _ = carry_out(admin, [("g/q.md", "h/q.md"), ("g/p.md", "h/p.md")])
    expect text_of(admin, "h/q.md") == "[$.get](../g/get.md) and [$.post](../g/post.md)"
    expect text_of(admin, "h/p.md") == "From $5 ![p](../g/p.png) to $10."
  })
}

// The ~ stands for the address of each link.
const mdx_elements = """
  <Note>
  See [one](~).
  </Note>

  <Tabs>
    <TabItem value="a">

      See [two](~).

    </TabItem>
  </Tabs>
  """

test "an element's links are repaired in MDX, and only there" {
  with_server(() => {
    admin = log_in("admin")
    text = mdx_elements.replace("~", "setup.md")
    expect upload(admin, [("setup.md", ""), ("a.mdx", text), ("a.md", text)]).status() == 201
    expect carry_out(admin, [("setup.md", "install.md")]).int_at("links_to_repair") == 2
    expect text_of(admin, "a.mdx") == mdx_elements.replace("~", "install.md")
    expect text_of(admin, "a.md") == text
  })
}

test "a document can become MDX only if that leaves it the same links" {
  with_server(() => {
    admin = log_in("admin")
    documents = [("s.md", ""), ("b.md", "[s](s.md)"), ("a.md", "<Note>\n[s](s.md)\n</Note>")]
    expect upload(admin, documents).status() == 201

    blocked = stage(admin, [("a.md", "a.mdx")])
    expect blocked.text_at("status") == "blocked"
    expect blocked.json_at("conflicts")
      == `[{"reason":"links_would_change","path":"a.md","to":"a.mdx"}]`

    ready = stage(admin, [("b.md", "b.mdx")])
    expect ready.text_at("status") == "ready" and ready.int_at("links_to_repair") == 0
  })
}

const mdx_code = """
  export const x = fns[0](arg)

  Is \{fns[0](arg)} so?

  <Note onClick=\{() => fns[0](arg)}>
      ```
      [a](a.md)
      ```
      ![p](~)
  </Note>
  """

test "MDX's JavaScript and fences stay as they're written" {
  with_server(() => {
    admin = log_in("admin")
    expect upload(admin, [("g/x.mdx", mdx_code.replace("~", "p.png"))]).status() == 201
    expect carry_out(admin, [("g/", "h/")]).int_at("links_to_repair") == 1
    expect text_of(admin, "h/x.mdx") == mdx_code.replace("~", "../g/p.png")
  })
}

test "a placeholder in a srcset stays whole, and the set's other links are repaired" {
  with_server(() => {
    admin = log_in("admin")
    middle = `{{ url_for('static', filename='a.png') }} 2x, <?= thumb($a->b, 200) ?> 3x`
    expect upload(admin, [("g/a.html", "<img srcset=\"a.png 1x, {middle}, d.png 4x\">")]).status()
      == 201
    expect carry_out(admin, [("g/", "h/")]).int_at("links_to_repair") == 2
    expect text_of(admin, "h/a.html") == "<img srcset=\"../g/a.png 1x, {middle}, ../g/d.png 4x\">"
  })
}

fn refresh_to(address: Str) -> Text { "<meta http-equiv=\"refresh\" content=\"0; url={address}\">" }

test "a meta refresh's escaped quotes are quotes, and keep their spelling" {
  with_server(() => {
    admin = log_in("admin")
    (near, far) = (refresh_to("&#39;new.html&#39;"), refresh_to("&quot;https://example.com/&quot;"))
    expect upload(admin, [("g/new.html", ""), ("g/old.html", near), ("g/out.html", far)]).status()
      == 201
    _ = carry_out(admin, [("g/", "h/")])
    expect everything(admin) == ["h/new.html: ", "h/old.html: {near}", "h/out.html: {far}"]
    _ = carry_out(admin, [("h/new.html", "x/new.html")])
    expect text_of(admin, "h/old.html") == refresh_to("&#39;../x/new.html&#39;")
  })
}

fn drawing(style: Str, icons: Str) -> Text {
  "<?xml-stylesheet href=\"{style}\"?><svg xmlns:ns1=\"http://www.w3.org/1999/xlink\">"
    + "<use ns1:href=\"{icons}#x\" v-bind:href=\"icons.svg\"/></svg>"
}

test "a drawing's style sheet is repaired, and so is a link by any prefix for XLink" {
  with_server(() => {
    admin = log_in("admin")
    text = drawing("s.css", "icons.svg")
    expect upload(admin, [("icons.svg", ""), ("s.css", ""), ("a.svg", text)]).status() == 201
    _ = carry_out(admin, [("icons.svg", "art/icons.svg"), ("s.css", "css/s.css")])
    expect text_of(admin, "a.svg") == drawing("css/s.css", "art/icons.svg")
  })
}

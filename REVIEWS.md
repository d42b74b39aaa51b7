# Reviews

## 2027-01-07, at c9b6edd

All of this was run against the built server.

- **Moves, pages, undos and redirects:** about 11,000 random plans and undos, with odd names, bases,
  short links and edited pages. Each was checked for its steps, tree, pages, links and redirects.
  Nothing was wrong.
- **Finding links:** 12,000 random documents were compared with rustdoc's CommonMark parser. They agreed,
  leaving aside a tab before `>`, which rustdoc misreads, and a picture in a picture's alt text. 228,000
  jumbles of markup caused no panic. Hand-written MDX, Quarto, Jekyll and HTML found the bugs below.
- **The server:** a stranger, a writer, a removed member, eight acceptances at once, a retry across a
  restart, kills during an acceptance, and a second server on the same data. Nothing was wrong. A data
  file that's cut short stops the next start, or after a crash is trimmed, with a line in the log.
- **Size:** slow/extremes.py passes. 60 plans in a row, of 20,000 moves each, didn't slow the server.

### Bugs, worst first, all since fixed

The first two follow from NOTES.md's "Markdown is CommonMark", but break SPEC.md's promises in files
whose endings README.md lists. In all three the plan is `ready`, and accepting it gets 200.

**1. A move rewrites formulas, and an undo doesn't restore them.**
- Input: g/a.qmd is `$$\mathcal{L}[f](s)$$`. Rename `g/` to `h/`. The same happens in a .md file, and to
  `$E[X](t)$`.
- Right: the text stays the same. Quarto and GitHub show a formula there, and SPEC.md says that text
  outside the links stays exactly the same.
- Got: `$$\mathcal{L}[f](../g/s)$$`. After an undo it's still `(../g/s)`.

**2. In MDX, a move silently breaks links inside components, and rewrites code.**
- Input: setup.md is stored, and a.mdx has either of these. Rename setup.md to install.md.

  ```
  <Tabs>
    <TabItem value="a">

      See [setup](setup.md).

    </TabItem>
  </Tabs>
  ```

  ```
  <Note>
  See [setup](setup.md).
  </Note>
  ```
- Right: `[setup](install.md)`. MDX has no indented code, and reads a component's content as Markdown,
  so the link worked. SPEC.md says that it reaches the same document afterward, and README.md doesn't
  list it among the links that aren't seen.
- Got: it still says `setup.md`. `links_to_repair` is 0, and the plan's links list nothing.
- Also, g/x.mdx is `export const x = fns[0](arg)`. Renaming `g/` to `h/` makes that `fns[0](../g/arg)`,
  though README.md says that code and scripts are left alone.

**3. A `<meta>` redirect whose quotes are escaped is destroyed.**
- Input: g/new.html is stored, and g/old.html is
  `<meta http-equiv="refresh" content="0; url=&#39;new.html&#39;">`, as an HTML escaper writes it.
  Rename `g/` to `h/`.
- Right: the text stays the same. A browser reads that as `url='new.html'`, and both files moved
  together. README.md lists such redirects among the links that are repaired.
- Got: `content="0; url=../g/%27new.html%27"`, which leads nowhere. `&#x27;` and `&quot;` do the same.
  So does a redirect to another site: `url=&#39;https://example.com/&#39;` became
  `url=../g/%27https%3A/example.com/%27`.

### For the owner to decide

Each of these follows README.md or NOTES.md, or isn't covered by them, but could hurt a user.

- **An undo can remove a page that its preview didn't list.** Rename a.md to b.md with pages, and then
  the page a.md to old/a.md. Store i.md as `[x](old/a.md)`, and stage the first plan's undo, whose
  `removed_pages` is `[]`. Edit the link out of i.md, and accept. old/a.md is deleted, and the reply
  doesn't say so. NOTES.md lets that list change without making the undo stale, but the ticket says
  "just the pages that the preview lists". Only an unedited page is lost.
- **An undo deletes pages that were moved on purpose,** which is NOTES.md's second open question.
  Rename `g/` to `m/` with pages, then `g/` to `old/`, and undo the first. old/ is gone, with no redirect.
- **A change of case can cost another document its page.** With pages, rename Guides/a.md to
  guides/a.md and Guides/b.md to ref/b.md. Neither gets one, and the preview doesn't say why.
- **Some links that work on a host count as broken, and don't follow their target.** They are
  `[e](examples/)` to a folder with no index page, `[s](setup)` to setup.mdx, and `[d](d/)` to
  d/index.mdx. The plan's links do list them as `broken`.
- **More links go unseen than README.md says.** When their targets move, these are neither repaired
  nor listed: `[a](my file.md)`, Jekyll's `[b]({% link b.md %})`, Quarto's `{{< include b.md >}}`, MDX's
  `import` and `<Link to>`, and a link in a MyST `{note}` fence.
- **More text is taken for a broken link than a writer would expect.** Moving its file from g/ to h/
  turns `<code>h[0](event)</code>` in Markdown into `h[0](../g/event)`, and `href="%PUBLIC_URL%/f.ico"`
  into `../g/%25PUBLIC_URL%25/f.ico`.
- **Plain text can be changed.** g/a.txt is `h[0](event)`. Rename it to g/sub/a.md and undo that, and
  it's `h[0](sub/event)`. If instead g/event.md is renamed to g/e.md, it's `h[0](e)`.
- **Two gaps that you've settled do harm, as expected.** Front matter's `pattern: "^v[0-9](alpha|beta)$"`
  became `"^v[0-9](../g/alpha%7Cbeta)$"`. Links in reStructuredText, CSS and wiki brackets broke unlisted.

## 2027-01-07, a second review, at 9ba45eb

The code is the same as above, so those bugs stand. This looked elsewhere, again in the built server.

- **Patterns and counters:** 4,800 random plans agreed with Python's regular expressions on their moves,
  `matches` and status. The steps of 1,366 of them were replayed on a real disk, and overwrote nothing.
- **Real documents:** 6,497 files from the documentation of Rust, Go, Node and others were all moved, and
  moved back. By Python's parser, all 110,419 working links in their HTML and SVG reached the same
  documents after the move. Hand-written templates and SVG found the bugs below.
- **Upgrades:** 75 random histories were saved by builds of 84e798c, e268a10 and ba61ac4. This release kept
  their texts and versions, gave the right redirects, and accepted each undo that was `ready`.
- **The server:** odd names and JSON, a reused idempotency key, password changes, a removed member's name
  given to a newcomer, paging through 450 plans, and an acceptance with no room to save. Nothing was wrong.
- **Size:** full trees of the longest paths in Korean, Greek and quotes, withdrawing the largest plan,
  eight large previews at once, and reads and edits during an acceptance. Nothing was wrong.

### Bugs, worst first, both since fixed

In both the plan is `ready`, and accepting it gets 200.

**1. A move destroys a placeholder in `srcset` if it has a comma, and an undo doesn't restore it.**
- Input: g/a.html is `<img srcset="{{ url_for('static', filename='a.png') }} 2x">`. Rename `g/` to `h/`.
- Right: the text stays the same, as it does when that placeholder is in `src`. README.md says that a
  broken link that holds `{` or `<` stays as written, and SPEC.md that text outside the links does.
- Got: `{{ url_for('static', ../g/filename%3D%27a.png%27%29 }} 2x`, which Jinja refuses as a syntax error.
  The same happens to Sphinx's `{{ pathto('a.png', 1) }}`, to `<?= thumb($a, 200) ?>`, and in a .md file
  to Liquid's `{{ '/a.png' | replace: '.png', '@2x.png' }}`.

**2. In SVG, a move silently breaks a link whose prefix isn't `xlink`, and a link to a style sheet.**
- Input: icons.svg is stored, and a.svg is this, which is how Python's ElementTree saves an `xlink:href`.
  Rename icons.svg to art/icons.svg.

  ```
  <ns0:svg xmlns:ns0="http://www.w3.org/2000/svg" xmlns:ns1="http://www.w3.org/1999/xlink"><ns0:use ns1:href="icons.svg#x" /></ns0:svg>
  ```
- Right: `ns1:href="art/icons.svg#x"`. In XML that's the same attribute as `xlink:href`, which is
  repaired. Missing it follows from README.md's reading .svg as HTML, but SPEC.md says that the link
  reaches the same document afterward, and README.md doesn't list it among the links that aren't seen.
- Got: it still says `icons.svg#x`, and the plan's links don't list it.
- Also, a.svg begins with `<?xml-stylesheet href="s.css"?>`. Renaming the stored s.css to css/s.css leaves
  that as it is, and `links_to_repair` is 0.

### For the owner to decide

Each of these follows README.md or NOTES.md, or isn't covered by them, but could hurt a user.

- **An undo can break a picture, if the plan changed an ending to or from .txt.** g/a.md is `![p](p.png)`,
  and the picture isn't stored. Rename it to a.txt and undo that, and g/a.md is `![p](g/p.png)`. The other
  way round, g/a.txt to a.md and back, gives `![p](../p.png)`.
- **One line can hide the reference definitions under it.** `[s]: s.md` is neither repaired nor listed if
  it comes straight after Jekyll's `[home]: {{ site.url }}/`, MkDocs' `*[API]: An interface`, or the `+++`
  that ends Hugo's front matter. CommonMark reads it as text there.
- **More links that work on a host count as broken, and don't follow their target.** They are `s` to
  s.html, `q.html` to q.qmd, `r/index.html` to r/README.md, and `r/` to r/readme.md. The plan's links do
  list them as `broken`.
- **A picture's link can be taken for a short link.** `![p](p.png)` names a picture that isn't stored, and
  p.png.md describes it. Rename p.png.md to about.md, and the link is `![p](about)`.
- **PHP in a .html file can be rewritten,** once its block has had a `>`. Moving
  `<?php if ($a->b) { echo '<a href="' . $url . '">'; } ?>` from g/ to h/ gives
  `href="../g/%27%20.%20%24url%20.%20%27"`.
- **A writer's uploads can stop everyone's plans.** Store 24 pages that each have a base of 500 names of 500
  bytes, and 19,999 `<a href=x>`. Staging the rename of one unrelated file then got 503 after 2 minutes.
  No real page is like that, and NOTES.md trusts writers, but it speaks only of a plan that's slow itself.

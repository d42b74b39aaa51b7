# Bulk Folder Reorganizer

This is an HTTP service for a team that wants to reorganize its documentation without breaking the
links in it. It stores the team's text documents. A writer stages a plan, which is a list of rename
patterns, and reads a preview of what it would do. When a maintainer accepts the plan, the documents
move and the links between them are rewritten, all in one step.

## A first reorganization

Build the server and start it. The two `ADMIN_` settings create the first member.

    stet build
    ADMIN_NAME=admin ADMIN_PASSWORD='a long password' tmp/main

It listens on 127.0.0.1:8080 and saves its data in data/, unless `HOST`, `PORT` or `DATA` says
otherwise. Run the rest in a second shell, with bash, curl and jq. A line that begins with `#>` shows what
the command above it prints.

    # Log in.
    TOKEN=$(curl -s 127.0.0.1:8080/login --json '{"name":"admin","password":"a long password"}' | jq -r .token)
    api() { curl -s -H "Authorization: Bearer $TOKEN" "127.0.0.1:8080$@"; echo; }

    # Upload two documents that link to each other.
    api /documents --json '{"documents": [
      {"path": "README.md", "text": "Start with [setup](guides/setup.md#linux)."},
      {"path": "guides/setup.md", "text": "Back [home](../README.md)."}]}'
    #> {"documents":[{"id":1,"path":"README.md"},{"id":2,"path":"guides/setup.md"}]}

    # Stage a plan. Nothing moves yet.
    PLAN=$(api /plans --json '{"renames": [{"from": "guides/{name}.md", "to": "manual/en/{#:2}-{name}.md"}]}' | jq -r .id)

    # Read its preview.
    api /plans/$PLAN | jq -c '{status, moves, links_to_repair}'
    #> {"status":"ready","moves":[{"id":2,"from":"guides/setup.md","to":"manual/en/01-setup.md"}],"links_to_repair":2}

    # Accept it. The document moves, and both links are repaired.
    api /plans/$PLAN/accept -X POST
    #> {"map":{"guides/setup.md":"manual/en/01-setup.md"}}
    api '/document?path=README.md' | jq -r .text
    #> Start with [setup](manual/en/01-setup.md#linux).

Before you use it on real documents, read [Known limits](#known-limits). To see how far you can rely
on it, read [What's proved, and what's only tested](#whats-proved-and-whats-only-tested).

## Renames

Each rename has a pattern in `from`, and the new path in `to`.

| In `from` | It captures | In `to` | It writes |
|-|-|-|-|
| `{name}` | part of one name | `{name}` | what was captured |
| `{name:digits}` | digits | `{name:lower}`, `{name:upper}` | the same, in that case |
| `{name:path}` | anything, even slashes | `{#}`, `{#:3}` | a counter, as 1 or as 001 |

- `from` has to match a whole path, in its exact case. A capture is never empty, and takes as little
  as it can. Write `{{` and `}}` for braces.
- If both end in a slash, as in `old/` to `new/old/`, the folder moves with all that's in it. A `to`
  of `/` is the top of the tree.
- All of a plan's renames happen at once, and a document follows the first that matches it. So `a` to
  `b` with `b` to `a` is a swap.
- A counter numbers what its rename matches in order of path, with 2 before 10. A rename may set the
  counter's `start` and `step`, and set `count_per_folder` to begin again in each folder.

## Previews

A preview shows a plan against the tree as it is now. It lists the plan's `moves`, says how many
documents each rename `matches`, and has one of four values in `status`.

- A `ready` plan can be accepted. Its `links_to_repair` is how many links would be rewritten.
- A `blocked` plan has `conflicts`, each with a `reason`. Two names that collide give `same_path`,
  `letter_case` or `file_and_folder`. A folder that would go into itself gives `inside_itself`, a new
  path that isn't allowed gives `invalid_path`, and going over a limit gives `too_large`. If a document
  would have other links afterward, as it may under a new ending, the reason is `links_would_change`.
- A `stale` plan has to be staged again, because the tree has changed so that its renames no longer
  come to the same moves. Editing a document doesn't make a plan stale, since links are repaired as
  they are when the plan is accepted.
- An `accepted` plan is kept as the record of what moved.

`GET /plans/:id/tree` shows the tree that would result, and `GET /plans/:id/links` lists each link that
would be repaired or is already broken.

## Links

The ending of a document's name says how it's read, whatever the letter case.

| Ending | It's read as |
|-|-|
| .md, .markdown, .qmd, .rmd | Markdown |
| .mdx | Markdown, with MDX's elements and JavaScript |
| .html, .htm, .xhtml, .svg | HTML |
| .txt, or a name with no dot | Markdown, though it may be plain text |
| Any other | text that has no links |

The server repairs Markdown's links, images and reference definitions, and the HTML attributes that hold
addresses, such as `href`, `src` and `srcset`. It leaves code, scripts, styles and comments alone.

A link reaches the document that it names. If it names a folder, it reaches the folder's index, which is
the first that the folder has of index.md, README.md and index.html. Failing those, the short links `x`
and `x.html`, with no final slash, reach x.md. A repair keeps that short form if it reaches the right
document, and otherwise gives the full name.

A link that reaches no stored document is *broken*, even if it's to a picture that you keep elsewhere.
If it's relative, it's rewritten as needed to name the same place after a move. Only stored documents
move, so a folder's rename doesn't move that place. Some broken links may not be addresses at all, and
stay as they're written. [Fine points](#fine-points) says which.

## Redirects

A *redirect* is the server's record of where an old path leads today. The examples from here on
continue the first one.

    api /redirects
    #> {"redirects":[{"from":"guides/setup.md","to":"manual/en/01-setup.md"}],"next":null}
    api '/document?path=guides/setup.md'
    #> {"error":"moved","message":"The document has moved.","to":"manual/en/01-setup.md"}

Every accepted plan, including an undo, leaves a redirect `from` each path that a document moves away
from. It leads `to` the present path of the document that last did so, in the order of acceptance. A
path has no redirect while a document is stored at exactly that path, or if the document that last left
it has been deleted.

`GET /document` answers such a path with 404, as above. No edit, deletion or link follows a redirect, and
an old path is free for uploads and moves.

## Undo

An undo is a plan that takes an accepted one back. It has a preview, a maintainer has to accept it, and
it can be undone in its turn.

    UNDO=$(api /plans/$PLAN/undo -X POST | jq -r .id)
    api /plans/$UNDO/accept -X POST
    #> {"map":{"manual/en/01-setup.md":"guides/setup.md"}}

An undo goes by document, and not by path. Each document that the plan moved, and that's now at the path
that the plan gave it, returns to the path that it had just before. No other document moves. The preview
lists the plan's other documents in `skipped`, each with the `path` that the plan gave it and a `reason`
of `moved` or `deleted`. Edits are kept, and links are repaired as in any plan, so a link needn't get its
old spelling back.

## "Moved" pages

Some hosts can't serve redirects. For their readers, a plan with `"leave_pages": true` leaves a *"moved"
page* at each old path. That's a one-line document that links to the new path.

    PLAN=$(api /plans --json '{"renames": [{"from": "guides/", "to": "manual/"}], "leave_pages": true}' | jq -r .id)
    api /plans/$PLAN/accept -X POST
    #> {"map":{"guides/setup.md":"manual/setup.md"}}
    api '/document?path=guides/setup.md' | jq -r .text
    #> This page has [moved](../manual/setup.md).

An old path gets a "moved" page if it ends in .md, .markdown, .mdx, .qmd or .rmd, in any case. It gets
none if that would collide with a document's new path, as in a swap or a change of case. A `ready`
preview lists these paths in `new_pages`. Once it's left, the page is a document like any other. Later
plans repair its link, and its path has no redirect while it's there.

An undo leaves no "moved" pages, and takes away those that its plan left for the documents that it brings
back. If the plan asked for them, the undo's `ready` preview lists their present paths in `removed_pages`.
A link to such a page then reaches the document that's back in its place. **A "moved" page that a member
has edited stays,** so at its old path it blocks the undo until it's moved or deleted.

## Members and routes

A server has one team, whose members all share its tree. A `writer` edits documents and stages plans. A
`maintainer` or an `admin` also accepts plans, including their own, and adds and removes members. Every
route but `POST /login` and `GET /healthz` needs a member's token. An error looks like
`{"error": "code", "message": "…"}`.

| Route | What it does |
|-|-|
| `POST /login` `{name, password}`, `POST /logout` | They begin and end a session. |
| `POST /password` `{old_password, new_password}` | It changes your password. |
| `GET /members` | It lists the team. |
| `POST /members` `{name, password, role}`, `DELETE /members/:id` | A maintainer adds or removes a member. |
| `POST /documents` `{documents: [{path, text}]}` | It adds all of the documents, or none if one collides. |
| `GET /documents` | It lists the tree. |
| `GET /document?path=` | It returns a document's `text` and `version`, or says where it has `moved`. |
| `GET /document/links?path=` | It lists a document's links, and the document that each reaches. |
| `PUT /document?path=` `{version, text}`, `DELETE /document?path=&version=` | They edit or delete a document, unless it has changed or moved since that version. |
| `POST /plans` `{renames: [{from, to}], leave_pages}` | It stages a plan, and returns its preview. `leave_pages` is false if it's left out. |
| `GET /plans?from=&limit=` | It lists plans, newest first. The `limit` is 1 to 200, and 50 if it's left out. |
| `GET /plans/:id` | It returns a plan's preview. |
| `GET /plans/:id/tree` | It shows the resulting tree, with where each moved document `was`. |
| `GET /plans/:id/links` | It lists each document's `repairs`, and its links that are already `broken`. |
| `POST /plans/:id/accept` | A maintainer accepts a plan, and gets the `map` from old paths to new. |
| `DELETE /plans/:id` | Its author or a maintainer withdraws a plan. |
| `POST /plans/:id/undo` | It stages an undo, and returns its preview. |
| `GET /redirects?from=&limit=` | It lists redirects. The `limit` is 1 to 10,000, and 1,000 if it's left out. |

To get more of a list, pass its reply's `next` as `from`. A `from` gets 400 unless it's empty or is a
`next` from the same list.

You can safely retry a write to documents or plans under an `idempotency-key` header. If the first reply
was too large to keep, the retry gets 409 `already_done`, and `GET /plans/:id` has an accepted plan's moves.

## Known limits

**Some links aren't seen,** so a move can break them without listing them.
- The server finds no links in reStructuredText, AsciiDoc, CSS, scripts, `srcdoc` or wiki brackets.
- It misses `[a](my file.md)`, Jekyll's `[b]({% link b.md %})`, Quarto's `{{< include b.md >}}`, MDX's
  `import` and `<Link to>`, and a link in a MyST `{note}` fence.
- It misses a definition such as `[s]: s.md` straight under a line that CommonMark reads as text, such as
  Jekyll's `[home]: {{ site.url }}/`, MkDocs' `*[API]: An interface` or Hugo's `+++`.

**Some links that work on a host count as broken.** They're listed, but don't follow their documents.
Examples are `examples/` to a folder with no index, `s` to s.mdx or s.html, `q.html` to q.qmd, `d/` to
d/index.mdx or d/readme.md, and `r/index.html` to r/README.md.

**Some text is taken for a link,** so a move can rewrite it, and an undo may not restore it.
- That happens to `<code>h[0](event)</code>` in Markdown, to `href="%PUBLIC_URL%/f.ico"`, and to a tag
  in a block of PHP, once that block has had a `>`.
- Front matter is read as Markdown, so it happens to `pattern: "^v[0-9](alpha|beta)$"` too.
- In a .txt file, `h[0](event)` is rewritten if event.md is stored and moves.
- If p.png isn't stored and p.png.md is, `![p](p.png)` is taken for a short link, and follows p.png.md.

**Undoing a change of ending to or from .txt can break a link or change plain text,** since broken links
are rewritten in just one direction. If g/a.md becomes a.txt and comes back, `![p](p.png)` ends as
`![p](g/p.png)`.

**"Moved" pages can be missing, or go unexpectedly.**
- A change of case can cost other documents theirs, and the preview doesn't say why. If Guides/a.md
  becomes guides/a.md and Guides/b.md becomes ref/b.md, neither gets one.
- An undo takes away an unedited one even if a later plan moved it on purpose, unless a link reaches it.
  No redirect is left for it.
- If that link is edited out after the undo's preview, the undo takes away a page that the preview
  didn't list, and its reply doesn't say so.

**Writers are trusted with the server's time.** Nothing limits how often they stage plans, and one that's
built to be slow keeps a core busy for 2 minutes before it's refused. Uploads can make everyone's plans
that slow, as 24 HTML documents did that each had a 250 KB `<base href>` and 20,000 links.

## Sizes and upgrades

The tree holds 20,000 documents, with 500,000 links of 24 MiB in all, and 256 MiB of other text. A
document has at most 1 MiB and 20,000 links, and a path has at most 512 bytes and 32 levels. An upload
is at most 8 MiB. A plan has at most 1,000 renames, and a member has at most 20 open plans.

Moving every document of a full tree took 6 to 8 seconds, or 20 with the longest paths, and under 700 MB
of memory. Other writes wait meanwhile. Leaving 10,000 "moved" pages, or taking them away, took under a
second, or 4 seconds with the longest paths. Old paths are kept for good, in memory.

Back the data up before an upgrade, since an older release may refuse what a newer one saves. Each start
reads every document again. That took 1 to 4 seconds for a full tree, or up to 17 when an older release
had misread all of it. Undo and redirects also work for the plans that an older release accepted, and
finding 200,000 old paths in those took under a second, once.

## What's proved, and what's only tested

`stet prove` checks the proofs, which hold for every input, and `stet test --scripts` runs the tests.

The proofs are about the links that the server finds. **Finding links is only tested.** A link that's
missed can break in a move, and text that's mistaken for a link can be rewritten, as
[Known limits](#known-limits) shows. The proofs also take the store's word for how its tables behave, and
say nothing of a request that panics, which saves nothing.

**This is proved of accepting a plan,** including an undo.
- It works only for a maintainer, and only once. A refusal leaves the tree as it was.
- It makes just the moves that were staged, and changes no text outside the links.
- Every link that worked reaches the same document afterward, even if it's short or is followed from an
  HTML `<base>`. A link to a "moved" page that's taken away reaches the document that the page was left for.
- A broken link names the same place afterward, and is only rewritten if it has to be. The exceptions
  are those that [Fine points](#fine-points) says stay as written, and they do.
- Those two rules rest on a definition of where a link leads that's apart from the code that repairs it.
  Undoing Markdown's and HTML's escapes, spotting a base, a placeholder or a formula, and reading a
  name's ending are only tested.
- No two documents end at one path, with one as a folder of the other, or under names that differ
  only in case. Which names those are is proved for ASCII, and only tested for the rest of Unicode.
- No folder's rename leaves a document deeper inside that same folder. Matching a pattern is only
  tested, and so is catching a folder that's spelled in another case, as in `a/` to `A/b/`.
- An undo puts back each document that's where its plan put it, and moves no other.
- Each path that a document leaves is recorded as that document's, and no other path's record changes.
- It adds and removes just the "moved" pages that a preview would list at that moment, and loses no other
  document.
- It adds a "moved" page only if the plan asked for them and isn't an undo. Each is at a path that a
  document left, and its one link reaches that document. The wording, and that none is left out, are only
  tested.
- It removes a "moved" page only in an undo, and only one that's recorded as unedited, and as left by the
  undone plan for a document that comes back. Keeping that record, and that no such page is left behind,
  are only tested.
- A maintainer's acceptance of an open plan is refused just when the plan is found to be stale or its
  preview has a conflict. That no good plan is called stale or given a conflict is only tested.

**This is proved of every route,** and is checked again as each change is saved.
- Only a maintainer accepts a plan. A plan's renames, moves and `undoes` never change, and an accepted
  plan is never altered or withdrawn.
- No document moves unless a plan is accepted, and accepting one changes no text outside the links.
- No change gives two documents exactly the same path.
- Once an older release's plans are recorded, only accepting a plan changes which document last left a path.

**This is proved of some smaller parts.**
- Dividing a document into its links and the text around them loses no byte.
- Repairing a link leaves it as it is if it still reaches its document.
- Looking up a path's redirect finds one just when no document is stored there and the one that's recorded
  for it still exists. It leads to that document's present path.

**This is checked at run time,** so that a mistake saves nothing.
- A document that's rewritten, or whose new ending has it read another way, is read again. It has to
  have just the repaired links, and the same text around them. Given that check, it's proved that
  accepting a plan leaves the stored links those of the text, if they were before.
- A new "moved" page is read like an upload, and has to have just the link that was meant.
- No change leaves two names that collide. For a plan that's a second opinion, which shares only
  case-folding with the planner. An upload is refused by the same search that this check makes.
- A change that accepts a plan makes and records just its moves, and keeps every link, whichever route
  made it. It adds and removes no document but a "moved" page that the plan may.

**Everything else is only tested.**
- Tests show that an upload or an edit stores the links of the text that was sent, and that a start finds
  again those that an older release stored. test/older_data.py starts on data that two of those really saved.
- They cover patterns, counters and the order of a preview's steps, and show that a repaired link keeps its
  style and its short form, and takes the shortest way.
- They show that a preview says what accepting then does, and that a plan is saved whole or not at all
  through races, crashes and disk faults.
- They cover an undo's `skipped`, the "moved" pages in a blocked plan's tree, the order of redirects, a
  list's `from` and `next`, and the order in which an older release is taken to have accepted its plans.
- They cover sign-in, roles and the size limits. test/full_tree.py, test/many_redirects.py,
  test/many_pages.py and slow/extremes.py run the largest inputs through the built server.

Matching, collisions, steps and whole reorganizations are compared with plain models, which cover
Markdown, HTML, bases, short links, links to folders and broken links. Undos and redirects are compared
with a log of every move, and "moved" pages with a model of their own. test/python_reading.py has Python's
own HTML parser, URL rules and Unicode tables judge the built server. Formulas, MDX, placeholders in a
`srcset`, escaped values and XML's prefixes are tested by moving generated texts, whose every byte is then
checked. No other Markdown or MDX parser is compared.

## Fine points

NOTES.md has the rules that are finer still.

### What else counts as a link

A form's `action` is a link, and so is the address in a meta refresh, which is
`<meta http-equiv="refresh">`. So are the `href` of `<?xml-stylesheet?>`, and one whose prefix is `xlink`
or is bound to XLink's namespace anywhere in the document. A Markdown document's links may be in a
definition list, or in an element with a `markdown` attribute other than "0".

In a .mdx document, every element's content is Markdown, with or without blank lines, and an indent never
makes code. Square brackets make no link in JavaScript. That's what stands between braces, or a block that
begins with `import ` or `export `, up to the next blank line.

An HTML document's first `<base href>` is followed as a browser follows it. This *base* is repaired like
any link, and the document's other links are followed, and written, from where it leads. If it names
another site, the document has no links here.

### Broken links

A broken link keeps its place even above the top of the tree. If it has to change, it's rewritten by the
shortest way, and is then in `repairs` and `links_to_repair` as well as in `broken`. It stays as written
in these cases.

- Its document's name ends in .txt, or has no dot, before the move.
- It may be a *placeholder* for a site's generator, because it holds `{`, `<` or a line break, or begins
  with `@`, `~` or `$`. In a `srcset`, a placeholder runs from `{` to its matching `}`, from `<?` to `?>`,
  or from `<%` to `%>`, and its commas and spaces divide nothing.
- Its document's base is left as a placeholder.
- It's in a *formula*, such as `$L[f](s)$`, though a link there that reaches a document is still repaired.
  In Markdown, a formula runs from `$$` to the next `$$`, or from a `$` with no space after it to the next
  `$`, if that has no space before it. It holds no blank line. A dollar sign that's escaped, or in code,
  doesn't count.

### Undos, redirects and "moved" pages

- An undo's preview has the other plan's id in `undoes`, and its `renames` and `matches` are empty. It's
  `stale` when asking again would come to other moves, and it's never `inside_itself`.
- Asking to undo an open plan gets 409 `not_accepted`. If nothing would move, the answer is 409
  `nothing_to_undo`.
- Redirects are listed in the order of `GET /documents`, and then by their bytes.
- A "moved" page's text is `This page has [moved](LINK).` and a newline, where LINK is the shortest way to
  the document's full new name.
- `new_pages` is in the order of the moves. Those pages are in the plan's tree, with no `id` or `was`, but
  not in `moves`, `steps`, the `map` or `links_to_repair`.
- Links follow their documents, and never stop at a new "moved" page. So if g/index.md becomes g/README.md
  and leaves one, a link to `g/` is repaired.
- "Moved" pages count toward the tree's limits, and a plan is blocked as `too_large` if they don't fit.

### Mirroring a plan on a disk

A `ready` preview's `steps` put the moves in an order that never lands on a name in use, provided that you
remove each folder as it empties. Its `swaps` are the documents that need a temporary name for that. Remove
the `removed_pages` before the steps, and write the `new_pages` after them.

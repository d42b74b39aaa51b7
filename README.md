# Bulk Folder Reorganizer

An HTTP service that keeps a team's text documents, renames and moves them in bulk, and repairs the
links between them. A writer stages a plan of rename patterns and gets a preview. A maintainer
accepts it, and then all the files move and all the links are rewritten in one step. A plan can be
undone, and each old path says where its document is today, by a redirect or a "moved" page.

## Running it

    stet build
    ADMIN_NAME=admin ADMIN_PASSWORD='a long password' tmp/main

It listens on 127.0.0.1:8080 and saves in data/, unless `HOST`, `PORT` or `DATA` says otherwise.
The two `ADMIN_` settings create the first member. In another shell:

    TOKEN=$(curl -s 127.0.0.1:8080/login --json '{"name":"admin","password":"a long password"}' | jq -r .token)
    api() { curl -s -H "Authorization: Bearer $TOKEN" "127.0.0.1:8080$@"; }

    api /documents --json '{"documents": [
      {"path": "README.md", "text": "Start with [setup](guides/setup.md#linux)."},
      {"path": "guides/setup.md", "text": "Back [home](../README.md)."}]}'

    PLAN=$(api /plans --json '{"renames": [{"from": "guides/{name}.md", "to": "manual/en/{#:2}-{name}.md"}]}' | jq -r .id)
    api /plans/$PLAN/tree
    api /plans/$PLAN/accept -X POST                 # {"map":{"guides/setup.md":"manual/en/01-setup.md"}}
    api '/document?path=README.md' | jq -r .text    # Start with [setup](manual/en/01-setup.md#linux).

    api /redirects    # {"redirects":[{"from":"guides/setup.md","to":"manual/en/01-setup.md"}],"next":null}
    api '/document?path=guides/setup.md'            # 404 {"error":"moved",…,"to":"manual/en/01-setup.md"}

    UNDO=$(api /plans/$PLAN/undo -X POST | jq -r .id)
    api /plans/$UNDO/accept -X POST                 # {"map":{"manual/en/01-setup.md":"guides/setup.md"}}

    PLAN=$(api /plans --json '{"renames": [{"from": "guides/", "to": "manual/"}], "leave_pages": true}' | jq -r .id)
    api /plans/$PLAN/accept -X POST
    api '/document?path=guides/setup.md' | jq -r .text    # This page has [moved](../manual/setup.md).

## Routes

Every route but login and `GET /healthz` needs a member's token. Errors look like
`{"error": "code", "message": "…"}`. A write to documents or plans can be retried safely under an
`idempotency-key` header. If its reply was too large to keep, the retry gets 409 `already_done`, and
`GET /plans/:id` has an accepted plan's moves. A list's `from` is empty for the first page, and gets 400
if it's anything but that or a `next` from the same list.

| Route | What it does |
|-|-|
| `POST /login` `{name, password}`, `POST /logout` | Begins and ends a session |
| `POST /password` `{old_password, new_password}` | Changes your password |
| `GET /members` | Lists the team |
| `POST /members` `{name, password, role}`, `DELETE /members/:id` | For maintainers. The roles are `writer`, `maintainer` and `admin` |
| `POST /documents` `{documents: [{path, text}]}` | Adds all of them, or none if one collides |
| `GET /documents` | Lists the tree |
| `GET /document?path=` | Returns a document's `text` and `version`, or says where it has `moved` |
| `GET /document/links?path=` | Lists its links, and the document that each reaches |
| `PUT /document?path=` `{version, text}`, `DELETE /document?path=&version=` | Edits or deletes it, unless it has changed or moved since that version |
| `POST /plans` `{renames: [{from, to}], leave_pages}` | Stages a plan, and returns its preview. `leave_pages` is false if it's left out |
| `GET /plans?from=&limit=` | Lists plans, newest first. Pass a page's `next` as `from` |
| `GET /plans/:id` | Previews a plan against the tree as it is now |
| `GET /plans/:id/tree` | Shows the resulting tree, with where each moved document `was` |
| `GET /plans/:id/links` | Lists the links that it would repair, and those that are already broken |
| `POST /plans/:id/accept` | For maintainers. Carries it out, and returns the `map` from old paths to new |
| `DELETE /plans/:id` | For its author or a maintainer. Withdraws it |
| `POST /plans/:id/undo` | Stages a plan that takes an accepted one back, and returns its preview |
| `GET /redirects?from=&limit=` | Lists old paths, and where each leads today. Pass a page's `next` as `from` |

## Renames

| In `from` | Captures | In `to` | Writes |
|-|-|-|-|
| `{name}` | part of one name | `{name}` | what was captured |
| `{name:digits}` | digits | `{name:lower}`, `{name:upper}` | the same, in that case |
| `{name:path}` | anything, even slashes | `{#}`, `{#:3}` | a counter, as 1 or as 001 |

- `from` has to match a whole path, in its exact case. A capture is never empty, and takes as little
  as it can. Write `{{` and `}}` for braces.
- If both end in a slash, as in `old/` to `new/old/`, the folder moves with all that's in it. A `to`
  of `/` is the top of the tree.
- All of a plan's renames happen at once, and a document follows the first that matches it. So `a` to
  `b` with `b` to `a` is a swap.
- A counter numbers what its rename matches in order of path, with 2 before 10. A rename may set its
  `start` and `step`, and `count_per_folder` to begin again in each folder.

## Previews

A preview has the plan's `moves`, how many documents each rename `matches`, and a `status`:

- `ready`: its `steps` put the moves in an order that never lands on a name in use, for anyone who
  mirrors the tree on a disk and removes each folder as it empties. Its `swaps` are the documents that
  need a temporary name for that.
- `blocked`: each of its `conflicts` has a `reason`. That's `same_path`, `letter_case` or
  `file_and_folder` for a collision, or else `inside_itself`, `invalid_path`, `too_large` or
  `links_would_change` (as when a new ending would give a document other links, or none).
- `stale`: the tree has changed so that the renames no longer come to the same moves. Stage them again.
- `accepted`: it's kept as the record of what moved.

## Undo

An undo goes by document, and not by path. Each document that the plan moved, and that's now at the path
that the plan gave it, returns to the path that it had just before. No other document moves. The plan's
other documents are in the preview's `skipped`, each with the `path` that the plan gave it and a `reason`
of `moved` or `deleted`. Edits are kept, and links are repaired as they are when the undo is accepted, so
a link needn't get its old spelling back.

An undo has `undoes`, the other plan's id, and its `renames` and `matches` are empty. It's `stale` when
asking again would come to other moves, and it's never `inside_itself`. Otherwise it's a plan like any
other, which a maintainer has to accept, and which can be undone in its turn. Asking to undo an open plan
gets 409 `not_accepted`, and if nothing would move, the answer is 409 `nothing_to_undo`.

## Redirects

A redirect is `from` a path that an accepted plan or undo moved a document away from, `to` today's path of
the document that last did so, in the order of acceptance. A path has none while a document is stored at
exactly that path, or if the document that last left it has been deleted. They're listed in the order of
`GET /documents`, and then by their bytes. A page's `limit` is 1 to 10,000, or 1,000 if it's left out.

`GET /document` answers such a path with 404, `"error": "moved"` and the `to`. No edit, deletion or link
follows a redirect, and an old path is free for uploads and moves.

Undo and redirects also work for the plans that an older release accepted.

## "Moved" pages

For readers on a host that can't serve redirects, a plan with `"leave_pages": true` leaves a page at each
old path that ends in .md, .markdown, .mdx, .qmd or .rmd, in any case. Its text is
`This page has [moved](LINK).` and a newline, where LINK is the shortest way to the document's full new name.

- The `ready` preview lists them in `new_pages`, in the order of the moves. They're in the plan's tree,
  with no `id` or `was`, but not in `moves`, `steps`, the `map` or `links_to_repair`.
- A path gets no page if that would collide with a document's new path, as in a swap or a change of case.
- Links follow their documents, and never stop at a new page. So if g/index.md becomes g/README.md and
  leaves a page, a link to `g/` is repaired.
- Pages count toward the tree's limits, and a plan whose pages don't fit is blocked as `too_large`.
- From then on a page is a document like any other. Later plans repair its link, and its path has no
  redirect while it's there.

An undo leaves no pages, and takes away those that its plan left for the documents that it brings back.
If the plan asked for pages, the undo's `ready` preview lists their present paths in `removed_pages`. A
link to such a page then reaches the document that's back in its place. **A page that a member has edited
stays,** so at its old path it blocks the undo until it's moved or deleted. A page that has been moved
stays if a link reaches it. To mirror a plan on a disk, remove `removed_pages` before the `steps`, and
write `new_pages` after them.

## Links

A document is read by the ending of its name, whatever the letter case.

| Ending | Read as |
|-|-|
| .md, .markdown, .qmd, .rmd | Markdown |
| .mdx | Markdown, with MDX's elements and JavaScript |
| .html, .htm, .xhtml, .svg | HTML |
| .txt, or a name with no dot | Markdown, but if it has such a name before a move, its broken links stay as written |
| Any other | Text that has no links |

The links that are repaired are Markdown's links, images and reference definitions, HTML's attributes
that hold addresses, such as `href`, `src`, `srcset` and a form's `action`, and a redirect by
`<meta http-equiv="refresh">`. So are the `href` of `<?xml-stylesheet?>`, and one whose prefix is `xlink` or
is bound to XLink's namespace anywhere in the document. A Markdown document's links may be in a definition
list, or in an element with a `markdown` attribute other than "0". Code, scripts, styles and comments are
left alone.

In a .mdx document, every element's content is Markdown, with or without blank lines, and an indent never
makes code. Square brackets make no link in JavaScript. That's what stands between braces, or a block that
begins with `import ` or `export `, up to the next blank line.

A link reaches the document that it names, or else the index page of the folder that it names. Failing
those, `x` or `x.html` with no final slash reaches x.md. A repair keeps that short form if it reaches the
right document, and otherwise gives the full name.

A link that reaches no stored document, such as one to a picture that's kept elsewhere, is listed as
`broken`. If it's relative, it names the same place after a move, even above the top of the tree. Only
stored documents move, so a folder's rename doesn't move that place. If the link has to change, it's
rewritten by the shortest way, and is also in `repairs` and `links_to_repair`. But if it holds `{`, `<`
or a line break, or begins with `@`, `~` or `$`, it may be a placeholder, and stays as written. In a
`srcset`, a placeholder runs from `{` to its matching `}`, from `<?` to `?>`, or from `<%` to `%>`, and its
commas and spaces divide nothing.

A broken link in a formula, such as `$L[f](s)$`, stays as written too, but one that reaches a document is
still repaired. In Markdown, a formula runs from `$$` to the next `$$`, or from a `$` with no space after it
to the next `$`, if that has no space before it. It holds no blank line. A dollar sign that's escaped, or
in code, doesn't count.

An HTML document's first `<base href>` is followed as a browser follows it. The base is repaired like any
link, and the page's other links are followed, and written, from where it leads. If it names another
site, the page has no links here. If it's left as a placeholder, so are the page's other broken links.

**Links in reStructuredText, AsciiDoc, CSS, scripts, `srcdoc` and wiki brackets aren't seen,** so a move
can break them without listing them.

## Limits

The tree holds 20,000 documents, with 500,000 links of 24 MiB in all, and 256 MiB of other text. A
document has at most 1 MiB and 20,000 links, and a path 512 bytes and 32 levels. An upload is at most
8 MiB. A plan has at most 1,000 renames, and a member 20 open plans.

Moving every document of a full tree took 6 to 8 seconds, or 20 with the longest paths, and under 700 MB
of memory. Other writes wait meanwhile. Each start reads every document again, which took 1 to 4 seconds
for a full tree, or up to 17 when an older release had misread all of it. Old paths are kept for good,
in memory. Finding the 200,000 in an older release's plans took under a second, once. Back the data up
before an upgrade, since an older release refuses what this one saves. Leaving 10,000 pages, or taking
them away, took under a second, or 4 seconds with the longest paths.

## What's proved, and what's only checked or tested

The proofs are about the links that the server finds, and "prose" below is all the rest of a text.
**Finding links is only tested.** A link that's missed can break in a move, and text that's mistaken for
one, such as `<code>h[0](event)</code>`, can be rewritten. REVIEWS.md has the known cases.

**Proved of accepting a plan,** or an undo
- It works only for a maintainer, and only once. A refusal leaves the tree as it was.
- It makes just the moves that were staged, and changes no prose.
- It adds and removes just the pages that a preview would list at that moment, and loses no other
  document. An undo's earlier preview may have listed other pages to remove.
- It adds a page only if the plan asked for pages and isn't an undo. Each is at a path that a document
  left, and its one link reaches that document. A page's wording, and that none is left out, are only
  tested.
- It removes a page only in an undo, and only one that's recorded as unedited, and as left by the undone
  plan for a document that comes back. Keeping that record, and that no such page is left behind, are
  only tested.
- Every link that worked reaches the same document afterward, by a short form or a base too. A link to a
  page that's taken away reaches the document that the page was left for.
- A broken link names the same place afterward, and is only rewritten if it has to be. The exceptions
  are those that "Links" says stay as written, and they do.
- Those two rules rest on a definition of where a link leads that's apart from the code that repairs it.
  Undoing Markdown's and HTML's escapes, spotting a base, a placeholder or a formula, and reading a
  name's ending are only tested.
- No two documents end at one path, with one as a folder of the other, or under names that differ
  only in case. Which names those are is proved for ASCII, and only tested for the rest of Unicode.
- No folder's rename leaves a document deeper inside that same folder. Matching a pattern is only
  tested, and so is catching a folder that's spelled in another case, as in `a/` to `A/b/`.
- An undo puts back each document that's where its plan put it, and moves no other.
- Each path that a document leaves is recorded as that document's, and no other path's record changes.
- A maintainer's acceptance of an open plan is refused just when the plan is found to be stale or its
  preview has a conflict. That no good plan is called stale or given a conflict is only tested.

**Proved of every route,** and checked again as each change is saved
- Only a maintainer accepts a plan. A plan's renames, moves and `undoes` never change, and an accepted
  plan is never altered or withdrawn.
- No document moves unless a plan is accepted, and accepting one changes no document's prose.
- No change gives two documents exactly the same path.
- Once an older release's plans are recorded, only accepting a plan changes who last left a path.

**Proved of the parts**
- Dividing a text into its links and the prose around them loses no byte.
- Repairing a link leaves it as it is if it still reaches its document.
- Looking up a path's redirect finds one just when no document is stored there and the one that's recorded
  for it still exists. It leads to that document's present path.

The proofs take the store's word for how its tables behave, and say nothing of a request that panics,
which saves nothing.

**Checked at run time,** so that a mistake saves nothing
- A document that's rewritten, or whose new ending has it read another way, is read again, and has to
  have the same prose and just the repaired links. Given that check, it's proved that accepting a plan
  leaves the stored links those of the text, if they were before.
- A new page's text is read like an upload's, and has to have just the link that was meant.
- No change leaves two names that collide. For a plan that's a second opinion, which shares only
  case-folding with the planner. An upload is refused by the same search that this check makes.
- A change that accepts a plan makes and records just its moves, and keeps every link, whichever route
  made it. It adds and removes no document but a page that the plan may.

**Only tested**
- That an upload or an edit stores the links of the text that was sent, and that a start finds again
  those that an older release stored.
- Patterns, counters and the order of a preview's steps, and that a repaired link keeps its style and
  its short form, and takes the shortest way.
- That a preview shows what accepting then does, and that a plan is saved whole or not at all through
  races, crashes and disk faults.
- An undo's `skipped`, the pages in a blocked plan's tree, the order of redirects, paging through a list,
  and working out the order in which an older release accepted its plans (see NOTES.md).
  test/older_data.py starts on data that two of those really saved.
- Sign-in, roles and the limits. test/full_tree.py, test/many_redirects.py, test/many_pages.py and
  slow/extremes.py run the largest inputs through the built server.

Matching, collisions, steps and whole reorganizations are compared with plain models, which cover
Markdown, HTML pages, bases, short links, links to folders and broken links. Undos and redirects are
compared with a log of every move, and "moved" pages with a model of their own. test/python_reading.py
has Python's own HTML parser, URL rules and Unicode tables judge the built server. Formulas, MDX,
placeholders in a `srcset`, escaped values and XML's prefixes are tested by moving generated texts, whose
every byte is then checked. No other Markdown or MDX parser is compared.

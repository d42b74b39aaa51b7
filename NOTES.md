# Notes

## Open questions
None.

## What must always hold
1. Every link that worked before a move, by a short form or a base too, reaches the same document
   afterward. If that's a "moved" page which an undo takes away, it reaches the page's own document.
2. No file is overwritten or lost by a move.
3. No two names in the tree differ only in letter case, whether they name files or folders.
4. Text outside the links stays exactly the same.
5. Nothing moves until a maintainer accepts, and then just what was previewed moves, all of it, once.
6. A folder is never moved inside itself.
7. A relative link to something that isn't stored leads to the same place afterward, unless it or its
   base may be a placeholder, or it's in a formula, a .txt file or one whose name has no dot.
8. An accepted undo puts every document that it doesn't skip back where it was before the plan, moves no
   other, and loses no edit. Every rule that holds for a plan holds for an undo.
9. A redirect leads in one step to the stored document that last moved away from that path, and never
   hides a stored document.
10. When a "moved" page is left, its link reaches the document that moved away from its path.
11. Accepting adds and removes no document but the "moved" pages that a preview would list at that moment,
    in the same step as the moves. A plan adds them only if it asks to, and an undo removes only its plan's
    unedited ones. An earlier preview's `removed_pages` may differ, and that doesn't make the undo stale.

## Other rules

### Names and renames
- A path has no empty, `.` or `..` name, no backslash and no control character.
- Names also collide if they differ only in how an accent is encoded. Case is Unicode's, so ß is ss,
  but the Turkish dotless ı is neither i nor I.
- A collision is never resolved by making up a name. The writer changes the renames, as by a counter.
- A folder exists only while a document is in it. One that moves onto another merges with it, unless
  two documents collide.
- Only a folder's rename can be inside itself, and its `to` is a place in the resulting tree. So
  `a/{rest:path}` to `a/b/{rest}` is allowed, and so is `a/` to `b/a/` with `b/` to `a/b/`.
- If a folder's rename matches several folders above a document, the outermost one moves.
- A counter takes names that have the same number, such as `01` and `1`, in order of spelling.

### Following and repairing a link
- A link is followed as on a disk, once its escapes are undone, and a leading slash is the top of the
  tree. So `%2F` is a slash, two slashes inside a path count as one, and a link that climbs above the top
  reaches no document.
- A link's letter case has to match, in a short form too. `x.html` reaches x.md sooner than x.html.md.
- A repaired link keeps its query, its fragment and any leading `/` or `./`. A link to a folder stays
  one while its document is that folder's index. Odd characters are percent-encoded.
- Only a link's path can make it a placeholder, so the path in `../a.png?v={{version}}` is rewritten.
- A broken link that would come to begin with `@` or `~` gets a `./`, so that the next move doesn't
  take it for a placeholder.
- A base that ends in `.` or `..` gets a final slash if it comes to end in a name.
- If a placeholder base comes to lead above the tree, its links to documents get a leading `/`.

### Reading HTML
- As in SVG and XHTML, a tag that ends in `/>` is empty, a CDATA section is text, and a prefix's letter
  case has to match its binding's.
- In a `srcset`, a `{`, `<?` or `<%` that its tag doesn't close begins no placeholder.
- In a meta refresh or a `srcset`, an escaped quote, comma, space or the like counts as that character, and
  keeps its spelling.
- `<?xml-stylesheet?>` is followed from a document's base, like its other links. In Markdown it's a link
  only in a block of HTML.

### Reading Markdown and MDX
- Markdown is CommonMark, with GitHub's tables and footnotes and MkDocs' admonitions, tabs and
  definition lists.
- In Markdown a base is only another link, so a document with one can't change to or from HTML.
- In an element that holds Markdown, an indent counts from the element's tag, and `<pre>` is always
  code. Lines that are indented as code straight under a tag are HTML, or Markdown if it holds a span.
  A block of HTML inside the element, as `<figcaption>` is, needs a `markdown` attribute of its own.
- A block of HTML doesn't end inside a comment, a script or the like, even at a `</pre>`. One of those
  that's never closed hides only the rest of its block.
- A link is in a formula if its address begins there. Formulas are found from left to right, a tab or a
  line break is a space, and a `$$` that isn't closed begins none.
- For a dollar sign, code includes `<code>`, `<pre>`, scripts, styles, comments, and MDX's tags and
  JavaScript.
- In MDX, an `import` or an `export` counts only at the very start of a line, and not inside a paragraph
  or a table. A blank line between its braces doesn't end it.
- In MDX, a brace doesn't count if it's escaped, in code, never closed, or in a JavaScript string or comment.
- A tag in MDX's JavaScript has its links, unless it's in a comment or in backticks.
- In MDX even `<pre>` holds Markdown, and a line that has only tags and JavaScript ends a paragraph.

### Undos, redirects and "moved" pages
- An undo's moves are in the order of the plan's. A document that moved away and came back isn't skipped.
  A reason in `skipped` may change between previews without making the undo stale.
- A plan may have several open undos. Accepting one makes the others stale.
- Only `GET /document` says `moved`. For an old path, `GET /document/links` answers `not_found`.
- A "moved" page is edited once a member saves another text in it, until they save the text that a plan
  would leave there. A plan's repair isn't an edit. An upload is never a plan's page, whatever it says.

### Members, deletions and upgrades
- Nobody signs up. A maintainer adds members in roles up to their own, and removes those below it.
  A removed member's documents and plans stay.
- Deleting a document is allowed even if others link to it.
- If the links that a new release finds take the tree over a limit, nothing is lost, but uploads and edits
  are refused until it's back under.
- An older release's plans count as accepted in the order of their times, to the millisecond, and then of
  staging, unless a document's own moves show otherwise.

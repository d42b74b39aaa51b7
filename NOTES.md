# Notes

## Open questions
- **Which markup do the documents use?** The spec only says "text files". A file named .html, .htm
  or .xhtml is read as HTML, and any other as Markdown. Links in reStructuredText, AsciiDoc or wiki
  brackets aren't seen, so they aren't repaired.
- **Is there one team, or several?** One server keeps one tree, which all its members share.

## What must always hold
1. Every link that worked before a move reaches the same document afterward.
2. No file is overwritten or lost by a move.
3. No two names in the tree differ only in letter case, whether they name files or folders.
4. Text outside the links stays exactly the same.
5. Nothing moves until a maintainer accepts, and then just what was previewed moves, all of it, once.
6. A folder is never moved inside itself.

# Bulk Folder Reorganizer

An HTTP service that keeps a team's text documents, renames and moves them in bulk, and repairs the
links between them. A writer stages a plan of rename patterns and gets a preview. A maintainer
accepts it, and then all the files move and all the links are rewritten in one step.

## Running it

    stet build
    ADMIN_NAME=admin ADMIN_PASSWORD='a long password' tmp/main

It listens on 127.0.0.1:8080 and saves in data/, unless `HOST`, `PORT` or `DATA` says otherwise.
The two `ADMIN_` settings create the first member. In another shell:

    TOKEN=$(curl -s 127.0.0.1:8080/login --json '{"name":"admin","password":"a long password"}' | jq -r .token)
    api() { curl -s -H "Authorization: Bearer $TOKEN" "127.0.0.1:8080$@"; }

    api /documents --json '{"documents": [
      {"path": "README.md", "text": "Start with [setup](guides/setup.md#linux)."},
      {"path": "guides/setup.md", "text": "Back [home](../README.md)."}]}'

    PLAN=$(api /plans --json '{"renames": [{"from": "guides/{name}.md", "to": "manual/en/{#:2}-{name}.md"}]}' | jq -r .id)
    api /plans/$PLAN/tree
    api /plans/$PLAN/accept -X POST                 # {"map":{"guides/setup.md":"manual/en/01-setup.md"}}
    api '/document?path=README.md' | jq -r .text    # Start with [setup](manual/en/01-setup.md#linux).

## Routes

Every route but login and `GET /healthz` needs a member's token. Errors look like
`{"error": "code", "message": "…"}`. A write to documents or plans can be retried safely under an
`idempotency-key` header.

| Route | What it does |
|-|-|
| `POST /login` `{name, password}`, `POST /logout` | Begins and ends a session |
| `POST /password` `{old_password, new_password}` | Changes your password |
| `GET /members` | Lists the team |
| `POST /members` `{name, password, role}`, `DELETE /members/:id` | For maintainers. The roles are `writer`, `maintainer` and `admin` |
| `POST /documents` `{documents: [{path, text}]}` | Adds all of them, or none if one collides |
| `GET /documents` | Lists the tree |
| `GET /document?path=` | Returns a document's `text` and `version` |
| `GET /document/links?path=` | Lists its links, and the document that each reaches |
| `PUT /document?path=` `{version, text}`, `DELETE /document?path=&version=` | Edits or deletes it, unless it has changed or moved since that version |
| `POST /plans` `{renames: [{from, to}]}` | Stages a plan, and returns its preview |
| `GET /plans?from=&limit=` | Lists plans, newest first. Pass a page's `next` as `from` |
| `GET /plans/:id` | Previews a plan against the tree as it is now |
| `GET /plans/:id/tree` | Shows the resulting tree, with where each moved document `was` |
| `GET /plans/:id/links` | Lists the links that it would repair, and those that are already broken |
| `POST /plans/:id/accept` | For maintainers. Carries it out, and returns the `map` from old paths to new |
| `DELETE /plans/:id` | For its author or a maintainer. Withdraws it |

## Renames

| In `from` | Captures | In `to` | Writes |
|-|-|-|-|
| `{name}` | part of one name | `{name}` | what was captured |
| `{name:digits}` | digits | `{name:lower}`, `{name:upper}` | the same, in that case |
| `{name:path}` | anything, even slashes | `{#}`, `{#:3}` | a counter, as 1 or as 001 |

- `from` has to match a whole path, in its exact case. A capture is never empty, and takes as little
  as it can. Write `{{` and `}}` for braces.
- If both end in a slash, as in `old/` to `new/old/`, the folder moves with all that's in it. A `to`
  of `/` is the top of the tree.
- All of a plan's renames happen at once, and a document follows the first that matches it. So `a` to
  `b` with `b` to `a` is a swap.
- A counter numbers what its rename matches in order of path, with 2 before 10. A rename may set its
  `start` and `step`, and `count_per_folder` to begin again in each folder.

## Previews

A preview has the plan's `moves`, how many documents each rename `matches`, and a `status`:

- `ready`: its `steps` put the moves in an order that never lands on a name in use, for anyone who
  mirrors the tree on a disk. Its `swaps` are the documents that need a temporary name for that.
- `blocked`: each of its `conflicts` has a `reason`. That's `same_path`, `letter_case` or
  `file_and_folder` for a collision, or else `inside_itself`, `invalid_path`, `too_large` or
  `links_would_change` (as when a new name would turn Markdown into HTML).
- `stale`: the tree has changed so that the renames no longer come to the same moves. Stage them again.
- `accepted`: it's kept as the record of what moved.

The links that are repaired are Markdown's links, images and reference definitions, and HTML's `href`,
`src`, `srcset`, `poster` and `data`. Code and comments are left alone.

## Limits

The tree holds 20,000 documents, with 500,000 links of 24 MiB in all, and 256 MiB of other text. A
document has at most 1 MiB and 20,000 links, and a path 512 bytes and 32 levels. An upload is at most
8 MiB. A plan has at most 1,000 renames, and a member 20 open plans.

Moving every document of a full tree took about 4 seconds, or 17 with the longest paths, and under
700 MB of memory. Other writes wait meanwhile.

## What's proved, and what's only checked or tested

**Proved**
- Accepting a plan works only for a maintainer, and only if it hasn't been accepted. It makes just the
  moves that were staged, and loses no document. A refusal leaves the tree as it was.
- Dividing a text into its links and the prose around them loses no byte, and accepting a plan changes
  no prose. Telling links from prose is only tested.
- Repairing a link leaves it as it is if it's broken, or if it still reaches its document.

**Checked at run time,** so that a mistake saves nothing
- Every link that was found, and that worked, reaches the same document after a move. That's checked
  as each link is repaired, and again for the whole tree before the change is saved.
- A rewritten document is read again, and has to have the same prose and just the repaired links.
- No change leaves two names that collide, moves a document without an accepted plan, or alters an
  accepted plan.

**Only tested**
- Finding links and working out what they reach, and which names count as colliding.
- Patterns, counters, folders moved inside themselves, and the order of a preview's steps. Matching,
  collisions, steps and whole reorganizations are compared with plain models.
- That a plan without conflicts is accepted, and is saved whole or not at all through races, crashes
  and disk faults.
- Sign-in, roles and the limits. test/full_tree.py and slow/extremes.py run the largest inputs through
  the built server.

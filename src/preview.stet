// Works out all that a set of moves would do to the tree, without changing it.
import ./conflict { Conflict }
import ./content { Content }
import ./quota
import ./rehearsal { Schedule }
import ./renames { Proposal }
import ./repair { Relocation }
import ./tree { Relinked, Tree }

// The schedule and the links are only filled in if there are no conflicts.
pub data Preview {
  conflicts: List<Conflict>,
  schedule: Schedule = Schedule {},
  relinked: List<Relinked> = [],
}

pub fn of(tree: Tree, proposal: Proposal) -> Preview {
  claim if result.conflicts.is_empty() { proposal.conflicts.is_empty() }
  claim if result.conflicts.is_empty() {
    every moved: Tree {
      if moved.is_after(proposal.moves, tree) { moved.layout.has_no_collision() }
    }
  }

  (after, collisions) = rehearsal.place(tree.layout, proposal.moves)
  if not proposal.conflicts.is_empty() or not collisions.is_empty() {
    return Preview { conflicts: proposal.conflicts + collisions }
  }

  moved = renames.path_map(proposal.moves)
  (relinked, conflicts) = relink(tree, Relocation(tree.layout.all_paths(), moved))
  if not conflicts.is_empty() { return Preview { conflicts } }
  Preview { conflicts, schedule: rehearsal.schedule(tree.layout, after, proposal.moves), relinked }
}

// A document that stays where it is may link to one that moves, so every one is looked at.
fn relink(tree: Tree, relocation: Relocation) -> (List<Relinked>, List<Conflict>) {
  var relinked = List<Relinked>(), conflicts = List<Conflict>(), link_bytes = 0
  for (id, path) in tree.layout.paths.all().to_list() {
    to = relocation.new_path(path)
    old_links = tree.links_of(id)
    links = old_links.map(written => relocation.repair(written, path))
    link_bytes += quota.link_bytes(links)
    if link_bytes > quota.tree_limit.link_bytes {
      conflicts.push(Conflict { reason: :too_large, path, to })
      break
    }

    if links == old_links and content.is_html(to) == content.is_html(path) { continue }

    body = Content { prose: tree.prose_of(id), links }
    if not quota.usage_of(body).fits_in_document() {
      conflicts.push(Conflict { reason: :too_large, path, to })
    } else if not reads_back(body, to) {
      conflicts.push(Conflict { reason: :links_would_change, path, to })
    } else if links != old_links {
      var repaired = 0
      for i, written in links {
        if written != old_links[i] { repaired += 1 }
      }

      relinked.push(Relinked { id, links, repaired })
    }
  }

  (relinked, conflicts)
}

// Whether a reader of the new text would find just these links. That fails if a new name makes
// Markdown into HTML, or if an old address had a bracket or a quote that paired with one outside
// it.
fn reads_back(body: Content, path: Str) -> Bool { content.read(path, body.text()) == body }

// Works out all that a set of moves would do to the tree, without changing it.
part proofs/preview

import json { Json }
import ./base { origin }
import ./conflict { Conflict }
import ./content { Content }
import ./layout { DocId, Layout }
import ./link { Link }
import ./moved_pages { NewPage, RemovedPage }
import ./proposals { Proposal }
import ./quota
import ./rehearsal { Schedule }
import ./renames { Move }
import ./repair { Relocation }
import ./route { Place }
import ./tree { Relinked, Tree }

// If there are conflicts, nothing else is filled in. `kept` has the documents that stay stored, at
// their present paths.
pub data Preview {
  conflicts: List<Conflict>,
  kept: Layout = Layout {},
  schedule: Schedule = Schedule {},
  relinked: List<Relinked> = [],
  new_pages: List<NewPage> = [],
}

pub fn of(tree: Tree, proposal: Proposal) -> Preview {
  claim if result.conflicts.is_empty() { proposal.conflicts.is_empty() }
  claim proposal.leaves_pages() or result.new_pages.is_empty()
  claim every page in result.new_pages {
    page.is_true() and proposal.moves.has(page.move) and content.has_markdown_ending(page.move.from)
  }

  spec removed = proposal.removed_pages
  claim if result.conflicts.is_empty() {
    every moved: Tree {
      if moved.is_after(proposal.moves, tree, result.new_pages, removed) {
        moved.layout.has_no_collision()
          and every page in result.new_pages { moved.points_after(page.id, page.move) }
      }
    }
  }

  claim if result.conflicts.is_empty()
      and tree.layout.has_distinct_paths()
      and proposal.starts_from(tree.layout) {
    every moved: Tree {
      if moved.is_after(proposal.moves, tree, result.new_pages, removed)
          and moved.has_links(result.relinked, tree, result.new_pages, removed) {
        moved.keeps_links_of(tree, removed)
          and (moved.has_true_links() or not tree.has_true_links())
      }
    }
  }

  kept = rehearsal.without(proposal.removed_pages, tree.layout)
  (after, collisions) = rehearsal.place(kept, proposal.moves)
  if not proposal.conflicts.is_empty() or not collisions.is_empty() {
    return Preview { conflicts: proposal.conflicts + collisions }
  }

  new_pages = if proposal.leaves_pages() {
    rehearsal.pages_beside(after, collisions, proposal.moves, tree.last_id)
  } else {
    List<NewPage>()
  }

  added = new_pages.map(page => page.move.from)
  relocation = Relocation(tree.layout.all_paths(), destinations(proposal), added)
  (relinked, conflicts) = relink(tree, relocation, proposal.removed_pages)
  if not conflicts.is_empty() { return Preview { conflicts } }
  if first_over_limit(tree, relinked, new_pages) is some(over) {
    return Preview { conflicts: [over] }
  }

  prove every moved: Tree {
    if moved.is_after(proposal.moves, tree, new_pages, removed) { moved.layout.has_no_collision() }
  }

  prove every moved: Tree {
    if tree.layout.has_distinct_paths()
        and proposal.starts_from(tree.layout)
        and moved.is_after(proposal.moves, tree, new_pages, removed)
        and moved.has_links(relinked, tree, new_pages, removed) {
      moved.keeps_links_of(tree, removed) and (moved.has_true_links() or not tree.has_true_links())
    }
  } by {
    follows_the_moves(relocation, proposal, new_pages, tree, moved)
    keeps_every_link(relocation, relinked, tree, moved, new_pages, removed)
    keeps_links_true(relocation, relinked, proposal, new_pages, tree, moved)
  }

  schedule = rehearsal.schedule(kept, after, proposal.moves)
  Preview { conflicts, kept, schedule, relinked, new_pages }
}

// Where the links to each path have to lead. Those to a page that's taken away go to its document.
fn destinations(proposal: Proposal) -> Map<Text, Text> {
  claim maps_just(proposal, result)

  var paths = renames.path_map(proposal.moves)
  for page in proposal.removed_pages { paths[page.path] = page.move.to }
  paths
}

// The first page that the tree has no room for, once its links are repaired.
fn first_over_limit(tree: Tree, relinked: [Relinked], pages: [NewPage]) -> Conflict? {
  if pages.is_empty() { return none }

  var usage = tree.usage
  usage.link_bytes += relinked.sum(document => tree.link_growth(document))
  for page in pages {
    usage = usage.plus(quota.usage_of(page.body))
    if not usage.fits_in_tree() {
      return Conflict { reason: :too_large, path: page.move.from, to: page.move.to }
    }
  }

  none
}

// A document that stays where it is may link to one that moves, so every one is looked at.
fn relink(
  tree: Tree,
  relocation: Relocation,
  removed: [RemovedPage],
) -> (List<Relinked>, List<Conflict>) {
  claim if result.1.is_empty() { repairs_all(relocation, result.0, tree, removed) }

  var relinked = List<Relinked>(), conflicts = List<Conflict>(), link_bytes = 0
  gone = Set.of(removed.map(page => page.id))
  rows = tree.layout.paths.all().to_list()
  for done, (id, path) in rows {
    invariant every document in relinked { repairs(relocation, tree, document.id, document.links) }
    invariant if conflicts.is_empty() {
      every i in 0..done {
        gone.has(rows[i].0) or is_seen_to(relocation, relinked, tree, rows[i].0)
      }
    }

    if gone.has(id) { continue }

    to = relocation.new_path(path)
    old_links = tree.links_of(id)
    links = relocation.repair_all(old_links, path)
    link_bytes += quota.link_bytes(links)
    if link_bytes > quota.tree_limit.link_bytes {
      conflicts.push(Conflict { reason: :too_large, path, to })
      break
    }

    repaired = repaired_among(links, old_links)
    if repaired.is_empty() and content.format_of(to) == content.format_of(path) { continue }

    body = Content { prose: tree.prose_of(id), links }
    if not quota.usage_of(body).fits_in_document() {
      conflicts.push(Conflict { reason: :too_large, path, to })
      continue
    }

    found = read_back(body, to) else {
      conflicts.push(Conflict { reason: :links_would_change, path, to })
      continue
    }

    proof keeps_same_links(relocation, old_links, path, body.links, found)

    // Even with no repair, a link may have gone in or out of a formula, and that has to be stored.
    if found != old_links { relinked.push(Relinked { id, links: found, repaired }) }
  }

  (relinked, conflicts)
}

// The positions of the links that a preview counts and lists as repairs.
fn repaired_among(links: [Link], old_links: [Link]) -> List<Size> {
  require links.size == old_links.size
  claim result.is_empty() == link.are_written_alike(old_links, links)

  var positions = List<Size>()
  for i, now in links {
    if not now.is_written_like(old_links[i]) { positions.push(i) }
  }

  positions
}

// Returns the links that a reader of the new text would find, if they're just these. That can fail
// if a new name gives it another format, or if an old address had a bracket or a quote that paired
// with one outside it. They only have to be written alike, since it's this reading that says which
// of them are now in a formula.
fn read_back(body: Content, path: Str) -> List<Link>? {
  claim if result is some(links) {
    content.is_reading(content.format_of(path), body.prose, links)
      and link.are_written_alike(links, body.links)
  }

  Content { prose, links } = content.read(path, body.text())
  if prose == body.prose and link.are_written_alike(links, body.links) { links } else { none }
}

// A new page has no id until the plan is accepted.
pub data Placed is Json { id: DocId?, path: Text, was: Text? }

// A blocked plan has a tree too, in which documents may share a path. This is apart from `of`, so
// that showing a tree needn't follow every link.
pub fn tree_after(tree: Tree, proposal: Proposal) -> List<Placed> {
  kept = rehearsal.without(proposal.removed_pages, tree.layout)
  moved = renames.path_map(proposal.moves)
  var documents = kept.paths.all().to_list().map(((id, path)) => match moved.get(path) {
    some(to) => Placed { id, path: to, was: path }
    none => Placed { id, path, was: none }
  })

  if proposal.leaves_pages() {
    (after, collisions) = rehearsal.place(kept, proposal.moves)
    for page in rehearsal.pages_beside(after, collisions, proposal.moves, tree.last_id) {
      documents.push(Placed { id: none, path: page.move.from, was: none })
    }
  }

  documents.sorted_by(placed => layout.sort_key(placed.path))
}

pub data Repair is Json { from: Text, to: Text }

// `broken` has the links that reach no document now. One that's rewritten is in `repairs` too.
pub data DocumentLinks is Json { path: Text, repairs: List<Repair> = [], broken: List<Text> = [] }

// Lists each document that has a link to repair or a broken one, in order of path.
pub fn Preview.link_report(self, tree: Tree) -> List<DocumentLinks> {
  positions = Map.of_pairs(List.filled_by(@relinked.size, at => (@relinked[at].id, at)))
  paths = tree.layout.all_paths()
  @kept.paths.all_by(it => it.key).to_list().filter_map(((id, path)) => {
    var entry = DocumentLinks { path }
    old_links = tree.links_of(id)
    if positions.get(id) is some(at) {
      Relinked { links, repaired, .. } = @relinked[at]
      entry.repairs = repaired.map(i => Repair { from: old_links[i].written, to: links[i].written })
    }

    for i, reached in base.reach_all(old_links, path, paths) {
      if reached is none { entry.broken.push(old_links[i].written) }
    }

    if entry.repairs.is_empty() and entry.broken.is_empty() { none } else { entry }
  })
}

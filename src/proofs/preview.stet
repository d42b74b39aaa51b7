part of preview

// Whether `links` are the document's own, each of them repaired.
spec fn repairs(relocation: Relocation, before: Tree, id: DocId, links: [Link]) -> Bool {
  before.layout.paths.row(id) is some(path)
    and before.links.row(id) is some(was)
    and relocation.keeps_all(was, path, links)
    and (reads_as(content.format_of(relocation.destination(path)), before, id, links)
      or links == was
        and content.format_of(relocation.destination(path)) == content.format_of(path))
}

spec fn reads_as(format: content.Format, before: Tree, id: DocId, links: [Link]) -> Bool {
  before.prose.row(id) is some(prose) and content.is_reading(format, prose, links)
}

// The document is listed, or else its links are right as they are.
spec fn is_seen_to(relocation: Relocation, relinked: [Relinked], before: Tree, id: DocId) -> Bool {
  relinked.any(document => document.id == id)
    or before.links.row(id) is some(was) and repairs(relocation, before, id, was)
}

spec fn repairs_all(
  relocation: Relocation,
  relinked: [Relinked],
  before: Tree,
  removed: [RemovedPage],
) -> Bool {
  (every document in relinked { repairs(relocation, before, document.id, document.links) })
    and every id: DocId {
      before.layout.paths.row(id) is none
        or removed.any(page => page.id == id)
        or is_seen_to(relocation, relinked, before, id)
    }
}

spec fn maps_just(proposal: Proposal, paths: Map<Text, Text>) -> Bool {
  (every move in proposal.moves { paths.has(move.from) })
    and (every page in proposal.removed_pages { paths.has(page.path) })
    and every from, to in paths {
      (any move in proposal.moves { move.from == from and move.to == to })
        or any page in proposal.removed_pages { page.path == from and page.move.to == to }
    }
}

// Whether the document is at `path`, or if it's a page that has gone, the one that it was left for.
spec fn ends_at(id: DocId, path: Str, after: Layout, removed: [RemovedPage]) -> Bool {
  if removed.any(page => page.id == id) {
    any page in removed {
      page.id == id and after.paths.row(page.move.id) is some(now) and now == path
    }
  } else {
    after.paths.row(id) is some(now) and now == path
  }
}

// Whether the relocation, which only knows paths, describes how the documents have moved.
spec fn describes(
  relocation: Relocation,
  before: Layout,
  after: Layout,
  removed: [RemovedPage],
) -> Bool {
  before.is_listed_by(relocation.before)
    and after.is_listed_by(relocation.after)
    and every id: DocId {
      if before.paths.row(id) is some(was) {
        ends_at(id, relocation.destination(was), after, removed)
      }
    }
}

proof fn follows_the_moves(
  relocation: Relocation,
  proposal: Proposal,
  added: [NewPage],
  before: Tree,
  after: Tree,
) {
  require before.layout.has_distinct_paths(), before.layout.is_listed_by(relocation.before)
  require proposal.starts_from(before.layout), maps_just(proposal, relocation.moved)
  require after.is_after(proposal.moves, before, added, proposal.removed_pages)
  require every move in proposal.moves { after.layout.paths.row(move.id) == move.to }
  require every page in added { relocation.after.has(page.move.from) }
  require every path in relocation.after {
    added.any(page => page.move.from == path)
      or any was in relocation.before { relocation.destination(was) == path }
  }

  claim describes(relocation, before.layout, after.layout, proposal.removed_pages)

  prove every id: DocId {
    if before.layout.paths.row(id) is some(was) {
      ends_at(id, relocation.destination(was), after.layout, proposal.removed_pages)
    }
  }
}

proof fn leads_by_path(
  layout: Layout,
  paths: Set<Text>,
  written: Link,
  from: Place,
  target: DocId,
) {
  require layout.is_listed_by(paths)
  claim layout.leads(written, from, target)
    == (layout.paths.row(target) is some(path) and route.reaches(written, from, paths, path))
}

proof fn keeps_one_link(
  relocation: Relocation,
  was: Link,
  from: Place,
  before: Layout,
  now: Link,
  to: Place,
  after: Layout,
  removed: [RemovedPage],
  leaves_broken: Bool,
) {
  require describes(relocation, before, after, removed),
    relocation.keeps(was, from, now, to, leaves_broken)
  claim tree.is_kept(was, from, before, now, to, after, removed, leaves_broken)

  prove every target: DocId {
    if before.leads(was, from, target) { tree.still_leads(now, to, after, target, removed) }
  } by {
    leads_by_path(before, relocation.before, was, from, target)
  }
}

proof fn keeps_one_document(
  relocation: Relocation,
  path: Str,
  was: [Link],
  before: Layout,
  now: [Link],
  after: Layout,
  removed: [RemovedPage],
) {
  require describes(relocation, before, after, removed), relocation.keeps_all(was, path, now)
  claim tree.are_kept(was, path, before, now, relocation.destination(path), after, removed)

  (new_path, leaves) = (relocation.destination(path), relocation.leaves_broken(was, path))
  prove leaves == tree.leaves_broken_links(was, path, before)
  prove every i in 0..was.size {
    (from, to) = (origin(was[i], was, path), origin(now[i], now, new_path))
    tree.is_kept(was[i], from, before, now[i], to, after, removed, leaves)
  } by {
    (start, end) = (origin(was[i], was, path), origin(now[i], now, new_path))
    keeps_one_link(relocation, was[i], start, before, now[i], end, after, removed, leaves)
  }
}

proof fn keeps_every_link(
  relocation: Relocation,
  relinked: [Relinked],
  before: Tree,
  after: Tree,
  added: [NewPage],
  removed: [RemovedPage],
) {
  require describes(relocation, before.layout, after.layout, removed)
  require every page in added { before.layout.paths.row(page.id) is none }
  require repairs_all(relocation, relinked, before, removed)
  require after.has_links(relinked, before, added, removed)
  claim after.keeps_links_of(before, removed)

  prove every id: DocId {
    if before.layout.paths.row(id) is some(path)
        and before.links.row(id) is some(was)
        and after.links.row(id) is some(now)
        and not removed.any(page => page.id == id) {
      tree.are_kept(
        was,
        path,
        before.layout,
        now,
        relocation.destination(path),
        after.layout,
        removed,
      )
    }
  } by {
    if before.layout.paths.row(id) is some(from)
        and before.links.row(id) is some(had)
        and after.links.row(id) is some(has)
        and not removed.any(page => page.id == id) {
      keeps_one_document(relocation, from, had, before.layout, has, after.layout, removed)
    }
  }
}

proof fn keeps_links_true(
  relocation: Relocation,
  relinked: [Relinked],
  proposal: Proposal,
  added: [NewPage],
  before: Tree,
  after: Tree,
) {
  spec removed = proposal.removed_pages

  require describes(relocation, before.layout, after.layout, removed)
  require after.is_after(proposal.moves, before, added, removed),
    every page in added { page.is_true() }
  require repairs_all(relocation, relinked, before, removed)
  require after.has_links(relinked, before, added, removed)

  claim if before.has_true_links() { after.has_true_links() }
}

// Whether a link is now in a formula makes no difference to where it leads.
proof fn keeps_same_links(
  relocation: Relocation,
  was: [Link],
  path: Str,
  now: [Link],
  same: [Link],
) {
  require relocation.keeps_all(was, path, now), link.are_written_alike(same, now)
  claim relocation.keeps_all(was, path, same)

  (new_path, leaves) = (relocation.destination(path), relocation.leaves_broken(was, path))
  prove same.size == was.size
  prove every i in 0..was.size {
    (from, to) = (origin(was[i], was, path), origin(same[i], same, new_path))
    relocation.keeps(was[i], from, same[i], to, leaves)
  } by {
    (start, end) = (origin(was[i], was, path), origin(now[i], now, new_path))
    prove origin(same[i], same, new_path) == end
    keeps_same_link(relocation, was[i], start, now[i], same[i], end, leaves)
  }
}

proof fn keeps_same_link(
  relocation: Relocation,
  was: Link,
  from: Place,
  now: Link,
  same: Link,
  to: Place,
  leaves_broken: Bool,
) {
  require relocation.keeps(was, from, now, to, leaves_broken), same.is_written_like(now)
  claim relocation.keeps(was, from, same, to, leaves_broken)

  prove every path: Text { route.rank(same, to, path) == route.rank(now, to, path) }
}

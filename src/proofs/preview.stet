part of preview

// Whether `links` are the document's own, each of them repaired.
spec fn repairs(relocation: Relocation, before: Tree, id: DocId, links: [Link]) -> Bool {
  before.layout.paths.row(id) is some(path)
    and before.links.row(id) is some(was)
    and relocation.keeps_all(was, path, links)
    and (reads_as(content.format_of(relocation.destination(path)), before, id, links)
      or links == was
        and content.format_of(relocation.destination(path)) == content.format_of(path))
}

spec fn reads_as(format: content.Format, before: Tree, id: DocId, links: [Link]) -> Bool {
  before.prose.row(id) is some(prose) and content.is_reading(format, prose, links)
}

// The document is listed, or else its links are right as they are.
spec fn is_seen_to(relocation: Relocation, relinked: [Relinked], before: Tree, id: DocId) -> Bool {
  relinked.any(document => document.id == id)
    or before.links.row(id) is some(was) and repairs(relocation, before, id, was)
}

spec fn repairs_all(relocation: Relocation, relinked: [Relinked], before: Tree) -> Bool {
  (every document in relinked { repairs(relocation, before, document.id, document.links) })
    and every id: DocId {
      before.layout.paths.row(id) is none or is_seen_to(relocation, relinked, before, id)
    }
}

// Whether the relocation, which only knows paths, describes how the documents have moved.
spec fn describes(relocation: Relocation, before: Layout, after: Layout) -> Bool {
  before.is_listed_by(relocation.before)
    and after.is_listed_by(relocation.after)
    and every id: DocId {
      match before.paths.row(id) {
        some(was) => after.paths.row(id) is some(now) and now == relocation.destination(was)
        none => after.paths.row(id) is none
      }
    }
}

proof fn follows_the_moves(relocation: Relocation, moves: [Move], before: Layout, after: Layout) {
  require before.has_distinct_paths(), before.is_listed_by(relocation.before)
  require every move in moves { before.paths.row(move.id) == move.from }
  require rehearsal.has_made(moves, before, after)
  require every move in moves { relocation.moved.has(move.from) }
  require every from, to in relocation.moved {
    any move in moves { move.from == from and move.to == to }
  }

  require every path in relocation.after {
    any was in relocation.before { relocation.destination(was) == path }
  }

  claim describes(relocation, before, after)

  prove every id: DocId {
    if before.paths.row(id) is some(was) {
      after.paths.row(id) is some(now) and now == relocation.destination(was)
    }
  }
}

proof fn leads_by_path(
  layout: Layout,
  paths: Set<Text>,
  written: Link,
  from: Place,
  target: DocId,
) {
  require layout.is_listed_by(paths)
  claim layout.leads(written, from, target)
    == (layout.paths.row(target) is some(path) and route.reaches(written, from, paths, path))
}

proof fn keeps_one_link(
  relocation: Relocation,
  was: Link,
  from: Place,
  before: Layout,
  now: Link,
  to: Place,
  after: Layout,
  leaves_broken: Bool,
) {
  require describes(relocation, before, after), relocation.keeps(was, from, now, to, leaves_broken)
  claim tree.is_kept(was, from, before, now, to, after, leaves_broken)

  prove every target: DocId {
    if before.leads(was, from, target) { after.leads(now, to, target) }
  } by {
    leads_by_path(before, relocation.before, was, from, target)
  }
}

proof fn keeps_one_document(
  relocation: Relocation,
  path: Str,
  was: [Link],
  before: Layout,
  now: [Link],
  after: Layout,
) {
  require describes(relocation, before, after), relocation.keeps_all(was, path, now)
  claim tree.are_kept(was, path, before, now, relocation.destination(path), after)

  (new_path, leaves) = (relocation.destination(path), relocation.leaves_broken(was, path))
  prove leaves == tree.leaves_broken_links(was, path, before)
  prove every i in 0..was.size {
    (from, to) = (origin(was[i], was, path), origin(now[i], now, new_path))
    tree.is_kept(was[i], from, before, now[i], to, after, leaves)
  } by {
    (start, end) = (origin(was[i], was, path), origin(now[i], now, new_path))
    keeps_one_link(relocation, was[i], start, before, now[i], end, after, leaves)
  }
}

proof fn keeps_every_link(relocation: Relocation, relinked: [Relinked], before: Tree, after: Tree) {
  require describes(relocation, before.layout, after.layout)
  require repairs_all(relocation, relinked, before), after.has_links(relinked, before)
  claim after.keeps_links_of(before)

  prove every id: DocId {
    if before.layout.paths.row(id) is some(path)
        and before.links.row(id) is some(was)
        and after.links.row(id) is some(now) {
      tree.are_kept(was, path, before.layout, now, relocation.destination(path), after.layout)
    }
  } by {
    if before.layout.paths.row(id) is some(from)
        and before.links.row(id) is some(had)
        and after.links.row(id) is some(has) {
      keeps_one_document(relocation, from, had, before.layout, has, after.layout)
    }
  }
}

proof fn keeps_links_true(relocation: Relocation, relinked: [Relinked], before: Tree, after: Tree) {
  require describes(relocation, before.layout, after.layout), identical(after.prose, before.prose)
  require repairs_all(relocation, relinked, before), after.has_links(relinked, before)
  claim if before.has_true_links() { after.has_true_links() }
}

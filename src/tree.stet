// The documents: where each one is, and what it says.
import codec
import error
import sha256
import server/store
import ./base { origin }
import ./content { Content }
import ./doc_path { DocPath }
import ./layout { DocId, Layout }
import ./link { Link }
import ./moved_pages { NewPage, PageRecord, RemovedPage, comes_or_goes }
import ./quota { Usage }
import ./renames { Move }
import ./route { Place, folder_above }

pub type Tree {
  pub readonly layout: Layout = Layout {},
  pub readonly prose: store.Table<DocId, List<Text>> = store.Table(),
  pub readonly links: store.Table<DocId, List<Link>> = store.Table(),
  pub readonly pages: store.Table<DocId, PageRecord> = store.Table(),
  pub readonly usage: Usage = Usage {},
  pub readonly last_id: DocId = 0,
}

pub Tree is store.Tables

pub fn Tree.new() -> Tree { Tree {} }

pub fn Tree.add(edit self, path: DocPath, take body: Content) -> DocId {
  // It moves nothing, and overwrites nothing.
  claim @layout.keeps_all_of((old self).layout)
  claim if (old self).layout.has_distinct_paths() { @layout.has_distinct_paths() }

  if @layout.obstacle(path) is some(other) {
    fail error.with_sentence(error.conflict(code: "collision"), `{path} collides with {other}`, [
      ("path", path),
      ("other", other.path),
    ])
  }

  @last_id += 1
  @layout.paths.insert(@last_id, path)
  @put_content(@last_id, body)
  @last_id
}

fn Tree.put_content(edit self, id: DocId, take body: Content) {
  if not quota.usage_of(body).fits_in_document() { fail too_large() }
  @store_content(id, body)
  if not @usage.fits_in_tree() {
    fail error.conflict("The tree is at its limit.", code: "tree_full")
  }
}

fn Tree.store_content(edit self, id: DocId, take body: Content) {
  @usage = @usage.plus(quota.usage_of(body))
  Content { prose, links } = take body
  @prose.put(id, prose)
  @links.put(id, links)
}

// The documents in which another release found other links than this one does.
pub fn Tree.misread(self) -> List<DocId> {
  @layout.paths.all().keys().filter(id => @fresh_content(id) != @content(id))
}

// The text stays the same. No limit applies, since the document is already in the tree.
pub fn Tree.read_again(edit self, id: DocId) {
  @usage = @usage.minus(quota.usage_of(@content(id)))
  @store_content(id, @fresh_content(id))
}

fn Tree.fresh_content(self, id: DocId) -> Content { content.read(@layout.path(id), @text(id)) }

pub fn too_large() -> error.Error {
  error.new(413, "A document may have 1 MiB of text and 20,000 links.", code: "too_large")
}

pub fn Tree.links_of(self, id: DocId) -> List<Link> {
  @links.get(id) else panic("the id is a document's")
}

pub fn Tree.prose_of(self, id: DocId) -> List<Text> {
  @prose.get(id) else panic("the id is a document's")
}

pub fn Tree.content(self, id: DocId) -> Content {
  Content { prose: @prose_of(id), links: @links_of(id) }
}

pub fn Tree.text(self, id: DocId) -> Text { @content(id).text() }

// This changes whenever the document is edited or moved, and no two documents share one. So an edit
// that was begun before a move can't undo its repairs, or land on a document that took this path.
pub fn Tree.version(self, id: DocId) -> Text {
  codec.hex(sha256.sha256("{id}\n{@layout.path(id)}\n{@text(id)}")[..16])
}

pub fn Tree.replace_text(edit self, path: Str, version: Str, take body: Content) -> DocId {
  id = @find_version(path, version)
  @note_edit(id, body)
  @usage = @usage.minus(quota.usage_of(@content(id)))
  @put_content(id, body)
  id
}

// A page's text can't show whether a member changed its link or a plan did, so that's recorded.
fn Tree.note_edit(edit self, id: DocId, body: Content) {
  page = @pages.get(id) else return
  document = @layout.paths.get(page.document) else return  // No undo brings a deleted one back.
  if body == @content(id) { return }

  is_edited = body.text() != moved_pages.text_of(@layout.path(id), document)
  @pages.put(id, PageRecord { ..page, is_edited })
}

pub fn Tree.remove(edit self, path: Str, version: Str) { @discard(@find_version(path, version)) }

fn Tree.discard(edit self, id: DocId) {
  @usage = @usage.minus(quota.usage_of(@content(id)))
  @layout.paths.remove(id)
  @prose.remove(id)
  @links.remove(id)
  @pages.remove(id)
}

fn Tree.find_version(self, path: Str, version: Str) -> DocId {
  id = error.found(@layout.find(path))
  if @version(id) != version {
    fail error.conflict("The document has changed since you read it.", code: "outdated")
  }

  id
}

// A document's links as they're to be stored. `repaired` has the positions of those that were
// rewritten.
pub data Relinked { id: DocId, links: List<Link>, repaired: List<Size> }

// Does all that a plan's preview lists.
pub fn Tree.carry_out(
  edit self,
  plan: Str,
  moves: [Move],
  relinked: [Relinked],
  added: [NewPage],
  removed: [RemovedPage],
) {
  proved require added.is_empty() or removed.is_empty()  // An undo leaves no pages.
  claim @is_after(moves, old self, added, removed)
  claim @has_links(relinked, old self, added, removed)

  @remove_pages(removed)
  @reorganize(moves, relinked)
  @add_pages(added, plan)
}

// The moves take effect together, in one change to the store, so a swap needs no temporary name
// here.
pub fn Tree.reorganize(edit self, moves: [Move], relinked: [Relinked]) {
  claim @is_after(moves, old self, [], [])
  claim @has_links(relinked, old self, [], [])

  for move in moves {
    if not @layout.paths.has(move.id) { panic("a move is of a document") }
    @layout.paths.put(move.id, move.to)
  }

  for document in relinked {
    @usage.link_bytes += @link_growth(document)
    @links.put(document.id, document.links)
  }
}

pub fn Tree.link_growth(self, document: Relinked) -> Int {
  quota.link_bytes(document.links) - quota.link_bytes(@links_of(document.id))
}

// The plan's preview has found that there's room for them.
fn Tree.add_pages(edit self, pages: [NewPage], plan: Str) {
  claim every page in pages {
    (old self).layout.paths.row(page.id) is none and @has_page(page)
  }

  claim every id: DocId { pages.any(page => page.id == id) or @has_same(id, old self) }

  for done, page in pages {
    invariant every id: DocId {
      pages[..done].any(added => added.id == id) or @has_same(id, old self)
    }

    @layout.paths.insert(page.id, page.move.from)
    @store_content(page.id, page.body)
    @pages.insert(page.id, PageRecord { plan, document: page.move.id })
  }

  @last_id += pages.size
}

fn Tree.remove_pages(edit self, pages: [RemovedPage]) {
  claim every page in pages { @layout.paths.row(page.id) is none }
  claim every id: DocId { pages.any(page => page.id == id) or @has_same(id, old self) }

  for page in pages { @discard(page.id) }
}

// These pages have come and gone. No other document is lost or added, none has its prose touched,
// and each has followed the moves.
pub spec fn Tree.is_after(
  self,
  moves: [Move],
  before: Tree,
  added: [NewPage],
  removed: [RemovedPage],
) -> Bool {
  (every page in added { before.layout.paths.row(page.id) is none and @has_page(page) })
    and (every page in removed { @layout.paths.row(page.id) is none })
    and (every move in moves { not comes_or_goes(move.id, added, removed) })
    and every id: DocId {
      if not comes_or_goes(id, added, removed) {
        @prose.row(id) == before.prose.row(id)
          and (@layout.paths.row(id) is none) == (before.layout.paths.row(id) is none)
          and has_followed(moves, id, before.layout.paths.row(id), @layout.paths.row(id))
      }
    }
}

spec fn Tree.has_page(self, page: NewPage) -> Bool {
  @layout.paths.row(page.id) == page.move.from
    and @prose.row(page.id) == page.body.prose
    and @links.row(page.id) == page.body.links
}

spec fn Tree.has_same(self, id: DocId, before: Tree) -> Bool {
  @layout.paths.row(id) == before.layout.paths.row(id)
    and @prose.row(id) == before.prose.row(id)
    and @links.row(id) == before.links.row(id)
}

// The document `id` is at the path that the move left, and its one link reaches the moved document.
pub spec fn Tree.points_after(self, id: DocId, move: Move) -> Bool {
  @layout.paths.row(id) == move.from
    and @links.row(id) is some([onward])
    and @layout.leads(onward, folder_above(move.from), move.id)
}

// A document ends up where a move sends it, or else stays where it was.
spec fn has_followed(moves: [Move], id: DocId, was: DocPath?, now: DocPath?) -> Bool {
  if moves.any(move => move.id == id) {
    moves.any(move => move.id == id and now == move.to)
  } else {
    now == was
  }
}

// Apart from these pages, each document has the links that are listed for it, or else those that it
// had.
pub spec fn Tree.has_links(
  self,
  relinked: [Relinked],
  before: Tree,
  added: [NewPage],
  removed: [RemovedPage],
) -> Bool {
  every id: DocId {
    comes_or_goes(id, added, removed)
      or if relinked.any(document => document.id == id) {
        relinked.any(document => document.id == id and @links.row(id) == document.links)
      } else {
        @links.row(id) == before.links.row(id)
      }
  }
}

// Each document that stays has as many links as it had, and each of them is kept.
pub spec fn Tree.keeps_links_of(self, before: Tree, removed: [RemovedPage]) -> Bool {
  every id: DocId {
    if before.layout.paths.row(id) is some(path)
        and before.links.row(id) is some(was)
        and not removed.any(page => page.id == id) {
      @layout.paths.row(id) is some(new_path)
        and @links.row(id) is some(now)
        and are_kept(was, path, before.layout, now, new_path, @layout, removed)
    }
  }
}

pub spec fn are_kept(
  was: [Link],
  path: Str,
  before: Layout,
  now: [Link],
  new_path: Str,
  after: Layout,
  removed: [RemovedPage],
) -> Bool {
  opaque

  now.size == was.size and every i in 0..was.size {
    (from, to) = (origin(was[i], was, path), origin(now[i], now, new_path))
    is_kept(
      was[i],
      from,
      before,
      now[i],
      to,
      after,
      removed,
      leaves_broken_links(was, path, before),
    )
  }
}

// Whether the document may be plain text, or has a broken base that may be a placeholder.
pub spec fn leaves_broken_links(links: [Link], path: Str, before: Layout) -> Bool {
  content.may_be_plain_text(path)
    or base.base_in(links) is some(found)
      and found.may_be_placeholder()
      and every target: DocId { not before.leads(found, folder_above(path), target) }
}

// A link that worked reaches the same document, and any other keeps its place.
pub spec fn is_kept(
  was: Link,
  from: Place,
  before: Layout,
  now: Link,
  to: Place,
  after: Layout,
  removed: [RemovedPage],
  leaves_broken: Bool,
) -> Bool {
  (every target: DocId {
    if before.leads(was, from, target) { still_leads(now, to, after, target, removed) }
  })
    and (route.keeps_place(was, from, now, to, leaves_broken)
      or any target: DocId { before.leads(was, from, target) })
}

// A link to a page that has been taken away reaches the document that the page was left for.
pub spec fn still_leads(
  now: Link,
  from: Place,
  after: Layout,
  target: DocId,
  removed: [RemovedPage],
) -> Bool {
  if removed.any(page => page.id == target) {
    any page in removed { page.id == target and after.leads(now, from, page.move.id) }
  } else {
    after.leads(now, from, target)
  }
}

// Each document's stored links are the ones that a reader of its text would find.
pub spec fn Tree.has_true_links(self) -> Bool {
  every id: DocId {
    if @layout.paths.row(id) is some(path) {
      @prose.row(id) is some(prose)
        and @links.row(id) is some(links)
        and content.is_reading(content.format_of(path), prose, links)
    }
  }
}

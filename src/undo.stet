// Takes back an accepted plan's moves. It goes by each document's id, so one that has since taken a
// path that the plan gave stays where it is.
import json { Json }
import ./base
import ./layout { DocId, Layout }
import ./moved_pages { RemovedPage }
import ./renames { Move }
import ./tree { Tree }

// Sends back each document that's at the path that `made` gave it.
pub fn propose(made: [Move], layout: Layout) -> List<Move> {
  claim every back in result {
    layout.paths.row(back.id) == back.from and any move in made { reverses(back, move) }
  }

  claim every move in made {
    if layout.paths.row(move.id) == move.to {
      any back in result { reverses(back, move) }
    }
  }

  var moves = List<Move>()
  for move in made {
    if reason_to_skip(move, layout) is none {
      moves.push(Move { id: move.id, from: move.to, to: move.from })
    }
  }

  moves
}

// The pages that `plan` left for the documents that come back, in the order of their moves. One
// that's been edited stays, so that no edit is lost.
pub fn pages_to_remove(plan: Str, back: [Move], tree: Tree) -> List<RemovedPage> {
  claim every page in result {
    tree.layout.paths.row(page.id) == page.path
      and back.has(page.move)
      and may_remove(plan, page.id, page.move, tree)
  }

  unedited =
    tree.pages.all().to_list().filter(((_, page)) => page.plan == plan and not page.is_edited)
  page_of = Map.of(unedited, ((id, page)) => (page.document, id))
  pages = back.filter_map(move => {
    id = try page_of.get(move.id)
    RemovedPage { id, path: tree.layout.path(id), move }
  })

  if pages.all(page => page.path == page.move.to) { return pages }

  // Its document won't take the place of a page that has moved, so that stays if a link needs it.
  linked = linked_paths(tree)
  pages.filter(page => page.path == page.move.to or not linked.has(page.path))
}

fn linked_paths(tree: Tree) -> Set<Text> {
  var linked = Set<Text>()
  paths = tree.layout.all_paths()
  for (id, path) in tree.layout.paths.all().to_list() {
    linked.extend(base.reach_all(tree.links_of(id), path, paths).filter_map(reached => reached))
  }

  linked
}

pub type Reason = moved | deleted

// `path` is the one that the plan gave the document.
pub data Skipped is Json { path: Text, reason: Reason }

pub fn skipped(made: [Move], layout: Layout) -> List<Skipped> {
  made.filter_map(move => Skipped { path: move.to, reason: try reason_to_skip(move, layout) })
}

fn reason_to_skip(move: Move, layout: Layout) -> Reason? {
  path = layout.paths.get(move.id) else return :deleted
  if path == move.to { none } else { :moved }
}

spec fn reverses(back: Move, move: Move) -> Bool {
  back.id == move.id and back.from == move.to and back.to == move.from
}

// Whether `id` is a page that `plan` left for the move's document, and that nobody has edited.
pub spec fn may_remove(plan: Str, id: DocId, back: Move, tree: Tree) -> Bool {
  tree.pages.row(id) is some(page)
    and page.plan == plan
    and page.document == back.id
    and not page.is_edited
}

// Each document that was where `made` put it is back where that found it, and no other has moved.
pub spec fn has_taken_back(
  made: [Move],
  before: Layout,
  after: Layout,
  removed: [RemovedPage],
) -> Bool {
  every id: DocId {
    (was, now) = (before.paths.row(id), after.paths.row(id))
    if made.any(move => move.id == id and was == move.to) {
      made.any(move => move.id == id and now == move.from)
    } else {
      now == was or now is none and removed.any(page => page.id == id)
    }
  }
}

// The stored data, and the rules that every change to it has to pass. The rules compare the tables
// before and after, and share none of the planner's bookkeeping, so they also catch its mistakes.
import server/saved_state { Tx }
import server/store
import ./base
import ./content
import ./layout { DocId, Layout }
import ./plans { Details, Plans }
import ./redirects { Redirects }
import ./renames { Move }
import ./roles
import ./route
import ./tree { Tree }

pub type State { pub tree: Tree = Tree(), pub plans: Plans = Plans() }
pub State is store.Tables

pub const database = saved_state.Database<State>.new()

pub State is saved_state.Stored {
  keeps_members = true

  fn rules(before: State, after: State, edit tx: Tx) {
    // A new table won't compile until it's listed here.
    State { tree, plans: _ } = after

    tx.guard_rule("no two names collide", tree.layout.stays_free_of_clashes(before.tree.layout))

    by_maintainer = tx.keeps_rule(
      "only a maintainer accepts a plan",
      after.plans.staged.all_changes(before.plans.staged, (_, _, plan) => {
        plan?.accepted is none or roles.can_maintain(tx.role)
      }),
    )
    proved require by_maintainer

    is_final = tx.keeps_rule(
      "an accepted plan is final",
      after.plans.staged.all_old_rows(before.plans.staged, plan => plan.accepted is none),
    )
    proved require is_final

    is_as_staged =
      tx.keeps_rule("a plan stays as it was staged", keeps_details(before.plans, after.plans))
    proved require is_as_staged

    // The proof that a move keeps links starts from this.
    if not tx.skips_proof {
      proved require if before.tree.layout.has_distinct_paths() { tree.layout.has_distinct_paths() }
    }

    if not accepts_a_plan(before.plans, after.plans) {
      is_still = tx.keeps_rule(
        "nothing moves until a plan is accepted",
        has_no_moves(before.tree.layout, tree.layout),
      )
      proved require is_still

      keeps_redirects = tx.keeps_rule(
        "only an accepted plan leaves redirects",
        records_just([], before.plans.redirects, after.plans.redirects)
          or before.plans.has_unrecorded(),
      )
      proved require keeps_redirects
      return
    }

    accepted = newly_accepted(before.plans, after.plans).map(id => before.plans.details_of(id))
    moves = accepted.flat_map(plan => plan.moves)
    pages = accepted.flat_map(plan => {
      pages_left_by(plan, before.tree, tree) + pages_undone_by(plan, before.tree, tree)
    })

    tx.guard_rule(
      "just what was previewed moves",
      has_just(moves, pages, before.tree.layout, tree.layout),
    )

    keeps_prose = tx.keeps_rule(
      "a move leaves the prose alone",
      tree.prose.all_changes(before.tree.prose, (id, _, _) => {
        not (before.tree.layout.paths.has(id) and tree.layout.paths.has(id))
      }),
    )
    proved require keeps_prose

    tx.guard_rule("every link reaches the same document", keeps_links(before.tree, tree))

    tx.guard_rule(
      "just the moves leave redirects",
      records_just(moves, before.plans.redirects, after.plans.redirects),
    )
  }
}

pub proof fn new_state_has_distinct_paths() { claim State {}.tree.layout.has_distinct_paths() }

fn accepts_a_plan(before: Plans, after: Plans) -> Bool {
  not after.staged.all_changes(before.staged, (_, _, plan) => plan?.accepted is none)
}

// A plan's renames and moves are written once, and only go when the plan itself does.
fn keeps_details(before: Plans, after: Plans) -> Bool {
  after.details.all_changes(before.details, (id, was, now) => {
    (was is none and not before.staged.has(id)) or (now is none and not after.staged.has(id))
  })
}

fn newly_accepted(before: Plans, after: Plans) -> List<Text> {
  var ids = List<Text>()
  _ = after.staged.all_changes(before.staged, (id, _, plan) => {
    if plan?.accepted is not none { ids.push(id) }
    true
  })

  ids
}

fn has_no_moves(before: Layout, after: Layout) -> Bool {
  after.paths.all_changes(before.paths, (_, was, now) => was is none or now is none)
}

// The new documents that the plan may add. Each is at a path that it left, and leads to the new
// one.
fn pages_left_by(plan: Details, before: Tree, after: Tree) -> List<DocId> {
  if not plan.leaves_pages { return [] }
  paths = after.layout.all_paths()
  plan.moves.filter_map(move => {
    id = try after.layout.find(move.from)
    leads_on = base.reach_all(after.links_of(id), move.from, paths) is [some(to)] and to == move.to
    if leads_on and not before.layout.paths.has(id) { id } else { none }
  })
}

// The documents that have gone, and that an undo may take away.
fn pages_undone_by(plan: Details, before: Tree, after: Tree) -> List<DocId> {
  undone = plan.undoes else return []
  returned = Set.of(plan.moves.map(move => move.id))
  before.pages.all().to_list().filter_map(((id, page)) => {
    may_go = page.plan == undone and returned.has(page.document) and not page.is_edited
    if may_go and not after.layout.paths.has(id) { id } else { none }
  })
}

// Whether each move was made, and no other document but these pages was moved, added or removed.
fn has_just(moves: [Move], pages: [DocId], before: Layout, after: Layout) -> Bool {
  ids = Set.of(moves.map(move => move.id) + pages)
  moves.all(move => before.paths.get(move.id) == move.from and after.paths.get(move.id) == move.to)
    and after.paths.all_changes(before.paths, (id, _, _) => ids.has(id))
}

// Whether each move's old path now has its document, and no other path has changed.
fn records_just(moves: [Move], before: Redirects, after: Redirects) -> Bool {
  left = renames.path_map(moves)
  moves.all(move => after.departures.get(move.from) == move.id)
    and after.departures.all_changes(before.departures, (path, _, _) => left.has(path))
}

// Whether each link that worked reaches the document with the same id, and the rest name the
// same places or are left as they're written. Only pages may have gone.
fn keeps_links(before: Tree, after: Tree) -> Bool {
  (old_paths, new_paths) = (before.layout.all_paths(), after.layout.all_paths())
  old_ids = Map.of(before.layout.paths.all().to_list(), ((id, path)) => ("{path}", id))
  new_ids = Map.of(after.layout.paths.all().to_list(), ((id, path)) => ("{path}", id))
  for old_path, id in old_ids {
    if successor(id, before, after) != id { continue }

    new_path = after.layout.paths.get(id) else return false
    (old_links, new_links) = (before.links_of(id), after.links_of(id))
    if new_links.size != old_links.size { return false }

    (old_base, new_base) = (base.address(old_links), base.address(new_links))
    own = (route.folder_of(old_path), route.folder_of(new_path))
    based = (base.folder(old_base, own.0), base.folder(new_base, own.1))
    leaves_broken =
      content.may_be_plain_text(old_path) or base.is_unknown(old_links, own.0, old_paths)
    is_still = based.0 == based.1
    for i, was in old_links {
      now = new_links[i]
      (from, to) = if was.is_base { own } else { based }
      is_kept = match route.reach(was, from, old_paths) {
        some(target) => route.reach(now, to, new_paths) is some(reached)
          and new_ids[reached] == successor(old_ids[target], before, after)
        none if leaves_broken or was.is_left_if_broken() => now.is_written_like(was)
        none if is_still and not was.is_base => now.is_written_like(was)
        none => route.follow(now.decoded(), to) == route.follow(was.decoded(), from)
      }

      if not is_kept or now.is_base != was.is_base { return false }
    }
  }

  true
}

// A page that has gone is succeeded by the document that it was left for.
fn successor(id: DocId, before: Tree, after: Tree) -> DocId {
  if before.pages.get(id) is some(page) and not after.layout.paths.has(id) {
    page.document
  } else {
    id
  }
}

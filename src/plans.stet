// The plans that writers have staged.
import error
import json { Json }
import server/saved_state { Tx }
import server/store
import ./history
import ./layout { DocId }
import ./preview
import ./proposals { Asked, Proposal }
import ./redirects { Redirects }
import ./renames { Move, Rename, Renaming }
import ./roles
import ./tree { Tree }
import ./undo

pub const max_open_plans = 20  // for each member

pub data Acceptance is Json { by: Text, at: Moment }
pub data Plan { author: Text, staged_at: Moment, accepted: Acceptance? = none }

// What was asked for, and the moves that it came to when it was staged. This is how it's saved, so
// the fields of `Asked` are laid out as older releases had them.
pub data Details {
  renames: List<Rename>,
  moves: List<Move>,
  undoes: Text? = none,
  leaves_pages: Bool = false,
} where undoes is none or renames.is_empty()

pub fn Details.new(take proposal: Proposal) -> Details {
  Proposal { asked, moves, .. } = take proposal
  match take asked {
    :renames(renames, leaves_pages) => Details { renames, moves, leaves_pages }
    :undo(plan) => Details { renames: [], moves, undoes: plan }
  }
}

fn Details.asked(self) -> Asked {
  if @undoes is some(plan) { :undo(plan) } else { :renames(@renames, @leaves_pages) }
}

pub data PlanIndexes { open_by_author: store.Index<Text> }

pub PlanIndexes is store.Indexes<Text, Plan> {
  fn add_keys(edit self, _id: Text, plan: Plan) {
    if plan.accepted is none { @open_by_author.add(plan.author) }
  }
}

// The details may be large, so they're kept apart from what a list shows.
pub type Plans {
  pub readonly staged: store.Table<Text, Plan, store.InMemory, PlanIndexes> = store.Table(),
  pub readonly details: store.Table<Text, Details> = store.Table(),
  pub readonly redirects: Redirects = Redirects(),
}

pub Plans is store.Tables

pub fn Plans.new() -> Plans { Plans {} }

pub fn Plans.get(self, id: Str) -> Plan { error.found(@staged.get(id)) }

// An accepted plan is kept as it is, as the record of what moved.
pub fn Plans.get_open(self, id: Str) -> Plan {
  plan = @get(id)
  if plan.accepted is not none {
    fail error.conflict("The plan has been accepted.", code: "accepted")
  }

  plan
}

pub fn Plans.details_of(self, id: Str) -> Details { error.found(@details.get(id)) }

// This doesn't copy the plan's moves, so a list can afford it.
pub fn Plans.undone_by(self, id: Str) -> Text? {
  try @details.read(id, details => copy details.undoes)
}

pub fn Plans.leaves_pages(self, id: Str) -> Bool {
  @details.read(id, details => details.leaves_pages) == true
}

pub fn Plans.propose(self, asked: Asked, tree: Tree) -> Proposal {
  claim if succeeds and asked is :undo(_) { result.conflicts.is_empty() }

  match asked {
    :renames(wanted, _) => {
      Renaming { moves, conflicts, matches } = renames.propose(wanted, tree.layout)
      Proposal { asked, moves, conflicts, matches }
    }
    :undo(id) => {
      if @get(id).accepted is none {
        fail error.conflict("Only an accepted plan can be undone.", code: "not_accepted")
      }

      moves = undo.propose(@moves_made_by(id), tree.layout)
      removed_pages = undo.pages_to_remove(id, moves, tree)
      Proposal { asked, moves, removed_pages }
    }
  }
}

pub fn Plans.moves_made_by(self, id: Str) -> List<Move> {
  @details.get(id)?.moves else panic("an accepted plan is kept")
}

pub fn Plans.stage(edit self, edit tx: Tx, take details: Details) -> Text {
  if @staged.count_by(it => it.open_by_author, tx.user_id) >= max_open_plans {
    fail error.conflict(
      "You have {max_open_plans} open plans. Withdraw one.",
      code: "too_many_plans",
    )
  }

  id = tx.new_id()
  @staged.insert(id, Plan { author: tx.user_id, staged_at: tx.now })
  @details.insert(id, details)
  id
}

pub fn Plans.withdraw(edit self, tx: Tx, id: Str) {
  if @get_open(id).author != tx.user_id and not roles.can_maintain(tx.role) {
    fail error.forbidden("Only its author or a maintainer can withdraw a plan.")
  }

  @staged.remove(id)
  @details.remove(id)
}

// The claims below have a maintainer's level for themselves, and don't ask roles.stet as the code
// does. Otherwise a slip there that let writers accept plans would leave the claims true.
const maintainer_level = 1

// Returns the moves that were made. Links are repaired in the documents as they are now, so those
// may have been edited since the preview.
pub fn Plans.accept(edit self, edit tree: Tree, tx: Tx, id: Str) -> List<Move> {
  // Only a maintainer accepts a plan, and only once.
  claim if succeeds { tx.role >= maintainer_level }
  claim if succeeds { old @staged.row(id) is some(was) and was.accepted is none }
  claim if succeeds { @staged.row(id) is some(now) and now.accepted is not none }

  // The moves are those that were staged, and a refusal leaves the tree as it was.
  claim if succeeds {
    old @details.row(id) is some(staged) and result == staged.moves
  }

  claim if fails { identical(tree, old tree) }

  // Just the pages that the preview lists come and go. No other document is lost or added.
  claim if succeeds and old @details.row(id) is some(staged) {
    (old self).proposal(staged, old tree) is some(current)
      and tree.is_after(
        result,
        old tree,
        preview.of(old tree, current).new_pages,
        current.removed_pages,
      )
  }

  // Whatever is added is a page that was asked for, and its link reaches the document that left.
  claim if succeeds and old @details.row(id) is some(staged) {
    every page: DocId {
      if (old tree).layout.paths.row(page) is none and tree.layout.paths.row(page) is not none {
        staged.leaves_pages
          and staged.undoes is none
          and any move in result { tree.points_after(page, move) }
      }
    }
  }

  // Whatever goes is an unedited page, which the undone plan left for a document that comes back.
  claim if succeeds and old @details.row(id) is some(staged) {
    every page: DocId {
      if (old tree).layout.paths.row(page) is not none and tree.layout.paths.row(page) is none {
        staged.undoes is some(other)
          and any move in result { undo.may_remove(other, page, move, old tree) }
      }
    }
  }

  // No two documents end at one path, at paths that differ only in case, or one inside the other.
  claim if succeeds {
    tree.layout.has_no_collision() and tree.layout.has_distinct_paths()
  }

  // Every link that worked reaches the same document. A broken one is rewritten if it needs that to
  // name the same place, unless it's one of those that `route.keeps_place` leaves as written.
  claim if succeeds
      and (old tree).layout.has_distinct_paths()
      and old @details.row(id) is some(staged) {
    (old self).proposal(staged, old tree) is some(current)
      and tree.keeps_links_of(old tree, current.removed_pages)
  }

  // The stored links are still those of the text.
  claim if succeeds and (old tree).layout.has_distinct_paths() and (old tree).has_true_links() {
    tree.has_true_links()
  }

  // No folder is moved inside itself.
  claim if succeeds and old @details.row(id) is some(staged) {
    every move in result { not move.nests_a_folder(staged.renames) }
  }

  // An undo puts back each document that it doesn't skip, and moves no other.
  claim if succeeds and old @details.row(id) is some(staged) and staged.undoes is some(other) {
    (old self).details.row(other) is some(undone)
      and (old self).proposal(staged, old tree) is some(current)
      and undo.has_taken_back(undone.moves, (old tree).layout, tree.layout, current.removed_pages)
  }

  // Each path that a document leaves is recorded as that document's.
  claim if succeeds { @redirects.is_after(result, old @redirects) }

  // A maintainer's acceptance of an open plan is refused just when it's stale or has a conflict.
  claim if tx.role >= maintainer_level
      and old @staged.row(id) is some(was)
      and was.accepted is none
      and old @details.row(id) is some(staged) {
    succeeds
      == ((old self).proposal(staged, old tree) is some(current)
        and current.conflicts.is_empty()
        and preview.of(old tree, current).conflicts.is_empty())
  }

  if not roles.can_maintain(tx.role) {
    fail error.forbidden("Only a maintainer can accept a plan.")
  }

  plan = @get_open(id)
  proposal = @proposal(@details_of(id), tree) else fail stale()
  found = preview.of(tree, proposal)
  if not found.conflicts.is_empty() { fail blocked() }

  tree.carry_out(id, proposal.moves, found.relinked, found.new_pages, proposal.removed_pages)
  proof layout.no_collision_means_distinct(tree.layout)
  @staged.put(id, Plan { ..plan, accepted: Acceptance { by: tx.user_id, at: tx.now } })
  @redirects.record(proposal.moves)
  proposal.moves
}

// Whether an older release, which kept no redirects, accepted plans that still have none.
pub fn Plans.has_unrecorded(self) -> Bool {
  @redirects.plans_recorded < @staged.size() - @staged.all_by(it => it.open_by_author).count()
}

// Those plans, in the order that they were accepted.
pub fn Plans.unrecorded(self) -> List<Text> {
  if not @has_unrecorded() { return [] }
  accepted = @staged.all().to_list().filter_map(((id, plan)) => {
    history.Accepted { id, at: (try plan.accepted).at, moves: @moves_made_by(id) }
  })

  history.order_of(accepted)[@redirects.plans_recorded..]
}

pub fn Plans.record_older(edit self, id: Str) {
  if not @has_unrecorded() { panic("a plan is recorded just once") }
  @redirects.record(@moves_made_by(id))
}

pub fn stale() -> error.Error {
  error.conflict("The renames no longer come to the same moves. Stage them again.", code: "stale")
}

pub fn blocked() -> error.Error {
  error.conflict("The plan has conflicts, which its preview lists.", code: "blocked")
}

// Returns none if the plan is stale: asking again wouldn't come to the moves that were previewed,
// because documents have since been added, deleted or moved.
pub fn Plans.proposal(self, staged: Details, tree: Tree) -> Proposal? {
  claim if result is some(current) { current.moves == staged.moves }
  claim if result is not none {
    every move in staged.moves {
      tree.layout.paths.row(move.id) == move.from and not move.nests_a_folder(staged.renames)
    }
  }

  claim if result is some(current) {
    current.starts_from(tree.layout)
      and current.leaves_pages() == (staged.leaves_pages and staged.undoes is none)
      and every page in current.removed_pages {
        staged.undoes is some(other) and undo.may_remove(other, page.id, page.move, tree)
      }
  }

  fresh = @propose(staged.asked(), tree) catch _ {
    panic("what's asked was checked when it was staged")
  }

  if fresh.moves == staged.moves { fresh } else { none }
}

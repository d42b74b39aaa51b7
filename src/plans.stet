// The plans that writers have staged.
import error
import server/saved_state { Tx }
import server/store
import ./layout { Layout }
import ./renames { Move, Proposal, Rename }
import ./roles

pub const max_open_plans = 20  // for each member

pub data Plan { author: Text, staged_at: Moment }

// What the writer asked for, and the moves that it came to when it was staged.
pub data Details { renames: List<Rename>, moves: List<Move> }

pub data PlanIndexes { open_by_author: store.Index<Text> }

pub PlanIndexes is store.Indexes<Text, Plan> {
  fn add_keys(edit self, _id: Text, plan: Plan) { @open_by_author.add(plan.author) }
}

// The details may be large, so they're kept apart from what a list shows.
pub type Plans {
  pub readonly staged: store.Table<Text, Plan, store.InMemory, PlanIndexes> = store.Table(),
  pub readonly details: store.Table<Text, Details> = store.Table(),
}

pub Plans is store.Tables

pub fn Plans.new() -> Plans { Plans {} }

pub fn Plans.get(self, id: Str) -> Plan { error.found(@staged.get(id)) }

pub fn Plans.details_of(self, id: Str) -> Details { error.found(@details.get(id)) }

pub fn Plans.stage(edit self, edit tx: Tx, take details: Details) -> Text {
  if @staged.count_by(it => it.open_by_author, tx.user_id) >= max_open_plans {
    fail error.conflict(
      "You have {max_open_plans} open plans. Withdraw one.",
      code: "too_many_plans",
    )
  }

  id = tx.new_id()
  @staged.insert(id, Plan { author: tx.user_id, staged_at: tx.now })
  @details.insert(id, details)
  id
}

pub fn Plans.withdraw(edit self, tx: Tx, id: Str) {
  if @get(id).author != tx.user_id and not roles.can_maintain(tx.role) {
    fail error.forbidden("Only its author or a maintainer can withdraw a plan.")
  }

  @staged.remove(id)
  @details.remove(id)
}

// Returns none if the plan is stale: its renames no longer come to the moves that were previewed,
// because documents have since been added, deleted or moved.
pub fn Details.proposal(self, layout: Layout) -> Proposal? {
  claim if result is some(current) { current.moves == @moves }

  fresh = renames.propose(@renames, layout) catch _ { panic("the renames were read when staged") }
  if fresh.moves == @moves { fresh } else { none }
}

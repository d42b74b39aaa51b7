// Stages and accepts plans in a `State`, for the tests that need no server.
import server/saved_state { Tx }
import ./plans { Details }
import ./renames { Rename }
import ./state { State }

pub fn as_writer() -> Tx { saved_state.fake_tx("wendy", Moment.epoch(), 0) }

pub fn as_maintainer(now: Moment = Moment.epoch()) -> Tx { saved_state.fake_tx("max", now, 1) }

// The plan that these renames would be staged as now.
pub fn plan_of(state: State, asked: [Rename], leaves_pages: Bool = false) -> Details {
  Details(state.plans.propose(:renames(asked, leaves_pages), state.tree))
}

// The plan that an undo would be staged as now.
pub fn undo_of(state: State, plan: Str) -> Details {
  Details(state.plans.propose(:undo(plan), state.tree))
}

// Returns the plan's id.
pub fn stage(edit state: State, edit tx: Tx, asked: [Rename], leaves_pages: Bool = false) -> Text {
  state.plans.stage(edit tx, plan_of(state, asked, leaves_pages))
}

pub fn accept(edit state: State, id: Str, now: Moment = Moment.epoch()) {
  _ = state.plans.accept(edit state.tree, as_maintainer(now), id)
}

// Stages one rename and accepts it. Returns the plan's id.
pub fn carry_out(
  edit state: State,
  edit tx: Tx,
  from: Str,
  to: Str,
  leaves_pages: Bool = false,
) -> Text {
  id = stage(edit state, edit tx, [Rename { from, to }], leaves_pages)
  accept(edit state, id)
  id
}

// Takes generated steps in the real state, and in a model that's written from README.md. The model
// keeps a log of every move, and searches it for each answer.
import server/saved_state
import ./content
import ./history
import ./plans { Details }
import ./redirects { Redirects }
import ./renames { Rename }
import ./samples { cannot_coexist }
import ./staging
import ./state { State }

// These are in the order that redirects are listed.
table Spot  | path: Str {
  capital_a | "A"
  a         | "a"
  inside_a  | "a/b"
  a_dash    | "a-"
  b         | "b"
  c         | "c"
}

// A u8 chooses a document or a plan.
type Step =
  | upload(Spot)
  | delete(u8)
  | rewrite(u8)
  | rename(document: u8, to: Spot, stays_open: Bool)  // It swaps with any document that's there.
  | undo(plan: u8, stays_open: Bool)
  | accept(u8)

data Document { path: Text?, text: Text }  // A deleted one has no path.
data ModelPlan { id: Text, details: Details }

type World {
  state: State = State {},
  documents: List<Document> = [],  // A document's id is one more than its position.
  open: List<ModelPlan> = [],
  accepted: List<ModelPlan> = [],
}

fn World.id_at(self, path: Str) -> Int? {
  (try @documents.find_where(each => each.path == path)) + 1
}

fn World.chosen_path(self, choice: Int) -> Text? {
  paths = @documents.filter_map(each => each.path)
  if paths.is_empty() { none } else { paths[choice % paths.size] }
}

fn World.redirect(self, from: Str) -> Text? {
  last = try @accepted.flat_map(plan => plan.details.moves).last_where(move => move.from == from)
  if @id_at(from) is none { @documents[last.id - 1].path } else { none }
}

fn World.moves_for(self, asked: Details) -> List<Move> {
  if @accepted.first_where(plan => plan.id == asked.undoes) is some(undone) {
    return undone.details.moves
      .filter(move => @id_at(move.to) == move.id)
      .map(move => Move { id: move.id, from: move.to, to: move.from })
  }

  asked.renames.filter_map(each => Move { id: try @id_at(each.from), from: each.from, to: each.to })
}

fn by_id(moves: [Move]) -> List<Move> { moves.sorted_by(move => move.id) }

fn World.stage(edit self, edit tx: saved_state.Tx, details: Details, stays_open: Bool) {
  expect by_id(details.moves) == by_id(@moves_for(details))
  if details.moves.is_empty() or @open.size == plans.max_open_plans { return }
  @open.push(ModelPlan { id: @state.plans.stage(edit tx, details), details })
  if not stays_open { @accept(@open.size - 1) }
}

fn World.accept(edit self, at: Int) {
  plan = @open[at]
  var moved = copy @documents
  for move in plan.details.moves { moved[move.id - 1].path = move.to }
  paths = moved.filter_map(each => each.path)
  is_ready = by_id(plan.details.moves) == by_id(@moves_for(plan.details))
    and paths.all(path => paths.count(other => cannot_coexist(path, other)) == 1)

  // Every two acceptances share a millisecond.
  now = Moment.from_ms(@accepted.size / 2)
  was_accepted = {
    staging.accept(edit @state, plan.id, now)
    true
  } catch _ {
    false
  }

  expect was_accepted == is_ready
  if is_ready {
    @documents = moved
    @accepted.push(@open.remove(at))
  }
}

fn World.take_step(edit self, edit tx: saved_state.Tx, step: Step) {
  match step {
    :upload(spot) => {
      if @documents.any(each => each.path is some(path) and cannot_coexist(path, spot.path)) {
        return
      }

      text = "Document {@documents.size}"
      @documents.push(Document { path: spot.path, text })
      _ = @state.tree.add(spot.path, content.read(spot.path, text))
    }
    :delete(choice) | :rewrite(choice) => {
      path = @chosen_path(choice) else return
      id = @id_at(path) else panic("the path is a document's")
      version = @state.tree.version(id)
      edit document = @documents[id - 1]
      if step is :delete(_) {
        document.path = none
        @state.tree.remove(path, version)
      } else {
        document.text.add(", edited")
        _ = @state.tree.replace_text(path, version, content.read(path, document.text))
      }
    }
    :rename(choice, to, stays_open) => {
      from = @chosen_path(choice) else return
      if from == to.path { return }
      asked = [Rename { from, to: to.path }, Rename { from: to.path, to: from }]
      @stage(edit tx, staging.plan_of(@state, asked), stays_open)
    }
    :undo(choice, stays_open) => if not @accepted.is_empty() {
      plan = @accepted.reversed()[choice % @accepted.size]
      expect skipped(plan.details.moves, @state.tree.layout) == @skipped_of(plan)
      @stage(edit tx, staging.undo_of(@state, plan.id), stays_open)
    }
    :accept(choice) => if not @open.is_empty() { @accept(choice % @open.size) }
  }
}

fn World.skipped_of(self, plan: ModelPlan) -> List<Skipped> {
  plan.details.moves.filter(move => @id_at(move.to) != move.id).map(move => {
    Skipped {
      path: move.to,
      reason: if @documents[move.id - 1].path is none { :deleted } else { :moved },
    }
  })
}

fn World.expect_redirects(self, recorded: Redirects) {
  expect recorded.page("", 10, @state.tree.layout).items
    == Spot.all.filter_map(spot => redirects.Redirect {
      from: spot.path,
      to: try @redirect(spot.path),
    })
}

// The redirects that a start would record, if an older release had accepted these plans.
fn World.recorded_afresh(self) -> Redirects {
  older = @accepted.sorted_by(plan => plan.id).map(plan => {
    at = @state.plans.staged.get(plan.id)?.accepted?.at else panic("the plan is accepted")
    history.Accepted { id: plan.id, at, moves: plan.details.moves }
  })

  var recorded = Redirects()
  for id in history.order_of(older) { recorded.record(@state.plans.moves_made_by(id)) }
  recorded
}

test "undos and redirects agree with a log of every move" (steps: List<Step>) {
  set_time_limit(120s)
  var world = World {}, tx = staging.as_writer()
  for spot in [Spot.a, :b] { world.take_step(edit tx, :upload(spot)) }
  for step in steps {
    world.take_step(edit tx, step)
    world.expect_redirects(world.state.plans.redirects)
    for i, document in world.documents {
      expect world.state.tree.layout.paths.get(i + 1) == document.path
      if document.path is not none { expect world.state.tree.text(i + 1) == document.text }
    }
  }

  world.expect_redirects(world.recorded_afresh())
}

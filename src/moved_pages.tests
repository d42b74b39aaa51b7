// Takes generated steps in the real state, and in a model of pages that's written from README.md.
import server/saved_state
import ./plans { Details }
import ./preview
import ./quota
import ./renames { Rename }
import ./samples { cannot_coexist }
import ./site
import ./staging
import ./state { State }

table Spot | path: Str {
  a        | "a.md"
  capital  | "A.md"
  index    | "a/index.md"
  readme   | "a/README.md"
  b        | "b.md"
  text     | "c.txt"
}

// A u8 chooses a document or a plan.
type Step =
  | upload(Spot, links_to: Spot)
  | delete(u8)
  | rewrite(u8)
  | rename(document: u8, to: Spot, leaves_pages: Bool)  // Any document that's there goes to z/.
  | undo(plan: u8)

// A deleted document has no path. A page has the plan that left it, and its document's id.
data Document { path: Text?, left_by: (Text, Int)? = none, is_edited: Bool = false }

type World {
  state: State = State {},
  documents: List<Document> = [],  // A document's id is one more than its position.
  accepted: List<Text> = [],
}

fn World.paths(self) -> List<Text> { @documents.filter_map(each => each.path) }

fn World.id_at(self, path: Str) -> Int {
  (@documents.find_where(each => each.path == path) else panic("the path is a document's")) + 1
}

// Every document has one link. Returns the id of the document that it reaches.
fn World.target_of(self, id: Int) -> Int? {
  path = try @documents[id - 1].path
  text = @state.tree.text(id)
  address = (text.cut('(').1 else panic("it has a link")).cut(')').0
  @id_at(@paths()[try site.reached(path, address, @paths())])
}

// Returns the documents after the plan, and the paths of the pages that it adds and removes.
fn World.outcome(self, id: Str, plan: Details) -> (List<Document>, List<Text>, List<Text>) {
  var documents = copy @documents, added = List<Text>(), removed = List<Text>()
  targets = List.filled_by(@documents.size, i => @target_of(i + 1))
  for move in plan.moves {
    documents[move.id - 1].path = move.to
    if plan.leaves_pages
        and move.from.ends_with(".md")
        and not plan.moves.any(other => cannot_coexist(move.from, other.to)) {
      documents.push(Document { path: move.from, left_by: (id, move.id) })
      added.push(move.from)
    }

    for i, page in @documents {
      (by, document) = page.left_by else continue
      path = page.path else continue
      is_needed = page.is_edited or (path != move.to and targets.has(i + 1))
      if by == plan.undoes and document == move.id and not is_needed {
        documents[i].path = none
        removed.push(path)
      }
    }
  }

  (documents, added, removed)
}

fn World.carry_out(edit self, edit tx: saved_state.Tx, plan: Details) {
  id = @state.plans.stage(edit tx, plan)
  (documents, added, removed) = @outcome(id, plan)
  proposal = @state.plans.proposal(plan, @state.tree) else panic("it has just been staged")
  found = preview.of(@state.tree, proposal)
  paths = documents.filter_map(each => each.path)
  is_ready = paths.all(path => paths.count(other => cannot_coexist(path, other)) == 1)
  expect found.conflicts.is_empty() == is_ready
  if not is_ready or plan.moves.is_empty() { return @state.plans.withdraw(tx, id) }

  expect found.new_pages.map(page => "{page.move.from}") == added
  expect proposal.removed_pages.map(page => "{page.path}") == removed

  (before, targets) = (copy @state, List.filled_by(@documents.size, i => @target_of(i + 1)))
  staging.accept(edit @state, id)
  saved_state.run_rules(before, @state, edit tx)
  expect tx.broken_rule is none
  @documents = documents
  @accepted.push(id)
  @expect_links(targets)
}

// `targets` has what each document's link reached before a plan. Any other is a new page.
fn World.expect_links(self, targets: [Int?]) {
  for i, document in @documents {
    if document.path is none { continue }
    target = (targets.get(i) else document.left_by.map(by => by.1)) else continue
    reached = @documents[target - 1]
    expect @target_of(i + 1)
      == if reached.path is none { reached.left_by.map(by => by.1) } else { some(target) }
  }
}

fn World.take_step(edit self, edit tx: saved_state.Tx, step: Step) {
  paths = @paths()
  match step {
    :upload(spot, to) => if not paths.any(path => cannot_coexist(path, spot.path)) {
      @documents.push(Document { path: spot.path })
      address = to.path.trim_suffix("index.md").trim_suffix(".md")
      _ = @state.tree.add(spot.path, content.read(spot.path, "[](/{address})"))
    }
    :delete(choice) | :rewrite(choice) => if not paths.is_empty() {
      path = paths[choice % paths.size]
      id = @id_at(path)
      (version, text) = (@state.tree.version(id), @state.tree.text(id))
      if step is :delete(_) {
        @documents[id - 1].path = none
        @state.tree.remove(path, version)
      } else {
        @documents[id - 1].is_edited = true
        _ = @state.tree.replace_text(path, version, content.read(path, "{text}!"))
      }
    }
    :rename(choice, to, leaves_pages) => if not paths.is_empty() {
      asked = [
        Rename { from: paths[choice % paths.size], to: to.path },
        Rename { from: to.path, to: "z/{to.path}" },
      ]

      @carry_out(edit tx, staging.plan_of(@state, asked, leaves_pages))
    }
    :undo(choice) => if not @accepted.is_empty() {
      undoes = @accepted.reversed()[choice % @accepted.size]
      @carry_out(edit tx, staging.undo_of(@state, undoes))
    }
  }
}

test "pages come and go as the model says, and every link and the usage stay true" (
  steps: List<Step>,
) {
  set_time_limit(120s)
  var world = World {}, tx = staging.as_maintainer()
  first: List<Step> = [:upload(:index, :a), :upload(:text, :index), :rename(0, :b, true)]
  for step in first + steps {
    world.take_step(edit tx, step)
    var usage = quota.Usage {}
    for i, document in world.documents {
      expect world.state.tree.layout.paths.get(i + 1) == document.path
      if document.path is not none {
        usage = usage.plus(quota.usage_of(world.state.tree.content(i + 1)))
      }
    }

    expect world.state.tree.usage == usage
  }
}

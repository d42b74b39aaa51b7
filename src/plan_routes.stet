// The routes for staging, previewing, accepting and undoing plans.
import error
import json { Json }
import server/http { Created, Reply, Request, Response, SignedIn, Staff }
import server/verbs { Verbs }
import ./conflict { Conflict }
import ./cursors
import ./doc_path { DocPath }
import ./plans { Acceptance, Details, Plan }
import ./preview { DocumentLinks, Placed }
import ./proposals { Asked, Proposal }
import ./rehearsal { Step, Swap }
import ./renames { BadRename, Move, Rename }
import ./state { database, State }
import ./undo

pub fn add_routes(edit router: http.Router<Text>) {
  router.read("GET /plans", list)
  router.write("DELETE /plans/:id", withdraw)

  // These go through the whole tree, which takes about half of this memory if it has the longest
  // paths.
  router.with(http.Options { max_body: 2 << 20, time_limit: 120s, memory: 1 << 30 }, group => {
    // Saving the largest plan and encoding its reply can take more than the usual 250 ms.
    group.with(http.Options { cpu: 2s }, staging => {
      staging.write("POST /plans", stage_renames)
      staging.write("POST /plans/:id/undo", stage_undo)
    })

    group.read("GET /plans/:id", show)
    group.read("GET /plans/:id/tree", show_tree)
    group.read("GET /plans/:id/links", show_links)

    // Other writes wait for this one, which is the price of moving everything at once.
    group.with(http.Options { cpu: 60s }, long => long.write("POST /plans/:id/accept", accept))
  })
}

type Status = ready | blocked | stale | accepted

// A plan that's stale or accepted has only what was asked for, and the moves that it came to when
// staged.
data PlanView is Json {
  id: Text = "",
  status: Status,
  undoes: Text? = none,
  renames: List<Rename> = [],
  moves: List<Move>,
  matches: List<Int>? = none,
  skipped: List<undo.Skipped>? = none,
  conflicts: List<Conflict>? = none,
  swaps: List<Swap>? = none,
  steps: List<Step>? = none,
  links_to_repair: Int? = none,
  new_pages: List<DocPath>? = none,
  removed_pages: List<DocPath>? = none,
}

fn preview_view(state: State, proposal: Proposal) -> PlanView {
  found = preview.of(state.tree, proposal)
  is_ready = found.conflicts.is_empty()
  var view = PlanView {
    status: if is_ready { :ready } else { :blocked },
    moves: proposal.moves,
    matches: proposal.matches,
    conflicts: found.conflicts,
  }

  if is_ready {
    view.swaps = found.schedule.swaps
    view.steps = found.schedule.steps
    view.links_to_repair = found.relinked.sum(document => document.repaired.size)
  }

  match proposal.asked {
    :renames(asked, leaves_pages) => {
      view.renames = asked
      if is_ready and leaves_pages { view.new_pages = found.new_pages.map(page => page.move.from) }
    }
    :undo(other) => {
      view.undoes = other
      view.skipped = undo.skipped(state.plans.moves_made_by(other), state.tree.layout)
      if is_ready and state.plans.leaves_pages(other) {
        view.removed_pages = proposal.removed_pages.map(page => page.path)
      }
    }
  }

  view
}

type Renames = List<Rename> where 1 <= it.size <= 1_000
data NewPlan is Json { renames: Renames, leave_pages: Bool = false }

fn stage_renames(caller: SignedIn<Text>, request: Request, new: NewPlan) -> Response {
  stage(caller, request, :renames(new.renames, new.leave_pages))
}

fn stage_undo(caller: SignedIn<Text>, request: Request, id: Str) -> Response {
  stage(caller, request, :undo(id))
}

// The tree may change between the read and the write, as it may at any time later. So nothing
// that's read here is relied on when the plan is accepted.
fn stage(caller: SignedIn<Text>, request: Request, asked: Asked) -> Response {
  (view, details) = database.read(request, state => {
    proposal = state.plans.propose(asked, state.tree) catch BadRename(bad) { fail refusal_of(bad) }
    (preview_view(state, proposal), Details(proposal))
  })

  database.write(request, caller, (state, tx) => {
    // This is inside the write, so that a retry gets its first reply even once the undo is
    // accepted.
    if asked is :undo(_) and details.moves.is_empty() {
      fail error.conflict("No document is where the plan put it.", code: "nothing_to_undo")
    }

    id = state.plans.stage(edit tx, details)
    Created(PlanView { ..view, id }).respond()
  })
}

fn refusal_of(bad: BadRename) -> error.Error {
  values: List<(Text, Text)> = [("index", "{bad.index}"), ("advice", bad.mistake.advice)]
  error.with_sentence(error.bad_request(code: "bad_pattern"), `renames[{index}]: {advice}`, values)
}

// A full tree's reply may be 90 MB, so it's encoded inside the read, which may take its time.
fn show(_: SignedIn<Text>, request: Request, id: Str) -> Response {
  database.read(request, state => http.json_of(200, view_of(state, id)))
}

fn view_of(state: State, id: Str) -> PlanView {
  details = state.plans.details_of(id)
  staged = PlanView {
    id,
    status: :stale,
    undoes: details.undoes,
    renames: details.renames,
    moves: details.moves,
  }

  if state.plans.get(id).accepted is not none { return PlanView { ..staged, status: :accepted } }
  proposal = state.plans.proposal(details, state.tree) else return staged
  PlanView { ..preview_view(state, proposal), id }
}

fn open_proposal(state: State, id: Str) -> Proposal {
  _ = state.plans.get_open(id)
  state.plans.proposal(state.plans.details_of(id), state.tree) else fail plans.stale()
}

data TreeView is Json { documents: List<Placed> }

fn show_tree(_: SignedIn<Text>, request: Request, id: Str) -> TreeView {
  database.read(request, state => {
    TreeView { documents: preview.tree_after(state.tree, open_proposal(state, id)) }
  })
}

data LinksView is Json { documents: List<DocumentLinks> }

// The reply may be 80 MB, so it's encoded inside the read, where other requests get their turns.
fn show_links(_: SignedIn<Text>, request: Request, id: Str) -> Response {
  database.read(request, state => {
    found = preview.of(state.tree, open_proposal(state, id))
    if not found.conflicts.is_empty() { fail plans.blocked() }
    http.json_of(200, LinksView { documents: found.link_report(state.tree) })
  })
}

data Moved is Json { map: Map<Text, Text> }

// It's all one change, so nobody sees some files moved and others not, even after a crash.
fn accept(caller: Staff<Text>, request: Request, id: Str) -> Response {
  database.write(request, caller, (state, tx) => {
    moves = state.plans.accept(edit state.tree, tx, id)
    http.json_of(200, Moved { map: renames.path_map(moves) })
  })
}

type PageSize = Int where 1 <= it <= 200
data Wanted is http.Query { from: Text = "", limit: PageSize = 50 }

data Listed is Json {
  id: Text,
  author: Text,
  staged_at: Moment,
  accepted: Acceptance?,
  undoes: Text?,
}

data Listing { plans: List<Listed>, next: Text? }
Listing is Json { writes_null = true }

// Newest first.
fn list(_: SignedIn<Text>, request: Request, wanted: Wanted) -> Listing {
  database.read(request, state => {
    any_row = Plan { author: "", staged_at: Moment.epoch() }
    cursors.check(wanted.from, state.plans.staged, any_row, rows => rows.all().reversed())

    page = state.plans.staged.all().reversed().page(wanted.from, wanted.limit, (id, plan) => {
      undoes = state.plans.undone_by(id)
      Listed { id, author: plan.author, staged_at: plan.staged_at, accepted: plan.accepted, undoes }
    })

    Listing { plans: page.items, next: page.next }
  })
}

fn withdraw(caller: SignedIn<Text>, request: Request, id: Str) -> Response {
  database.write(request, caller, (state, tx) => {
    state.plans.withdraw(tx, id)
    http.empty(204)
  })
}

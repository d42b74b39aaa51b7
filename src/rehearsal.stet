// Tries a plan's moves on a copy of the layout, to find what collides and what has to be swapped.
import json { Json }
import ./conflict { Conflict }
import ./content
import ./doc_path { DocPath }
import ./layout { DocId, Layout }
import ./moved_pages { NewPage, RemovedPage }
import ./renames { Move }
import ./taken_names { TakenNames, collide }

// An undo's pages go first, so that their paths are free for its moves.
pub fn without(pages: [RemovedPage], before: Layout) -> Layout {
  claim every page in pages { result.paths.row(page.id) is none }
  claim every id: DocId {
    pages.any(page => page.id == id) or result.paths.row(id) == before.paths.row(id)
  }

  var cleared = copy before
  for page in pages { cleared.paths.remove(page.id) }
  cleared
}

// Returns the layout after the moves, which lacks any document whose move collides. A name that
// another document is leaving is free.
pub fn place(before: Layout, moves: [Move]) -> (Layout, List<Conflict>) {
  claim result.0.has_no_collision()
  claim if result.1.is_empty() { has_made(moves, before, result.0) }

  var after = copy before, collisions = List<Conflict>()
  for move in moves { after.paths.remove(move.id) }

  var taken = names_in(after)
  for done, move in moves {
    invariant after.has_no_collision() and has_all(taken, after)
    invariant if collisions.is_empty() {
      every made in moves[..done] { after.paths.row(made.id) == made.to }
    }

    invariant every id: DocId {
      moves.any(each => each.id == id) or after.paths.row(id) == before.paths.row(id)
    }

    if taken.add(move.to) {
      after.paths.insert(move.id, move.to)
    } else {
      obstacle = after.obstacle(move.to) else panic("the index sees the same collision")
      reason = conflict.reason_for(obstacle.clash)
      collisions.push(Conflict {
        reason,
        path: move.from,
        to: move.to,
        other: before.path(obstacle.id),
      })
    }
  }

  (after, collisions)
}

// A page for each Markdown document's old path, unless it would collide with a document's new one.
// `placed` and `collisions` are what `place` returned for the moves.
pub fn pages_beside(
  placed: Layout,
  collisions: [Conflict],
  moves: [Move],
  last_id: DocId,
) -> List<NewPage> {
  claim every page in result {
    page.is_true() and moves.has(page.move) and content.has_markdown_ending(page.move.from)
  }

  claim fit_beside(result, placed)

  var taken = names_in(placed), pages = List<NewPage>()
  for move in moves {
    invariant has_all(taken, placed) and every page in pages { taken.has(page.move.from) }

    if content.has_markdown_ending(move.from) and taken.add(move.from) {
      pages.push(NewPage(last_id + 1 + pages.size, move))
    }
  }

  clear_of(collisions, pages)
}

// A move that collides isn't placed, but its new path still keeps a page away.
fn clear_of(collisions: [Conflict], take pages: List<NewPage>) -> List<NewPage> {
  if collisions.is_empty() { return pages }

  var kept = Layout {}

  // allow(lost-edit): The layout is only an index of the pages.
  for page in pages { kept.paths.insert(page.id, page.move.from) }
  for collision in collisions {
    while kept.obstacle(collision.to) is some(page) { kept.paths.remove(page.id) }
  }

  pages.filter(page => kept.paths.has(page.id))
}

fn names_in(saved: Layout) -> TakenNames {
  claim saved.has_no_collision() and has_all(result, saved)

  var taken = TakenNames()
  rows = saved.paths.all().to_list()
  for done, (_, path) in rows {
    invariant every i in 0..done { taken.has(rows[i].1) }
    invariant every i in 0..done {
      every j in 0..done { i == j or not collide(rows[i].1, rows[j].1) }
    }

    if not taken.add(path) { panic("the store never saves names that collide") }
  }

  taken
}

spec fn has_all(taken: TakenNames, placed: Layout) -> Bool {
  every id: DocId { placed.paths.row(id) is not some(path) or taken.has(path) }
}

// No page collides with a document, or with another page.
pub spec fn fit_beside(pages: [NewPage], placed: Layout) -> Bool {
  every page in pages {
    (every other in pages {
      other.id == page.id or not collide(page.move.from, other.move.from)
    })
      and every id: DocId {
        if placed.paths.row(id) is some(path) {
          not collide(page.move.from, path) and not collide(path, page.move.from)
        }
      }
  }
}

// Each move's document is where that sends it, and the rest are where they were.
pub spec fn has_made(moves: [Move], before: Layout, after: Layout) -> Bool {
  (every move in moves { after.paths.row(move.id) == move.to }) and every id: DocId {
    moves.any(move => move.id == id) or after.paths.row(id) == before.paths.row(id)
  }
}

pub data Step is Json { from: Text, to: Text }

// A document that has to wait under a temporary name, while others get out of its way.
pub data Swap is Json { from: Text, via: Text, to: Text }

pub data Schedule { steps: List<Step> = [], swaps: List<Swap> = [] }

// Orders the moves so that they can be made one at a time, and none lands on a name that's in use.
// `after` is what `place` returned for them, with no collisions.
pub fn schedule(before: Layout, after: Layout, moves: [Move]) -> Schedule {
  var run = DryRun { now: copy before, after: copy after }
  for move in moves {
    // allow(lost-edit): Only the schedule is wanted from this dry run.
    if run.now.path(move.id) != move.to { run.bring_home(move.id) }
  }

  run.schedule
}

type DryRun {
  now: Layout,
  after: Layout,
  schedule: Schedule = Schedule {},
  last_temporary: Int = 0,
}

// Moves a document to its new path, after those that are in its way. Nothing collides in `after`,
// so each of those has yet to move. If one is itself waiting, they form a cycle, which parking it
// breaks.
fn DryRun.bring_home(edit self, first: DocId) {
  var chain: List<DocId> = [first], waiting = Set.of([first])
  while chain.last() is some(id) {
    home = @after.path(id)
    if @now.obstacle(home) is some(obstacle) {
      if obstacle.path == @after.path(obstacle.id) {
        panic("a document in the way has yet to move")
      }

      if waiting.add(obstacle.id) { chain.push(obstacle.id) } else { @park(obstacle.id) }
    } else {
      @step(id, home)
      _ = chain.pop()
    }
  }
}

fn DryRun.park(edit self, id: DocId) {
  via = @temporary_name()
  @schedule.swaps.push(Swap { from: @now.path(id), via, to: @after.path(id) })
  @step(id, via)
}

// The name is free now, and no move will need it.
fn DryRun.temporary_name(edit self) -> DocPath {
  loop {
    @last_temporary += 1
    name: DocPath = ".moving-{@last_temporary}"
    if @now.obstacle(name) is none and @after.obstacle(name) is none { return name }
  }
}

fn DryRun.step(edit self, id: DocId, to: DocPath) {
  @schedule.steps.push(Step { from: @now.path(id), to })
  @now.paths.put(id, to)
}

// Tries a plan's moves on a copy of the layout, to find what collides and what has to be swapped.
import json { Json }
import ./conflict { Conflict }
import ./doc_path { DocPath }
import ./layout { DocId, Layout }
import ./renames { Move }

// Returns the layout after the moves, which lacks any document whose move collides. A name that
// another document is leaving is free.
pub fn place(before: Layout, moves: [Move]) -> (Layout, List<Conflict>) {
  var after = copy before, collisions = List<Conflict>()
  for move in moves { after.paths.remove(move.id) }

  for move in moves {
    if after.obstacle(move.to) is some(obstacle) {
      reason = conflict.reason_for(obstacle.clash)
      collisions.push(Conflict {
        reason,
        path: move.from,
        to: move.to,
        other: before.path(obstacle.id),
      })
    } else {
      after.paths.insert(move.id, move.to)
    }
  }

  (after, collisions)
}

pub data Step is Json { from: Text, to: Text }

// A document that has to wait under a temporary name, while others get out of its way.
pub data Swap is Json { from: Text, via: Text, to: Text }

pub data Schedule { steps: List<Step> = [], swaps: List<Swap> = [] }

// Orders the moves so that they can be made one at a time, and none lands on a name that's in use.
// `after` is what `place` returned for them, with no collisions.
pub fn schedule(before: Layout, after: Layout, moves: [Move]) -> Schedule {
  var stage = Stage { now: copy before, after: copy after }
  for move in moves {
    // allow(lost-edit): Only the schedule is wanted from this dry run.
    if stage.now.path(move.id) != move.to { stage.bring_home(move.id) }
  }

  stage.schedule
}

type Stage { now: Layout, after: Layout, schedule: Schedule = Schedule {}, last_temporary: Int = 0 }

// Moves a document to its new path, after those that are in its way. Nothing collides in `after`,
// so each of those has yet to move. If one is itself waiting, they form a cycle, which parking it
// breaks.
fn Stage.bring_home(edit self, first: DocId) {
  var chain: List<DocId> = [first], waiting = Set.of([first])
  while chain.last() is some(id) {
    home = @after.path(id)
    if @now.obstacle(home) is some(obstacle) {
      if obstacle.path == @after.path(obstacle.id) {
        panic("a document in the way has yet to move")
      }

      if waiting.add(obstacle.id) { chain.push(obstacle.id) } else { @park(obstacle.id) }
    } else {
      @step(id, home)
      _ = chain.pop()
    }
  }
}

fn Stage.park(edit self, id: DocId) {
  via = @temporary_name()
  @schedule.swaps.push(Swap { from: @now.path(id), via, to: @after.path(id) })
  @step(id, via)
}

// The name is free now, and no move will need it.
fn Stage.temporary_name(edit self) -> DocPath {
  loop {
    @last_temporary += 1
    name: DocPath = ".moving-{@last_temporary}"
    if @now.obstacle(name) is none and @after.obstacle(name) is none { return name }
  }
}

fn Stage.step(edit self, id: DocId, to: DocPath) {
  @schedule.steps.push(Step { from: @now.path(id), to })
  @now.paths.put(id, to)
}

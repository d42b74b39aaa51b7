// Takes back an accepted plan's moves. It goes by each document's id, so one that has since taken a
// path that the plan gave stays where it is.
import json { Json }
import ./layout { DocId, Layout }
import ./renames { Move, Proposal }

// Sends back each document that's at the path that `made` gave it.
pub fn propose(made: [Move], layout: Layout) -> Proposal {
  claim result.conflicts.is_empty()
  claim every back in result.moves {
    layout.paths.row(back.id) == back.from and any move in made { reverses(back, move) }
  }

  claim every move in made {
    if layout.paths.row(move.id) == move.to {
      any back in result.moves { reverses(back, move) }
    }
  }

  var moves = List<Move>()
  for move in made {
    if reason_to_skip(move, layout) is none {
      moves.push(Move { id: move.id, from: move.to, to: move.from })
    }
  }

  Proposal { moves, matches: [] }
}

pub type Reason = moved | deleted

// `path` is the one that the plan gave the document.
pub data Skipped is Json { path: Text, reason: Reason }

pub fn skipped(made: [Move], layout: Layout) -> List<Skipped> {
  made.filter_map(move => Skipped { path: move.to, reason: try reason_to_skip(move, layout) })
}

fn reason_to_skip(move: Move, layout: Layout) -> Reason? {
  path = layout.paths.get(move.id) else return :deleted
  if path == move.to { none } else { :moved }
}

spec fn reverses(back: Move, move: Move) -> Bool {
  back.id == move.id and back.from == move.to and back.to == move.from
}

// Each document that was where `made` put it is back where that found it, and no other has moved.
pub spec fn has_taken_back(made: [Move], before: Layout, after: Layout) -> Bool {
  every id: DocId {
    (was, now) = (before.paths.row(id), after.paths.row(id))
    if made.any(move => move.id == id and was == move.to) {
      made.any(move => move.id == id and now == move.from)
    } else {
      now == was
    }
  }
}

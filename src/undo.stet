// Takes back an accepted plan's moves. It goes by each document's id, so one that has since taken a
// path that the plan gave stays where it is.
import json { Json }
import ./layout { Layout }
import ./renames { Move, Proposal }

// Sends back each document that's at the path that `made` gave it.
pub fn propose(made: [Move], layout: Layout) -> Proposal {
  var moves = List<Move>()
  for move in made {
    if reason_to_skip(move, layout) is none {
      moves.push(Move { id: move.id, from: move.to, to: move.from })
    }
  }

  Proposal { moves, matches: [] }
}

pub type Reason = moved | deleted

// `path` is the one that the plan gave the document.
pub data Skipped is Json { path: Text, reason: Reason }

pub fn skipped(made: [Move], layout: Layout) -> List<Skipped> {
  made.filter_map(move => Skipped { path: move.to, reason: try reason_to_skip(move, layout) })
}

fn reason_to_skip(move: Move, layout: Layout) -> Reason? {
  path = layout.paths.get(move.id) else return :deleted
  if path == move.to { none } else { :moved }
}

// What a plan asks for, and what that comes to in the tree as it is now.
import ./conflict { Conflict }
import ./layout { Layout }
import ./moved_pages { RemovedPage }
import ./renames { Move, Rename }

pub type Asked = renames(List<Rename>, leaves_pages: Bool) | undo(plan: Text)

// Only renames have `conflicts` and `matches`, and only an undo removes pages.
pub data Proposal {
  asked: Asked,
  moves: List<Move>,
  conflicts: List<Conflict> = [],
  matches: List<Int> = [],
  removed_pages: List<RemovedPage> = [],
}

pub fn Proposal.leaves_pages(self) -> Bool { @asked is :renames(_, true) }

// Each document is where the proposal says, and each page that goes is for one of its moves.
pub spec fn Proposal.starts_from(self, layout: Layout) -> Bool {
  (every move in @moves { layout.paths.row(move.id) == move.from })
    and every page in @removed_pages {
      layout.paths.row(page.id) == page.path and @moves.has(page.move)
    }
}

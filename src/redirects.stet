// Where each path that a document has moved away from leads today.
import json { Json }
import system
import server/store
import ./cursors
import ./layout { DocId, Layout }
import ./renames { Move }

pub data DepartureIndexes { key: store.Index<Text> }

// Paths that share a key come in the order of the table's own keys, which is by their bytes.
pub DepartureIndexes is store.Indexes<Text, DocId> {
  fn add_keys(edit self, path: Text, _id: DocId) { @key.add(layout.sort_key(path)) }
}

// `departures` has the document that last moved away from each path. Since it has ids and not
// paths, there are no chains, and an upload or a deletion needn't touch it.
pub type Redirects {
  pub readonly departures: store.Table<Text, DocId, store.InMemory, DepartureIndexes> =
    store.Table(),
  pub readonly plans_recorded: Int = 0,
}

pub Redirects is store.Tables

pub fn Redirects.new() -> Redirects { Redirects {} }

// Each plan's moves have to be recorded in the order that the plans were accepted.
pub fn Redirects.record(edit self, moves: [Move]) {
  claim @is_after(moves, old self)

  for move in moves { @departures.put(move.from, move.id) }
  @plans_recorded += 1
}

// A path has the document that a move took from it, or else the one that it had.
pub spec fn Redirects.is_after(self, moves: [Move], before: Redirects) -> Bool {
  every path: Text {
    if moves.any(move => move.from == path) {
      moves.any(move => move.from == path and @departures.row(path) == move.id)
    } else {
      @departures.row(path) == before.departures.row(path)
    }
  }
}

pub fn Redirects.target(self, path: Str, placed: Layout) -> Text? {
  // It leads to where the path's last document is stored now.
  claim if result is some(to) {
    @departures.row(path) is some(id) and placed.paths.row(id) is some(stored) and stored == to
  }

  // It never hides a stored document, and so it never leads to another redirect.
  spec is_free = every id: DocId { placed.paths.row(id) is not some(stored) or stored != path }
  claim if result is not none { is_free }

  claim if is_free and @departures.row(path) is some(id) and placed.paths.row(id) is not none {
    result is not none
  }

  today = try placed.paths.get(try @departures.get(path))
  if placed.find(path) is none { today } else { none }
}

pub data Redirect is Json { from: Text, to: Text }

// A page is only short if it's the last, however long its paths are.
pub fn Redirects.page(self, cursor: Str, limit: Int, placed: Layout) -> store.Page<Redirect> {
  cursors.check(cursor, @departures, any_row: 0, rows => rows.all_by(it => it.key))

  @departures
    .all_by(it => it.key)
    .page(
      cursor,
      limit,
      (from, _) => Redirect { from, to: try @target(from, placed) },
      max_bytes: system.no_limit,
    )
}

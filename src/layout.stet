// Where each document is. A document keeps its id wherever it moves.
import server/store
import ./doc_path { Clash, DocPath }
import ./link { Link }
import ./route { Place, prefers }
import ./taken_names { collide }

pub type DocId = Int

pub data PathIndexes { key: store.Index<Text> }

pub PathIndexes is store.Indexes<DocId, DocPath> {
  fn add_keys(edit self, _id: DocId, path: DocPath) { @key.add_unique(sort_key(path)) }
}

// A slash sorts first here, so that a folder's documents come straight after the folder's name.
pub fn sort_key(path: Str) -> Text { doc_path.case_key(path).replace("/", "\u{1}") }

// A copy is cheap, so a preview tries its moves on one.
pub type Layout {
  pub paths: store.Table<DocId, DocPath, store.InMemory, PathIndexes> = store.Table(),
}

pub Layout is store.Tables

pub fn Layout.path(self, id: DocId) -> DocPath {
  @paths.get(id) else panic("the id is a document's")
}

pub fn Layout.all_paths(self) -> Set<Text> {
  claim @is_listed_by(result)
  claim doc_path.are_short(result)

  rows = @paths.all().to_list()
  listed = rows.map(((_, path)) => "{path}")
  prove every i in 0..rows.size { @paths.row(rows[i].0) is some(same) and same == listed[i] }

  Set.of(listed)
}

// The path has to match exactly, including its case.
pub fn Layout.find(self, path: Str) -> DocId? {
  (id, found) = try @paths.find(it => it.key, sort_key(path))
  if found == path { id } else { none }
}

pub data Obstacle { id: DocId, path: DocPath, clash: Clash }

// Returns a document that keeps another from being put at `path`.
pub fn Layout.obstacle(self, path: Str) -> Obstacle? {
  claim every id: DocId {
    if @paths.row(id) is some(taken) and taken == path { result is not none }
  }

  key = sort_key(path)
  if @paths.find(it => it.key, key) is some((id, twin)) { return obstacle_at(id, twin, path) }
  @clashing_neighbor(path, key)
}

// Paths that share a name sort together, and those already here don't clash with each other. So if
// any of them clashes with `path`, the nearest one on that side does too.
fn Layout.clashing_neighbor(self, path: Str, key: Str) -> Obstacle? {
  earlier = @paths.all_by(it => it.key).before(key).reversed().limit(1).to_list()
  later = @paths.all_by(it => it.key).after(key).limit(1).to_list()
  for (id, neighbor) in earlier + later {
    if obstacle_at(id, neighbor, path) is some(found) { return found }
  }

  none
}

fn obstacle_at(id: DocId, taken: DocPath, wanted: Str) -> Obstacle? {
  Obstacle { id, path: taken, clash: try doc_path.clash(taken, wanted) }
}

// Returns whether the documents that were added or moved since `before` clash with nothing. The
// unique index covers those whose whole keys are the same.
pub fn Layout.stays_free_of_clashes(self, before: Layout) -> Bool {
  @paths.all_changes(before.paths, (_, _, new) => {
    new is not some(path) or @clashing_neighbor(path, sort_key(path)) is none
  })
}

pub spec fn Layout.has_no_collision(self) -> Bool {
  every a: DocId {
    every b: DocId {
      if a != b and @paths.row(a) is some(one) and @paths.row(b) is some(other) {
        not collide(one, other)
      }
    }
  }
}

pub spec fn Layout.has_distinct_paths(self) -> Bool {
  every a: DocId {
    every b: DocId {
      a == b or @paths.row(a) is none or @paths.row(a) != @paths.row(b)
    }
  }
}

pub proof fn no_collision_means_distinct(placed: Layout) {
  claim if placed.has_no_collision() { placed.has_distinct_paths() }
}

pub spec fn Layout.keeps_all_of(self, before: Layout) -> Bool {
  every id: DocId {
    before.paths.row(id) is not some(was) or @paths.row(id) == was
  }
}

pub spec fn Layout.is_listed_by(self, listed: Set<Text>) -> Bool {
  (every id: DocId { @paths.row(id) is not some(path) or listed.has(path) })
    and every path in listed {
      any id: DocId { @paths.row(id) is some(same) and same == path }
    }
}

// Whether a link that's followed from the folder `from` reaches the document `target`.
pub spec fn Layout.leads(self, written: Link, from: Place, target: DocId) -> Bool {
  @paths.row(target) is some(path) and every id: DocId {
    @paths.row(id) is not some(other) or prefers(written, from, path, other)
  }
}

// The documents: where each one is, and what it says.
import error
import server/store
import ./doc_path { DocPath }
import ./layout { DocId, Layout }

pub type Tree {
  pub readonly layout: Layout = Layout {},
  pub readonly texts: store.Table<DocId, Text> = store.Table(),
  last_id: DocId = 0,
}

pub Tree is store.Tables

pub fn Tree.new() -> Tree { Tree {} }

pub fn Tree.add(edit self, path: DocPath, text: Str) -> DocId {
  if @layout.obstacle(path) is some(other) {
    fail error.with_sentence(error.conflict(code: "collision"), `{path} collides with {other}`, [
      ("path", path),
      ("other", other.path),
    ])
  }

  @last_id += 1
  @layout.paths.insert(@last_id, path)
  @texts.insert(@last_id, text)
  @last_id
}

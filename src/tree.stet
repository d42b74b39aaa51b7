// The documents: where each one is, and what it says.
import codec
import error
import sha256
import server/store
import ./doc_path { DocPath }
import ./layout { DocId, Layout }

pub type Tree {
  pub readonly layout: Layout = Layout {},
  pub readonly texts: store.Table<DocId, Text> = store.Table(),
  last_id: DocId = 0,
}

pub Tree is store.Tables

pub fn Tree.new() -> Tree { Tree {} }

pub fn Tree.add(edit self, path: DocPath, text: Str) -> DocId {
  if @layout.obstacle(path) is some(other) {
    fail error.with_sentence(error.conflict(code: "collision"), `{path} collides with {other}`, [
      ("path", path),
      ("other", other.path),
    ])
  }

  @last_id += 1
  @layout.paths.insert(@last_id, path)
  @texts.insert(@last_id, text)
  @last_id
}

pub fn Tree.text(self, id: DocId) -> Text { @texts.get(id) else panic("the id is a document's") }

// This changes whenever the document is edited or moved, and no two documents share one. So an edit
// that was begun before a move can't undo its repairs, or land on a document that took this path.
pub fn Tree.version(self, id: DocId) -> Text {
  codec.hex(sha256.sha256("{id}\n{@layout.path(id)}\n{@text(id)}")[..16])
}

pub fn Tree.replace_text(edit self, path: Str, version: Str, text: Str) -> DocId {
  id = @find_version(path, version)
  @texts.put(id, text)
  id
}

pub fn Tree.remove(edit self, path: Str, version: Str) {
  id = @find_version(path, version)
  @layout.paths.remove(id)
  @texts.remove(id)
}

fn Tree.find_version(self, path: Str, version: Str) -> DocId {
  id = error.found(@layout.find(path))
  if @version(id) != version {
    fail error.conflict("The document has changed since you read it.", code: "outdated")
  }

  id
}

// The names of documents. A folder isn't stored, and exists for as long as a document is in it.

pub const max_size = 512
pub const max_depth = 32

// A path from the top of the tree, such as "guides/setup.md".
pub type DocPath = Text
  where is_valid(it), "must be a path such as guides/setup.md, of at most 512 bytes and 32 levels"

fn is_valid(path: Str) -> Bool {
  path.size <= max_size
    and path.count("/") < max_depth
    and not path.has_controls()
    and not path.has('\\')
    and path.split('/').all(name => name != "" and name != "." and name != "..")
}

// The names of documents. A folder isn't stored, and exists for as long as a document is in it.
import unicode

pub const max_size = 512
pub const max_depth = 32

// A path from the top of the tree, such as "guides/setup.md".
pub type DocPath = Text
  where is_valid(it), "must be a path such as guides/setup.md, of at most 512 bytes and 32 levels"

fn is_valid(path: Str) -> Bool {
  path.size <= max_size
    and path.count("/") < max_depth
    and not path.has_controls()
    and not path.has('\\')
    and path.split('/').all(name => name != "" and name != "." and name != "..")
}

pub spec fn are_short(paths: Set<Text>) -> Bool {
  every path in paths { path.size <= max_size }
}

// The folders that a document is in, from the top.
pub fn folders_of(path: Str) -> List<Str> {
  var names = path.split('/').list()
  _ = names.pop()
  names
}

// Two names have the same key if they differ only in letter case, or in whether an accent is a
// character of its own. Some file systems can't tell such names apart.
pub fn case_key(name: Str) -> Text {
  claim if name.bytes.is_ascii() { result == name.lower_ascii() }

  if name.bytes.is_ascii() { return name.lower_ascii() }
  unicode.nfd(unicode.fold_full(unicode.nfd(name)))
}

// The ways in which two documents can't both be in a tree.
pub type Clash =
  | same_path
  | letter_case      // Their names, or those of two folders above them, differ only in case.
  | file_and_folder  // One needs a folder where the other is a file.

pub fn clash(a: Str, b: Str) -> Clash? { clash_of_names(a.split('/').list(), b.split('/').list()) }

fn clash_of_names(a: [Str], b: [Str]) -> Clash? {
  shared = shared_depth(a, b)
  if shared == a.size and shared == b.size { return :same_path }
  if shared == a.size or shared == b.size { return :file_and_folder }
  if case_key(a[shared]) == case_key(b[shared]) { :letter_case } else { none }
}

// Returns how many names two paths begin with in common.
pub fn shared_depth<Name: Equal>(a: [Name], b: [Name]) -> Size {
  claim result <= a.size and result <= b.size and a[..result] == b[..result]
  claim result == a.size or result == b.size or a[result] != b[result]

  var depth = 0
  while depth < a.size and depth < b.size and a[depth] == b[depth] { depth += 1 }
  depth
}

// Sorts paths as a person would, ignoring case and putting "2.md" before "10.md". Names that are
// then alike, such as "01" and "1", go by their spelling.
pub fn reading_order(path: Str) -> List<u8> {
  var key = List<u8>()
  for name in path.split('/') {
    folded = case_key(name).into_bytes()
    for run in folded.chunks_by(byte => byte.is_digit()) {
      if run[0].is_digit() {
        number = run[run.skip(0, "0")..]
        key.extend("0{number.size.zero_pad(3)}")
        key.extend(number)
      } else {
        key.extend(run)
      }
    }

    key.extend("\u{0}{name}\u{0}")
  }

  key
}

// The names that are in use in a tree. This decides whether a plan collides. The store's rule asks
// the layout's index instead, so that a slip in either is caught by the other.
import ./doc_path { case_key }

// One folder's files and folders, by their `case_key`.
pub type TakenNames { entries: Map<Text, Entry> = Map() }

type Entry { spelling: Text, is_file: Bool, inside: TakenNames = TakenNames {} }

pub fn TakenNames.new() -> TakenNames { TakenNames {} }

// Returns false if the path collides with one that was added before.
pub fn TakenNames.add(edit self, path: Str) -> Bool {
  claim if result { @has(path) }
  claim every other: Text {
    if (old self).has(other) {
      @has(other) and not (result and (collide(path, other) or collide(other, path)))
    }
  }

  @add_names(path.split('/').list())
}

fn TakenNames.add_names(edit self, names: [Str]) -> Bool {
  require names.size > 0
  decreases names.size
  claim if result { @holds(names) }
  claim every other: List<List<u8>> {
    if (old self).holds(other) {
      @holds(other)
        and not (result and (names_collide(names, other) or names_collide(other, names)))
    }
  }

  (key, is_file) = (case_key(names[0]), names.size == 1)
  is_new = not @entries.has(key)
  edit entry = @entries.get_or_insert_by(key, () => Entry { spelling: names[0], is_file })
  if entry.spelling != names[0] or entry.is_file != is_file { return false }

  // allow(deep-input): A path has at most 32 levels.
  if is_file { is_new } else { entry.inside.add_names(names[1..]) }
}

pub spec fn TakenNames.has(self, path: Str) -> Bool { @holds(path.bytes.parts('/')) }

spec fn TakenNames.holds(self, names: [[u8]]) -> Bool {
  decreases names.size

  names.size > 0
    and key_of(names[0]) is some(key)
    and @entries.get(key) is some(entry)
    and entry.spelling == names[0]
    and entry.is_file == (names.size == 1)
    and (entry.is_file or entry.inside.holds(names[1..]))
}

// Two paths collide if they're the same, if one is a folder above the other, or if the first names
// in which they differ do so only in case.
pub spec fn collide(a: Str, b: Str) -> Bool {
  names_collide(a.bytes.parts('/'), b.bytes.parts('/'))
}

spec fn names_collide(a: [[u8]], b: [[u8]]) -> Bool {
  decreases a.size

  if a.is_empty() or b.is_empty() { return true }
  if a[0] == b[0] { names_collide(a[1..], b[1..]) } else { key_of(a[0]) == key_of(b[0]) }
}

spec fn key_of(name: [u8]) -> Text? { case_key(try name.utf8()) }

// Paths collide if they're the same but for case, at every level that both have.
pub proof fn same_names_collide(a: Str, b: Str) {
  claim if have_same_keys(a.bytes.parts('/'), b.bytes.parts('/')) { collide(a, b) }
  claim collide(a, a)
}

spec fn have_same_keys(a: [[u8]], b: [[u8]]) -> Bool {
  every i in 0..min(a.size, b.size) { key_of(a[i]) == key_of(b[i]) }
}

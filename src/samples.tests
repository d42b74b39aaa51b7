// Helpers that several modules' tests share.
import ./content
import ./doc_path { DocPath }
import ./layout { Layout }
import ./plans { Plans }
import ./proposals { Proposal }
import ./renames { Rename }
import ./tree { Tree }

pub fn layout_of(paths: [Str]) -> Layout {
  var made = Layout {}
  for id, path in paths { made.paths.insert(id, path) }
  made
}

// Each document is given as its path and its text. Their ids count up from 1.
pub fn tree_of(documents: [(Str, Str)]) -> Tree {
  var made = Tree()
  for (path, text) in documents { _ = made.add(path, content.read(path, text)) }
  made
}

// Each rename is given as its `from` and its `to`.
pub fn proposal_of(sample: Tree, renames: [(Str, Str)], leaves_pages: Bool = false) -> Proposal {
  asked = renames.map(((from, to)) => Rename { from, to })
  Plans().propose(:renames(asked, leaves_pages), sample)
}

// Generated paths are made from so few names that they often clash.
pub table Name | spelling: Str {
  a            | "a"
  capital_a    | "A"
  a_dash       | "a-"
  b            | "b"
  c            | "c.md"
}

pub data SamplePath { top: Name?, middle: Name?, name: Name }

pub fn SamplePath.path(self) -> DocPath {
  [@top, @middle, some(@name)].filter_map(name => name?.spelling).join("/")
}

// A plain model of a clash, for ASCII paths. It compares every file and folder that one path needs
// with every one that the other does.
pub fn cannot_coexist(a: Str, b: Str) -> Bool {
  needed_names(a).any(x => needed_names(b).any(y => {
    are_one_folder = x == y and x != a and y != b
    x.lower_ascii() == y.lower_ascii() and not are_one_folder
  }))
}

// Keeps each sample unless it would clash with one that's been kept. `paths_of` gives a sample's
// path in each tree that has to be free of clashes, such as before a move and after it.
pub fn without_clashes<T: Copy>(samples: [T], paths_of: fn(T) -> List<Text>) -> List<T> {
  var kept = List<T>(), taken = List<List<Text>>()
  for sample in samples {
    paths = paths_of(sample)
    if taken.any(others => any i in 0..paths.size { cannot_coexist(others[i], paths[i]) }) {
      continue
    }

    kept.push(sample)
    taken.push(paths)
  }

  kept
}

fn needed_names(path: Str) -> List<Text> {
  var names: List<Text> = [path]
  for at, byte in path.bytes {
    if byte == '/' { names.push(path[..at]) }
  }

  names
}

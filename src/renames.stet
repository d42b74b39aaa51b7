// Turns a writer's renames into the moves that they ask for.
import json { Json }
import ./conflict { Conflict }
import ./doc_path { DocPath, case_key }
import ./layout { DocId, Layout }
import ./pattern { Mistake, Pattern, Template }

type Written = Text where 1 <= it.size <= doc_path.max_size
type Start = Int where 0 <= it <= 1_000_000_000
type Step = Int where 1 <= it <= 1_000_000_000

// If `from` and `to` end in a slash, they name folders, which move with all that's in them.
pub data Rename is Json {
  from: Written,
  to: Written,
  start: Start = 1,
  step: Step = 1,
  count_per_folder: Bool = false,
}

pub data Move is Json { id: DocId, from: DocPath, to: DocPath }

// From old paths to new.
pub fn path_map(moves: [Move]) -> Map<Text, Text> {
  claim every move in moves { result.has(move.from) }
  claim every from, to in result {
    any move in moves { move.from == from and move.to == to }
  }

  Map.of(moves, move => ("{move.from}", "{move.to}"))
}

// `matches` has the number of documents that each rename applied to.
pub data Renaming { moves: List<Move> = [], conflicts: List<Conflict> = [], matches: List<Int> }

pub data BadRename { index: Size, mistake: Mistake }

// Every rename looks at the tree as it is now, and a document follows the first that matches it.
pub fn propose(renames: [Rename], layout: Layout) -> Renaming {
  claim if succeeds {
    every move in result.moves {
      layout.paths.row(move.id) == move.from and not move.nests_a_folder(renames)
    }
  }

  var renamers = List<Renamer>()
  for index, rename in renames {
    invariant renamers.size == index and every i in 0..index { renamers[i].rename == renames[i] }

    renamers.push(Renamer(rename) catch mistake { fail BadRename { index, mistake } })
  }

  var renaming = Renaming { matches: List.filled(renames.size, 0) }
  rows = layout.paths.all().to_list().sorted_by(((_, path)) => doc_path.reading_order(path))
  prove every (id, from) in rows { layout.paths.row(id) == from }
  for (id, from) in rows {
    invariant renamers.size == renames.size
    invariant every i in 0..renames.size { renamers[i].rename == renames[i] }
    invariant every move in renaming.moves {
      layout.paths.row(move.id) == move.from and not move.nests_a_folder(renames)
    }

    (index, renamed) = apply_first(edit renamers, from) else continue
    renaming.matches[index] += 1
    prove every i in 0..index { not renames[i].applies_to(from) }
    prove renames[index].takes(from, renamed.from.size)
    prove every i in 0..renames.size {
      every size in 0..=from.size {
        if renames[i].takes_first(from, size)
            and every earlier in 0..i { not renames[earlier].applies_to(from) } {
          i == index and size == renamed.from.size
        }
      }
    }

    renaming.add(id, from, renamed)
  }

  renaming
}

fn apply_first(edit renamers: List<Renamer>, path: Str) -> (Size, Renamed)? {
  claim renamers.size == old renamers.size
  claim every i in 0..renamers.size { renamers[i].rename == (old renamers)[i].rename }
  claim if result is some((index, renamed)) {
    index < renamers.size
      and path.starts_with(renamed.from)
      and renamers[index].rename.takes_first(path, renamed.from.size)
      and every i in 0..index { not renamers[i].rename.applies_to(path) }
  }

  for index in 0..renamers.size {
    if renamers[index].apply(path) is some(renamed) { return (index, renamed) }
  }

  none
}

// The start of a document's path that a rename matched, and what takes its place.
data Renamed { from: Text, to: Text }

fn Renaming.add(edit self, id: DocId, from: DocPath, renamed: Renamed) {
  proved require from.starts_with(renamed.from)

  // A document that can't move blocks the plan, and isn't just left out of it.
  spec wanted_path = renamed.to.bytes + from.bytes[renamed.from.size..]
  claim if @conflicts.is_empty() {
    (old @conflicts).is_empty() and (wanted_path == from or @moves.size > old @moves.size)
  }

  claim every move in @moves {
    (old @moves).has(move)
      or move.id == id
        and move.from == from
        and not (renamed.from.ends_with("/") and goes_deeper(from, move.to, renamed.from.size))
  }

  if is_inside(renamed.to, renamed.from) {
    // A folder's documents come together, and it's reported for just the first.
    refusal = Conflict { reason: :inside_itself, path: renamed.from, to: shortened(renamed.to) }
    if @conflicts.last() != refusal { @conflicts.push(refusal) }
    return
  }

  wanted = renamed.to + from[renamed.from.size..]
  if DocPath.of(wanted) is some(to) {
    if to != from { @moves.push(Move { id, from, to }) }
  } else {
    @conflicts.push(Conflict { reason: :invalid_path, path: from, to: shortened(wanted) })
  }
}

// A change of case doesn't make it another folder.
fn is_inside(path: Str, folder: Str) -> Bool {
  folder.ends_with("/") and (extends(path, folder) or extends(case_key(path), case_key(folder)))
}

fn extends(text: Str, start: Str) -> Bool { text.size > start.size and text.starts_with(start) }

// A template that repeats a capture can make a path far too long to send back whole.
fn shortened(path: Str) -> Text {
  if path.size <= doc_path.max_size { path } else { "{path.first_bytes(doc_path.max_size)}…" }
}

// `counts` has how many files or folders have been numbered so far, by the folder that they're in
// or else all under "".
type Renamer {
  rename: Rename,
  pattern: Pattern,
  template: Template,
  counts: Map<Text, Int> = Map(),
  folders: Map<Text, Renamed> = Map(),  // Those that have been renamed, so each is counted once.
}
  claim @rename.pattern() is some(parsed) and identical(parsed, @pattern)
  claim every folder, renamed in @folders { renamed.from == folder and @pattern.matches(folder) }

fn Renamer.new(rename: Rename) -> Renamer {
  claim if succeeds { result.rename == rename }

  if rename.from.ends_with("/") != rename.to.ends_with("/") { fail Mistake.folder_and_file }
  if rename.from.starts_with("/") { fail Mistake.leading_slash }

  pattern = Pattern.parse(rename.from)
  template = Template.parse(if rename.to == "/" { "" } else { rename.to }, pattern)
  Renamer { rename, pattern, template }
}

// If several of the folders above a document match, the outermost one moves.
fn Renamer.apply(edit self, path: Str) -> Renamed? {
  claim @rename == old @rename
  claim match result {
    some(renamed) => path.starts_with(renamed.from) and @rename.takes_first(path, renamed.from.size)
    none => not @rename.applies_to(path)
  }

  if not @rename.from.ends_with("/") { return @rename_whole(path) }
  if not @pattern.may_match_start_of(path) { return none }

  for at, byte in path.bytes {
    invariant @rename == old @rename
    invariant every size in 0..=at { not @rename.takes(path, size) }

    if byte != '/' { continue }
    folder = path[..at + 1]
    if @folders.get(folder) is some(renamed) { return renamed }
    if @rename_whole(folder) is some(renamed) {
      @folders[folder] = renamed
      return renamed
    }
  }

  none
}

fn Renamer.rename_whole(edit self, name: Str) -> Renamed? {
  claim @rename == old @rename
    and identical(@pattern, old @pattern)
    and identical(@folders, old @folders)
  claim (result is not none) == @pattern.matches(name)
  claim result is not some(renamed) or renamed.from == name

  parts = try @pattern.split(name)
  group = if @rename.count_per_folder {
    doc_path.folders_of(name.trim_suffix("/")).join("/")
  } else {
    ""
  }

  edit count = @counts.get_or_insert(group, 0)
  to = @template.fill(parts, @rename.start + count * @rename.step)
  count += 1
  Renamed { from: name, to }
}

// Whether the move comes from a folder's rename, and leaves the document deeper in that folder.
pub spec fn Move.nests_a_folder(self, renames: [Rename]) -> Bool {
  any index, rename in renames {
    rename.from.ends_with("/")
      and (every earlier in 0..index { not renames[earlier].applies_to(@from) })
      and any size in 0..=@from.size {
        rename.takes_first(@from, size) and goes_deeper(@from, @to, size)
      }
  }
}

spec fn goes_deeper(from: [u8], to: [u8], folder_size: Int) -> Bool {
  0 <= folder_size <= from.size and to.size > from.size and to.starts_with(from[..folder_size])
}

spec fn Rename.applies_to(self, path: Str) -> Bool {
  any size in 0..=path.size { @takes(path, size) }
}

spec fn Rename.takes_first(self, path: Str, size: Int) -> Bool {
  @takes(path, size) and every fewer in 0..size { not @takes(path, fewer) }
}

// Whether the first `size` bytes of the path are a folder or a file that the rename matches.
spec fn Rename.takes(self, path: Str, size: Int) -> Bool {
  0 <= size <= path.size
    and (if @from.ends_with("/") { size > 0 and path[size - 1] == '/' } else { size == path.size })
    and @pattern() is some(parsed)
    and parsed.matches(path[..size])
}

fn Rename.pattern(self) -> Pattern? {
  Pattern.parse(@from) catch _ { none }
}

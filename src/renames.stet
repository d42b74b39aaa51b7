// Turns a writer's renames into the moves that they ask for.
import json { Json }
import ./conflict { Conflict }
import ./doc_path { DocPath, case_key }
import ./layout { DocId, Layout }
import ./pattern { Mistake, Pattern, Template }

type Written = Text where 1 <= it.size <= doc_path.max_size
type Start = Int where 0 <= it <= 1_000_000_000
type Step = Int where 1 <= it <= 1_000_000_000

// If `from` and `to` end in a slash, they name folders, which move with all that's in them.
pub data Rename is Json {
  from: Written,
  to: Written,
  start: Start = 1,
  step: Step = 1,
  count_per_folder: Bool = false,
}

pub data Move is Json { id: DocId, from: DocPath, to: DocPath }

// From old paths to new.
pub fn path_map(moves: [Move]) -> Map<Text, Text> {
  Map.of(moves, move => ("{move.from}", "{move.to}"))
}

// `matches` has the number of documents that each rename applied to.
pub data Proposal { moves: List<Move> = [], conflicts: List<Conflict> = [], matches: List<Int> }

pub data BadRename { index: Size, mistake: Mistake }

// Every rename looks at the tree as it is now, and a document follows the first that matches it.
pub fn propose(renames: [Rename], layout: Layout) -> Proposal {
  var renamers = List<Renamer>()
  for index, rename in renames {
    renamers.push(Renamer(rename) catch mistake { fail BadRename { index, mistake } })
  }

  var proposal = Proposal { matches: List.filled(renames.size, 0) }
  for (id, from) in layout.paths.all()
      .to_list()
      .sorted_by(((_, path)) => doc_path.reading_order(path)) {
    for index, edit renamer in renamers {
      renamed = renamer.apply(from) else continue
      proposal.matches[index] += 1
      proposal.add(id, from, renamed)
      break
    }
  }

  proposal
}

// The start of a document's path that a rename matched, and what takes its place.
data Renamed { from: Text, to: Text }

fn Proposal.add(edit self, id: DocId, from: DocPath, renamed: Renamed) {
  if is_inside(renamed.to, renamed.from) {
    // A folder's documents come together, and it's reported for just the first.
    refusal = Conflict { reason: :inside_itself, path: renamed.from, to: shortened(renamed.to) }
    if @conflicts.last() != refusal { @conflicts.push(refusal) }
    return
  }

  wanted = renamed.to + from[renamed.from.size..]
  if DocPath.of(wanted) is some(to) {
    if to != from { @moves.push(Move { id, from, to }) }
  } else {
    @conflicts.push(Conflict { reason: :invalid_path, path: from, to: shortened(wanted) })
  }
}

// A change of case doesn't make it another folder.
fn is_inside(path: Str, folder: Str) -> Bool {
  folder.ends_with("/")
    and case_key(path).strip_prefix(case_key(folder)) is some(rest)
    and rest != ""
}

// A template that repeats a capture can make a path far too long to send back whole.
fn shortened(path: Str) -> Text {
  if path.size <= doc_path.max_size { path } else { "{path.first_bytes(doc_path.max_size)}…" }
}

// `counts` has how many files or folders have been numbered so far, by the folder that they're in
// or else all under "".
type Renamer {
  rename: Rename,
  pattern: Pattern,
  template: Template,
  counts: Map<Text, Int> = Map(),
  folders: Map<Text, Renamed> = Map(),  // Those that have been renamed, so each is counted once.
}

fn Renamer.new(rename: Rename) -> Renamer {
  if rename.from.ends_with("/") != rename.to.ends_with("/") { fail Mistake.folder_and_file }
  if rename.from.starts_with("/") { fail Mistake.leading_slash }

  pattern = Pattern.parse(rename.from)
  template = Template.parse(if rename.to == "/" { "" } else { rename.to }, pattern)
  Renamer { rename, pattern, template }
}

// If several of the folders above a document match, the outermost one moves.
fn Renamer.apply(edit self, path: Str) -> Renamed? {
  if not @rename.from.ends_with("/") { return @rename_whole(path) }
  if not @pattern.may_match_start_of(path) { return none }

  for at, byte in path.bytes {
    if byte != '/' { continue }
    folder = path[..at + 1]
    if @folders.get(folder) is some(renamed) { return renamed }
    if @rename_whole(folder) is some(renamed) {
      @folders[folder] = renamed
      return renamed
    }
  }

  none
}

fn Renamer.rename_whole(edit self, name: Str) -> Renamed? {
  parts = try @pattern.split(name)
  group = if @rename.count_per_folder {
    doc_path.folders_of(name.trim_suffix("/")).join("/")
  } else {
    ""
  }

  edit count = @counts.get_or_insert(group, 0)
  to = @template.fill(parts, @rename.start + count * @rename.step)
  count += 1
  Renamed { from: name, to }
}

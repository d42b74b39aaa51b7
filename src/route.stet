// Which document a link reaches, and how to write a link that reaches a given one.
part proofs/route

import unicode
import ./doc_path
import ./link { Link }

// The way from a folder to a file or another folder. It starts from the top of the tree if it's
// rooted, goes up `ups` levels, and then goes down through `names`.
pub data Route { is_rooted: Bool, ups: Size, names: List<Str>, ends_in_slash: Bool }

pub fn parse(address: Str) -> Route {
  spec steps = address.bytes.parts('/')
  claim result.ups == ups_in(steps) and result.names == names_in(steps)
  claim result.is_rooted == address.starts_with("/")
  claim result.ends_in_slash == not is_name(steps[steps.size - 1])

  var ups = 0, names = List<Str>(), ends_in_slash = false
  for name in address.split('/') {
    spec done = steps.size - _rest.remaining().size

    invariant 0 <= done <= steps.size and _rest.remaining() == steps[done..]
    invariant ups == ups_in(steps[..done]) and names == names_in(steps[..done])
    invariant if done > 0 { ends_in_slash == not is_name(steps[done - 1]) }

    ends_in_slash = name is "" | "." | ".."
    if name == ".." and names.pop() is none { ups += 1 }
    if not ends_in_slash { names.push(name) }
  }

  Route { is_rooted: address.starts_with("/"), ups, names, ends_in_slash }
}

// Returns none if the route climbs out of the tree.
pub fn Route.follow(self, folders: [Str]) -> List<Str>? {
  depth = if @is_rooted { 0 } else { folders.size }
  if @ups > depth { none } else { folders[..depth - @ups] + @names }
}

// Returns the shortest route from inside `folders` to `target`.
pub fn between(folders: [Str], target: [Str], is_rooted: Bool, ends_in_slash: Bool) -> Route {
  claim result.follow(folders) is some(place) and place == target

  if is_rooted {
    return Route { is_rooted, ups: 0, names: target, ends_in_slash }
  }

  shared = doc_path.shared_depth(folders, target)
  Route { is_rooted, ups: folders.size - shared, names: target[shared..], ends_in_slash }
}

// The address is safe anywhere that a link can be written, in Markdown or HTML, quoted or not.
pub fn Route.address(self, starts_with_dot: Bool) -> Text {
  var steps = List.filled<Text>(@ups, "..") + @names.map(name => escape(name))
  if not @is_rooted and @ups == 0 and (starts_with_dot or steps.is_empty()) { steps.insert(0, ".") }
  if @ends_in_slash { steps.push("") }
  if @is_rooted { "/{steps.join("/")}" } else { steps.join("/") }
}

// Letters of every script are left readable.
fn escape(name: Str) -> Text {
  var escaped = ""
  for char in name.chars {
    if char is 'a'..='z' | '0'..='9' | '-' | '.' | '_' | '+' | '@' or unicode.is_letter(char) {
      escaped.push_char(char)
    } else {
      escaped.add("{char}".percent_encode())
    }
  }

  escaped
}

// A link to a folder reaches the first of these that the folder has.
const index_pages: List<Text> = ["index.md", "README.md", "index.html"]

// Returns the one of `paths` that the link reaches from the document at `from`.
pub fn reach(written: Link, from: Str, paths: Set<Text>) -> Text? {
  claim match result {
    some(path) => paths.has(path) and every other in paths { prefers(written, from, path, other) }
    none => every other in paths { rank(written, from, other) is none }
  }

  address = try written.decoded()
  route = parse(address)
  proof walk_is_short(start_of(address, from), address.bytes.parts('/'))
  names = try route.follow(doc_path.folders_of(from))
  prove walk(start_of(address, from), address.bytes.parts('/')) is some(end) and end == names
  place = names.join("/")
  if not route.ends_in_slash and paths.has(place) { return place }
  for page in index_pages {
    path = if names.is_empty() { page } else { "{place}/{page}" }
    if paths.has(path) { return path }
  }

  none
}

// The rest of this file says what a link reaches, as NOTES.md does, without the code above. Only
// undoing the link's escapes is shared.

// Whether the link can mean `path`, and would sooner mean that than `other`.
pub spec fn prefers(written: Link, from: Str, path: Str, other: Str) -> Bool {
  rank(written, from, path) is some(place)
    and (path == other or rank(written, from, other) is not some(rival) or place < rival)
}

// A link means the file that it names, or else an index page of the folder that it names. This is
// where `path` comes among those.
pub spec fn rank(written: Link, from: Str, path: Str) -> Int? {
  address = try written.decoded()
  steps = address.bytes.parts('/')
  place = try walk(start_of(address, from), steps)
  if is_name(steps[steps.size - 1]) and path == place.join("/") { return 0 }
  if path == (place + ["index.md".bytes]).join("/") { return 1 }
  if path == (place + ["README.md".bytes]).join("/") { return 2 }
  if path == (place + ["index.html".bytes]).join("/") { return 3 }
  none
}

spec fn start_of(address: Str, from: Str) -> List<List<u8>> {
  names = from.bytes.parts('/')
  if address.starts_with("/") { [] } else { names[..names.size - 1] }
}

// Takes one step at a time, and returns none if any leaves the tree.
spec fn walk(start: List<List<u8>>, steps: List<List<u8>>) -> List<List<u8>>? {
  step = steps.last() else return start
  here = try walk(start, steps[..steps.size - 1])
  if is_name(step) { return here + [step] }
  if step != ".." { return here }
  if here.is_empty() { none } else { here[..here.size - 1] }
}

spec fn is_name(step: [u8]) -> Bool { step != "" and step != "." and step != ".." }

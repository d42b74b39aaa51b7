// Which document a link reaches, and how to write a link that reaches a given one.
part proofs/route

import unicode
import ./doc_path { DocPath }
import ./link { Link, Syntax }

// The way from a folder to a file or another folder. It starts from the top of the tree if it's
// rooted, goes up `ups` levels, and then goes down through `names`.
pub data Route { is_rooted: Bool, ups: Size, names: List<Str>, ends_in_slash: Bool }

pub fn parse(address: Str) -> Route {
  spec steps = address.bytes.parts('/')
  claim result.ups == ups_in(steps) and result.names == names_in(steps)
  claim result.is_rooted == address.starts_with("/")
  claim result.ends_in_slash == not is_name(steps[steps.size - 1])

  var ups = 0, names = List<Str>(), ends_in_slash = false
  for name in address.split('/') {
    spec done = steps.size - _rest.remaining().size

    invariant 0 <= done <= steps.size and _rest.remaining() == steps[done..]
    invariant ups == ups_in(steps[..done]) and names == names_in(steps[..done])
    invariant if done > 0 { ends_in_slash == not is_name(steps[done - 1]) }

    ends_in_slash = name is "" | "." | ".."
    if name == ".." and names.pop() is none { ups += 1 }
    if not ends_in_slash { names.push(name) }
  }

  Route { is_rooted: address.starts_with("/"), ups, names, ends_in_slash }
}

// Returns none if the route climbs out of the tree.
pub fn Route.follow(self, folders: [Str]) -> List<Str>? {
  depth = if @is_rooted { 0 } else { folders.size }
  if @ups > depth { none } else { folders[..depth - @ups] + @names }
}

// Returns the shortest route from inside `folders` to `target`.
fn between(folders: [Str], target: [Str], is_rooted: Bool, ends_in_slash: Bool) -> Route {
  claim result.follow(folders) is some(place) and place == target

  if is_rooted {
    return Route { is_rooted, ups: 0, names: target, ends_in_slash }
  }

  shared = doc_path.shared_depth(folders, target)
  Route { is_rooted, ups: folders.size - shared, names: target[shared..], ends_in_slash }
}

// How a link is written, apart from where it leads.
pub data Style { syntax: Syntax, is_rooted: Bool, starts_with_dot: Bool }

// Returns a link that names the document at `target`, for the one at `from` to hold.
pub fn to_file(from: Str, target: Str, style: Style) -> Link {
  proved require DocPath.of(target) is not none
  claim rank(result, from, target) == 0
  claim every other: Text { prefers(result, from, target, other) }

  (folders, names) = (doc_path.folders_of(from), target.split('/').list())
  var way = between(folders, names[..names.size - 1], style.is_rooted, ends_in_slash: false)
  way.names.push(names[names.size - 1])
  spec start = if style.is_rooted { folders[..0] } else { folders[..] }
  prove way.ups <= start.size and start[..start.size - way.ups] + way.names == names
  prove every name in way.names { is_name(name) and not name.has('/') }
  steps = way.steps(style.starts_with_dot)
  proof parts_of_joined(steps)
  proof walk_is_short(start_of(steps.join("/"), from), steps)
  proof parts_rejoin(target, names, "/")
  made = link_of(steps, style.syntax)
  prove start_of(steps.join("/"), from) == start
  prove walk(start_of(steps.join("/"), from), steps) is some(end) and end == names

  made
}

// What this reaches depends on which index pages the folder has.
pub fn to_folder(from: Str, folder: [Str], style: Style, ends_in_slash: Bool) -> Link {
  way = between(doc_path.folders_of(from), folder, style.is_rooted, ends_in_slash)
  link_of(way.steps(style.starts_with_dot), style.syntax)
}

// The address is safe anywhere that a link can be written, in Markdown or HTML, quoted or not.
fn link_of(steps: [Str], syntax: Syntax) -> Link {
  claim result.address() is some(address) and address == steps.join("/")

  escaped = steps.map(step => escape(step))
  proof joined_spelling(escaped, steps)
  proof strict_is_lenient(escaped.join("/"))
  made = Link { written: escaped.join("/"), syntax }
  prove link.is_plain(made.written)
  prove made.written.bytes.percent_decoded_leniently(false) == steps.join("/")
  proof utf8_of_joined(steps)
  made
}

// The parts between the slashes of its address.
fn Route.steps(self, starts_with_dot: Bool) -> List<Str> {
  claim if @is_to_file() {
    result.size > 0
      and (every step in result { not step.has('/') })
      and (result[0] == "") == @is_rooted
      and is_name(result[result.size - 1])
      and ups_in(result) == @ups
      and names_in(result) == @names
  }

  start: List<Str> = if @is_rooted {
    [""]
  } else if @ups == 0 and (starts_with_dot or @names.is_empty()) {
    ["."]
  } else {
    List.filled(@ups, "..")
  }

  proof only_ups(start)
  proof then_names(start, @names)
  var steps = start + @names
  if @ends_in_slash or (@is_rooted and @names.is_empty()) { steps.push("") }
  steps
}

// Letters of every script are left readable.
fn escape(name: Str) -> Text {
  claim spells(result, name)

  var escaped = ""
  spec var done: List<u8> = []
  for char in name.chars {
    invariant done + _rest.bytes == name.bytes and spells(escaped, done)

    spec before = escaped
    add_escaped(edit escaped, char)
    proof longer_spelling(before, done, escaped.bytes[before.size..], "{char}")
    spec done = done + "{char}"
  }

  escaped
}

fn add_escaped(edit escaped: Text, char: Char) {
  claim escaped.starts_with(old escaped) and spells(escaped.bytes[old escaped.size..], "{char}")

  if char is 'a'..='z' | 'A'..='Z' | '0'..='9' | '-' | '.' | '_' | '+' | '@'
      or (Int(char) > 0x7f and unicode.is_letter(char)) {
    escaped.push_char(char)
  } else {
    escaped.add("{char}".percent_encode())
  }
}

// A link to a folder reaches the first of these that the folder has.
const index_pages: List<Text> = ["index.md", "README.md", "index.html"]

// Returns the one of `paths` that the link reaches from the document at `from`.
pub fn reach(written: Link, from: Str, paths: Set<Text>) -> Text? {
  claim match result {
    some(path) => reaches(written, from, paths, path)
    none => every other in paths { rank(written, from, other) is none }
  }

  address = try written.decoded()
  route = parse(address)
  proof walk_is_short(start_of(address, from), address.bytes.parts('/'))
  names = try route.follow(doc_path.folders_of(from))
  prove walk(start_of(address, from), address.bytes.parts('/')) is some(end) and end == names
  place = names.join("/")
  proof joined_page(names, "index.md")
  proof joined_page(names, "README.md")
  proof joined_page(names, "index.html")
  if not route.ends_in_slash and paths.has(place) { return place }
  for page in index_pages {
    path = if names.is_empty() { page } else { "{place}/{page}" }
    if paths.has(path) { return path }
  }

  none
}

// The rest of this file says what a link reaches, as NOTES.md does, without the code above. Only
// undoing Markdown's and HTML's escapes is shared.

pub spec fn reaches(written: Link, from: Str, paths: Set<Text>, path: Str) -> Bool {
  paths.has(path) and every other in paths { prefers(written, from, path, other) }
}

// Whether the link can mean `path`, and would sooner mean that than `other`.
pub spec fn prefers(written: Link, from: Str, path: Str, other: Str) -> Bool {
  rank(written, from, path) is some(place)
    and (path == other or rank(written, from, other) is not some(rival) or place < rival)
}

// A link means the file that it names, or else an index page of the folder that it names. This is
// where `path` comes among those.
pub spec fn rank(written: Link, from: Str, path: Str) -> Int? {
  opaque

  claim result is not some(place) or place >= 0

  address = try written.address()
  steps = address.parts('/')
  place = try walk(start_of(address, from), steps)
  if is_name(steps[steps.size - 1]) and path == place.join("/") { return 0 }
  if path == (place + ["index.md".bytes]).join("/") { return 1 }
  if path == (place + ["README.md".bytes]).join("/") { return 2 }
  if path == (place + ["index.html".bytes]).join("/") { return 3 }
  none
}

spec fn start_of(address: [u8], from: Str) -> List<List<u8>> {
  names = from.bytes.parts('/')
  if address.starts_with("/") { [] } else { names[..names.size - 1] }
}

// Takes one step at a time, and returns none if any leaves the tree.
spec fn walk(start: List<List<u8>>, steps: List<List<u8>>) -> List<List<u8>>? {
  step = steps.last() else return start
  here = try walk(start, steps[..steps.size - 1])
  if is_name(step) { return here + [step] }
  if step != ".." { return here }
  if here.is_empty() { none } else { here[..here.size - 1] }
}

spec fn is_name(step: [u8]) -> Bool { step != "" and step != "." and step != ".." }

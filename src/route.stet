// Where a link leads and which document it reaches, and how to write a link that leads somewhere.
part proofs/route

import unicode
import ./doc_path { DocPath }
import ./link { Link, Syntax }

// The names that lead from the top of the tree to a file or a folder, stored or not. A place
// outside the tree begins with a ".." for each level that it's above the top.
pub type Place = List<[u8]>

pub fn folder_of(path: Str) -> Place {
  claim result == folder_above(path)
  claim if DocPath.of(path) is not none { is_place(result) }

  var names = path.bytes.split('/').list()
  _ = names.pop()
  names
}

// Returns the place that an address names from inside the folder `from`.
pub fn follow(address: [u8], from: Place) -> Place {
  spec steps = address.parts('/')
  claim result == place_at(address, from)
  claim if is_place(from) { is_place(result) }

  var place: Place = if address.starts_with("/") { [] } else { from }
  for step in address.split('/') {
    spec done = steps.size - _rest.remaining().size

    invariant 0 <= done <= steps.size and _rest.remaining() == steps[done..]

    // The loop takes the same steps as the spec does.
    invariant place == walk(start_of(address, from), steps[..done])

    if step == ".." and place.last() is some(name) and name != ".." {
      _ = place.pop()
    } else if step != "" and step != "." {
      place.push(step)
    }
  }

  place
}

// An address that ends in a slash, "." or ".." can only name a folder.
pub fn ends_in_name(address: [u8]) -> Bool {
  claim result == has_last_name(address)

  address.split('/').last() is some(step) and step != "" and step != "." and step != ".."
}

// How a link is written, apart from where it leads.
pub data Style {
  syntax: Syntax,
  is_base: Bool,
  is_rooted: Bool,
  starts_with_dot: Bool,
  final_slash: Slash,
}

pub type Slash = without | after_name | always

// Returns a link that names the document at `target` from inside the folder `from`.
pub fn to_file(from: Place, target: Str, style: Style) -> Link {
  spec is_path = DocPath.of(target) is not none
  claim result.is_base == style.is_base
  claim if is_path { rank(result, from, target) == 0 }
  claim if is_path {
    every other: Text { prefers(result, from, target, other) }
  }

  names = target.bytes.split('/').list()
  shared = doc_path.shared_depth(from, names[..names.size - 1])
  steps = steps_between(from, names, shared, style)
  prove if is_path { is_place(names) and is_name(steps[steps.size - 1]) }
  proof parts_of_joined(steps)
  proof parts_rejoin(target, names, "/")
  made = link_of(steps, style)

  // Following the link comes to just the target's names.
  prove if is_path {
    made.address().parts('/') == steps and place_of(made, from) == names
  }

  made
}

// What this reaches depends on what's stored there, such as a folder's index pages.
pub fn to_place(from: Place, place: Place, style: Style) -> Link {
  claim result.is_base == style.is_base
  claim if is_place(place) { place_of(result, from) == place }

  var steps = steps_between(from, place, doc_path.shared_depth(from, place), style)
  last = steps[steps.size - 1]
  ends_in_slash = match style.final_slash {
    :without => false
    :after_name => ends_in_name(last)
    :always => true
  }

  if ends_in_slash or last == "" { steps.push("") }  // The top of the tree is written as a slash.
  prove if is_place(place) { is_way(steps, from, place) }
  proof parts_of_joined(steps)
  link_of(steps, style)
}

// The parts between the slashes of an address that goes up from `from` until just `shared` of its
// names are left, and then down to `place`. No way leads down to the top of the tree from above it,
// so that takes a leading slash.
fn steps_between(from: Place, place: Place, shared: Size, style: Style) -> List<[u8]> {
  proved require shared <= from.size and shared <= place.size and from[..shared] == place[..shared]
  claim if is_place(place) { is_way(result, from, place) }
  claim if shared < place.size { result.last() == place.last() }

  if style.is_rooted or from[shared..].has("..") {
    proof walks_down(place, 0)
    proof walks_in_pieces([], ["".bytes], place)
    return ["".bytes] + place
  }

  ups = List.filled(from.size - shared, "..".bytes)
  proof walks_up(from, ups)
  proof walks_down(place, shared)
  proof walks_in_pieces(from, ups, place[shared..])
  steps = ups + place[shared..]
  proof walks_in_pieces(from, [".".bytes], steps)
  needs_dot = steps.is_empty() or (style.starts_with_dot and steps[0] != "..")
  if needs_dot { [".".bytes] + steps } else { steps }
}

// The address is safe anywhere that a link can be written, in Markdown or HTML, quoted or not.
fn link_of(steps: [[u8]], style: Style) -> Link {
  claim result.address() == steps.join("/") and result.is_base == style.is_base

  escaped = steps.map(step => escape(step))
  proof joined_spelling(escaped, steps)
  proof strict_is_lenient(escaped.join("/"))
  made = Link { written: escaped.join("/"), syntax: style.syntax, is_base: style.is_base }
  prove link.is_plain(made.written)  // So only its percent signs are escapes.
  made
}

// Letters of every script are left readable.
fn escape(step: [u8]) -> Text {
  claim spells(result, step)

  name = step.utf8() else return step.percent_encode()
  var escaped = ""
  spec var done: List<u8> = []
  for char in name.chars {
    invariant done + _rest.bytes == name.bytes and spells(escaped, done)

    spec before = escaped
    add_escaped(edit escaped, char)
    proof longer_spelling(before, done, escaped.bytes[before.size..], "{char}")
    spec done = done + "{char}"
  }

  escaped
}

fn add_escaped(edit escaped: Text, char: Char) {
  claim escaped.starts_with(old escaped) and spells(escaped.bytes[old escaped.size..], "{char}")

  if char is 'a'..='z' | 'A'..='Z' | '0'..='9' | '-' | '.' | '_' | '+' | '@'
      or (Int(char) > 0x7f and unicode.is_letter(char)) {
    escaped.push_char(char)
  } else {
    escaped.add("{char}".percent_encode())
  }
}

// A link to a folder reaches the first of these that the folder has.
const index_pages: List<Text> = ["index.md", "README.md", "index.html"]

// Returns the one of `paths` that the link reaches from inside the folder `from`.
pub fn reach(written: Link, from: Place, paths: Set<Text>) -> Text? {
  proved require doc_path.are_short(paths)
  claim match result {
    some(path) => reaches(written, from, paths, path)
    none => every other in paths { rank(written, from, other) is none }
  }

  address = written.decoded()
  if is_past_any_path(address, from) { return none }

  names = follow(address, from)
  place = names.join("/")
  proof joined_page(names, "index.md")
  proof joined_page(names, "README.md")
  proof joined_page(names, "index.html")
  may_be_file = ends_in_name(address)
  if may_be_file and stored(place, paths) is some(path) { return path }
  for page in index_pages {
    index = if names.is_empty() { copy page.bytes } else { (copy place) + "/".bytes + page.bytes }
    if stored(index, paths) is some(path) { return path }
  }

  // A site serves x.md as x.html or as x.
  if not may_be_file { return none }
  if place.strip_suffix(".html") is some(stem) and stored(stem + ".md".bytes, paths) is some(path) {
    return path
  }

  stored(place + ".md".bytes, paths)
}

// A name can't be this long and reach a document, even as x.html for x.md.
const too_long = doc_path.max_size + ".html".size

// A base can lead to a folder of any length. This rules out a link that's too short to climb back,
// without the cost of following it from there.
fn is_past_any_path(address: [u8], from: Place) -> Bool {
  claim if result { place_at(address, from).join("/").size >= too_long }

  if address.starts_with("/") or not is_too_long(from) { return false }
  steps = address.split('/').list()
  ups = steps.count(step => step == "..")
  proof walk_keeps_start(from, address.parts('/'))
  proof joined_size(place_at(address, from))
  ups < from.size and is_too_long(from[..from.size - ups])
}

fn is_too_long(names: [[u8]]) -> Bool {
  names.size > too_long or names.any(name => name.size >= too_long)
}

fn stored(wanted: [u8], paths: Set<Text>) -> Text? {
  claim match result {
    some(found) => found == wanted and paths.has(found)
    none => every other in paths { other != wanted }
  }

  path = try wanted.utf8()
  if paths.has(path) { path } else { none }
}

// The rest of this file says where a link leads, as README.md and NOTES.md do, without the code
// above. Only undoing Markdown's and HTML's escapes is shared.

pub spec fn reaches(written: Link, from: Place, paths: Set<Text>, path: Str) -> Bool {
  paths.has(path) and every other in paths { prefers(written, from, path, other) }
}

// Whether the link can mean `path`, and would sooner mean that than `other`.
pub spec fn prefers(written: Link, from: Place, path: Str, other: Str) -> Bool {
  rank(written, from, path) is some(place)
    and (path == other or rank(written, from, other) is not some(rival) or place < rival)
}

// A link means the file that it names, or else an index page of the folder that it names, or else
// the Markdown file that it's short for. This is where `path` comes among those.
pub spec fn rank(written: Link, from: Place, path: Str) -> Int? {
  opaque

  claim result is not some(place) or place >= 0

  place = place_of(written, from)
  (file, names_file) = (place.join("/"), has_last_name(written.address()))
  if names_file and path == file { return 0 }
  if path == (place + ["index.md".bytes]).join("/") { return 1 }
  if path == (place + ["README.md".bytes]).join("/") { return 2 }
  if path == (place + ["index.html".bytes]).join("/") { return 3 }
  if not names_file { return none }
  if file.ends_with(".html") and path == file[..file.size - ".html".size] + ".md".bytes { return 4 }
  if path == file + ".md".bytes { return 5 }
  none
}

// A link that reaches no document names the same place from its new folder. It's unchanged if that
// does so, if it may be a placeholder or is in a formula, or if its document leaves all such links
// alone.
pub spec fn keeps_place(was: Link, from: Place, now: Link, to: Place, leaves_broken: Bool) -> Bool {
  if leaves_broken or was.is_left_if_broken() or place_of(was, to) == place_of(was, from) {
    now.is_written_like(was)
  } else {
    place_of(now, to) == place_of(was, from)
  }
}

pub spec fn place_of(written: Link, from: Place) -> Place { place_at(written.address(), from) }

pub spec fn place_at(address: [u8], from: Place) -> Place {
  walk(start_of(address, from), address.parts('/'))
}

pub spec fn has_last_name(address: [u8]) -> Bool {
  steps = address.parts('/')
  is_name(steps[steps.size - 1])
}

pub spec fn folder_above(path: Str) -> Place {
  names = path.bytes.parts('/')
  names[..names.size - 1]
}

spec fn start_of(address: [u8], from: Place) -> Place {
  if address.starts_with("/") { [] } else { from }
}

// Takes one step at a time.
spec fn walk(start: Place, steps: Place) -> Place {
  step = steps.last() else return start
  here = walk(start, steps[..steps.size - 1])
  if is_name(step) { return here + [step] }
  if step != ".." { return here }
  if here.is_empty() or here[here.size - 1] == ".." { here + [step] } else { here[..here.size - 1] }
}

spec fn is_name(step: [u8]) -> Bool { step != "" and step != "." and step != ".." }

pub spec fn is_place(names: Place) -> Bool {
  every i in 0..names.size {
    not names[i].has('/')
      and (is_name(names[i]) or names[i] == ".." and (i == 0 or names[i - 1] == ".."))
  }
}

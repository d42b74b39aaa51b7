// Which document a link reaches, and how to write a link that reaches a given one.
import unicode
import ./doc_path
import ./link { Link }

// The way from a folder to a file or another folder. It starts from the top of the tree if it's
// rooted, goes up `ups` levels, and then goes down through `names`.
pub data Route { is_rooted: Bool, ups: Size, names: List<Str>, ends_in_slash: Bool }

pub fn parse(address: Str) -> Route {
  var ups = 0, names = List<Str>(), ends_in_slash = false
  for name in address.split('/') {
    ends_in_slash = name is "" | "." | ".."
    if name == ".." and names.pop() is none { ups += 1 }
    if not ends_in_slash { names.push(name) }
  }

  Route { is_rooted: address.starts_with("/"), ups, names, ends_in_slash }
}

// Returns none if the route climbs out of the tree.
pub fn Route.follow(self, folders: [Str]) -> List<Str>? {
  depth = if @is_rooted { 0 } else { folders.size }
  if @ups > depth { none } else { folders[..depth - @ups] + @names }
}

// Returns the shortest route from inside `folders` to `target`.
pub fn between(folders: [Str], target: [Str], is_rooted: Bool, ends_in_slash: Bool) -> Route {
  claim result.follow(folders) is some(place) and place == target

  if is_rooted {
    return Route { is_rooted, ups: 0, names: target, ends_in_slash }
  }

  shared = doc_path.shared_depth(folders, target)
  Route { is_rooted, ups: folders.size - shared, names: target[shared..], ends_in_slash }
}

// The address is safe anywhere that a link can be written, in Markdown or HTML, quoted or not.
pub fn Route.address(self, starts_with_dot: Bool) -> Text {
  var steps = List.filled<Text>(@ups, "..") + @names.map(name => escape(name))
  if not @is_rooted and @ups == 0 and (starts_with_dot or steps.is_empty()) { steps.insert(0, ".") }
  if @ends_in_slash { steps.push("") }
  if @is_rooted { "/{steps.join("/")}" } else { steps.join("/") }
}

// Letters of every script are left readable.
fn escape(name: Str) -> Text {
  var escaped = ""
  for char in name.chars {
    if char is 'a'..='z' | '0'..='9' | '-' | '.' | '_' | '+' | '@' or unicode.is_letter(char) {
      escaped.push_char(char)
    } else {
      escaped.add("{char}".percent_encode())
    }
  }

  escaped
}

// A link to a folder reaches the first of these that the folder has.
const index_pages: List<Text> = ["index.md", "README.md", "index.html"]

// Returns the one of `paths` that the link reaches from the document at `from`.
pub fn reach(written: Link, from: Str, paths: Set<Text>) -> Text? {
  claim if result is some(path) { paths.has(path) }

  address = try written.decoded()
  route = parse(address)
  place = (try route.follow(doc_path.folders_of(from))).join("/")
  if not route.ends_in_slash and paths.has(place) { return place }
  for page in index_pages {
    path = if place == "" { page } else { "{place}/{page}" }
    if paths.has(path) { return path }
  }

  none
}

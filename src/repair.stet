// Rewrites a link so that it reaches the same document, or else names the same place, after a move.
import ./content
import ./doc_path { DocPath }
import ./link { Link }
import ./route { Place, Style, folder_above, folder_of, reach, reaches }

// The paths of all the documents before a move and after it, and the new path of each that moves.
pub type Relocation {
  pub readonly before: Set<Text>,
  pub readonly after: Set<Text>,
  pub readonly moved: Map<Text, Text>,
}
  claim every path in @before { @after.has(@moved.get(path) else path) }
  claim every path in @after { DocPath.of(path) is not none }

pub fn Relocation.new(take before: Set<Text>, take moved: Map<Text, Text>) -> Relocation {
  proved require every path in before { DocPath.of(path) is not none }
  proved require every _, path in moved { DocPath.of(path) is not none }
  claim identical(result.before, before) and identical(result.moved, moved)
  claim every path in result.after {
    any was in result.before { result.destination(was) == path }
  }

  after = Set.of(before.map(path => "{moved.get(path) else path}"))
  Relocation { before, after, moved }
}

pub fn Relocation.new_path(self, path: Str) -> Text { @moved.get(path) else path }

// `path` is where the links' document is before the move.
pub fn Relocation.repair_all(self, links: [Link], path: DocPath) -> List<Link> {
  claim @keeps_all(links, path, result)

  new_path = @new_path(path)
  (from, to) = (folder_of(path), folder_of(new_path))
  leaves_broken = content.may_be_plain_text(path)
  links.map(written => @repair(written, from, to, leaves_broken))
}

// The link is followed from the folder `from` before the move, and from `to` after it.
fn Relocation.repair(self, written: Link, from: Place, to: Place, leaves_broken: Bool) -> Link {
  proved require route.is_place(from)
  claim @keeps(written, from, result, to, leaves_broken)

  // A link is left alone if it still works.
  claim every target in @before {
    if reaches(written, from, @before, target)
        and reaches(written, to, @after, @destination(target)) {
      result == written
    }
  }

  target = reach(written, from, @before) else {
    return if leaves_broken { written } else { to_same_place(written, from, to) }
  }

  prove every other in @before {
    if reaches(written, from, @before, other) { other == target }
  }

  new_target = @new_path(target)
  if reach(written, to, @after) == new_target { return written }

  // A link that named a folder still does, if its document is still that folder's index page.
  address = written.decoded()
  (place, style) = (route.follow(address, from), style_of(written, address))
  if place == folder_of(target) {
    to_folder = route.to_place(to, folder_of(new_target), style, address.ends_with("/"))
    if reach(to_folder, to, @after) == new_target { return to_folder }
  }

  // Likewise a short link stays short, if that reaches no other document first.
  if short_ending(place, target) is some(ending) and new_target.strip_suffix(".md") is some(stem) {
    short = route.to_file(to, "{stem}{ending}", style)
    if reach(short, to, @after) == new_target { return short }
  }

  to_file = route.to_file(to, new_target, style)
  prove reaches(to_file, to, @after, new_target)
  to_file
}

// If `place` is short for `target`, returns what it has instead of the .md.
fn short_ending(place: Place, target: Str) -> Text? {
  name = place.join("/")
  ending = try name.strip_prefix(try target.strip_suffix(".md"))
  if ending == "" or ending == ".html" { ending.utf8_lossy() } else { none }
}

// Only stored documents move, so whatever else a link names is still where it was.
fn to_same_place(written: Link, from: Place, to: Place) -> Link {
  proved require route.is_place(from)
  claim route.keeps_place(written, from, result, to, false)

  address = written.decoded()
  place = route.follow(address, from)
  if written.may_be_placeholder() or route.follow(address, to) == place { return written }

  (style, ends_in_slash) = (style_of(written, address), address.ends_with("/"))
  shortest = route.to_place(to, place, style, ends_in_slash)
  if not shortest.may_be_placeholder() { return shortest }

  // The next move would take @2x/a.png for a placeholder, and break it.
  route.to_place(to, place, Style { ..style, starts_with_dot: true }, ends_in_slash)
}

fn style_of(written: Link, address: [u8]) -> Style {
  Style {
    syntax: written.syntax,
    is_rooted: address.starts_with("/"),
    starts_with_dot: address.starts_with("./"),
  }
}

pub spec fn Relocation.keeps_all(self, was: [Link], path: Str, now: [Link]) -> Bool {
  opaque

  (from, to) = (folder_above(path), folder_above(@destination(path)))
  now.size == was.size and every i in 0..was.size {
    @keeps(was[i], from, now[i], to, content.may_be_plain_text(path))
  }
}

// A link that worked reaches the same document, and any other keeps its place.
pub spec fn Relocation.keeps(
  self,
  was: Link,
  from: Place,
  now: Link,
  to: Place,
  leaves_broken: Bool,
) -> Bool {
  (every target in @before {
    if reaches(was, from, @before, target) { reaches(now, to, @after, @destination(target)) }
  })
    and (route.keeps_place(was, from, now, to, leaves_broken)
      or any target in @before { reaches(was, from, @before, target) })
}

pub spec fn Relocation.destination(self, path: Str) -> Text { @moved.get(path) else path }

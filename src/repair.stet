// Rewrites a link so that it reaches the same document, or else names the same place, after a move.
import ./base { origin }
import ./content
import ./doc_path { DocPath }
import ./link { Link }
import ./route { Place, Style, folder_above, folder_of, reach, reaches }

// The paths of all the documents before a move and after it, and the new path of each that moves.
pub type Relocation {
  pub readonly before: Set<Text>,
  pub readonly after: Set<Text>,
  pub readonly moved: Map<Text, Text>,
}
  claim every path in @before { @after.has(@moved.get(path) else path) }
  claim every path in @after { DocPath.of(path) is not none }
  claim doc_path.are_short(@before) and doc_path.are_short(@after)

// `added` has the paths of new documents, which a link to a folder or a short one might reach
// first.
pub fn Relocation.new(
  take before: Set<Text>,
  take moved: Map<Text, Text>,
  added: [DocPath] = [],
) -> Relocation {
  proved require every path in before { DocPath.of(path) is not none }
  proved require every _, path in moved { DocPath.of(path) is not none }
  claim identical(result.before, before) and identical(result.moved, moved)
  claim every path in added { result.after.has(path) }
  claim every path in result.after {
    added.any(new => new == path) or any was in result.before { result.destination(was) == path }
  }

  after = Set.of(before.map(path => "{moved.get(path) else path}") + added.map(path => "{path}"))
  Relocation { before, after, moved }
}

pub fn Relocation.new_path(self, path: Str) -> Text { @moved.get(path) else path }

// `path` is where the links' document is before the move.
pub fn Relocation.repair_all(self, links: [Link], path: DocPath) -> List<Link> {
  claim @keeps_all(links, path, result)

  new_path = @new_path(path)
  (from, to) = (folder_of(path), folder_of(new_path))
  leaves_broken = content.may_be_plain_text(path) or base.is_unknown(links, from, @before)
  prove leaves_broken == @leaves_broken(links, path)

  // The base goes first, since the other links are written from wherever it then leads.
  rebased = links.map(written => {
    if written.is_base { @repair(written, from, to, leaves_broken) } else { written }
  })

  (old_base, new_base) = (base.address(links), base.address(rebased))
  (based_from, based_to) = (base.folder(old_base, from), base.folder(new_base, to))
  is_left = leaves_broken or based_from == based_to  // which saves following each of them twice
  repaired = rebased.map(written => {
    if written.is_base { written } else { @repair(written, based_from, based_to, is_left) }
  })

  prove every i in 0..links.size {
    rebased[i].is_base == links[i].is_base and repaired[i].is_base == links[i].is_base
  }

  prove every i in 0..links.size {
    if links[i].is_base {
      @keeps(links[i], from, repaired[i], to, leaves_broken)
    } else {
      @keeps(links[i], based_from, repaired[i], based_to, leaves_broken)
    }
  }

  repaired
}

// The link is followed from the folder `from` before the move, and from `to` after it.
fn Relocation.repair(self, written: Link, from: Place, to: Place, leaves_broken: Bool) -> Link {
  proved require route.is_place(from)
  claim @keeps(written, from, result, to, leaves_broken) and result.is_base == written.is_base

  // A link is left alone if it still works.
  claim every target in @before {
    if reaches(written, from, @before, target)
        and reaches(written, to, @after, @destination(target)) {
      result == written
    }
  }

  target = reach(written, from, @before) else {
    return if leaves_broken { written } else { to_same_place(written, from, to) }
  }

  prove every other in @before {
    if reaches(written, from, @before, other) { other == target }
  }

  new_target = @new_path(target)
  if reach(written, to, @after) == new_target { return written }

  // A link that named a folder still does, if its document is still that folder's index page.
  address = written.decoded()
  (place, style) = (route.follow(address, from), style_of(written, address))
  if place == folder_of(target) {
    to_folder = route.to_place(to, folder_of(new_target), style)
    if reach(to_folder, to, @after) == new_target { return to_folder }
  }

  // Likewise a short link stays short, if that reaches no other document first.
  if short_ending(place, target) is some(ending) and new_target.strip_suffix(".md") is some(stem) {
    short = route.to_file(to, "{stem}{ending}", style)
    if reach(short, to, @after) == new_target { return short }
  }

  to_file = route.to_file(to, new_target, style)
  prove reaches(to_file, to, @after, new_target)
  to_file
}

// If `place` is short for `target`, returns what it has instead of the .md.
fn short_ending(place: Place, target: Str) -> Text? {
  name = place.join("/")
  ending = try name.strip_prefix(try target.strip_suffix(".md"))
  if ending == "" or ending == ".html" { ending.utf8_lossy() } else { none }
}

// Only stored documents move, so whatever else a link names is still where it was.
fn to_same_place(written: Link, from: Place, to: Place) -> Link {
  proved require route.is_place(from)
  claim route.keeps_place(written, from, result, to, false) and result.is_base == written.is_base

  address = written.decoded()
  place = route.follow(address, from)
  if written.is_left_if_broken() or route.follow(address, to) == place { return written }

  style = style_of(written, address)
  shortest = route.to_place(to, place, style)
  if not shortest.may_be_placeholder() { return shortest }

  // The next move would take @2x/a.png for a placeholder, and break it.
  route.to_place(to, place, Style { ..style, starts_with_dot: true })
}

fn style_of(written: Link, address: [u8]) -> Style {
  // A base of "." has to become "../g/", since a browser would drop the name from "../g".
  final_slash: route.Slash = if address.ends_with("/") {
    :always
  } else if written.is_base and not route.ends_in_name(address) {
    :after_name
  } else {
    :without
  }

  Style {
    syntax: written.syntax,
    is_base: written.is_base,
    is_rooted: address.starts_with("/"),
    starts_with_dot: address.starts_with("./"),
    final_slash,
  }
}

pub spec fn Relocation.keeps_all(self, was: [Link], path: Str, now: [Link]) -> Bool {
  opaque

  now.size == was.size and every i in 0..was.size {
    (from, to) = (origin(was[i], was, path), origin(now[i], now, @destination(path)))
    @keeps(was[i], from, now[i], to, @leaves_broken(was, path))
  }
}

// A document's broken links stay as written if it may be plain text, or if its base may be a
// placeholder, so that nobody knows where they lead.
pub spec fn Relocation.leaves_broken(self, links: [Link], path: Str) -> Bool {
  content.may_be_plain_text(path)
    or base.base_in(links) is some(found)
      and found.may_be_placeholder()
      and every target in @before { not reaches(found, folder_above(path), @before, target) }
}

// A link that worked reaches the same document, and any other keeps its place.
pub spec fn Relocation.keeps(
  self,
  was: Link,
  from: Place,
  now: Link,
  to: Place,
  leaves_broken: Bool,
) -> Bool {
  opaque

  (every target in @before {
    if reaches(was, from, @before, target) { reaches(now, to, @after, @destination(target)) }
  })
    and (route.keeps_place(was, from, now, to, leaves_broken)
      or any target in @before { reaches(was, from, @before, target) })
}

pub spec fn Relocation.destination(self, path: Str) -> Text { @moved.get(path) else path }

// Rewrites a link so that it reaches the same document after a move.
import ./doc_path { DocPath, folders_of }
import ./link { Link }
import ./route { Style, reach, reaches }

// The paths of all the documents before a move and after it, and the new path of each that moves.
pub type Relocation {
  pub readonly before: Set<Text>,
  pub readonly after: Set<Text>,
  pub readonly moved: Map<Text, Text>,
}
  claim every path in @before { @after.has(@moved.get(path) else path) }
  claim every path in @after { DocPath.of(path) is not none }

pub fn Relocation.new(take before: Set<Text>, take moved: Map<Text, Text>) -> Relocation {
  proved require every path in before { DocPath.of(path) is not none }
  proved require every _, path in moved { DocPath.of(path) is not none }
  claim identical(result.before, before) and identical(result.moved, moved)
  claim every path in result.after {
    any was in result.before { result.destination(was) == path }
  }

  after = Set.of(before.map(path => "{moved.get(path) else path}"))
  Relocation { before, after, moved }
}

pub fn Relocation.new_path(self, path: Str) -> Text { @moved.get(path) else path }

// `from` is the path of the link's document before the move.
pub fn Relocation.repair(self, written: Link, from: Str) -> Link {
  claim @keeps(written, from, result)

  // A link is left alone if it still works.
  claim every target in @before {
    if reaches(written, from, @before, target)
        and reaches(written, @destination(from), @after, @destination(target)) {
      result == written
    }
  }

  target = reach(written, from, @before) else return written
  prove every other in @before {
    if reaches(written, from, @before, other) { other == target }
  }

  (new_from, new_target) = (@new_path(from), @new_path(target))
  if reach(written, new_from, @after) == new_target { return written }

  // A link that named a folder still does, if its document is still that folder's index page.
  address = written.decoded() else panic("a link that works is text")
  style = Style {
    syntax: written.syntax,
    is_rooted: address.starts_with("/"),
    starts_with_dot: address.starts_with("./"),
  }

  if route.parse(address).follow(folders_of(from)) == folders_of(target) {
    to_folder = route.to_folder(new_from, folders_of(new_target), style, address.ends_with("/"))
    if reach(to_folder, new_from, @after) == new_target { return to_folder }
  }

  to_file = route.to_file(new_from, new_target, style)
  prove reaches(to_file, new_from, @after, new_target)
  to_file
}

// A link that worked reaches the same document, and one that was broken is left as it was.
pub spec fn Relocation.keeps(self, written: Link, from: Str, repaired: Link) -> Bool {
  (every target in @before {
    if reaches(written, from, @before, target) {
      reaches(repaired, @destination(from), @after, @destination(target))
    }
  }) and (repaired == written or any target in @before { reaches(written, from, @before, target) })
}

pub spec fn Relocation.destination(self, path: Str) -> Text { @moved.get(path) else path }

// Rewrites a link so that it reaches the same document after a move.
import ./doc_path { folders_of }
import ./link { Link }
import ./route { reach }

// The paths of all the documents before a move and after it, and the new path of each that moves.
pub data Relocation { before: Set<Text>, after: Set<Text>, moved: Map<Text, Text> }

pub fn Relocation.new(take before: Set<Text>, take moved: Map<Text, Text>) -> Relocation {
  after = Set.of(before.map(path => "{moved.get(path) else path}"))
  Relocation { before, after, moved }
}

pub fn Relocation.new_path(self, path: Str) -> Text { @moved.get(path) else path }

// `from` is the path of the link's document before the move.
pub fn Relocation.repair(self, written: Link, from: Str) -> Link {
  // A link that worked reaches the same document.
  claim if reach(written, from, @before) is some(target) {
    reach(result, @new_path(from), @after) == @new_path(target)
  }

  // A link is left alone if it was broken, or if it still works.
  claim match reach(written, from, @before) {
    none => result == written
    some(target) => if reach(written, @new_path(from), @after) == @new_path(target) {
      result == written
    }
  }

  target = reach(written, from, @before) else return written
  (new_from, new_target) = (@new_path(from), @new_path(target))
  if reach(written, new_from, @after) == new_target { return written }

  // A link that named a folder still does, if its document is still that folder's index page.
  if names_folder(written, from, target) {
    to_folder = redirect(written, new_from, folders_of(new_target), is_folder: true)
    if reach(to_folder, new_from, @after) == new_target { return to_folder }
  }

  to_file = redirect(written, new_from, new_target.split('/').list(), is_folder: false)
  if reach(to_file, new_from, @after) != new_target {
    panic("a repaired link reaches its document")
  }

  to_file
}

fn address_of(working: Link) -> Text { working.decoded() else panic("a link that works is text") }

fn names_folder(working: Link, from: Str, target: Str) -> Bool {
  route.parse(address_of(working)).follow(folders_of(from)) == folders_of(target)
}

// Returns a link from the document at `from` to `place`, in the style of `working`.
fn redirect(working: Link, from: Str, place: [Str], is_folder: Bool) -> Link {
  address = address_of(working)
  way = route.between(
    folders_of(from),
    place,
    is_rooted: address.starts_with("/"),
    ends_in_slash: is_folder and address.ends_with("/"),
  )

  Link { written: way.address(starts_with_dot: address.starts_with("./")), syntax: working.syntax }
}

// The one-line pages that a plan may leave at its documents' old paths.
import ./content { Content }
import ./doc_path { DocPath }
import ./layout { DocId }
import ./link { Link }
import ./renames { Move }
import ./route { Style, folder_above }

// It goes at the path that `move` leaves. The id only holds if the plan is accepted now.
pub data NewPage { id: DocId, move: Move, body: Content }

pub fn NewPage.new(id: DocId, move: Move) -> NewPage {
  claim result.id == id and result.move == move and result.is_true()

  onward = link_between(move.from, move.to)
  body = content.read(move.from, text_with(onward))
  if body.links != [onward] { panic("an escaped address is read as it's written") }
  NewPage { id, move, body }
}

// Which plan left a stored page, and for which document.
pub data PageRecord { plan: Text, document: DocId, is_edited: Bool = false }

// A page that an undo takes away, and the move that brings its document back.
pub data RemovedPage { id: DocId, path: DocPath, move: Move }

// What a plan would write at the path `page`, for the document at the path `document`.
pub fn text_of(page: Str, document: Str) -> Text { text_with(link_between(page, document)) }

const plain_style = Style {
  syntax: :markdown,
  is_base: false,
  is_rooted: false,
  starts_with_dot: false,
  final_slash: :without,
}

fn link_between(page: Str, document: Str) -> Link {
  route.to_file(route.folder_of(page), document, plain_style)
}

fn text_with(onward: Link) -> Text { "This page has [moved]({onward.written}).\n" }

// Its text has one link, which means the document's new path sooner than any other.
pub spec fn NewPage.is_true(self) -> Bool {
  content.is_reading(content.format_of(@move.from), @body.prose, @body.links)
    and @body.links is [onward]
    and not onward.is_base
    and every other: Text {
      route.prefers(onward, folder_above(@move.from), @move.to, other)
    }
}

pub spec fn comes_or_goes(id: DocId, added: [NewPage], removed: [RemovedPage]) -> Bool {
  added.any(page => page.id == id) or removed.any(page => page.id == id)
}

// How much the tree may hold. A plan is accepted in one change, which may write 64 MiB, so these
// leave room for it to rewrite every path and every link.
import ./content { Content }
import ./link { Link }

pub const max_document_bytes = 1 << 20
pub const max_document_links = 20_000

pub data Usage { documents: Int = 0, prose_bytes: Int = 0, links: Int = 0, link_bytes: Int = 0 }

pub const tree_limit = Usage {
  documents: 20_000,
  prose_bytes: 256 << 20,
  links: 500_000,
  link_bytes: 24 << 20,
}

pub fn link_bytes(links: [Link]) -> Int { links.sum(each => each.written.size) }

pub fn usage_of(body: Content) -> Usage {
  Usage {
    documents: 1,
    prose_bytes: body.prose.sum(piece => piece.size),
    links: body.links.size,
    link_bytes: link_bytes(body.links),
  }
}

pub fn Usage.plus(self, other: Usage) -> Usage { @plus_times(other, 1) }

pub fn Usage.minus(self, other: Usage) -> Usage { @plus_times(other, -1) }

fn Usage.plus_times(self, other: Usage, factor: Int) -> Usage {
  Usage {
    documents: @documents + factor * other.documents,
    prose_bytes: @prose_bytes + factor * other.prose_bytes,
    links: @links + factor * other.links,
    link_bytes: @link_bytes + factor * other.link_bytes,
  }
}

pub fn Usage.fits_in_document(self) -> Bool {
  @prose_bytes + @link_bytes <= max_document_bytes and @links <= max_document_links
}

pub fn Usage.fits_in_tree(self) -> Bool {
  @documents <= tree_limit.documents
    and @prose_bytes <= tree_limit.prose_bytes
    and @links <= tree_limit.links
    and @link_bytes <= tree_limit.link_bytes
}

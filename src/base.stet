// Which folder each of a document's links is followed from. A page's <base href> is followed from
// the page's own folder, and its other links from where that leads, even those that come before it.
import ./doc_path
import ./link { Link }
import ./route { Place, folder_above }

// With no base this is empty, which is an address for the document itself.
pub fn address(links: [Link]) -> List<u8> {
  claim result == address_in(links)

  if links.find_where(each => each.is_base) is some(at) { links[at].decoded() } else { [] }
}

// Returns the folder that a base leads to. As in a browser, a last name is dropped, even if it's a
// folder's.
pub fn folder(base_address: [u8], own: Place) -> Place {
  claim result == folder_at(base_address, own)
  claim if route.is_place(own) { route.is_place(result) }

  var place = route.follow(base_address, own)
  if route.ends_in_name(base_address) { _ = place.pop() }
  place
}

// Nobody knows where a base leads if it reaches no document and may be a placeholder.
pub fn is_unknown(links: [Link], own: Place, paths: Set<Text>) -> Bool {
  proved require doc_path.are_short(paths)
  claim result
    == (base_in(links) is some(found)
      and found.may_be_placeholder()
      and every target in paths { not route.reaches(found, own, paths, target) })

  at = links.find_where(each => each.is_base) else return false
  links[at].may_be_placeholder() and route.reach(links[at], own, paths) is none
}

// Returns what each link of the document at `path` reaches.
pub fn reach_all(links: [Link], path: Str, paths: Set<Text>) -> List<Text?> {
  proved require doc_path.are_short(paths)

  (own, base_address) = (route.folder_of(path), address(links))
  based = folder(base_address, own)
  links.map(each => route.reach(each, if each.is_base { own } else { based }, paths))
}

// The rest of this file says the same for claims, without the code above.

// The folder that one of the links of the document at `path` is followed from.
pub spec fn origin(written: Link, links: [Link], path: Str) -> Place {
  own = folder_above(path)
  if written.is_base { own } else { folder_at(address_in(links), own) }
}

pub spec fn base_in(links: [Link]) -> Link? { links[try links.find_where(each => each.is_base)] }

spec fn address_in(links: [Link]) -> List<u8> {
  if base_in(links) is some(found) { found.address() } else { [] }
}

spec fn folder_at(base_address: [u8], own: Place) -> Place {
  place = route.place_at(base_address, own)
  if route.has_last_name(base_address) { place[..place.size - 1] } else { place }
}

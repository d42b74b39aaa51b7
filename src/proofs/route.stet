part of route

proof fn walks_in_pieces(start: Place, first: List<List<u8>>, second: List<List<u8>>) {
  claim walk(start, first + second) == walk(walk(start, first), second)

  if not second.is_empty() { walks_in_pieces(start, first, second[..second.size - 1]) }
}

proof fn walks_up(start: Place, steps: List<List<u8>>) {
  require steps.size <= start.size, every step in steps { step == ".." }
  require every i in start.size - steps.size..start.size { start[i] != ".." }
  claim walk(start, steps) == start[..start.size - steps.size]

  if not steps.is_empty() { walks_up(start, steps[..steps.size - 1]) }
}

proof fn walks_down(place: Place, depth: Int) {
  decreases place.size
  require 0 <= depth <= place.size
  claim if is_place(place) { walk(place[..depth], place[depth..]) == place }

  if depth < place.size { walks_down(place[..place.size - 1], depth) }
}

proof fn walk_keeps_start(start: Place, steps: List<List<u8>>) {
  spec kept = start.size - steps.count(step => step == "..")
  claim walk(start, steps).size >= kept
  claim every i in 0..kept { walk(start, steps).get(i) == start[i] }

  if not steps.is_empty() { walk_keeps_start(start, steps[..steps.size - 1]) }
}

proof fn joined_size(names: Place) {
  claim names.join("/").size >= names.size - 1
  claim every name in names { names.join("/").size >= name.size }

  if names.size > 1 { joined_size(names[..names.size - 1]) }
}

// Whether the address that these steps make leads from inside `from` to `place`.
spec fn is_way(steps: List<List<u8>>, from: Place, place: Place) -> Bool {
  steps.size > 0
    and (every step in steps { not step.has('/') })
    and walk(if steps[0] == "" { [] } else { from }, steps) == place
}

proof fn parts_of_joined(steps: List<List<u8>>) {
  claim if steps.size > 0 and every step in steps { not step.has('/') } {
    steps.join("/").parts('/') == steps
      and steps.join("/").starts_with("/") == (steps.size > 1 and steps[0] == "")
  }

  if steps.size > 1 { parts_of_joined(steps[..steps.size - 1]) }
}

// Whether undoing every kind of escape in `written` gives `plain`.
spec fn spells(written: [u8], plain: [u8]) -> Bool {
  link.is_plain(written) and written.percent_decoded(false) is some(decoded) and decoded == plain
}

proof fn decodes_in_pieces(a: [u8], b: [u8]) {
  decreases a.size
  claim if a.percent_decoded(false) is some(x) and b.percent_decoded(false) is some(y) {
    (a + b).percent_decoded(false) is some(whole) and whole == x + y
  }

  if a.size >= 3 and a[0] == '%' {
    decodes_in_pieces(a[3..], b)
  } else if a.size > 0 {
    decodes_in_pieces(a[1..], b)
  }
}

proof fn strict_is_lenient(written: [u8]) {
  decreases written.size
  claim if written.percent_decoded(false) is some(plain) {
    written.percent_decoded_leniently(false) == plain
  }

  if written.size >= 3 and written[0] == '%' {
    strict_is_lenient(written[3..])
  } else if written.size > 0 {
    strict_is_lenient(written[1..])
  }
}

proof fn longer_spelling(written: [u8], plain: [u8], more_written: [u8], more_plain: [u8]) {
  claim if spells(written, plain) and spells(more_written, more_plain) {
    spells(written + more_written, plain + more_plain)
  }

  decodes_in_pieces(written, more_written)
}

proof fn joined_spelling(written: List<List<u8>>, plain: List<List<u8>>) {
  require written.size == plain.size, every i in 0..plain.size { spells(written[i], plain[i]) }
  claim spells(written.join("/"), plain.join("/"))

  if plain.size > 1 {
    last = plain.size - 1
    joined_spelling(written[..last], plain[..last])
    longer_spelling(written[..last].join("/"), plain[..last].join("/"), "/", "/")
    longer_spelling(
      written[..last].join("/") + "/",
      plain[..last].join("/") + "/",
      written[last],
      plain[last],
    )
  }
}

proof fn joined_page(folder: List<List<u8>>, page: List<u8>) {
  claim (folder + [page]).join("/")
    == if folder.is_empty() { page } else { folder.join("/") + "/" + page }
}

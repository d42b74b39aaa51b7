part of route

// The names that are left once each ".." has canceled the one before it.
spec fn names_in(steps: List<List<u8>>) -> List<List<u8>> {
  step = steps.last() else return []
  names = names_in(steps[..steps.size - 1])
  if is_name(step) { return names + [step] }
  if step == ".." and not names.is_empty() { names[..names.size - 1] } else { names }
}

// How many times a ".." has no name to cancel.
spec fn ups_in(steps: List<List<u8>>) -> Int {
  claim result >= 0

  step = steps.last() else return 0
  earlier = steps[..steps.size - 1]
  ups_in(earlier) + if step == ".." and names_in(earlier).is_empty() { 1 } else { 0 }
}

// Any walk comes to the same as going up some levels and then down through some names.
proof fn walk_is_short(start: List<List<u8>>, steps: List<List<u8>>) {
  claim match walk(start, steps) {
    none => ups_in(steps) > start.size
    some(end) =>
      ups_in(steps) <= start.size and end == start[..start.size - ups_in(steps)] + names_in(steps)
  }

  if not steps.is_empty() { walk_is_short(start, steps[..steps.size - 1]) }
}

spec fn Route.is_to_file(self) -> Bool {
  not @ends_in_slash
    and not @names.is_empty()
    and (@ups == 0 or not @is_rooted)
    and every name in @names { is_name(name) and not name.has('/') }
}

proof fn only_ups(steps: List<List<u8>>) {
  claim if every step in steps { step == ".." } {
    ups_in(steps) == steps.size and names_in(steps).is_empty()
  }

  claim if steps is [step] and (step == "" or step == ".") {
    ups_in(steps) == 0 and names_in(steps).is_empty()
  }

  if not steps.is_empty() { only_ups(steps[..steps.size - 1]) }
}

proof fn then_names(start: List<List<u8>>, names: List<List<u8>>) {
  claim if every name in names { is_name(name) } {
    ups_in(start + names) == ups_in(start) and names_in(start + names) == names_in(start) + names
  }

  if not names.is_empty() { then_names(start, names[..names.size - 1]) }
}

proof fn parts_of_joined(steps: List<List<u8>>) {
  require steps.size > 0, every step in steps { not step.has('/') }
  claim steps.join("/").parts('/') == steps
  claim steps.join("/").starts_with("/") == (steps.size > 1 and steps[0] == "")

  if steps.size == 1 {} else {
    earlier = steps[..steps.size - 1]
    parts_of_joined(earlier)
    parts_join(earlier.join("/"), '/', steps[steps.size - 1])
  }
}

// Whether undoing every kind of escape in `written` gives `plain`.
spec fn spells(written: [u8], plain: [u8]) -> Bool {
  link.is_plain(written) and written.percent_decoded(false) is some(decoded) and decoded == plain
}

proof fn decodes_in_pieces(a: [u8], b: [u8]) {
  decreases a.size
  claim if a.percent_decoded(false) is some(x) and b.percent_decoded(false) is some(y) {
    (a + b).percent_decoded(false) is some(whole) and whole == x + y
  }

  if a.size >= 3 and a[0] == '%' {
    decodes_in_pieces(a[3..], b)
  } else if a.size > 0 {
    decodes_in_pieces(a[1..], b)
  }
}

proof fn strict_is_lenient(written: [u8]) {
  decreases written.size
  claim if written.percent_decoded(false) is some(plain) {
    written.percent_decoded_leniently(false) == plain
  }

  if written.size >= 3 and written[0] == '%' {
    strict_is_lenient(written[3..])
  } else if written.size > 0 {
    strict_is_lenient(written[1..])
  }
}

proof fn longer_spelling(written: [u8], plain: [u8], more_written: [u8], more_plain: [u8]) {
  claim if spells(written, plain) and spells(more_written, more_plain) {
    spells(written + more_written, plain + more_plain)
  }

  decodes_in_pieces(written, more_written)
}

proof fn joined_spelling(written: List<List<u8>>, plain: List<List<u8>>) {
  require written.size == plain.size, every i in 0..plain.size { spells(written[i], plain[i]) }
  claim spells(written.join("/"), plain.join("/"))

  if plain.size > 1 {
    last = plain.size - 1
    joined_spelling(written[..last], plain[..last])
    longer_spelling(written[..last].join("/"), plain[..last].join("/"), "/", "/")
    longer_spelling(
      written[..last].join("/") + "/",
      plain[..last].join("/") + "/",
      written[last],
      plain[last],
    )
  }
}

proof fn utf8_of_joined(steps: List<List<u8>>) {
  require every step in steps { is_utf8(step) }
  claim is_utf8(steps.join("/"))

  if steps.size > 1 {
    earlier = steps[..steps.size - 1]
    utf8_of_joined(earlier)
  }
}

proof fn joined_page(folder: List<List<u8>>, page: List<u8>) {
  claim (folder + [page]).join("/")
    == if folder.is_empty() { page } else { folder.join("/") + "/" + page }
}

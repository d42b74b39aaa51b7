part of route

// The names that are left once each ".." has canceled the one before it.
spec fn names_in(steps: List<List<u8>>) -> List<List<u8>> {
  step = steps.last() else return []
  names = names_in(steps[..steps.size - 1])
  if is_name(step) { return names + [step] }
  if step == ".." and not names.is_empty() { names[..names.size - 1] } else { names }
}

// How many times a ".." has no name to cancel.
spec fn ups_in(steps: List<List<u8>>) -> Int {
  claim result >= 0

  step = steps.last() else return 0
  earlier = steps[..steps.size - 1]
  ups_in(earlier) + if step == ".." and names_in(earlier).is_empty() { 1 } else { 0 }
}

// Any walk comes to the same as going up some levels and then down through some names.
proof fn walk_is_short(start: List<List<u8>>, steps: List<List<u8>>) {
  claim match walk(start, steps) {
    none => ups_in(steps) > start.size
    some(end) =>
      ups_in(steps) <= start.size and end == start[..start.size - ups_in(steps)] + names_in(steps)
  }

  if not steps.is_empty() { walk_is_short(start, steps[..steps.size - 1]) }
}

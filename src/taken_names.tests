import ./samples { SamplePath, cannot_coexist }

test "a path is refused just when a plain search finds a collision" (samples: List<SamplePath>) {
  var taken = TakenNames(), added = List<Text>()
  for sample in samples {
    path = sample.path()
    is_free = not added.any(other => cannot_coexist(other, path))
    expect taken.add(path) == is_free
    if is_free { added.push(path) }
  }
}

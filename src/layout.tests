import ./samples { SamplePath, cannot_coexist }

test "an obstacle is found just when a plain search finds one" (samples: List<SamplePath>) {
  var layout = Layout {}, placed = List<Text>()
  for id, sample in samples {
    path = sample.path()
    is_blocked = placed.any(other => cannot_coexist(other, path))
    if layout.obstacle(path) is some(found) {
      expect cannot_coexist(layout.path(found.id), path)
    } else {
      expect not is_blocked
    }

    if placed.any(other => other.lower_ascii() == path.lower_ascii()) { continue }

    var after = copy layout
    after.paths.insert(id, path)
    expect after.stays_free_of_clashes(layout) == not is_blocked
    if not is_blocked {
      layout = after
      placed.push(path)
    }
  }
}

test "a document is found only by its exact path" {
  var layout = Layout {}
  layout.paths.insert(7, "Guide.md")
  expect layout.find("Guide.md") == 7 and layout.find("guide.md") is none
}

import ./samples { SamplePath, cannot_coexist, layout_of, without_clashes }

// Each document is given as its path before and after.
fn moves_of(documents: [(Str, Str)]) -> List<Move> {
  var moves = List<Move>()
  for id, (from, to) in documents {
    if from != to { moves.push(Move { id, from, to }) }
  }

  moves
}

fn collisions(documents: [(Str, Str)]) -> List<Conflict> {
  place(layout_of(documents.map(pair => pair.0)), moves_of(documents)).1
}

fn schedule_of(documents: [(Str, Str)]) -> Schedule {
  before = layout_of(documents.map(pair => pair.0))
  (after, found) = place(before, moves_of(documents))
  expect found == []
  schedule(before, after, moves_of(documents))
}

fn steps(documents: [(Str, Str)]) -> List<Text> {
  schedule_of(documents).steps.map(step => "{step.from} > {step.to}")
}

test "a collision names both documents" {
  (to, reason) = each(
    ("x/b", conflict.Reason.same_path),
    ("x/B", conflict.Reason.letter_case),
    ("X/c", conflict.Reason.letter_case),
    ("x", conflict.Reason.file_and_folder),
  )

  other = each("x/b", "0")  // It's either there already, or moving there too.
  expect collisions([(other, "x/b"), ("a", to)]) == [Conflict { reason, path: "a", to, other }]
}

test "a chain is put in order, and needs no temporary name" {
  expect steps([("1", "2"), ("2", "3"), ("3", "4")]) == ["3 > 4", "2 > 3", "1 > 2"]
}

test "a cycle needs one temporary name" {
  cycle = [("a", "b"), ("b", "c"), ("c", "a")]
  expect steps(cycle) == ["a > .moving-1", "c > a", "b > c", ".moving-1 > b"]
  expect schedule_of(cycle).swaps == [Swap { from: "a", via: ".moving-1", to: "b" }]
}

test "so does a document that's in its own way" {
  to = each("A", "a/b")
  expect steps([("a", to)]) == ["a > .moving-1", ".moving-1 > {to}"]
}

test "a temporary name is one that no document has or will have" {
  documents = [("a", "A"), (".MOVING-1/x", "x"), ("y", ".moving-2")]
  expect schedule_of(documents).swaps.map(swap => swap.via) == [".moving-3"]
}

fn has_clash(paths: [Text]) -> Bool {
  for i, a in paths {
    if paths[..i].any(b => cannot_coexist(a, b)) { return true }
  }

  false
}

fn paths_of(samples: [(SamplePath, SamplePath)]) -> List<(Text, Text)> {
  samples.map(((from, to)) => ("{from.path()}", "{to.path()}"))
}

test "a collision is found just when there is one" (samples: List<(SamplePath, SamplePath)>) {
  kept = without_clashes(paths_of(samples), ((from, _)) => [from])
  documents = kept.map(((from, to)) => (from[..], to[..]))
  targets = kept.map(((_, to)) => to)
  for count in 1..=kept.size {
    expect collisions(documents[..count]).is_empty() == not has_clash(targets[..count])
  }
}

test "the steps reach the new tree, and never collide on the way" (
  samples: List<(SamplePath, SamplePath)>,
) {
  kept = without_clashes(paths_of(samples), ((from, to)) => [from, to])
  var paths = kept.map(((from, _)) => from)
  for step in schedule_of(kept.map(((from, to)) => (from[..], to[..]))).steps {
    expect not paths.any(path => cannot_coexist(path, step.to))
    paths[paths.find(step.from) else panic("a step moves a document")] = step.to
  }

  expect paths == kept.map(((_, to)) => to)
}

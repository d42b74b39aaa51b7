// Reorganizes generated trees, and judges the result by a model that reads only paths and texts.
import ./content
import ./samples { SamplePath, cannot_coexist }

// Each document links to every one, in these forms by turns. The ~ stands for the address.
const forms: List<Text> = [
  "[x](~ 'title')",
  "> - ![é](<~#top>)\r",
  "[label]: ~?query",
  "<a href=~>x</a>",
  "1. item\n\n    [`]`](~)",
]

// None of these is a link, though each names a document.
const decoys = "`[x](a)` \\[x](b) <!-- <a href=a> -->\n\n```\n[x](c.md)\n```\n\n    [x](/a)\n\n"

fn text_with(number: Int, addresses: [Text]) -> Text {
  var text = "Document {number}\n\n{decoys}"
  for i, address in addresses {
    text.add("{forms[(number + i) % forms.size].replace("~", address)}\n\nbetween\n\n")
  }

  text
}

// Returns the addresses in a text, if all the rest is just what `text_with` wrote.
fn addresses_in(text: Str, number: Int, count: Int) -> List<Text> {
  pieces = text_with(number, List.filled(count, "~")).split_text("~").map(piece => "{piece}")
  var rest = text.strip_prefix(pieces[0]) else panic("the text has changed")
  var addresses = List<Text>()
  for piece in pieces[1..] {
    (address, after) = rest.cut_text(piece)
    addresses.push(address)
    rest = after else panic("the text has changed")
  }

  expect rest == ""
  addresses
}

fn resolve(from: Str, address: Str) -> Text {
  var names = if address.starts_with("/") { List<Str>() } else { from.split('/').list() }
  _ = names.pop()
  for name in address.split('/') {
    if name == ".." {
      expect names.pop() is not none
    } else if name != "." and name != "" {
      names.push(name)
    }
  }

  names.join("/").percent_decode() else panic("the address is escaped properly")
}

// A document is renamed to `to`, or else stays. With `is_odd`, its new name needs escapes.
data Sample { from: SamplePath, to: SamplePath?, is_odd: Bool, is_linked_from_top: Bool }

test "an accepted plan keeps every document, every link and all other text" (
  samples: List<Sample>,
) {
  var kept = List<Sample>(), sources = List<Text>(), targets = List<Text>()
  for sample in samples {
    from = sample.from.path()
    to = "{(sample.to else sample.from).path()}{if sample.is_odd { " (é#?%&'\">)" } else { "" }}"
    if sources.any(other => cannot_coexist(other, from)) { continue }
    if targets.any(other => cannot_coexist(other, to)) { continue }
    kept.push(sample)
    sources.push(from)
    targets.push(to)
  }

  var tree = Tree(), plans = Plans(), tx = saved_state.fake_tx("max", Moment.epoch(), 1)
  for number, path in sources {
    addresses = kept.map(other => {
      "{if other.is_linked_from_top { "/" } else { "../".repeat(path.count("/")) }}{other.from.path()}"
    })

    _ = tree.add(path, content.read(path, text_with(number, addresses)))
  }

  asked = List.filled_by(sources.size, i => Rename { from: sources[i], to: targets[i] })
  id = plans.stage(edit tx, Details {
    renames: asked,
    moves: renames.propose(asked, tree.layout).moves,
  })

  moved = renames.path_map(plans.accept(edit tree, tx, id))

  expect tree.layout.paths.size() == targets.size
  for number, path in targets {
    expect (moved.get(sources[number]) else sources[number]) == path
    text = tree.text(tree.layout.find(path) else panic("the document has moved"))
    expect addresses_in(text, number, targets.size).map(address => resolve(path, address))
      == targets
  }
}

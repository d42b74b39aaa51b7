// Reorganizes generated trees, and judges the result by a model that reads only paths and texts.
import ./content
import ./samples { SamplePath, cannot_coexist, without_clashes }
import ./site { Place }
import ./staging { as_maintainer, as_writer }
import ./state { State }

// Each document links to every one, in these forms by turns. The ~ stands for the address.
const forms: List<Text> = [
  "[x](~ 'title')",
  "> - ![é](<~#top>)\r",
  "[label]: ~?query",
  "<a href=~>x</a>",
  "1. item\n\n    [`]`](~)",
]

// None of these is a link, though each names a document.
const decoys = "`[x](a)` \\[x](b) <!-- <a href=a> -->\n\n```\n[x](c.md)\n```\n\n    [x](/a)\n\n"

fn text_with(number: Int, addresses: [Text]) -> Text {
  var text = "Document {number}\n\n{decoys}"
  for i, address in addresses {
    text.add("{forms[(number + i) % forms.size].replace("~", address)}\n\nbetween\n\n")
  }

  text
}

fn resolve(from: Str, address: Str) -> Text {
  var names = if address.starts_with("/") { List<Str>() } else { from.split('/').list() }
  _ = names.pop()
  for name in address.split('/') {
    if name == ".." {
      expect names.pop() is not none
    } else if name != "." and name != "" {
      names.push(name)
    }
  }

  names.join("/").percent_decode() else panic("the address is escaped properly")
}

// A document is renamed to `to`, or else stays. With `is_odd`, its new name needs escapes.
data Sample { from: SamplePath, to: SamplePath?, is_odd: Bool, is_linked_from_top: Bool }

fn Sample.source(self) -> Text { @from.path() }

fn Sample.target(self) -> Text {
  "{(@to else @from).path()}{if @is_odd { " (é#?%&'\">).md" } else { "" }}"
}

test "an accepted plan keeps every document, every link and all other text" (
  samples: List<Sample>,
) {
  kept = without_clashes(samples, sample => [sample.source(), sample.target()])
  (sources, targets) = (kept.map(sample => sample.source()), kept.map(sample => sample.target()))

  var state = State {}, tx = as_maintainer()
  for number, path in sources {
    addresses = kept.map(other => {
      "{if other.is_linked_from_top { "/" } else { "../".repeat(path.count("/")) }}{other.from.path()}"
    })

    _ = state.tree.add(path, content.read(path, text_with(number, addresses)))
  }

  asked = List.filled_by(sources.size, i => Rename { from: sources[i], to: targets[i] })
  id = staging.stage(edit state, edit tx, asked)
  moved = renames.path_map(state.plans.accept(edit state.tree, tx, id))

  tree = state.tree
  expect tree.layout.paths.size() == targets.size
  for number, path in targets {
    expect (moved.get(sources[number]) else sources[number]) == path
    text = tree.text(tree.layout.find(path) else panic("the document has moved"))
    blank = text_with(number, List.filled(targets.size, "~"))
    expect site.addresses_in(text, blank).map(address => resolve(path, address)) == targets
  }
}

// A document of the model site. It links to every place, in the spellings that `turn` chooses. If
// it's HTML, `base` may choose one of those links to be its base.
data Page { from: Place, to: Place?, turn: u8, base: u8? = none }
type Pages = List<Page> where it.size <= 10

fn Page.end(self) -> Place { @to else @from }

fn Page.addresses(self) -> List<Text> { site.addresses_from(@from, @turn) }

fn Page.base_position(self) -> Int? {
  if @from.is_page() { (try @base) % @addresses().size } else { none }
}

fn Page.blank(self, number: Int) -> Text {
  site.blank_text(@from, number, @addresses().size, @base_position())
}

// Uploads the pages, and stages their moves.
fn staged_site(pages: [Page], leaves_pages: Bool = false) -> (State, Text) {
  var state = State {}, tx = as_writer()
  for number, page in pages {
    text = site.filled_in(page.blank(number), page.addresses())
    _ = state.tree.add(page.from.path(), content.read(page.from.path(), text))
  }

  asked = pages.map(page => Rename { from: page.from.path(), to: page.end().path() })
  id = staging.stage(edit state, edit tx, asked, leaves_pages)
  (state, id)
}

fn expect_blocked(pages: [Page]) {
  var (state, id) = staged_site(pages)
  code = {
    staging.accept(edit state, id)
    "none"
  } catch refusal {
    "{refusal.client_code()}"
  }

  expect code == "blocked"
}

fn expect_reorganized(pages: [Page], leaves_pages: Bool = false) {
  (before, id) = staged_site(pages, leaves_pages)
  var after = copy before, tx = as_maintainer()
  staging.accept(edit after, id)
  saved_state.run_rules(before, after, edit tx)

  (sources, targets) = (pages.map(page => page.from.path()), pages.map(page => page.end().path()))
  left = sources.filter(path => {
    leaves_pages and path.ends_with(".md") and not targets.any(other => cannot_coexist(path, other))
  })

  stored = targets + left
  expect tx.broken_rule is none and after.tree.layout.paths.size() == stored.size
  for path in left {
    text = after.tree.text(after.tree.layout.find(path) else panic("a page is left"))
    onward = site.addresses_in(text, "This page has [moved](~).\n")[0]
    expect site.reached(path, onward, stored) == sources.find(path)
  }

  for number, page in pages {
    text = after.tree.text(after.tree.layout.find(targets[number]) else panic("it has moved"))
    new_addresses = site.addresses_in(text, page.blank(number))
    (addresses, base) = (page.addresses(), page.base_position())
    for i, address in addresses {
      var from = sources[number], to = targets[number], is_left = site.is_left(page.from, address)
      if base is some(at) and at != i {
        is_unknown = site.may_be_placeholder(addresses[at])
          and site.reached(from, addresses[at], sources) is none
        is_left = is_left or is_unknown
        from = site.seeming_path(from, addresses[at])
        to = site.seeming_path(to, new_addresses[at])
      }

      new_address = new_addresses[i]
      expect new_address.starts_with("/") == address.starts_with("/")
      if site.reached(from, address, sources) is some(wanted) {
        expect site.reached(to, new_address, stored) == wanted
        if site.reached(to, address, stored) == wanted { expect new_address == address }
      } else if is_left {
        expect new_address == address
      } else {
        expect site.named(to, new_address) == site.named(from, address)
        if i == base and not site.has_last_name(address) {
          expect not site.has_last_name(new_address)
        } else {
          expect new_address.ends_with("/") == address.ends_with("/")
        }

        expect not site.may_be_placeholder(new_address)  // or the next move would break it
        if site.named(to, address) == site.named(from, address) { expect new_address == address }
      }
    }
  }
}

test "a site with pages, links to folders and broken links is reorganized, or else refused" (
  pages: Pages,
) {
  set_time_limit(120s)
  var kept = List<Page>()
  for page in pages {
    if kept.any(other => cannot_coexist(other.from.path(), page.from.path())) { continue }
    collides = kept.any(other => cannot_coexist(other.end().path(), page.end().path()))
    if collides or page.from.is_page() != page.end().is_page() {
      expect_blocked(kept + [page])
    } else {
      kept.push(page)
    }
  }

  for leaves_pages in [false, true] { expect_reorganized(kept, leaves_pages) }
}

test "wherever one document goes, the links to its old and new folders are kept" {
  set_time_limit(120s)
  readme = Page { from: Place { folder: :a, file: :readme }, to: none, turn: 0 }
  home = Page { from: Place { folder: :inner, file: :index_page }, to: none, turn: 1 }
  moved = Page {
    from: Place { folder: each(site.Folder.top, :a, :inner, :odd), file: :index },
    to: Place {
      folder: each(site.Folder.top, :a, :inner, :odd),
      file: each(site.File.index, :like_folder, :short),
    },
    turn: 2,
  }

  if moved.end().path() == "a/b" {
    expect_blocked([readme, home, moved])
  } else {
    expect_reorganized([readme, home, moved], leaves_pages: each(false, true))
  }
}

test "whatever a page's base is, its links are kept when it and an index page move" {
  set_time_limit(120s)
  from = Place { folder: :inner, file: :page }
  base = u8(each(0..site.addresses_from(from, 4).size))
  expect_reorganized([
    Page { from, to: Place { folder: :odd, file: :page }, turn: 4, base },
    Page {
      from: Place { folder: :a, file: :index },
      to: Place { folder: :inner, file: :short },
      turn: 0,
    },
    Page { from: Place { folder: :top, file: :readme }, to: none, turn: 1 },
  ])
}

// The other rules are broken on purpose in state.tests, but only this module can edit the details.
test "the store refuses to change what a plan was staged with, even once it's accepted" {
  var (before, id) = staged_site([])
  var tx = as_maintainer()
  if each(false, true) { staging.accept(edit before, id) }

  var after = copy before
  after.plans.details.remove(id)
  if each(false, true) {
    after.plans.details.insert(id, Details { renames: [Rename { from: "a", to: "b" }], moves: [] })
  }

  saved_state.run_rules(before, after, edit tx)
  expect tx.broken_rule?.text() == "a plan stays as it was staged"
}

test "the store refuses an acceptance that loses a redirect, or makes one up" {
  from = Place { folder: :top, file: :short }
  (before, id) = staged_site([Page { from, to: Place { ..from, folder: :a }, turn: 0 }])
  var after = copy before, tx = as_maintainer()
  staging.accept(edit after, id)
  after.plans.redirects.record([Move { id: 2, from: each("b.md", "other.md"), to: "x" }])

  saved_state.run_rules(before, after, edit tx)
  expect tx.broken_rule?.text() == "just the moves leave redirects"
}

test "an older release's plans are recorded one at a time, and then the store refuses any more" {
  var state = State { tree: samples.tree_of([("a", "")]) }
  var tx = as_maintainer()
  ids = [("a", "b"), ("b", "c")].map(
    ((from, to)) => staging.carry_out(edit state, edit tx, from, to)
  )
  _ = staging.stage(edit state, edit tx, [])
  expect state.plans.unrecorded() == []

  state.plans.redirects = Redirects()
  for done, id in ids {
    expect state.plans.unrecorded() == ids[done..]
    before = copy state
    state.plans.record_older(id)
    saved_state.run_rules(before, state, edit tx)
    expect tx.broken_rule is none
  }

  recorded = copy state
  expect recorded.plans.unrecorded() == []
  state.plans.redirects.record([Move { id: 1, from: "x", to: "c" }])
  saved_state.run_rules(recorded, state, edit tx)
  expect tx.broken_rule?.text() == "only an accepted plan leaves redirects"
}

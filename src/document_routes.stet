// The routes for storing and reading documents.
import error
import json { Json }
import server/http { Created, Reply, Request, Response, SignedIn }
import server/verbs { Verbs }
import ./base
import ./content { Content }
import ./doc_path { DocPath }
import ./layout { DocId }
import ./quota
import ./redirects { Redirect }
import ./state { database }
import ./tree

pub fn add_routes(edit router: http.Router<Text>) {
  router.read("GET /documents", list)
  router.read("GET /document", show)
  router.read("GET /document/links", show_links)
  router.write("DELETE /document", remove)
  router.with(http.Options { max_body: 8 << 20, time_limit: 60s, cpu: 10s }, group => {
    group.write("POST /documents", add)
    group.write("PUT /document", replace_text)
  })

  // A page may have to pass over many paths whose documents have been deleted.
  router.with(
    http.Options { time_limit: 60s },
    group => group.read("GET /redirects", list_redirects),
  )
}

data NewDocument is Json { path: DocPath, text: Text }
data Upload is Json { documents: List<NewDocument> }
data Listed is Json { id: DocId, path: Text }
data Listing is Json { documents: List<Listed> }

// A text that's plainly too large is refused before it's parsed.
fn read_body(path: Str, text: Str) -> Content {
  if text.size > quota.max_document_bytes { fail tree.too_large() }
  content.read(path, text)
}

// Adds all of the documents, or none of them.
fn add(caller: SignedIn<Text>, request: Request, upload: Upload) -> Response {
  bodies = request.compute(() => upload.documents.map(new => read_body(new.path, new.text)))
  database.write(request, caller, (state, _) => {
    var documents = List<Listed>()
    spec before = state.tree.layout
    for i, new in upload.documents {
      invariant state.tree.layout.keeps_all_of(before)
      invariant if before.has_distinct_paths() { state.tree.layout.has_distinct_paths() }

      documents.push(Listed { id: state.tree.add(new.path, bodies[i]), path: new.path })
    }

    Created(Listing { documents }).respond()
  })
}

// In order of path, whatever its case.
fn list(_: SignedIn<Text>, request: Request) -> Listing {
  database.read(request, state => {
    rows = state.tree.layout.paths.all_by(it => it.key).to_list()
    Listing { documents: rows.map(((id, path)) => Listed { id, path }) }
  })
}

// The path goes in the query, since the library refuses some valid names, such as "..;", in a URL's
// own path.
data At is http.Query { path: DocPath }

data DocumentView is Json { id: DocId, path: Text, version: Text, text: Text }

fn show(_: SignedIn<Text>, request: Request, at: At) -> Response {
  database.read(request, state => {
    if state.plans.redirects.target(at.path, state.tree.layout) is some(to) { return moved_to(to) }

    id = error.found(state.tree.layout.find(at.path))
    (version, text) = (state.tree.version(id), state.tree.text(id))
    http.json_of(200, DocumentView { id, path: at.path, version, text })
  })
}

fn moved_to(path: Str) -> Response {
  body = json.object().put("error", "moved").put("message", "The document has moved.")
  http.json(404, body.put("to", path).finish())
}

type PageSize = Int where 1 <= it <= 10_000
data Wanted is http.Query { from: Text = "", limit: PageSize = 1_000 }
data RedirectList { redirects: List<Redirect>, next: Text? }
RedirectList is Json { writes_null = true }

// The reply may be 20 MB, so it's encoded inside the read, where other requests get their turns.
fn list_redirects(_: SignedIn<Text>, request: Request, wanted: Wanted) -> Response {
  database.read(request, state => {
    page = state.plans.redirects.page(wanted.from, wanted.limit, state.tree.layout)
    http.json_of(200, RedirectList { redirects: page.items, next: page.next })
  })
}

data LinkView { link: Text, reaches: Text? }
LinkView is Json { writes_null = true }
data LinkList is Json { links: List<LinkView> }

fn show_links(_: SignedIn<Text>, request: Request, at: At) -> LinkList {
  database.read(request, state => {
    links = state.tree.links_of(error.found(state.tree.layout.find(at.path)))
    reached = base.reach_all(links, at.path, state.tree.layout.all_paths())
    LinkList {
      links: List.filled_by(links.size, i => LinkView {
        link: links[i].written,
        reaches: reached[i],
      }),
    }
  })
}

data NewText is Json { version: Text, text: Text }
data Saved is Json { version: Text }

fn replace_text(caller: SignedIn<Text>, request: Request, at: At, new: NewText) -> Response {
  body = request.compute(() => read_body(at.path, new.text))
  database.write(request, caller, (state, _) => {
    id = state.tree.replace_text(at.path, new.version, body)
    http.json_of(200, Saved { version: state.tree.version(id) })
  })
}

data Seen is http.Query { path: DocPath, version: Text }

fn remove(caller: SignedIn<Text>, request: Request, seen: Seen) -> Response {
  database.write(request, caller, (state, _) => {
    state.tree.remove(seen.path, seen.version)
    http.empty(204)
  })
}

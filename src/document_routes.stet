// The routes for storing and reading documents.
import error
import json { Json }
import server/http { Created, Reply, Request, Response, SignedIn }
import server/verbs { Verbs }
import ./doc_path { DocPath }
import ./state { database }

pub fn add_routes(edit router: http.Router<Text>) {
  router.with(http.Options { max_body: 8 << 20, time_limit: 60s }, group => {
    group.write("POST /documents", add)
  })
}

data NewDocument is Json { path: DocPath, text: Text }
data Upload is Json { documents: List<NewDocument> }
data Listed is Json { path: Text }
data Added is Json { documents: List<Listed> }

// Adds all of the documents, or none of them.
fn add(caller: SignedIn<Text>, request: Request, upload: Upload) -> Response {
  database.write(request, caller, (state, _) => {
    for document in upload.documents {
      if state.texts.has(document.path) { fail error.conflict(code: "collision") }
      state.texts.insert(document.path, document.text)
    }

    Created(Added { documents: upload.documents.map(new => Listed { path: new.path }) }).respond()
  })
}

// The routes for storing and reading documents.
import json { Json }
import server/http { Created, Reply, Request, Response, SignedIn }
import server/verbs { Verbs }
import ./doc_path { DocPath }
import ./layout { DocId }
import ./state { database }

pub fn add_routes(edit router: http.Router<Text>) {
  router.with(http.Options { max_body: 8 << 20, time_limit: 60s }, group => {
    group.write("POST /documents", add)
  })
}

data NewDocument is Json { path: DocPath, text: Text }
data Upload is Json { documents: List<NewDocument> }
data Listed is Json { id: DocId, path: Text }
data Added is Json { documents: List<Listed> }

// Adds all of the documents, or none of them.
fn add(caller: SignedIn<Text>, request: Request, upload: Upload) -> Response {
  database.write(request, caller, (state, _) => {
    var documents = List<Listed>()
    for new in upload.documents {
      documents.push(Listed { id: state.tree.add(new.path, new.text), path: new.path })
    }

    Created(Added { documents }).respond()
  })
}

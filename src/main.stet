// A service that renames and moves a team's documents in bulk, and repairs the links between them.

import cores
import error
import json
import settings
import system
import server/auth
import server/config
import server/http
import server/members
import server/rules
import server/saved_state
import ./accounts
import ./document_routes
import ./plan_routes
import ./roles { Role }
import ./state { database }

fn add_routes(edit router: http.Router<Text>) {
  accounts.add_routes(edit router)
  document_routes.add_routes(edit router)
  plan_routes.add_routes(edit router)
  router.health("/healthz", () => true)
}

fn sign_in(request: http.SignInRequest) -> auth.SignIn<Text> {
  members.identify_caller(request, database.members())
}

// An error's sentence may quote a path or a pattern, which is sent to the caller but isn't logged.
fn error_response(request: http.Request, failure: error.Error) -> http.Response {
  (sentence, values) = failure.sentence() else return http.coded_errors(request, failure)
  message = fill_in(sentence, Map.of_pairs(values))
  body = json.object().put("error", failure.client_code()).put("message", message)
  http.json(failure.status, body.finish())
}

// This makes one pass, since a value may have braces of its own.
fn fill_in(sentence: Str, values: Map<Text, Text>) -> Text {
  pieces = sentence.split('{').map(piece => match piece.cut('}') {
    (name, some(rest)) => "{values[name]}{rest}"
    (start, none) => "{start}"
  })

  pieces.join("")
}

// Links are stored when a document is saved, and the release that saved it may have missed some.
fn read_documents_again() {
  misread = database.state().tree.misread()
  for id in misread {
    database.change(rules.no_caller(), (state, _) => state.tree.read_again(id))
  }
}

// Together these may be too much for one change. A start that's cut short goes on where it stopped.
fn record_older_plans() {
  unrecorded = database.state().plans.unrecorded()
  for id in unrecorded {
    database.change(rules.no_caller(), (state, _) => state.plans.record_older(id))
  }
}

// HOSTS lists the names that the server answers to, and DATA is the folder for its data.
fn main() {
  system.private_file_modes()  // so that this machine's other users can't read what it saves
  host = settings.host("HOST") else "127.0.0.1"
  port = settings.port("PORT") else 8080

  http_config = http.Config {
    max_body: 65_536,
    staff_role: Role.maintainer.level,
    logged_params: ["id"],  // The log shows each write's :id, so it mustn't be a secret.
  }

  // Check the settings first, since opening the data may upgrade it, and that can't be undone.
  http_config.validate(host)
  with saved_state.Store = database.open() {
    members.add_admin_from_env("ADMIN_NAME", "ADMIN_PASSWORD", database, Role.admin.level)
    read_documents_again()
    record_older_plans()

    // Up to four cores serve requests. They share what's provided above, and each has its own
    // copy of anything that's created inside this call.
    cores.each(config.core_count(port), _ => {
      http.serve(
        host,
        port,
        http_config,
        sign_in,
        error_response,
        add_routes,
        store: database.upkeep(),
      )
    })
  }
}

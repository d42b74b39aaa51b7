// Starts the server for the tests in scenes/, and tests a start on what an older release stored.
import server/scenarios
import ./content
import ./link { Link }
import ./scenes/formats { code_sample, mkdocs_page }
import ./scenes/requests { carry_out, links_of, log_in, text_of, upload }

with scenarios

const first_admin: List<Str> = ["ADMIN_NAME=admin", "ADMIN_PASSWORD=admin password"]

pub fn with_server(scene: fn()) { scenarios.run(main, settings: first_admin, scene) }

// A text with `address` for each ~, as it's stored by a release that finds just those links.
fn misread(text: Str, address: Str, syntax: link.Syntax = :markdown) -> content.Content {
  content.Content {
    prose: text.split('~').map(piece => "{piece}"),
    links: List.filled(text.count("~"), Link { written: address, syntax }),
  }
}

// Saves documents as a release would that read them wrongly, and then runs this one.
fn main_after_older_release() -> u8 {
  saved = [
    ("c", misread("[x](a)", "")),
    ("a.md", misread(mkdocs_page.replace("~", "b.md").replace("[5](b.md)", "[5](~)"), "b.md")),
    ("b.md", misread("", "")),
    ("g/x.py", content.read("as.md", code_sample)),
    ("g/README", misread("", "")),
    ("p.html", misread("<base href=~><a href=~>", "g/README", :html)),
  ]

  with saved_state.Store = database.open() {
    for (path, body) in saved {
      _ = database.change(rules.no_caller(), (state, _) => state.tree.add(path, body))
    }
  } catch _ {
    return 1
  }

  main()
}

test "a link that an older release missed is repaired" {
  scenarios.run(main_after_older_release, settings: first_admin, () => {
    admin = log_in("admin")
    expect upload(admin, [("a", "")]).status() == 201
    _ = carry_out(admin, [("a", "b")])
    expect text_of(admin, "b") == "" and text_of(admin, "c") == "[x](b)"
  })
}

test "what an older release stored keeps its text, and has the links that this one finds" {
  scenarios.run(main_after_older_release, settings: first_admin, () => {
    admin = log_in("admin")
    expect text_of(admin, "a.md") == mkdocs_page.replace("~", "b.md")
    expect admin.get("/document/links?path=a.md").int_at("links.size") == 4
    expect text_of(admin, "g/x.py") == code_sample and links_of(admin, "g/x.py") == "[]"
    expect links_of(admin, "p.html")
      == `[{"link":"g/README","reaches":"g/README"},{"link":"g/README","reaches":null}]`
  })
}

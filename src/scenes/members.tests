// Adding and removing members, and signing in.
import server/scenarios { anonymous }
import ../main { with_server }
import ./requests { accept, add_member, log_in, stage, team, upload }

with scenarios

test "nobody can give a role above their own, and a writer can't add anyone" {
  with_server(() => {
    (writer, maintainer) = team()
    expect add_member(writer, "ann", "writer").status() == 403
    expect add_member(maintainer, "ann", "admin").status() == 403
    expect add_member(maintainer, "ann", "maintainer").status() == 201
    expect writer.get("/members").text_at("members.3.role") == "maintainer"
  })
}

test "a member is removed only by someone who outranks them, and is then shut out" {
  with_server(() => {
    (writer, maintainer) = team()
    listed = writer.get("/members")
    expect maintainer.delete("/members/{listed.text_at("members.0.id")}").status() == 403
    expect maintainer.delete("/members/{listed.text_at("members.1.id")}").status() == 204
    expect upload(writer, [("a.md", "")]).status() == 401
  })
}

test "a member can replace the password that they were given" {
  with_server(() => {
    (writer, _) = team()
    passwords = `{"old_password":"wendy password","new_password":"only wendy knows"}`
    expect writer.post("/password", passwords).status() == 200
    expect anonymous().post("/login", "name=wendy&password=wendy+password", :form).status() == 401
    expect anonymous().post("/login", "name=wendy&password=only+wendy+knows", :form).status() == 200
  })
}

test "a removed member's plan can still be accepted, and logging out ends a session" {
  with_server(() => {
    admin = log_in("admin")
    expect upload(admin, [("a.md", "")]).status() == 201
    member = add_member(admin, "wendy", "writer").text_at("id")
    plan = stage(log_in("wendy"), [("a.md", "b.md")])
    expect admin.delete("/members/{member}").status() == 204
    expect accept(admin, plan).body == `{"map":{"a.md":"b.md"}}`

    expect admin.post("/logout", "").status() == 204
    expect admin.get("/documents").status() == 401
  })
}

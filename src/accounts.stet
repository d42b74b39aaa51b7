// The team's members. Nobody can sign up, since every member can read the whole tree.
import json { Json }
import server/account { Password }
import server/http { Anyone, Created, NoLimit, Reply, Request, Response, SignedIn, Staff }
import server/members
import server/verbs { Verbs }
import ./roles { Role }
import ./state { database }

pub fn add_routes(edit router: http.Router<Text>) {
  router.write("POST /logout", log_out)
  router.read("GET /members", list)
  router.write("DELETE /members/:id", remove)

  // These hash a password, so they get a longer time limit.
  router.with(members.slow, group => {
    group.write("POST /login", log_in)
    group.write("POST /password", change_password)
    group.with(http.Options { sensitive: true }, secret => secret.write("POST /members", add))
  })
}

// server/members limits the rate of logins itself.
fn log_in(_: Anyone<NoLimit>, request: Request) -> Response {
  members.log_in_by_name(request, database)
}

fn log_out(caller: SignedIn<Text>, request: Request) -> Response {
  members.log_out(request, caller, database)
}

data Passwords is Json { old_password: Password, new_password: Password }

fn change_password(caller: SignedIn<Text>, request: Request, sent: Passwords) -> Response {
  members.new_password(
    request,
    caller,
    sent.old_password,
    sent.new_password,
    database,
    (_, member) => { http.json_of(200, view_of(member)) },
  )
}

data MemberView is Json { id: Text, name: Text, role: Role }
data MemberList is Json { members: List<MemberView> }

fn view_of(member: members.Member) -> MemberView {
  MemberView { id: member.id, name: member.name, role: Role.at_level(member.role) }
}

fn list(_: SignedIn<Text>) -> MemberList {
  MemberList { members: database.members().list().items.map(member => view_of(member)) }
}

data NewMember is Json { name: Text, password: Text, role: Role }

// The library refuses a role that's above the caller's own.
fn add(caller: Staff<Text>, request: Request, new: NewMember) -> Response {
  hash = members.hash_password(new.password, database)
  database.write(request, caller, (_, tx) => {
    member = members.add_account(edit tx, new.name, hash, database)
    members.set_role(edit tx, member.id, new.role.level, members.as_staff(caller), database)
    Created(MemberView { id: member.id, name: member.name, role: new.role }).respond()
  })
}

// The library refuses unless the caller outranks the member, so an admin is always left.
fn remove(caller: Staff<Text>, request: Request, id: Str) -> Response {
  database.write(request, caller, (_, tx) => {
    members.remove_account(edit tx, id, members.as_staff(caller), database)
    http.empty(204)
  })
}

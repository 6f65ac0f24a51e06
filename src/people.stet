// The lab's people, and how they sign in. An admin adds them, and nobody joins by themselves.
import json { Json }
import server/account
import server/db { Tx }
import server/http { Anyone, NoLimit, Request, Response }
import server/members
import server/members_sql
import server/verbs { Verbs }
import ./access { Admin, Lead, Person, Role, accounts }
import ./dispatch/rerouting

pub fn add_routes(edit router: http.Router<Text>) {
  router.with(members.slow, group => {
    group.write("POST /login", log_in)
    group.write("PUT /password", change_password)
    group.change_after("POST /people", hash_new_person, add_person)
    group.change_after("PUT /people/:id/password", hash_reset, reset_password)
  })

  router.write("POST /logout", log_out)
  router.read("GET /people", list_people)
  router.change("PUT /people/:id/access", set_access)
}

data Profile is Json { id: Text, name: Text, role: Role, disabled: Bool }

fn profile_of(member: members.Member) -> Profile {
  role = access.role_ranked(member.role)
  Profile { id: member.id, name: member.name, role, disabled: member.disabled }
}

// The library slows down guessing, and adds the session's token to the reply.
fn log_in(_: Anyone<NoLimit>, request: Request) -> Response {
  members.log_in(request, members.login_in(request, "name"), accounts, (_, member) => {
    http.json(200, json.encode(profile_of(member)))
  })
}

fn log_out(person: Person, request: Request) -> Response {
  members.log_out(request, person, accounts)
}

data PasswordChange is Json { old_password: account.Password, password: account.Password }

// All of the caller's sessions end, and the reply has the token of a new one.
fn change_password(person: Person, request: Request, change: PasswordChange) -> Response {
  members.new_password(
    request,
    person,
    change.old_password,
    change.password,
    accounts,
    (_, member) => { http.json(200, json.encode(profile_of(member))) },
  )
}

data People is Json { items: List<Profile> }

// A lead needs people's ids to put them on queues.
fn list_people(_: Lead) -> People { People { items: members_sql.list().items.map(profile_of) } }

// A password is hashed before its transaction begins, since that's slow.
data NewPerson is Json { name: Text, role: Role, password: Text }

fn hash_new_person(
  _: Admin,
  _: http.CallKey,
  new: NewPerson,
) -> (Text, Role, members.PasswordHash) {
  (new.name, new.role, members.hash_password(new.password, accounts))
}

fn add_person(admin: Admin, edit tx: Tx, new: (Text, Role, members.PasswordHash)) -> Response {
  (name, role, password) = new
  added = members.add_account(edit tx, name, password, accounts)
  members.set_role(edit tx, added.id, Int(role), members.as_staff(admin), accounts)
  http.json(201, json.encode(Profile { id: added.id, name: added.name, role, disabled: false }))
}

data Reset is Json { password: Text }

fn hash_reset(_: Admin, _: http.CallKey, id: Str, reset: Reset) -> (Text, members.PasswordHash) {
  (id, members.hash_password(reset.password, accounts))
}

fn reset_password(admin: Admin, edit tx: Tx, reset: (Text, members.PasswordHash)) {
  (id, password) = reset
  members.set_password(edit tx, id, password, members.as_staff(admin), accounts)
}

data Access is Json { role: Role, disabled: Bool }

fn set_access(admin: Admin, edit tx: Tx, id: Str, wanted: Access) {
  permission = access.permission_over(admin, id)
  if wanted.disabled {
    members.disable(edit tx, id, permission, accounts)
  } else {
    members.enable(edit tx, id, permission, accounts)
  }

  members.set_role(edit tx, id, Int(wanted.role), permission, accounts)
  rerouting.release_all(
    edit tx,
    access.claims_out_of_reach(admin, id, wanted.role, wanted.disabled),
  )
}

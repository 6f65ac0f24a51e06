// The lab's people, and how they sign in.
import json { Json }
import server/http { Anyone, NoLimit, Request, Response }
import server/members
import server/verbs { Verbs }
import ./access { Role, accounts }

pub fn add_routes(edit router: http.Router<Text>) {
  router.with(members.slow, group => group.write("POST /login", log_in))
}

data Profile is Json { id: Text, name: Text, role: Role, disabled: Bool }

fn profile_of(member: members.Member) -> Profile {
  role = Role.all.get(member.role) else panic("only this program's roles are ever stored")
  Profile { id: member.id, name: member.name, role, disabled: member.disabled }
}

// The library slows down guessing, and adds the session's token to the reply.
fn log_in(_: Anyone<NoLimit>, request: Request) -> Response {
  members.log_in(request, members.login_in(request, "name"), accounts, (_, member) => {
    http.json(200, json.encode(profile_of(member)))
  })
}

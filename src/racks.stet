// An admin adds racks, and hands out the keys that they post with.
import error
import json { Json }
import sql { Row }
import server/account
import server/api_keys_sql
import server/auth
import server/db { Page, Tx }
import server/http { Created, Request, Response }
import server/idempotency_sql
import server/members
import server/owned
import server/row_ids { Id }
import server/verbs { Verbs }
import ./access { Admin, Person, Racks, accounts }
import ./names { Name }

pub fn add_routes(edit router: http.Router<Text>) {
  router.read("GET /racks", list_racks)
  router.change("POST /racks", add_rack)
  router.read("GET /racks/:id/keys", list_keys)
  router.with(members.slow, group => group.write("POST /racks/:id/keys", add_key))
  router.write("DELETE /racks/:id/keys/:key_id", revoke_key)
}

// Its slots are numbered from 1 to `slots`.
pub data Rack is Json, Row { id: Id<Racks>, name: Text, slots: Int }

fn list_racks(person: Person, paging: owned.Wanted<100>) -> Page<Rack> {
  db.page<Rack>(access.racks(person), "id", paging.page())
}

type SlotCount = Int where 1 <= it <= 10_000
data NewRack is Json { name: Name, slots: SlotCount }

fn add_rack(admin: Admin, edit tx: Tx, new: NewRack) -> Created<Rack> {
  added = tx.execute_one<Rack>("""
    insert into {access.racks_to_edit(admin)} (name, slots) values ({new.name}, {new.slots})
    on conflict (name) do nothing returning *
    """)
  Created(added else fail error.conflict("a rack has that name", code: "name_taken"))
}

data Keys is Json { items: List<api_keys_sql.Key> }

fn list_keys(admin: Admin, id: Int) -> Keys {
  rack = error.found(db.find<Rack>(access.racks_to_edit(admin), id))
  Keys { items: api_keys_sql.list_device_keys("{rack.id}") }
}

data NewKey is Json { label: Name, password: account.Password }

// A key outlasts the session that makes it, so this needs the admin's password. The reply is the
// only place where the key is shown.
fn add_key(admin: Admin, request: Request, id: Int, new: NewKey) -> Response {
  caller = http.caller_of_staff(admin)
  members.confirm_caller(request, caller, new.password, accounts)
  rack = error.found(db.find<Rack>(access.racks_to_edit(admin), id))
  rights = api_keys_sql.device_key_rights("{rack.id}")
  idempotency_sql.write(request, caller, tx => {
    token = auth.new_prefixed_token("rack_")
    options = api_keys_sql.Options { sessions: accounts.sessions() }
    key = api_keys_sql.add(edit tx, caller, new.label, token, options, rights)
    http.json(201, json.encode(key)).with_token("key", token)
  })
}

// A mistyped id gets 404, so that it can't look as if a leaked key had been revoked.
fn revoke_key(admin: Admin, id: Int, key_id: Str, request: Request) -> Response {
  if not list_keys(admin, id).items.any(key => key.id == key_id) { fail error.not_found() }
  idempotency_sql.write(request, http.caller_of_staff(admin), tx => {
    api_keys_sql.revoke_device_keys(edit tx, "{id}", key_id)
    http.empty(204)
  })
}

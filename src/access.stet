// Who is calling, and which rows they may reach. A statement takes each table from one of these
// functions, so every test of a caller's role is here.

import error
import json { Json }
import sql
import server/api_keys_sql
import server/auth
import server/db { Tx }
import server/http { SignedIn, Staff }
import server/members
import server/members_sql
import server/row_ids
import server/tables
import server/verbs
import ./review

// ## Callers

// In order of rank, since the library knows a role by its number. Each includes those before it.
pub type Role = reviewer | lead | manager | admin
pub Role is Json

pub fn role_ranked(rank: Int) -> Role {
  Role.all.get(rank) else panic("only this program's roles are ever stored")
}

pub type Person = SignedIn<Text>
pub type Lead = verbs.HasRole<Text, 1>
pub type Manager = verbs.HasRole<Text, 2>
pub type Admin = Staff<Text>

pub const accounts = members_sql.Accounts {}

// A person sends a session's token, and a rack sends its key. A key only works on a route whose
// options ask for one.
pub fn sign_in(request: http.SignInRequest) -> auth.SignIn<Text> {
  by_session = members_sql.identify_caller(request, accounts)
  if by_session is not :unknown { return by_session }
  api_keys_sql.by_api_key(request.bearer(), members_sql.account_of)
}

// An admin can shut out another who has left, but not themselves, so the lab always has one.
pub fn permission_over(admin: Admin, person_id: Str) -> members.Permission {
  if person_id == admin.id {
    fail error.forbidden("an admin can't change their own access")
  }

  members.allowed_by_app()
}

// A rack that has sent one of its keys, to a path that names it.
pub check OwnRack { pub readonly id: Int, pub readonly name: Text, pub readonly slots: Int }

data RackRow is sql.Row { id: Int, name: Text, slots: Int }

// This holds the key until the transaction ends, so nothing is saved under one that's been revoked.
pub fn own_rack(edit tx: Tx, caller: SignedIn<Text>, id: Int) -> OwnRack {
  claim if succeeds {
    result.id == id and api_keys_sql.lock_device(_, caller) returned "{id}"
  }

  device = api_keys_sql.lock_device(edit tx, caller)
  rack_of(edit tx, device, id)
}

// This doesn't hold the key, so it's only for work that saves nothing.
pub fn own_rack_for_now(caller: SignedIn<Text>, id: Int) -> OwnRack {
  device = api_keys_sql.device_of(caller)
  db.snapshot(tx => rack_of(edit tx, device, id))
}

fn rack_of(edit tx: Tx, device: Str, id: Int) -> OwnRack {
  if device != "{id}" { fail error.forbidden("this key belongs to another rack") }
  rack = tx.find<RackRow>(Racks.rows(), id) else panic("a key's rack is never deleted")
  OwnRack { id, name: rack.name, slots: rack.slots }
}

// ## Queues

pub type Queues {}
Queues is tables.Shared { name = "queue" }

pub Queues is row_ids.Table {
  Key = Int
  fn column() -> row_ids.Column { Queues.whole().ids_in("id") }
}

pub type Reviewers {}
Reviewers is tables.Shared { name = "queue_reviewer" }

// Leads and those above them work every queue, so one with no reviewers still reaches someone.
fn works_every_queue(role: Role) -> Bool { role != :reviewer }

pub fn queues(person: Person) -> sql.Rows<Queues> {
  every_queue = Queues.rows().read_only()
  if works_every_queue(role_ranked(person.role)) { return every_queue }
  every_queue.where("""
    id in (select seat.queue_id from {Reviewers.rows()} seat where seat.person_id = {person.id})
    """)
}

pub fn queues_to_edit(_: Lead) -> sql.Writable<Queues, sql.Everyone> { Queues.rows() }

pub fn reviewers_to_edit(_: Lead) -> sql.Writable<Reviewers, sql.Everyone> { Reviewers.rows() }

// ## Products

pub type Products {}
Products is tables.Shared { name = "product" }

pub fn products(_: Person) -> sql.Rows<Products> { Products.rows().read_only() }

pub fn products_for(_: OwnRack) -> sql.Rows<Products> { Products.rows().read_only() }

pub fn products_to_edit(_: Lead) -> sql.Writable<Products, sql.Everyone> { Products.rows() }

// ## Racks

pub type Racks {}
Racks is tables.Shared { name = "rack" }

pub Racks is row_ids.Table {
  Key = Int
  fn column() -> row_ids.Column { Racks.whole().ids_in("id") }
}

pub fn racks(_: Person) -> sql.Rows<Racks> { Racks.rows().read_only() }

pub fn racks_to_edit(_: Admin) -> sql.Writable<Racks, sql.Everyone> { Racks.rows() }

// ## Readings

pub type Readings {}
Readings is tables.Shared { name = "reading" }

pub fn readings(_: Person) -> sql.Rows<Readings> { Readings.rows().read_only() }

// A write of another rack's row fails with 403.
pub fn readings_of(rack: OwnRack) -> sql.Writable<Readings, sql.Everyone> {
  Readings.rows().restrict_to("rack_id = {rack.id}")
}

// ## Receipts

pub type Receipts {}
Receipts is tables.Shared { name = "receipt" }

pub fn receipts_of(rack: OwnRack) -> sql.Writable<Receipts, sql.Everyone> {
  Receipts.rows().restrict_to("rack_id = {rack.id}")
}

// Every rack's, with no caller. package.stet lets only repeats.stet call this.
pub fn receipts_to_sweep() -> sql.Writable<Receipts, sql.Everyone> { Receipts.rows() }

// ## Rules

pub type Rules {}
Rules is tables.Shared { name = "rule" }

pub Rules is row_ids.Table {
  Key = Int
  fn column() -> row_ids.Column { Rules.whole().ids_in("id") }
}

pub fn rules(_: Person) -> sql.Rows<Rules> { Rules.rows().read_only() }

pub fn rules_to_edit(_: Lead) -> sql.Writable<Rules, sql.Everyone> { Rules.rows() }

pub fn rules_for_dispatch() -> sql.Rows<Rules> { Rules.rows().read_only() }

pub type Rulebook {}
Rulebook is tables.Shared { name = "rulebook" }

pub fn rulebook_for_dispatch() -> sql.Writable<Rulebook, sql.Everyone> { Rulebook.rows() }

// ## Failures

pub type Failures {}
Failures is tables.Shared { name = "failure" }

pub Failures is row_ids.Table {
  Key = Int
  fn column() -> row_ids.Column { Failures.whole().ids_in("id") }
}

// Those in the queues that this person works. One that's waiting for its slot isn't in a queue yet.
pub fn failures(person: Person) -> sql.Rows<Failures> { failures_to_review(person).read_only() }

pub fn failures_to_review(person: Person) -> sql.Writable<Failures, sql.Everyone> {
  Failures.rows()
    .where("not is_waiting and queue_id in (select worked.id from {queues(person)} worked)")
}

// Every queue's, and those that are waiting too.
pub fn every_failure(_: Lead) -> sql.Rows<Failures> { Failures.rows().read_only() }

// What a person has claimed in one queue.
pub fn claims_in(_: Lead, person_id: Str, queue_id: Int) -> sql.Rows<Failures> {
  claims_of(person_id).where("queue_id = {queue_id}")
}

// What a person has claimed, and can't reach with this new role or once they're disabled.
pub fn claims_out_of_reach(
  _: Admin,
  person_id: Str,
  role: Role,
  disabled: Bool,
) -> sql.Rows<Failures> {
  if disabled { return claims_of(person_id) }
  if works_every_queue(role) { return claims_of(person_id).where("false") }
  claims_of(person_id).where("""
    queue_id not in (select seat.queue_id from {Reviewers.rows()} seat where seat.person_id = {person_id})
    """)
}

fn claims_of(person_id: Str) -> sql.Rows<Failures> {
  Failures.rows().read_only().where("status = 'claimed' and reviewer_id = {person_id}")
}

// A lead can free a failure whose reviewer is away.
pub fn actor(person: Person) -> review.Actor {
  review.Actor { id: person.id, may_release_others: works_every_queue(role_ranked(person.role)) }
}

// Every queue's, with no caller. package.stet lets only src/dispatch/ call this.
pub fn failures_for_dispatch() -> sql.Writable<Failures, sql.Everyone> { Failures.rows() }

// ## Boards

pub type Boards {}
Boards is tables.Shared { name = "board" }

pub Boards is row_ids.Table {
  Key = Int
  fn column() -> row_ids.Column { Boards.whole().ids_in("id") }
}

pub fn boards(_: Lead) -> sql.Rows<Boards> { Boards.rows().read_only() }

pub fn boards_to_repair(_: Lead) -> sql.Writable<Boards, sql.Everyone> { Boards.rows() }

// A board can be in any rack.
pub fn boards_for(_: OwnRack) -> sql.Writable<Boards, sql.Everyone> { Boards.rows() }

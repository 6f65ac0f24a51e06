// Who is calling, and which rows they may reach. A statement takes each table from one of these
// functions, so every test of a caller's role is here.

import json { Json }
import sql
import server/auth
import server/http { SignedIn, Staff }
import server/members_sql
import server/row_ids
import server/tables
import server/verbs

// ## Callers

// In order of rank, since the library knows a role by its number. Each includes those before it.
pub type Role = reviewer | lead | manager | admin
pub Role is Json

pub fn role_ranked(rank: Int) -> Role {
  Role.all.get(rank) else panic("only this program's roles are ever stored")
}

pub type Person = SignedIn<Text>
pub type Lead = verbs.HasRole<Text, 1>
pub type Admin = Staff<Text>

pub const accounts = members_sql.Accounts {}

pub fn sign_in(request: http.SignInRequest) -> auth.SignIn<Text> {
  members_sql.identify_caller(request, accounts)
}

// ## Queues

pub type Queues {}
Queues is tables.Shared { name = "queue" }

pub Queues is row_ids.Table {
  Key = Int
  fn column() -> row_ids.Column { Queues.whole().ids_in("id") }
}

pub fn queues(_: Person) -> sql.Rows<Queues> { Queues.rows().read_only() }

// ## Products

pub type Products {}
Products is tables.Shared { name = "product" }

pub fn products(_: Person) -> sql.Rows<Products> { Products.rows().read_only() }

pub fn products_to_edit(_: Lead) -> sql.Writable<Products, sql.Everyone> { Products.rows() }

// Who is calling, and which rows they may reach. A statement takes each table from one of these
// functions, and the library adds the owner's condition, so a handler can't forget it.

import error
import json { Json }
import keys
import sql { Row }
import server/auth
import server/http { SignedIn, Staff }
import server/row_ids
import server/tables

// ## Callers
// Any `SignedIn` caller works at the station. The library's `Staff` is our manager.

// In order of rank, since the library knows a role by its number.
pub type Role = nurse | manager
pub Role is Json
pub Role is Row

// The first migration adds this account, which is a manager.
pub const admin_id = 1

data TokenOwner is Row { id: Int, role: Role }

// The admin's token is a setting. Every other is stored, as its hash.
pub fn sign_in(request: http.SignInRequest, admin_token: keys.Key) -> auth.SignIn<Text> {
  proof = auth.verify_key("ADMIN_TOKEN", request.bearer(), admin_token) catch e {
    return auth.key_unavailable(e)
  }

  if proof is not none {
    return auth.by_proof_lookup(proof, _ => :found("{admin_id}", Int(Role.manager)))
  }

  auth.by_hash(request.bearer(), hash => {
    owner = Accounts.whole().find_by_token<TokenOwner>("token_hash", hash) else return :unknown
    :found("{owner.id}", Int(owner.role))
  })
}

pub fn account_id(user: SignedIn<Text>) -> Int {
  user.id.to_int() else panic("sign_in names each caller by their account's id")
}

// Fails with 403 unless the caller made the record, or is a manager.
pub fn check_may_undo(user: SignedIn<Text>, recorded_by: Int) {
  if account_id(user) != recorded_by and user.role < Int(Role.manager) {
    fail error.forbidden("Only a manager may undo someone else's record.")
  }
}

// ## Tables
// There is one station, so all of its people share every table but the accounts.

pub type Accounts {}

Accounts is tables.OfMember {
  name = "account"
  member_column = "id"
}

pub fn accounts(manager: Staff<Text>) -> sql.Writable<Accounts, sql.Everyone> {
  Accounts.whole().for_staff(manager)
}

pub type Supplies {}
Supplies is tables.Shared { name = "supply" }

// This allows an `Id<Supplies>`. A change that replies with a row's text needs one, so that the
// reply isn't repeated after the row has been deleted.
pub Supplies is row_ids.Table {
  Key = Int
  fn column() -> row_ids.Column { Supplies.whole().ids_in("id") }
}

pub fn supplies(_: SignedIn<Text>) -> sql.Rows<Supplies> { Supplies.rows().read_only() }

pub fn supplies_to_change(_: Staff<Text>) -> sql.Writable<Supplies, sql.Everyone> {
  Supplies.rows()
}

pub type Receipts {}
Receipts is tables.Shared { name = "receipt" }

pub fn receipts(_: SignedIn<Text>) -> sql.Writable<Receipts, sql.Everyone> { Receipts.rows() }

pub type Removals {}
Removals is tables.Shared { name = "removal" }

pub fn removals(_: SignedIn<Text>) -> sql.Writable<Removals, sql.Everyone> { Removals.rows() }

pub type Draws {}
Draws is tables.Shared { name = "draw" }

pub fn draws(_: SignedIn<Text>) -> sql.Writable<Draws, sql.Everyone> { Draws.rows() }

pub type Stations {}
Stations is tables.Shared { name = "station" }

pub fn station(_: SignedIn<Text>) -> sql.Rows<Stations> { Stations.rows().read_only() }

pub fn station_to_change(_: Staff<Text>) -> sql.Writable<Stations, sql.Everyone> { Stations.rows() }

pub type Orders {}
Orders is tables.Shared { name = "saved_order" }

pub fn orders(_: SignedIn<Text>) -> sql.Rows<Orders> { Orders.rows().read_only() }

pub fn orders_to_change(_: Staff<Text>) -> sql.Writable<Orders, sql.Everyone> { Orders.rows() }

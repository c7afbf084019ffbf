// Who is calling, and which rows they may reach. A statement takes each table from one of these
// functions, and the library adds the owner's condition, so a handler can't forget it.

import error
import json { Json }
import keys
import sql { Row }
import server/auth
import server/db { Tx }
import server/http { SignedIn, Staff }
import server/row_ids
import server/tables
import server/verbs

// ## Callers
// Every handler takes a `User`, who is anyone who works at the station, or a `Manager`.

// In order of rank, since the library knows a role by its number.
pub type Role = nurse | manager
pub Role is Json
pub Role is Row

// The first migration adds this account, which is a manager.
pub const admin_id = 1

data TokenOwner is Row { id: Int, role: Role }

// Who sent a request. The admin's token is a setting, and every other is stored, as its hash.
pub type Person { account_id: Int, token_hash: [u8; 32]? }

fn Person.name(self) -> Text { "{@account_id}" }

pub fn sign_in(request: http.SignInRequest, admin_token: keys.Key) -> auth.SignIn<Person> {
  proof = auth.verify_key("ADMIN_TOKEN", request.bearer(), admin_token) catch e {
    return auth.key_unavailable(e)
  }

  if proof is not none {
    admin = Person { account_id: admin_id, token_hash: none }
    return auth.by_proof_lookup_with_id(proof, _ => :found(admin, Int(Role.manager)), Person.name)
  }

  auth.by_hash_with_id(request.bearer(), find_person, Person.name)
}

fn find_person(take hash: [u8; 32]) -> auth.LookupResult<Person> {
  owner = Accounts.whole().find_by_token<TokenOwner>("token_hash", hash) else return :unknown
  :found(Person { account_id: owner.id, token_hash: hash }, Int(owner.role))
}

pub check User { account_id: Int, is_manager: Bool }

pub User is verbs.Caller<Person> {
  checks = ["token"]

  // The token may have been ended since `sign_in`. For a change, this runs in its transaction.
  fn admit(take by: SignedIn<Person>, _: (), edit tx: Tx) -> User {
    if by.id.token_hash is some(hash) {
      _ = tx.one<Int>("select id from {Accounts.readable(by.owner())} where token_hash = {hash}")
        else fail error.new(401, code: "token_ended")
    }

    User { account_id: by.id.account_id, is_manager: by.role >= Int(Role.manager) }
  }
}

pub check Manager { pub readonly user: User, staff: Staff<Person> }

pub Manager is verbs.Caller<Person> {
  checks = ["token"]

  fn admit(take by: Staff<Person>, _: (), edit tx: Tx) -> Manager {
    Manager { user: User.admit(http.caller_of_staff(by), (), edit tx), staff: by }
  }
}

pub fn account_id(user: User) -> Int { user.account_id }

// Fails with 403 unless the caller made the record, or is a manager.
pub fn check_may_undo(user: User, recorded_by: Int) {
  if account_id(user) != recorded_by and not user.is_manager {
    fail error.forbidden("Only a manager may undo someone else's record.")
  }
}

// ## Tables
// There is one station, so all of its people share every table but the accounts.

pub type Accounts {}

Accounts is tables.OfMember {
  name = "account"
  member_column = "id"
}

pub fn accounts(manager: Manager) -> sql.Writable<Accounts, sql.Everyone> {
  Accounts.whole().for_staff(manager.staff)
}

pub type Supplies {}
Supplies is tables.Shared { name = "supply" }

// This allows an `Id<Supplies>`. A change that replies with a row's text needs one, so that the
// reply isn't repeated after the row has been deleted.
pub Supplies is row_ids.Table {
  Key = Int
  fn column() -> row_ids.Column { Supplies.whole().ids_in("id") }
}

pub fn supplies(_: User) -> sql.Rows<Supplies> { Supplies.rows().read_only() }

pub fn supplies_to_change(_: Manager) -> sql.Writable<Supplies, sql.Everyone> { Supplies.rows() }

pub type Receipts {}
Receipts is tables.Shared { name = "receipt" }

pub fn receipts(_: User) -> sql.Writable<Receipts, sql.Everyone> { Receipts.rows() }

pub type Removals {}
Removals is tables.Shared { name = "removal" }

pub fn removals(_: User) -> sql.Writable<Removals, sql.Everyone> { Removals.rows() }

pub type Draws {}
Draws is tables.Shared { name = "draw" }

pub fn draws(_: User) -> sql.Writable<Draws, sql.Everyone> { Draws.rows() }

pub type Stations {}
Stations is tables.Shared { name = "station" }

pub fn station(_: User) -> sql.Rows<Stations> { Stations.rows().read_only() }

pub fn station_to_change(_: Manager) -> sql.Writable<Stations, sql.Everyone> { Stations.rows() }

pub type Orders {}
Orders is tables.Shared { name = "saved_order" }

pub fn orders(_: User) -> sql.Rows<Orders> { Orders.rows().read_only() }

pub fn orders_to_change(_: Manager) -> sql.Writable<Orders, sql.Everyone> { Orders.rows() }

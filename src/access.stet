// Who is calling, and which rows they may change. A statement takes each table from one of these
// functions, and those that can write ask for a caller with the right role.

import error
import json { Json }
import keys
import sql { Row }
import server/auth
import server/http { SignedIn }
import server/row_ids
import server/tables
import server/verbs
import ./queries

// ## Callers
// No role outranks another, so each has a caller's type of its own, and admits that role alone.
// Each also checks the query's names, so that no route can leave that out or do it before a 403.

pub type Role = mechanic | dispatcher | supervisor | admin
pub Role is Json
pub Role is Row

fn other_roles(role: Role) -> List<Str> {
  Role.all.filter(other => other != role).map(other => other.name)
}

pub data Incoming { request: http.Request }

// Returns the caller's account id, if they have this role.
fn let_in(caller: SignedIn<Text>, role: Role, request: http.Request) -> Int {
  claim if succeeds { caller.role == Int(role) }

  if caller.role != Int(role) {
    fail error.forbidden("that isn't for your role", "wrong_role")
  }

  queries.check_names(request)
  caller.id.to_int() else panic("sign_in gives an account's number")
}

pub check AnyRole {}

pub AnyRole is verbs.Caller<Text> {
  checks = []
  fn admit(take _by: SignedIn<Text>, given: Incoming, edit _tx: verbs.NoDatabase) -> AnyRole {
    queries.check_names(given.request)
    AnyRole {}
  }
}

pub check Supervisor { pub readonly id: Int }

pub Supervisor is verbs.Caller<Text> {
  checks = other_roles(:supervisor)
  fn admit(take by: SignedIn<Text>, given: Incoming, edit _tx: verbs.NoDatabase) -> Supervisor {
    claim if succeeds { (old by).role == Int(Role.supervisor) }

    Supervisor { id: let_in(by, :supervisor, given.request) }
  }
}

pub check Mechanic { pub readonly id: Int }

pub Mechanic is verbs.Caller<Text> {
  checks = other_roles(:mechanic)
  fn admit(take by: SignedIn<Text>, given: Incoming, edit _tx: verbs.NoDatabase) -> Mechanic {
    claim if succeeds { (old by).role == Int(Role.mechanic) }

    Mechanic { id: let_in(by, :mechanic, given.request) }
  }
}

pub check Dispatcher { pub readonly id: Int }

pub Dispatcher is verbs.Caller<Text> {
  checks = other_roles(:dispatcher)
  fn admit(take by: SignedIn<Text>, given: Incoming, edit _tx: verbs.NoDatabase) -> Dispatcher {
    claim if succeeds { (old by).role == Int(Role.dispatcher) }

    Dispatcher { id: let_in(by, :dispatcher, given.request) }
  }
}

pub check Admin { pub readonly id: Int }

pub Admin is verbs.Caller<Text> {
  checks = other_roles(:admin)
  fn admit(take by: SignedIn<Text>, given: Incoming, edit _tx: verbs.NoDatabase) -> Admin {
    claim if succeeds { (old by).role == Int(Role.admin) }

    Admin { id: let_in(by, :admin, given.request) }
  }
}

// The first migration adds this account.
const admin_id: Str = "1"

data TokenOwner is Row { id: Int, role: Role }

// The admin's token is a setting. Every other is stored, as its hash.
pub fn sign_in(request: http.SignInRequest, admin_token: keys.Key) -> auth.SignIn<Text> {
  proof = auth.verify_key("ADMIN_TOKEN", request.bearer(), admin_token) catch e {
    return auth.key_unavailable(e)
  }

  if proof is not none {
    return auth.by_proof_lookup(proof, _ => :found(copy admin_id, Int(Role.admin)))
  }

  auth.by_hash(request.bearer(), hash => {
    owner = Accounts.whole().find_by_token<TokenOwner>("token_hash", hash) else return :unknown
    :found("{owner.id}", Int(owner.role))
  })
}

// ## Tables
// The depot shares all of its rows. No update may set a column that's listed as `fixed`.

pub type Accounts {}

Accounts is tables.Shared {
  name = "account"
  fixed = ["role"]
}

// The admin's own account is left out, since its only token is the setting.
pub fn accounts_to_manage(_: Admin) -> sql.Writable<Accounts, sql.Everyone> {
  Accounts.rows().where("role <> 'admin'")
}

pub type Trams {}

Trams is tables.Shared {
  name = "tram"
  fixed = ["number"]
}

pub Trams is row_ids.Table {
  Key = Int
  fn column() -> row_ids.Column { Trams.whole().ids_in("id") }
}

pub fn trams() -> sql.Rows<Trams> { Trams.rows().read_only() }
pub fn trams_to_add(_: Supervisor) -> sql.Writable<Trams, sql.Everyone> { Trams.rows() }

pub type Positions {}

Positions is tables.Shared {
  name = "position"
  fixed = ["tram_id", "name"]
}

pub Positions is row_ids.Table {
  Key = Int
  fn column() -> row_ids.Column { Positions.whole().ids_in("id") }
}

pub fn positions() -> sql.Rows<Positions> { Positions.rows().read_only() }
pub fn positions_to_set(_: Supervisor) -> sql.Writable<Positions, sql.Everyone> { Positions.rows() }

pub type Parts {}

Parts is tables.Shared {
  name = "part"
  fixed = ["serial"]
}

pub Parts is row_ids.Table {
  Key = Int
  fn column() -> row_ids.Column { Parts.whole().ids_in("id") }
}

pub fn parts() -> sql.Rows<Parts> { Parts.rows().read_only() }
pub fn parts_to_add(_: Mechanic) -> sql.Writable<Parts, sql.Everyone> { Parts.rows() }

pub fn parts_to_correct(_: Supervisor) -> sql.Writable<Parts, sql.Everyone> { Parts.rows() }

pub type Swaps {}

Swaps is tables.Shared {
  name = "swap"
  fixed = [
    "position_id", "happened_at", "off_part_id", "on_part_id", "is_out_of_order", "recorded_by",
    "recorded_at",
  ]
}

pub Swaps is row_ids.Table {
  Key = Int
  fn column() -> row_ids.Column { Swaps.whole().ids_in("id") }
}

// Only the history has the swaps that are void, so those can't be counted or changed by mistake.
pub fn swap_history() -> sql.Rows<Swaps> { Swaps.rows().read_only() }
pub fn swaps() -> sql.Rows<Swaps> { swap_history().where("voided_at is null") }

pub fn swaps_to_record(_: Mechanic) -> sql.Writable<Swaps, sql.Everyone> {
  Swaps.rows().where("voided_at is null")
}

pub type Fittings {}
Fittings is tables.Shared { name = "fitting" }

pub fn fittings() -> sql.Rows<Fittings> { Fittings.rows().read_only() }
pub fn fittings_to_rebuild(_: Mechanic) -> sql.Writable<Fittings, sql.Everyone> { Fittings.rows() }

pub type Runs {}

Runs is tables.Shared {
  name = "run"
  fixed = ["tram_id", "started_at", "ended_at", "km", "recorded_by", "recorded_at"]
}

pub Runs is row_ids.Table {
  Key = Int
  fn column() -> row_ids.Column { Runs.whole().ids_in("id") }
}

// As with swaps, only the history has the runs that are void.
pub fn run_history() -> sql.Rows<Runs> { Runs.rows().read_only() }
pub fn runs() -> sql.Rows<Runs> { run_history().where("voided_at is null") }

pub fn runs_to_log(_: Dispatcher) -> sql.Writable<Runs, sql.Everyone> {
  Runs.rows().where("voided_at is null")
}

pub type Releases {}

Releases is tables.Shared {
  name = "release"
  fixed = ["tram_id", "released_by", "released_at", "empty_positions", "starts_at", "ends_at", "km"]
}

pub Releases is row_ids.Table {
  Key = Int
  fn column() -> row_ids.Column { Releases.whole().ids_in("id") }
}

pub fn releases() -> sql.Rows<Releases> { Releases.rows().read_only() }

// The releases that have a duty, and haven't been cancelled.
pub fn duties() -> sql.Rows<Releases> {
  releases().where("starts_at is not null and cancelled_at is null")
}

pub fn releases_to_record(_: Supervisor) -> sql.Writable<Releases, sql.Everyone> { Releases.rows() }

pub fn releases_to_cancel(_: Supervisor) -> sql.Writable<Releases, sql.Everyone> {
  Releases.rows().where("cancelled_at is null")
}

pub type Outstanding {}
Outstanding is tables.Shared { name = "outstanding" }

pub fn outstanding() -> sql.Rows<Outstanding> { Outstanding.rows().read_only() }

// Runs and releases both change these, so it takes no role. A rule ties them to those tables.
pub fn outstanding_to_refresh() -> sql.Writable<Outstanding, sql.Everyone> { Outstanding.rows() }

pub type Settlements {}

Settlements is tables.Shared {
  name = "settlement"
  fixed = ["run_id", "release_id", "tram_id"]
}

pub fn settlements() -> sql.Rows<Settlements> { Settlements.rows().read_only() }

pub fn settlements_to_record(_: Dispatcher) -> sql.Writable<Settlements, sql.Everyone> {
  Settlements.rows()
}

pub type PartCorrections {}

PartCorrections is tables.Shared {
  name = "part_correction"
  fixed = [
    "part_id", "old_kind", "old_limit_km", "old_prior_km", "reason", "corrected_by", "corrected_at",
  ]
}

pub fn part_corrections() -> sql.Rows<PartCorrections> { PartCorrections.rows().read_only() }

pub fn part_corrections_to_record(_: Supervisor) -> sql.Writable<PartCorrections, sql.Everyone> {
  PartCorrections.rows()
}

pub type Scrappings {}

Scrappings is tables.Shared {
  name = "scrapping"
  fixed = ["part_id", "scrapped_by", "scrapped_at", "scrap_reason"]
}

pub fn scrappings() -> sql.Rows<Scrappings> { Scrappings.rows().read_only() }

pub fn scrappings_to_record(_: Supervisor) -> sql.Writable<Scrappings, sql.Everyone> {
  Scrappings.rows()
}

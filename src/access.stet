// Who is calling, and which rows they may reach. A statement takes a hauler's rows from one of
// these functions, and the library adds the owner's condition, so a handler can't forget it.

import json { Json }
import keys
import sql { Row }
import server/auth
import server/http { MaybeStaff, Staff }
import server/jobs_sql
import server/tables

// ## Callers

// In order of rank, since the library knows a role by its number.
pub type Role = hauler | staff
pub Role is Json
pub Role is Row

// The first migration adds this account, which is staff.
pub const admin_id = 1

data TokenOwner is Row { id: Int, role: Role }

// The admin's token is a setting. Every other is stored, as its hash.
pub fn sign_in(request: http.SignInRequest, admin_token: keys.Key) -> auth.SignIn<Text> {
  proof = auth.verify_key("ADMIN_TOKEN", request.bearer(), admin_token) catch e {
    return auth.key_unavailable(e)
  }

  if proof is not none {
    return auth.by_proof_lookup(proof, _ => :found("{admin_id}", Int(Role.staff)))
  }

  auth.by_hash(request.bearer(), hash => {
    owner = Accounts.whole().find_by_token<TokenOwner>("token_hash", hash) else return :unknown
    :found("{owner.id}", Int(owner.role))
  })
}

// ## Tables

// These belong to the agency, and have nothing of a hauler's in them. Any statement may name them.
pub const agency_tables = tables.plain([
  "zone", "reading", "restriction", "untallied_winter", "structure", "route", "route_structure",
  "route_change", "untallied_rule", "forecast", "expected_run",
])

pub type Accounts {}

Accounts is tables.OfMember {
  name = "account"
  member_column = "id"
}

pub type Permits {}

Permits is tables.OfMember {
  name = "permit"
  member_column = "hauler_id"
  fixed = ["id", "hauler_id", "route_id", "weight_kg"]  // No update may set these.
}

pub type Reissues {}

Reissues is tables.OfParent {
  Parent = Permits
  name = "reissue"
  parent_column = "permit_id"
}

pub type Notices {}

Notices is tables.OfParent {
  Parent = Permits
  name = "notice"
  parent_column = "permit_id"
}

pub type Handovers {}

Handovers is tables.OfParent {
  Parent = Permits
  name = "handover"
  parent_column = "permit_id"
}

pub type Refusals {}

Refusals is tables.OfParent {
  Parent = Permits
  name = "refusal"
  parent_column = "permit_id"
}

pub fn accounts_for_staff(staff: Staff<Text>) -> sql.Writable<Accounts, sql.Everyone> {
  Accounts.whole().for_staff(staff)
}

pub fn permits_for_staff(staff: Staff<Text>) -> sql.Writable<Permits, sql.Everyone> {
  Permits.whole().for_staff(staff)
}

fn reissues_for_staff(staff: Staff<Text>) -> sql.Rows<Reissues> {
  Reissues.whole(Permits.whole()).for_staff(staff).read_only()
}

pub fn notices_for_staff(staff: Staff<Text>) -> sql.Rows<Notices> {
  Notices.whole(Permits.whole()).for_staff(staff).read_only()
}

// Staff see every permit, and a hauler only their own.
pub fn visible_permits(user: MaybeStaff<Text>) -> sql.Rows<Permits> {
  if user.staff is some(staff) { return Permits.whole().for_staff(staff).read_only() }
  Permits.readable(user.caller.owner())
}

pub fn visible_reissues(user: MaybeStaff<Text>) -> sql.Rows<Reissues> {
  if user.staff is some(staff) { return reissues_for_staff(staff) }
  Reissues.under(Permits.as_parents(user.caller.owner())).readable()
}

pub fn visible_notices(user: MaybeStaff<Text>) -> sql.Rows<Notices> {
  if user.staff is some(staff) { return notices_for_staff(staff) }
  Notices.under(Permits.as_parents(user.caller.owner())).readable()
}

// ## For jobs
// These reach every hauler's rows, with no caller. package.stet says which modules may call them.

pub fn accounts_for_job() -> sql.Rows<Accounts> { Accounts.whole().shared().read_only() }

pub fn permits_for_job() -> sql.Writable<Permits, sql.Everyone> { Permits.whole().shared() }

pub fn reissues_for_job() -> sql.Writable<Reissues, sql.Everyone> {
  Reissues.whole(Permits.whole()).shared()
}

pub fn notices_for_job() -> sql.Writable<Notices, sql.Everyone> {
  Notices.whole(Permits.whole()).shared()
}

pub fn handovers_for_job() -> sql.Writable<Handovers, sql.Everyone> {
  Handovers.whole(Permits.whole()).shared()
}

pub fn refusals_for_job() -> sql.Writable<Refusals, sql.Everyone> {
  Refusals.whole(Permits.whole()).shared()
}

pub fn handover_times() -> jobs_sql.Times<Handovers, auth.MemberMarker> {
  jobs_sql.times(Handovers.whole(Permits.whole()), "check_at", key: "id")
}

pub fn review_times() -> jobs_sql.Times<Permits, auth.MemberMarker> {
  jobs_sql.times(Permits.whole(), "review_at", key: "id")
}

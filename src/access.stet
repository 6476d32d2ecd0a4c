// Who is calling, and which rows they may reach. A statement takes each table from one of these
// functions, and the library adds the team's condition, so a handler can't forget it. Placements
// and versions are only handed out for one routine at a time, for the same reason.

import error
import json { Json }
import keys
import sql { Row }
import server/auth
import server/db { Tx }
import server/http { SignedIn, Staff }
import server/owned
import server/row_ids { Id }
import server/tables
import server/verbs
import ./changes { StoredChanges }
import ./history { WholeVersion }

// ## Signing in

// The library's role for the operator, who adds teams but belongs to none.
pub const admin_role = 1

const member_prefix: Literal = "member/"

// Whose token a request came with, and for a member, which token it was.
pub type Bearer { account: Text, token_hash: [u8; 32]? = none }

data TokenOwner is Row { id: Int }

// The admin's token is a setting. Every other is stored, as its hash.
pub fn sign_in(request: http.SignInRequest, admin_token: keys.Key) -> auth.SignIn<Bearer> {
  proof = auth.verify_key("ADMIN_TOKEN", request.bearer(), admin_token) catch e {
    return auth.key_unavailable(e)
  }

  if proof is not none {
    return auth.by_proof_lookup_with_id(
      proof,
      _ => :found(Bearer { account: "admin" }, admin_role),
      account_of,
    )
  }

  auth.by_hash_with_id(request.bearer(), find_member, account_of)
}

fn find_member(take token_hash: [u8; 32]) -> auth.LookupResult<Bearer> {
  owner = Members.whole().find_by_token<TokenOwner>("token_hash", token_hash) else return :unknown
  :found(Bearer { account: "{member_prefix}{owner.id}", token_hash }, 0)
}

fn account_of(bearer: Bearer) -> Text { bearer.account }

// ## Callers
// A handler's first parameter is one of these types, or Staff for the admin.

pub type Role = dancer | captain | choreographer
pub Role is Json
pub Role is Row

data Seat is Row { id: Id<Members>, role: Role }
data StoredToken is Row { token_sources: List<Int> }

// Anyone on a team.
pub check Member {
  team: owned.TenantOf<Team>,
  pub readonly id: Id<Members>,
  role: Role,
  pub readonly token_sources: List<Int>,  // the members whom this request's token comes from
}

// A captain or a choreographer.
pub check Lead { pub readonly member: Member }

// A lead whose request waits for its turn, outside any transaction. Their token may end meanwhile,
// so they reach no rows until they're admitted again.
pub check WaitingLead { by: SignedIn<Bearer>, pub readonly team_id: Text }

pub check Captain { pub readonly member: Member }
pub check Choreographer { pub readonly member: Member }

pub fn Captain.lead(self) -> Lead { Lead { member: @member } }
pub fn Choreographer.lead(self) -> Lead { Lead { member: @member } }

// In a change, this waits for the team's lock. The caller's token or role may have changed since
// they signed in, so it reads both once it has that.
fn admit_member(edit tx: Tx, by: SignedIn<Bearer>, roles: [Role]) -> Member {
  token_hash = by.id.token_hash else fail error.forbidden()  // The admin is on no team.
  found = Members.tenant_of_row(edit tx, by.owner(), "true") else fail error.forbidden()
  (team, seat) = Members.admit_in(edit tx, by.owner(), found.id)
  token = tx.one<StoredToken>("""
    select token_sources from {Members.readable(team)}
    where id = {seat.id} and token_hash = {token_hash}
    """)
    else fail error.new(401, "That token has been replaced or revoked.")

  if not roles.has(seat.role) { fail error.forbidden() }
  Member { team, id: seat.id, role: seat.role, token_sources: token.token_sources }
}

fn admit_lead(edit tx: Tx, by: SignedIn<Bearer>) -> Lead {
  Lead { member: admit_member(edit tx, by, [:captain, :choreographer]) }
}

pub Member is verbs.Caller<Bearer> {
  checks = ["member"]
  fn admit(take by: SignedIn<Bearer>, _given: (), edit tx: Tx) -> Member {
    admit_member(edit tx, by, Role.all)
  }
}

pub Lead is verbs.Caller<Bearer> {
  checks = ["member", "not dancer"]
  fn admit(take by: SignedIn<Bearer>, _given: (), edit tx: Tx) -> Lead { admit_lead(edit tx, by) }
}

pub WaitingLead is verbs.Caller<Bearer> {
  checks = ["member", "not dancer"]
  fn admit(take by: SignedIn<Bearer>, _given: (), edit tx: Tx) -> WaitingLead {
    WaitingLead { team_id: admit_lead(edit tx, by).member.team.id, by }
  }
}

pub fn WaitingLead.admit_again(self, edit tx: Tx) -> Lead { admit_lead(edit tx, @by) }

pub Captain is verbs.Caller<Bearer> {
  checks = ["member", "not dancer", "not choreographer"]
  fn admit(take by: SignedIn<Bearer>, _given: (), edit tx: Tx) -> Captain {
    Captain { member: admit_member(edit tx, by, [:captain]) }
  }
}

pub Choreographer is verbs.Caller<Bearer> {
  checks = ["member", "not dancer", "not captain"]
  fn admit(take by: SignedIn<Bearer>, _given: (), edit tx: Tx) -> Choreographer {
    Choreographer { member: admit_member(edit tx, by, [:choreographer]) }
  }
}

// ## Tables

pub type Team {}
pub Team is auth.TenantKind { name = "team" }

pub type Teams {}

Teams is tables.OfTenant {
  Tenant = Team
  name = "team"
  tenant_column = "id"
}

pub type Members {}

Members is tables.OfTenant {
  Tenant = Team
  name = "member"
  tenant_column = "team_id"
}

Members is tables.Admits {
  Row = Seat
  member_column = "id"
  id_prefix = member_prefix
}

pub Members is row_ids.Table {
  Key = Int
  fn column() -> row_ids.Column { Members.whole().ids_in("id") }
}

pub type Routines {}

Routines is tables.OfTenant {
  Tenant = Team
  name = "routine"
  tenant_column = "team_id"
}

pub Routines is row_ids.Table {
  Key = Int
  fn column() -> row_ids.Column { Routines.whole().ids_in("id") }
}

pub type Positions {}

Positions is tables.OfTenant {
  Tenant = Team
  name = "dancer_position"
  tenant_column = "team_id"
}

pub type Revisions {}

Revisions is tables.OfTenant {
  Tenant = Team
  name = "revision"
  tenant_column = "team_id"
}

pub Revisions is row_ids.Table {
  Key = Int
  fn column() -> row_ids.Column { Revisions.whole().ids_in("id") }
}

pub type Versions {}

Versions is tables.OfTenant {
  Tenant = Team
  name = "routine_version"
  tenant_column = "team_id"
  mentions = ["revision_id"]
}

pub type Adopted {}

Adopted is tables.OfTenant {
  Tenant = Team
  name = "adopted_revision"
  tenant_column = "team_id"
  mentions = ["version", "revision_id"]
}

// ## What the admin may reach

// Returns the new team's members, of whom there are none yet.
pub fn add_team(_admin: Staff<Bearer>, edit tx: Tx, name: Str) -> sql.Writable<Members> {
  Members.writable(Teams.add_tenant(edit tx, "name = {name}"))
}

pub fn all_choreographers(admin: Staff<Bearer>) -> sql.Writable<Members, sql.Everyone> {
  Members.whole().for_staff(admin).where("role = {Role.choreographer}")
}

// Waits for the lock of this member's team, as its own changes do, and returns all of its members.
pub fn lock_team_of(_admin: Staff<Bearer>, edit tx: Tx, id: Id<Members>) -> sql.Writable<Members> {
  team = error.found(owned.owner_by_row_in(edit tx, Members.whole(), "id", id))
  tx.lock(team)
  Members.writable(team)
}

// ## What any member may reach

pub fn Member.roster(self) -> sql.Rows<Members> { Members.readable(@team) }

pub fn Member.routines(self) -> sql.Rows<Routines> { Routines.readable(@team) }

pub fn Member.own_positions(self, routine: Id<Routines>) -> sql.Rows<Positions> {
  Positions.readable(@team).where("routine_id = {routine} and dancer_id = {@id}")
}

// The versions that have a change for this member. A dancer sees no path but their own, so for them
// the other dancers' changes are left out.
pub fn Member.own_versions(self, routine: Id<Routines>) -> sql.Rows<WholeVersion> {
  shown: sql.Fragment<StoredChanges> = match @role {
    :captain | :choreographer => "changes"
    :dancer => """
      jsonb_path_query_array(
        changes, 'strict $[*] ? (@.dancer_id == $id)', jsonb_build_object('id', {@id}::bigint))
      """
  }

  history.with_revisions(
    Versions.readable(@team).where("""
      routine_id = {routine}
      and changes @> jsonb_build_array(jsonb_build_object('dancer_id', {@id}::bigint))
      """),
    Adopted.readable(@team).where("routine_id = {routine}"),
    shown,
  )
}

// ## What a captain or a choreographer may reach

pub fn Lead.positions(self, routine: Id<Routines>) -> sql.Rows<Positions> {
  Positions.readable(@member.team).where("routine_id = {routine}")
}

pub fn Lead.revisions(self) -> sql.Rows<Revisions> { Revisions.readable(@member.team) }

pub fn Lead.versions(self, routine: Id<Routines>) -> sql.Rows<Versions> {
  Versions.readable(@member.team).where("routine_id = {routine}")
}

pub fn Lead.adopted(self, routine: Id<Routines>) -> sql.Rows<Adopted> {
  Adopted.readable(@member.team).where("routine_id = {routine}")
}

// ## What a captain may reach

pub fn Captain.own_revisions(self) -> sql.Writable<Revisions> {
  Revisions.writable(@member.team).restrict_to("proposed_by = {@member.id}")
}

// ## What a choreographer may reach

pub fn Choreographer.roster(self) -> sql.Writable<Members> { Members.writable(@member.team) }

pub fn Choreographer.routines(self) -> sql.Writable<Routines> { Routines.writable(@member.team) }

pub fn Choreographer.positions(self, routine: Id<Routines>) -> sql.Writable<Positions> {
  Positions.writable(@member.team).restrict_to("routine_id = {routine}")
}

pub fn Choreographer.revisions(self) -> sql.Writable<Revisions> { Revisions.writable(@member.team) }

pub fn Choreographer.versions(self, routine: Id<Routines>) -> sql.Writable<Versions> {
  Versions.writable(@member.team).restrict_to("routine_id = {routine}")
}

pub fn Choreographer.adopted(self, routine: Id<Routines>) -> sql.Writable<Adopted> {
  Adopted.writable(@member.team).restrict_to("routine_id = {routine}")
}

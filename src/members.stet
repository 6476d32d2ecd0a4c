// A team's roster. Any member can be placed on the floor, whatever their role.
import error
import json { Json }
import sql { Row }
import unicode
import server/auth
import server/db { Page, Tx }
import server/http { Created }
import server/owned
import server/row
import server/row_ids { Id }
import server/verbs { Verbs }
import ./access { Bearer, Choreographer, Member, Members, Role }

pub fn add_routes(edit router: http.Router<Bearer>) {
  router.query("GET /me", show_me)
  router.query("GET /members", list_members)
  router.change("POST /members", add_member)
  router.change("PUT /members/:id/role", set_role)
  router.change("POST /members/:id/token", replace_token, key: :ignored)
  router.change("DELETE /members/:id/token", revoke_token)
}

// A new name. Stored ones are read as Text, since older ones may be blank.
pub type Name = Text
  where 1 <= it.char_count() <= 100, not unicode.trim(it).is_empty(), "can't be blank"

pub type Paging = owned.Wanted<100>

pub data NewMember is Json { name: Name, role: Role }
pub data Profile is Json, Row { id: Id<Members>, name: Text, role: Role }
pub data Named is Json, Row { id: Id<Members>, name: Text }

// The id has to be a member's, as one from a chart or a revision is.
pub fn named(caller: Member, edit tx: Tx, id: Int) -> Named {
  row.required(tx.find<Named>(caller.roster(), id))
}

pub fn all_named(caller: Member, edit tx: Tx, ids: [Int]) -> List<Named> {
  tx.all<Named>("select id, name from {caller.roster()} where id = any({ids}) order by id")
}

pub fn named_by_id(caller: Member, edit tx: Tx, ids: [Int]) -> Map<Int, Named> {
  Map.of(all_named(caller, edit tx, ids), member => (member.id.value, member))
}

fn show_me(caller: Member, edit tx: Tx) -> Profile {
  row.required(tx.find<Profile>(caller.roster(), caller.id))
}

fn list_members(caller: Member, edit tx: Tx, paging: Paging) -> Page<Profile> {
  tx.page<Profile>(caller.roster(), "id", paging.page())
}

pub fn add(edit tx: Tx, roster: sql.Writable<Members>, new: NewMember) -> Profile {
  row.required(
    tx.execute_one<Profile>(
      "insert into {roster} (name, role) values ({new.name}, {new.role}) returning id, name, role"
    )
  )
}

fn add_member(caller: Choreographer, edit tx: Tx, new: NewMember) -> Created<Profile> {
  Created(add(edit tx, caller.roster(), new))
}

// ## Roles and tokens

// Nobody demotes or shuts out themselves, so a team always keeps a choreographer who can sign in.
fn refuse_own(caller: Choreographer, id: Id<Members>) {
  if id == caller.member.id {
    fail error.conflict("Another choreographer has to do that for you.", code: "own_access")
  }
}

data NewRole is Json { role: Role }
data SignedOut is Json { signed_out: List<Named> }

fn set_role(caller: Choreographer, edit tx: Tx, id: Id<Members>, new: NewRole) -> SignedOut {
  refuse_own(caller, id)
  before = error.found(tx.find<Profile>(caller.member.roster(), id))
  tx.must_change("update {caller.roster()} set role = {new.role} where id = {id}")
  if before.role is :choreographer and new.role is not :choreographer {
    return sign_out(caller, edit tx, "id <> {id} and {id} = any(token_sources)")
  }

  SignedOut { signed_out: [] }
}

// The member's last token stops working, and no other does. Each token has its own list of sources,
// so replacing one that it came by doesn't alter that.
fn replace_token(caller: Choreographer, edit tx: Tx, id: Id<Members>) -> http.Response {
  token = auth.new_token()
  var sources = copy caller.member.token_sources
  _ = sources.push_unique(caller.member.id.value)
  tx.must_change("""
    update {caller.roster()} set token_hash = {token.hash}, token_sources = {sources}::bigint[]
    where id = {id}
    """)
  http.json_with_token(201, "token", token)
}

// This is how someone leaves. Their row stays, since routines and their history name them.
fn revoke_token(caller: Choreographer, edit tx: Tx, id: Id<Members>) -> SignedOut {
  refuse_own(caller, id)
  _ = error.found(tx.find<Profile>(caller.member.roster(), id))
  sign_out(caller, edit tx, "id = {id} or {id} = any(token_sources)")
}

// Ends these members' tokens, or fails if the caller is among them, which rolls the request back.
// One statement picks them and ends them, since the admin issues tokens without the team's lock.
fn sign_out(caller: Choreographer, edit tx: Tx, whom: sql.Where<Members>) -> SignedOut {
  ended = tx.execute_all<Named>("""
    update {caller.roster().where(whom)} set token_hash = null
    where token_hash is not null returning id, name
    """)
  if ended.any(member => member.id == caller.member.id) {
    fail error.conflict(
      "Your own token comes from them. The admin has to issue you a new one first.",
      code: "own_access",
    )
  }

  SignedOut { signed_out: ended.sorted_by(member => member.id.value) }
}

// A team's roster. Any member can be placed on the floor, whatever their role.
import error
import json { Json }
import sql { Row }
import server/auth
import server/db { Page, Tx }
import server/http { Created }
import server/owned
import server/row
import server/row_ids { Id }
import server/verbs { Verbs }
import ./access { Bearer, Choreographer, Member, Members, Role }

pub fn add_routes(edit router: http.Router<Bearer>) {
  router.query("GET /me", show_me)
  router.query("GET /members", list_members)
  router.change("POST /members", add_member)
  router.change("PUT /members/:id/role", set_role)
  router.change("POST /members/:id/token", replace_token, key: :ignored)
  router.change("DELETE /members/:id/token", revoke_token)
}

pub type Name = Text where 1 <= it.char_count() <= 100
pub type Paging = owned.Wanted<100>

pub data NewMember is Json { name: Name, role: Role }
pub data Profile is Json, Row { id: Id<Members>, name: Text, role: Role }
pub data Named is Json, Row { id: Id<Members>, name: Text }

// The id has to be a member's, as one from a chart or a revision is.
pub fn named(caller: Member, edit tx: Tx, id: Int) -> Named {
  row.required(tx.find<Named>(caller.roster(), id))
}

pub fn all_named(caller: Member, edit tx: Tx, ids: [Int]) -> List<Named> {
  tx.all<Named>("select id, name from {caller.roster()} where id = any({ids}) order by id")
}

fn show_me(caller: Member, edit tx: Tx) -> Profile {
  row.required(tx.find<Profile>(caller.roster(), caller.id))
}

fn list_members(caller: Member, edit tx: Tx, paging: Paging) -> Page<Profile> {
  tx.page<Profile>(caller.roster(), "id", paging.page())
}

pub fn add(edit tx: Tx, roster: sql.Writable<Members>, new: NewMember) -> Profile {
  row.required(
    tx.execute_one<Profile>(
      "insert into {roster} (name, role) values ({new.name}, {new.role}) returning id, name, role"
    )
  )
}

fn add_member(caller: Choreographer, edit tx: Tx, new: NewMember) -> Created<Profile> {
  Created(add(edit tx, caller.roster(), new))
}

// Nobody demotes or shuts out themselves, so a team always keeps a choreographer.
fn refuse_own(caller: Choreographer, id: Id<Members>) {
  if id == caller.member.id {
    fail error.conflict("Another choreographer has to do that for you.", code: "own_access")
  }
}

data NewRole is Json { role: Role }

fn set_role(caller: Choreographer, edit tx: Tx, id: Id<Members>, new: NewRole) {
  refuse_own(caller, id)
  tx.must_change("update {caller.roster()} set role = {new.role} where id = {id}")
}

// The member's last token stops working.
fn replace_token(caller: Choreographer, edit tx: Tx, id: Id<Members>) -> http.Response {
  token = auth.new_token()
  tx.must_change("update {caller.roster()} set token_hash = {token.hash} where id = {id}")
  http.json_with_token(201, "token", token)
}

// This is how someone leaves. Their row stays, since routines and their history name them.
fn revoke_token(caller: Choreographer, edit tx: Tx, id: Id<Members>) {
  refuse_own(caller, id)
  tx.must_change("update {caller.roster()} set token_hash = null where id = {id}")
}

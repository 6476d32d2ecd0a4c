// A team's members and their roles. Any member can be placed on the floor, whatever their role.
import error
import json { Json }
import sql { Row }
import unicode
import server/db { Page, Tx }
import server/http { Created }
import server/row
import server/row_ids { Id }
import server/verbs { Verbs }
import ./access { Bearer, Choreographer, Member, Members, Role }
import ./lists { Paging }
import ./tokens

pub fn add_routes(edit router: http.Router<Bearer>) {
  router.query("GET /me", show_me)
  router.query("GET /members", list_members)
  router.change("POST /members", add_member)
  router.change("PUT /members/:id/role", set_role)
}

// A new name. Stored ones are read as Text, since older ones may be blank.
pub type Name = Text
  where 1 <= it.char_count() <= 100, not unicode.trim(it).is_empty(), "can't be blank"

pub data NewMember is Json { name: Name, role: Role }
pub data Profile is Json, Row { id: Id<Members>, name: Text, role: Role }
pub data Named is Json, Row { id: Id<Members>, name: Text }

// The id has to be a member's, as one from a chart or a revision is.
pub fn named(caller: Member, edit tx: Tx, id: Int) -> Named {
  row.required(tx.find<Named>(caller.roster(), id))
}

pub fn all_named(caller: Member, edit tx: Tx, ids: [Int]) -> List<Named> {
  tx.all<Named>("select id, name from {caller.roster()} where id = any({ids}) order by id")
}

pub fn named_by_id(caller: Member, edit tx: Tx, ids: [Int]) -> Map<Int, Named> {
  Map.of(all_named(caller, edit tx, ids), member => (member.id.value, member))
}

fn show_me(caller: Member, edit tx: Tx) -> Profile {
  row.required(tx.find<Profile>(caller.roster(), caller.id))
}

fn list_members(caller: Member, edit tx: Tx, paging: Paging) -> Page<Profile> {
  tx.page<Profile>(caller.roster(), "id", paging.page())
}

pub fn add(edit tx: Tx, roster: sql.Writable<Members>, new: NewMember) -> Profile {
  row.required(
    tx.execute_one<Profile>(
      "insert into {roster} (name, role) values ({new.name}, {new.role}) returning id, name, role"
    )
  )
}

fn add_member(caller: Choreographer, edit tx: Tx, new: NewMember) -> Created<Profile> {
  Created(add(edit tx, caller.roster(), new))
}

// Returns the member whom the caller wants to demote or shut out. Nobody does that to themselves,
// so a team always keeps a choreographer who can sign in.
pub fn find_other(caller: Choreographer, edit tx: Tx, id: Id<Members>) -> Profile {
  if id == caller.member.id {
    fail error.conflict("Another choreographer has to do that for you.", code: "own_access")
  }

  error.found(tx.find<Profile>(caller.member.roster(), id))
}

data NewRole is Json { role: Role }

fn set_role(caller: Choreographer, edit tx: Tx, id: Id<Members>, new: NewRole) -> tokens.Ended {
  before = find_other(caller, edit tx, id)
  tx.must_change("update {caller.roster()} set role = {new.role} where id = {id}")
  if before.role is :choreographer and new.role is not :choreographer {
    return tokens.end_those_from(caller, edit tx, id)
  }

  tokens.Ended { signed_out: [] }
}

// Issues and ends members' tokens. access.stet signs callers in by them.
//
// A token comes from the member who issued it, and from everyone that theirs came from. Each has
// its own list of those sources, so replacing a token that it came by doesn't alter that.
import error
import json { Json }
import sql
import server/auth
import server/db { Tx }
import server/http { Staff }
import server/row_ids { Id }
import server/verbs { Verbs }
import ./access { Bearer, Choreographer, Members }
import ./members { Named }

pub fn add_routes(edit router: http.Router<Bearer>) {
  // A token is never stored, so a retry can't be sent the same one. It gets a new one.
  router.change("POST /members/:id/token", issue_by_choreographer, key: :ignored)
  router.change("POST /choreographers/:id/token", issue_by_admin, key: :ignored)

  router.change("DELETE /members/:id/token", revoke)
}

// ## Issuing

// The member's last token stops working, and no other does.
fn issue_by_choreographer(caller: Choreographer, edit tx: Tx, id: Id<Members>) -> http.Response {
  token = auth.new_token()
  var sources = copy caller.member.token_sources
  _ = sources.push_unique(caller.member.id.value)
  tx.must_change("""
    update {caller.roster()} set token_hash = {token.hash}, token_sources = {sources}::bigint[]
    where id = {id}
    """)
  http.json_with_token(201, "token", token)
}

// Whose tokens `?sign_out=` ends.
type Scope = | team
Scope is Json

data Issuing { sign_out: Scope? = none }
Issuing is http.Query { null_is_none = false }

// This gives a team's first choreographer their token, or replaces one that's lost. It comes from
// nobody, so its holder can take the team over from any other choreographer.
fn issue_by_admin(
  admin: Staff<Bearer>,
  edit tx: Tx,
  id: Id<Members>,
  asked: Issuing,
) -> http.Response {
  // If the member isn't a choreographer, the 404 below rolls this back.
  if asked.sign_out is some(:team) { end_whole_team(admin, edit tx, id) }

  token = auth.new_token()
  tx.must_change("""
    update {access.all_choreographers(admin)}
    set token_hash = {token.hash}, token_sources = array[]::bigint[] where id = {id}
    """)
  http.json_with_token(201, "token", token)
}

// ## Ending

// Ends every token in this member's team. With the team's lock, each of its changes has been made
// by now, or will find its token ended.
fn end_whole_team(admin: Staff<Bearer>, edit tx: Tx, id: Id<Members>) {
  roster = access.lock_team_of(admin, edit tx, id)
  tx.execute("update {roster} set token_hash = null where token_hash is not null")
}

// The members whose tokens a request ended.
pub data Ended is Json { signed_out: List<Named> }

// This is how someone leaves. Their row stays, since routines and their history name them.
fn revoke(caller: Choreographer, edit tx: Tx, id: Id<Members>) -> Ended {
  _ = members.find_other(caller, edit tx, id)
  end_where(caller, edit tx, "id = {id} or {id} = any(token_sources)")
}

// Ends the other members' tokens that come from this one, who keeps their own.
pub fn end_those_from(caller: Choreographer, edit tx: Tx, id: Id<Members>) -> Ended {
  end_where(caller, edit tx, "id <> {id} and {id} = any(token_sources)")
}

// Fails if the caller is among these members, which rolls the request back. One statement picks
// them and ends their tokens, since the admin only takes the team's lock to sign it out, and may
// issue a token at any other time.
fn end_where(caller: Choreographer, edit tx: Tx, whom: sql.Where<Members>) -> Ended {
  ended = tx.execute_all<Named>("""
    update {caller.roster().where(whom)} set token_hash = null
    where token_hash is not null returning id, name
    """)
  if ended.any(member => member.id == caller.member.id) {
    fail error.conflict(
      "Your own token comes from them. The admin has to issue you a new one first.",
      code: "own_access",
    )
  }

  Ended { signed_out: ended.sorted_by(member => member.id.value) }
}
